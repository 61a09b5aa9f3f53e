// The terms that the claims in extend.stet are written in.
part of gauge

// Whether these borders strictly increase from the report's last one.
spec fn Report.can_be_followed_by(self, further: [Moment]) -> Bool {
  every j, border in further {
    @borders[@period_totals.size] < border and every i in 0..j { further[i] < border }
  }
}

// Whether some time after the last border is covered, if that's known.
internal spec fn Report.has_overrun(self) -> Bool? {
  if @overrun is :known(totals) { some(totals.covered > 0s) } else { none }
}

internal spec fn Report.is_too_late_for(self, further: [Moment]) -> Bool {
  ends = @summary.ends else return false
  has_overrun = @has_overrun() else return further.size > 0
  has_overrun and any border in further { ends.first.at < border < ends.last.at }
}

// Whether this has the summary and the periods of `before`, and then these further borders. What
// was after the old last border is now in the new periods, or after them.
internal spec fn Report.extends(self, before: Report, further: [Moment]) -> Bool {
  added = amounts_in(@period_totals, before.period_totals.size, @period_totals.size)
  @summary == before.summary
    and @borders == before.borders + further
    and (every i, period in before.period_totals { @period_totals[i] == period })
    and if before.overrun is :known(whole) {
      @overrun is :known(rest) and whole.amounts() == added.plus(rest.amounts())
    } else {
      @overrun is :unknown
    }
}

// Whether the period up to one further border has all of the span that's after the old periods.
spec fn Report.holds_overrun(self, further: [Moment], position: Int) -> Bool {
  ends = @summary.ends else return false
  0 <= position < further.size
    and (position == 0 or further[position - 1] <= ends.first.at)
    and ends.last.at <= further[position]
}
