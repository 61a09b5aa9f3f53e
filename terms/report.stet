// The terms that the claims in report.stet are written in.
part of gauge

spec fn are_borders(borders: [Moment]) -> Bool {
  borders.size >= 2 and every j in 0..borders.size {
    every i in 0..j { borders[i] < borders[j] }
  }
}

// Whether the periods between these borders could have these totals, and the time outside them
// could have the rest.
spec fn Summary.is_cut_into(self, period_totals: [Totals], borders: [Moment]) -> Bool {
  period_totals.size == borders.size - 1
    and @allows_outside(@amounts_outside(period_totals), borders[0], borders[period_totals.size])
    and every i, period in period_totals { @allows(period.amounts(), borders[i], borders[i + 1]) }
}

// What a summary has outside the borders of these periods.
spec fn Summary.amounts_outside(self, period_totals: [Totals]) -> Amounts {
  @totals.amounts().minus(amounts_in(period_totals, 0, period_totals.size))
}

// Whether the time from start to end could have these amounts, given the samples' span.
spec fn Summary.allows(self, amounts: Amounts, start: Moment, end: Moment) -> Bool {
  amounts.is_possible(@rules.baseline.value())
    and amounts.time
      <= if @ends is some(ends) { overlap(start, end, ends.first.at, ends.last.at) } else { 0 }
}

// The same, for all the time before start and after end.
spec fn Summary.allows_outside(self, amounts: Amounts, start: Moment, end: Moment) -> Bool {
  amounts.is_possible(@rules.baseline.value())
    and amounts.time
      <= if @ends is some(ends) {
        (ends.last.at - ends.first.at).micros() - overlap(start, end, ends.first.at, ends.last.at)
      } else {
        0
      }
}

// Whether the time after end could have this overrun, and the time before start could have the rest
// of what's outside the two. It may only be unknown if something is covered that could be on either
// side.
spec fn Summary.allows_overrun(
  self,
  overrun: Overrun,
  outside: Amounts,
  start: Moment,
  end: Moment,
) -> Bool {
  ends = @ends else return overrun is :known(totals) and totals.is_zero()
  if overrun is :unknown {
    return ends.first.at < start and end < ends.last.at and outside.time > 0
  }

  @allows(overrun.amounts(), end, ends.last.at)
    and @allows(outside.minus(overrun.amounts()), ends.first.at, start)
}

// An unknown overrun counts as nothing.
spec fn Overrun.amounts(self) -> Amounts {
  if self is :known(totals) { totals.amounts() } else { Amounts.zero() }
}

// Whether the other is this overrun with more added, or both are unknown.
spec fn Overrun.grows_into(self, other: Overrun, added: Amounts) -> Bool {
  if self is :unknown { return other is :unknown }
  other is :known(_) and other.amounts() == @amounts().plus(added)
}

// What a report has before its first border. With an unknown overrun, that's all that's outside.
spec fn Report.amounts_before(self) -> Amounts {
  @summary.amounts_outside(@period_totals).minus(@overrun.amounts())
}

internal spec fn Summary.is_enclosed(self, start: Moment, end: Moment) -> Bool {
  if @ends is some(ends) { start <= ends.first.at and ends.last.at <= end } else { true }
}

// What a next sample would add to the time from start to end.
spec fn Summary.next_share(self, next: Sample?, start: Moment, end: Moment) -> Amounts {
  ends = @ends else return Amounts.zero()
  sample = next else return Amounts.zero()
  @rules.share_of(ends.last, sample, start, end)
}

// What a next sample would add to all the time after a border.
spec fn Summary.share_after(self, next: Sample?, border: Moment) -> Amounts {
  sample = next else return Amounts.zero()
  if border < sample.at { @next_share(sample, border, sample.at) } else { Amounts.zero() }
}

// What the last level would add to the time from start to end, if it were reported again now.
spec fn Summary.held_share(self, now: Moment, start: Moment, end: Moment) -> Amounts {
  @next_share(@ends.map(ends => Sample { at: now, level: ends.last.level }), start, end)
}

spec fn Summary.first_sample(self) -> Sample? { @ends.map(ends => ends.first) }

// Whether this is the report `before`, with one more sample.
spec fn Report.continues(self, before: Report, at: Moment, level: Integer) -> Bool {
  @borders == before.borders
    and @summary.continues(before.summary, at, level)
    and before.grows_into(@period_totals, Sample { at, level })
    and before.overrun_grows_into(@overrun, Sample { at, level })
}

// The same, for a level that's this many units.
internal spec fn Report.follows(self, before: Report, at: Moment, units: Int) -> Bool {
  @summary.ends is some(ends)
    and ends.last.level.value() == units
    and @continues(before, at, ends.last.level)
}

spec fn Report.grows_into(self, period_totals: [Totals], sample: Sample) -> Bool {
  period_totals.size == @period_totals.size and every i, period in period_totals {
    period.amounts()
      == @period_totals[i].amounts().plus(@summary.next_share(sample, @borders[i], @borders[i + 1]))
  }
}

spec fn Report.overrun_grows_into(self, overrun: Overrun, sample: Sample) -> Bool {
  @overrun.grows_into(overrun, @summary.share_after(sample, @borders[@period_totals.size]))
}

// Whether this reports on the samples of head, followed by those of tail.
internal spec fn Report.is_sequence_of(self, head: Report, tail: Report) -> Bool {
  @borders == head.borders
    and @borders == tail.borders
    and @summary.is_sequence_of(head.summary, tail.summary)
    and head.joins_into(@period_totals, tail)
    and head.overrun_joins_into(@overrun, tail)
}

spec fn Report.joins_into(self, period_totals: [Totals], tail: Report) -> Bool {
  period_totals.size == @period_totals.size
    and period_totals.size == tail.period_totals.size
    and every i, period in period_totals {
      between = @summary.next_share(tail.summary.first_sample(), @borders[i], @borders[i + 1])
      period.amounts()
        == @period_totals[i].amounts().plus(between).plus(tail.period_totals[i].amounts())
    }
}

spec fn Report.overrun_joins_into(self, overrun: Overrun, tail: Report) -> Bool {
  :known(ours) = @overrun else return overrun is :unknown
  :known(theirs) = tail.overrun else return overrun is :unknown
  between = @summary.share_after(tail.summary.first_sample(), @borders[@period_totals.size])
  overrun is :known(joined)
    and joined.amounts() == ours.amounts().plus(between).plus(theirs.amounts())
}

// Whether these periods run from each border to the next.
spec fn Report.is_listed_in(self, periods: [Period]) -> Bool {
  periods.size == @borders.size - 1 and every i, period in periods {
    period.start == @borders[i] and period.end == @borders[i + 1]
  }
}

internal spec fn Report.is_range(self, start: Moment, end: Moment) -> Bool {
  @borders.has(start) and @borders.has(end) and start < end
}

// The sum of the periods between two borders.
internal spec fn Report.amounts_between(self, start: Moment, end: Moment) -> Amounts {
  amounts_in(@period_totals, @borders.find(start) else 0, @borders.find(end) else 0)
}

// Whether two reports have the same settings, the same last sample, and the same totals in a range.
internal spec fn Report.agrees_with(self, other: Report, start: Moment, end: Moment) -> Bool {
  @is_range(start, end)
    and other.is_range(start, end)
    and @summary.rules == other.summary.rules
    and @summary.ends == other.summary.ends
    and @amounts_between(start, end) == other.amounts_between(start, end)
}

// Whether the latest level, and the mean of each period, are between these numbers of units.
internal spec fn Report.is_between(self, low: Int, high: Int) -> Bool {
  (if @summary.ends is some(ends) { low <= ends.last.level.value() <= high } else { true })
    and every period in @period_totals { period.amounts().is_between(low, high) }
}
