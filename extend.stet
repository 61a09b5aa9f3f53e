// Adds periods to the end of a report.
part of gauge

// The samples have run on past the last border, and the report can't tell what the new periods got.
pub data TooLate { last_border: Moment, latest: Moment }

TooLate is Shown {
  fn text(self) -> Text {
    "the samples run past the last border, at {@last_border}, until {@latest}, "
      + "and the new periods' share of them isn't known"
  }
}

// Adds a period at the end for each of these borders, as if the report had had them from the start.
// It's too late for that if some time after the last border is covered, and one of these is
// strictly between the first sample and the latest. It also is if the report's overrun is unknown.
pub fn Report.extend(edit self, borders: [Moment]) fails BordersError | TooLate {
  spec before = old self

  claim terminates
  claim (fails BordersError(_)) == not before.can_be_followed_by(borders)
  claim if before.can_be_followed_by(borders) { fails == before.is_too_late_for(borders) }
  claim if fails TooLate(refusal) {
    @borders.last() == refusal.last_border
      and @summary.span() is some(span)
      and refusal.last_border < span.end
      and refusal.latest == span.end
  }

  claim if fails { self == before } else { @extends(before, borders) }

  if borders.is_empty() { return }
  last_border = @borders[@period_totals.size]
  check_borders([last_border] + borders)

  var added = List.filled(borders.size, Totals.zero())
  spec var filled: Int? = none
  if @summary.span() is some(span) {
    too_late = TooLate { last_border, latest: span.end }
    :known(overrun) = edit @overrun else fail too_late
    if overrun.covered > 0s {
      // The overrun is a single sum, which can't be split.
      if borders.any(border => span.start < border < span.end) { fail too_late }
      if borders.find_where(border => span.end <= border) is some(position) {
        // That period has all of the overrun, so nothing is left after the new last border.
        added[position] = replace(edit overrun, Totals.zero())
        spec filled = position
      }
    }
  }

  @borders.extend(borders)
  @period_totals.append(added)
  proof before.extension_is_cut(@period_totals, @overrun, borders, filled)
}
