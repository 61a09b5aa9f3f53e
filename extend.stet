// Adds periods to the end of a report.
part of gauge

// The samples have run on past the last border, and the report can't tell what the new periods got.
pub data TooLate { last_border: Moment, latest: Moment }

TooLate is Shown {
  fn text(self) -> Text {
    "the samples run past the last border, at {@last_border}, until {@latest}, "
      + "and the new periods' share of them isn't known"
  }
}

// Adds a period at the end for each of these borders, as if the report had had them from the start.
// It's never too late for that until a sample is after the last border.
pub fn Report.extend(edit self, borders: [Moment]) fails BordersError | TooLate {
  end = borders.last() else return
  last_border = @borders[@totals.size]
  check_borders([last_border] + borders)

  if @summary.span() is some(span) and @summary.time_within(last_border, end) > 0s {
    fail TooLate { last_border, latest: span.end }
  }

  @borders.extend(borders)
  @totals.grow_by(borders.size, Totals.zero())
}
