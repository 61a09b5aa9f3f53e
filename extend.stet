// Adds periods to the end of a report.
part of gauge

// The samples have run on past the last border, and the report can't tell what the new periods got.
pub data TooLate { last_border: Moment, latest: Moment }

TooLate is Shown {
  fn text(self) -> Text {
    "the samples run past the last border, at {@last_border}, until {@latest}, "
      + "and the new periods' share of them isn't known"
  }
}

// Adds a period at the end for each of these borders, as if the report had had them from the start.
// It's never too late for that until a sample is after the last border.
pub fn Report.extend(edit self, borders: [Moment]) fails BordersError | TooLate {
  spec before = old self

  claim terminates
  claim (fails BordersError(_)) == not before.can_be_followed_by(borders)
  claim if before.can_be_followed_by(borders) { succeeds == before.can_fill(borders) }
  claim if fails TooLate(refusal) {
    @borders.last() == refusal.last_border
      and @summary.span() is some(span)
      and refusal.last_border < span.end
      and refusal.latest == span.end
  }

  claim if fails { self == before } else { @extends(before, borders) }

  end = borders.last() else return
  last_border = @borders[@totals.size]
  check_borders([last_border] + borders)

  var added = List.filled(borders.size, Totals.zero())
  spec var filled: Int? = none
  proof @outside.equals_by_amounts(Totals.zero())
  if @summary.span() is some(span)
      and @summary.time_within(last_border, end) > 0s
      and @outside != Totals.zero() {
    position = @place_for_outside(span, borders) else fail TooLate { last_border, latest: span.end }
    swap(edit added[position], edit @outside)
    spec filled = position
  }

  @borders.extend(borders)
  @totals.append(added)
  proof before.extension_is_cut(@totals, borders, filled)
}

// What's outside the periods is a single sum, which can't be split. Returns the position of the
// further border whose period is known to hold all of it, if there is one.
fn Report.place_for_outside(self, span: Span, further: [Moment]) -> Int? {
  proved require @summary.span() == span, span.start < span.end, @can_be_followed_by(further)

  claim if result is some(found) {
    @holds_outside(further, found)
  } else {
    every i in 0..further.size { not @holds_outside(further, i) }
  }

  if span.start < @borders[0] { return none }
  position = try further.find_where(border => span.end <= border)
  if position > 0 and span.start < further[position - 1] { return none }
  position
}
