// How a report is written as JSON or bytes. Its summary is written just as it would be alone.
part of gauge

pub data SavedReport is Json, Bytes {
  summary: SavedSummary,
  borders_us: List<Int>,
  periods: List<SavedTotals>,
  // The totals after the last border. They're only written if there are samples on both sides of
  // the borders, since otherwise they follow from the rest. Earlier versions never wrote them.
  overrun: SavedTotals? = none,
}

pub data SavedTotals { covered_us: Int, doubled_area: Text, doubled_area_above: Text }

pub Report is StandIn {
  fn stand_in(self) -> SavedReport {
    claim terminates
    claim result.summary == @summary.stand_in() and are_times_of(result.borders_us, @borders)
    claim result.periods.size == @totals.size
    claim every i, period in result.periods {
      SavedTotals.of(@totals[i]) returns _ and SavedTotals.of(@totals[i]) == period
    }

    needs_overrun = @summary.straddles(@borders[0], @borders[@totals.size])
    SavedReport {
      summary: @summary.stand_in(),
      borders_us: @borders.map(border => border.micros()),
      periods: @totals.map(totals => SavedTotals.of(totals)),
      overrun: if needs_overrun { @overrun.map(totals => SavedTotals.of(totals)) } else { none },
    }
  }

  rejection = "isn't a valid gauge report"

  fn from_stand_in(take saved: SavedReport) -> Report? {
    claim terminates

    // A damaged record may be refused, but no part of it is dropped or replaced by a default.
    claim if result is some(report) { (old saved).describes(report) }

    summary = try Summary.from_stand_in(take saved.summary)
    borders = try read_borders(saved.borders_us)
    totals = try read_periods(saved.periods, summary.rules.baseline)
    if not summary.can_be_cut_into(totals, borders) { return none }
    proof accumulated.time_is_within(totals, 0, 0, totals.size)
    outside = summary.totals.minus(Totals.sum_of(totals, 0, totals.size))
    (start, end) = (borders[0], borders[totals.size])
    overrun = if saved.overrun is some(written) {
      some(try summary.read_overrun(written, outside, start, end))
    } else {
      summary.implied_overrun(outside, start, end)
    }

    Report { summary, borders, totals, overrun }
  }
}

fn read_borders(saved: [Int]) -> List<Moment>? {
  claim if result is some(borders) { are_borders(borders) and are_times_of(saved, borders) }
  claim every borders: List<Moment> {
    if are_borders(borders) and are_times_of(saved, borders) { result == borders }
  }

  var borders = List<Moment>()
  for micros in saved { borders.push(try Moment.checked_from_micros(micros)) }

  check_borders(borders) catch _ { return none }
  borders
}

fn read_periods(saved: [SavedTotals], baseline: Integer) -> List<Totals>? {
  proved require fixed.is_in_range(baseline.value())

  claim if result is some(totals) {
    every period in totals { period.amounts().is_possible(baseline.value()) }
  }

  claim if result is some(totals) {
    totals.size == saved.size and every i, period in saved { period.describes(totals[i]) }
  }

  claim if result is some(totals) {
    every i, period in saved {
      period.totals(baseline) returns _ and period.totals(baseline) == totals[i]
    }
  } else {
    any period in saved {
      period.totals(baseline) returns _ and period.totals(baseline) is none
    }
  }

  var totals = List<Totals>()
  for i, period in saved {
    invariant totals.size == i and every j in 0..i { saved[j].describes(totals[j]) }
    invariant every j in 0..i {
      saved[j].totals(baseline) returns _ and saved[j].totals(baseline) == totals[j]
    }

    totals.push(try period.totals(baseline))
  }

  totals
}

// Whether the periods between these borders could have these totals, and the time outside them
// could have the rest.
fn Summary.can_be_cut_into(self, totals: [Totals], borders: [Moment]) -> Bool {
  proved require every period in totals { period.amounts().is_possible(@rules.baseline.value()) }

  claim result == @is_cut_into(totals, borders)

  if totals.size != borders.size - 1 { return false }

  var sum = Totals.zero()
  for i, period in totals {
    invariant sum.amounts() == amounts_in(totals, 0, i) and 0s <= sum.covered <= @totals.covered

    // Each period so far fits between its own borders.
    invariant every j in 0..i { @allows(totals[j].amounts(), borders[j], borders[j + 1]) }

    proof accumulated.time_is_within(totals, 0, i + 1, totals.size)
    if period.covered > @time_within(borders[i], borders[i + 1]) { return false }
    if period.covered > @totals.covered - sum.covered { return false }
    sum = sum.plus(period)
  }

  // Cutting loses nothing and invents nothing, so the rest belongs to the time outside the borders.
  length = if @span() is some(span) { span.end - span.start } else { 0s }
  time_outside = length - @time_within(borders[0], borders[totals.size])
  @totals.minus(sum).fits_in(time_outside, @rules.baseline)
}

// Returns none unless the time after end could have these totals, and the time before start could
// have the rest of what's outside the two.
fn Summary.read_overrun(
  self,
  saved: SavedTotals,
  outside: Totals,
  start: Moment,
  end: Moment,
) -> Totals? {
  proved require start < end, @allows_outside(outside.amounts(), start, end)

  overrun = try saved.totals(@rules.baseline)
  span = @span() else Span { start, end }
  if overrun.covered > @time_within(end, span.end) { return none }
  if not outside.minus(overrun).fits_in(@time_within(span.start, start), @rules.baseline) {
    return none
  }

  overrun
}

// Returns how much of what's outside start and end is after end, or none if there's no telling.
fn Summary.implied_overrun(self, take outside: Totals, start: Moment, end: Moment) -> Totals? {
  if @straddles(start, end) and outside.covered > 0s { return none }
  if @span() is some(span) and end < span.end { outside } else { Totals.zero() }
}

// Whether there's a sample before start, and one after end.
fn Summary.straddles(self, start: Moment, end: Moment) -> Bool {
  @span() is some(span) and span.start < start and end < span.end
}

// Returns how much of the time from start to end is within the samples' span.
fn Summary.time_within(self, start: Moment, end: Moment) -> Duration {
  span = @span() else return 0s
  max(min(end, span.end) - max(start, span.start), 0s)
}

fn SavedTotals.of(totals: Totals) -> SavedTotals {
  SavedTotals {
    covered_us: totals.covered.micros(),
    doubled_area: fixed.to_text(totals.doubled_area),
    doubled_area_above: fixed.to_text(totals.doubled_area_above),
  }
}

fn SavedTotals.totals(self, baseline: Integer) -> Totals? {
  proved require fixed.is_in_range(baseline.value())

  claim if result is some(totals) {
    @describes(totals) and totals.amounts().is_possible(baseline.value())
  }

  Totals.checked(
    try Duration.checked_from_micros(@covered_us),
    try fixed.from_text(@doubled_area),
    try fixed.from_text(@doubled_area_above),
    baseline,
  )
}

spec fn SavedReport.describes(self, report: Report) -> Bool {
  @summary.describes(report.summary)
    and are_times_of(@borders_us, report.borders)
    and (if @overrun is some(saved) {
      report.overrun is some(found) and saved.describes(found)
    } else {
      true
    })
    and @periods.size == report.totals.size
    and every i, period in @periods { period.describes(report.totals[i]) }
}

spec fn are_times_of(micros: [Int], borders: [Moment]) -> Bool {
  micros.size == borders.size and every i, border in borders { micros[i] == border.micros() }
}

spec fn SavedTotals.describes(self, totals: Totals) -> Bool {
  @covered_us == totals.covered.micros()
    and spells(@doubled_area, totals.doubled_area)
    and spells(@doubled_area_above, totals.doubled_area_above)
}

// None of the reader's checks refuses a real report, and nothing is lost on the way.
internal proof fn Report.reads_back(self) {
  claim Report.from_stand_in(@stand_in()) == self

  saved = @stand_in()
  baseline = @summary.rules.baseline
  @summary.reads_back()
  prove read_borders(saved.borders_us) == @borders
  prove every i, period in saved.periods {
    if period.totals(baseline) returns found { found == @totals[i] }
  } by {
    period.reads_back(@totals[i], baseline)
  }

  prove read_periods(saved.periods, baseline) is not none
  if read_periods(saved.periods, baseline) is some(totals) {
    prove every i, period in totals { period == @totals[i] } by {
      prove saved.periods[i].totals(baseline) == period
    }

    prove totals == @totals
  }

  if saved.overrun is some(written) and @overrun is some(overrun) {
    written.reads_back(overrun, baseline)
  }

  prove Report.from_stand_in(saved) is not none
  found = Report.from_stand_in(saved) else return
  prove found.summary == @summary
  prove found.totals == @totals
  prove found.borders == @borders
  prove @summary.amounts_beyond(@totals) == found.summary.amounts_beyond(found.totals)
  prove (found.overrun is none) == (@overrun is none)
  if saved.overrun is none {
    @one_side_has_nothing()
    found.one_side_has_nothing()
  }

  prove found.late() == @late()
  if found.overrun is some(theirs) and @overrun is some(ours) { theirs.equals_by_amounts(ours) }
}

// Without samples on both sides of the borders, the overrun is all that's outside them, or nothing.
proof fn Report.one_side_has_nothing(self) {
  spec end = @borders[@totals.size]

  claim if @overrun is not none and not @summary.straddles(@borders[0], end) {
    @late()
      == if @summary.ends_after(end) { @summary.amounts_beyond(@totals) } else { Amounts.zero() }
  }

  if @early().time == 0 { @early().no_time_is_nothing(@summary.rules.baseline.value()) }
  if @late().time == 0 { @late().no_time_is_nothing(@summary.rules.baseline.value()) }
}

proof fn SavedTotals.reads_back(self, totals: Totals, baseline: Integer) {
  require fixed.is_in_range(baseline.value()), totals.amounts().is_possible(baseline.value())
  require SavedTotals.of(totals) returns _, SavedTotals.of(totals) == self

  claim if @totals(baseline) returns found { found == totals }

  totals.possible_amounts_are_in_range(baseline.value())
  if @totals(baseline) returns _ {
    prove fixed.from_text(@doubled_area) == totals.doubled_area
    prove fixed.from_text(@doubled_area_above) == totals.doubled_area_above
  }
}
