// How a report is written as JSON or bytes. Its summary is written just as it would be alone.
part of gauge

pub data SavedReport is Json, Bytes {
  summary: SavedSummary,
  borders_us: List<Int>,
  periods: List<SavedTotals>,
  // The totals after the last border. They're only written if there are samples on both sides of
  // the borders, since otherwise they follow from the rest. Earlier versions never wrote them.
  overrun: SavedTotals? = none,
}

pub Report is StandIn {
  fn stand_in(self) -> SavedReport {
    claim terminates
    claim result.summary == @summary.stand_in() and are_times_of(result.borders_us, @borders)
    claim result.periods.size == @period_totals.size
    claim every i, period in result.periods {
      SavedTotals.of(@period_totals[i]) returns _ and SavedTotals.of(@period_totals[i]) == period
    }

    SavedReport {
      summary: @summary.stand_in(),
      borders_us: @borders.map(border => border.micros()),
      periods: @period_totals.map(totals => SavedTotals.of(totals)),
      overrun: @written_overrun(),
    }
  }

  rejection = "isn't a valid gauge report"

  fn from_stand_in(take saved: SavedReport) -> Report? {
    claim terminates

    // A damaged record may be refused, but no part of it is dropped or replaced by a default.
    claim if result is some(report) { (old saved).describes(report) }

    summary = try Summary.from_stand_in(take saved.summary)
    borders = try read_borders(saved.borders_us)
    period_totals = try read_periods(saved.periods, summary.rules.baseline)
    outside = try summary.totals_outside(period_totals, borders)
    overrun =
      try summary.read_overrun(saved.overrun, outside, borders[0], borders[period_totals.size])
    Report { summary, borders, period_totals, overrun }
  }
}

fn Report.written_overrun(self) -> SavedTotals? {
  :known(totals) = @overrun else return none
  if @summary.straddles(@borders[0], @borders[@period_totals.size]) {
    SavedTotals.of(totals)
  } else {
    none
  }
}

fn read_borders(saved: [Int]) -> List<Moment>? {
  claim if result is some(borders) { are_borders(borders) and are_times_of(saved, borders) }
  claim every borders: List<Moment> {
    if are_borders(borders) and are_times_of(saved, borders) { result == borders }
  }

  var borders = List<Moment>()
  for micros in saved { borders.push(try Moment.checked_from_micros(micros)) }

  check_borders(borders) catch _ { return none }
  borders
}

fn read_periods(saved: [SavedTotals], baseline: Integer) -> List<Totals>? {
  proved require fixed.is_in_range(baseline.value())

  claim if result is some(period_totals) {
    every period in period_totals { period.amounts().is_possible(baseline.value()) }
  }

  claim if result is some(period_totals) {
    period_totals.size == saved.size
      and every i, period in saved { period.describes(period_totals[i]) }
  }

  claim if result is some(period_totals) {
    every i, period in saved {
      period.totals(baseline) returns _ and period.totals(baseline) == period_totals[i]
    }
  } else {
    any period in saved {
      period.totals(baseline) returns _ and period.totals(baseline) is none
    }
  }

  var period_totals = List<Totals>()
  for i, period in saved {
    invariant period_totals.size == i and every j in 0..i { saved[j].describes(period_totals[j]) }
    invariant every j in 0..i {
      saved[j].totals(baseline) returns _ and saved[j].totals(baseline) == period_totals[j]
    }

    period_totals.push(try period.totals(baseline))
  }

  period_totals
}

// Returns what's left of this summary for the time outside the borders. It's refused unless that's
// possible, and the periods between them could have these totals.
fn Summary.totals_outside(self, period_totals: [Totals], borders: [Moment]) -> Totals? {
  proved require are_borders(borders)
  proved require every period in period_totals {
    period.amounts().is_possible(@rules.baseline.value())
  }

  claim (result is not none) == @is_cut_into(period_totals, borders)
  claim if result is some(outside) { outside.amounts() == @amounts_outside(period_totals) }

  if period_totals.size != borders.size - 1 { return none }

  var sum = Totals.zero()
  for i, period in period_totals {
    invariant sum.amounts() == amounts_in(period_totals, 0, i)
      and 0s <= sum.covered <= @totals.covered

    // Each period so far fits between its own borders.
    invariant every j in 0..i {
      @allows(period_totals[j].amounts(), borders[j], borders[j + 1])
    }

    proof accumulated.time_is_within(period_totals, 0, i + 1, period_totals.size)
    if period.covered > @time_within(borders[i], borders[i + 1]) { return none }
    if period.covered > @totals.covered - sum.covered { return none }
    sum = sum.plus(period)
  }

  // Cutting loses nothing and invents nothing, so the rest belongs to the time outside the borders.
  outside = @totals.minus(sum)
  time = @time_before(borders[0]) + @time_after(borders[period_totals.size])
  if outside.fits_in(time, @rules.baseline) { outside } else { none }
}

// A written overrun is refused unless the time after end could have it, and the time before start
// could have the rest of what's outside the two.
fn Summary.read_overrun(
  self,
  saved: SavedTotals?,
  take outside: Totals,
  start: Moment,
  end: Moment,
) -> Overrun? {
  proved require start < end, @allows_outside(outside.amounts(), start, end)

  written = saved else return @implied_overrun(outside, start, end)
  totals = try written.totals(@rules.baseline)
  if totals.covered > @time_after(end) { return none }
  if not outside.minus(totals).fits_in(@time_before(start), @rules.baseline) { return none }
  Overrun.known(totals)
}

// What's outside start and end belongs to the side that has samples. If both do, there's no telling
// how it's divided.
fn Summary.implied_overrun(self, take outside: Totals, start: Moment, end: Moment) -> Overrun {
  if @straddles(start, end) and outside.covered > 0s { return :unknown }
  :known(if @time_after(end) > 0s { outside } else { Totals.zero() })
}

// Whether there's a sample before start, and one after end.
fn Summary.straddles(self, start: Moment, end: Moment) -> Bool {
  @span() is some(span) and span.start < start and end < span.end
}

// Returns how much of the time from start to end is within the samples' span.
fn Summary.time_within(self, start: Moment, end: Moment) -> Duration {
  span = @span() else return 0s
  max(min(end, span.end) - max(start, span.start), 0s)
}

fn Summary.time_before(self, border: Moment) -> Duration {
  if @span() is some(span) { @time_within(span.start, border) } else { 0s }
}

fn Summary.time_after(self, border: Moment) -> Duration {
  if @span() is some(span) { @time_within(border, span.end) } else { 0s }
}
