// Compares the package with a model that keeps every sample, and works in exact fractions. Unlike
// the thin slices in model.tests, it takes any level, any time and any unit.
import big { Integer }
import gauge { Report, Settings, Summary, TimeUnit, Totals }
import json
import ./helpers { earliest, latest, second }

// The denominator is positive.
data Fraction { numerator: Integer, denominator: Integer }

fn whole(number: Int) -> Fraction {
  Fraction { numerator: Integer.from_int(number), denominator: Integer.from_int(1) }
}

// Doubles a float until it's whole, so as not to share the package's reading of its bits.
fn exactly(number: F64) -> Fraction {
  var scaled = number, doublings = 0
  while scaled != scaled.floor() {
    scaled *= 2.0
    doublings += 1
  }

  numerator = Integer.from_float(scaled) else panic("it's finite")
  Fraction { numerator, denominator: Integer.from_int(1).shl(doublings) }
}

fn Fraction.plus(self, other: Fraction) -> Fraction {
  numerator = @numerator.mul(other.denominator).add(other.numerator.mul(@denominator))
  Fraction { numerator, denominator: @denominator.mul(other.denominator) }
}

fn Fraction.minus(self, other: Fraction) -> Fraction { @plus(other.times(whole(-1))) }

fn Fraction.times(self, other: Fraction) -> Fraction {
  numerator = @numerator.mul(other.numerator)
  Fraction { numerator, denominator: @denominator.mul(other.denominator) }
}

fn Fraction.over(self, other: Fraction) -> Fraction {
  numerator = other.denominator.mul_int(other.numerator.sign())
  @times(Fraction { numerator, denominator: other.numerator.abs() })
}

fn Fraction.positive_part(self) -> Fraction {
  if @numerator.negative { whole(0) } else { self }
}

// README.md allows one early rounding: a crossing's area goes down to a multiple of 2^-1075.
fn Fraction.truncated(self) -> Fraction {
  numerator = @numerator.shl(1075).div_rounded(@denominator, :floor) else panic("it's positive")
  Fraction { numerator, denominator: Integer.from_int(1).shl(1075) }
}

fn Fraction.rounded(self) -> F64 {
  @numerator.divide_to_float(@denominator) else (F64(@numerator.sign()) * F64.infinity())
}

// The mean of max(x, 0) as x goes from start to end. Its integral is max(x, 0)^2 / 2, so there's no
// need to find a crossing.
fn mean_above_zero(start: Fraction, end: Fraction) -> Fraction {
  (from, to, rise) = (start.positive_part(), end.positive_part(), end.minus(start))
  if rise.numerator.is_zero() { return from }
  to.times(to).minus(from.times(from)).over(rise.times(whole(2)))
}

type Finite = F64 where it.is_finite()
type Level = whole(Int) | float(Finite) | tenths(i8)
data Reading { at: Moment, level: Level }

// The fractions are never reduced, so a long series would be slow.
type Readings = List<Reading> where it.size <= 12

fn Level.exact(self) -> Fraction {
  match self {
    :whole(level) => whole(level)
    :float(level) => exactly(level)
    :tenths(count) => exactly(F64(count) / 10.0)
  }
}

fn summary_of(readings: [Reading], settings: Settings) -> Summary {
  var summary = Summary.new(settings)
  for reading in readings {
    match reading.level {
      :whole(level) => summary.add_int(reading.at, level)
      :float(level) => summary.add(reading.at, level)
      :tenths(count) => summary.add(reading.at, F64(count) / 10.0)
    }
  }

  summary
}

data Answers { covered: Duration, average: F64?, area: F64, area_above: F64 }

fn answers(totals: Totals, unit: TimeUnit) -> Answers {
  Answers {
    covered: totals.covered,
    average: totals.average(),
    area: totals.area(unit),
    area_above: totals.area_above(unit),
  }
}

fn model(readings: [Reading], settings: Settings, unit: TimeUnit) -> Answers {
  baseline = exactly(settings.baseline)
  var covered = 0s, area = whole(0), above = whole(0)
  for i in 1..readings.size {
    gap = readings[i].at - readings[i - 1].at
    if gap > (settings.max_silence else gap) { continue }
    start = readings[i - 1].level.exact()
    end = if settings.shape == :held { start } else { readings[i].level.exact() }
    length = whole(gap.micros())
    covered += gap
    area = area.plus(start.plus(end).over(whole(2)).times(length))
    height = mean_above_zero(start.minus(baseline), end.minus(baseline))
    above = above.plus(height.times(length).truncated())
  }

  Answers {
    covered,
    average: if covered > 0s { area.over(whole(covered.micros())).rounded() } else { none },
    area: area.over(whole(unit.micros())).rounded(),
    area_above: above.over(whole(unit.micros())).rounded(),
  }
}

test "any series gives the answers of exact fractions, even if it's cut, stored and joined" (
  settings: Settings,
  unsorted: Readings,
  unit: TimeUnit,
  pick: u8,
) {
  readings = unsorted.sorted_by(reading => reading.at.micros())
  expected = model(readings, settings, unit)
  expect answers(summary_of(readings, settings).totals, unit) == expected

  cut = Int(pick) % (readings.size + 1)
  stored = json.encode(summary_of(readings[..cut], settings))
  joined = json.decode<Summary>(stored).join(summary_of(readings[cut..], settings))
  expect answers(joined.totals, unit) == expected
}

test "the totals until now are those of the last level reported again" (
  settings: Settings,
  unsorted: Readings,
  silence: u32,
) {
  readings = unsorted.sorted_by(reading => reading.at.micros())
  last = readings.last() else return
  now = last.at + silence * 1us
  expect answers(summary_of(readings, settings).totals_until(now), 1s)
    == model(readings + [Reading { ..last, at: now }], settings, 1s)
}

test "segments between extreme levels give the answers of exact fractions" {
  sizes = [F64.from_bits(1), F64.from_bits(3), F64.smallest_normal(), 0.1, F64.max_value()]
  levels = [0.0] + sizes.flat_map(size => [size, -size])
  (start, end) =
    each((second(0), second(0) + 1us), (second(0), second(0) + 3us), (earliest, latest))
  settings = Settings { shape: each(gauge.Shape.all), baseline: each(levels) }
  for from in levels {
    for to in levels {
      readings = [
        Reading { at: start, level: :float(from) },
        Reading { at: end, level: :float(to) },
      ]
      expect answers(summary_of(readings, settings).totals, 1us) == model(readings, settings, 1us)
    }
  }
}

fn record(edit report: Report, readings: [Reading]) {
  for reading in readings {
    match reading.level {
      :whole(level) => report.add_int(reading.at, level)
      :float(level) => report.add(reading.at, level)
      :tenths(count) => report.add(reading.at, F64(count) / 10.0)
    }
  }
}

fn report_of_readings(readings: [Reading], settings: Settings, borders: [Moment]) -> Report {
  var report = Report.new(settings, borders)
  record(edit report, readings)
  report
}

// Starts with one period, and adds each border only when a reading is about to need it.
fn grown_report_of(readings: [Reading], settings: Settings, borders: [Moment]) -> Report {
  var report = Report.new(settings, borders[..2]), known = 2
  for reading in readings {
    while known < borders.size and borders[known - 1] < reading.at {
      report.extend([borders[known]])
      known += 1
    }

    record(edit report, [reading])
  }

  report.extend(borders[known..])
  report
}

// The areas are in level-microseconds.
data Exact { covered: Duration, area: Fraction, above: Fraction }

// Cuts each line where it stands at the start and the end, and rounds nothing.
fn period_model(readings: [Reading], settings: Settings, start: Moment, end: Moment) -> Exact {
  baseline = exactly(settings.baseline)
  var exact = Exact { covered: 0s, area: whole(0), above: whole(0) }
  for i in 1..readings.size {
    (from, to) = (readings[i - 1], readings[i])
    (gap, enters, leaves) = (to.at - from.at, max(from.at, start), min(to.at, end))
    if gap > (settings.max_silence else gap) or leaves <= enters { continue }

    rise = if settings.shape == :held {
      whole(0)
    } else {
      to.level.exact().minus(from.level.exact())
    }

    slope = rise.over(whole(gap.micros()))
    first = from.level.exact().plus(slope.times(whole((enters - from.at).micros())))
    last = from.level.exact().plus(slope.times(whole((leaves - from.at).micros())))
    length = whole((leaves - enters).micros())
    height = mean_above_zero(first.minus(baseline), last.minus(baseline))
    exact.covered += leaves - enters
    exact.area = exact.area.plus(first.plus(last).over(whole(2)).times(length))

    // A crossing that isn't cut is rounded as it is in a summary.
    above = height.times(length)
    exact.above = exact.above.plus(if leaves - enters == gap { above.truncated() } else { above })
  }

  exact
}

// How far a stored area, such as "12" or "15/2^3", is from the exact one.
fn error_of(doubled_area: Str, exact: Fraction) -> Fraction {
  (digits, power) = doubled_area.cut_text("/2^")
  numerator = Integer.parse_decimal(digits) else panic("it's well formed")
  places = (power else "0").to_int() else panic("it's well formed")
  Fraction { numerator, denominator: Integer.from_int(2).shl(places) }.minus(exact)
}

fn expect_exact_periods(readings: [Reading], settings: Settings, borders: [Moment]) {
  ten_to_323 = Integer.parse_decimal("1" + "0".repeat(323)) else panic("it's well formed")
  report = report_of_readings(readings, settings, borders)
  expect grown_report_of(readings, settings, borders) == report
  for i, period in report.stand_in().periods {
    exact = period_model(readings, settings, borders[i], borders[i + 1])
    expect period.covered_us == exact.covered.micros()
    errors = [
      error_of(period.doubled_area, exact.area),
      error_of(period.doubled_area_above, exact.above),
    ]
    for error in errors {
      expect error.numerator.abs().mul(ten_to_323).compare(error.denominator) < 0
      if settings.shape == :held { expect error.numerator.is_zero() }
    }
  }
}

type Times = List<Moment> where it.size <= 6

fn as_borders(times: [Moment]) -> List<Moment> { Set.of(times).keys().sorted() }

test "a period's areas are exact if it's held, and within 10^-323 if a slope is cut" (
  settings: Settings,
  unsorted: Readings,
  times: Times,
) {
  borders = as_borders(times)
  if borders.size < 2 { return }
  expect_exact_periods(unsorted.sorted_by(reading => reading.at.micros()), settings, borders)
}

test "cuts between extreme levels are that close to exact fractions too" {
  sizes = [F64.from_bits(1), F64.from_bits(4), 0.1, F64.max_value()]
  levels = [0.0] + sizes.flat_map(size => [size, -size])
  (start, end) = each((second(0), second(0) + 7us), (earliest, latest))
  settings = Settings { shape: each(gauge.Shape.all), baseline: each(levels) }
  borders = [earliest, second(0) + 1us, second(0) + 3us, second(0) + 4us, latest]
  for from in levels {
    for to in levels {
      readings = [
        Reading { at: start, level: :float(from) },
        Reading { at: end, level: :float(to) },
      ]
      expect_exact_periods(readings, settings, borders)
    }
  }
}

test "the totals between two borders don't depend on the other borders" (
  settings: Settings,
  unsorted: Readings,
  times: Times,
) {
  readings = unsorted.sorted_by(reading => reading.at.micros())
  borders = as_borders([earliest, latest] + times)
  report = report_of_readings(readings, settings, borders)
  expect report.summary == summary_of(readings, settings)
  expect report.totals_between(earliest, latest) == report.summary.totals
  for i, start in borders {
    for end in borders[i + 1..] {
      alone = report_of_readings(readings, settings, [start, end])
      expect report.totals_between(start, end) == alone.periods()[0].totals
    }
  }
}

test "a report as of now is one with its last level reported again" (
  settings: Settings,
  unsorted: Readings,
  times: Times,
  now: Moment,
) {
  readings = unsorted.filter(reading => reading.at <= now).sorted_by(reading => reading.at.micros())
  last = readings.last() else return
  borders = as_borders([earliest, latest] + times)
  report = report_of_readings(readings, settings, borders)
  repeated = report_of_readings(readings + [Reading { ..last, at: now }], settings, borders)
  expect report.periods_until(now) == repeated.periods()
  expect report.totals_between_until(earliest, latest, now) == report.summary.totals_until(now)
  for end in borders[1..] {
    expect report.totals_between_until(earliest, end, now) == repeated.totals_between(earliest, end)
  }
}
