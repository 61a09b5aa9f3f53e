import gauge { Period, Report, Settings, Summary }

pub const earliest = Moment.checked_from_micros(-(1 << 59)) else panic("it's in range")
pub const latest = Moment.checked_from_micros(1 << 59) else panic("it's in range")

pub fn second(n: Int) -> Moment { Moment.epoch() + n * 1s }

// Each sample is a time in seconds and a level.
pub fn summarize(samples: [(Int, F64)], settings: Settings = Settings {}) -> Summary {
  var summary = Summary.new(settings)
  for (at, level) in samples { summary.add(second(at), level) }
  summary
}

pub fn time(hour: Int, minute: Int = 0) -> Moment { Moment.epoch() + hour * 1h + minute * 1m }

pub const morning: List<Moment> = [time(9), time(10), time(11), time(12)]
pub const first_hour: List<Moment> = [time(9), time(10)]

pub fn report_of(
  samples: [(Moment, F64)],
  settings: Settings = Settings {},
  borders: [Moment] = morning,
) -> Report {
  var report = Report.new(settings, borders)
  for (at, level) in samples { report.add(at, level) }
  report
}

pub fn covered_times(periods: [Period]) -> List<Duration> {
  periods.map(period => period.totals.covered)
}

pub fn averages(periods: [Period]) -> List<F64?> { periods.map(period => period.totals.average()) }
