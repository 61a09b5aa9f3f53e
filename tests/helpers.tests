import bytes
import codec
import gauge { Period, Report, Settings, Summary }
import json

pub const earliest = Moment.checked_from_micros(-(1 << 59)) else panic("it's in range")
pub const latest = Moment.checked_from_micros(1 << 59) else panic("it's in range")

pub fn second(n: Int) -> Moment { Moment.epoch() + n * 1s }

// Each sample is a time in seconds and a level.
pub fn summarize(samples: [(Int, F64)], settings: Settings = Settings {}) -> Summary {
  var summary = Summary.new(settings)
  for (at, level) in samples { summary.add(second(at), level) }
  summary
}

pub fn time(hour: Int, minute: Int = 0) -> Moment { Moment.epoch() + hour * 1h + minute * 1m }

pub const morning: List<Moment> = [time(9), time(10), time(11), time(12)]
pub const first_hour: List<Moment> = [time(9), time(10)]

pub const queue: List<(Moment, F64)> = [
  (time(8, 30), 4.0),
  (time(9, 45), 20.0),
  (time(11, 30), 0.0),
]

// These samples are on both sides of the first hour.
pub const straddling: List<(Moment, F64)> = [
  (time(8, 30), 4.0),
  (time(9, 45), 20.0),
  (time(10, 30), 0.0),
]

pub fn report_of(
  samples: [(Moment, F64)],
  settings: Settings = Settings {},
  borders: [Moment] = morning,
) -> Report {
  var report = Report.new(settings, borders)
  for (at, level) in samples { report.add(at, level) }
  report
}

pub fn covered_times(periods: [Period]) -> List<Duration> {
  periods.map(period => period.totals.covered)
}

pub fn averages(periods: [Period]) -> List<F64?> { periods.map(period => period.totals.average()) }

// Reads a report from its JSON and from its bytes, and expects the same answer from both.
pub fn try_read_each_way(text: Str, stored: [u8]) -> Report? {
  report = json.try_decode<Report>(text)
  expect bytes.try_decode<Report>(stored) == report
  report
}

pub fn read_each_way(text: Str, hex: Str) -> Report {
  stored = codec.from_hex(hex) else panic("it's hex")
  try_read_each_way(text, stored) else panic("it's a report")
}

pub fn stored_each_way(report: Report) -> Report {
  try_read_each_way(json.encode(report), bytes.encode(report)) else panic("it was just written")
}

// Takes a report of the straddling samples for the first hour, and expects it to take a second.
pub fn expect_to_go_on(begun: Report) {
  var report = copy begun
  report.extend([time(11)])
  expect covered_times(report.periods()) == [60m, 30m] and averages(report.periods()) == [8.0, 20.0]

  report.add(time(11), 0.0)
  expect covered_times(report.periods()) == [60m, 60m] and averages(report.periods()) == [8.0, 10.0]
  expect report == report_of(straddling + [(time(11), 0.0)], borders: morning[..3])
}
