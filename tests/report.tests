import gauge { BordersError, NotFinite, OutOfOrder, Report, Settings, Shape }
import ./helpers { averages, covered_times, morning, queue, report_of, time }

test "a held level carries across the borders" {
  report = report_of(queue, Settings { baseline: 10.0 })
  periods = report.periods()
  expect periods.map(period => (period.start, period.end))
    == [(time(9), time(10)), (time(10), time(11)), (time(11), time(12))]

  expect covered_times(periods) == [60m, 60m, 30m]
  expect averages(periods) == [8.0, 20.0, 20.0]
  expect periods.map(period => period.totals.area(1h)) == [8.0, 20.0, 10.0]
  expect periods.map(period => period.totals.area_above(1h)) == [2.5, 10.0, 5.0]
  expect report.summary.totals.covered == 180m and report.summary.totals.area(1h) == 40.0
  expect report.borders == morning
}

test "a slope is cut where it stands at each border" {
  settings = Settings { shape: :sloping, baseline: 15.0 }
  periods = report_of([(time(9), 0.0), (time(12), 30.0)], settings).periods()
  expect covered_times(periods) == [60m, 60m, 60m]
  expect averages(periods) == [5.0, 15.0, 25.0]
  expect periods.map(period => period.totals.area_above(1h)) == [0.0, 1.25, 10.0]
}

test "silence is judged on the whole gap, however short its pieces" {
  samples = [(time(9, 40), 6.0), (time(10, 20), 8.0), (time(10, 50), 2.0), (time(11, 10), 2.0)]
  periods = report_of(samples, Settings { max_silence: 30m }).periods()
  expect covered_times(periods) == [0m, 40m, 10m]
  expect averages(periods) == [none, 6.5, 2.0]
}

test "a piece whose area has no exact form is read as the nearest F64" {
  borders = [0s, 1s, 2s, 3s].map(offset => time(9) + offset)
  report = report_of([(borders[0], 0.0), (borders[3], 1.0)], Settings { shape: :sloping }, borders)
  expect report.periods().map(period => period.totals.area()) == [1.0 / 6.0, 0.5, 5.0 / 6.0]
}

test "periods may differ in length, and time outside them counts for none" {
  samples = [(time(1), 9.0), (time(2), 1.0), (time(10), 3.0), (time(40), 9.0), (time(41), 9.0)]
  periods = report_of(samples, borders: [time(9), time(11), time(34)]).periods()
  expect covered_times(periods) == [2h, 23h] and averages(periods) == [2.0, 3.0]
}

expect averages(report_of([]).periods()) == [none, none, none]

test "a sample that a summary would refuse changes nothing" {
  before = report_of([(time(9), 1.0), (time(10, 30), 2.0)])
  var report = copy before
  expect report.add(time(10), 3.0) fails OutOfOrder { at: time(10), latest: time(10, 30) }
  expect report.add_int(time(10), 3) fails OutOfOrder { at: time(10), latest: time(10, 30) }
  at = each(time(10), time(11))
  expect report.add(at, each(F64.nan(), F64.infinity())) fails NotFinite { at: at }
  expect report == before
}

fn refusal(borders: [Moment]) -> BordersError? {
  _ = Report.new(Settings {}, borders) catch e { return e }
  none
}

test "too few borders are refused, and so are ones that don't increase" {
  expect refusal([]) == :too_few and refusal([time(9)]) == :too_few
  expect refusal([time(9), time(9)]) == :not_increasing(time(9), time(9))
  expect refusal([time(10), time(9)]) == :not_increasing(time(10), time(9))
  expect refusal([time(8), time(10), time(9)]) == :not_increasing(time(10), time(9))
}

test "refused borders say why" {
  expect "{BordersError.too_few}" == "a report needs at least two borders"
  expect "{BordersError.not_increasing(time(10), time(9))}"
    == "the border at {time(9)} isn't after the one before it, at {time(10)}"
}

test "reporting a held level again changes nothing in any period" (
  baseline: i8,
  steps: [(u32, u32, i8)],
) {
  var quiet = report_of([], Settings { baseline: F64(baseline) / 10.0 }), at = time(8, 30)
  var busy = copy quiet
  for (gap, further, tenths) in steps {
    level = F64(tenths) / 10.0
    quiet.add(at, level)
    busy.add(at, level)
    busy.add(at + gap * 1us, level)
    at += gap * 1us + further * 1us
  }

  quiet.add(at, 0.0)
  busy.add(at, 0.0)
  expect busy == quiet
}

test "the next report can start from the last real sample of this one" {
  settings = Settings { shape: each(Shape.all), max_silence: each(49m, 50m), baseline: 3.0 }
  samples = [(time(9), 1.0), (time(9, 40), 6.0), (time(10, 30), 2.0), (time(11), 5.0)]
  this = report_of(samples[..3], settings, [time(9), time(10)])
  next = report_of(samples[1..], settings, [time(10), time(11), time(12)])
  expect this.periods() + next.periods() == report_of(samples, settings).periods()
}

test "a year of hours is the same from two samples as from a million" {
  set_time_limit(120s)
  borders = List.filled_by(8761, hour => time(hour))
  periods = report_of([(time(0), 3.0), (time(8760), 9.0)], borders: borders).periods()
  expect periods.size == 8760
  expect periods.all(period => period.totals.covered == 60m and period.totals.average() == 3.0)

  var busy = Report.new(Settings {}, borders)
  for i in 0..1_051_201 { busy.add_int(time(0) + i * 30s, 3) }
  expect busy.periods() == periods
}
