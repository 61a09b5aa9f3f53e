// Extending a report whose samples have already passed its last border.
import gauge { Settings, TooLate }
import ./helpers {
  averages, covered_times, expect_to_go_on, first_hour, morning, report_of, stored_each_way,
  straddling, time,
}

// Holds each level for an hour, from this hour on.
fn hourly(first: Int, levels: [F64]) -> List<(Moment, F64)> {
  List.filled_by(levels.size, i => (time(first + i), levels[i]))
}

test "it's too late if two series with the same report would fill the new periods differently" {
  (one, other) = each(
    (hourly(9, [1.0, 4.0, 8.0, 0.0]), hourly(9, [1.0, 8.0, 4.0, 0.0])),
    (hourly(8, [2.0, 1.0, 4.0, 8.0, 0.0]), hourly(8, [2.0, 1.0, 8.0, 4.0, 0.0])),
  )

  before = report_of(one, borders: first_hour)
  expect before == report_of(other, borders: first_hour)
  expect report_of(one).periods()[1] != report_of(other).periods()[1]

  var report = copy before
  expect report.extend(morning[2..each(3, 4)]) fails TooLate(refusal)
    and refusal == TooLate { last_border: time(10), latest: one[one.size - 1].0 }
  expect report == before
}

test "levels before the borders aren't mistaken for those after them" {
  samples = each(hourly(7, [0.0, 4.0, 1.0, 8.0, 0.0]), hourly(7, [0.0, 8.0, 1.0, 4.0, 0.0]))
  borders = morning[..each(3, 4)]
  var report = stored_each_way(report_of(samples, borders: first_hour))
  report.extend(borders[2..])
  expect report == report_of(samples, borders: borders)
}

test "samples that have passed the last border count for the one new period that they're in" {
  var report = stored_each_way(report_of([(time(9), 4.0), (time(10, 5), 8.0)], borders: first_hour))
  expect report.extend([time(10, 5) - 1us]) fails TooLate(_)
  report.extend([each(time(10, 5), time(11)), time(12)])
  expect covered_times(report.periods()) == [60m, 5m, 0m]
  expect averages(report.periods()) == [4.0, 4.0, none]
  expect report.totals_between(time(9), time(12)) == report.summary.totals
}

test "it isn't too late where the new periods' totals are known, even after a join" {
  samples = each<List<(Moment, F64)>>(
    // Nothing is covered outside the first hour.
    [(time(10, 30), 1.0)],
    [(time(7), 1.0), (time(9), 2.0), (time(9, 20), 3.0), (time(11, 30), 4.0)],
    // All that's outside it is in a single new period.
    [(time(9, 50), 1.0), (time(10, 10), 2.0), (time(10, 30), 3.0), (time(11), 4.0)],
    [(time(11), 1.0), (time(11, 30), 2.0)],
    // The samples are all beyond the new periods.
    [(time(12), 1.0), (time(12, 30), 2.0)],
  )

  settings = Settings { shape: :sloping, max_silence: 30m, baseline: 1.7 }
  cut = each(0..samples.size)
  var report = report_of(samples[..cut], settings, first_hour)
    .join(report_of(samples[cut..], settings, first_hour))
  report.extend(morning[2..])
  expect report == report_of(samples, settings)
}

test "a sample before the first border doesn't stop an extension, even after storing or joining" {
  report = report_of(straddling, borders: first_hour)
  early = report_of(straddling[..2], borders: first_hour)
  late = report_of(straddling[2..], borders: first_hour)
  expect_to_go_on(each(report, early.join(late), late.join(early)))
  expect_to_go_on(stored_each_way(report))
}

test "a slope from before the first border is cut for a late extension" {
  samples = [(time(8), 0.0), (time(10, 30), 25.0), (time(11), 5.0)]
  var report = report_of(samples, Settings { shape: :sloping, baseline: 15.0 }, first_hour)
  report.extend([time(11), time(12)])
  expect covered_times(report.periods()) == [60m, 60m, 0m]
  expect averages(report.periods()) == [15.0, 18.75, none]
  expect report.periods().map(period => period.totals.area_above(1h)) == [1.25, 5.0, 0.0]
}

test "after it's too late, a report can go on with a border at its latest sample" {
  before = report_of([(time(8, 30), 3.0), (time(11, 5), 3.0)], borders: first_hour)
  var report = copy before
  expect report.extend([time(11), time(12)]) fails TooLate(_)
  expect report == before

  report.extend([time(11, 5), time(12)])
  expect covered_times(report.periods()) == [60m, 65m, 0m]
}

test "it isn't too late if all that's covered outside the borders is before them" {
  samples = [(time(8, 50), 6.0), (time(9, 10), 8.0), (time(11, 30), 2.0)]
  var report = report_of(samples, Settings { max_silence: 30m }, first_hour)
  report.extend([time(11), time(12)])
  expect covered_times(report.periods()) == [10m, 0m, 0m]
  expect averages(report.periods()) == [6.0, none, none]
}

test "a jump on the last border counts only for the new period" {
  samples = [(time(9), 0.0), (time(10), 10.0), (time(10), 20.0), (time(10, 30), 0.0)]
  var report = report_of(samples, Settings { shape: :sloping, baseline: 5.0 }, first_hour)
  report.extend([time(11)])
  expect covered_times(report.periods()) == [60m, 30m] and averages(report.periods()) == [5.0, 10.0]
  expect report.periods().map(period => period.totals.area_above(1h)) == [1.25, 2.8125]
}

test "a border is too late even in a silence, and one after every sample isn't" {
  samples = [
    (time(8), 1.0),
    (time(10, 10), 2.0),
    (time(10, 20), 6.0),
    (time(10, 50), 9.0),
    (time(11, 30), 4.0),
    (time(11, 40), 0.0),
  ]

  var report = report_of(samples, Settings { max_silence: 30m, baseline: 3.0 }, first_hour)
  expect report.extend([time(11), time(12)]) fails TooLate(_)
  report.extend([time(12)])
  expect covered_times(report.periods()) == [0m, 50m] and averages(report.periods()) == [none, 4.8]
  expect report.periods()[1].totals.area_above(1m) == 100.0
}

test "reports that are joined after their last border can be extended around their samples" {
  sloping = Settings { shape: :sloping }
  earlier = report_of([(time(10, 10), 2.0), (time(10, 20), 4.0)], sloping, first_hour)
  later = report_of([(time(10, 40), 8.0), (time(11), 0.0)], sloping, first_hour)
  var report = later.join(earlier)
  expect report.extend([time(10, 30)]) fails TooLate(_)
  report.extend([time(10, 10), time(11)])
  expect covered_times(report.periods()) == [0m, 0m, 50m]
  expect averages(report.periods()) == [none, none, 4.6]
}

test "an extension that's too late says why" {
  refusal = TooLate { last_border: time(10), latest: time(12) }
  expect "{refusal}"
    == "the samples run past the last border, at {time(10)}, until {time(12)}, "
      + "and the new periods' share of them isn't known"
}
