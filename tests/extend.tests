import gauge { BordersError, Settings }
import ./helpers {
  averages, covered_times, first_hour, morning, queue, report_of, stored_each_way, time,
}

const above_ten = Settings { baseline: 10.0 }

test "the next gap is shared among old and new periods" {
  var report = report_of(queue[..2], above_ten, first_hour)
  report.extend([time(11), time(12)])
  expect report.borders == morning
  expect covered_times(report.periods()) == [45m, 0m, 0m]
  expect averages(report.periods()) == [4.0, none, none]

  report.add(time(11, 30), 0.0)
  expect covered_times(report.periods()) == [60m, 60m, 30m]
  expect averages(report.periods()) == [8.0, 20.0, 20.0]
  totals = report.totals_between(time(9), time(12))
  expect totals.area(1h) == 38.0 and totals.area_above(1h) == 17.5
}

test "extending twice is the same as extending once with both" {
  var report = report_of([(time(9), 0.0)], Settings { shape: :sloping, baseline: 15.0 }, first_hour)
  var at_once = copy report
  report.extend([time(11)])
  report.extend([time(12)])
  at_once.extend([time(11), time(12)])
  expect report == at_once

  report.add(time(12), 30.0)
  expect averages(report.periods()) == [5.0, 15.0, 25.0]
  expect report.periods().map(period => period.totals.area_above(1h)) == [0.0, 1.25, 10.0]
}

test "extending doesn't end a silence" {
  var report = report_of([(time(9, 40), 6.0)], Settings { max_silence: 30m }, first_hour)
  report.extend([time(11)])
  so_far = report.periods_until(time(10, 5))
  expect covered_times(so_far) == [20m, 5m] and averages(so_far) == [6.0, 6.0]

  report.add(time(10, 20), 8.0)
  report.add(time(10, 50), 2.0)
  expect covered_times(report.periods()) == [0m, 30m] and averages(report.periods()) == [none, 8.0]
}

test "borders that don't increase from the last one are refused, and change nothing" {
  (borders, earlier, later) = each<(List<Moment>, Moment, Moment)>(
    ([time(10)], time(10), time(10)),
    ([time(9, 30)], time(10), time(9, 30)),
    ([time(11), time(11)], time(11), time(11)),
    ([time(11), time(13), time(12)], time(13), time(12)),
  )

  // That's the reason even if it's also too late.
  before = each(
    report_of([(time(9, 15), 4.0)], borders: first_hour),
    report_of(queue, borders: first_hour),
  )

  var report = copy before
  expect report.extend(borders) fails BordersError(e) and e == :not_increasing(earlier, later)
  expect report == before
}

test "an empty list changes nothing, wherever the samples are" {
  before = each(
    report_of([(time(9, 15), 4.0)], borders: first_hour),
    report_of(queue, borders: first_hour),
  )

  var report = copy before
  report.extend([])
  expect report == before
}

test "an extended report joins one that was made with the same borders" {
  var early = report_of([(time(9), 4.0)], borders: first_hour)
  late = report_of([(time(10, 30), 8.0)], borders: morning[..3])
  expect early.join(late) fails :different_borders

  early.extend([time(11)])
  periods = each(early.join(late), late.join(early)).periods()
  expect covered_times(periods) == [60m, 30m] and averages(periods) == [4.0, 4.0]
}

test "a report can be stored before and after it's extended" {
  var report = stored_each_way(report_of(queue[..2], above_ten, first_hour))
  report.extend([time(11), time(12)])
  report = stored_each_way(report)
  report.add(time(11, 30), 0.0)
  expect report == report_of(queue, above_ten)
}

test "a report can be extended by an hour, every hour, for years" {
  var report = report_of([(time(9), 3.0)], borders: first_hour)
  for hour in 10..100_010 {
    report.add_int(time(hour), 3)
    report.extend([time(hour + 1)])
  }

  periods = report.periods()
  expect periods.size == 100_001 and periods[100_000].totals.covered == 0s
  expect periods[..100_000].all(period => {
    period.totals.covered == 60m and period.totals.average() == 3.0
  })
}
