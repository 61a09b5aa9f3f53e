import gauge { OutOfOrder, Report, Settings, Shape, Summary }
import ./helpers { averages, covered_times, first_hour, report_of, second, summarize, time }

test "a level that hasn't changed is counted up to now" {
  totals = summarize([(0, 0.0), (10, 4.0)], Settings { baseline: 1.0 }).totals_until(second(40))
  expect totals.covered == 40s and totals.average() == 3.0 and totals.area_above() == 90.0
}

test "a slope levels off after its last sample" {
  tank = summarize([(0, 0.0), (10, 4.0)], Settings { shape: :sloping })
  expect tank.totals_until(second(20)).area() == 60.0
}

test "a gauge that has been silent too long isn't counted up to now" {
  summary = summarize([(0, 1.0), (10, 4.0)], Settings { shape: each(Shape.all), max_silence: 10s })
  expect summary.totals_until(second(20)).covered == 20s
  expect summary.totals_until(second(20) + 1us) == summary.totals
}

test "the totals can't be cut short of the last sample" {
  summary = summarize([(0, 1.0), (10, 4.0)])
  expect summary.totals_until(second(10)) == summary.totals
  expect summary.totals_until(second(9)) fails OutOfOrder { at: second(9), latest: second(10) }
}

expect Summary.new().totals_until(second(5)).average() is none

fn filling_tank() -> Report {
  report_of([(time(9), 0.0), (time(9, 30), 12.0)], Settings { shape: :sloping, max_silence: 90m })
}

test "a report's last level is held flat across its borders" {
  periods = filling_tank().periods_until(time(11))
  expect covered_times(periods) == [60m, 60m, 0m] and averages(periods) == [9.0, 12.0, none]

  totals = filling_tank().totals_between_until(time(9), time(12), time(11))
  expect totals.covered == 2h and totals.average() == 10.5
  expect filling_tank().totals_between_until(time(10), time(12), time(10, 15)).area(1h) == 3.0
}

test "too long a silence is left out of every period, even those that ended before it was" {
  periods = filling_tank().periods_until(time(11, 1))
  expect covered_times(periods) == [30m, 0m, 0m] and averages(periods) == [6.0, none, none]
  expect filling_tank().totals_between_until(time(9), time(10), time(11, 1)) == periods[0].totals
}

test "a report can't be cut short of its last sample" {
  (report, early) = (filling_tank(), time(9, 29))
  expect report.periods_until(time(9, 30)) == report.periods()
  expect report.periods_until(early) fails OutOfOrder { at: time(9, 29), latest: time(9, 30) }
  expect report.totals_between_until(time(11), time(12), early) fails OutOfOrder {
    at: time(9, 29),
    latest: time(9, 30),
  }
}

test "a level from before the first border is held into the period, and no further" {
  report = report_of([(time(8), 1.0), (time(8, 30), 6.0)], borders: first_hour)
  expect covered_times(report.periods_until(time(8, 45))) == [0m]
  expect report.periods_until(time(8, 15)) fails OutOfOrder { at: time(8, 15), latest: time(8, 30) }

  (now, covered) = each((time(9, 15), 15m), (time(12), 60m))
  periods = report.periods_until(now)
  expect covered_times(periods) == [covered] and averages(periods) == [6.0]
}

test "a time before the last sample is refused, even if every period ended before it" {
  var report = report_of([(time(9), 2.0), (time(10, 30), 6.0)], borders: first_hour)
  refusal = OutOfOrder { at: time(10, 15), latest: time(10, 30) }
  expect report.periods_until(time(10, 15)) fails OutOfOrder(e) and e == refusal
  expect report.totals_between_until(time(9), time(10), time(10, 15)) fails OutOfOrder(e)
    and e == refusal

  report.extend([time(11)])
  periods = report.periods_until(time(11))
  expect covered_times(periods) == [60m, 60m] and averages(periods) == [2.0, 4.0]
}

test "a bad range is reported ahead of a time that's out of order" {
  (report, early) = (filling_tank(), time(9, 29))
  expect report.totals_between_until(time(9, 30), time(12), early) fails :not_a_border(_)
  expect report.totals_between_until(time(10), time(10), early) fails :end_not_after_start(_, _)
}

test "asking a report doesn't bend the slope to its next sample" {
  var report = filling_tank()
  _ = report.periods_until(time(11))
  report.add(time(10, 30), 0.0)
  expect covered_times(report.periods()) == [60m, 30m, 0m]
  expect averages(report.periods()) == [7.5, 3.0, none]
}

expect report_of([]).periods_until(time(11)) == report_of([]).periods()
