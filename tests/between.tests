import gauge { RangeError, Settings }
import ./helpers { queue, report_of, time }

test "the totals between two borders are those of the periods between them" {
  report = report_of(queue, Settings { baseline: 10.0 })
  totals = report.totals_between(time(9), time(12))
  expect totals.covered == 150m and totals.average() == 15.2
  expect totals.area(1h) == 38.0 and totals.area_above(1h) == 17.5
  for period in report.periods() {
    expect report.totals_between(period.start, period.end) == period.totals
  }
}

test "borders that enclose every sample give the plain summary's totals" {
  settings = Settings { shape: :sloping, baseline: 15.0 }
  report = report_of([(time(9), 0.0), (time(12), 30.0)], settings)
  totals = report.totals_between(time(9), time(12))
  expect totals.area_above(1h) == 11.25 and totals == report.summary.totals
}

test "pieces that were rounded still add up exactly, whatever the other borders are" {
  borders = [0s, 1s, 2s, 3s].map(offset => time(9) + offset)
  samples = [(borders[0], 0.0), (borders[3], 1.0)]
  settings = Settings { shape: :sloping }
  report = report_of(samples, settings, borders)
  whole = report.totals_between(borders[0], borders[3])
  expect whole == report.summary.totals and whole.area() == 1.5

  part = report.totals_between(borders[1], borders[3])
  expect part == report_of(samples, settings, [borders[1], borders[3]]).periods()[0].totals
  expect part.area() == 4.0 / 3.0
}

test "a time that isn't a border is refused" {
  report = report_of(queue)
  stray = each(time(8), time(9, 30), time(12) - 1us, time(13))
  expect report.totals_between(stray, time(12)) fails :not_a_border(at) and at == stray
  expect report.totals_between(time(9), stray) fails :not_a_border(at) and at == stray
  expect report.totals_between(stray, time(7)) fails :not_a_border(at) and at == stray
}

test "an end that isn't after the start is refused" {
  start = each(time(10), time(11))
  expect report_of(queue).totals_between(start, time(10)) fails :end_not_after_start(from, to)
    and (from, to) == (start, time(10))
}

test "a refused range says why" {
  expect "{RangeError.not_a_border(time(8))}" == "{time(8)} isn't one of the report's borders"
  expect "{RangeError.end_not_after_start(time(11), time(10))}"
    == "the end, {time(10)}, isn't after the start, {time(11)}"
}
