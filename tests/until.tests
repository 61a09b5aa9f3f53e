import gauge { OutOfOrder, Settings, Shape, Summary }
import ./helpers { second, summarize }

test "a level that hasn't changed is counted up to now" {
  totals = summarize([(0, 0.0), (10, 4.0)], Settings { baseline: 1.0 }).totals_until(second(40))
  expect totals.covered == 40s and totals.average() == 3.0 and totals.area_above() == 90.0
}

test "a slope levels off after its last sample" {
  tank = summarize([(0, 0.0), (10, 4.0)], Settings { shape: :sloping })
  expect tank.totals_until(second(20)).area() == 60.0
}

test "a gauge that has been silent too long isn't counted up to now" {
  summary = summarize([(0, 1.0), (10, 4.0)], Settings { shape: each(Shape.all), max_silence: 10s })
  expect summary.totals_until(second(20)).covered == 20s
  expect summary.totals_until(second(20) + 1us) == summary.totals
}

test "the totals can't be cut short of the last sample" {
  summary = summarize([(0, 1.0), (10, 4.0)])
  expect summary.totals_until(second(10)) == summary.totals
  expect summary.totals_until(second(9)) fails OutOfOrder { at: second(9), latest: second(10) }
}

expect Summary.new().totals_until(second(5)).average() is none
