import gauge { Settings, Summary }
import ./helpers { second, summarize }

const sloping = Settings { shape: :sloping }

test "a line is drawn from each level to the next" {
  tank = summarize([(0, 0.0), (10, 5.0), (40, 2.0)], sloping)
  expect tank.totals.area() == 130.0 and tank.totals.average() == 3.25
}

test "two samples at one instant make a jump" {
  expect summarize([(0, 0.0), (2, 4.0), (2, 10.0), (4, 0.0)], sloping).totals.area() == 14.0
}

test "no line is drawn across a long silence" {
  tank = summarize([(0, 0.0), (10, 2.0), (21, 100.0)], Settings { ..sloping, max_silence: 10s })
  expect tank.totals.covered == 10s and tank.totals.area() == 10.0
}

test "a join draws the line between the two summaries" {
  joined = summarize([(0, 0.0)], sloping).join(summarize([(10, 5.0)], sloping))
  expect joined.totals.area() == 25.0
}

test "half a unit of area isn't lost in the shortest segment" {
  var summary = summarize([(0, 0.0)], sloping)
  summary.add(second(0) + 1us, 1.0)
  expect summary.totals.area(1us) == 0.5
}

expect Summary.new().join(Summary.new(sloping)) fails :different_settings
