import gauge { NotFinite, OutOfOrder, Settings, Span, Summary }
import ./helpers { earliest, latest, second, summarize }

test "a busy moment doesn't outweigh a long quiet one" {
  queue = summarize([(0, 2.0), (97, 50.0), (98, 60.0), (99, 70.0), (100, 0.0)])
  expect queue.totals.covered == 100s
  expect queue.totals.area() == 374.0
  expect queue.totals.average() == 3.74
  expect queue.span() == Span { start: second(0), end: second(100) }
}

test "there's no average until some time is covered" {
  summary = summarize(each<List<(Int, F64)>>([], [(5, 1.0)], [(5, 1.0), (5, 2.0)]))
  expect summary.totals.average() is none
  expect summary.totals.covered == 0s and summary.totals.area() == 0.0
}

expect Summary.new().span() is none
expect summarize([(0, -3.0), (2, 1.0), (4, 9.0)]).totals.area() == -4.0
expect summarize([(0, 2.0), (5400, 0.0)]).totals.area(1h) == 3.0

test "of the samples at one instant, the last is held" {
  expect summarize([(0, 100.0), (0, 4.0), (10, 0.0)]).totals.average() == 4.0
}

test "a gap is covered up to the allowed silence, and past that not at all" {
  var summary = summarize([(0, 3.0), (10, 1000.0)], Settings { max_silence: 10s })
  expect summary.totals.covered == 10s

  resumed = second(20) + 1us
  summary.add(resumed, 5.0)
  expect summary.totals.covered == 10s and summary.totals.area() == 30.0

  summary.add(resumed + 10s, 0.0)
  expect summary.totals.covered == 20s and summary.totals.average() == 4.0
}

test "a sample that's refused changes nothing" {
  before = summarize([(0, 1.0), (10, 2.0)])
  var summary = copy before
  expect summary.add(second(9), 1.0) fails OutOfOrder { at: second(9), latest: second(10) }
  expect summary.add_int(second(10) - 1us, 1) fails OutOfOrder {
    at: second(10) - 1us,
    latest: second(10),
  }

  expect summary.add(second(11), each(F64.nan(), F64.infinity())) fails NotFinite { at: second(11) }
  expect summary == before
}

test "a level that isn't finite is reported ahead of a time that's out of order" {
  var summary = summarize([(10, 2.0)])
  expect summary.add(second(9), -F64.infinity()) fails NotFinite { at: second(9) }
}

test "a refused sample says why" {
  late = OutOfOrder { at: second(1), latest: second(2) }
  expect "{late}" == "{second(1)} is before the latest sample, at {second(2)}"

  broken = NotFinite { at: second(1) }
  expect "{broken}" == "the level at {second(1)} isn't a finite number"
}

test "a steady level averages to itself, however often it's reported" (level: F64, gaps: [u32]) {
  if not level.is_finite() { return }
  var summary = summarize([(-1, level), (0, level)]), at = second(0)
  for gap in gaps {
    at += gap * 1us
    summary.add(at, level)
  }

  expect summary.totals.average() == level
}

test "a small level isn't lost beside huge ones" {
  expect summarize([(0, 1e300), (1, 1e-300), (2, -1e300), (3, 0.0)]).totals.area() == 1e-300
}

test "Ints that no F64 could tell apart are kept exactly" {
  var summary = Summary.new()
  summary.add_int(second(0), Int.max_value())
  summary.add_int(second(1), Int.min_value())
  summary.add_int(second(2), 0)
  expect summary.totals.area() == -1.0
}

test "a steady Int averages to its nearest F64" (level: Int) {
  var summary = Summary.new()
  for at in 0..3 { summary.add_int(second(at), level) }
  expect summary.totals.average() == F64(level)
}

test "the largest level can last for all of time" {
  var summary = Summary.new()
  summary.add(earliest, F64.max_value())
  summary.add(latest, 0.0)
  expect summary.totals.covered.micros() == 1 << 60
  expect summary.totals.average() == F64.max_value()
  expect summary.totals.area() == F64.infinity()
}
