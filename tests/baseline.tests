import gauge { Settings, Shape, Summary }
import ./helpers { second, summarize }

test "a held level counts by how far it's above the baseline, and a dip takes nothing away" {
  queue = summarize([(0, 12.0), (10, 0.0), (50, 10.0), (60, 99.0)], Settings { baseline: 10.0 })
  expect queue.totals.area_above() == 20.0 and queue.totals.area() == 220.0
}

test "a sloping segment is split where it crosses the baseline" {
  (from, to, area) = each(
    (0.0, 40.0, 90.0),
    (40.0, 0.0, 90.0),
    (10.0, 20.0, 40.0),
    (30.0, 20.0, 120.0),
    (0.0, 10.0, 0.0),
    (10.0, 10.0, 0.0),
    (-5.0, 9.0, 0.0),
  )

  tank = summarize([(0, from), (8, to)], Settings { shape: :sloping, baseline: 10.0 })
  expect tank.totals.area_above() == area
}

test "a crossing needn't fall on a whole microsecond" {
  var summary = summarize([(0, -2.0)], Settings { shape: :sloping })
  summary.add(second(0) + 1us, 1.0)
  expect summary.totals.area_above(1us) == 1.0 / 6.0
}

test "a crossing between the largest levels doesn't overflow" {
  huge = F64.max_value()
  summary = summarize([(0, -huge), (1, huge)], Settings { shape: :sloping })
  expect summary.totals.area_above() == huge / 4.0 and summary.totals.area() == 0.0
}

test "a summary remembers its settings" (settings: Settings) {
  expect Summary.new(settings).settings() == settings
}

expect Summary.new().join(Summary.new(Settings { baseline: 1.0 })) fails :different_settings
expect Summary.new().join(Summary.new(Settings { baseline: -0.0 })) == Summary.new()

// Each of these six crossings has 1/6 of `peak` level-microseconds above zero, which isn't exact.
fn sawtooth(peak: F64) -> Summary {
  var summary = Summary.new(Settings { shape: :sloping })
  for i in 0..=6 {
    summary.add(second(0) + i * 1us, if i % 2 == 0 { -2.0 * peak } else { peak })
  }

  summary
}

test "what crossings round away doesn't show at ordinary levels" {
  peak = each(1e-300, 0.1, 1.0, 1e300)
  expect sawtooth(peak).totals.area_above(1us) == peak
}

test "what crossings round away can be the whole area of the smallest levels" {
  expect sawtooth(F64.from_bits(1)).totals.area_above(1us) == 0.0
}

test "what crossings round away turns an exact tie downward" {
  var summary = sawtooth(1.0)
  summary.add_int(second(0) + 6us, (1 << 53) + 2)
  summary.add_int(second(0) + 7us, (1 << 53) + 2)

  // The true area is 2^53 + 3, which is halfway between this and the even F64 above it.
  expect summary.totals.area_above(1us) == F64((1 << 53) + 2)
}
