// Compares the package with a model that has no formula for an area. It looks at the level in the
// middle of each small slice of time, and adds those up.
import gauge { Settings, Shape }
import ./helpers { report_of, second, summarize }

type Level = Int where -3 <= it <= 3
type Seconds = Int where 0 <= it <= 4

// Levels differ by at most 6, so every crossing of a whole baseline falls between two slices.
const slices = 60

// The level in the middle of a slice, times 2 * slices so that it's a whole number.
fn scaled_level(shape: Shape, from: Level, to: Level, slice: Int) -> Int {
  from * 2 * slices + if shape == :sloping { (to - from) * (2 * slice + 1) } else { 0 }
}

test "the totals match the sum of many thin slices" (
  shape: Shape,
  max_silence: Seconds?,
  baseline: Level,
  first: Level,
  steps: [(Seconds, Level)],
) {
  var samples: List<(Int, F64)> = [(0, F64(first))]
  var now = 0, previous = first, covered = 0, area = 0, above = 0
  for (gap, level) in steps {
    if gap <= (max_silence else gap) {
      covered += gap
      for slice in 0..slices {
        height = scaled_level(shape, previous, level, slice)
        area += height * gap
        above += max(height - baseline * 2 * slices, 0) * gap
      }
    }

    now += gap
    previous = level
    samples.push((now, F64(level)))
  }

  settings = Settings { shape, max_silence: max_silence.map(n => n * 1s), baseline: F64(baseline) }
  totals = summarize(samples, settings).totals
  scale = 2 * slices * slices
  expect totals.covered == covered * 1s
  expect totals.area() == F64(area) / F64(scale)
  expect totals.area_above() == F64(above) / F64(scale)
  expect totals.average() == if covered > 0 { some(F64(area) / F64(scale * covered)) } else { none }
}

type Border = Int where -3 <= it <= 30

// No gap is over 4 seconds, so every border falls between two slices too.
test "each period's totals match the sum of the thin slices inside it" (
  shape: Shape,
  max_silence: Seconds?,
  baseline: Level,
  first: Level,
  steps: [(Seconds, Level)],
  picked: Set<Border>,
) {
  borders = picked.keys().sorted()
  if borders.size < 2 { return }

  // Each slice has its middle and its length, in sixtieths of a second, and its height.
  var samples: List<(Moment, F64)> = [(second(0), F64(first))], thin = List<(F64, Int, Int)>()
  var now = 0, previous = first
  for (gap, level) in steps {
    if gap <= (max_silence else gap) {
      for slice in 0..slices {
        middle = F64(now * slices) + (F64(slice) + 0.5) * F64(gap)
        thin.push((middle, gap, scaled_level(shape, previous, level, slice)))
      }
    }

    now += gap
    previous = level
    samples.push((second(now), F64(level)))
  }

  settings = Settings { shape, max_silence: max_silence.map(n => n * 1s), baseline: F64(baseline) }
  scale = F64(2 * slices * slices)
  for i, period in report_of(samples, settings, borders.map(at => second(at))).periods() {
    var time = 0, area = 0, above = 0
    for (middle, length, height) in thin {
      if not F64(borders[i] * slices) < middle < F64(borders[i + 1] * slices) { continue }
      time += length
      area += height * length
      above += max(height - baseline * 2 * slices, 0) * length
    }

    expect period.totals.covered * slices == time * 1s
    expect period.totals.area() == F64(area) / scale
    expect period.totals.area_above() == F64(above) / scale
  }
}
