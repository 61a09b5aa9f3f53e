import bytes
import gauge { Settings, Summary }
import json
import ./helpers { earliest, latest, second, summarize }

// Users keep this text, so a later version has to go on reading it.
const stored = `{"shape":"sloping","max_silence_us":60000000,"baseline":1,`
  + `"first":{"at_us":0,"level":"0"},"last":{"at_us":10000000,"level":"5/2^1"},`
  + `"covered_us":10000000,"doubled_area":"25000000","doubled_area_above":"9000000"}`

test "a stored summary can be joined later" {
  settings = Settings { shape: :sloping, max_silence: 1m, baseline: 1.0 }
  expect json.encode(summarize([(0, 0.0), (10, 2.5)], settings)) == stored
  expect json.decode<Summary>(stored).join(summarize([(20, 0.1)], settings))
    == summarize([(0, 0.0), (10, 2.5), (20, 0.1)], settings)
}

test "a summary reads back exactly" (settings: Settings, steps: [(u32, F64)]) {
  var summary = Summary.new(settings), at = second(0)
  for (gap, level) in steps {
    at += gap * 1us
    if level.is_finite() { summary.add(at, level) }
  }

  expect json.decode<Summary>(json.encode(summary)) == summary
  expect bytes.try_decode<Summary>(bytes.encode(summary)) == summary
}

test "the largest summary reads back" {
  var summary = Summary.new(Settings { shape: :sloping, baseline: F64.from_bits(1) })
  summary.add(earliest, -F64.max_value() / 3.0)
  summary.add(latest, F64.max_value())
  expect json.decode<Summary>(json.encode(summary)) == summary
}

test "a summary that contradicts itself is refused" {
  (good, bad) = each(
    (`"covered_us":10000000`, `"covered_us":10000001`),
    (`"covered_us":10000000`, `"covered_us":-1`),
    (`"covered_us":10000000`, `"covered_us":0`),
    (`"at_us":0`, `"at_us":20000000`),
    (`"at_us":0`, `"at_us":-9000000000000000000`),
    (`"first":{"at_us":0,"level":"0"},`, ""),
    (`"9000000"`, `"-9000000"`),
    (`"5/2^1"`, `"2.5"`),
    (`60000000`, `-1`),
  )

  expect json.try_decode<Summary>(stored.replace(good, bad)) is none
}
