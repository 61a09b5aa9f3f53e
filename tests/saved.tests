import big { Integer }
import bytes
import codec
import gauge { Baseline, SavedSummary, Settings, Summary }
import json
import ./helpers { earliest, latest, second, summarize }

// Users keep this text, so a later version has to go on reading it.
const stored = `{"shape":"sloping","max_silence_us":60000000,"baseline":1,`
  + `"first":{"at_us":0,"level":"0"},"last":{"at_us":10000000,"level":"5/2^1"},`
  + `"covered_us":10000000,"doubled_area":"25000000","doubled_area_above":"9000000"}`

test "a stored summary can be joined later" {
  settings = Settings { shape: :sloping, max_silence: 1m, baseline: 1.0 }
  expect json.encode(summarize([(0, 0.0), (10, 2.5)], settings)) == stored
  expect json.decode<Summary>(stored).join(summarize([(20, 0.1)], settings))
    == summarize([(0, 0.0), (10, 2.5), (20, 0.1)], settings)
}

test "an empty summary that an earlier version stored is still read" {
  text = `{"shape":"held","baseline":0,"covered_us":0,"doubled_area":"0","doubled_area_above":"0"}`
  expect json.decode<Summary>(text) == Summary.new()
}

const stored_hex = "880e081a0ae544ba75c090f8bb89e7cdfe4130581c2d36373535333939343431303535373433"
  + "3938343337352f325e3437c00fa0e20000000000002440822245447c00553336303238373937"
  + "30313839363339372f325e3535822245447c1b002d310141331b00a3e1111b002d3101"

test "bytes that an earlier version stored are still read, unless they're cut short" {
  sample = codec.from_hex(stored_hex) else panic("it's hex")
  settings = Settings { max_silence: 5m, baseline: 10.0 }
  expect bytes.try_decode<Summary>(sample) == summarize([(0, 0.1), (10, -2.5), (20, 3.0)], settings)
  for size in 0..sample.size { expect bytes.try_decode<Summary>(sample[..size]) is none }
}

test "a summary reads back exactly" (settings: Settings, steps: [(u32, F64)]) {
  var summary = Summary.new(settings), at = second(0)
  for (gap, level) in steps {
    at += gap * 1us
    if level.is_finite() { summary.add(at, level) }
  }

  expect json.decode<Summary>(json.encode(summary)) == summary
  expect bytes.try_decode<Summary>(bytes.encode(summary)) == summary
}

test "the largest summary reads back" {
  var summary = Summary.new(Settings { shape: :sloping, baseline: F64.from_bits(1) })
  summary.add(earliest, -F64.max_value() / 3.0)
  summary.add(latest, F64.max_value())
  expect json.decode<Summary>(json.encode(summary)) == summary
}

test "a summary that contradicts itself is refused" {
  (good, bad) = each(
    (`"covered_us":10000000`, `"covered_us":10000001`),
    (`"covered_us":10000000`, `"covered_us":-1`),
    (`"covered_us":10000000`, `"covered_us":0`),
    (`"at_us":0`, `"at_us":20000000`),
    (`"at_us":0`, `"at_us":-9000000000000000000`),
    (`"first":{"at_us":0,"level":"0"},`, ""),
    (`"9000000"`, `"-9000000"`),
    (`"5/2^1"`, `"2.5"`),
    (`60000000`, `-1`),
  )

  expect json.try_decode<Summary>(stored.replace(good, bad)) is none
}

test "a summary that has lost a part is refused, and isn't read as empty or as zero" {
  var saved = summarize(each<List<(Int, F64)>>([(0, 0.0)], [(0, 0.0), (10, 0.0)])).stand_in()
  match each(0..5) {
    0 => saved.first = none
    1 => saved.last = none
    2 => saved = SavedSummary { ..saved, first: none, last: none, covered_us: 10_000_000 }
    3 => saved.doubled_area = ""
    else => saved.doubled_area_above = ""
  }

  expect json.try_decode<Summary>(json.encode(saved)) is none
}

// A stored summary of a level of 0, whose areas therefore fit any times. These are in microseconds.
fn stored_times(max_silence: Int?, span: Int, covered: Int) -> Text {
  limit = max_silence.map(micros => "\"max_silence_us\":{micros},") else ""
  "\{\"shape\":\"held\",{limit}\"baseline\":0,\"covered_us\":{covered},"
    + "\"first\":\{\"at_us\":0,\"level\":\"0\"},\"last\":\{\"at_us\":{span},\"level\":\"0\"},"
    + `"doubled_area":"0","doubled_area_above":"0"}`
}

test "a covered time that the allowed silence rules out is refused" {
  (max_silence, covered) =
    each<(Int?, Int)>((none, 1_000_000), (0, 10_000_000), (5_000_000, 5_000_000), (10_000_000, 0))

  expect json.try_decode<Summary>(stored_times(max_silence, 10_000_000, covered)) is none
}

// Whether any choice of the microseconds to take samples at gives this covered time.
fn some_series_gives(max_silence: Int?, span: Int, covered: Int) -> Bool {
  for choice in 0..(1 << span) {
    var summary = Summary.new(Settings { max_silence: max_silence.map(micros => micros * 1us) })
    for at in 0..=span {
      if at == 0 or at == span or ((choice >> at) & 1) == 1 {
        summary.add_int(second(0) + at * 1us, 0)
      }
    }

    if summary.totals.covered == covered * 1us { return true }
  }

  false
}

test "stored times are read exactly when some series gives them" {
  max_silence = each<Int?>(none, 0, 1, 2, 3, 6, 7)
  for span in 0..=7 {
    for covered in -1..=8 {
      is_read = json.try_decode<Summary>(stored_times(max_silence, span, covered)) is not none
      expect is_read == some_series_gives(max_silence, span, covered)
    }
  }
}

test "an area above the baseline that's less than the whole area implies is refused" {
  text = json.encode(summarize([(0, 3.0), (1, 3.0)], Settings { baseline: 1.0 }))
  expect json.try_decode<Summary>(text) is not none
  expect json.try_decode<Summary>(text.replace(`"4000000"`, `"3999999"`)) is none
}

test "a level or an area that no finite level could give is refused" {
  huge = F64.max_value()
  (level, field, times) = each(
    (huge, "level", 1),
    (-huge, "level", -1),
    (huge, "doubled_area", 2_000_000),
    (-huge, "doubled_area", -2_000_000),
    (huge, "doubled_area_above", 4_000_000),
  )

  text = json.encode(summarize([(0, level), (1, level)], Settings { baseline: -huge }))
  expect json.try_decode<Summary>(text) is not none

  limit = (Integer.from_float(huge) else panic("it's finite")).mul_int(times)
  beyond = limit.add_int(limit.sign())
  altered = text.replace("\"{field}\":\"{limit}\"", "\"{field}\":\"{beyond}\"")
  expect json.try_decode<Summary>(altered) is none
}

test "an area above a baseline that no level can exceed is refused" {
  huge = F64.max_value()
  text = json.encode(summarize([(0, huge), (1, huge)], Settings { baseline: -huge }))
  altered = text.replace("\"baseline\":{json.encode(-huge)}", "\"baseline\":{json.encode(huge)}")
  expect json.try_decode<Summary>(altered) is none
}

test "an area above the baseline is refused if the whole area says that the level never rose" {
  lowest = -F64.max_value()
  text = json.encode(summarize([(0, lowest), (1, lowest)]))
  altered = text.replace(`"doubled_area_above":"0"`, `"doubled_area_above":"6000000"`)
  expect json.try_decode<Summary>(altered) is none
}

// The next number that a stored summary can hold, after one such as "12" or "15/2^3".
fn just_above(number: Str) -> Text {
  (digits, power) = number.cut_text("/2^")
  numerator = Integer.parse_decimal(digits) else panic("it's well formed")
  places = (power else "0").to_int() else panic("it's well formed")
  "{numerator.shl(1074 - places).add_int(1)}/2^1074"
}

// No other series with the same time and whole area has more above the baseline than this one.
test "the most area that can be above a baseline is read, and any more is refused" (
  baseline: Baseline,
  time_at_highest: u32,
  time_at_lowest: u32,
) {
  var summary = Summary.new(Settings { baseline })
  summary.add(second(0), F64.max_value())
  summary.add(second(0) + time_at_highest * 1us, -F64.max_value())
  summary.add(second(0) + time_at_highest * 1us + time_at_lowest * 1us, 0.0)
  expect json.try_decode<Summary>(json.encode(summary)) == summary

  var saved = summary.stand_in()
  saved.doubled_area_above = just_above(saved.doubled_area_above)
  expect json.try_decode<Summary>(json.encode(saved)) is none
}
