import bytes
import codec
import gauge { Report, SavedReport, SavedTotals, Settings, Shape, Silence, TooLate }
import json
import ./helpers {
  averages, covered_times, earliest, first_hour, latest, morning, read_each_way, report_of,
  stored_each_way, straddling, time, try_read_each_way,
}

const strict = Settings { max_silence: 30m }

const samples: List<(Moment, F64)> = [
  (time(9, 40), 6.0),
  (time(10, 20), 8.0),
  (time(10, 50), 2.0),
  (time(11, 10), 2.0),
]

test "a stored report can be read back and carried on" {
  var report = stored_each_way(report_of(samples[..2], strict))
  for (at, level) in samples[2..] { report.add(at, level) }
  expect report == report_of(samples, strict)
}

// Users keep this text and these bytes, so a later version has to go on reading them.
const stored = `{"summary":{"shape":"held","max_silence_us":1800000000,"baseline":0,`
  + `"first":{"at_us":34800000000,"level":"6"},"last":{"at_us":40200000000,"level":"2"},`
  + `"covered_us":3000000000,"doubled_area":"33600000000","doubled_area_above":"33600000000"},`
  + `"borders_us":[32400000000,36000000000,39600000000,43200000000],"periods":[`
  + `{"covered_us":0,"doubled_area":"0","doubled_area_above":"0"},`
  + `{"covered_us":2400000000,"doubled_area":"31200000000","doubled_area_above":"31200000000"},`
  + `{"covered_us":600000000,"doubled_area":"2400000000","doubled_area_above":"2400000000"}]}`

const stored_hex = "838e0eb75798e1a3030e081a0acdfe41304130004b33313230303030303030304b3331323030"
  + "3030303030301b00180d8f4a323430303030303030304a323430303030303030301b0046c323880e081a0ae5"
  + "44ba75c090f8bb89e7cdfe4b33333630303030303030304b3333363030303030303030c00fa0e20000000000"
  + "000000822245447c1c00dc3d1a084136822245447c1c00521b5c0941321b00d2496b1b005ed0b2eb0400c430"
  + "8b070000000068c46108000000000c58380900000000b0eb0e0a000000"

test "a report's stored text stays the same" {
  expect json.encode(report_of(samples, strict)) == stored
  expect json.decode<Report>(stored) == report_of(samples, strict)
}

test "a report's stored bytes are still read, unless they're cut short" {
  sample = codec.from_hex(stored_hex) else panic("it's hex")
  expect bytes.try_decode<Report>(sample) == report_of(samples, strict)
  for size in 0..sample.size { expect bytes.try_decode<Report>(sample[..size]) is none }
}

test "a report that an earlier version stored can be extended" {
  var report = read_each_way(stored, stored_hex)
  report.extend([time(13)])
  expect report == report_of(samples, strict, morning + [time(13)])
}

const stored_slope = `{"summary":{"shape":"sloping","baseline":-2,`
  + `"first":{"at_us":-7200000000,"level":"-8"},"last":{"at_us":7200000000,"level":"8"},`
  + `"covered_us":14400000000,"doubled_area":"0","doubled_area_above":"90000000000"},`
  + `"borders_us":[-3600000000,0,3600000000],"periods":[`
  + `{"covered_us":3600000000,"doubled_area":"-14400000000","doubled_area_above":"3600000000"},`
  + `{"covered_us":3600000000,"doubled_area":"14400000000","doubled_area_above":"28800000000"}],`
  + `"overrun":{"covered_us":3600000000,`
  + `"doubled_area":"43200000000","doubled_area_above":"57600000000"}}`

test "a slope across every border is stored with its overrun, and can then be extended" {
  settings = Settings { shape: :sloping, baseline: -2.0 }
  slope = report_of([(time(-2), -8.0), (time(2), 8.0)], settings, [time(-1), time(0), time(1)])
  expect json.encode(slope) == stored_slope

  var report = json.decode<Report>(stored_slope)
  report.extend([time(2)])
  expect averages(report.periods()) == [-2.0, 2.0, 6.0]
  expect report.periods().map(period => period.totals.area_above(1h)) == [0.5, 4.0, 8.0]
}

fn with_overrun(text: Str, covered_us: Int) -> Text {
  text.trim_suffix("}")
    + ",\"overrun\":\{\"covered_us\":{covered_us},"
    + `"doubled_area":"0","doubled_area_above":"0"}}`
}

test "an empty report is stored with no overrun, and is only read with one that's empty" {
  empty = report_of([], borders: first_hour)
  text = json.encode(empty)
  expect not text.contains("overrun")

  found = json.decode<Report>(with_overrun(text, 0))
  expect found == empty and json.encode(found) == text
  expect json.try_decode<Report>(with_overrun(text, 1)) is none
}

test "a report that has lost its overrun is still too late after a join with an empty one" {
  text = json.encode(report_of(straddling, borders: first_hour))
  lost = json.decode<Report>(text.cut_text(`,"overrun"`).0 + "}")
  empty = report_of([], borders: first_hour)
  var report = each(lost.join(empty), empty.join(lost))
  expect report == lost
  expect report.extend([time(12)]) fails TooLate(_)
  expect report.extend([time(10)]) fails :not_increasing(_, _)
}

test "a report reads back exactly" (settings: Settings, steps: [(u32, F64)]) {
  var report = report_of([], settings), at = time(8, 30)
  for (gap, level) in steps {
    at += gap * 1us
    if level.is_finite() { report.add(at, level) }
  }

  expect stored_each_way(report) == report
}

test "a report of extreme levels reads back, however its cuts were rounded" {
  sizes = [F64.from_bits(1), F64.from_bits(4), F64.max_value()]
  levels = [0.0] + sizes.flat_map(size => [size, -size])
  settings = Settings { shape: each(Shape.all), baseline: each(levels) }
  borders = [earliest] + List.filled_by(8, i => time(0) + i * 1us) + [latest]
  (start, end) = each((time(0), time(0) + 7us), (earliest, latest))
  for from in levels {
    for to in levels {
      report = report_of([(start, from), (end, to)], settings, borders)
      expect Report.from_stand_in(report.stand_in()) == report
    }
  }
}

test "a stored report that contradicts itself is refused" {
  (good, bad) = each(
    (`{"covered_us":0,`, `{"covered_us":1260000000,`),
    (`36000000000,39600000000`, `39600000000,36000000000`),
    (`"level":"6"`, `"level":"6.5"`),
  )

  expect json.try_decode<Report>(stored.replace(good, bad)) is none
}

fn is_read(saved: SavedReport) -> Bool {
  try_read_each_way(json.encode(saved), bytes.encode(saved)) is not none
}

test "bad borders are refused, and so are totals for the wrong number of periods" {
  var saved = report_of([]).stand_in()
  expect is_read(saved)
  match each(0..7) {
    0 => saved = SavedReport { ..saved, borders_us: [], periods: [] }
    1 => saved = SavedReport { ..saved, borders_us: [0], periods: [] }
    2 => saved.borders_us[1] = saved.borders_us[0]
    3 => saved.borders_us.swap(2, 3)
    4 => saved.borders_us[3] = Int.max_value()
    5 => saved.periods.truncate(2)
    else => saved.periods.push(saved.periods[0])
  }

  expect not is_read(saved)
}

// Its span starts at 09:40 and runs past the last border, so its periods needn't add up to its
// summary. They cover 0, 40 and 20 minutes, and the summary covers 80.
fn overrunning() -> SavedReport {
  minutes = [(9, 40), (10, 20), (10, 50), (11, 20), (12, 0), (12, 20)]
  report_of(minutes.map(((hour, minute)) => (time(hour, minute), 0.0)), strict).stand_in()
}

fn is_read_covering(times: [Duration]) -> Bool {
  var saved = overrunning()
  for i, covered in times { saved.periods[i].covered_us = covered.micros() }
  is_read(saved)
}

test "a period can't cover negative time, or more than it shares with the span" {
  expect is_read_covering([20m, 60m, 0m]) and is_read_covering([0m, 0m, 60m])
  expect not is_read_covering([-1us, 40m, 30m])
  expect not is_read_covering([20m + 1us, 40m, 0m])
  expect not is_read_covering([0m, 60m + 1us, 0m])
  expect not is_read_covering([0m, 0m, 60m + 1us])
}

test "the periods can't leave more covered time than the span has outside them" {
  expect is_read_covering([0m, 40m, 20m])
  expect not is_read_covering([0m, 40m, 20m - 1us])
}

test "the periods can't together cover more than the summary" {
  expect is_read_covering([20m, 40m, 20m])
  expect not is_read_covering([20m, 40m, 20m + 1us])
}

test "a period's areas are held to the limits of a summary's" {
  // This summary leaves the time outside the borders room for any small areas in the periods.
  var saved = overrunning()
  saved.summary.doubled_area_above = "9"
  saved.periods[1].doubled_area = "-2"
  expect is_read(saved)
  match each(0..5) {
    0 => saved.periods[1].doubled_area_above = "-1"
    1 => saved.periods[1].doubled_area = "1"
    2 => saved.periods[1].doubled_area = "-" + "9".repeat(400)
    3 => saved.periods[1].doubled_area = ""
    else => saved.periods[0].doubled_area = "-2"
  }

  expect not is_read(saved)
}

test "periods that enclose every sample must add up to the summary" {
  (good, bad) = each(
    (`"covered_us":600000000`, `"covered_us":599999999`),
    (`"doubled_area":"2400000000"`, `"doubled_area":"2399999999"`),
    (`"doubled_area_above":"2400000000"`, `"doubled_area_above":"2400000001"`),
  )

  expect json.try_decode<Report>(stored.replace(good, bad)) is none
}

// An earlier version wrote this, for borders at 09:00 and 10:00, and 4 at 08:30 and at 10:00.
const started_early = `{"summary":{"shape":"held","baseline":0,`
  + `"first":{"at_us":30600000000,"level":"4"},"last":{"at_us":36000000000,"level":"4"},`
  + `"covered_us":5400000000,"doubled_area":"43200000000","doubled_area_above":"43200000000"},`
  + `"borders_us":[32400000000,36000000000],"periods":[`
  + `{"covered_us":3600000000,"doubled_area":"28800000000","doubled_area_above":"28800000000"}]}`

test "a period that contradicts its summary is refused, though a sample is outside the borders" {
  periods = json.decode<Report>(started_early).periods()
  expect covered_times(periods) == [60m] and averages(periods) == [4.0]

  (good, bad) = each(
    (`"covered_us":3600000000`, `"covered_us":1600000000`),
    (`"28800000000"`, `"98800000000"`),
    (`"doubled_area":"28800000000"`, `"doubled_area":"8800000000"`),
    (`"doubled_area_above":"28800000000"`, `"doubled_area_above":"38800000000"`),
  )

  expect json.try_decode<Report>(started_early.replace(good, bad)) is none
}

test "a period may have more area than its summary, if a level outside it is negative" {
  dipping = [(time(8, 30), -10.0), (time(9), 4.0), (time(10), 4.0)]
  report = report_of(dipping, borders: morning[..2])
  expect report.periods()[0].totals.area(1h) == 4.0 and report.summary.totals.area(1h) == -1.0
  expect stored_each_way(report) == report
}

// Whether levels could give these doubled areas in this time, with a baseline of 0.
fn is_possible(covered: Int, area: Int, above: Int) -> Bool {
  if covered == 0 { area == 0 and above == 0 } else { covered > 0 and above >= max(area, 0) }
}

// Has one period, from 2 µs to 4 µs, and a level of 0.5 from the first microsecond to the last.
fn tiny_report(first: Int, last: Int) -> SavedReport {
  times = [first, min(first + 1, last), last]
  settings = Settings { max_silence: each<Silence?>(none, 1us) }
  borders = [time(0) + 2us, time(0) + 4us]
  report_of(times.map(at => (time(0) + at * 1us, 0.5)), settings, borders).stand_in()
}

fn totals_of(covered_us: Int, area: Int, above: Int) -> SavedTotals {
  SavedTotals { covered_us, doubled_area: "{area}", doubled_area_above: "{above}" }
}

test "a period is read exactly if it's possible, and leaves what's possible for the time outside" {
  first = each(0..=5)
  last = each(first..=6)
  var saved = tiny_report(first, last)

  if each(true, false) { saved.overrun = none }

  // At that level, both doubled areas equal the covered time.
  overrun = saved.overrun?.covered_us else 0
  whole = saved.summary.covered_us
  inside = [2, 3].count(at => first <= at < last)
  room = if saved.overrun is none { last - first - inside } else { 2 - first }
  for covered in -1..=3 {
    for area in -1..=whole + 1 {
      for above in -1..=whole + 1 {
        saved.periods[0] = totals_of(covered, area, above)
        fits_inside = is_possible(covered, area, above) and covered <= inside
        rest = whole - overrun
        fits_outside =
          is_possible(rest - covered, rest - area, rest - above) and rest - covered <= room
        expect is_read(saved) == (fits_inside and fits_outside)
      }
    }
  }
}

test "an overrun is read exactly if it's possible, and leaves what's possible before the borders" {
  first = each(0..=5)
  last = each(first..=6)
  var saved = tiny_report(first, last)

  outside = saved.summary.covered_us - saved.periods[0].covered_us
  for covered in -1..=3 {
    for area in -1..=outside + 1 {
      for above in -1..=outside + 1 {
        saved.overrun = totals_of(covered, area, above)
        fits_after =
          is_possible(covered, area, above) and covered <= [4, 5].count(at => first <= at < last)
        fits_before = is_possible(outside - covered, outside - area, outside - above)
          and outside - covered <= [0, 1].count(at => first <= at < last)
        expect is_read(saved) == (fits_after and fits_before)
      }
    }
  }
}
