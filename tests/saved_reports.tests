import bytes
import gauge { Report, SavedReport, SavedTotals, Settings, Shape, Silence }
import json
import ./helpers {
  earliest, first_hour, latest, morning, report_of, stored_each_way, time, try_read_each_way,
}

test "a report reads back exactly" (settings: Settings, steps: [(u32, F64)]) {
  var report = report_of([], settings), at = time(8, 30)
  for (gap, level) in steps {
    at += gap * 1us
    if level.is_finite() { report.add(at, level) }
  }

  expect stored_each_way(report) == report
}

test "a report of extreme levels reads back, however its cuts were rounded" {
  sizes = [F64.from_bits(1), F64.from_bits(4), F64.max_value()]
  levels = [0.0] + sizes.flat_map(size => [size, -size])
  settings = Settings { shape: each(Shape.all), baseline: each(levels) }
  borders = [earliest] + List.filled_by(8, i => time(0) + i * 1us) + [latest]
  (start, end) = each((time(0), time(0) + 7us), (earliest, latest))
  for from in levels {
    for to in levels {
      report = report_of([(start, from), (end, to)], settings, borders)
      expect Report.from_stand_in(report.stand_in()) == report
    }
  }
}

fn is_read(saved: SavedReport) -> Bool {
  try_read_each_way(json.encode(saved), bytes.encode(saved)) is not none
}

test "bad borders are refused, and so are totals for the wrong number of periods" {
  var saved = report_of([]).stand_in()
  expect is_read(saved)
  match each(0..7) {
    0 => saved = SavedReport { ..saved, borders_us: [], periods: [] }
    1 => saved = SavedReport { ..saved, borders_us: [0], periods: [] }
    2 => saved.borders_us[1] = saved.borders_us[0]
    3 => saved.borders_us.swap(2, 3)
    4 => saved.borders_us[3] = Int.max_value()
    5 => saved.periods.truncate(2)
    else => saved.periods.push(saved.periods[0])
  }

  expect not is_read(saved)
}

// Its span starts at 09:40 and runs past the last border, so its periods needn't add up to its
// summary. They cover 0, 40 and 20 minutes, and the summary covers 80.
fn overrunning() -> SavedReport {
  minutes = [(9, 40), (10, 20), (10, 50), (11, 20), (12, 0), (12, 20)]
  samples = minutes.map(((hour, minute)) => (time(hour, minute), 0.0))
  report_of(samples, Settings { max_silence: 30m }).stand_in()
}

fn is_read_covering(times: [Duration]) -> Bool {
  var saved = overrunning()
  for i, covered in times { saved.periods[i].covered_us = covered.micros() }
  is_read(saved)
}

test "a period can't cover negative time, or more than it shares with the span" {
  expect is_read_covering([20m, 60m, 0m]) and is_read_covering([0m, 0m, 60m])
  expect not is_read_covering([-1us, 40m, 30m])
  expect not is_read_covering([20m + 1us, 40m, 0m])
  expect not is_read_covering([0m, 60m + 1us, 0m])
  expect not is_read_covering([0m, 0m, 60m + 1us])
}

test "the periods can't leave more covered time than the span has outside them" {
  expect is_read_covering([0m, 40m, 20m])
  expect not is_read_covering([0m, 40m, 20m - 1us])
}

test "a period can't leave impossible totals for the time after the borders" {
  var saved = report_of([(time(9), 0.0), (time(10, 5), 0.0)], borders: first_hour).stand_in()
  if each(true, false) {
    saved.periods[0].covered_us -= 1
  } else {
    saved.periods[0].doubled_area_above = "1"
  }

  expect not is_read(saved)
}

test "the periods can't together cover more than the summary" {
  expect is_read_covering([20m, 40m, 20m])
  expect not is_read_covering([20m, 40m, 20m + 1us])
}

test "a period's areas are held to the limits of a summary's" {
  // This summary leaves the time outside the borders room for any small areas in the periods.
  var saved = overrunning()
  saved.summary.doubled_area_above = "9"
  saved.periods[1].doubled_area = "-2"
  expect is_read(saved)
  match each(0..5) {
    0 => saved.periods[1].doubled_area_above = "-1"
    1 => saved.periods[1].doubled_area = "1"
    2 => saved.periods[1].doubled_area = "-" + "9".repeat(400)
    3 => saved.periods[1].doubled_area = ""
    else => saved.periods[0].doubled_area = "-2"
  }

  expect not is_read(saved)
}

test "a period may have more area than its summary, if a level outside it is negative" {
  dipping = [(time(8, 30), -10.0), (time(9), 4.0), (time(10), 4.0)]
  report = report_of(dipping, borders: morning[..2])
  expect report.periods()[0].totals.area(1h) == 4.0 and report.summary.totals.area(1h) == -1.0
  expect stored_each_way(report) == report
}

// Whether levels could give these doubled areas in this time, with a baseline of 0.
fn is_possible(covered: Int, area: Int, above: Int) -> Bool {
  if covered == 0 { area == 0 and above == 0 } else { covered > 0 and above >= max(area, 0) }
}

// Has one period, from 2 µs to 4 µs, and a level of 0.5 from the first microsecond to the last.
fn tiny_report(first: Int, last: Int) -> SavedReport {
  times = [first, min(first + 1, last), last]
  settings = Settings { max_silence: each<Silence?>(none, 1us) }
  borders = [time(0) + 2us, time(0) + 4us]
  report_of(times.map(at => (time(0) + at * 1us, 0.5)), settings, borders).stand_in()
}

fn totals_of(covered_us: Int, area: Int, above: Int) -> SavedTotals {
  SavedTotals { covered_us, doubled_area: "{area}", doubled_area_above: "{above}" }
}

test "a period is read exactly if it's possible, and leaves what's possible for the time outside" {
  first = each(0..=5)
  last = each(first..=6)
  var saved = tiny_report(first, last)

  if each(true, false) { saved.overrun = none }

  // At that level, both doubled areas equal the covered time.
  overrun = saved.overrun?.covered_us else 0
  whole = saved.summary.covered_us
  inside = [2, 3].count(at => first <= at < last)
  room = if saved.overrun is none { last - first - inside } else { 2 - first }
  for covered in -1..=3 {
    for area in -1..=whole + 1 {
      for above in -1..=whole + 1 {
        saved.periods[0] = totals_of(covered, area, above)
        fits_inside = is_possible(covered, area, above) and covered <= inside
        rest = whole - overrun
        fits_outside =
          is_possible(rest - covered, rest - area, rest - above) and rest - covered <= room
        expect is_read(saved) == (fits_inside and fits_outside)
      }
    }
  }
}

test "an overrun is read exactly if it's possible, and leaves what's possible before the borders" {
  first = each(0..=5)
  last = each(first..=6)
  var saved = tiny_report(first, last)

  outside = saved.summary.covered_us - saved.periods[0].covered_us
  for covered in -1..=3 {
    for area in -1..=outside + 1 {
      for above in -1..=outside + 1 {
        saved.overrun = totals_of(covered, area, above)
        fits_after =
          is_possible(covered, area, above) and covered <= [4, 5].count(at => first <= at < last)
        fits_before = is_possible(outside - covered, outside - area, outside - above)
          and outside - covered <= [0, 1].count(at => first <= at < last)
        expect is_read(saved) == (fits_after and fits_before)
      }
    }
  }
}

fn with_overrun(text: Str, covered_us: Int) -> Text {
  text.trim_suffix("}")
    + ",\"overrun\":\{\"covered_us\":{covered_us},"
    + `"doubled_area":"0","doubled_area_above":"0"}}`
}

test "an empty report is stored with no overrun, and is only read with one that's empty" {
  empty = report_of([], borders: first_hour)
  text = json.encode(empty)
  expect not text.contains("overrun")

  found = json.decode<Report>(with_overrun(text, 0))
  expect found == empty and json.encode(found) == text
  expect json.try_decode<Report>(with_overrun(text, 1)) is none
}
