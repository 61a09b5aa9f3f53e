// Reports as this version and earlier ones have stored them.
import bytes
import codec
import gauge { Report, Settings, TooLate }
import json
import ./helpers {
  averages, covered_times, expect_to_go_on, first_hour, morning, read_each_way, report_of,
  stored_each_way, straddling, time,
}

const strict = Settings { max_silence: 30m }

const samples: List<(Moment, F64)> = [
  (time(9, 40), 6.0),
  (time(10, 20), 8.0),
  (time(10, 50), 2.0),
  (time(11, 10), 2.0),
]

test "a stored report can be read back and carried on" {
  var report = stored_each_way(report_of(samples[..2], strict))
  for (at, level) in samples[2..] { report.add(at, level) }
  expect report == report_of(samples, strict)
}

// Users keep this text and these bytes, so a later version has to go on reading them.
const stored = `{"summary":{"shape":"held","max_silence_us":1800000000,"baseline":0,`
  + `"first":{"at_us":34800000000,"level":"6"},"last":{"at_us":40200000000,"level":"2"},`
  + `"covered_us":3000000000,"doubled_area":"33600000000","doubled_area_above":"33600000000"},`
  + `"borders_us":[32400000000,36000000000,39600000000,43200000000],"periods":[`
  + `{"covered_us":0,"doubled_area":"0","doubled_area_above":"0"},`
  + `{"covered_us":2400000000,"doubled_area":"31200000000","doubled_area_above":"31200000000"},`
  + `{"covered_us":600000000,"doubled_area":"2400000000","doubled_area_above":"2400000000"}]}`

const stored_hex = "838e0eb75798e1a3030e081a0acdfe41304130004b33313230303030303030304b3331323030"
  + "3030303030301b00180d8f4a323430303030303030304a323430303030303030301b0046c323880e081a0ae5"
  + "44ba75c090f8bb89e7cdfe4b33333630303030303030304b3333363030303030303030c00fa0e20000000000"
  + "000000822245447c1c00dc3d1a084136822245447c1c00521b5c0941321b00d2496b1b005ed0b2eb0400c430"
  + "8b070000000068c46108000000000c58380900000000b0eb0e0a000000"

test "a report's stored text stays the same" {
  expect json.encode(report_of(samples, strict)) == stored
  expect json.decode<Report>(stored) == report_of(samples, strict)
}

test "a report's stored bytes are still read, unless they're cut short" {
  sample = codec.from_hex(stored_hex) else panic("it's hex")
  expect bytes.try_decode<Report>(sample) == report_of(samples, strict)
  for size in 0..sample.size { expect bytes.try_decode<Report>(sample[..size]) is none }
}

test "a report that an earlier version stored can be extended" {
  var report = read_each_way(stored, stored_hex)
  report.extend([time(13)])
  expect report == report_of(samples, strict, morning + [time(13)])
}

test "a stored report that contradicts itself is refused" {
  (good, bad) = each(
    (`{"covered_us":0,`, `{"covered_us":1260000000,`),
    (`36000000000,39600000000`, `39600000000,36000000000`),
    (`"level":"6"`, `"level":"6.5"`),
  )

  expect json.try_decode<Report>(stored.replace(good, bad)) is none
}

test "periods that enclose every sample must add up to the summary" {
  (good, bad) = each(
    (`"covered_us":600000000`, `"covered_us":599999999`),
    (`"doubled_area":"2400000000"`, `"doubled_area":"2399999999"`),
    (`"doubled_area_above":"2400000000"`, `"doubled_area_above":"2400000001"`),
  )

  expect json.try_decode<Report>(stored.replace(good, bad)) is none
}

// An earlier version wrote this, for borders at 09:00 and 10:00, and 4 at 08:30 and at 10:00.
const started_early = `{"summary":{"shape":"held","baseline":0,`
  + `"first":{"at_us":30600000000,"level":"4"},"last":{"at_us":36000000000,"level":"4"},`
  + `"covered_us":5400000000,"doubled_area":"43200000000","doubled_area_above":"43200000000"},`
  + `"borders_us":[32400000000,36000000000],"periods":[`
  + `{"covered_us":3600000000,"doubled_area":"28800000000","doubled_area_above":"28800000000"}]}`

test "a period that contradicts its summary is refused, though a sample is outside the borders" {
  periods = json.decode<Report>(started_early).periods()
  expect covered_times(periods) == [60m] and averages(periods) == [4.0]

  (good, bad) = each(
    (`"covered_us":3600000000`, `"covered_us":1600000000`),
    (`"28800000000"`, `"98800000000"`),
    (`"doubled_area":"28800000000"`, `"doubled_area":"8800000000"`),
    (`"doubled_area_above":"28800000000"`, `"doubled_area_above":"38800000000"`),
  )

  expect json.try_decode<Report>(started_early.replace(good, bad)) is none
}

// A version that kept no overrun stored these, after two straddling samples and after all three.
const text_of_two = `{"summary":{"shape":"held","baseline":0,`
  + `"first":{"at_us":30600000000,"level":"4"},"last":{"at_us":35100000000,"level":"20"},`
  + `"covered_us":4500000000,"doubled_area":"36000000000","doubled_area_above":"36000000000"},`
  + `"borders_us":[32400000000,36000000000],"periods":[`
  + `{"covered_us":2700000000,"doubled_area":"21600000000","doubled_area_above":"21600000000"}]}`

const hex_of_two = "838e0eb75798e1a1030e081a0acdfe4b32313630303030303030304b3231"
  + "3630303030303030301b00bbeea0880e081a0ae544ba75c090f8bb89e7cdfe4b33363030303030303030304b"
  + "3336303030303030303030c00fa0e20000000000000000822245447c1c00f2e61f074134822245447c1c007f"
  + "1f2c08423230e01c008d380c01eb0200c4308b070000000068c46108000000"

const text_of_three = `{"summary":{"shape":"held","baseline":0,`
  + `"first":{"at_us":30600000000,"level":"4"},"last":{"at_us":37800000000,"level":"0"},`
  + `"covered_us":7200000000,"doubled_area":"144000000000","doubled_area_above":"144000000000"},`
  + `"borders_us":[32400000000,36000000000],"periods":[`
  + `{"covered_us":3600000000,"doubled_area":"57600000000","doubled_area_above":"57600000000"}]}`

const hex_of_three = "838e0eb75798e1a1030e081a0acdfe4b35373630303030303030304b3537"
  + "3630303030303030301b00a493d6880e081a0ae544ba75c090f8bb89e7cdfe4c313434303030303030303030"
  + "4c313434303030303030303030c00fa0e20000000000000000822245447c1c00f2e61f074134822245447c1c"
  + "003a0ecd084130e01c004827ad01eb0200c4308b070000000068c46108000000"

test "an earlier stored report with no sample after its last border goes on as a new one would" {
  var report = read_each_way(text_of_two, hex_of_two)
  report.add(time(10, 30), 0.0)
  expect_to_go_on(report)
}

test "an earlier stored report with samples on both sides is read, but can't be extended" {
  earlier = read_each_way(text_of_three, hex_of_three)
  expect averages(earlier.periods()) == [8.0]
  expect earlier.summary.totals.covered == 120m and earlier.summary.totals.area(1h) == 20.0

  // Nor does a further sample or a join make its overrun known.
  var sampled = copy earlier
  sampled.add(time(11), 1.0)
  other = report_of([(each(time(8), time(11)), 1.0)], borders: first_hour)
  before = each(earlier, sampled, earlier.join(other), other.join(earlier))
  var report = stored_each_way(before)
  expect report.extend([time(11)]) fails TooLate(_)
  report.extend([])
  expect report == before
}

test "an earlier stored report can be extended if nothing outside its borders is covered" {
  sparse = [(time(7), 1.0), (time(9), 2.0), (time(9, 20), 3.0), (time(11, 30), 4.0)]
  settings = Settings { max_silence: 30m }
  var saved = report_of(sparse, settings, first_hour).stand_in()
  saved.overrun = none
  var report = json.decode<Report>(json.encode(saved))
  report.extend(morning[2..])
  expect report == report_of(sparse, settings)
}

test "a report that has lost its overrun is still too late after a join with an empty one" {
  text = json.encode(report_of(straddling, borders: first_hour))
  lost = json.decode<Report>(text.cut_text(`,"overrun"`).0 + "}")
  empty = report_of([], borders: first_hour)
  var report = each(lost.join(empty), empty.join(lost))
  expect report == lost
  expect report.extend([time(12)]) fails TooLate(_)
  expect report.extend([time(10)]) fails :not_increasing(_, _)
}

// Users keep this text and these bytes too, so a later version has to go on reading them.
const text_with_overrun = text_of_three.trim_suffix("}")
  + `,"overrun":{"covered_us":1800000000,`
  + `"doubled_area":"72000000000","doubled_area_above":"72000000000"}}`

const hex_with_overrun = "848e0eb75798e179f8a1030e081a0acdfe4b35373630303030303030304b3537"
  + "3630303030303030301b00a493d6880e081a0ae544ba75c090f8bb89e7cdfe4c313434303030303030303030"
  + "4c313434303030303030303030c00fa0e20000000000000000822245447c1c00f2e61f074134822245447c1c"
  + "003a0ecd084130e01c004827ad01eb0200c4308b070000000068c46108000000830e081a0acdfe4b37323030"
  + "303030303030304b37323030303030303030301b00d2496b"

test "a stored report gains its overrun only if there are samples on both sides" {
  expect json.encode(report_of(straddling[..2], borders: first_hour)) == text_of_two
  expect json.encode(report_of(straddling, borders: first_hour)) == text_with_overrun
  expect_to_go_on(read_each_way(text_with_overrun, hex_with_overrun))
}

const stored_slope = `{"summary":{"shape":"sloping","baseline":-2,`
  + `"first":{"at_us":-7200000000,"level":"-8"},"last":{"at_us":7200000000,"level":"8"},`
  + `"covered_us":14400000000,"doubled_area":"0","doubled_area_above":"90000000000"},`
  + `"borders_us":[-3600000000,0,3600000000],"periods":[`
  + `{"covered_us":3600000000,"doubled_area":"-14400000000","doubled_area_above":"3600000000"},`
  + `{"covered_us":3600000000,"doubled_area":"14400000000","doubled_area_above":"28800000000"}],`
  + `"overrun":{"covered_us":3600000000,`
  + `"doubled_area":"43200000000","doubled_area_above":"57600000000"}}`

test "a slope across every border is stored with its overrun, and can then be extended" {
  settings = Settings { shape: :sloping, baseline: -2.0 }
  slope = report_of([(time(-2), -8.0), (time(2), 8.0)], settings, [time(-1), time(0), time(1)])
  expect json.encode(slope) == stored_slope

  var report = json.decode<Report>(stored_slope)
  report.extend([time(2)])
  expect averages(report.periods()) == [-2.0, 2.0, 6.0]
  expect report.periods().map(period => period.totals.area_above(1h)) == [0.5, 4.0, 8.0]
}
