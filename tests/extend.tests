import gauge { BordersError, Report, Settings, Shape, TooLate }
import json
import ./helpers {
  averages, covered_times, first_hour, morning, queue, read_each_way, report_of, stored_each_way,
  straddling, time,
}

const above_ten = Settings { baseline: 10.0 }

test "the next gap is shared among old and new periods" {
  var report = report_of(queue[..2], above_ten, first_hour)
  report.extend([time(11), time(12)])
  expect report.borders == morning
  expect covered_times(report.periods()) == [45m, 0m, 0m]
  expect averages(report.periods()) == [4.0, none, none]

  report.add(time(11, 30), 0.0)
  expect covered_times(report.periods()) == [60m, 60m, 30m]
  expect averages(report.periods()) == [8.0, 20.0, 20.0]
  totals = report.totals_between(time(9), time(12))
  expect totals.area(1h) == 38.0 and totals.area_above(1h) == 17.5
}

test "extending twice is the same as extending once with both" {
  var report = report_of([(time(9), 0.0)], Settings { shape: :sloping, baseline: 15.0 }, first_hour)
  var at_once = copy report
  report.extend([time(11)])
  report.extend([time(12)])
  at_once.extend([time(11), time(12)])
  expect report == at_once

  report.add(time(12), 30.0)
  expect averages(report.periods()) == [5.0, 15.0, 25.0]
  expect report.periods().map(period => period.totals.area_above(1h)) == [0.0, 1.25, 10.0]
}

test "extending doesn't end a silence" {
  var report = report_of([(time(9, 40), 6.0)], Settings { max_silence: 30m }, first_hour)
  report.extend([time(11)])
  so_far = report.periods_until(time(10, 5))
  expect covered_times(so_far) == [20m, 5m] and averages(so_far) == [6.0, 6.0]

  report.add(time(10, 20), 8.0)
  report.add(time(10, 50), 2.0)
  expect covered_times(report.periods()) == [0m, 30m] and averages(report.periods()) == [none, 8.0]
}

test "borders that don't increase from the last one are refused, and change nothing" {
  (borders, earlier, later) = each<(List<Moment>, Moment, Moment)>(
    ([time(10)], time(10), time(10)),
    ([time(9, 30)], time(10), time(9, 30)),
    ([time(11), time(11)], time(11), time(11)),
    ([time(11), time(13), time(12)], time(13), time(12)),
  )

  // That's the reason even if it's also too late.
  before = each(
    report_of([(time(9, 15), 4.0)], borders: first_hour),
    report_of(queue, borders: first_hour),
  )

  var report = copy before
  expect report.extend(borders) fails BordersError(e) and e == :not_increasing(earlier, later)
  expect report == before
}

test "an empty list changes nothing, wherever the samples are" {
  before = each(
    report_of([(time(9, 15), 4.0)], borders: first_hour),
    report_of(queue, borders: first_hour),
  )

  var report = copy before
  report.extend([])
  expect report == before
}

test "an extended report joins one that was made with the same borders" {
  var early = report_of([(time(9), 4.0)], borders: first_hour)
  late = report_of([(time(10, 30), 8.0)], borders: morning[..3])
  expect early.join(late) fails :different_borders

  early.extend([time(11)])
  periods = each(early.join(late), late.join(early)).periods()
  expect covered_times(periods) == [60m, 30m] and averages(periods) == [4.0, 4.0]
}

test "a report can be stored before and after it's extended" {
  var report = stored_each_way(report_of(queue[..2], above_ten, first_hour))
  report.extend([time(11), time(12)])
  report = stored_each_way(report)
  report.add(time(11, 30), 0.0)
  expect report == report_of(queue, above_ten)
}

test "a report can be extended by an hour, every hour, for years" {
  var report = report_of([(time(9), 3.0)], borders: first_hour)
  for hour in 10..100_010 {
    report.add_int(time(hour), 3)
    report.extend([time(hour + 1)])
  }

  periods = report.periods()
  expect periods.size == 100_001 and periods[100_000].totals.covered == 0s
  expect periods[..100_000].all(period => {
    period.totals.covered == 60m and period.totals.average() == 3.0
  })
}

// Holds each level for an hour, from this hour on.
fn hourly(first: Int, levels: [F64]) -> List<(Moment, F64)> {
  List.filled_by(levels.size, i => (time(first + i), levels[i]))
}

test "it's too late if two series with the same report would fill the new periods differently" {
  (one, other) = each(
    (hourly(9, [1.0, 4.0, 8.0, 0.0]), hourly(9, [1.0, 8.0, 4.0, 0.0])),
    (hourly(8, [2.0, 1.0, 4.0, 8.0, 0.0]), hourly(8, [2.0, 1.0, 8.0, 4.0, 0.0])),
  )

  before = report_of(one, borders: first_hour)
  expect before == report_of(other, borders: first_hour)
  expect report_of(one).periods()[1] != report_of(other).periods()[1]

  var report = copy before
  expect report.extend(morning[2..each(3, 4)]) fails TooLate(refusal)
    and refusal == TooLate { last_border: time(10), latest: one[one.size - 1].0 }
  expect report == before
}

test "levels before the borders aren't mistaken for those after them" {
  samples = each(hourly(7, [0.0, 4.0, 1.0, 8.0, 0.0]), hourly(7, [0.0, 8.0, 1.0, 4.0, 0.0]))
  borders = morning[..each(3, 4)]
  var report = stored_each_way(report_of(samples, borders: first_hour))
  report.extend(borders[2..])
  expect report == report_of(samples, borders: borders)
}

test "samples that have passed the last border count for the one new period that they're in" {
  var report = stored_each_way(report_of([(time(9), 4.0), (time(10, 5), 8.0)], borders: first_hour))
  expect report.extend([time(10, 5) - 1us]) fails TooLate(_)
  report.extend([each(time(10, 5), time(11)), time(12)])
  expect covered_times(report.periods()) == [60m, 5m, 0m]
  expect averages(report.periods()) == [4.0, 4.0, none]
  expect report.totals_between(time(9), time(12)) == report.summary.totals
}

test "it isn't too late where the new periods' totals are known, even after a join" {
  samples = each<List<(Moment, F64)>>(
    // Nothing is covered outside the first hour.
    [(time(10, 30), 1.0)],
    [(time(7), 1.0), (time(9), 2.0), (time(9, 20), 3.0), (time(11, 30), 4.0)],
    // All that's outside it is in a single new period.
    [(time(9, 50), 1.0), (time(10, 10), 2.0), (time(10, 30), 3.0), (time(11), 4.0)],
    [(time(11), 1.0), (time(11, 30), 2.0)],
    // The samples are all beyond the new periods.
    [(time(12), 1.0), (time(12, 30), 2.0)],
  )

  settings = Settings { shape: :sloping, max_silence: 30m, baseline: 1.7 }
  cut = each(0..samples.size)
  var report = report_of(samples[..cut], settings, first_hour)
    .join(report_of(samples[cut..], settings, first_hour))
  report.extend(morning[2..])
  expect report == report_of(samples, settings)
}

// Takes a report of those samples for the first hour.
fn expect_to_go_on(begun: Report) {
  var report = copy begun
  report.extend([time(11)])
  expect covered_times(report.periods()) == [60m, 30m] and averages(report.periods()) == [8.0, 20.0]

  report.add(time(11), 0.0)
  expect covered_times(report.periods()) == [60m, 60m] and averages(report.periods()) == [8.0, 10.0]
  expect report == report_of(straddling + [(time(11), 0.0)], borders: morning[..3])
}

test "a sample before the first border doesn't stop an extension, even after storing or joining" {
  report = report_of(straddling, borders: first_hour)
  early = report_of(straddling[..2], borders: first_hour)
  late = report_of(straddling[2..], borders: first_hour)
  expect_to_go_on(each(report, early.join(late), late.join(early)))
  expect_to_go_on(stored_each_way(report))
}

test "a slope from before the first border is cut for a late extension" {
  samples = [(time(8), 0.0), (time(10, 30), 25.0), (time(11), 5.0)]
  var report = report_of(samples, Settings { shape: :sloping, baseline: 15.0 }, first_hour)
  report.extend([time(11), time(12)])
  expect covered_times(report.periods()) == [60m, 60m, 0m]
  expect averages(report.periods()) == [15.0, 18.75, none]
  expect report.periods().map(period => period.totals.area_above(1h)) == [1.25, 5.0, 0.0]
}

test "after it's too late, a report can go on with a border at its latest sample" {
  before = report_of([(time(8, 30), 3.0), (time(11, 5), 3.0)], borders: first_hour)
  var report = copy before
  expect report.extend([time(11), time(12)]) fails TooLate(_)
  expect report == before

  report.extend([time(11, 5), time(12)])
  expect covered_times(report.periods()) == [60m, 65m, 0m]
}

test "it isn't too late if all that's covered outside the borders is before them" {
  samples = [(time(8, 50), 6.0), (time(9, 10), 8.0), (time(11, 30), 2.0)]
  var report = report_of(samples, Settings { max_silence: 30m }, first_hour)
  report.extend([time(11), time(12)])
  expect covered_times(report.periods()) == [10m, 0m, 0m]
  expect averages(report.periods()) == [6.0, none, none]
}

test "a jump on the last border counts only for the new period" {
  samples = [(time(9), 0.0), (time(10), 10.0), (time(10), 20.0), (time(10, 30), 0.0)]
  var report = report_of(samples, Settings { shape: :sloping, baseline: 5.0 }, first_hour)
  report.extend([time(11)])
  expect covered_times(report.periods()) == [60m, 30m] and averages(report.periods()) == [5.0, 10.0]
  expect report.periods().map(period => period.totals.area_above(1h)) == [1.25, 2.8125]
}

test "a border is too late even in a silence, and one after every sample isn't" {
  samples = [
    (time(8), 1.0),
    (time(10, 10), 2.0),
    (time(10, 20), 6.0),
    (time(10, 50), 9.0),
    (time(11, 30), 4.0),
    (time(11, 40), 0.0),
  ]

  var report = report_of(samples, Settings { max_silence: 30m, baseline: 3.0 }, first_hour)
  expect report.extend([time(11), time(12)]) fails TooLate(_)
  report.extend([time(12)])
  expect covered_times(report.periods()) == [0m, 50m] and averages(report.periods()) == [none, 4.8]
  expect report.periods()[1].totals.area_above(1m) == 100.0
}

test "reports that are joined after their last border can be extended around their samples" {
  sloping = Settings { shape: :sloping }
  earlier = report_of([(time(10, 10), 2.0), (time(10, 20), 4.0)], sloping, first_hour)
  later = report_of([(time(10, 40), 8.0), (time(11), 0.0)], sloping, first_hour)
  var report = later.join(earlier)
  expect report.extend([time(10, 30)]) fails TooLate(_)
  report.extend([time(10, 10), time(11)])
  expect covered_times(report.periods()) == [0m, 0m, 50m]
  expect averages(report.periods()) == [none, none, 4.6]
}

// A version that kept no overrun stored these, after two of those samples and after all three.
const text_of_two = `{"summary":{"shape":"held","baseline":0,`
  + `"first":{"at_us":30600000000,"level":"4"},"last":{"at_us":35100000000,"level":"20"},`
  + `"covered_us":4500000000,"doubled_area":"36000000000","doubled_area_above":"36000000000"},`
  + `"borders_us":[32400000000,36000000000],"periods":[`
  + `{"covered_us":2700000000,"doubled_area":"21600000000","doubled_area_above":"21600000000"}]}`

const hex_of_two = "838e0eb75798e1a1030e081a0acdfe4b32313630303030303030304b3231"
  + "3630303030303030301b00bbeea0880e081a0ae544ba75c090f8bb89e7cdfe4b33363030303030303030304b"
  + "3336303030303030303030c00fa0e20000000000000000822245447c1c00f2e61f074134822245447c1c007f"
  + "1f2c08423230e01c008d380c01eb0200c4308b070000000068c46108000000"

const text_of_three = `{"summary":{"shape":"held","baseline":0,`
  + `"first":{"at_us":30600000000,"level":"4"},"last":{"at_us":37800000000,"level":"0"},`
  + `"covered_us":7200000000,"doubled_area":"144000000000","doubled_area_above":"144000000000"},`
  + `"borders_us":[32400000000,36000000000],"periods":[`
  + `{"covered_us":3600000000,"doubled_area":"57600000000","doubled_area_above":"57600000000"}]}`

const hex_of_three = "838e0eb75798e1a1030e081a0acdfe4b35373630303030303030304b3537"
  + "3630303030303030301b00a493d6880e081a0ae544ba75c090f8bb89e7cdfe4c313434303030303030303030"
  + "4c313434303030303030303030c00fa0e20000000000000000822245447c1c00f2e61f074134822245447c1c"
  + "003a0ecd084130e01c004827ad01eb0200c4308b070000000068c46108000000"

test "an earlier stored report with no sample after its last border goes on as a new one would" {
  var report = read_each_way(text_of_two, hex_of_two)
  report.add(time(10, 30), 0.0)
  expect_to_go_on(report)
}

test "an earlier stored report with samples on both sides is read, but can't be extended" {
  earlier = read_each_way(text_of_three, hex_of_three)
  expect averages(earlier.periods()) == [8.0]
  expect earlier.summary.totals.covered == 120m and earlier.summary.totals.area(1h) == 20.0

  // Nor does a further sample or a join make its overrun known.
  var sampled = copy earlier
  sampled.add(time(11), 1.0)
  other = report_of([(each(time(8), time(11)), 1.0)], borders: first_hour)
  before = each(earlier, sampled, earlier.join(other), other.join(earlier))
  var report = stored_each_way(before)
  expect report.extend([time(11)]) fails TooLate(_)
  report.extend([])
  expect report == before
}

test "an earlier stored report can be extended if nothing outside its borders is covered" {
  samples = [(time(7), 1.0), (time(9), 2.0), (time(9, 20), 3.0), (time(11, 30), 4.0)]
  settings = Settings { max_silence: 30m }
  var saved = report_of(samples, settings, first_hour).stand_in()
  saved.overrun = none
  var report = json.decode<Report>(json.encode(saved))
  report.extend(morning[2..])
  expect report == report_of(samples, settings)
}

// Users keep this text and these bytes too, so a later version has to go on reading them.
const text_with_overrun = text_of_three.trim_suffix("}")
  + `,"overrun":{"covered_us":1800000000,`
  + `"doubled_area":"72000000000","doubled_area_above":"72000000000"}}`

const hex_with_overrun = "848e0eb75798e179f8a1030e081a0acdfe4b35373630303030303030304b3537"
  + "3630303030303030301b00a493d6880e081a0ae544ba75c090f8bb89e7cdfe4c313434303030303030303030"
  + "4c313434303030303030303030c00fa0e20000000000000000822245447c1c00f2e61f074134822245447c1c"
  + "003a0ecd084130e01c004827ad01eb0200c4308b070000000068c46108000000830e081a0acdfe4b37323030"
  + "303030303030304b37323030303030303030301b00d2496b"

test "a stored report gains its overrun only if there are samples on both sides" {
  expect json.encode(report_of(straddling[..2], borders: first_hour)) == text_of_two
  expect json.encode(report_of(straddling, borders: first_hour)) == text_with_overrun
  expect_to_go_on(read_each_way(text_with_overrun, hex_with_overrun))
}

test "an altered report isn't read if extending it would give a period impossible totals" {
  var saved = report_of([(time(9), 0.0), (time(10, 5), 0.0)], borders: first_hour).stand_in()
  if each(true, false) {
    saved.periods[0].covered_us -= 1
  } else {
    saved.periods[0].doubled_area_above = "1"
  }

  expect json.try_decode<Report>(json.encode(saved)) is none
}

test "an extension that's too late says why" {
  refusal = TooLate { last_border: time(10), latest: time(12) }
  expect "{refusal}"
    == "the samples run past the last border, at {time(10)}, until {time(12)}, "
      + "and the new periods' share of them isn't known"
}

type Hours = Int where 0 <= it <= 3
type Length = Int where 1 <= it <= 3
type Lengths = List<Length> where it.size <= 3
type Step = add(Hours, i8) | join(Hours, Hours, i8) | extend(Lengths) | store

// Works from the samples themselves, and asks no report.
fn is_too_late(
  times: [Moment],
  silence: Duration?,
  last_border: Moment,
  further: [Moment],
) -> Bool {
  for i in 1..times.size {
    gap = times[i] - times[i - 1]
    if times[i] > last_border and 0s < gap <= (silence else gap) {
      return further.any(border => times[0] < border < times[times.size - 1])
    }
  }

  false
}

test "however it's extended, joined or stored, a report equals one that always had its borders" (
  shape: Shape,
  silence: Hours?,
  head_start: Hours,
  steps: [Step],
) {
  settings = Settings { shape, max_silence: silence.map(n => n * 1h), baseline: 0.1 }
  var borders = copy first_hour, samples = List<(Moment, F64)>(), now = time(10 - head_start)
  var report = Report.new(settings, borders)
  for step in steps {
    match step {
      :add(gap, level) => {
        now += gap * 1h
        samples.push((now, F64(level)))
        report.add_int(now, level)
      }
      :join(gap, length, level) => {
        tail = [(now + gap * 1h, F64(level)), (now + gap * 1h + length * 1h, 1.0)]
        now = tail[1].0
        samples.extend(tail)
        report = report.join(report_of(tail, settings, borders))
      }
      :extend(lengths) => {
        last = borders[borders.size - 1]
        further = List.filled_by(lengths.size, i => last + lengths[..i + 1].sum() * 1h)
        if is_too_late(samples.map(sample => sample.0), settings.max_silence, last, further) {
          expect report.extend(further) fails TooLate(_)
        } else {
          report.extend(further)
          borders.extend(further)
        }
      }
      :store => report = json.decode<Report>(json.encode(report))
    }

    expect report == report_of(samples, settings, borders)
  }
}

// Returns the hours from the first on, one for each bit that's set.
fn some_hours(first: Int, bits: Int) -> List<Moment> {
  List.filled_by(7, i => i).filter(i => ((bits >> i) & 1) == 1).map(i => time(first + i))
}

test "wherever the samples and the new borders are, it's too late exactly by the rule" {
  silence = each<gauge.Silence?>(none, 0h, 1h, 2h)
  settings = Settings { shape: :sloping, max_silence: silence, baseline: 0.1 }
  times = some_hours(7, each(0..128))
  samples = List.filled_by(times.size, i => (times[i], F64(i % 3 - 1)))
  for cut in 0..=samples.size {
    joined = report_of(samples[cut..], settings, first_hour)
      .join(report_of(samples[..cut], settings, first_hour))
    before = json.decode<Report>(json.encode(joined))
    for bits in 0..16 {
      further = some_hours(11, bits)
      var report = copy before
      if is_too_late(times, silence, time(10), further) {
        expect report.extend(further) fails TooLate(_)
        expect report == before
      } else {
        report.extend(further)
        expect report == report_of(samples, settings, first_hour + further)
      }
    }
  }
}
