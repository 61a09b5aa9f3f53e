// Compares extending with a model of when it's too late, and with reports that had every border.
import gauge { Report, Settings, Shape, TooLate }
import json
import ./helpers { first_hour, report_of, time }

type Hours = Int where 0 <= it <= 3
type Length = Int where 1 <= it <= 3
type Lengths = List<Length> where it.size <= 3
type Step = add(Hours, i8) | join(Hours, Hours, i8) | extend(Lengths) | store

// Works from the samples themselves, and asks no report.
fn is_too_late(
  times: [Moment],
  silence: Duration?,
  last_border: Moment,
  further: [Moment],
) -> Bool {
  for i in 1..times.size {
    gap = times[i] - times[i - 1]
    if times[i] > last_border and 0s < gap <= (silence else gap) {
      return further.any(border => times[0] < border < times[times.size - 1])
    }
  }

  false
}

test "however it's extended, joined or stored, a report equals one that always had its borders" (
  shape: Shape,
  silence: Hours?,
  head_start: Hours,
  steps: [Step],
) {
  settings = Settings { shape, max_silence: silence.map(n => n * 1h), baseline: 0.1 }
  var borders = copy first_hour, samples = List<(Moment, F64)>(), now = time(10 - head_start)
  var report = Report.new(settings, borders)
  for step in steps {
    match step {
      :add(gap, level) => {
        now += gap * 1h
        samples.push((now, F64(level)))
        report.add_int(now, level)
      }
      :join(gap, length, level) => {
        tail = [(now + gap * 1h, F64(level)), (now + gap * 1h + length * 1h, 1.0)]
        now = tail[1].0
        samples.extend(tail)
        report = report.join(report_of(tail, settings, borders))
      }
      :extend(lengths) => {
        last = borders[borders.size - 1]
        further = List.filled_by(lengths.size, i => last + lengths[..i + 1].sum() * 1h)
        if is_too_late(samples.map(sample => sample.0), settings.max_silence, last, further) {
          expect report.extend(further) fails TooLate(_)
        } else {
          report.extend(further)
          borders.extend(further)
        }
      }
      :store => report = json.decode<Report>(json.encode(report))
    }

    expect report == report_of(samples, settings, borders)
  }
}

// Returns the hours from the first on, one for each bit that's set.
fn some_hours(first: Int, bits: Int) -> List<Moment> {
  List.filled_by(7, i => i).filter(i => ((bits >> i) & 1) == 1).map(i => time(first + i))
}

test "wherever the samples and the new borders are, it's too late exactly by the rule" {
  silence = each<gauge.Silence?>(none, 0h, 1h, 2h)
  settings = Settings { shape: :sloping, max_silence: silence, baseline: 0.1 }
  times = some_hours(7, each(0..128))
  samples = List.filled_by(times.size, i => (times[i], F64(i % 3 - 1)))
  for cut in 0..=samples.size {
    joined = report_of(samples[cut..], settings, first_hour)
      .join(report_of(samples[..cut], settings, first_hour))
    before = json.decode<Report>(json.encode(joined))
    for bits in 0..16 {
      further = some_hours(11, bits)
      var report = copy before
      if is_too_late(times, silence, time(10), further) {
        expect report.extend(further) fails TooLate(_)
        expect report == before
      } else {
        report.extend(further)
        expect report == report_of(samples, settings, first_hour + further)
      }
    }
  }
}
