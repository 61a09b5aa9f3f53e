import gauge { Report, ReportJoinError, Settings, Shape, Span }
import ./helpers { covered_times, queue, report_of, time }

const settings = Settings { baseline: 10.0 }

test "the stretch between two reports is shared among the periods that it crosses" {
  (early, late) = (report_of(queue[..2], settings), report_of(queue[2..], settings))
  expect early.join(late) == report_of(queue, settings)
  expect late.join(early) == report_of(queue, settings)
}

test "a long silence between two reports is uncovered in every period" {
  strict = Settings { max_silence: 90m }
  joined = report_of(queue[..2], strict).join(report_of(queue[2..], strict))
  expect covered_times(joined.periods()) == [45m, 0m, 0m]
}

test "an empty report changes nothing, whichever is the receiver" {
  expect report_of(queue).join(report_of([])) == report_of(queue)
  expect report_of([]).join(report_of(queue)) == report_of(queue)
}

test "within a single instant, the receiving report's samples come first" {
  samples = [(time(10), 1.0), (time(10), 2.0)]
  expect report_of(samples[..1]).join(report_of(samples[1..])) == report_of(samples)
}

fn refusal(receiver: Report, other: Report) -> ReportJoinError? {
  _ = receiver.join(other) catch e { return e }
  none
}

test "the refusals are different settings, then different borders, and then an overlap" {
  early = report_of(queue[..2], settings)
  (inside, wide) = ([(time(9), 1.0)], [time(9), time(12)])
  (ours, theirs) =
    (Span { start: time(8, 30), end: time(9, 45) }, Span { start: time(9), end: time(9) })
  expect refusal(early, report_of(inside, settings)) == :overlap(ours, theirs)
  expect refusal(report_of(inside, settings), early) == :overlap(theirs, ours)
  expect refusal(early, report_of(inside, settings, wide)) == :different_borders
  expect refusal(early, report_of(inside, Settings {}, wide)) == :different_settings
}

test "even empty reports must have the same borders" {
  shifted = [time(9), time(10, 30), time(11), time(12)]
  expect refusal(report_of([]), report_of([], borders: shifted)) == :different_borders
}

test "samples that overlap only outside the borders are still refused" {
  night = report_of([(time(1), 1.0), (time(3), 1.0)])
  expect night.join(report_of([(time(2), 1.0), (time(10), 1.0)])) fails :overlap(_, _)
}

test "a refused join of reports says why" {
  expect "{ReportJoinError.different_settings}" == "the reports were made with different settings"
  expect "{ReportJoinError.different_borders}" == "the reports were made with different borders"
  (a, b) = (Span { start: time(1), end: time(3) }, Span { start: time(2), end: time(4) })
  expect "{ReportJoinError.overlap(a, b)}"
    == "the span from {time(1)} to {time(3)} overlaps {time(2)} to {time(4)}"
}

type Minutes = Int where 0 <= it <= 100
data Step { gap: Minutes, level: i8, starts_part: Bool }

test "reports that are joined in any grouping equal one pass" (
  shape: Shape,
  silence: Minutes?,
  steps: [Step],
  picks: [u8],
) {
  empty = report_of([], Settings { shape, max_silence: silence.map(n => n * 1m), baseline: 0.1 })
  var one_pass = copy empty, parts: List<Report> = [empty], at = time(8)
  for step in steps {
    at += step.gap * 1m
    if step.starts_part { parts.push(empty) }
    one_pass.add_int(at, step.level)
    parts[parts.size - 1].add_int(at, step.level)
  }

  while parts.size > 1 {
    left = Int(picks.get(parts.size - 2) else 0) % (parts.size - 1)
    right = parts.remove(left + 1)
    parts[left] = parts[left].join(right)
  }

  expect parts[0] == one_pass
}
