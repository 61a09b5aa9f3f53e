import gauge { JoinError, Settings, Span, Summary }
import ./helpers { earliest, latest, second, summarize }

test "the stretch between two summaries is held at the earlier one's last level" {
  morning = summarize([(0, 1.0), (10, 5.0)])
  evening = summarize([(30, 2.0), (40, 0.0)])
  day = morning.join(evening)
  expect day.totals.covered == 40s and day.totals.area() == 130.0
  expect day.span() == Span { start: second(0), end: second(40) }
  expect evening.join(morning) == day
}

test "a long silence between two summaries is uncovered" {
  settings = Settings { max_silence: 10s }
  day = summarize([(0, 1.0), (10, 5.0)], settings).join(summarize([(21, 2.0), (31, 0.0)], settings))
  expect day.totals.covered == 20s and day.totals.area() == 30.0
}

test "neighbors may both have the sample on their border" {
  joined = summarize([(0, 1.0), (10, 5.0)]).join(summarize([(10, 5.0), (20, 0.0)]))
  expect joined == summarize([(0, 1.0), (10, 5.0), (20, 0.0)])
}

test "within a single instant, the receiver's samples come first" {
  joined = summarize([(5, 1.0)]).join(summarize([(5, 2.0)]))
  expect joined == summarize([(5, 1.0), (5, 2.0)])
}

fn span(start: Int, end: Int) -> Span { Span { start: second(start), end: second(end) } }

fn refusal(receiver: Summary, other: Summary) -> JoinError? {
  _ = receiver.join(other) catch e { return e }
  none
}

test "a summary that overlaps another is refused, whichever is the receiver" {
  (start, end) = each((10, 20), (5, 11), (19, 25), (5, 25), (12, 18), (15, 15), (10, 15), (15, 20))
  a = summarize([(10, 1.0), (20, 1.0)])
  b = summarize([(start, 1.0), (end, 1.0)])
  expect refusal(a, b) == :overlap(span(10, 20), span(start, end))
  expect refusal(b, a) == :overlap(span(start, end), span(10, 20))
}

test "a summary that was skipped can't be joined afterward" {
  outer = summarize([(0, 1.0), (10, 1.0)]).join(summarize([(40, 1.0), (50, 1.0)]))
  expect refusal(outer, summarize([(20, 1.0), (30, 1.0)])) == :overlap(span(0, 50), span(20, 30))
}

test "different settings are reported ahead of an overlap" {
  samples = [(0, 1.0), (10, 1.0)]
  other = summarize(samples, Settings { baseline: 1.0 })
  expect summarize(samples).join(other) fails :different_settings
}

test "a refused join says why" {
  expect "{JoinError.different_settings}" == "the summaries were made with different settings"
  expect "{JoinError.overlap(span(1, 3), span(2, 4))}"
    == "the span from {second(1)} to {second(3)} overlaps {second(2)} to {second(4)}"
}

test "summaries with different settings are refused, even empty ones" {
  expect Summary.new().join(Summary.new(Settings { max_silence: 1s })) fails :different_settings
}

test "the two halves of all time can be joined" {
  var past = Summary.new(), future = Summary.new()
  past.add_int(earliest, Int.min_value())
  past.add_int(second(0), Int.max_value())
  future.add_int(latest, 0)
  expect past.join(future).totals.average() == -0.5
}

data Step { gap: u8, level: Level, starts_part: Bool }
type Level = whole(Int) | float(F64)

fn Step.add_to(self, edit summary: Summary, at: Moment) {
  match @level {
    :whole(level) => summary.add_int(at, level)
    :float(level) => summary.add(at, level) catch gauge.NotFinite(_) {}
  }
}

test "parts that are joined in any grouping equal one pass" (
  settings: Settings,
  steps: [Step],
  picks: [u8],
) {
  var one_pass = Summary.new(settings), parts: List<Summary> = [one_pass], at = second(0)
  for step in steps {
    at += step.gap * 1us
    if step.starts_part { parts.push(Summary.new(settings)) }
    step.add_to(edit one_pass, at)
    step.add_to(edit parts[parts.size - 1], at)
  }

  while parts.size > 1 {
    left = Int(picks.get(parts.size - 2) else 0) % (parts.size - 1)
    right = parts.remove(left + 1)
    parts[left] = parts[left].join(right)
  }

  expect parts[0] == one_pass
}
