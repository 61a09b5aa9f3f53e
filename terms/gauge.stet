// The terms that the claims in gauge.stet are written in.
part of gauge

internal spec fn Summary.ends_after(self, at: Moment) -> Bool {
  @ends is some(ends) and ends.last.at > at
}

// Whether a refusal holds the time that was asked for, and that of this summary's latest sample.
spec fn Summary.explains(self, refusal: OutOfOrder, at: Moment) -> Bool {
  refusal.at == at and @ends is some(ends) and refusal.latest == ends.last.at
}

internal spec fn Summary.has_same_settings(self, other: Summary) -> Bool { @rules == other.rules }

// Whether none of this summary's samples is later than any of the other's.
internal spec fn Summary.precedes(self, other: Summary) -> Bool {
  if other.ends is some(theirs) { not @ends_after(theirs.first.at) } else { true }
}

// Whether the latest level, and the mean of those so far, are between these numbers of units.
internal spec fn Summary.is_between(self, low: Int, high: Int) -> Bool {
  time = 2 * @totals.covered.micros()
  low * time <= @totals.doubled_area.value() <= high * time
    and if @ends is some(ends) { low <= ends.last.level.value() <= high } else { true }
}

// Whether each starts before the other ends.
spec fn Summary.overlaps(self, other: Summary) -> Bool {
  @ends is some(ours)
    and other.ends_after(ours.first.at)
    and other.ends is some(theirs)
    and @ends_after(theirs.first.at)
}

// Whether these are the totals of the gap from the latest sample to a next one.
spec fn Summary.would_gain(self, gain: Totals, next: Sample) -> Bool {
  ends = @ends else return gain.is_zero()
  @rules.accumulates(Totals.zero(), gain, ends.last, next)
    and gain.amounts() == @rules.all_of(ends.last, next)
    and gain.amounts().is_possible(@rules.baseline.value())
}

// Whether this is the summary `before`, with one more sample.
spec fn Summary.continues(self, before: Summary, at: Moment, level: Integer) -> Bool {
  sample = Sample { at, level }
  ends = @ends else return false
  @rules == before.rules
    and ends.last == sample
    and if before.ends is some(earlier) {
      ends.first == earlier.first
        and @rules.accumulates(before.totals, @totals, earlier.last, sample)
    } else {
      ends.first == sample and @totals.is_zero()
    }
}

// Whether this summarizes the samples of head, followed by those of tail.
internal spec fn Summary.is_sequence_of(self, head: Summary, tail: Summary) -> Bool {
  if @rules != head.rules or @rules != tail.rules or not head.precedes(tail) { return false }
  earlier = head.ends else return @ends == tail.ends and @totals.amounts() == tail.totals.amounts()
  later = tail.ends else return @ends == head.ends and @totals.amounts() == head.totals.amounts()
  between = @rules.all_of(earlier.last, later.first)
  @ends == Ends { first: earlier.first, last: later.last }
    and @totals.amounts() == head.totals.amounts().plus(between).plus(tail.totals.amounts())
}

// Whether the totals grew by just what lies between two consecutive samples.
spec fn Rules.accumulates(self, before: Totals, after: Totals, from: Sample, to: Sample) -> Bool {
  time = after.covered.micros() - before.covered.micros()
  area = after.doubled_area.value() - before.doubled_area.value()
  above = after.doubled_area_above.value() - before.doubled_area_above.value()

  gap = to.at.micros() - from.at.micros()
  if @max_silence is some(limit) and gap > limit.micros() {
    return time == 0 and area == 0 and above == 0
  }

  start = from.level.value()
  end = if @shape == :held { start } else { to.level.value() }
  time == gap
    and area == (start + end) * gap
    and is_doubled_area_above_zero(above, start - @baseline.value(), end - @baseline.value(), gap)
}

// The part of the gap between two samples that lies from start to end.
spec fn Rules.share_of(self, from: Sample, to: Sample, start: Moment, end: Moment) -> Amounts {
  opaque

  claim if from.at <= to.at and start <= end {
    0 <= result.time <= overlap(start, end, from.at, to.at)
      and (result == Amounts.zero() or (from.at < end and start < to.at))
  }

  // Too long a gap has no share anywhere. Any other has that of its line, cut where it stands.
  claim if from.at <= to.at and start <= end {
    if @max_silence is some(limit) and to.at - from.at > limit {
      result == Amounts.zero()
    } else {
      @line_between(from, to)
        .is_accurate(result, cut_at(start, from, to), cut_at(end, from, to), @baseline.value())
    }
  } by {
    @line_between(from, to)
      .piece_is_accurate(cut_at(start, from, to), cut_at(end, from, to), @baseline.value())
  }

  line = @line_between(from, to)
  if @max_silence is some(limit) and line.length > limit.micros() { return Amounts.zero() }
  line.piece(cut_at(start, from, to), cut_at(end, from, to), @baseline.value())
}

spec fn Rules.all_of(self, from: Sample, to: Sample) -> Amounts {
  @share_of(from, to, from.at, to.at)
}

spec fn Rules.line_between(self, from: Sample, to: Sample) -> Line {
  end = if @shape == :held { from.level } else { to.level }
  Line { from: from.level.value(), to: end.value(), length: to.at.micros() - from.at.micros() }
}

// How much of the gap between two samples is before this time.
spec fn cut_at(at: Moment, from: Sample, to: Sample) -> Int {
  max(min(at.micros(), to.at.micros()) - from.at.micros(), 0)
}

spec fn overlap(start: Moment, end: Moment, from: Moment, to: Moment) -> Int {
  max(min(end.micros(), to.micros()) - max(start.micros(), from.micros()), 0)
}
