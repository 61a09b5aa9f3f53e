// Why a summary is the same however its samples reach it.
part of gauge

// What a summary gains from a gap is the piece of it that has no cuts.
proof fn Rules.gain_is_all(self, before: Totals, after: Totals, from: Sample, to: Sample) {
  spec gain = after.amounts().minus(before.amounts())

  require from.at <= to.at, @accumulates(before, after, from, to)

  claim gain == @all_of(from, to)

  line = @line_between(from, to)
  if @max_silence is some(limit) and line.length > limit.micros() { return }
  line.whole_is_exact(gain.above, @baseline.value())
}

proof fn Rules.share_is_between(
  self,
  from: Sample,
  to: Sample,
  start: Moment,
  end: Moment,
  low: Int,
  high: Int,
) {
  require from.at <= to.at, start <= end
  require low <= from.level.value() <= high, low <= to.level.value() <= high

  claim @share_of(from, to, start, end).is_between(low, high)

  line = @line_between(from, to)
  line.piece_is_possible(cut_at(start, from, to), cut_at(end, from, to), @baseline.value())
}

proof fn Summary.continuation_is_unique(self, other: Summary, before: Summary, sample: Sample) {
  require not before.ends_after(sample.at), @continues(before, sample.at, sample.level)
  require other.continues(before, sample.at, sample.level)

  claim self == other

  if before.ends is some(ends) {
    @rules.gain_is_all(before.totals, @totals, ends.last, sample)
    @rules.gain_is_all(before.totals, other.totals, ends.last, sample)
  }

  @totals.equals_by_amounts(other.totals)
}

internal proof fn Summary.sequence_is_unique(self, other: Summary, head: Summary, tail: Summary) {
  require @is_sequence_of(head, tail), other.is_sequence_of(head, tail)

  claim self == other

  @totals.equals_by_amounts(other.totals)
}

proof fn Summary.stays_a_sequence(
  self,
  before: Summary,
  head: Summary,
  tail: Summary,
  tail_before: Summary,
  sample: Sample,
) {
  require before.is_sequence_of(head, tail_before), not before.ends_after(sample.at)
  require @continues(before, sample.at, sample.level)
  require tail.continues(tail_before, sample.at, sample.level)

  claim @is_sequence_of(head, tail)

  if before.ends is some(ends) {
    @rules.gain_is_all(before.totals, @totals, ends.last, sample)
  }

  if tail_before.ends is some(ends) {
    @rules.gain_is_all(tail_before.totals, tail.totals, ends.last, sample)
  }
}
