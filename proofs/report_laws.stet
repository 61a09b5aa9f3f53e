// The steps of proved.stet's laws about reports that need to see inside one.
part of gauge

internal proof fn Report.empty_ones_agree(self, other: Report, start: Moment, end: Moment) {
  require @summary == other.summary, @summary.span() is none
  require @is_range(start, end), other.is_range(start, end)

  claim @agrees_with(other, start, end)

  // Neither holds anything yet.
  @empty_range_is_zero(start, end)
  other.empty_range_is_zero(start, end)
}

proof fn Report.empty_range_is_zero(self, start: Moment, end: Moment) {
  require @summary.ends is none, @is_range(start, end)

  claim @amounts_between(start, end) == Amounts.zero()

  @uncovered_is_zero(@borders.find(start) else 0, @borders.find(end) else 0)
}

// Periods that share no time with the samples' span hold nothing.
proof fn Report.uncovered_is_zero(self, first: Int, last: Int) {
  require 0 <= first <= last <= @period_totals.size
  require if @summary.ends is some(ends) {
    @borders[last] <= ends.first.at or ends.last.at <= @borders[first]
  }

  claim amounts_in(@period_totals, first, last) == Amounts.zero()
  claim every i in first..last { @period_totals[i].is_zero() }

  prove every i in first..last { @period_totals[i].is_zero() } by {
    @period_totals[i].amounts().no_time_is_nothing(@summary.rules.baseline.value())
  }
}

internal proof fn Report.go_on_agreeing(
  self,
  other: Report,
  before: Report,
  other_before: Report,
  at: Moment,
  units: Int,
  start: Moment,
  end: Moment,
) {
  require before.agrees_with(other_before, start, end)
  require @follows(before, at, units), other.follows(other_before, at, units)

  claim @agrees_with(other, start, end)

  ours = @summary.ends else return
  theirs = other.summary.ends else return
  ours.last.level.equals_by_value(theirs.last.level)

  // Both ranges grow by the same share of the same gap.
  @range_grows(before, ours.last, start, end)
  other.range_grows(other_before, ours.last, start, end)
}

proof fn Report.range_grows(self, before: Report, sample: Sample, start: Moment, end: Moment) {
  require before.is_range(start, end), @continues(before, sample.at, sample.level)

  claim @amounts_between(start, end)
    == before.amounts_between(start, end).plus(before.summary.next_share(sample, start, end))

  before.growth_adds_up(
    @period_totals,
    sample,
    @borders.find(start) else 0,
    @borders.find(end) else 0,
  )
}

internal proof fn Report.enclosing_range_is_all(self, start: Moment, end: Moment) {
  require @is_range(start, end), @summary.is_enclosed(start, end)

  claim @amounts_between(start, end) == @summary.totals.amounts()

  first = @borders.find(start) else 0
  last = @borders.find(end) else 0
  @uncovered_is_zero(0, first)
  @uncovered_is_zero(last, @period_totals.size)
  ranges_add_up(@period_totals, 0, first, last)
  ranges_add_up(@period_totals, 0, last, @period_totals.size)

  // No time is left for outside the borders, so no area is either.
  @summary.amounts_outside(@period_totals).no_time_is_nothing(@summary.rules.baseline.value())
}

proof fn ranges_add_up(parts: [Totals], first: Int, middle: Int, last: Int) {
  require 0 <= first <= middle <= last <= parts.size

  claim amounts_in(parts, first, middle).plus(amounts_in(parts, middle, last))
    == amounts_in(parts, first, last)

  if middle < last { ranges_add_up(parts, first, middle, last - 1) }
}

internal proof fn Report.empty_tail_adds_nothing(self, tail: Report) {
  require @borders == tail.borders, @summary.has_same_settings(tail.summary)
  require tail.summary.span() is none

  claim @is_sequence_of(self, tail)

  tail.uncovered_is_zero(0, tail.period_totals.size)
}

// A sample that goes to both the one pass and the tail keeps the first a sequence of the second.
internal proof fn Report.stays_a_sequence(
  self,
  before: Report,
  head: Report,
  tail: Report,
  tail_before: Report,
  at: Moment,
  units: Int,
) {
  require before.is_sequence_of(head, tail_before), not before.summary.ends_after(at)
  require @follows(before, at, units), tail.follows(tail_before, at, units)

  claim @is_sequence_of(head, tail)

  ours = @summary.ends else return
  theirs = tail.summary.ends else return
  ours.last.level.equals_by_value(theirs.last.level)
  @summary.stays_a_sequence(
    before.summary, head.summary, tail.summary, tail_before.summary, ours.last,
  )
  prove head.joins_into(@period_totals, tail)
}

proof fn Summary.stays_a_sequence(
  self,
  before: Summary,
  head: Summary,
  tail: Summary,
  tail_before: Summary,
  sample: Sample,
) {
  require before.is_sequence_of(head, tail_before), not before.ends_after(sample.at)
  require @continues(before, sample.at, sample.level)
  require tail.continues(tail_before, sample.at, sample.level)

  claim @is_sequence_of(head, tail)

  if before.ends is some(ends) {
    @rules.gain_is_all(before.totals, @totals, ends.last, sample)
  }

  if tail_before.ends is some(ends) {
    @rules.gain_is_all(tail_before.totals, tail.totals, ends.last, sample)
  }
}

internal proof fn Report.sequence_is_unique(self, other: Report, head: Report, tail: Report) {
  require @is_sequence_of(head, tail), other.is_sequence_of(head, tail)

  claim self == other

  @summary.sequence_is_unique(other.summary, head.summary, tail.summary)
  prove every i, period in @period_totals { period == other.period_totals[i] } by {
    period.equals_by_amounts(other.period_totals[i])
  }

  if @overrun is :known(ours) and other.overrun is :known(theirs) { ours.equals_by_amounts(theirs) }
}

internal proof fn Report.stays_between(
  self,
  before: Report,
  at: Moment,
  units: Int,
  low: Int,
  high: Int,
) {
  require before.is_between(low, high), low <= units <= high
  require @follows(before, at, units), not before.summary.ends_after(at)

  claim @is_between(low, high)

  ends = @summary.ends else return
  prove every i, period in @period_totals { period.amounts().is_between(low, high) } by {
    share = before.summary.next_share(ends.last, @borders[i], @borders[i + 1])
    if before.summary.ends is some(earlier) {
      @summary.rules.share_is_between(
        earlier.last,
        ends.last,
        @borders[i],
        @borders[i + 1],
        low,
        high,
      )
    }

    prove period.amounts() == before.period_totals[i].amounts().plus(share)
    before.period_totals[i].amounts().sum_is_between(share, low, high)
  }
}

proof fn Rules.share_is_between(
  self,
  from: Sample,
  to: Sample,
  start: Moment,
  end: Moment,
  low: Int,
  high: Int,
) {
  require from.at <= to.at, start <= end
  require low <= from.level.value() <= high, low <= to.level.value() <= high

  claim @share_of(from, to, start, end).is_between(low, high)

  line = @line_between(from, to)
  line.piece_is_possible(cut_at(start, from, to), cut_at(end, from, to), @baseline.value())
}
