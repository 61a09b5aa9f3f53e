// Why a report's periods go on agreeing with its summary.
part of gauge

proof fn Summary.empty_is_cut(self, period_totals: [Totals], borders: [Moment]) {
  require @ends is none, are_borders(borders), period_totals.size == borders.size - 1
  require every period in period_totals { period.is_zero() }

  claim @is_cut_into(period_totals, borders) and @amounts_outside(period_totals) == Amounts.zero()

  accumulated.zeros_add_up(period_totals, 0, period_totals.size)
}

proof fn Summary.stays_cut(
  self,
  period_totals: [Totals],
  overrun: Overrun,
  before: Report,
  sample: Sample,
) {
  spec borders = before.borders

  require not before.summary.ends_after(sample.at)
  require @continues(before.summary, sample.at, sample.level),
    before.grows_into(period_totals, sample)
  require before.overrun_grows_into(overrun, sample)

  claim @is_cut_into(period_totals, borders)
  claim @allows_overrun(
    overrun,
    @amounts_outside(period_totals),
    borders[0],
    borders[period_totals.size],
  )

  (start, end) = (borders[0], borders[period_totals.size])
  before.growth_adds_up(period_totals, sample, 0, period_totals.size)
  if before.summary.ends is some(ends) {
    @rules.gain_is_all(before.summary.totals, @totals, ends.last, sample)
  }

  before.summary.sides_grow(sample, before.amounts_before(), before.overrun.amounts(), start, end)
  prove every i, period in period_totals {
    @allows(period.amounts(), borders[i], borders[i + 1])
  } by {
    before.summary.share_is_possible(
      sample,
      before.period_totals[i].amounts(),
      borders[i],
      borders[i + 1],
    )
  }
}

proof fn Summary.join_is_cut(
  self,
  period_totals: [Totals],
  overrun: Overrun,
  head: Report,
  tail: Report,
) {
  spec borders = head.borders

  require borders == tail.borders, @is_sequence_of(head.summary, tail.summary)
  require head.joins_into(period_totals, tail), head.overrun_joins_into(overrun, tail)

  claim @is_cut_into(period_totals, borders)
  claim @allows_overrun(
    overrun,
    @amounts_outside(period_totals),
    borders[0],
    borders[period_totals.size],
  )

  next = tail.summary.first_sample()
  before = head.amounts_before().plus(tail.amounts_before())
  after = head.overrun.amounts().plus(tail.overrun.amounts())
  head.join_adds_up(period_totals, tail, period_totals.size)
  head.amounts_before().sum_is_possible(tail.amounts_before(), @rules.baseline.value())
  head.overrun.amounts().sum_is_possible(tail.overrun.amounts(), @rules.baseline.value())
  head.summary.sides_grow(next, before, after, borders[0], borders[period_totals.size])
  prove every i, period in period_totals {
    @allows(period.amounts(), borders[i], borders[i + 1])
  } by {
    earlier = head.period_totals[i].amounts()
    head.summary.share_is_possible(next, earlier, borders[i], borders[i + 1])

    // It stays possible when the tail's totals are added too.
    earlier.plus(head.summary.next_share(next, borders[i], borders[i + 1]))
      .sum_is_possible(tail.period_totals[i].amounts(), @rules.baseline.value())
  }
}

proof fn Summary.share_is_possible(
  self,
  next: Sample?,
  before: Amounts,
  start: Moment,
  end: Moment,
) {
  spec baseline = @rules.baseline.value()

  require start <= end, before.is_possible(baseline)
  require if next is some(sample) {
    not @ends_after(sample.at) and fixed.is_in_range(sample.level.value())
  }

  claim before.plus(@next_share(next, start, end)).is_possible(baseline)

  ends = @ends else return
  to = next else return
  line = @rules.line_between(ends.last, to)
  line.piece_is_possible(cut_at(start, ends.last, to), cut_at(end, ends.last, to), baseline)
  before.sum_is_possible(@next_share(next, start, end), baseline)
}

// The next gap is what's before two times, what's between them and what's after them. The amounts
// on each side stay possible when they get their share.
proof fn Summary.sides_grow(
  self,
  next: Sample?,
  before: Amounts,
  after: Amounts,
  start: Moment,
  end: Moment,
) {
  spec baseline = @rules.baseline.value()
  spec from = if @ends is some(ends) { min(ends.last.at, start) } else { start }
  spec gain_before = @next_share(next, from, start)
  spec gain_after = @share_after(next, end)

  require start <= end, before.is_possible(baseline), after.is_possible(baseline)
  require if next is some(sample) {
    not @ends_after(sample.at) and fixed.is_in_range(sample.level.value())
  }

  claim if @ends is some(ends) and next is some(sample) {
    gain_before.plus(@next_share(next, start, end)).plus(gain_after)
      == @rules.all_of(ends.last, sample)
  }

  claim before.plus(gain_before).is_possible(baseline)
    and after.plus(gain_after).is_possible(baseline)
  claim before.plus(gain_before).plus(after.plus(gain_after)).is_possible(baseline)

  @share_is_possible(next, before, from, start)

  // The time after the end only gets a share if the gap runs past it.
  if next is some(sample) and end < sample.at { @share_is_possible(next, after, end, sample.at) }
  before.plus(gain_before).sum_is_possible(after.plus(gain_after), baseline)
}

proof fn Summary.shares_add_up(self, next: Sample?, start: Moment, middle: Moment, end: Moment) {
  claim @next_share(next, start, middle).plus(@next_share(next, middle, end))
    == @next_share(next, start, end)
}

proof fn Summary.shares_after_add_up(self, next: Sample, start: Moment, end: Moment) {
  require start <= end, not @ends_after(next.at)

  claim @next_share(next, start, end).plus(@share_after(next, end)) == @share_after(next, start)
}

proof fn Report.growth_adds_up(
  self,
  period_totals: [Totals],
  sample: Sample,
  first: Int,
  last: Int,
) {
  require @grows_into(period_totals, sample), 0 <= first <= last <= period_totals.size

  claim amounts_in(period_totals, first, last) == amounts_in(@period_totals, first, last)
    .plus(@summary.next_share(sample, @borders[first], @borders[last]))

  @summary.shares_add_up(sample, @borders[first], @borders[max(last - 1, first)], @borders[last])
  if first < last { @growth_adds_up(period_totals, sample, first, last - 1) }
}

proof fn Report.join_adds_up(self, period_totals: [Totals], tail: Report, last: Int) {
  spec next = tail.summary.first_sample()

  require @joins_into(period_totals, tail), 0 <= last <= period_totals.size

  claim amounts_in(period_totals, 0, last)
    == amounts_in(@period_totals, 0, last)
      .plus(@summary.next_share(next, @borders[0], @borders[last]))
      .plus(amounts_in(tail.period_totals, 0, last))

  @summary.shares_add_up(next, @borders[0], @borders[max(last - 1, 0)], @borders[last])
  if last > 0 { @join_adds_up(period_totals, tail, last - 1) }
}

internal proof fn Report.range_is_within_summary(self, start: Moment, end: Moment) {
  require @is_range(start, end)

  claim 0 <= @amounts_between(start, end).time <= @summary.totals.covered.micros()
  claim @amounts_between(start, end).above <= @summary.totals.amounts().above

  first = @borders.find(start) else 0
  last = @borders.find(end) else 0
  accumulated.time_is_within(@period_totals, first, last, @period_totals.size)
  accumulated.above_is_within(@period_totals, first, last, @period_totals.size)
}

// The lemmas below are the steps of proved.stet's laws that need to see inside a report.

internal proof fn Report.empty_ones_agree(self, other: Report, start: Moment, end: Moment) {
  require @summary == other.summary, @summary.span() is none
  require @is_range(start, end), other.is_range(start, end)

  claim @agrees_with(other, start, end)

  // Neither holds anything yet.
  @empty_range_is_zero(start, end)
  other.empty_range_is_zero(start, end)
}

proof fn Report.empty_range_is_zero(self, start: Moment, end: Moment) {
  require @summary.ends is none, @is_range(start, end)

  claim @amounts_between(start, end) == Amounts.zero()

  @uncovered_is_zero(@borders.find(start) else 0, @borders.find(end) else 0)
}

// Periods that share no time with the samples' span hold nothing.
proof fn Report.uncovered_is_zero(self, first: Int, last: Int) {
  require 0 <= first <= last <= @period_totals.size
  require if @summary.ends is some(ends) {
    @borders[last] <= ends.first.at or ends.last.at <= @borders[first]
  }

  claim amounts_in(@period_totals, first, last) == Amounts.zero()
  claim every i in first..last { @period_totals[i].is_zero() }

  prove every i in first..last { @period_totals[i].is_zero() } by {
    @period_totals[i].amounts().no_time_is_nothing(@summary.rules.baseline.value())
  }
}

internal proof fn Report.go_on_agreeing(
  self,
  other: Report,
  before: Report,
  other_before: Report,
  at: Moment,
  units: Int,
  start: Moment,
  end: Moment,
) {
  require before.agrees_with(other_before, start, end)
  require @follows(before, at, units), other.follows(other_before, at, units)

  claim @agrees_with(other, start, end)

  ours = @summary.ends else return
  theirs = other.summary.ends else return
  ours.last.level.equals_by_value(theirs.last.level)

  // Both ranges grow by the same share of the same gap.
  @range_grows(before, ours.last, start, end)
  other.range_grows(other_before, ours.last, start, end)
}

proof fn Report.range_grows(self, before: Report, sample: Sample, start: Moment, end: Moment) {
  require before.is_range(start, end), @continues(before, sample.at, sample.level)

  claim @amounts_between(start, end)
    == before.amounts_between(start, end).plus(before.summary.next_share(sample, start, end))

  before.growth_adds_up(
    @period_totals,
    sample,
    @borders.find(start) else 0,
    @borders.find(end) else 0,
  )
}

internal proof fn Report.enclosing_range_is_all(self, start: Moment, end: Moment) {
  require @is_range(start, end), @summary.is_enclosed(start, end)

  claim @amounts_between(start, end) == @summary.totals.amounts()

  first = @borders.find(start) else 0
  last = @borders.find(end) else 0
  @uncovered_is_zero(0, first)
  @uncovered_is_zero(last, @period_totals.size)
  accumulated.ranges_add_up(@period_totals, 0, first, last)
  accumulated.ranges_add_up(@period_totals, 0, last, @period_totals.size)

  // No time is left for outside the borders, so no area is either.
  @summary.amounts_outside(@period_totals).no_time_is_nothing(@summary.rules.baseline.value())
}

internal proof fn Report.empty_tail_adds_nothing(self, tail: Report) {
  require @borders == tail.borders, @summary.has_same_settings(tail.summary)
  require tail.summary.span() is none

  claim @is_sequence_of(self, tail)

  tail.uncovered_is_zero(0, tail.period_totals.size)
}

// A sample that goes to both the one pass and the tail keeps the first a sequence of the second.
internal proof fn Report.stays_a_sequence(
  self,
  before: Report,
  head: Report,
  tail: Report,
  tail_before: Report,
  at: Moment,
  units: Int,
) {
  require before.is_sequence_of(head, tail_before), not before.summary.ends_after(at)
  require @follows(before, at, units), tail.follows(tail_before, at, units)

  claim @is_sequence_of(head, tail)

  ours = @summary.ends else return
  theirs = tail.summary.ends else return
  ours.last.level.equals_by_value(theirs.last.level)
  @summary.stays_a_sequence(
    before.summary, head.summary, tail.summary, tail_before.summary, ours.last,
  )
  prove head.joins_into(@period_totals, tail)
}

internal proof fn Report.sequence_is_unique(self, other: Report, head: Report, tail: Report) {
  require @is_sequence_of(head, tail), other.is_sequence_of(head, tail)

  claim self == other

  @summary.sequence_is_unique(other.summary, head.summary, tail.summary)
  prove every i, period in @period_totals { period == other.period_totals[i] } by {
    period.equals_by_amounts(other.period_totals[i])
  }

  if @overrun is :known(ours) and other.overrun is :known(theirs) { ours.equals_by_amounts(theirs) }
}

internal proof fn Report.stays_between(
  self,
  before: Report,
  at: Moment,
  units: Int,
  low: Int,
  high: Int,
) {
  require before.is_between(low, high), low <= units <= high
  require @follows(before, at, units), not before.summary.ends_after(at)

  claim @is_between(low, high)

  ends = @summary.ends else return
  prove every i, period in @period_totals { period.amounts().is_between(low, high) } by {
    share = before.summary.next_share(ends.last, @borders[i], @borders[i + 1])
    if before.summary.ends is some(earlier) {
      @summary.rules.share_is_between(
        earlier.last,
        ends.last,
        @borders[i],
        @borders[i + 1],
        low,
        high,
      )
    }

    prove period.amounts() == before.period_totals[i].amounts().plus(share)
    before.period_totals[i].amounts().sum_is_between(share, low, high)
  }
}
