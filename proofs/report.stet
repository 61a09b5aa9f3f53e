// Why a report's periods go on agreeing with its summary.
part of gauge

proof fn Summary.empty_is_cut(self, period_totals: [Totals], borders: [Moment]) {
  require @ends is none, are_borders(borders), period_totals.size == borders.size - 1
  require every period in period_totals { period.is_zero() }

  claim @is_cut_into(period_totals, borders) and @amounts_outside(period_totals) == Amounts.zero()

  zeros_add_up(period_totals, 0, period_totals.size)
}

proof fn zeros_add_up(parts: [Totals], first: Int, last: Int) {
  require 0 <= first <= last <= parts.size, every i in first..last { parts[i].is_zero() }

  claim amounts_in(parts, first, last) == Amounts.zero()

  if first < last { zeros_add_up(parts, first, last - 1) }
}

proof fn Summary.stays_cut(
  self,
  period_totals: [Totals],
  overrun: Overrun,
  before: Report,
  sample: Sample,
) {
  spec borders = before.borders

  require not before.summary.ends_after(sample.at)
  require @continues(before.summary, sample.at, sample.level),
    before.grows_into(period_totals, sample)
  require before.overrun_grows_into(overrun, sample)

  claim @is_cut_into(period_totals, borders)
  claim @allows_overrun(
    overrun,
    @amounts_outside(period_totals),
    borders[0],
    borders[period_totals.size],
  )

  (start, end) = (borders[0], borders[period_totals.size])
  before.growth_adds_up(period_totals, sample, 0, period_totals.size)
  if before.summary.ends is some(ends) {
    @rules.gain_is_all(before.summary.totals, @totals, ends.last, sample)
  }

  before.summary.sides_grow(sample, before.amounts_before(), before.overrun.amounts(), start, end)
  prove every i, period in period_totals {
    @allows(period.amounts(), borders[i], borders[i + 1])
  } by {
    before.summary.share_is_possible(
      sample,
      before.period_totals[i].amounts(),
      borders[i],
      borders[i + 1],
    )
  }
}

proof fn Summary.join_is_cut(
  self,
  period_totals: [Totals],
  overrun: Overrun,
  head: Report,
  tail: Report,
) {
  spec borders = head.borders

  require borders == tail.borders, @is_sequence_of(head.summary, tail.summary)
  require head.joins_into(period_totals, tail), head.overrun_joins_into(overrun, tail)

  claim @is_cut_into(period_totals, borders)
  claim @allows_overrun(
    overrun,
    @amounts_outside(period_totals),
    borders[0],
    borders[period_totals.size],
  )

  next = tail.summary.first_sample()
  before = head.amounts_before().plus(tail.amounts_before())
  after = head.overrun.amounts().plus(tail.overrun.amounts())
  head.join_adds_up(period_totals, tail, period_totals.size)
  head.amounts_before().sum_is_possible(tail.amounts_before(), @rules.baseline.value())
  head.overrun.amounts().sum_is_possible(tail.overrun.amounts(), @rules.baseline.value())
  head.summary.sides_grow(next, before, after, borders[0], borders[period_totals.size])
  prove every i, period in period_totals {
    @allows(period.amounts(), borders[i], borders[i + 1])
  } by {
    earlier = head.period_totals[i].amounts()
    head.summary.share_is_possible(next, earlier, borders[i], borders[i + 1])

    // It stays possible when the tail's totals are added too.
    earlier.plus(head.summary.next_share(next, borders[i], borders[i + 1]))
      .sum_is_possible(tail.period_totals[i].amounts(), @rules.baseline.value())
  }
}

proof fn Summary.share_is_possible(
  self,
  next: Sample?,
  before: Amounts,
  start: Moment,
  end: Moment,
) {
  spec baseline = @rules.baseline.value()

  require start <= end, before.is_possible(baseline)
  require if next is some(sample) {
    not @ends_after(sample.at) and fixed.is_in_range(sample.level.value())
  }

  claim before.plus(@next_share(next, start, end)).is_possible(baseline)

  ends = @ends else return
  to = next else return
  line = @rules.line_between(ends.last, to)
  line.piece_is_possible(cut_at(start, ends.last, to), cut_at(end, ends.last, to), baseline)
  before.sum_is_possible(@next_share(next, start, end), baseline)
}

// What a summary gains from a gap is the piece of it that has no cuts.
proof fn Rules.gain_is_all(self, before: Totals, after: Totals, from: Sample, to: Sample) {
  spec gain = after.amounts().minus(before.amounts())

  require from.at <= to.at, @accumulates(before, after, from, to)

  claim gain == @all_of(from, to)

  line = @line_between(from, to)
  if @max_silence is some(limit) and line.length > limit.micros() { return }
  line.whole_is_exact(gain.above, @baseline.value())
}

// The next gap is what's before two times, what's between them and what's after them. The amounts
// on each side stay possible when they get their share.
proof fn Summary.sides_grow(
  self,
  next: Sample?,
  before: Amounts,
  after: Amounts,
  start: Moment,
  end: Moment,
) {
  spec baseline = @rules.baseline.value()
  spec from = if @ends is some(ends) { min(ends.last.at, start) } else { start }
  spec gain_before = @next_share(next, from, start)
  spec gain_after = @share_after(next, end)

  require start <= end, before.is_possible(baseline), after.is_possible(baseline)
  require if next is some(sample) {
    not @ends_after(sample.at) and fixed.is_in_range(sample.level.value())
  }

  claim if @ends is some(ends) and next is some(sample) {
    gain_before.plus(@next_share(next, start, end)).plus(gain_after)
      == @rules.all_of(ends.last, sample)
  }

  claim before.plus(gain_before).is_possible(baseline)
    and after.plus(gain_after).is_possible(baseline)
  claim before.plus(gain_before).plus(after.plus(gain_after)).is_possible(baseline)

  @share_is_possible(next, before, from, start)

  // The time after the end only gets a share if the gap runs past it.
  if next is some(sample) and end < sample.at { @share_is_possible(next, after, end, sample.at) }
  before.plus(gain_before).sum_is_possible(after.plus(gain_after), baseline)
}

proof fn Summary.shares_add_up(self, next: Sample?, start: Moment, middle: Moment, end: Moment) {
  claim @next_share(next, start, middle).plus(@next_share(next, middle, end))
    == @next_share(next, start, end)
}

proof fn Report.growth_adds_up(
  self,
  period_totals: [Totals],
  sample: Sample,
  first: Int,
  last: Int,
) {
  require @grows_into(period_totals, sample), 0 <= first <= last <= period_totals.size

  claim amounts_in(period_totals, first, last) == amounts_in(@period_totals, first, last)
    .plus(@summary.next_share(sample, @borders[first], @borders[last]))

  @summary.shares_add_up(sample, @borders[first], @borders[max(last - 1, first)], @borders[last])
  if first < last { @growth_adds_up(period_totals, sample, first, last - 1) }
}

proof fn Report.join_adds_up(self, period_totals: [Totals], tail: Report, last: Int) {
  spec next = tail.summary.first_sample()

  require @joins_into(period_totals, tail), 0 <= last <= period_totals.size

  claim amounts_in(period_totals, 0, last)
    == amounts_in(@period_totals, 0, last)
      .plus(@summary.next_share(next, @borders[0], @borders[last]))
      .plus(amounts_in(tail.period_totals, 0, last))

  @summary.shares_add_up(next, @borders[0], @borders[max(last - 1, 0)], @borders[last])
  if last > 0 { @join_adds_up(period_totals, tail, last - 1) }
}

internal proof fn Report.range_is_within_summary(self, start: Moment, end: Moment) {
  require @is_range(start, end)

  claim 0 <= @amounts_between(start, end).time <= @summary.totals.covered.micros()
  claim @amounts_between(start, end).above <= @summary.totals.amounts().above

  first = @borders.find(start) else 0
  last = @borders.find(end) else 0
  accumulated.time_is_within(@period_totals, first, last, @period_totals.size)
  accumulated.above_is_within(@period_totals, first, last, @period_totals.size)
}
