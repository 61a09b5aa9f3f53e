// The steps of proved.stet's laws about reports that need to see inside one.
part of gauge

internal proof fn Report.empty_ones_agree(self, other: Report, start: Moment, end: Moment) {
  require @summary == other.summary, @summary.span() is none
  require @is_range(start, end), other.is_range(start, end)

  claim @agrees_with(other, start, end)

  @empty_range_is_zero(start, end)
  other.empty_range_is_zero(start, end)
}

proof fn Report.empty_range_is_zero(self, start: Moment, end: Moment) {
  require @summary.ends is none, @is_range(start, end)

  claim @amounts_between(start, end) == Amounts.zero()

  @uncovered_is_zero(@borders.find(start) else 0, @borders.find(end) else 0)
}

// Periods that share no time with the samples' span hold nothing.
proof fn Report.uncovered_is_zero(self, first: Int, last: Int) {
  require 0 <= first <= last <= @totals.size
  require if @summary.ends is some(ends) {
    @borders[last] <= ends.first.at or ends.last.at <= @borders[first]
  }

  claim amounts_in(@totals, first, last) == Amounts.zero()
  claim every i in first..last { @totals[i].is_zero() }

  prove every i in first..last { @totals[i].is_zero() } by {
    prove @borders[first] <= @borders[i] and @borders[i + 1] <= @borders[last]
    prove @summary.allows(@totals[i].amounts(), @borders[i], @borders[i + 1])
    @totals[i].amounts().no_time_is_nothing(@summary.rules.baseline.value())
  }

  zeros_add_up(@totals, first, last)
}

internal proof fn Report.go_on_agreeing(
  self,
  other: Report,
  before: Report,
  other_before: Report,
  at: Moment,
  units: Int,
  start: Moment,
  end: Moment,
) {
  require before.agrees_with(other_before, start, end)
  require @follows(before, at, units), other.follows(other_before, at, units)

  claim @agrees_with(other, start, end)

  ours = @summary.ends else return
  theirs = other.summary.ends else return
  ours.last.level.equals_by_value(theirs.last.level)
  @range_grows(before, ours.last, start, end)
  other.range_grows(other_before, ours.last, start, end)
}

proof fn Report.range_grows(self, before: Report, sample: Sample, start: Moment, end: Moment) {
  require before.is_range(start, end), @continues(before, sample.at, sample.level)

  claim @amounts_between(start, end)
    == before.amounts_between(start, end).plus(before.summary.next_share(sample, start, end))

  before.growth_adds_up(@totals, sample, @borders.find(start) else 0, @borders.find(end) else 0)
}

internal proof fn Report.enclosing_range_is_all(self, start: Moment, end: Moment) {
  require @is_range(start, end), @summary.is_enclosed(start, end)

  claim @amounts_between(start, end) == @summary.totals.amounts()

  first = @borders.find(start) else 0
  last = @borders.find(end) else 0
  prove @borders[0] <= start and end <= @borders[@totals.size]
  @uncovered_is_zero(0, first)
  @uncovered_is_zero(last, @totals.size)
  ranges_add_up(@totals, 0, first, last)
  ranges_add_up(@totals, 0, last, @totals.size)
}

proof fn ranges_add_up(totals: [Totals], first: Int, middle: Int, last: Int) {
  require 0 <= first <= middle <= last <= totals.size

  claim amounts_in(totals, first, middle).plus(amounts_in(totals, middle, last))
    == amounts_in(totals, first, last)

  if middle < last { ranges_add_up(totals, first, middle, last - 1) }
}
