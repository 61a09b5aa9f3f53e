// Why an extended report is the one that would have had all its borders from the start.
part of gauge

// The new periods are empty, except that the one at `filled` has what was after the old ones.
proof fn Report.extension_is_cut(
  self,
  period_totals: [Totals],
  overrun: Overrun,
  further: [Moment],
  filled: Int?,
) {
  spec borders = @borders + further
  spec size = @period_totals.size

  require @can_be_followed_by(further), period_totals.size == size + further.size
  require further.size > 0, not @is_too_late_for(further)
  require every i, period in @period_totals { period_totals[i] == period }
  require every i in size..period_totals.size { filled == i - size or period_totals[i].is_zero() }
  require if filled is some(i) {
    @holds_overrun(further, i)
      and @overrun is :known(whole)
      and whole == period_totals[size + i]
      and overrun is :known(rest)
      and rest.is_zero()
  } else {
    overrun == @overrun
      and (@overrun.amounts().time == 0
        or (@summary.ends is some(ends) and further[further.size - 1] <= ends.first.at))
  }

  claim are_borders(borders) and @summary.is_cut_into(period_totals, borders)
  claim @summary.allows_overrun(
    overrun,
    @summary.amounts_outside(period_totals),
    borders[0],
    borders[period_totals.size],
  )
  claim amounts_in(period_totals, size, period_totals.size)
    == if filled is none { Amounts.zero() } else { @overrun.amounts() }

  accumulated.equal_periods_add_up(period_totals, @period_totals, size)
  accumulated.ranges_add_up(period_totals, 0, size, period_totals.size)
  if filled is some(i) {
    accumulated.one_period_is_all(period_totals, size, size + i)
  } else {
    accumulated.zeros_add_up(period_totals, size, period_totals.size)
  }
}

internal proof fn Report.empty_one_extends(self, short: Report, further: [Moment]) {
  require @summary == short.summary, @summary.span() is none, @borders == short.borders + further

  claim @extends(short, further)

  @uncovered_is_zero(0, @period_totals.size)
  short.uncovered_is_zero(0, short.period_totals.size)
  prove every i, period in short.period_totals { @period_totals[i] == period } by {
    period.equals_by_amounts(@period_totals[i])
  }
}

internal proof fn Report.goes_on_extending(
  self,
  short: Report,
  before: Report,
  short_before: Report,
  further: [Moment],
  at: Moment,
  units: Int,
) {
  require before.extends(short_before, further)
  require @follows(before, at, units), short.follows(short_before, at, units)
  require not before.summary.ends_after(at)

  claim @extends(short, further)

  ours = @summary.ends else return
  theirs = short.summary.ends else return
  ours.last.level.equals_by_value(theirs.last.level)
  @summary.continuation_is_unique(short.summary, before.summary, ours.last)
  before.growth_adds_up(@period_totals, ours.last, short.period_totals.size, @period_totals.size)
  before.summary.shares_after_add_up(
    ours.last,
    @borders[short.period_totals.size],
    @borders[@period_totals.size],
  )
  prove every i, period in short.period_totals { @period_totals[i] == period } by {
    period.equals_by_amounts(@period_totals[i])
  }
}

// Unless it's too late, a report's own rules leave only one way to fill the new periods.
internal proof fn Report.extension_is_unique(
  self,
  other: Report,
  short: Report,
  further: [Moment],
) {
  require @extends(short, further), other.extends(short, further)
  require not short.is_too_late_for(further)

  claim self == other

  prove every i, period in @period_totals { period == other.period_totals[i] } by {
    if i >= short.period_totals.size {
      @new_period_is_known(short, further, i - short.period_totals.size)
      other.new_period_is_known(short, further, i - short.period_totals.size)
      period.equals_by_amounts(other.period_totals[i])
    }
  }

  if @overrun is :known(ours) and other.overrun is :known(theirs) { ours.equals_by_amounts(theirs) }
}

proof fn Report.new_period_is_known(self, short: Report, further: [Moment], position: Int) {
  spec size = short.period_totals.size

  require @extends(short, further), not short.is_too_late_for(further), 0 <= position < further.size

  claim @period_totals[size + position].amounts()
    == if short.holds_overrun(further, position) { short.overrun.amounts() } else { Amounts.zero() }

  at = size + position
  baseline = @summary.rules.baseline.value()
  accumulated.ranges_add_up(@period_totals, size, at + 1, @period_totals.size)
  if short.holds_overrun(further, position) {
    @uncovered_is_zero(at + 1, @period_totals.size)
    if position > 0 { @uncovered_is_zero(size, at) }
    @overrun.amounts().no_time_is_nothing(baseline)
  } else {
    // Either it shares no time with the span, or nothing after the old periods is covered.
    accumulated.time_is_within(@period_totals, size, at, @period_totals.size)
    accumulated.time_is_within(@period_totals, at + 1, @period_totals.size, @period_totals.size)
    @period_totals[at].amounts().no_time_is_nothing(baseline)
  }
}
