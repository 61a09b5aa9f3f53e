// Why an extended report is the one that would have had all its borders from the start.
part of gauge

// The new periods are empty, except that the one at `filled` has what was outside the old ones.
proof fn Report.extension_is_cut(self, totals: [Totals], further: [Moment], filled: Int?) {
  spec borders = @borders + further
  spec size = @totals.size

  require @can_be_followed_by(further), totals.size == size + further.size
  require every i, period in @totals { totals[i] == period }
  require every i in size..totals.size { filled == i - size or totals[i].is_zero() }
  require if filled is some(i) {
    @holds_outside(further, i) and totals[size + i] == @outside
  } else {
    @leaves_empty(further)
  }

  claim are_borders(borders) and @summary.is_cut_into(totals, borders)
  claim @summary.amounts_beyond(totals)
    == if filled is none { @outside.amounts() } else { Amounts.zero() }

  equal_periods_add_up(totals, @totals, size)
  ranges_add_up(totals, 0, size, totals.size)
  if filled is some(i) {
    one_period_is_all(totals, size, size + i)
  } else {
    zeros_add_up(totals, size, totals.size)

    // The new periods may enclose samples that are all in one instant, and so cover nothing.
    if @summary.ends is some(ends) and @borders[size] <= ends.first.at {
      @uncovered_is_zero(0, size)
    }
  }

  zero_is_possible(@summary.rules.baseline.value())
  prove every i, period in totals {
    @summary.allows(period.amounts(), borders[i], borders[i + 1])
  } by {
    cases i < size
  }
}

proof fn zero_is_possible(baseline: Int) { claim Amounts.zero().is_possible(baseline) }

proof fn equal_periods_add_up(totals: [Totals], others: [Totals], last: Int) {
  require 0 <= last <= min(totals.size, others.size), every i in 0..last { totals[i] == others[i] }

  claim amounts_in(totals, 0, last) == amounts_in(others, 0, last)

  if last > 0 { equal_periods_add_up(totals, others, last - 1) }
}

proof fn one_period_is_all(totals: [Totals], first: Int, only: Int) {
  require 0 <= first <= only < totals.size
  require every i in first..totals.size { i == only or totals[i].is_zero() }

  claim amounts_in(totals, first, totals.size) == totals[only].amounts()

  zeros_add_up(totals, first, only)
  zeros_add_up(totals, only + 1, totals.size)
  ranges_add_up(totals, first, only + 1, totals.size)
}
