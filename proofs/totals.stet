// How amounts add up, one to another and along a list.
part of totals

internal proof fn Totals.equals_by_amounts(self, other: Totals) {
  claim (self == other) == (@amounts() == other.amounts())

  @doubled_area.equals_by_value(other.doubled_area)
  @doubled_area_above.equals_by_value(other.doubled_area_above)
}

internal proof fn Amounts.sum_is_possible(self, other: Amounts, baseline: Int) {
  require @is_possible(baseline), other.is_possible(baseline)

  claim @plus(other).is_possible(baseline)
}

internal proof fn Amounts.sum_is_between(self, other: Amounts, low: Int, high: Int) {
  require @is_between(low, high), other.is_between(low, high)

  claim @plus(other).is_between(low, high)
}

internal proof fn Amounts.no_time_is_nothing(self, baseline: Int) {
  require @is_possible(baseline), @time == 0

  claim self == Amounts.zero()
}

internal proof fn Amounts.bounded_is_possible(self, low: Int, high: Int, baseline: Int) {
  require @time >= 0, low <= high, @is_bounded(low, high, baseline)

  claim if fixed.is_in_range(baseline) and fixed.is_in_range(low) and fixed.is_in_range(high) {
    @is_possible(baseline)
  }
}

internal proof fn time_is_within(parts: [Totals], first: Int, last: Int, size: Int) {
  require 0 <= first <= last <= size <= parts.size, every part in parts { part.covered >= 0s }

  claim 0 <= amounts_in(parts, first, last).time <= amounts_in(parts, 0, size).time

  if size > 0 {
    time_is_within(parts, min(first, size - 1), min(last, size - 1), size - 1)
  }
}

internal proof fn above_is_within(parts: [Totals], first: Int, last: Int, size: Int) {
  require 0 <= first <= last <= size <= parts.size
  require every part in parts { part.amounts().above >= 0 }

  claim 0 <= amounts_in(parts, first, last).above <= amounts_in(parts, 0, size).above

  if size > 0 {
    above_is_within(parts, min(first, size - 1), min(last, size - 1), size - 1)
  }
}

internal proof fn ranges_add_up(parts: [Totals], first: Int, middle: Int, last: Int) {
  require 0 <= first <= middle <= last <= parts.size

  claim amounts_in(parts, first, middle).plus(amounts_in(parts, middle, last))
    == amounts_in(parts, first, last)

  if middle < last { ranges_add_up(parts, first, middle, last - 1) }
}

internal proof fn zeros_add_up(parts: [Totals], first: Int, last: Int) {
  require 0 <= first <= last <= parts.size, every i in first..last { parts[i].is_zero() }

  claim amounts_in(parts, first, last) == Amounts.zero()

  if first < last { zeros_add_up(parts, first, last - 1) }
}

internal proof fn equal_periods_add_up(parts: [Totals], others: [Totals], last: Int) {
  require 0 <= last <= min(parts.size, others.size), every i in 0..last { parts[i] == others[i] }

  claim amounts_in(parts, 0, last) == amounts_in(others, 0, last)

  if last > 0 { equal_periods_add_up(parts, others, last - 1) }
}

internal proof fn one_period_is_all(parts: [Totals], first: Int, only: Int) {
  require 0 <= first <= only < parts.size
  require every i in first..parts.size { i == only or parts[i].is_zero() }

  claim amounts_in(parts, first, parts.size) == parts[only].amounts()

  // There's nothing on either side of it.
  zeros_add_up(parts, first, only)
  zeros_add_up(parts, only + 1, parts.size)
  ranges_add_up(parts, first, only + 1, parts.size)
}
