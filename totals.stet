// What has been accumulated beneath a series of levels, and the answers that are read from it.

part terms/totals, proofs/totals

import big { Integer }
import ./fixed
import ./segment { Segment }

// The length of time that an area is counted in. With 1h, levels in kW give an area in kWh.
pub type TimeUnit = Duration where it > 0s

// Areas are kept as segments give them, and rounded to an F64 only when they're read.
pub type Totals {
  pub readonly covered: Duration,
  internal doubled_area: Integer,
  internal doubled_area_above: Integer,
}

pub Totals is Equal

// Returns the time-weighted average level, or none if no time is covered.
pub fn Totals.average(self) -> F64? {
  claim terminates
  claim (result is not none) == (@covered > 0s)
  claim if result is some(average) {
    fixed.is_nearest(average, @doubled_area.value(), 2 * @covered.micros())
  }

  if @covered > 0s { area_in(@covered, @doubled_area) } else { none }
}

// Returns the area beneath the levels, in which a negative level counts as negative.
pub fn Totals.area(self, unit: TimeUnit = 1s) -> F64 {
  claim terminates
  claim fixed.is_nearest(result, @doubled_area.value(), 2 * unit.micros())

  area_in(unit, @doubled_area)
}

// Returns the area between the baseline and the levels above it. Time below it takes nothing away.
pub fn Totals.area_above(self, unit: TimeUnit = 1s) -> F64 {
  claim terminates
  claim fixed.is_nearest(result, @doubled_area_above.value(), 2 * unit.micros())

  area_in(unit, @doubled_area_above)
}

fn area_in(unit: TimeUnit, doubled_area: Integer) -> F64 {
  fixed.to_float(doubled_area, 2 * unit.micros())
}

internal fn Totals.zero() -> Totals {
  Totals { covered: 0s, doubled_area: Integer.from_int(0), doubled_area_above: Integer.from_int(0) }
}

// Returns none for a negative time, or for areas that finite levels couldn't give in that time.
internal fn Totals.checked(
  covered: Duration,
  take doubled_area: Integer,
  take doubled_area_above: Integer,
  baseline: Integer,
) -> Totals? {
  proved require fixed.is_in_range(baseline.value())

  spec totals = old Totals { covered, doubled_area, doubled_area_above }

  claim if result is some(checked) { checked == totals }
  claim (result is not none) == totals.amounts().is_possible(baseline.value())

  unchecked = Totals { covered, doubled_area, doubled_area_above }
  if unchecked.is_possible(baseline) { unchecked } else { none }
}

fn Totals.is_possible(self, baseline: Integer) -> Bool {
  claim result == @amounts().is_possible(baseline.value())

  doubled_time = 2 * @covered.micros()
  if @covered < 0s or @doubled_area_above.sign() < 0 { return false }
  if not fixed.fits(@doubled_area, doubled_time) { return false }

  // There's least above the baseline if the level is steady,
  net_above = @doubled_area.sub(baseline.mul_int(doubled_time))
  if @doubled_area_above.compare(net_above) < 0 { return false }

  // and most if it's only ever the highest F64 or the lowest.
  largest = fixed.from_largest_float()
  area_above_lowest = @doubled_area.add(largest.mul_int(doubled_time))
  scaled_above = @doubled_area_above.mul(largest).mul_int(2)
  limit = largest.sub(baseline).mul(area_above_lowest)

  // The prover is slow to multiply these out by itself.
  spec amounts = @amounts()
  prove scaled_above.value() == 2 * fixed.largest() * amounts.above
  prove limit.value()
    == (fixed.largest() - baseline.value()) * (amounts.area + 2 * fixed.largest() * amounts.time)
  scaled_above.compare(limit) <= 0
}

// Whether finite levels could give these totals, in no more than this much time.
internal fn Totals.fits_in(self, time: Duration, baseline: Integer) -> Bool {
  proved require fixed.is_in_range(baseline.value())

  claim result == (@covered <= time and @amounts().is_possible(baseline.value()))

  @covered <= time and @is_possible(baseline)
}

internal fn Totals.of_segment(segment: Segment, baseline: Integer) -> Totals {
  Totals {
    covered: segment.length,
    doubled_area: segment.doubled_area(),
    doubled_area_above: segment.doubled_area_above(baseline),
  }
}

// Returns the totals of the piece of a segment between two cuts, which are timed from its start.
//
// A piece is the difference between the areas up to its two cuts, each of which is rounded by
// itself. So pieces add up to exactly the same, wherever else the segment is cut.
internal fn Totals.of_piece(
  segment: Segment,
  start: Duration,
  end: Duration,
  baseline: Integer,
) -> Totals {
  require 0s <= start <= end <= segment.length

  claim result.amounts() == segment.line().piece(start.micros(), end.micros(), baseline.value())

  if end - start == segment.length {
    whole = Totals.of_segment(segment, baseline)
    proof segment.line().whole_is_exact(whole.doubled_area_above.value(), baseline.value())
    return whole
  }

  // Both areas are measured from the high end. Then they're rounded alike for as long as the line
  // is above the baseline, and no piece has less above it than its whole area implies.
  (falling, near, far) = if segment.from.compare(segment.to) >= 0 {
    (segment, start, end)
  } else {
    backward = Segment { from: segment.to, to: segment.from, length: segment.length }
    (backward, segment.length - end, segment.length - start)
  }

  Totals {
    covered: end - start,
    doubled_area: falling.doubled_area_until(far).sub(falling.doubled_area_until(near)),
    doubled_area_above: falling.doubled_area_above_until(far, baseline)
      .sub(falling.doubled_area_above_until(near, baseline)),
  }
}

internal fn Totals.plus(self, other: Totals) -> Totals {
  Totals {
    covered: @covered + other.covered,
    doubled_area: @doubled_area.add(other.doubled_area),
    doubled_area_above: @doubled_area_above.add(other.doubled_area_above),
  }
}

internal fn Totals.minus(self, other: Totals) -> Totals {
  Totals {
    covered: @covered - other.covered,
    doubled_area: @doubled_area.sub(other.doubled_area),
    doubled_area_above: @doubled_area_above.sub(other.doubled_area_above),
  }
}

// Adds up the parts from position `first` up to, but not including, `last`.
internal fn Totals.sum_of(parts: [Totals], first: Int, last: Int) -> Totals {
  require 0 <= first <= last <= parts.size

  // A sum of Durations would be clamped beyond this.
  proved require amounts_in(parts, 0, parts.size).time <= 1 << 60
  proved require every part in parts { part.covered >= 0s }

  claim result.amounts() == amounts_in(parts, first, last)

  var sum = Totals.zero()
  for i in first..last {
    proof time_is_within(parts, first, i + 1, parts.size)
    sum = sum.plus(parts[i])
  }

  sum
}
