// The geometry of the stretch between two consecutive samples.
//
// Areas are doubled, so that a trapezoid's is a whole number. They're in fixed-point levels times
// microseconds.

part terms/segment, proofs/segment

import big { Integer }
import ./fixed
import ./totals { Amounts }

// A straight line from one level to another. A held level is a line that ends where it starts.
pub data Segment { from: read Integer, to: read Integer, length: Duration } where length >= 0s

pub fn Segment.doubled_area(self) -> Integer {
  claim result.value() == (@from.value() + @to.value()) * @length.micros()

  @from.add(@to).mul_int(@length.micros())
}

// Returns the part of the area that's above the baseline. A segment that crosses it is split there.
pub fn Segment.doubled_area_above(self, baseline: Integer) -> Integer {
  spec start = @from.value() - baseline.value()
  spec end = @to.value() - baseline.value()

  claim is_doubled_area_above_zero(result.value(), start, end, @length.micros())

  // A dip never takes area away, and never adds any.
  claim result.value() >= max(start + end, 0) * @length.micros()
  claim result.value() <= (max(start, 0) + max(end, 0)) * @length.micros()

  (low, high) = if @from.compare(@to) <= 0 { (@from, @to) } else { (@to, @from) }
  if high.compare(baseline) <= 0 { return Integer.from_int(0) }

  peak = high.sub(baseline)
  if low.compare(baseline) >= 0 { return peak.add(low.sub(baseline)).mul_int(@length.micros()) }

  // What's above is a triangle, which lasts for peak / (high - low) of the segment. Its
  // rounding depends on this segment alone, so joins stay exact.
  dividend = peak.mul(peak).mul_int(@length.micros())
  area = dividend.div_rounded(high.sub(low), :floor) else never
  proof triangle_is_bounded(area.value(), max(start, end), -min(start, end), @length.micros())
  area
}

// Returns the area from the segment's start to a cut, rounded down.
pub fn Segment.doubled_area_until(self, cut: Duration) -> Integer {
  require 0s <= cut <= @length, @length > 0s

  claim result.value() == @line().area_until(cut.micros())

  time = cut.micros()
  dividend = @to.sub(@from).mul_int(time).mul_int(time)
  beyond_held = dividend.div_rounded(Integer.from_int(@length.micros()), :floor) else never
  proof @line().floor_gives_area(time, beyond_held.value())
  @from.mul_int(2 * time).add(beyond_held)
}

// Returns the part of that area that's above the baseline, for a segment that doesn't rise.
pub fn Segment.doubled_area_above_until(self, cut: Duration, baseline: Integer) -> Integer {
  require 0s <= cut <= @length, @length > 0s
  proved require @from.value() >= @to.value()

  claim result.value() == @line().above_until(cut.micros(), baseline.value())

  // If it's below the baseline by the cut, there's no more above it to come.
  fall = @from.sub(@to).mul_int(cut.micros())
  headroom = @from.sub(baseline).mul_int(@length.micros())
  if fall.compare(headroom) > 0 {
    whole = @doubled_area_above(baseline)
    proof @line().nothing_more_is_above(cut.micros(), whole.value(), baseline.value())
    return whole
  }

  @doubled_area_until(cut).sub(baseline.mul_int(2 * cut.micros()))
}
