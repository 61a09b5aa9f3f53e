// The geometry of the stretch between two consecutive samples.
//
// Areas are doubled, so that a trapezoid's is a whole number. They're in fixed-point levels times
// microseconds.
import big { Integer }

// A straight line from one level to another. A held level is a line that ends where it starts.
pub data Segment { from: read Integer, to: read Integer, length: Duration }

pub fn Segment.doubled_area(self) -> Integer { @from.add(@to).mul_int(@length.micros()) }

// Returns the part of the area that's above the baseline. A segment that crosses it is split there.
pub fn Segment.doubled_area_above(self, baseline: Integer) -> Integer {
  (low, high) = if @from.compare(@to) <= 0 { (@from, @to) } else { (@to, @from) }
  if high.compare(baseline) <= 0 { return Integer.from_int(0) }

  peak = high.sub(baseline)
  if low.compare(baseline) >= 0 { return peak.add(low.sub(baseline)).mul_int(@length.micros()) }

  // What's above is a triangle, which lasts for peak / (high - low) of the segment. This is the
  // only rounding before a total is read. It depends on this segment alone, so joins stay exact.
  dividend = peak.mul(peak).mul_int(@length.micros())
  dividend.div_rounded(high.sub(low), :floor) else panic("the ends of a crossing differ")
}
