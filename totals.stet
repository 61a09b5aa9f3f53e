// What has been accumulated beneath a series of levels, and the answers that are read from it.
import big { Integer }
import ./fixed

// The length of time that an area is counted in. With 1h, levels in kW give an area in kWh.
pub type TimeUnit = Duration where it > 0s

// Areas are exact here, in fixed-point levels times microseconds. They're rounded only when read.
pub type Totals { pub readonly covered: Duration, internal exact_area: Integer }

pub Totals is Equal

// Returns the time-weighted average level, or none if no time is covered.
pub fn Totals.average(self) -> F64? {
  claim (result is not none) == (@covered > 0s)

  if @covered > 0s { fixed.to_float(@exact_area, @covered.micros()) } else { none }
}

// Returns the area beneath the levels, in which a negative level counts as negative.
pub fn Totals.area(self, unit: TimeUnit = 1s) -> F64 { fixed.to_float(@exact_area, unit.micros()) }

internal fn Totals.zero() -> Totals { Totals { covered: 0s, exact_area: Integer.from_int(0) } }

// Returns the totals of the stretch between two consecutive samples.
internal fn Totals.of_segment(level: Integer, length: Duration) -> Totals {
  Totals { covered: length, exact_area: level.mul_int(length.micros()) }
}

internal fn Totals.plus(self, other: Totals) -> Totals {
  Totals { covered: @covered + other.covered, exact_area: @exact_area.add(other.exact_area) }
}
