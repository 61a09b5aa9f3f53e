// Levels and areas as fixed-point numbers that are never rounded.
//
// Every finite F64 is a whole multiple of 2^-1074, so this package counts in units of that size.
// Sums of them are exact, which is why it makes no difference where a series is cut and joined.

part terms/fixed, proofs/fixed

import big { Integer, Nat, power }

const fraction_bits = 1074
const infinity_bits = 0x7ff << 52

// The largest F64 is this many units, shifted left by this many bits.
const largest_digits = (1 << 53) - 1
const largest_shift = 2045

pub fn from_int(number: Int) -> Integer {
  claim result.value() == number * units_of(1.0)
  claim is_in_range(result.value()) by { int_is_in_range(number) }

  Integer.from_int(number).shl(fraction_bits)
}

// Returns none for an infinity or NaN.
pub fn from_float(number: F64) -> Integer? {
  claim (result is not none) == number.is_finite()
  claim if result is some(units) {
    units.value() == units_of(number) and is_float(units.value())
  }

  claim if result is some(units) { is_in_range(units.value()) } by { float_is_in_range(number) }

  if not number.is_finite() { return none }

  // A subnormal's stored digits already count units. Any other F64 has a hidden leading 1, and
  // each exponent after the first doubles it.
  exponent = Int((number.bits() >> 52) & 0x7ff)
  stored = Int(number.bits() & 0xf_ffff_ffff_ffff)
  digits = if exponent == 0 { stored } else { stored + (1 << 52) }
  Integer.from_int(if number < 0.0 { -digits } else { digits }).shl(max(exponent - 1, 0))
}

// Returns the F64 nearest to units / divisor. As in float arithmetic, that's an infinity if the
// quotient is beyond an F64's range.
pub fn to_float(units: Integer, divisor: Int = 1) -> F64 {
  require divisor > 0

  claim is_nearest(result, units.value(), divisor)

  bits = nearest_bits(units.magnitude, Nat.from_u64(u64(divisor)))
  number = F64.from_bits(u64(bits))
  signed = if units.negative { -number } else { number }
  proof sign_keeps_nearest(signed, bits, units.value(), divisor)
  signed
}

// big's divide_to_float would give the same number, but it has no claims for a proof to use.
fn nearest_bits(units: Nat, divisor: Nat) -> Int {
  proved require divisor.value() > 0

  claim 0 <= result <= infinity_bits
  claim are_nearest_bits(result, units.value(), divisor.value())

  // F64s of the quotient's size are 2^shift units apart.
  var shift = max(units.bit_length() - divisor.bit_length() - 53, 0)
  if units.shr(shift + 53).compare(divisor) >= 0 { shift += 1 }
  proof shift_fits(units, divisor, shift)
  proof rounding_is_nearest(units.value(), divisor.value(), shift)
  if shift > largest_shift { return infinity_bits }

  step = divisor.shl(shift)
  division = units.div_rem(step) else never
  floor = Int(division.quotient.to_u64() else never)
  side = division.remainder.shl(1).compare(step)
  digits = if side > 0 or (side == 0 and floor % 2 == 1) { floor + 1 } else { floor }

  // The leading 1 isn't stored. It carries into the exponent, as does rounding up to 2^53.
  (shift << 52) + digits
}

// Whether units / divisor is within the range of the finite F64s.
pub fn fits(units: Integer, divisor: Int = 1) -> Bool {
  claim result == is_quotient_in_range(units.value(), divisor)

  units.abs().compare(from_largest_float().mul_int(divisor)) <= 0
}

pub fn from_largest_float() -> Integer {
  claim result.value() == largest()

  Integer.from_int(largest_digits).shl(largest_shift)
}

// Writes a number exactly, as in "12" or "-15/2^3".
pub fn to_text(units: Integer) -> Text {
  // The reader limits the digits, but to more than any level or area has.
  claim if is_quotient_in_range(units.value(), 1 << 62) { from_text(result) == units }

  // trailing_zeros has no claims, so its answer is checked. The text is exact either way.
  zeros = min(units.magnitude.trailing_zeros() else fraction_bits, fraction_bits)
  unused = if units.magnitude.low_bits(zeros).is_zero() { zeros } else { 0 }
  numerator = units.shr(unused)
  digits = numerator.decimal()
  text = if unused == fraction_bits { digits } else { "{digits}/2^{fraction_bits - unused}" }
  proof text_reads_back(text, units, numerator, unused)
  text
}

pub fn from_text(text: Str) -> Integer? {
  (numerator, power) = text.cut_text("/2^")
  places = if power is some(digits) { try digits.to_int() } else { 0 }
  if not 0 <= places <= fraction_bits { return none }
  (try Integer.parse_decimal(numerator)).shl(fraction_bits - places)
}
