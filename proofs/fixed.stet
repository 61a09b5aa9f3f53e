// Why rounding a quotient to 53 digits gives the nearest of all F64s.
//
// An F64's magnitude grows with its bits. So the quotient lies between two neighbors, and any other
// F64 is further off than one of those.
part of fixed

proof fn shift_fits(units: Nat, divisor: Nat, shift: Int) {
  spec guess = max(units.bit_length() - divisor.bit_length() - 53, 0)

  require divisor.value() > 0
  require shift
    == if units.value() / power(2, guess + 53) >= divisor.value() { guess + 1 } else { guess }

  claim is_shift_for(shift, units.value(), divisor.value())

  guess_is_close(units.value(), divisor.value(), units.bit_length(), divisor.bit_length(), guess)
  big.exponents_add(2, guess, 53)
}

proof fn guess_is_close(units: Int, divisor: Int, size: Int, divisor_size: Int, guess: Int) {
  require 0 <= units < power(2, size), size == 0 or power(2, size - 1) <= units
  require divisor_size > 0, power(2, divisor_size - 1) <= divisor < power(2, divisor_size)
  require guess == max(size - divisor_size - 53, 0)

  claim units < (1 << 54) * (divisor * power(2, guess))
  claim guess == 0 or units >= (1 << 52) * (divisor * power(2, guess))

  big.power_of_two_is_monotonic(size, guess + divisor_size + 53)
  big.exponents_add(2, guess + divisor_size - 1, 54)
  big.exponents_add(2, guess, divisor_size - 1)
}

proof fn magnitude_grows(low: Int, high: Int) {
  require 0 <= low < high

  claim 0 <= magnitude_of(low) < magnitude_of(high)

  (lower, higher) = (low / (1 << 52), high / (1 << 52))
  if lower < higher { big.power_of_two_is_monotonic(lower, higher - 1) }
}

proof fn bits_spell(shift: Int, digits: Int) {
  require shift >= 0, 0 <= digits <= 1 << 53, shift == 0 or digits >= 1 << 52

  claim magnitude_of(shift * (1 << 52) + digits) == digits * power(2, shift)
}

proof fn rounding_is_nearest(units: Int, divisor: Int, shift: Int) {
  require divisor > 0, is_shift_for(shift, units, divisor)

  spec step = divisor * power(2, shift)
  spec digits = rounded(units, step)

  claim 0 <= units / step < 1 << 53 and (shift == 0 or digits >= 1 << 52)
  claim are_nearest_bits(min(shift * (1 << 52) + digits, infinity_bits), units, divisor)

  floor = units / step
  bits_spell(shift, floor)
  below = shift * (1 << 52) + floor
  bits = shift * (1 << 52) + digits
  prove magnitude_of(below + 1) * divisor == (floor + 1) * step
  capped = min(bits, infinity_bits)
  prove every other in 0..=infinity_bits {
    other == capped or wins(capped, other, units, divisor)
  } by {
    nearer_neighbor_wins(below, bits, other, units, divisor)
  }
}

proof fn nearer_neighbor_wins(below: Int, bits: Int, other: Int, units: Int, divisor: Int) {
  require divisor > 0, 0 <= below <= bits <= below + 1, 0 <= other <= infinity_bits
  require magnitude_of(below) * divisor <= units < magnitude_of(below + 1) * divisor
  require wins(bits, if bits == below { below + 1 } else { below }, units, divisor)

  claim other == min(bits, infinity_bits) or wins(min(bits, infinity_bits), other, units, divisor)

  if other < below { magnitude_grows(other, below) }
  if other > below + 1 { magnitude_grows(below + 1, other) }
  if other < infinity_bits { magnitude_grows(other, infinity_bits) }
  if infinity_bits < below { magnitude_grows(infinity_bits, below) }
}

proof fn sign_keeps_nearest(number: F64, bits: Int, units: Int, divisor: Int) {
  require divisor > 0,
    0 <= bits <= infinity_bits,
    are_nearest_bits(bits, max(units, -units), divisor)
  require Int(number.bits()) == bits + if units < 0 { 1 << 63 } else { 0 }

  claim is_nearest(number, units, divisor)

  prove every other: F64 {
    if not other.is_nan() and units_of(other) != units_of(number) {
      beats(
        distance(units_of(number) * divisor, units),
        distance(units_of(other) * divisor, units),
        Int(number.bits()),
      )
    }
  } by {
    signed_wins(number, other, bits, units, divisor)
  }
}

proof fn signed_wins(number: F64, other: F64, bits: Int, units: Int, divisor: Int) {
  require divisor > 0,
    0 <= bits <= infinity_bits,
    are_nearest_bits(bits, max(units, -units), divisor)
  require Int(number.bits()) == bits + if units < 0 { 1 << 63 } else { 0 }

  claim if not other.is_nan() and units_of(other) != units_of(number) {
    beats(
      distance(units_of(number) * divisor, units),
      distance(units_of(other) * divisor, units),
      Int(number.bits()),
    )
  }

  if other.is_nan() { return }
  prove bits == 0 or wins(bits, 0, max(units, -units), divisor)
}

pub proof fn units_keep_order(a: F64, b: F64) {
  require not a.is_nan(), not b.is_nan()

  claim (a <= b) == (units_of(a) <= units_of(b))

  (first, second) = (Int(a.bits()) % (1 << 63), Int(b.bits()) % (1 << 63))
  if first < second { magnitude_grows(first, second) }
  if second < first { magnitude_grows(second, first) }
}

pub proof fn float_comes_back(number: F64, units: Int) {
  require is_float(units), is_nearest(number, units, 1)

  claim number.is_finite() and units_of(number) == units

  prove every other: F64 {
    if other.is_finite() and units_of(other) == units { number.is_finite() }
  } by {
    units_keep_order(other, number)
  }
}

proof fn float_is_in_range(number: F64) {
  require number.is_finite()

  claim is_in_range(units_of(number))

  units_keep_order(number, F64.max_value())
  units_keep_order(-F64.max_value(), number)
}

proof fn int_is_in_range(number: Int) {
  require -(1 << 63) <= number < 1 << 63

  claim is_in_range(number * power(2, fraction_bits))
}

// Rounding never takes a number past an F64.
pub proof fn nearest_keeps_order(number: F64, units: Int, divisor: Int, bound: F64) {
  require divisor > 0, is_nearest(number, units, divisor), not bound.is_nan()

  claim if units_of(bound) * divisor <= units { bound <= number }
  claim if units <= units_of(bound) * divisor { number <= bound }

  units_keep_order(bound, number)
}

pub proof fn nearest_is_finite(number: F64, units: Int, divisor: Int) {
  require divisor > 0, is_nearest(number, units, divisor), is_quotient_in_range(units, divisor)

  claim number.is_finite()

  prove units_of(F64.max_value()) == largest() and units_of(-F64.max_value()) == -largest()

  nearest_keeps_order(number, units, divisor, F64.max_value())
  nearest_keeps_order(number, units, divisor, -F64.max_value())
}

// The lemmas below are why a number's text reads back.

proof fn text_reads_back(text: Str, units: Integer, numerator: Integer, unused: Int) {
  spec digits = signed_decimal(numerator.value())
  spec places = fraction_bits - unused

  require 0 <= unused <= fraction_bits, units.magnitude.value() % power(2, unused) == 0
  require numerator == units.shr(unused)
  require if places == 0 { text == digits } else { text == digits + "/2^" + signed_decimal(places) }

  claim if is_quotient_in_range(units.value(), 1 << 62) { from_text(text) == units }

  if not is_quotient_in_range(units.value(), 1 << 62) { return }
  divides_exactly(units.value(), power(2, unused), numerator.value())
  numerator.shl(unused).equals_by_value(units)

  size = max(numerator.value(), -numerator.value())
  range_is_short(size)
  digits_are_few(size, 2200)
  if places > 0 { is_cut(text, digits, signed_decimal(places)) }
}

proof fn divides_exactly(units: Int, step: Int, quotient: Int) {
  require step > 0, max(units, -units) % step == 0
  require quotient * step <= units < (quotient + 1) * step

  claim quotient * step == units and max(quotient, -quotient) <= max(units, -units)
}

proof fn range_is_short(size: Int) {
  require size <= largest() * (1 << 62)

  claim size < power(2, 2200)
}

proof fn digits_are_few(number: Int, bits: Int) {
  require bits >= 1, 0 <= number < power(2, bits)

  claim decimal(number).size <= bits and every c in decimal(number) { c != '/' }

  if number >= 10 { digits_are_few(number / 10, bits - 1) }
}

proof fn is_cut(text: Str, digits: [u8], rest: [u8]) {
  require text == digits + "/2^" + rest, every c in digits { c != '/' }

  claim text.cut_text("/2^").0 == digits
  claim text.cut_text("/2^").1 is some(after) and after == rest
}
