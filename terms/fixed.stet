// The terms that the claims in fixed.stet are written in.
part of fixed

// The exact value of an F64 in units, as IEEE 754 defines it from the bits. An infinity comes out
// as 2^1024, which is what the standard counts it as when it rounds.
pub spec fn units_of(number: F64) -> Int {
  bits = Int(number.bits())
  if bits < 1 << 63 { magnitude_of(bits) } else { -magnitude_of(bits - (1 << 63)) }
}

spec fn magnitude_of(bits: Int) -> Int {
  exponent = bits / (1 << 52)
  fraction = bits % (1 << 52)
  if exponent == 0 { fraction } else { ((1 << 52) + fraction) * power(2, exponent - 1) }
}

pub spec fn largest() -> Int {
  opaque

  claim result > 0

  largest_digits * power(2, largest_shift)
}

pub spec fn is_in_range(units: Int) -> Bool { -largest() <= units <= largest() }

pub spec fn is_quotient_in_range(units: Int, divisor: Int) -> Bool {
  -largest() * divisor <= units <= largest() * divisor
}

pub spec fn is_float(units: Int) -> Bool {
  opaque
  any number: F64 { number.is_finite() and units_of(number) == units }
}

// Whether no F64 is nearer to units / divisor than this one, whose last bit is 0 if there's a tie.
pub spec fn is_nearest(number: F64, units: Int, divisor: Int) -> Bool {
  opaque
  error = distance(units_of(number) * divisor, units)
  not number.is_nan() and every other: F64 {
    if not other.is_nan() and units_of(other) != units_of(number) {
      beats(error, distance(units_of(other) * divisor, units), Int(number.bits()))
    }
  }
}

spec fn distance(a: Int, b: Int) -> Int { max(a - b, b - a) }

spec fn beats(error: Int, other_error: Int, bits: Int) -> Bool {
  error < other_error or (error == other_error and bits % 2 == 0)
}

spec fn are_nearest_bits(bits: Int, units: Int, divisor: Int) -> Bool {
  every other in 0..=infinity_bits { other == bits or wins(bits, other, units, divisor) }
}

spec fn wins(bits: Int, other: Int, units: Int, divisor: Int) -> Bool {
  error = distance(magnitude_of(bits) * divisor, units)
  beats(error, distance(magnitude_of(other) * divisor, units), bits)
}

// Whether the quotient has 53 digits once it's shifted, or fewer if it needs no shift.
spec fn is_shift_for(shift: Int, units: Int, divisor: Int) -> Bool {
  step = divisor * power(2, shift)
  shift >= 0 and 0 <= units < (1 << 53) * step and (shift == 0 or units >= (1 << 52) * step)
}

// The nearest whole number to units / step, or the even one if there's a tie.
spec fn rounded(units: Int, step: Int) -> Int {
  require step > 0

  (floor, rest) = (units / step, units % step)
  if 2 * rest > step or (2 * rest == step and floor % 2 == 1) { floor + 1 } else { floor }
}
