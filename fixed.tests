test "every finite float comes back as it was" (bits: u64, number: F64) {
  for float in [F64.from_bits(bits), number] {
    expect from_float(float).map(units => to_float(units))
      == if float.is_finite() { some(float) } else { none }
  }
}

test "the floats at the ends of each range come back as they were" {
  smallest = F64.from_bits(1)
  normal = F64.smallest_normal()
  float = each(1.0, -1.0) * each(0.0, smallest, normal - smallest, normal, 0.1, F64.max_value())
  expect from_float(float).map(units => to_float(units)) == float
}

test "a whole number is the same as an Int and as a float" (number: i32) {
  expect from_float(F64(number)) == from_int(number)
}

expect from_float(F64.from_bits(1)) == Integer.from_int(1)
expect from_float(F64.nan()) is none
expect from_float(-F64.infinity()) is none
expect to_float(from_int(1), 3) == 1.0 / 3.0
expect to_float(from_int(-1).shl(1024)) == -F64.infinity()
expect to_float(from_int(1).shl(1024), 2) == 2.0.powi(1023)

fn rounds_as_big_does(units: Integer, divisor: Int) -> Bool {
  expected = units.divide_to_float(from_int(divisor)) else (F64(units.sign()) * F64.infinity())
  to_float(units, divisor).bits() == expected.bits()
}

type Divisor = Int where it > 0

test "a quotient is rounded as big rounds it" (
  digits: Int,
  shift: u8,
  scale: u8,
  divisor: Divisor,
) {
  expect rounds_as_big_does(Integer.from_int(digits).shl(Int(shift) + 8 * Int(scale)), divisor)
}

test "ties and their neighbors are rounded as big rounds them, from zero to infinity" {
  halves = each(1, 3, (1 << 53) - 1, (1 << 53) + 1, (1 << 53) + 3, (1 << 54) - 1, (1 << 54) + 2)
  tie = Integer.from_int(3 * halves * each(1, -1)).shl(each(0, 1, 2, 1022, 2044, 2045, 2046, 2047))
  for nudge in -1..=1 { expect rounds_as_big_does(tie.add_int(nudge), 6) }
}

test "a number's text reads back" (digits: Int, shift: u8, scale: u8) {
  units = Integer.from_int(digits).shl(Int(shift) + 8 * Int(scale))
  expect from_text(to_text(units)) == units
}

expect to_text(from_int(0)) == "0" and to_text(from_int(12)) == "12"
expect from_float(-1.875).map(units => to_text(units)) == "-15/2^3"

test "malformed text is refused" {
  expect from_text(each("", "1.5", "1/2^", "/2^1", "1/2^-1", "1/2^1075", "1/3")) is none
}
