// Why a number's text reads back.
part of fixed

proof fn text_reads_back(text: Str, units: Integer, numerator: Integer, unused: Int) {
  spec digits = signed_decimal(numerator.value())
  spec places = fraction_bits - unused

  require 0 <= unused <= fraction_bits, units.magnitude.value() % power(2, unused) == 0
  require numerator == units.shr(unused)
  require if places == 0 { text == digits } else { text == digits + "/2^" + signed_decimal(places) }

  claim if is_quotient_in_range(units.value(), 1 << 62) { from_text(text) == units }

  if not is_quotient_in_range(units.value(), 1 << 62) { return }
  divides_exactly(units.value(), power(2, unused), numerator.value())
  numerator.shl(unused).equals_by_value(units)

  size = max(numerator.value(), -numerator.value())
  range_is_short(size)
  digits_are_few(size, 2200)
  if places > 0 { is_cut(text, digits, signed_decimal(places)) }
}

proof fn divides_exactly(units: Int, step: Int, quotient: Int) {
  require step > 0, max(units, -units) % step == 0
  require quotient * step <= units < (quotient + 1) * step

  claim quotient * step == units and max(quotient, -quotient) <= max(units, -units)
}

proof fn range_is_short(size: Int) {
  require size <= largest() * (1 << 62)

  claim size < power(2, 2200)
}

proof fn digits_are_few(number: Int, bits: Int) {
  require bits >= 1, 0 <= number < power(2, bits)

  claim decimal(number).size <= bits and every c in decimal(number) { c != '/' }

  if number >= 10 { digits_are_few(number / 10, bits - 1) }
}

proof fn is_cut(text: Str, digits: [u8], rest: [u8]) {
  require text == digits + "/2^" + rest, every c in digits { c != '/' }

  claim text.cut_text("/2^").0 == digits
  claim text.cut_text("/2^").1 is some(after) and after == rest
}
