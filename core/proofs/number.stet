// Lemmas that relate a number's digits and exponent to its value.

part of number

// Sizes go by their exponents first, and then by their digits.
pub proof fn compares_with(x: Number, digits: Int, exponent: Int) {
  require 1_000_000_000 <= digits < 10_000_000_000 and exponent >= 0

  claim (x.size_in_units() <= word.times_ten_to(digits, exponent + max_exponent))
    == (x.digits == 0
      or x.exponent < exponent
      or x.exponent == exponent and word.value(x.digits) <= digits)

  spec (own, other) = (x.exponent + max_exponent, exponent + max_exponent)
  word.values_compare_alike(x.digits, unit_digits)
  word.values_compare_alike(x.digits, 0x99_9999_9999)
  word.power_is_a_factor(word.value(x.digits), own)
  if own < other { word.product_grows(1, own + 1, other) }
  if other < own { word.product_grows(1, other + 1, own) }
}

pub proof fn compares_with_one(x: Number) {
  claim x.is_more_than_one_in_size()
    == (x.exponent > 0 or x.exponent == 0 and x.digits > unit_digits)

  compares_with(x, 1_000_000_000, 0)
  word.values_compare_alike(x.digits, unit_digits)
}

pub proof fn opposites_have_one_size(x: Number, z: Number) {
  require x.is_opposite_of(z)
  claim x.size() == z.size()
}

proof fn units_digit_decides(x: Number) {
  spec places = precision - 1 - x.exponent

  claim if not x.has_fraction() {
    x.is_odd() == (0 <= places < precision and plain.digit(x.digits, places) % 2 == 1)
  }

  if places < 0 {
    // Zeros follow the ten digits, so x is a multiple of ten.
    word.powers_add(word.value(x.digits), -places, 9)
  } else if places < precision and not x.has_fraction() {
    spec whole = plain.shift_right(x.digits, places)
    prove plain.leading_zeros(whole) >= places and plain.shift_left(whole, places) == x.digits

    word.powers_add(word.value(whole), places, x.exponent)
    prove word.value(whole) % 2 == plain.digit(x.digits, places) % 2
  }
}
