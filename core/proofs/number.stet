// Lemmas that relate a number's digits and exponent to its value.

part of number

proof fn units_digit_decides(x: Number) {
  spec places = precision - 1 - x.exponent

  claim if not x.has_fraction() {
    x.is_odd() == (0 <= places < precision and plain.digit(x.digits, places) % 2 == 1)
  }

  if places < 0 {
    // Zeros follow the ten digits, so x is a multiple of ten.
    word.powers_add(word.value(x.digits), -places, 9)
  } else if places < precision and not x.has_fraction() {
    spec whole = plain.shift_right(x.digits, places)
    prove plain.leading_zeros(whole) >= places and plain.shift_left(whole, places) == x.digits

    word.powers_add(word.value(whole), places, x.exponent)
    prove word.value(whole) % 2 == plain.digit(x.digits, places) % 2
  }
}
