// A lemma about rounding.

part of registers

proof fn one_digit_decides(a: Word) {
  require is_decimal(a)

  claim (value(a) + 500_000) / 1_000_000
    == value(plain.shift_right(a, 6)) + if plain.digit(a, 5) >= 5 { 1 } else { 0 }

  word.shift_right_divides(a, 5)
  word.split_digit(a, 5)
}
