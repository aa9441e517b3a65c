// Lemmas about whole powers.

part of whole_power

proof fn raised_grows(low: Int, few: Int, high: Int, many: Int) {
  require 1 <= low <= high and few <= many
  claim raised(low, few) <= raised(high, many)
  decreases many

  if many > 0 { raised_grows(low, few - 1, high, many - 1) }
}

// A word's leading zeros say which powers of ten it lies between.
proof fn has_size(digits: Word, size: Int) {
  require is_decimal(digits) and 0 <= size <= word.width
  claim (plain.leading_zeros(digits) >= word.width - size)
    == (value(digits) < times_ten_to(1, size))
  decreases size

  prove digits % 16 <= 9 and is_decimal(digits / 16) by bits

  if size > 0 { has_size(digits / 16, size - 1) }
}

proof fn has_significand(base: Number) {
  require base.digits != 0

  spec size = size_of(base)
  spec digits = plain.shift_right(base.digits, precision - size)
  spec least = times_ten_to(1, size - 1)

  claim 1 <= size <= precision and is_decimal(digits)
  claim plain.leading_zeros(digits) == word.width - size
  claim significand(base) % 10 != 0
  claim times_ten_to(significand(base), precision - size) == value(base.digits)
  claim least <= significand(base) < 10 * least
  claim (plain.digit(base.digits, 9) == 1) == (significand(base) < 2 * least)

  prove 1 <= size <= precision by bits
  prove is_decimal(digits) and plain.leading_zeros(digits) == word.width - size by bits
  prove 1 <= digits % 16 <= 9 by bits
  prove plain.shift_left(digits, precision - size) == base.digits by bits
  word.shift_left_multiplies(digits, precision - size)
  has_size(digits, size)
  has_size(digits, size - 1)
  prove (plain.digit(base.digits, 9) == 1) == (base.digits < 0x20_0000_0000) by bits
  word.values_compare_alike(base.digits, 0x20_0000_0000)
  prove (value(base.digits) < 2_000_000_000) == (significand(base) < 2 * least) by { cases size }
}

proof fn square_is_under(n: Int, size: Int, count: Int) {
  require n >= 1 and size >= 0 and count >= 1 and n * n < times_ten_to(1, size)
  claim raised(n, count) * raised(n, count) < times_ten_to(1, count * size)
  decreases count

  if count > 1 {
    square_is_under(n, size, count - 1)
    word.powers_add(1, (count - 1) * size, size)
    word.power_is_a_factor(times_ten_to(1, (count - 1) * size), size)
  }
}

proof fn product_fits(base: Number, n: Int) {
  require is_short(base, n)
  claim raised(significand(base), n.abs()) < value(registers.one)

  has_significand(base)
  spec zeros = size_of(base) - 1
  spec least = times_ten_to(1, zeros)
  word.powers_add(1, zeros, zeros)
  word.power_is_a_factor(least, zeros)
  spec most = if plain.digit(base.digits, 9) == 1 { 2 * least } else { 10 * least }
  prove significand(base) * significand(base) < most * most
  prove most * most <= times_ten_to(1, half_digits(base))
  square_is_under(significand(base), half_digits(base), n.abs())
  word.product_grows(1, n.abs() * half_digits(base), 30)
}

proof fn has_room_to_shift(a: Word, c: Word, size: Int) {
  require is_decimal(a) and is_decimal(c) and value(a) * value(c) < value(registers.one)
  require 1 <= size <= precision and plain.leading_zeros(c) == word.width - size
  claim plain.leading_zeros(a) >= size

  has_size(c, size - 1)
  has_size(a, word.width - size)
  prove value(a) < times_ten_to(1, word.width - size) by { cases size }
}
