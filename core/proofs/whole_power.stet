// Lemmas about whole powers.

part of whole_power

proof fn raised_grows(low: Int, few: Int, high: Int, many: Int) {
  claim if 1 <= low <= high and few <= many { raised(low, few) <= raised(high, many) }
  decreases many

  if many > 0 { raised_grows(low, few - 1, high, many - 1) }
}

// A word's leading zeros say which powers of ten it lies between.
proof fn zeros_give_the_size(digits: Word, size: Int) {
  require is_decimal(digits) and 0 <= size <= word.width
  claim (plain.leading_zeros(digits) >= word.width - size)
    == (value(digits) < times_ten_to(1, size))
  decreases size

  prove digits % 16 <= 9 and is_decimal(digits / 16) by bits

  if size > 0 { zeros_give_the_size(digits / 16, size - 1) }
}

proof fn significand_gives_the_digits(base: Number) {
  require base.digits != 0

  spec size = size_of(base)
  spec digits = plain.shift_right(base.digits, precision - size)
  spec least = times_ten_to(1, size - 1)

  claim 1 <= size <= precision and is_decimal(digits)
  claim plain.leading_zeros(digits) == word.width - size
  claim significand(base) % 10 != 0
  claim times_ten_to(significand(base), precision - size) == value(base.digits)
  claim least <= significand(base) < 10 * least
  claim (plain.digit(base.digits, 9) == 1) == (significand(base) < 2 * least)

  prove is_decimal(digits) and plain.leading_zeros(digits) == word.width - size by bits
  prove 1 <= digits % 16 <= 9 by bits
  prove plain.shift_left(digits, precision - size) == base.digits by bits
  word.shift_left_multiplies(digits, precision - size)
  zeros_give_the_size(digits, size)
  zeros_give_the_size(digits, size - 1)
  word.values_compare_alike(base.digits, 0x20_0000_0000)
  prove (value(base.digits) < 2_000_000_000) == (significand(base) < 2 * least)
}

proof fn square_is_under(n: Int, size: Int, count: Int) {
  require n >= 1 and size >= 0 and count >= 1 and n * n < times_ten_to(1, size)
  claim raised(n, count) * raised(n, count) < times_ten_to(1, count * size)
  decreases count

  if count > 1 {
    square_is_under(n, size, count - 1)
    word.powers_add(1, (count - 1) * size, size)
    word.power_is_a_factor(times_ten_to(1, (count - 1) * size), size)
  }
}

proof fn product_fits(base: Number, n: Int) {
  require is_short(base, n)
  claim raised(significand(base), n.abs()) < value(registers.one)

  significand_gives_the_digits(base)
  spec zeros = size_of(base) - 1
  spec least = times_ten_to(1, zeros)
  word.powers_add(1, zeros, zeros)
  word.power_is_a_factor(least, zeros)
  spec most = if plain.digit(base.digits, 9) == 1 { 2 * least } else { 10 * least }
  prove significand(base) * significand(base) < most * most
  square_is_under(significand(base), half_digits(base), n.abs())
  word.product_grows(1, n.abs() * half_digits(base), 30)
}

proof fn shifted_factor_fits(a: Word, c: Word, size: Int) {
  require is_decimal(a) and is_decimal(c) and value(a) * value(c) < value(registers.one)
  require 1 <= size <= precision and plain.leading_zeros(c) == word.width - size
  claim plain.leading_zeros(a) >= size

  zeros_give_the_size(c, size - 1)
  zeros_give_the_size(a, word.width - size)
  prove value(a) < times_ten_to(1, word.width - size) by { cases size }
}

proof fn product_has_digits(product: Word) {
  require is_decimal(product) and product != 0
  claim first_eleven(product) == scaled(value(product), 1, plain.leading_zeros(product) - 5)

  word.shift_left_multiplies(product, plain.leading_zeros(product))
  word.scales_either_part(value(product), 1, plain.leading_zeros(product), 5)
}

proof fn reciprocal_has_digits(product: Word, quotient: Word) {
  spec zeros = plain.leading_zeros(product)
  spec divisor = plain.shift_right(plain.shift_left(product, zeros), 1)

  require is_decimal(product) and 0 < product < registers.one and is_decimal(quotient)
  require value(divisor) > 0 and value(quotient) == 10 * (times_ten_to(1, 28) / value(divisor))

  claim quotient != 0
  claim first_eleven(quotient)
    == scaled(1, value(product), 25 - zeros + plain.leading_zeros(quotient))

  prove divisor == plain.shift_left(product, zeros - 1) by bits
  prove is_decimal(divisor) and registers.tenth <= divisor < registers.one by bits
  word.shift_left_multiplies(product, zeros - 1)
  word.scales_either_part(1, value(product), 28, zeros - 1)
  quotient_bound(times_ten_to(1, 28), value(divisor), 10_000_000_000_000)
  prove plain.leading_zeros(quotient) <= 1 by bits
  word.shift_left_multiplies(quotient, plain.leading_zeros(quotient))
  word.scaling_down_drops_digits(1, value(product), 29 - zeros, 4 - plain.leading_zeros(quotient))
}

proof fn raises_zeros(n: Int, zeros: Int, count: Int) {
  require zeros >= 0 and count >= 0
  claim raised(times_ten_to(n, zeros), count) == times_ten_to(raised(n, count), count * zeros)
  decreases count

  if count > 0 {
    raises_zeros(n, zeros, count - 1)
    spec rest = times_ten_to(raised(n, count - 1), (count - 1) * zeros)
    multiplies_inside(n, raised(n, count - 1), (count - 1) * zeros)
    multiplies_inside(rest, n, zeros)
    word.powers_add(raised(n, count), (count - 1) * zeros, zeros)
  }
}

proof fn moves_zeros_out(digits: Int, zeros: Int, n: Int, shift: Int) {
  require zeros >= 0
  claim times_ten_to(raised(times_ten_to(digits, zeros), n), shift)
    == times_ten_to(raised(digits, n), max(n, 0) * zeros + max(shift, 0))

  raises_zeros(digits, zeros, max(n, 0))
}

proof fn multiplies_inside(factor: Int, n: Int, power: Int) {
  claim factor * times_ten_to(n, power) == times_ten_to(factor * n, power)
}

proof fn trailing_zeros_only_scale(base: Number, n: Int, place: Int) {
  require base.digits != 0

  spec digits = significand(base)
  spec zeros = precision - size_of(base)

  claim digits >= 1
    and base.power_digits(n, place)
      == scaled(raised(digits, n), raised(digits, -n), n * (base.exponent - 9 + zeros) - place)

  significand_gives_the_digits(base)
  spec shift = n * (base.exponent - 9) - place
  spec (up, down) = (max(n, 0) * zeros + max(shift, 0), max(-n, 0) * zeros + max(-shift, 0))
  moves_zeros_out(digits, zeros, n, shift)
  moves_zeros_out(digits, zeros, -n, -shift)
  word.scales_either_part(raised(digits, n), raised(digits, -n), up, down)
}

// A value has its first eleven digits at just one place.
pub proof fn place_is_unique(base: Number, n: Int, place: Int) {
  require base.digits != 0 and 10_000_000_000 <= base.power_digits(n, place) < 100_000_000_000
  claim every other: Int {
    if 10_000_000_000 <= base.power_digits(n, other) < 100_000_000_000 { other == place }
  } by {
    places_are_ordered(base, n, place, other)
    places_are_ordered(base, n, other, place)
  }
}

proof fn places_are_ordered(base: Number, n: Int, first: Int, second: Int) {
  require base.digits != 0
  claim if base.power_digits(n, first) < 100_000_000_000
      and base.power_digits(n, second) >= 10_000_000_000 {
    second <= first
  }

  if second > first {
    spec digits = value(base.digits)
    word.scaling_down_drops_digits(
      raised(digits, n),
      raised(digits, -n),
      n * (base.exponent - 9) - first,
      second - first,
    )
  }
}

proof fn first_eleven_are_in_range(digits: Word) {
  require is_decimal(digits) and digits != 0
  claim 10_000_000_000 <= first_eleven(digits) < 100_000_000_000

  spec normal = plain.shift_left(digits, plain.leading_zeros(digits))
  prove is_decimal(normal) and normal >= registers.one by bits
}

proof fn first_digits_give_the_count(x: Number) {
  require x.digits != 0 and not x.has_fraction() and x.exponent <= 1

  spec (first, second) = (plain.digit(x.digits, 9), plain.digit(x.digits, 8))

  claim x.billionths() == 1_000_000_000 * if x.exponent == 0 { first } else { 10 * first + second }

  prove x.exponent >= 0 and plain.low_digits(x.digits, 9 - x.exponent) == 0 by bits
  word.splits_at(x.digits, 9 - x.exponent)
  word.split_digit(x.digits, 8)
  word.split_digit(x.digits, 9)
}

pub proof fn reads_as_count(base: Number, x: Number, n: Int) {
  require x.equals_whole(n) and is_short(base, n)

  claim x.digits != 0 and not x.has_fraction() and short_count(base, x) == n

  significand_gives_the_digits(base)
  prove n.abs() <= 30
  word.values_compare_alike(x.digits, number.unit_digits)
  if x.exponent >= 2 { word.product_grows(value(x.digits), 2, x.exponent) }
  prove x.exponent <= 1
  spec places = 9 - x.exponent
  spec rest = plain.low_digits(x.digits, places)
  word.splits_at(x.digits, places)
  prove is_decimal(rest) and plain.leading_zeros(rest) >= word.width - places by bits
  zeros_give_the_size(rest, places)
  prove value(rest) == 0 and value(plain.shift_right(x.digits, places)) == n.abs() by {
    cases x.exponent == 0
  }

  prove rest == 0
  word.split_digit(x.digits, 8)
  word.split_digit(x.digits, 9)
  prove plain.shift_right(x.digits, 10) == 0 by bits
}

// Whether a product is even or a multiple of five depends on just its factors' last digits.
proof fn last_digits_multiply(a: Int, b: Int) {
  require a >= 0 and b >= 0
  claim (a * b % 2 == 0) == (a % 2 == 0 or b % 2 == 0)
  claim (a * b % 5 == 0) == (a % 5 == 0 or b % 5 == 0)

  prove a * b == 10 * (a / 10 * b + a % 10 * (b / 10)) + a % 10 * (b % 10)
  prove a * b % 10 == a % 10 * (b % 10) % 10
  prove (a * b % 2 == 0) == (a % 2 == 0 or b % 2 == 0) by { cases a % 10 }
}

proof fn raising_adds_no_prime(n: Int, count: Int) {
  require n >= 1 and count >= 1
  claim (raised(n, count) % 2 == 0) == (n % 2 == 0) and (raised(n, count) % 5 == 0) == (n % 5 == 0)
  decreases count

  if count > 1 {
    raising_adds_no_prime(n, count - 1)
    last_digits_multiply(n, raised(n, count - 1))
  }
}

// If one factor of a power of ten has no twos and the other no fives, each has all of the rest.
proof fn splits_power_of_ten(fives: Int, twos: Int, power: Int) {
  require fives >= 1 and twos >= 1 and fives % 2 != 0 and twos % 5 != 0
  require fives * twos == times_ten_to(1, power)
  claim fives == raised(5, power) and twos == raised(2, power)
  decreases power

  if power > 0 {
    last_digits_multiply(fives, twos)
    splits_power_of_ten(fives / 5, twos / 2, power - 1)
  }
}

proof fn tens_cancel(left: Int, up: Int, right: Int, down: Int) {
  require up >= 0 and down >= 0 and times_ten_to(left, up) == times_ten_to(right, down)
  claim times_ten_to(left, up - down) == times_ten_to(right, down - up)
  decreases up

  if up > 0 and down > 0 { tens_cancel(left, up - 1, right, down - 1) }
}

// A half's digits are those of a power of something that ends in 5, or those of 1 / 2^15.
proof fn half_has_two_forms(digits: Int, n: Int, half: Int, shift: Int) {
  require digits >= 1 and digits % 10 != 0
  require 10_000_000_000 <= half < 100_000_000_000 and half % 10 == 5
  require times_ten_to(raised(digits, n), shift) == times_ten_to(half * raised(digits, -n), -shift)

  claim n > 0 and digits % 10 == 5 and raised(digits, n) == half
    or n < 0 and raised(digits, -n) == 32_768

  if n != 0 { raising_adds_no_prime(digits, n.abs()) }

  // Neither side ends in 0, so for n > 0 they're equal as they stand. For n < 0, the half has to be
  // a power of five, and just one of those has eleven digits.
  if n < 0 {
    spec product = raised(digits, -n)
    prove half * product >= half and shift > 0
    splits_power_of_ten(half, product, shift)
    raised_grows(5, shift, 5, 14)
    raised_grows(5, 16, 5, shift)
  }
}

proof fn small_power_is_short(base: Number, n: Int) {
  spec (digits, count) = (significand(base), n.abs())

  require base.digits != 0 and n != 0
  require digits % 10 == 5 and raised(digits, count) < 100_000_000_000
    or raised(digits, count) == 32_768

  claim is_short(base, n)

  significand_gives_the_digits(base)
  if digits == 1 { one_stays_one(count) }

  // Each is the least base of its kind, with a count that would give it too many digits.
  raised_grows(2, 16, digits, count)
  raised_grows(5, 16, digits, count)
  raised_grows(10, 11, digits, count)
  raised_grows(20, 8, digits, count)
  raised_grows(25, 8, digits, count)
  raised_grows(100, 6, digits, count)
  raised_grows(1000, 4, digits, count)
  raised_grows(10_000, 3, digits, count)
  raised_grows(1_000_000, 2, digits, count)
  prove count * half_digits(base) <= 30 by { cases size_of(base) }
}

proof fn one_stays_one(count: Int) { claim raised(1, count) == 1 }

pub proof fn halves_are_short(base: Number, n: Int, half: Int, place: Int) {
  require base.power_equals(n, half, place)
  require 10_000_000_000 <= half < 100_000_000_000 and half % 10 == 5

  claim is_short(base, n) and base.power_digits(n, place) == half

  spec shift = n * (base.exponent - 9) - place
  multiplies_inside(half, raised(value(base.digits), -n), -shift)

  quotient_bound(
    times_ten_to(raised(value(base.digits), n), shift),
    times_ten_to(raised(value(base.digits), -n), -shift),
    half,
  )

  significand_gives_the_digits(base)
  spec (digits, zeros) = (significand(base), precision - size_of(base))
  spec (up, down) = (max(n, 0) * zeros + max(shift, 0), max(-n, 0) * zeros + max(-shift, 0))
  moves_zeros_out(digits, zeros, n, shift)
  moves_zeros_out(digits, zeros, -n, -shift)
  tens_cancel(raised(digits, n), up, half * raised(digits, -n), down)
  half_has_two_forms(digits, n, half, up - down)
  small_power_is_short(base, n)
}
