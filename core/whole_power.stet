// Whole powers that are short enough to multiply out exactly.
//
// A logarithm's last digits are inexact, so it can't tell a half from a value that's just short of
// one. A half has only eleven digits, and every one of them is short.

must not panic

part proofs/whole_power

import ./budget
import ./number { Number, max_exponent, precision }
import ./outcome { Steps }
import ./registers { Factor, Registers }
import ./plain { is_decimal }
import ./word { Word, raised, scaled, times_ten_to, value }

// A product's digits have to fit in a Factor, in case it's divided by.
const max_size = word.width - 1

// The furthest that a short power moves the point. It has at most two factors for each digit, and
// each moves the point as far as the base's last digit is from it, which is at most 108 places.
const max_shift = 2 * max_size * (max_exponent + precision - 1)

// Whether |n| times the base's significant digits is at most 15, if a leading 1 counts as half.
pub spec fn is_short(base: Number, n: Int) -> Bool {
  base.digits != 0 and n != 0 and n.abs() * half_digits(base) <= 30
}

spec fn half_digits(base: Number) -> Int {
  2 * size_of(base) - if plain.digit(base.digits, 9) == 1 { 1 } else { 0 }
}

spec fn size_of(base: Number) -> Int { precision - plain.trailing_zeros(base.digits) }

// The significant digits, as a whole number.
spec fn significand(base: Number) -> Int {
  value(plain.shift_right(base.digits, plain.trailing_zeros(base.digits)))
}

spec fn first_eleven(digits: Word) -> Int {
  value(plain.shift_left(digits, plain.leading_zeros(digits))) / 100_000
}

// Returns x as a count of factors, with its sign, if the power's digits are sure to fit. This takes
// no additions, since a power that isn't short has almost none to spare.
pub fn short_count(base: Number, x: Number) -> Int? {
  proved require base.digits != 0 and x.digits != 0 and not x.has_fraction()

  claim if result is some(n) { x.equals_whole(n) and is_short(base, n) }

  if x.exponent > 1 { return none }
  proof first_digits_give_the_count(x)
  var count = word.digit(x.digits, precision - 1)
  if x.exponent == 1 { count = 10 * count + word.digit(x.digits, precision - 2) }

  // A leading 1 adds under half a digit to the product. Without that, 1.5^9 wouldn't be short.
  var half_digits = 2 * (precision - word.trailing_zeros(base.digits))
  if word.digit(base.digits, precision - 1) == 1 { half_digits -= 1 }
  if count * half_digits > 2 * max_size { return none }
  if x.is_negative { -count } else { count }
}

// Loads |base|^n. A reciprocal is cut off after fourteen digits or more, which never changes how it
// rounds.
pub fn load(edit r: Registers, base: Number, n: Int) {
  proved require is_short(base, n) and r.steps == Steps {}

  claim r.has_value() and r.has_counted(old r, budget.load_whole_power)
  claim 10_000_000_000 <= first_eleven(r.a) < 100_000_000_000 by { first_eleven_are_in_range(r.a) }
  claim r.a != 0
    and first_eleven(r.a) == base.power_digits(n, r.exponent - plain.leading_zeros(r.a) - 10)

  zeros = word.trailing_zeros(base.digits)
  r.c = word.shift_right(base.digits, zeros)
  r.a = r.c
  proof significand_gives_the_digits(base)
  proof product_fits(base, n)
  prove n.abs() * size_of(base) <= 30 and n.abs() <= 30
  for done in 1..n.abs() {
    invariant is_decimal(r.a) and value(r.a) == raised(value(r.c), done)
    invariant r.has_counted(old r, budget.multiplication_stage * (precision - zeros) * (done - 1))

    proof raised_grows(value(r.c), done + 1, value(r.c), n.abs())
    multiply_by_c(edit r, precision - zeros)
  }

  // A holds a whole number, so its point is after its last digit.
  r.exponent = word.width - 1
  spec product = r.a
  if n < 0 {
    r.load_ratio(Factor.of(Number.one()), Factor.normalized(r.a, r.exponent))
  }

  prove -max_shift <= n * (base.exponent - (precision - 1) + zeros) <= max_shift
  prove -20 <= r.exponent <= 20
  prove r.has_counted(old r, budget.load_whole_power)
  proof if n < 0 { reciprocal_has_digits(product, r.a) } else { product_has_digits(product) }
  r.exponent += n * (base.exponent - (precision - 1) + zeros)
  proof trailing_zeros_only_scale(base, n, r.exponent - plain.leading_zeros(r.a) - 10)
}

// Multiplies the whole number in A by the one in C, which has `size` digits. B starts far enough
// left that the stages shift no digit out.
fn multiply_by_c(edit r: Registers, size: Int) {
  spec product = value(old r.a) * value(old r.c)

  proved require 1 <= size <= precision and r.has_room_for(budget.multiplication_stage * size)
  proved require is_decimal(r.a)
    and is_decimal(r.c)
    and value(r.a) * value(r.c) < value(registers.one)
  proved require plain.leading_zeros(r.c) == word.width - size

  claim is_decimal(r.a)
    and value(r.a) == product
    and r.has_counted(old r, budget.multiplication_stage * size)

  proof shifted_factor_fits(r.a, r.c, size)
  (r.a, r.b, r.q) = (0, word.shift_left(r.a, size - 1), r.c)
  proof word.power_is_a_factor(value(old r.a), size - 1)
  proof word.power_is_a_factor(product, size)
  for done in 0..size {
    // A and what Q's remaining digits will add to it make up the product.
    invariant is_decimal(r.a)
      and is_decimal(r.q)
      and plain.leading_zeros(r.q) >= word.width - size + done
    invariant value(r.a) + 10 * value(r.q) * value(r.b) == times_ten_to(product, size - done)
    invariant r.has_counted(old r, budget.multiplication_stage * done)

    r.multiplication_stage()
  }
}
