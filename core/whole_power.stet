// Whole powers that are short enough to multiply out exactly.
//
// A logarithm's last digits are inexact, so it can't tell a half from a value that's just short of
// one. A half has only eleven digits, and every one of them is short.

must not panic

import ./number { Number, precision }
import ./outcome { Steps }
import ./registers { Factor, Registers }
import ./word { Word, value }

// A product's digits have to fit in a Factor, in case it's divided by.
const max_size = word.width - 1

// Whether the digits of base^|x| are sure to fit. This takes no additions, since a power that isn't
// short has almost none to spare.
pub fn is_short(base: Number, x: Number) -> Bool {
  require not base.is_zero() and 0 <= x.exponent

  x.exponent <= 1 and count_of(x) * half_digits(base) <= 2 * max_size
}

// How many halves of a digit each factor may add to the product. A leading 1 counts as just one,
// since it's less than the square root of ten. Without that, the half 1.5^9 wouldn't be short.
fn half_digits(base: Number) -> Int {
  2 * size_of(base) - if word.digit(base.digits, precision - 1) == 1 { 1 } else { 0 }
}

// How many significant digits it has.
fn size_of(base: Number) -> Int { precision - word.trailing_zeros(base.digits) }

// |x| says how often to multiply, so it's kept in binary like any other count.
fn count_of(x: Number) -> Int {
  first = word.digit(x.digits, precision - 1)
  if x.exponent == 0 { first } else { 10 * first + word.digit(x.digits, precision - 2) }
}

// Loads |base|^x. A reciprocal is cut off after fourteen digits or more, which never changes how it
// rounds.
pub fn load(edit r: Registers, base: Number, x: Number) {
  (size, count) = (size_of(base), count_of(x))
  r.c = word.shift_right(base.digits, precision - size)
  r.a = r.c
  for _ in 1..count { multiply_by_c(edit r, size) }

  // A holds a whole number, so its point is after its last digit.
  r.exponent = word.width - 1
  if x.is_negative {
    r.load_ratio(Factor.of(Number.one()), Factor.normalized(r.a, r.exponent))
  }

  r.exponent += (base.exponent - size + 1) * if x.is_negative { -count } else { count }
}

// Multiplies the whole number in A by the one in C, which has `size` digits. B starts far enough
// left that the stages shift no digit out.
fn multiply_by_c(edit r: Registers, size: Int) {
  (r.a, r.b, r.q) = (0, word.shift_left(r.a, size - 1), r.c)
  for _ in 0..size { r.multiplication_stage() }
}
