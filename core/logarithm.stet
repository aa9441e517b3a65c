// Natural and common logarithms.

must not panic

import ./budget
import ./constants
import ./number { Number, unit_digits }
import ./outcome { Flag, Steps }
import ./pseudo
import ./registers { Factor, Registers, one, tenth }
import ./plain { is_decimal }
import ./word { Word, value }

pub fn ln(edit r: Registers, x: Number) -> Number fails Flag {
  proved require r.steps == Steps {}

  claim r.has_counted(old r, budget.ln)

  if x.is_negative or x.is_zero() { fail Flag.domain }
  load_ln(edit r, x)
  r.rounded(x.exponent < 0)
}

pub fn log10(edit r: Registers, x: Number) -> Number fails Flag {
  proved require r.steps == Steps {}

  claim r.has_counted(old r, budget.log10)

  if x.is_negative or x.is_zero() { fail Flag.domain }
  load_ln_of_ratio(edit r, x)
  r.multiply(constants.log10_e)
  add_decades(edit r, decades(x), tenth)
  r.rounded(x.exponent < 0)
}

// Loads ln |x| without its sign, which is that of x's exponent.
pub fn load_ln(edit r: Registers, x: Number) {
  require not x.is_zero()
  proved require r.steps == Steps {}

  claim is_decimal(r.a) and -10 <= r.exponent <= 2
  claim r.has_counted(old r, budget.load_ln) and pseudo.uses_are_at_most(r, 9)

  load_ln_of_ratio(edit r, x)
  add_decades(edit r, decades(x), constants.ln_10.fraction)
}

// |x|, or its reciprocal if that's larger, is 10^decades times a ratio that's at least 1 and less
// than 10. The two logarithms then have the same sign, so nothing cancels just below x = 1.
fn decades(x: Number) -> Int {
  if x.exponent < 0 and x.digits != unit_digits { -x.exponent - 1 } else { x.exponent.abs() }
}

// B starts as the ratio's denominator, and is multiplied by factors until it reaches the numerator.
// A is the gap between the two, which starts out exact however near to 1 the ratio is.
fn load_ln_of_ratio(edit r: Registers, x: Number) {
  require not x.is_zero()
  proved require r.steps == Steps {}

  claim is_decimal(r.a) and -10 <= r.exponent <= 0
  claim r.has_counted(old r, budget.load_ln_of_ratio) and pseudo.uses_are_at_most(r, 9)

  if x.digits == unit_digits {
    r.load(Number.zero())
    return
  }

  (r.a, r.b) = if x.exponent < 0 {
    (one, Factor.of(x).fraction)
  } else {
    (Factor.of(x).fraction, tenth)
  }

  r.a = r.difference(r.a, r.b)
  prove 1 <= plain.leading_zeros(r.a) <= 10 by bits

  // Near 1, start at the first factor that fits, so that the answer has no leading zeros.
  var first = word.leading_zeros(r.a) - 1
  if word.shift_left(r.a, first) < r.b { first += 1 }
  proof word.dividing_undoes_multiplying(value(r.a), first)
  proof if first > 0 {
    word.values_compare_alike(plain.shift_left(r.a, first - 1), r.b)
  }

  r.a = word.shift_left(r.a, first)

  // Treating the rest as a straight line is off by 10^-2·last, and the answer is about 10^-first.
  last = 8 + first / 2
  pseudo.invert(edit r, :logarithm, first, last)
}

// Adds the logarithm of 10^count. `fraction` is a tenth of the logarithm of 10.
fn add_decades(edit r: Registers, count: Int, fraction: Word) {
  require 0 <= count <= 99
  proved require r.has_value() and r.exponent <= 0 and r.has_room_for(budget.add_decades)
  proved require is_decimal(fraction) and fraction < one

  claim is_decimal(r.a)
    and old r.exponent <= r.exponent <= 2
    and r.has_counted(old r, budget.add_decades)

  if count == 0 { return }
  r.align(0)
  r.b = fraction
  r.q = word.of_two_digits(count)
  while r.q != 0 {
    invariant is_decimal(r.a) and is_decimal(r.q) and 0 <= r.exponent <= 2
    invariant r.q < 0x100 >> (4 * r.exponent)
      and r.has_counted(old r, budget.multiplication_stage * r.exponent)

    r.multiplication_stage()
    r.exponent += 1
  }
}
