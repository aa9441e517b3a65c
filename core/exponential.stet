// The exponentials, e^x and 10^x.

must not panic

import ./budget
import ./constants
import ./number { Number }
import ./outcome { Flag, Steps }
import ./pseudo
import ./registers { Registers, tenth }
import ./plain { is_decimal }
import ./word { value }

// After this stage, the remainder t is under 10^-7, and e^t is 1 + t to fourteen places.
const last_stage = 7

pub type Base = e | ten

pub fn exp(edit r: Registers, x: Number) -> Number fails Flag {
  proved require r.steps == Steps {}

  claim r.has_counted(old r, budget.exp)

  r.load(x)
  exponentiate(edit r, :e, x.is_negative)
  r.rounded(false)
}

pub fn exp10(edit r: Registers, x: Number) -> Number fails Flag {
  proved require r.steps == Steps {}

  claim r.has_counted(old r, budget.exp10)

  r.load(x)
  exponentiate(edit r, :ten, x.is_negative)
  r.rounded(false)
}

// Replaces the value t with base^t, or with base^-t.
pub fn exponentiate(edit r: Registers, base: Base, is_negative: Bool) fails Flag {
  proved require r.has_value() and pseudo.uses_are_at_most(r, 9)

  spec most = if base is :ten { budget.exponentiate_ten } else { budget.exponentiate_e }

  proved require r.has_room_for(most)

  claim r.has_counted(old r, most)
  claim if succeeds { r.has_value() }

  r.normalize()

  // Near zero, no digit of the answer would differ from 1's.
  if r.a == 0 or r.exponent < -11 {
    r.load(Number.one())
    return
  }

  // e^1000 is far out of range. Rounding decides the cases that are closer.
  if r.exponent >= 3 {
    fail if is_negative { Flag.underflow } else { Flag.overflow }
  }

  decades = remove_decades(edit r, base, is_negative)
  if base is :ten { multiply_by_ln_10(edit r) }
  pseudo.decompose(edit r, :logarithm, 0, last_stage)
  multiply_factors(edit r)
  r.exponent = decades + 1
}

// Takes a value from 0 to 1, and leaves the exponent at 0.
inline fn multiply_by_ln_10(edit r: Registers) {
  proved require is_decimal(r.a)
    and r.a <= registers.one
    and r.exponent == 0
    and r.has_room_for(budget.multiply)

  spec ln_10 = plain.shift_left(constants.ln_10.fraction, 1)

  claim is_decimal(r.a) and r.has_counted(old r, budget.multiply)
  claim value(r.a) <= value(ln_10)

  r.multiply(constants.ln_10)
  proof word.values_compare_alike(r.a, constants.ln_10.fraction)

  // Only a value of exactly 1 leaves an exponent above 0, and normalizing takes that away.
  prove r.exponent <= 0 or r.exponent == 1 and r.a == constants.ln_10.fraction
  r.normalize()
  r.align(0)
}

// Multiplies 1 + A's remainder by the factors that Q counts. The product is kept at a tenth of its
// size, since it may come out at just over 10.
inline fn multiply_factors(edit r: Registers) {
  proved require is_decimal(r.a) and r.has_room_for(budget.multiply_factors)
  proved require plain.digit(r.q, last_stage) <= 3
  proved require every stage in 1..last_stage + 1 { plain.digit(r.q, last_stage - stage) <= 9 }

  claim is_decimal(r.a) and r.has_counted(old r, budget.multiply_factors)

  r.a = r.sum(tenth, word.shift_right(r.a, last_stage + 2))
  for stage in reverse 0..last_stage + 1 {
    invariant is_decimal(r.a) and value(r.a) <= product_limit(stage, 9)
    invariant r.q == plain.shift_right(old r.q, last_stage + 1 - stage)
    invariant r.has_counted(old r, 1 + 9 * (last_stage + 1 - stage))

    prove plain.digit(r.q, 0) == plain.digit(old r.q, last_stage - stage) by bits
    prove plain.shift_right(r.q, 1) == plain.shift_right(old r.q, last_stage + 1 - stage) by bits
    for uses in 0..word.digit(r.q, 0) {
      invariant is_decimal(r.a) and value(r.a) <= product_limit(stage, uses)
      invariant r.has_counted(old r, 1 + 9 * (last_stage - stage) + uses)

      proof if stage >= 2 { word.quotient_shrinks(value(r.a), 2, stage) }
      r.a = r.sum(r.a, word.shift_right(r.a, stage))
    }

    r.q = word.shift_right(r.q, 1)
  }
}

// The most that the product can be, once a stage has used its factor so many times. It starts at
// about 0.1. Each fine factor adds at most a hundredth of 0.22, each 1.1 adds at most a tenth of
// 1.1, and 2 is used at most three times.
spec fn product_limit(stage: Int, uses: Int) -> Int {
  ten_thousandths = if stage >= 2 {
    1_001 + 22 * (9 * (last_stage - stage) + uses)
  } else if stage == 1 {
    2_190 + 1_100 * uses
  } else {
    12_090 * match uses {
      0 => 1
      1 => 2
      2 => 4
      else => 8
    }
  }

  ten_thousandths * 100_000_000_000
}

// Splits t or -t into n times the logarithm of 10, and a remainder from 0 to that logarithm. It
// returns n, and leaves the remainder as the value.
fn remove_decades(edit r: Registers, base: Base, is_negative: Bool) -> Int {
  require r.exponent <= 2
  proved require r.has_value() and r.has_room_for(budget.remove_decades)

  spec logarithm_of_ten = 10 * value(if base is :e { constants.ln_10.fraction } else { tenth })

  claim is_decimal(r.a) and value(r.a) <= logarithm_of_ten and r.exponent == 0
  claim -1000 <= result <= 999 and r.has_counted(old r, budget.remove_decades)

  // The remainder gets shifted left, so B has to be a tenth of the logarithm.
  r.align(max(r.exponent + 1, 1))
  r.b = match base {
    :e => constants.ln_10.fraction
    :ten => tenth
  }

  var decades = 0
  for done in 0..r.exponent {
    invariant r.can_divide() and r.has_counted(old r, budget.division_stage * done)
    invariant 0 <= decades < word.times_ten_to(1, done)

    decades = decades * 10 + Int(r.division_stage())
    r.a = word.shift_left(r.a, 1)
  }

  r.exponent = 0
  if not is_negative { return decades }
  r.a = r.difference(word.shift_left(r.b, 1), r.a)
  -decades - 1
}
