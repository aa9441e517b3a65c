// Reduces an angle to a small one with the same tangent, apart from a sign and a reciprocal.

import ./constants
import ./number { Number, max_exponent, precision }
import ./outcome { Flag }
import ./registers { Registers }
import ./word { Word, times_ten_to }

pub type AngleUnit = degrees | radians

// How to get the tangent of an angle's size from the tangent of the reduced angle.
pub data Fold { is_negated: Bool = false, is_reciprocal: Bool = false }

// These are in billionths of a degree. An angle of a degree or more is a whole number of those.
const half_turn: Word = 0x180_000_000_000
const quarter_turn: Word = 0x90_000_000_000
const eighth_turn: Word = 0x45_000_000_000

// Every power of ten from this one up leaves the same remainder when it's divided by `half_turn`.
const settled_exponent = 11

// Radians are reduced to a fraction of a half turn, with this many digits in A and as many again in
// C. No ten-digit angle is within 10^-13 of a multiple of a quarter turn, so at least fifteen of
// those digits are significant.
const part_size = 14
const nines: Word = 0x99_9999_9999_9999
const half: Word = 0x50_0000_0000_0000
const just_under_half: Word = 0x49_9999_9999_9999
const quarter: Word = 0x25_0000_0000_0000

// Loads the reduced angle, which is in radians and less than 1. It fails where there's no tangent.
pub fn reduce(edit r: Registers, x: Number, unit: AngleUnit) -> Fold fails Flag {
  claim fails == (unit is :degrees and is_odd_quarter_turn(x))
  claim if fails { fails :domain }

  if x.exponent < 0 {
    r.load(x)
    if unit is :degrees { r.multiply(constants.radians_per_degree) }
    return Fold {}
  }

  match unit {
    :degrees => {
      remove_half_turns(edit r, x)
      proof word.values_compare_alike(r.a, quarter_turn)
      if r.a == quarter_turn { fail Flag.domain }
      fold = fold_degrees(edit r)
      r.multiply(constants.radians_per_degree)
      fold
    }
    :radians => {
      divide_by_pi(edit r, x)
      fold = fold_fraction(edit r)
      r.multiply(constants.pi)
      fold
    }
  }
}

// Leaves |x| modulo 180 in A, exactly, in billionths of a degree.
fn remove_half_turns(edit r: Registers, x: Number) {
  require x.exponent >= 0

  claim word.is_decimal(r.a) and word.value(r.a) == x.billionths() % 180_000_000_000

  r.a = x.digits
  r.b = half_turn
  for shifts in 0..min(x.exponent, settled_exponent) {
    invariant r.b == half_turn and r.a < half_turn and word.is_decimal(r.a)
    invariant (times_ten_to(word.value(x.digits), shifts) - word.value(r.a)) % 180_000_000_000 == 0

    r.a = word.shift_left(r.a, 1)
    _ = r.division_stage()
  }

  proof word.values_compare_alike(r.a, half_turn)
  proof remainder_settles(word.value(x.digits), max(x.exponent, settled_exponent))
}

// Takes billionths of a degree in A, and folds them into 0 to 45 degrees. This is exact too.
fn fold_degrees(edit r: Registers) -> Fold {
  is_negated = r.a > quarter_turn
  if is_negated { r.a = r.difference(half_turn, r.a) }
  is_reciprocal = r.a > eighth_turn
  if is_reciprocal { r.a = r.difference(quarter_turn, r.a) }
  r.exponent = word.width - precision
  Fold { is_negated, is_reciprocal }
}

// Leaves the fractional part of |x| / π in A and C. Each digit of x is multiplied by just the
// digits of 1/π that land after the point, as Payne and Hanek do in binary.
fn divide_by_pi(edit r: Registers, x: Number) {
  require x.exponent >= 0

  (r.a, r.c) = (0, 0)
  for place in 0..precision {
    power = x.exponent - (precision - 1) + place
    r.b = places_of_reciprocal_pi(power)
    r.q = places_of_reciprocal_pi(power + part_size)
    for _ in 0..word.digit(x.digits, place) {
      r.a = r.sum(r.a, r.b)
      r.c = r.sum(r.c, r.q)
    }
  }

  // The two spare digits of each register have collected its carries.
  r.a = word.low_digits(r.sum(r.a, word.shift_right(r.c, part_size)), part_size)
  r.c = word.low_digits(r.c, part_size)
}

// The first `part_size` decimal places of 10^power / π.
fn places_of_reciprocal_pi(power: Int) -> Word {
  require -word.width <= power <= max_exponent + part_size

  at = (power + word.width) / word.width
  skipped = (power + word.width) % word.width
  var digits = word.drop_leading(constants.reciprocal_pi[at], skipped)
  if skipped + part_size > word.width {
    digits |= word.shift_right(constants.reciprocal_pi[at + 1], word.width - skipped)
  }

  word.shift_right(digits, word.width - part_size)
}

// Takes a fraction of a half turn in A and C, and folds it into 0 to 1/4. Subtracting from 0.99…9
// and 0.49…9, in place of 1 and 1/2, saves a borrow between the registers.
fn fold_fraction(edit r: Registers) -> Fold {
  is_negated = r.a >= half
  if is_negated {
    (r.a, r.c) = (r.difference(nines, r.a), r.difference(nines, r.c))
  }

  is_reciprocal = r.a >= quarter
  if is_reciprocal {
    (r.a, r.c) = (r.difference(just_under_half, r.a), r.difference(nines, r.c))
  }

  // Close to a multiple of a quarter turn, A starts with zeros, and C's digits move up into it.
  moved = min(word.leading_zeros(r.a), part_size)
  r.a = word.shift_left(r.a, moved) | word.shift_right(r.c, part_size - moved)
  r.exponent = 1 - moved
  Fold { is_negated, is_reciprocal }
}

// Whether x is 90, 270, 450 and so on, with either sign.
pub spec fn is_odd_quarter_turn(x: Number) -> Bool {
  x.exponent >= 0 and x.billionths() % 180_000_000_000 == 90_000_000_000
}

proof fn remainder_settles(n: Int, power: Int) {
  require power >= settled_exponent
  claim (times_ten_to(n, power) - times_ten_to(n, settled_exponent)) % 180_000_000_000 == 0
  decreases power

  if power > settled_exponent { remainder_settles(n, power - 1) }
}
