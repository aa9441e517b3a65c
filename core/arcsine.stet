// Arcsines and arccosines. x is one side of a right triangle whose hypotenuse is 1, and the angle
// is the arctangent of the two sides' ratio.

must not panic

import ./angle { AngleUnit, Wave }
import ./budget
import ./constants
import ./number { Number, unit_digits, whole_in_units }
import ./outcome { Flag, Steps }
import ./registers { Factor, Registers, one, tenth }
import ./plain { is_decimal }
import ./tangent
import ./word

// The table's π, with its point where a register has it.
const pi = word.shift_left(constants.pi.fraction, 1)

pub fn asin(edit r: Registers, x: Number, unit: AngleUnit) -> Number fails Flag {
  proved require r.steps == Steps {}

  claim r.has_counted(old r, budget.asin)
  claim (fails :domain) == x.is_more_than_one_in_size() and not fails :overflow
  claim if succeeds { is_within_quarter_turn(result, unit) }

  if is_beyond_one(x) { fail Flag.domain }
  load_acute_angle(edit r, :sine, x.size())
  rounded_angle(edit r, unit, x.is_negative)
}

pub fn acos(edit r: Registers, x: Number, unit: AngleUnit) -> Number fails Flag {
  proved require r.steps == Steps {}

  claim r.has_counted(old r, budget.acos)
  claim (fails :domain) == x.is_more_than_one_in_size() and not fails :overflow
  claim if succeeds { is_within_half_turn(result, unit) and not result.is_negative }

  if is_beyond_one(x) { fail Flag.domain }
  load_acute_angle(edit r, :cosine, x.size())
  if x.is_negative {
    r.align(0)
    r.a = r.difference(pi, r.a)
  }

  rounded_angle(edit r, unit, false)
}

// Rounds an angle from 0 to π, in the caller's unit.
fn rounded_angle(edit r: Registers, unit: AngleUnit, is_negative: Bool) -> Number fails Flag {
  proved require tangent.is_acute(r) or is_decimal(r.a) and r.exponent == 0 and r.a <= pi
  proved require r.has_room_for(budget.rounded_angle)

  claim r.has_counted(old r, budget.rounded_angle) and if fails { fails :underflow }
  claim if succeeds {
    is_within_half_turn(result, unit) and (is_negative or not result.is_negative)
  } by {
    number.compares_with(result, 1_800_000_000, 2)
    number.compares_with(result, 3_141_592_654, 0)
    number.compares_with(result, 2_000_000_000, 2)
  }

  claim if succeeds and tangent.is_acute(old r) { is_within_quarter_turn(result, unit) } by {
    number.compares_with(result, 9_000_000_000, 1)
    number.compares_with(result, 1_570_796_327, 0)
    number.compares_with(result, 1_000_000_000, 2)
  }

  proof word.values_compare_alike(r.a, pi)
  proof word.values_compare_alike(r.a, constants.half_pi)
  prove is_decimal(plain.shift_left(r.a, plain.leading_zeros(r.a))) by bits
  prove if r.a != 0 { plain.shift_left(r.a, plain.leading_zeros(r.a)) >= one } by bits
  angle.convert_radians_to(edit r, unit)
  prove if tenth <= r.a < one { plain.leading_zeros(r.a) == 1 } by bits
  proof if tenth <= r.a < one { word.shift_left_multiplies(r.a, 1) }
  r.rounded(is_negative)
}

fn is_beyond_one(x: Number) -> Bool {
  claim result == x.is_more_than_one_in_size() by { number.compares_with_one(x) }

  x.exponent > 0 or x.exponent == 0 and x.digits > unit_digits
}

// Loads the angle from 0 to π/2 whose sine or cosine is x, which is from 0 to 1.
fn load_acute_angle(edit r: Registers, wave: Wave, x: Number) {
  proved require x.exponent <= 0 and r.steps == Steps {}

  claim tangent.is_acute(r) and r.has_counted(old r, budget.load_acute_angle)

  // At 0 and at 1, one of the sides is 0, and the angle is on an axis.
  if x.exponent == 0 {
    r.a = if x.is_zero() == (wave is :sine) { 0 } else { constants.half_pi }
    r.exponent = 0
    return
  }

  load_other_side(edit r, x)
  other = Factor { fraction: r.a, exponent: r.exponent }
  match wave {
    :sine => r.load_ratio(Factor.of(x), other)
    :cosine => r.load_ratio(other, Factor.of(x))
  }

  tangent.load_arctangent(edit r, Factor.normalized(r.a, r.exponent))
}

// Loads √((1 - x)(1 + x)). Near 1, 1 - x is exact, where 1 - x² would have lost most of its digits.
fn load_other_side(edit r: Registers, x: Number) {
  proved require x.exponent < 0 and r.has_room_for(budget.load_other_side)

  claim is_decimal(r.a) and tenth <= r.a < one and -15 <= r.exponent <= 1
  claim r.has_counted(old r, budget.load_other_side)

  r.load(x)
  r.align(0)
  (r.a, r.b) = (r.difference(one, r.a), r.sum(one, r.a))
  r.multiply(Factor.normalized(r.b, 0))
  r.square_root()
}

// Whether an angle's size is at most 90 degrees, 1.570796327 radians or 100 grads.
pub spec fn is_within_quarter_turn(x: Number, unit: AngleUnit) -> Bool {
  x.size_in_units() <= match unit {
    :degrees => whole_in_units(90)
    :radians => billionths(1_570_796_327)
    :grads => whole_in_units(100)
  }
}

// Whether an angle's size is at most 180 degrees, 3.141592654 radians or 200 grads.
pub spec fn is_within_half_turn(x: Number, unit: AngleUnit) -> Bool {
  x.size_in_units() <= match unit {
    :degrees => whole_in_units(180)
    :radians => billionths(3_141_592_654)
    :grads => whole_in_units(200)
  }
}

spec fn billionths(n: Int) -> Int { whole_in_units(n) / 1_000_000_000 }
