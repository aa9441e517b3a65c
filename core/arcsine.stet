// Arcsines and arccosines. x is one side of a right triangle whose hypotenuse is 1, and the angle
// is the arctangent of the two sides' ratio.

must not panic

import ./angle { AngleUnit, Wave }
import ./constants
import ./number { Number, unit_digits }
import ./outcome { Flag, Steps }
import ./registers { Factor, Registers, one }
import ./plain { is_decimal }
import ./pseudo
import ./tangent
import ./word { value }

pub fn asin(edit r: Registers, x: Number, unit: AngleUnit) -> Number fails Flag {
  proved require r.steps == Steps {}

  claim r.has_counted(old r, 1047)

  if is_beyond_one(x) { fail Flag.domain }
  load_acute_angle(edit r, :sine, x.size())
  if unit is :degrees { r.multiply(constants.degrees_per_radian) }
  r.rounded(x.is_negative)
}

pub fn acos(edit r: Registers, x: Number, unit: AngleUnit) -> Number fails Flag {
  proved require r.steps == Steps {}

  claim r.has_counted(old r, 1047)

  if is_beyond_one(x) { fail Flag.domain }
  load_acute_angle(edit r, :cosine, x.size())
  if x.is_negative {
    r.align(0)
    r.a = r.difference(word.shift_left(constants.pi.fraction, 1), r.a)
  }

  if unit is :degrees { r.multiply(constants.degrees_per_radian) }
  r.rounded(false)
}

fn is_beyond_one(x: Number) -> Bool {
  claim result == x.is_more_than_one_in_size() by { number.compares_with_one(x) }

  x.exponent > 0 or x.exponent == 0 and x.digits > unit_digits
}

// Loads the angle from 0 to π/2 whose sine or cosine is x, which is from 0 to 1.
fn load_acute_angle(edit r: Registers, wave: Wave, x: Number) {
  proved require x.exponent <= 0 and r.steps == Steps {}

  claim tangent.is_acute(r) and r.has_counted(old r, 901)

  // At 0 and at 1, one of the sides is 0, and the angle is on an axis.
  if x.exponent == 0 {
    r.a = if x.is_zero() == (wave is :sine) { 0 } else { constants.half_pi }
    r.exponent = 0
    return
  }

  load_other_side(edit r, x)
  other = Factor { fraction: r.a, exponent: r.exponent }
  match wave {
    :sine => r.load_ratio(Factor.of(x), other)
    :cosine => r.load_ratio(other, Factor.of(x))
  }

  tangent.load_arctangent(edit r, Factor.normalized(r.a, r.exponent))
}

// Loads √((1 - x)(1 + x)). Near 1, 1 - x is exact, where 1 - x² would have lost most of its digits.
fn load_other_side(edit r: Registers, x: Number) {
  proved require x.exponent < 0 and r.has_room_for(435)

  claim is_decimal(r.a) and registers.tenth <= r.a < one and -15 <= r.exponent <= 1
  claim r.has_counted(old r, 435)

  r.load(x)
  r.align(0)
  (r.a, r.b) = (r.difference(one, r.a), r.sum(one, r.a))
  r.multiply(Factor.normalized(r.b, 0))
  r.square_root()
}
