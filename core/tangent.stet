// Tangents and arctangents. Stage j turns the vector (B, A) by atan(10^-j), which takes a shift and
// two additions. That lengthens the vector too, but only its slope matters.

import ./angle { AngleUnit }
import ./constants
import ./number { Number }
import ./outcome { Flag }
import ./pseudo
import ./registers { Factor, Registers, tenth }
import ./word

// An angle that's too small for this stage is under 10^-7, and equals its tangent to 14 digits.
const finest_stage = 7

// Treating the rest as a straight line is off by 10^-3·last, and the answer is about 10^-first.
fn last_stage(first: Int) -> Int { 5 + first / 3 }

fn arctangent_entry(stage: Int) -> word.Word { constants.arctangents[stage - 1] }

pub fn tan(edit r: Registers, x: Number, unit: AngleUnit) -> Number fails Flag {
  claim (fails :domain) == (unit is :degrees and angle.is_odd_quarter_turn(x))

  fold = angle.reduce(edit r, x, unit)
  if r.a == 0 and not fold.is_reciprocal { return Number.zero() }
  turn_from_axis(edit r)
  rise = Factor.normalized(r.a, r.exponent)
  run = Factor.normalized(r.b, 0)
  if fold.is_reciprocal { r.load_ratio(run, rise) } else { r.load_ratio(rise, run) }
  r.rounded(x.is_negative != fold.is_negated)
}

// Takes an angle that's above 0 and less than a radian, and leaves its tangent as the value over B.
fn turn_from_axis(edit r: Registers) {
  require r.a != 0

  r.normalize()
  first = -r.exponent
  if first > finest_stage {
    r.a = word.shift_right(r.a, 1)
    r.b = tenth
    return
  }

  last = last_stage(first)
  pseudo.decompose(edit r, first, last, arctangent_entry)

  // The vector starts with a length of 0.1, since at 1 a slope of just over 10^-j wouldn't fit.
  r.a = word.shift_right(r.a, 1)
  r.b = tenth
  for stage in reverse first..=last {
    r.a = word.shift_right(r.a, 1)
    for _ in 0..word.digit(r.q, 0) {
      (r.a, r.b) = (r.sum(r.a, r.b), r.difference(r.b, word.shift_right(r.a, 2 * stage)))
    }

    r.q = word.shift_right(r.q, 1)
  }
}

pub fn atan(edit r: Registers, x: Number, unit: AngleUnit) -> Number fails Flag {
  if x.is_zero() { return Number.zero() }
  if x.exponent < 0 {
    (r.a, r.b) = (Factor.of(x).fraction, tenth)
    turn_to_axis(edit r, -x.exponent)
  } else {
    // From 1 up, find the smaller angle of the vector (x, 1), and take that from a quarter turn.
    // B starts under 0.1, since it grows as the vector turns.
    (r.a, r.b) = (tenth, word.shift_right(Factor.of(x).fraction, 1))
    turn_to_axis(edit r, x.exponent + 1)
    r.align(0)
    r.a = r.difference(constants.half_pi, r.a)
  }

  if unit is :degrees { r.multiply(constants.degrees_per_radian) }
  r.rounded(x.is_negative)
}

// Loads the angle whose tangent is A / B × 10^-first.
fn turn_to_axis(edit r: Registers, first: Int) {
  require first >= 1

  if first > finest_stage {
    r.load_ratio(Factor.normalized(r.a, -first), Factor.normalized(r.b, 0))
    return
  }

  pseudo.invert(
    edit r,
    first,
    last_stage(first),
    arctangent_entry,
    (a, _, stage) => word.shift_right(a, 2 * stage),
  )
}
