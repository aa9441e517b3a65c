// Tangents. Stage j turns the vector (B, A) by atan(10^-j), which takes a shift and two additions.
// That lengthens the vector too, but only its slope matters.

import ./angle { AngleUnit }
import ./constants
import ./number { Number }
import ./outcome { Flag }
import ./pseudo
import ./registers { Factor, Registers, tenth }
import ./word

// An angle that's too small for this stage is under 10^-7, and equals its tangent to 14 digits.
const finest_stage = 7

// Treating the rest as a straight line is off by 10^-3·last, and the answer is about 10^-first.
fn last_stage(first: Int) -> Int { 5 + first / 3 }

fn arctangent_entry(stage: Int) -> word.Word { constants.arctangents[stage - 1] }

pub fn tan(edit r: Registers, x: Number, unit: AngleUnit) -> Number fails Flag {
  fold = angle.reduce(edit r, x, unit)
  if r.a == 0 {
    if fold.is_reciprocal { fail Flag.domain }
    return Number.zero()
  }

  turn_from_axis(edit r)
  rise = Factor.normalized(r.a, r.exponent)
  run = Factor.normalized(r.b, 0)
  if fold.is_reciprocal { r.load_ratio(run, rise) } else { r.load_ratio(rise, run) }
  r.rounded(x.is_negative != fold.is_negated)
}

// Takes an angle that's above 0 and less than a radian, and leaves its tangent as the value over B.
fn turn_from_axis(edit r: Registers) {
  r.normalize()
  first = -r.exponent
  if first > finest_stage {
    r.a = word.shift_right(r.a, 1)
    r.b = tenth
    return
  }

  last = last_stage(first)
  pseudo.decompose(edit r, first, last, arctangent_entry)

  // The vector starts with a length of 0.1, since at 1 a slope of just over 10^-j wouldn't fit.
  r.a = word.shift_right(r.a, 1)
  r.b = tenth
  for stage in reverse first..=last {
    r.a = word.shift_right(r.a, 1)
    for _ in 0..word.digit(r.q, 0) {
      (r.a, r.b) = (r.sum(r.a, r.b), r.difference(r.b, word.shift_right(r.a, 2 * stage)))
    }

    r.q = word.shift_right(r.q, 1)
  }
}
