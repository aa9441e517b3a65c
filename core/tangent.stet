// Tangents and arctangents. Stage j turns the vector (B, A) by atan(10^-j), which takes a shift and
// two additions. That lengthens the vector too, but only its slope matters.

must not panic

part proofs/tangent

import ./angle { AngleUnit }
import ./budget
import ./constants
import ./number { Number }
import ./outcome { Flag, Steps }
import ./pseudo
import ./registers { Factor, Registers, tenth }
import ./plain { is_decimal }
import ./word { value }

// An angle that's too small for this stage is under 10^-7, and equals its tangent to 14 digits.
const finest_stage = 7

// Treating the rest as a straight line is off by 10^-3·last, and the answer is about 10^-first.
fn last_stage(first: Int) -> Int { 5 + first / 3 }

// Replaces a reduced angle with its tangent, or with the reciprocal of that.
pub fn load_tangent(edit r: Registers, is_reciprocal: Bool) {
  proved require is_decimal(r.a) and r.a != 0 and -120 <= r.exponent and r.is_below_one()
  proved require r.steps == Steps {}

  claim is_decimal(r.a)
    and r.a != 0
    and -150 <= r.exponent <= 150
    and r.has_counted(old r, budget.load_tangent)

  turn_from_axis(edit r)
  rise = Factor.normalized(r.a, r.exponent)
  run = Factor.normalized(r.b, 0)
  if is_reciprocal { r.load_ratio(run, rise) } else { r.load_ratio(rise, run) }
}

// Takes an angle that's above 0 and less than a radian, and leaves its tangent as the value over B.
fn turn_from_axis(edit r: Registers) {
  require r.a != 0
  proved require is_decimal(r.a) and -120 <= r.exponent and r.is_below_one()
  proved require r.has_room_for(budget.turn_from_axis) and pseudo.uses_are_at_most(r, 0)

  claim is_decimal(r.a) and r.a != 0 and is_decimal(r.b) and r.b != 0
  claim -135 <= r.exponent < 0 and r.has_counted(old r, budget.turn_from_axis)

  r.normalize()
  first = -r.exponent
  if first > finest_stage {
    r.a = word.shift_right(r.a, 1)
    r.b = tenth
    return
  }

  last = last_stage(first)
  pseudo.decompose(edit r, :arctangent, first, last)
  rotate(edit r, first, last)
}

// Turns a vector from the angle that remains in A, by the rotations that Q counts. The first stage
// may count ten, since its entry is just under 1.
inline fn rotate(edit r: Registers, first: Int, last: Int) {
  proved require 1 <= first <= last <= finest_stage and last - first < 5
  proved require is_decimal(r.a) and r.has_room_for(budget.rotate)
  proved require plain.digit(r.q, last - first) >= 1
  proved require every stage in first..last + 1 { plain.digit(r.q, last - stage) <= 10 }

  claim is_decimal(r.a) and r.a != 0 and is_decimal(r.b) and r.b != 0
  claim r.has_counted(old r, budget.rotate)

  // The vector starts with a length of 0.1, since at 1 a slope of just over 10^-j wouldn't fit.
  r.a = word.shift_right(r.a, 1)
  r.b = tenth
  for stage in reverse first..last + 1 {
    invariant is_in_bounds(r, stage) and if stage == first { r.a != 0 }
    invariant r.q == plain.shift_right(old r.q, last + 1 - stage)
    invariant r.has_counted(old r, budget.rotation_stage * (last + 1 - stage))

    prove plain.digit(r.q, 0) == plain.digit(old r.q, last - stage) by bits
    prove plain.shift_right(r.q, 1) == plain.shift_right(old r.q, last + 1 - stage) by bits
    rotation_stage(edit r, stage)
    r.q = word.shift_right(r.q, 1)
  }
}

// Shifts A right, and turns the vector as often as Q's last digit says.
inline fn rotation_stage(edit r: Registers, stage: Int) {
  proved require 1 <= stage <= finest_stage
    and plain.digit(r.q, 0) <= 10
    and r.has_room_for(budget.rotation_stage)
  proved require is_in_bounds(r, stage + 1)

  claim is_in_bounds(r, stage) and r.has_counted(old r, budget.rotation_stage)
  claim if plain.digit(r.q, 0) >= 1 { r.a != 0 }

  r.a = word.shift_right(r.a, 1)
  for uses in 0..word.digit(r.q, 0) {
    invariant is_decimal(r.a) and is_decimal(r.b) and r.has_counted(old r, 2 * uses)

    // A starts under 0.12, and each rotation adds B, which is at most 0.1.
    invariant min(uses, 1) <= value(r.a) <= 120_000_000_000_000 + uses * value(tenth)
    invariant least_run(stage, uses) <= value(r.b) <= value(tenth)

    proof run_stays_positive(r.a, r.b, stage, uses)
    (r.a, r.b) = (r.sum(r.a, r.b), r.difference(r.b, word.shift_right(r.a, 2 * stage)))
  }
}

pub fn atan(edit r: Registers, x: Number, unit: AngleUnit) -> Number fails Flag {
  proved require r.steps == Steps {}

  claim r.has_counted(old r, budget.atan)

  if x.is_zero() { return Number.zero() }
  load_arctangent(edit r, Factor.of(x))
  angle.convert_radians_to(edit r, unit)
  r.rounded(x.is_negative)
}

// Loads the angle that has this slope, in radians.
pub fn load_arctangent(edit r: Registers, slope: Factor) {
  proved require slope.is_normal() and -129 <= slope.exponent <= 130
  proved require r.has_room_for(budget.load_arctangent) and pseudo.uses_are_at_most(r, 0)

  claim is_acute(r) and r.has_counted(old r, budget.load_arctangent)

  if slope.exponent <= 0 {
    (r.a, r.b) = (slope.fraction, tenth)
    turn_to_axis(edit r, 1 - slope.exponent)
  } else {
    // From 1 up, find the smaller angle of the vector (slope, 1), and take that from a quarter
    // turn. B starts under 0.1, since it grows as the vector turns.
    (r.a, r.b) = (tenth, word.shift_right(slope.fraction, 1))
    turn_to_axis(edit r, slope.exponent)
    r.align(0)
    r.a = r.difference(constants.half_pi, r.a)
  }
}

// Loads the angle whose tangent is A / B × 10^-first.
fn turn_to_axis(edit r: Registers, first: Int) {
  require first >= 1
  proved require first <= 130
    and r.has_room_for(budget.turn_to_axis)
    and pseudo.uses_are_at_most(r, 0)
  proved require is_decimal(r.a) and is_decimal(r.b) and value(r.a) <= 10 * value(r.b)
  proved require tenth <= r.a < registers.one and tenth / 16 <= r.b <= tenth

  claim is_decimal(r.a) and -131 <= r.exponent < 0 and r.has_counted(old r, budget.turn_to_axis)

  if first > finest_stage {
    r.load_ratio(Factor.normalized(r.a, -first), Factor.normalized(r.b, 0))
    return
  }

  // At a power of ten, A is ten times B. B still grows at once, if only by a unit at stage 7.
  prove plain.shift_right(r.a, 2 * first) > 0 by bits
  pseudo.invert(edit r, :arctangent, first, last_stage(first))
}

// Whether the value is an angle from 0 to π/2.
pub spec fn is_acute(r: Registers) -> Bool {
  is_decimal(r.a) and (-131 <= r.exponent < 0 or r.exponent == 0 and r.a <= constants.half_pi)
}

// Whether the vector is within its limits, once a stage is done.
spec fn is_in_bounds(r: Registers, stage: Int) -> Bool {
  is_decimal(r.a)
    and value(r.a) <= 12 * value(tenth)
    and is_decimal(r.b)
    and least_run(stage, 10) <= value(r.b) <= value(tenth)
}

// The least that B can be, once a stage has turned the vector so many times. It starts at 0.1. Each
// fine rotation takes under 0.0002 from it, and each of stage 1's takes a hundredth of A, which is
// at most 0.52 for the first five and 1.02 for the rest.
spec fn least_run(stage: Int, uses: Int) -> Int {
  lost = if stage >= 2 {
    2 * (10 * (finest_stage - stage) + uses)
  } else {
    120 + 52 * uses + 50 * max(uses - 5, 0)
  }

  (1_000 - lost) * 100_000_000_000
}
