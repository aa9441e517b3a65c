// Reduces an angle to a small one with the same tangent, apart from a sign and a reciprocal.

import ./constants
import ./number { Number, precision }
import ./registers { Registers }
import ./word { Word }

// How to get the tangent of an angle's size from the tangent of the reduced angle.
pub data Fold { is_negated: Bool = false, is_reciprocal: Bool = false }

// These are in billionths of a degree. An angle of a degree or more is a whole number of those.
const half_turn: Word = 0x180_000_000_000
const quarter_turn: Word = 0x90_000_000_000
const eighth_turn: Word = 0x45_000_000_000

// Every power of ten from this one up leaves the same remainder when it's divided by `half_turn`.
const settled_exponent = 11

// Loads the reduced angle, which is in radians and less than 1.
pub fn reduce(edit r: Registers, x: Number) -> Fold {
  var fold = Fold {}
  if x.exponent < 0 {
    r.load(x)
  } else {
    remove_half_turns(edit r, x)
    fold = fold_degrees(edit r)
  }

  r.multiply(constants.radians_per_degree)
  fold
}

// Leaves |x| modulo 180 in A, exactly, in billionths of a degree.
fn remove_half_turns(edit r: Registers, x: Number) {
  require x.exponent >= 0

  r.a = x.digits
  r.b = half_turn
  for _ in 0..min(x.exponent, settled_exponent) {
    r.a = word.shift_left(r.a, 1)
    _ = r.division_stage()
  }
}

// Takes billionths of a degree in A, and folds them into 0 to 45 degrees. This is exact too.
fn fold_degrees(edit r: Registers) -> Fold {
  is_negated = r.a > quarter_turn
  if is_negated { r.a = r.difference(half_turn, r.a) }
  is_reciprocal = r.a > eighth_turn
  if is_reciprocal { r.a = r.difference(quarter_turn, r.a) }
  r.exponent = word.width - precision
  Fold { is_negated, is_reciprocal }
}
