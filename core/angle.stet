// What the keys for angles share: the units, the ratios, and what it means to reduce an angle.
//
// A reduced angle is a small one with the same sine, cosine and tangent as the original, apart from
// what its Fold says. degrees.stet and radians.stet find it.

must not panic

import ./budget
import ./constants
import ./registers { Registers, guard_digits }
import ./plain { is_decimal }

pub type AngleUnit = degrees | radians | grads

pub type Wave = sine | cosine
pub type Ratio = wave(Wave) | tangent

// The steps that took an angle to the reduced one, in the order that they were taken.
pub data Fold {
  // An odd number of half turns were removed. A tangent can't tell, so it's never set for one.
  is_half_turned: Bool = false,

  // The angle was taken from a half turn.
  is_mirrored: Bool = false,

  // The angle was taken from a quarter turn, which swaps its sine and cosine, and inverts its
  // tangent.
  is_swapped: Bool = false,
}

// Whether a ratio of the angle and that of the reduced angle have opposite signs.
pub inline fn Fold.negates(self, ratio: Ratio) -> Bool {
  match ratio {
    :wave(:sine) => @is_half_turned
    :wave(:cosine) => @is_half_turned != @is_mirrored
    :tangent => @is_mirrored
  }
}

// Whether a ratio of the angle is the reduced angle's cosine or cotangent, apart from its sign. If
// not, it's the sine or the tangent.
pub inline fn Fold.needs_cofunction(self, ratio: Ratio) -> Bool {
  (ratio is :wave(:cosine)) != @is_swapped
}

// Turns an angle in radians into the caller's unit.
pub inline fn convert_radians_to(edit r: Registers, unit: AngleUnit) {
  proved require r.has_value() and r.has_room_for(budget.multiply)

  match unit {
    :degrees => r.multiply(constants.degrees_per_radian)
    :radians => {}
    :grads => r.multiply(constants.grads_per_radian)
  }
}

// Whether the value is 0, or else an angle that's less than a radian. A 0 keeps the exponent that
// it was reduced with.
pub spec fn is_reduced(r: Registers) -> Bool {
  is_decimal(r.a) and -120 <= r.exponent <= guard_digits and (r.a == 0 or r.is_below_one())
}
