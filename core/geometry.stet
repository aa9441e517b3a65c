// The terms that claims use for angles. No key runs any of this.

part proofs/geometry

import ./angle { AngleUnit, Fold, Ratio, Wave }
import ./number { Number, whole_in_units }

// Whether x is 90, 270, 450 degrees and so on, or 100, 300, 500 grads, with either sign.
pub spec fn is_odd_quarter_turn(x: Number, unit: AngleUnit) -> Bool {
  x.exponent >= 0 and match unit {
    :degrees => x.billionths() % 180_000_000_000 == 90_000_000_000
    :radians => false
    :grads => x.billionths() % 200_000_000_000 == 100_000_000_000
  }
}

// Claims measure angles in ticks. A tick is 10^-109 degrees, a tenth of a Number's unit, so that
// every angle in degrees or in grads is a whole number of them.
pub spec fn degrees(n: Int) -> Int { 10 * whole_in_units(n) }

// These two are for degrees and grads, and mean nothing in radians.
pub spec fn size_in_ticks(x: Number, unit: AngleUnit) -> Int {
  if unit is :grads { 9 * x.size_in_units() } else { 10 * x.size_in_units() }
}

pub spec fn in_ticks(x: Number, unit: AngleUnit) -> Int {
  if unit is :grads { 9 * x.in_units() } else { 10 * x.in_units() }
}

// A right angle is 90 degrees, and 100 grads.
claim Number.from_parts(false, 0x90_0000_0000, 1) is some(x)
  and in_ticks(x, :degrees) == degrees(90)

claim Number.from_parts(false, 0x10_0000_0000, 2) is some(x) and in_ticks(x, :grads) == degrees(90)

pub spec fn are_whole_turns_apart(a: Int, b: Int) -> Bool {
  opaque

  (b - a) % degrees(360) == 0
}

// If that definition were too narrow, the rule about full turns would be true but useless. So here
// are two pairs that it has to accept: -0.5 and 359.5 degrees, and -0.5 and 399.5 grads.
claim Number.from_parts(true, 0x50_0000_0000, -1) is some(x)
  and Number.from_parts(false, 0x35_9500_0000, 2) is some(z)
  and Number.from_parts(false, 0x39_9500_0000, 2) is some(w)
  and are_whole_turns_apart(in_ticks(x, :degrees), in_ticks(z, :degrees))
  and are_whole_turns_apart(in_ticks(x, :grads), in_ticks(w, :grads))

// The angle whose sine is this wave of another.
pub spec fn as_sine(wave: Wave, angle: Int) -> Int {
  if wave is :sine { angle } else { degrees(90) - angle }
}

// Whether one angle is the other, or 180 degrees less the other, apart from full turns.
pub spec fn have_same_sine(a: Int, b: Int) -> Bool {
  opaque

  (a - b) % degrees(360) == 0 or (a + b - degrees(180)) % degrees(360) == 0
}

// The angle from -90 to 90 degrees that has the same sine.
pub spec fn elevation(angle: Int) -> Int {
  opaque

  past_lowest = (angle + degrees(90)).floor_mod(degrees(360))
  min(past_lowest, degrees(360) - past_lowest) - degrees(90)
}

// How far an angle that isn't negative is from the nearest multiple of 180 degrees.
spec fn from_horizontal(size: Int) -> Int {
  min(size % degrees(180), degrees(180) - size % degrees(180))
}

// How far it is from the nearest axis.
pub spec fn folded(size: Int) -> Int {
  opaque

  min(from_horizontal(size), degrees(90) - from_horizontal(size))
}

// The steps that take it there.
pub spec fn fold_for(ratio: Ratio, size: Int) -> Fold {
  opaque

  Fold {
    is_half_turned: ratio is not :tangent and size % degrees(360) >= degrees(180),
    is_mirrored: size % degrees(180) > degrees(90),
    is_swapped: from_horizontal(size) > degrees(45)
      or from_horizontal(size) == degrees(45) and ratio is :wave(:cosine),
  }
}
