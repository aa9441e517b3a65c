// Lemmas about how two sines, cosines or tangents compare.

part of trigonometry

// What a key gives, starting from clear registers. Only proofs call this, since a claim can't
// make a call that edits its argument.
pub fn outcome_of(ratio: Ratio, x: Number, unit: AngleUnit) -> Outcome {
  claim never panics
  claim terminates

  var r = Registers {}
  answer = match ratio {
    :wave(wave) => sin_or_cos(edit r, wave, x, unit)
    :tangent => tan(edit r, x, unit)
  } catch flag {
    value: Number? = if flag is :underflow { Number.zero() } else { none }
    return Outcome { value, flag, steps: Steps {} }
  }

  Outcome { value: answer, flag: none, steps: Steps {} }
}

pub proof fn sign_comes_last(x: Number, z: Number, unit: AngleUnit) {
  require x.is_opposite_of(z)

  claim outcome_of(:wave(:sine), x, unit).is_opposite_of(outcome_of(:wave(:sine), z, unit))
  claim outcome_of(:wave(:cosine), x, unit).is_same_as(outcome_of(:wave(:cosine), z, unit))

  number.opposites_have_one_size(x, z)
}

pub proof fn fold_decides(x: Number, x_unit: AngleUnit, z: Number, z_unit: AngleUnit) {
  require x_unit is not :radians and z_unit is not :radians
  require geometry.are_whole_turns_apart(geometry.in_ticks(x, x_unit), geometry.in_ticks(z, z_unit))

  claim outcome_of(:tangent, x, x_unit).is_same_as(outcome_of(:tangent, z, z_unit))

  degrees.folds_alike(x, x_unit, z, z_unit)
}

pub proof fn elevation_decides(
  first: Wave,
  x: Number,
  x_unit: AngleUnit,
  second: Wave,
  z: Number,
  z_unit: AngleUnit,
) {
  require x_unit is not :radians and z_unit is not :radians

  spec a = geometry.elevation(geometry.as_sine(first, geometry.in_ticks(x, x_unit)))
  spec b = geometry.elevation(geometry.as_sine(second, geometry.in_ticks(z, z_unit)))
  spec (of_x, of_z) = (outcome_of(:wave(first), x, x_unit), outcome_of(:wave(second), z, z_unit))

  claim if a == b { of_x.is_same_as(of_z) }
  claim if a == -b { of_x.is_opposite_of(of_z) }

  geometry.folds_to_elevation(first, geometry.size_in_ticks(x, x_unit))
  geometry.folds_to_elevation(second, geometry.size_in_ticks(z, z_unit))
  geometry.elevation_of_size(first, x, x_unit)
  geometry.elevation_of_size(second, z, z_unit)
  if a == 0 and b == 0 {
    // Both answers are 0, which has no sign, so their folds needn't agree.
    zero_elevation_is_exact(first, x, x_unit)
    zero_elevation_is_exact(second, z, z_unit)
  } else if a.abs() == b.abs() {
    reduced_angle_decides(first, x, x_unit, second, z, z_unit)
  }
}

// Two waves that come to the same wave of the same reduced angle can only differ in their signs.
proof fn reduced_angle_decides(
  first: Wave,
  x: Number,
  x_unit: AngleUnit,
  second: Wave,
  z: Number,
  z_unit: AngleUnit,
) {
  spec (x_size, z_size) =
    (geometry.size_in_ticks(x.size(), x_unit), geometry.size_in_ticks(z.size(), z_unit))
  spec (x_fold, z_fold) =
    (geometry.fold_for(:wave(first), x_size), geometry.fold_for(:wave(second), z_size))

  require x_unit is not :radians and z_unit is not :radians
  require geometry.folded(x_size) == geometry.folded(z_size)
  require x_fold.needs_cofunction(:wave(first)) == z_fold.needs_cofunction(:wave(second))

  spec (of_x, of_z) = (outcome_of(:wave(first), x, x_unit), outcome_of(:wave(second), z, z_unit))

  claim if gets_minus_sign(first, x, x_fold) == gets_minus_sign(second, z, z_fold) {
    of_x.is_same_as(of_z)
  } else {
    of_x.is_opposite_of(of_z)
  } by {
    cases x_fold.needs_cofunction(:wave(first))
    cases geometry.folded(x_size) == 0
  }
}

spec fn gets_minus_sign(wave: Wave, x: Number, fold: Fold) -> Bool {
  fold.is_half_turned != if wave is :sine { x.is_negative } else { fold.is_mirrored }
}

pub proof fn zero_elevation_is_exact(wave: Wave, x: Number, unit: AngleUnit) {
  require unit is not :radians
  require geometry.elevation(geometry.as_sine(wave, geometry.in_ticks(x, unit))) == 0

  spec shown = outcome_of(:wave(wave), x, unit)

  claim shown.value == Number.zero() and shown.flag is none

  geometry.folds_to_elevation(wave, geometry.size_in_ticks(x, unit))
  geometry.elevation_of_size(wave, x, unit)
}
