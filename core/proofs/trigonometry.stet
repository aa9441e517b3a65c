// Lemmas about how two sines, cosines or tangents compare.

part of trigonometry

// What a key gives, starting from clear registers. Only proofs call this, since a claim can't
// make a call that edits its argument.
pub fn outcome_of(ratio: Ratio, x: Number, unit: AngleUnit) -> Outcome {
  claim never panics
  claim terminates

  var r = Registers {}
  answer = match ratio {
    :wave(wave) => sin_or_cos(edit r, wave, x, unit)
    :tangent => tan(edit r, x, unit)
  } catch flag {
    value: Number? = if flag is :underflow { Number.zero() } else { none }
    return Outcome { value, flag, steps: Steps {} }
  }

  Outcome { value: answer, flag: none, steps: Steps {} }
}

pub proof fn sign_comes_last(x: Number, z: Number, unit: AngleUnit) {
  require x.is_opposite_of(z)

  claim outcome_of(:wave(:sine), x, unit).is_opposite_of(outcome_of(:wave(:sine), z, unit))
  claim outcome_of(:wave(:cosine), x, unit).is_same_as(outcome_of(:wave(:cosine), z, unit))

  number.opposites_have_one_size(x, z)
}

pub proof fn fold_decides(x: Number, x_unit: AngleUnit, z: Number, z_unit: AngleUnit) {
  require x_unit is not :radians and z_unit is not :radians
  require geometry.are_whole_turns_apart(geometry.in_ticks(x, x_unit), geometry.in_ticks(z, z_unit))

  claim outcome_of(:tangent, x, x_unit).is_same_as(outcome_of(:tangent, z, z_unit))

  degrees.folds_alike(x, x_unit, z, z_unit)
}

pub proof fn elevation_decides(
  first: Wave,
  x: Number,
  x_unit: AngleUnit,
  second: Wave,
  z: Number,
  z_unit: AngleUnit,
) {
  require x_unit is not :radians and z_unit is not :radians

  spec a = geometry.elevation(geometry.as_sine(first, geometry.in_ticks(x, x_unit)))
  spec b = geometry.elevation(geometry.as_sine(second, geometry.in_ticks(z, z_unit)))
  spec (of_x, of_z) = (outcome_of(:wave(first), x, x_unit), outcome_of(:wave(second), z, z_unit))

  claim if a == b { of_x.is_same_as(of_z) }
  claim if a == -b { of_x.is_opposite_of(of_z) }

  geometry.folds_to_elevation(first, geometry.size_in_ticks(x, x_unit))
  geometry.folds_to_elevation(second, geometry.size_in_ticks(z, z_unit))
  geometry.elevation_of_size(first, x, x_unit)
  geometry.elevation_of_size(second, z, z_unit)
}

pub proof fn zero_is_exact(wave: Wave, x: Number, unit: AngleUnit) {
  spec as_sine = geometry.as_sine(wave, geometry.in_ticks(x, unit))

  require unit is not :radians and as_sine % geometry.degrees(180) == 0

  spec shown = outcome_of(:wave(wave), x, unit)

  claim shown.value == Number.zero() and shown.flag is none

  prove geometry.elevation(as_sine) == 0
  geometry.folds_to_elevation(wave, geometry.size_in_ticks(x, unit))
  geometry.elevation_of_size(wave, x, unit)
}
