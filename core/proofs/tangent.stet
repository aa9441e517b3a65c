// A lemma that compares two tangents.

part of tangent

// What the real code gives, starting from clear registers. Only proofs call this.
pub fn outcome_of(x: Number, unit: AngleUnit) -> Outcome {
  claim never panics
  claim terminates

  var r = Registers {}
  answer = tan(edit r, x, unit) catch flag { return outcome.of_flag(flag) }
  Outcome { value: answer, flag: none, steps: Steps {} }
}

pub proof fn fold_decides(x: Number, x_unit: AngleUnit, z: Number, z_unit: AngleUnit) {
  require x_unit is not :radians and z_unit is not :radians
  require angle.are_whole_turns_apart(angle.in_ticks(x, x_unit), angle.in_ticks(z, z_unit))

  claim outcome_of(x, x_unit).is_same_as(outcome_of(z, z_unit))

  angle.folds_alike(x, x_unit, z, z_unit)
}
