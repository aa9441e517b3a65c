// Lemmas about tangents.

part of tangent

// What the real code gives, starting from clear registers. Only proofs call this.
pub fn outcome_of(x: Number, unit: AngleUnit) -> Outcome {
  claim never panics
  claim terminates

  var r = Registers {}
  answer = tan(edit r, x, unit) catch flag { return outcome.of_flag(flag) }
  Outcome { value: answer, flag: none, steps: Steps {} }
}

pub proof fn fold_decides(x: Number, x_unit: AngleUnit, z: Number, z_unit: AngleUnit) {
  require x_unit is not :radians and z_unit is not :radians
  require angle.are_whole_turns_apart(angle.in_ticks(x, x_unit), angle.in_ticks(z, z_unit))

  claim outcome_of(x, x_unit).is_same_as(outcome_of(z, z_unit))

  angle.folds_alike(x, x_unit, z, z_unit)
}

proof fn run_stays_positive(a: word.Word, b: word.Word, stage: Int, uses: Int) {
  require 1 <= stage <= finest_stage and 0 <= uses < 10
  require is_decimal(a) and 10 * value(a) <= (12 + 10 * uses) * value(tenth)
  require is_decimal(b) and least_run(stage, uses) <= value(b)

  spec taken = plain.shift_right(a, 2 * stage)

  claim taken < b and 0 < least_run(stage, uses + 1) <= value(b) - value(taken)

  word.shift_right_divides(a, 2 * stage)
  prove is_decimal(taken) by bits
  if stage >= 2 { word.quotient_shrinks(value(a), 4, 2 * stage) }

  word.values_compare_alike(taken, b)
}
