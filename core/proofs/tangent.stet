// A lemma that compares two tangents.

part of tangent

// What the real code gives in degrees, starting from clear registers. Only proofs call this.
pub fn outcome_of(x: Number) -> Outcome {
  claim never panics
  claim terminates

  var r = Registers {}
  answer = tan(edit r, x, :degrees) catch flag { return outcome.of_flag(flag) }
  Outcome { value: answer, flag: none, steps: Steps {} }
}

pub proof fn fold_decides(x: Number, z: Number) {
  require angle.are_whole_turns_apart(x, z)

  claim outcome_of(x).is_same_as(outcome_of(z))

  angle.folds_alike(x, z)
}
