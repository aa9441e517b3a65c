// A lemma that compares two arcsines.

part of arcsine

// What the real code gives, starting from clear registers. Only proofs call this.
pub fn outcome_of(x: Number, unit: AngleUnit) -> Outcome {
  claim never panics
  claim terminates

  var r = Registers {}
  answer = asin(edit r, x, unit) catch flag { return outcome.of_flag(flag) }
  Outcome { value: answer, flag: none, steps: Steps {} }
}

pub proof fn sign_comes_last(x: Number, z: Number, unit: AngleUnit) {
  require x.is_opposite_of(z)

  claim outcome_of(x, unit).is_opposite_of(outcome_of(z, unit))

  prove x.size() == z.size()
}
