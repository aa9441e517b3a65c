// Lemmas that keep the counts of a pseudo-division small.

part of pseudo

proof fn entries_grow(kind: Kind, stage: Int) {
  require kind.has_stage(stage) and kind.has_stage(stage - 1)
  claim value(kind.plain_entry(stage - 1)) <= value(kind.plain_entry(stage))

  word.values_compare_alike(kind.plain_entry(stage - 1), kind.plain_entry(stage))
}

proof fn growth_is_small(a: Int, b: Int, stage: Int) {
  require a >= 0 and b >= 0
  claim if stage >= 1 and a <= 10 * b { over_ten_to(a, 2 * stage) <= over_ten_to(b, stage) }

  decreases stage

  if stage > 1 { growth_is_small(a, b, stage - 1) }
}
