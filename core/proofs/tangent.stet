// A lemma that keeps a turning vector within its limits.

part of tangent

proof fn run_stays_positive(a: word.Word, b: word.Word, stage: Int, uses: Int) {
  require 1 <= stage <= finest_stage and 0 <= uses < 10
  require is_decimal(a) and 10 * value(a) <= (12 + 10 * uses) * value(tenth)
  require is_decimal(b) and least_run(stage, uses) <= value(b)

  spec taken = plain.shift_right(a, 2 * stage)

  claim taken < b and 0 < least_run(stage, uses + 1) <= value(b) - value(taken)

  word.shift_right_divides(a, 2 * stage)
  prove is_decimal(taken) by bits
  if stage >= 2 { word.quotient_shrinks(value(a), 4, 2 * stage) }

  word.values_compare_alike(taken, b)
}
