// Pseudo-division and pseudo-multiplication, after J. E. Meggitt (1962).
//
// Stage j works with the factor 1 + 10^-j, which takes one shift and one addition to apply. A is
// kept multiplied by 10^j, so that it loses no digits as the stages get finer.

import ./registers { Registers }
import ./word { Word }

// Ends a stage of a pseudo-division, and puts its count on the end of Q.
inline fn finish_stage(edit r: Registers, stage: Int, count: Word) {
  r.steps.uses[stage] += u8(count)
  r.q = word.shift_left(r.q, 1) | count
  r.a = word.shift_left(r.a, 1)
}

// Divides A by a B that grows after each subtraction, and then totals the table's entries for the
// factors that this used. That's a logarithm or an arctangent, depending on how B grows.
//
// A starts out scaled for the stage `first`, and at most ten times B. B has to stay at most 1.
pub inline fn invert(
  edit r: Registers,
  first: Int,
  last: Int,
  entry: fn(Int) -> Word,
  growth: fn(Word, Word, Int) -> Word,
) {
  require r.b > 0

  r.q = 0
  for stage in first..=last {
    var count: Word = 0
    while r.a >= r.b {
      decreases r.a

      grown = r.sum(r.b, growth(r.a, r.b, stage))
      r.a = r.difference(r.a, r.b)
      r.b = grown
      count += 1
    }

    finish_stage(edit r, stage, count)
  }

  // What's left is so small that the function is a straight line there.
  r.divide(word.width - (last - first + 1))
  for stage in reverse first..=last {
    r.b = entry(stage)
    r.multiplication_stage()
  }

  r.exponent = -first
}

// Divides A by the table's entries in turn, and leaves their counts in Q. A starts out scaled for
// the stage `first`, and the remainder ends up scaled for the stage after `last`.
pub inline fn decompose(edit r: Registers, first: Int, last: Int, entry: fn(Int) -> Word) {
  r.q = 0
  for stage in first..=last {
    r.b = entry(stage)
    count = r.division_stage()
    finish_stage(edit r, stage, count)
  }
}
