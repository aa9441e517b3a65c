// Pseudo-division and pseudo-multiplication, after J. E. Meggitt (1962).
//
// Stage j works with the factor 1 + 10^-j, which takes one shift and one addition to apply. A is
// kept multiplied by 10^j, so that it loses no digits as the stages get finer.

must not panic

part proofs/pseudo

import ./budget
import ./constants
import ./outcome { factor_count }
import ./registers { Registers, one }
import ./plain { is_decimal }
import ./word { Word, over_ten_to, value }

// Which function a pseudo-division inverts, and so which of the table's entries it uses.
pub type Kind = logarithm | arctangent

spec fn Kind.has_stage(self, stage: Int) -> Bool {
  match self {
    :logarithm => 0 <= stage < constants.logarithms.size
    :arctangent => 1 <= stage <= constants.arctangents.size
  }
}

inline fn Kind.entry(self, stage: Int) -> Word {
  proved require @has_stage(stage)

  claim result == @plain_entry(stage) and is_decimal(result) and 0 < result < one

  match self {
    :logarithm => constants.logarithms[stage]
    :arctangent => constants.arctangents[stage - 1]
  }
}

// The same entry, for claims, which mustn't call code (see plain.stet).
spec fn Kind.plain_entry(self, stage: Int) -> Word {
  require @has_stage(stage)

  if self is :logarithm { constants.logarithms[stage] } else { constants.arctangents[stage - 1] }
}

// How much B grows when a stage uses its factor or its rotation.
inline fn Kind.growth(self, a: Word, b: Word, stage: Int) -> Word {
  proved require @has_stage(stage)

  match self {
    :logarithm => word.shift_right(b, stage)
    :arctangent => word.shift_right(a, 2 * stage)
  }
}

// Whether no factor has been used more than so many times.
pub spec fn uses_are_at_most(r: Registers, most: Int) -> Bool {
  every stage in 0..factor_count { r.steps.uses[stage] <= most }
}

// Ends a stage of a pseudo-division, and puts its count on the end of Q.
inline fn finish_stage(edit r: Registers, stage: Int, count: Word) {
  proved require 0 <= stage < factor_count and count <= 10 and r.steps.uses[stage] <= 9
  proved require r.a < one and r.q < one

  claim is_decimal(r.a) == is_decimal(old r.a) and value(r.a) == 10 * value(old r.a)
  claim plain.leading_zeros(r.q) >= plain.leading_zeros(old r.q) - 1 by bits
  claim every j in 0..factor_count {
    r.steps.uses[j] == old r.steps.uses[j] + if j == stage { count } else { 0 }
  }

  claim plain.digit(r.q, 0) == count by bits
  claim every place in 1..16 { plain.digit(r.q, place) == plain.digit(old r.q, place - 1) } by bits

  r.steps.uses[stage] += u8(count)
  r.q = word.shift_left(r.q, 1) | count
  r.a = word.shift_left(r.a, 1)
}

// Divides A by a B that grows after each subtraction, and then totals the table's entries for the
// factors that this used. That's a logarithm or an arctangent, depending on how B grows.
//
// A starts out scaled for the stage `first`.
pub inline fn invert(edit r: Registers, kind: Kind, first: Int, last: Int) {
  require r.b > 0
  proved require kind.has_stage(first) and kind.has_stage(last) and 0 <= last - first < 9
  proved require r.has_room_for(budget.invert)
    and uses_are_at_most(r, 0)
    and can_invert(r, kind, first)

  claim is_decimal(r.a) and r.exponent == -first
  claim r.has_counted(old r, budget.invert) and uses_are_at_most(r, 9)

  r.q = 0
  for stage in first..last + 1 {
    invariant if stage == first {
      can_invert(r, kind, first)
    } else {
      r.can_divide() and stays_within_one(r, stage)
    }

    invariant is_decimal(r.q) and plain.leading_zeros(r.q) >= word.width - (stage - first)
    invariant r.has_counted(old r, budget.inversion_stage * (stage - first))
    invariant every j in 0..factor_count {
      r.steps.uses[j] <= if j < stage { 9 } else { 0 }
    }

    count = inversion_stage(edit r, kind, stage)
    proof word.one_ten_cancels(value(r.a), stage)
    finish_stage(edit r, stage, count)
  }

  // What's left is so small that the function is a straight line there.
  r.divide(word.width - (last - first + 1))
  spec stages = last - first + 1
  spec dividing = budget.inversion_stage * stages + budget.division_stage * (word.width - stages)
  for stage in reverse first..last + 1 {
    invariant is_decimal(r.a) and is_decimal(r.q)
    invariant r.has_counted(old r, dividing + budget.multiplication_stage * (last + 1 - stage))

    r.b = kind.entry(stage)
    r.multiplication_stage()
  }

  r.exponent = -first
}

// Subtracts B from A as often as it can, growing B each time, and returns how often.
inline fn inversion_stage(edit r: Registers, kind: Kind, stage: Int) -> Word {
  proved require kind.has_stage(stage) and r.has_room_for(budget.inversion_stage)
  proved require can_invert(r, kind, stage)

  claim is_decimal(r.a) and is_decimal(r.b) and stays_within_one(r, stage)
  claim value(r.a) < value(r.b) by { word.values_compare_alike(r.a, r.b) }
  claim result <= 9 and r.has_counted(old r, budget.inversion_stage)

  var count: Word = 0
  while r.a >= r.b {
    invariant is_decimal(r.a) and is_decimal(r.b) and r.b > 0 and stays_within_one(r, stage)
    invariant if count == 0 {
      r.a == old r.a and r.b == old r.b
    } else {
      value(r.a) < (10 - count) * value(r.b)
    }

    decreases r.a

    added = kind.growth(r.a, r.b, stage)
    proof word.values_compare_alike(r.a, r.b)
    prove value(r.a) <= 10 * value(r.b) and count < 9
    prove is_decimal(added) and value(added) <= over_ten_to(value(r.b), stage) by {
      if kind is :arctangent { growth_is_small(value(r.a), value(r.b), stage) }
    }

    prove value(r.a) - value(r.b) < (9 - count) * (value(r.b) + value(added))
    proof word.quotients_add(value(r.a) - value(r.b), value(r.b), stage)

    grown = r.sum(r.b, added)
    r.a = r.difference(r.a, r.b)
    r.b = grown
    count += 1
  }

  count
}

// Whether a stage is sure to count less than ten. If A is ten times B, B has to grow at once.
spec fn can_invert(r: Registers, kind: Kind, stage: Int) -> Bool {
  require kind.has_stage(stage)

  is_decimal(r.a)
    and is_decimal(r.b)
    and r.b > 0
    and stays_within_one(r, stage)
    and (value(r.a) < 10 * value(r.b)
      or value(r.a) == 10 * value(r.b)
        and kind is :arctangent
        and plain.shift_right(r.a, 2 * stage) > 0)
}

// Whether B and the most that A can still add to it come to 1 or less.
pub spec fn stays_within_one(r: Registers, stage: Int) -> Bool {
  value(r.b) + over_ten_to(value(r.a), stage) <= value(one)
}

// Divides A by the table's entries in turn, and leaves their counts in Q. A starts out scaled for
// the stage `first`, and the remainder ends up scaled for the stage after `last`.
pub inline fn decompose(edit r: Registers, kind: Kind, first: Int, last: Int) {
  proved require kind.has_stage(first) and kind.has_stage(last) and first <= last < 8
  proved require r.has_room_for(budget.decompose) and uses_are_at_most(r, 9)
  proved require is_decimal(r.a) and value(r.a) < 11 * value(kind.plain_entry(first))

  claim is_decimal(r.a) and r.has_counted(old r, budget.decompose)

  // The first count is an ordinary quotient, which may be ten. The others are single digits.
  claim plain.digit(r.q, last - first) == value(old r.a) / value(kind.plain_entry(first))
  claim every stage in first + 1..last + 1 { plain.digit(r.q, last - stage) <= 9 }

  // The counts that are reported are the ones in Q.
  claim every j in 0..factor_count {
    r.steps.uses[j]
      == old r.steps.uses[j] + if first <= j <= last { plain.digit(r.q, last - j) } else { 0 }
  }

  r.q = 0
  for stage in first..last + 1 {
    invariant is_decimal(r.a) and r.has_counted(old r, budget.division_stage * (stage - first))
    invariant plain.leading_zeros(r.q) >= word.width - (stage - first)
    invariant if stage == first {
      r.a == old r.a
    } else {
      value(r.a) < 10 * value(kind.plain_entry(stage - 1))
        and plain.digit(r.q, stage - 1 - first) == value(old r.a) / value(kind.plain_entry(first))
    }

    invariant every j in first + 1..stage { plain.digit(r.q, stage - 1 - j) <= 9 }
    invariant every j in 0..factor_count {
      r.steps.uses[j]
        == old r.steps.uses[j]
          + if first <= j < stage { plain.digit(r.q, stage - 1 - j) } else { 0 }
    }

    r.b = kind.entry(stage)
    proof if stage > first { entries_grow(kind, stage) }
    count = r.division_stage()
    spec earlier = r.q
    finish_stage(edit r, stage, count)
    prove every j in first..stage {
      plain.digit(r.q, stage - j) == plain.digit(earlier, stage - 1 - j)
    }
  }
}
