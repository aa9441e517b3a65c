// Pseudo-division and pseudo-multiplication, after J. E. Meggitt (1962).
//
// Stage j works with the factor 1 + 10^-j, which takes one shift and one addition to apply. A is
// kept multiplied by 10^j, so that it loses no digits as the stages get finer.

must not panic

import ./outcome { factor_count }
import ./registers { Registers, one }
import ./word { Word, is_decimal, over_ten_to, value }

// Whether no factor has been used more than so many times.
pub spec fn uses_are_at_most(r: Registers, most: Int) -> Bool {
  every stage in 0..factor_count { r.steps.uses[stage] <= most }
}

// Ends a stage of a pseudo-division, and puts its count on the end of Q.
inline fn finish_stage(edit r: Registers, stage: Int, count: Word) {
  proved require 0 <= stage < factor_count and count <= 10 and r.steps.uses[stage] <= 9
  proved require r.a < one and r.q < one

  claim word.digit(r.q, 0) == count by bits
  claim every place in 1..16 { word.digit(r.q, place) == word.digit(old r.q, place - 1) } by bits

  r.steps.uses[stage] += u8(count)
  r.q = word.shift_left(r.q, 1) | count
  r.a = word.shift_left(r.a, 1)
}

// Divides A by a B that grows after each subtraction, and then totals the table's entries for the
// factors that this used. That's a logarithm or an arctangent, depending on how B grows.
//
// A starts out scaled for the stage `first`.
pub inline fn invert(
  edit r: Registers,
  first: Int,
  last: Int,
  entry: fn(Int) -> Word,
  growth: fn(Word, Word, Int) -> Word,
) {
  require r.b > 0
  proved require 0 <= first <= last < factor_count and last - first < 9
  proved require every stage in first..last + 1 { is_decimal(entry(stage)) and entry(stage) < one }
  proved require r.has_room_for(315) and uses_are_at_most(r, 0)

  // No stage counts to ten, so if A is ten times B, B has to start growing at once.
  proved require is_decimal(r.a) and is_decimal(r.b) and value(r.a) <= 10 * value(r.b)
  proved require if value(r.a) == 10 * value(r.b) { growth(r.a, r.b, first) > 0 }

  // B grows by at most the stage's factor, and so never passes 1.
  proved require stays_within_one(r, first)
  proved require every a: Word, b: Word, stage: Int {
    if first <= stage <= last and is_decimal(a) and is_decimal(b) and value(a) <= 10 * value(b) {
      is_decimal(growth(a, b, stage)) and value(growth(a, b, stage)) <= over_ten_to(value(b), stage)
    }
  }

  claim is_decimal(r.a) and r.exponent == -first
  claim r.has_counted(old r, 315) and uses_are_at_most(r, 9)

  r.q = 0
  for stage in first..last + 1 {
    invariant is_decimal(r.a) and is_decimal(r.b) and r.b > 0 and stays_within_one(r, stage)
    invariant if stage == first {
      r.a == old r.a and r.b == old r.b
    } else {
      value(r.a) < 10 * value(r.b)
    }

    invariant is_decimal(r.q) and word.leading_zeros(r.q) >= word.width - (stage - first)
    invariant r.has_counted(old r, 18 * (stage - first))
    invariant every j in 0..factor_count {
      r.steps.uses[j] <= if j < stage { 9 } else { 0 }
    }

    var count: Word = 0
    while r.a >= r.b {
      invariant is_decimal(r.a) and is_decimal(r.b) and r.b > 0 and stays_within_one(r, stage)
      invariant count <= 9 and r.has_counted(old r, 18 * (stage - first) + 2 * count)
      invariant if stage == first and count == 0 {
        r.a == old r.a and r.b == old r.b
      } else {
        value(r.a) < (10 - count) * value(r.b)
      }

      decreases r.a

      proof word.quotients_add(value(r.a) - value(r.b), value(r.b), stage)
      prove value(r.a) <= 10 * value(r.b)
      prove is_decimal(growth(r.a, r.b, stage))
        and value(growth(r.a, r.b, stage)) <= over_ten_to(value(r.b), stage)
      grown = r.sum(r.b, growth(r.a, r.b, stage))
      r.a = r.difference(r.a, r.b)
      r.b = grown
      count += 1
    }

    proof word.values_compare_alike(r.a, r.b)
    proof word.shifts_cancel(value(r.a), stage)
    finish_stage(edit r, stage, count)
  }

  // What's left is so small that the function is a straight line there.
  r.divide(word.width - (last - first + 1))
  for stage in reverse first..last + 1 {
    invariant is_decimal(r.a) and is_decimal(r.q)
    invariant r.has_counted(old r, 160 + 8 * (last - first + 1) + 9 * (last + 1 - stage))

    r.b = entry(stage)
    r.multiplication_stage()
  }

  r.exponent = -first
}

// Whether B and the most that A can still add to it come to 1 or less.
pub spec fn stays_within_one(r: Registers, stage: Int) -> Bool {
  value(r.b) + over_ten_to(value(r.a), stage) <= value(one)
}

// Divides A by the table's entries in turn, and leaves their counts in Q. A starts out scaled for
// the stage `first`, and the remainder ends up scaled for the stage after `last`.
pub inline fn decompose(edit r: Registers, first: Int, last: Int, entry: fn(Int) -> Word) {
  proved require 0 <= first <= last < 8 and r.has_room_for(80) and uses_are_at_most(r, 9)
  proved require every stage in first..last + 1 {
    is_decimal(entry(stage)) and 0 < entry(stage) < one
  }

  proved require every stage in first..last { entry(stage) <= entry(stage + 1) }
  proved require is_decimal(r.a) and value(r.a) < 11 * value(entry(first))

  claim is_decimal(r.a) and r.has_counted(old r, 80)

  // The first count is an ordinary quotient, which may be ten. The others are single digits.
  claim word.digit(r.q, last - first) == value(old r.a) / value(entry(first))
  claim every stage in first + 1..last + 1 { word.digit(r.q, last - stage) <= 9 }

  // The counts that are reported are the ones in Q.
  claim every j in 0..factor_count {
    r.steps.uses[j]
      == old r.steps.uses[j] + if first <= j <= last { word.digit(r.q, last - j) } else { 0 }
  }

  r.q = 0
  for stage in first..last + 1 {
    invariant is_decimal(r.a) and r.has_counted(old r, 10 * (stage - first))
    invariant word.leading_zeros(r.q) >= word.width - (stage - first)
    invariant if stage == first {
      r.a == old r.a
    } else {
      value(r.a) < 10 * value(entry(stage - 1))
        and word.digit(r.q, stage - 1 - first) == value(old r.a) / value(entry(first))
    }

    invariant every j in first + 1..stage { word.digit(r.q, stage - 1 - j) <= 9 }
    invariant every j in 0..factor_count {
      r.steps.uses[j]
        == old r.steps.uses[j] + if first <= j < stage { word.digit(r.q, stage - 1 - j) } else { 0 }
    }

    r.b = entry(stage)
    proof if stage > first { word.values_compare_alike(entry(stage - 1), r.b) }
    count = r.division_stage()
    finish_stage(edit r, stage, count)
  }
}
