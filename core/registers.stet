// The four working registers that every function shares, and ordinary arithmetic on them.
//
// Unless a comment says otherwise, a register has its point after the first of its sixteen digits.

must not panic

part proofs/registers

import ./budget
import ./number { Number, max_exponent, precision }
import ./outcome { Flag, Steps, max_additions }
import ./plain { is_decimal }
import ./word { Word, value }

pub const one: Word = 0x1000_0000_0000_0000
pub const tenth: Word = 0x0100_0000_0000_0000

const half: Word = 0x0500_0000_0000_0000

// A register has this many more digits than a Number.
pub const guard_digits = word.width - precision

// Between operations, the value so far is a × 10^exponent, and the other registers are free.
pub data Registers {
  a: Word = 0,  // The accumulator, or a division's remainder.
  b: Word = 0,  // What's repeatedly added or subtracted.
  c: Word = 0,  // A quotient.
  q: Word = 0,  // A digit for each stage, which counts that stage's additions.
  exponent: Int = 0,
  steps: Steps = Steps {},
}

// Whether A and the exponent stand for a number. No function takes an exponent near this limit.
pub spec fn Registers.has_value(self) -> Bool { is_decimal(@a) and -5000 <= @exponent <= 5000 }

pub spec fn Registers.is_below_one(self) -> Bool { @exponent < plain.leading_zeros(@a) }

// Whether so many more additions would keep the count within its limit.
pub spec fn Registers.has_room_for(self, additions: Int) -> Bool {
  0 <= @steps.additions <= max_additions - additions
}

// Whether the count has gone up by at most so many additions since an earlier state.
pub spec fn Registers.has_counted(self, before: Registers, at_most: Int) -> Bool {
  0 <= @steps.additions - before.steps.additions <= at_most
}

// The value fraction × 10^exponent. The fraction is at least 0.1 and less than 1, so that nine of
// them and a carry fit in a register.
pub data Factor { fraction: Word, exponent: Int }

pub spec fn Factor.is_normal(self) -> Bool {
  is_decimal(@fraction) and tenth <= @fraction < one and -200 <= @exponent <= 200
}

// Leaves out the sign.
pub fn Factor.of(x: Number) -> Factor {
  claim if x.digits != 0 { result.is_normal() }

  Factor { fraction: word.shift_left(x.digits, guard_digits - 1), exponent: x.exponent + 1 }
}

// The value digits × 10^exponent.
pub fn Factor.normalized(digits: Word, exponent: Int) -> Factor {
  require digits != 0
  proved require is_decimal(digits) and -150 <= exponent <= 150

  claim result.is_normal()

  zeros = word.leading_zeros(digits)
  Factor {
    fraction: word.shift_right(word.shift_left(digits, zeros), 1),
    exponent: exponent - zeros + 1,
  }
}

pub inline fn Registers.sum(edit self, left: Word, right: Word) -> Word {
  proved require is_decimal(left) and is_decimal(right) and @has_room_for(1)
  proved require value(left) + value(right) < 10 * value(one)

  claim @steps.additions == old @steps.additions + 1

  @steps.additions += 1
  word.add(left, right)
}

pub inline fn Registers.difference(edit self, left: Word, right: Word) -> Word {
  require left >= right
  proved require is_decimal(left) and is_decimal(right) and @has_room_for(1)

  claim @steps.additions == old @steps.additions + 1

  @steps.additions += 1
  word.subtract(left, right)
}

// Leaves out the sign.
pub fn Registers.load(edit self, x: Number) {
  claim @has_value() and if x.digits == 0 { @a == 0 } else { @a >= one }

  @a = word.shift_left(x.digits, guard_digits)
  @exponent = x.exponent
}

// Shifts A until its first digit isn't 0.
pub fn Registers.normalize(edit self) {
  proved require @has_value()

  spec shifts = plain.leading_zeros(old @a)

  claim is_decimal(@a)
  claim if old @a == 0 {
    @a == 0 and @exponent == old @exponent
  } else {
    @a >= one and @a == plain.shift_left(old @a, shifts) and @exponent == old @exponent - shifts
  }

  if @a == 0 { return }
  zeros = word.leading_zeros(@a)
  @a = word.shift_left(@a, zeros)
  @exponent -= zeros
}

// Shifts A right until it has this exponent.
pub fn Registers.align(edit self, exponent: Int) {
  require exponent >= @exponent
  proved require is_decimal(@a) and exponent - @exponent <= 10_000

  @a = word.shift_right(@a, exponent - @exponent)
  @exponent = exponent
}

// One stage of a division. It subtracts B from A as often as it can, and returns how often.
pub inline fn Registers.division_stage(edit self) -> Word {
  require @b > 0
  proved require is_decimal(@a) and is_decimal(@b) and value(@a) < 11 * value(@b)
  proved require @has_room_for(budget.division_stage)

  claim @a < @b and @b == old @b and value(@a) < value(@b) by { word.values_compare_alike(@a, @b) }
  claim is_decimal(@a) and value(old @a) == result * value(@b) + value(@a)
  claim result <= 10 and if value(old @a) < 10 * value(@b) { result <= 9 }
  claim @has_counted(old self, result)

  var count: Word = 0
  while @a >= @b {
    // What has been taken away and what remains always make up the dividend.
    invariant is_decimal(@a) and value(old @a) == count * value(@b) + value(@a)

    proof word.values_compare_alike(@a, @b)
    @a = @difference(@a, @b)
    count += 1
  }

  count
}

// One stage of a multiplication. It shifts A right, and adds B as often as Q's last digit says.
// That digit is then used up.
pub inline fn Registers.multiplication_stage(edit self) {
  proved require is_decimal(@a) and is_decimal(@b) and @b < one and is_decimal(@q)
  proved require @has_room_for(budget.multiplication_stage)

  claim is_decimal(@a) and value(@a) == value(old @a) / 10 + plain.digit(old @q, 0) * value(@b)
  claim is_decimal(@q)
    and @q == plain.shift_right(old @q, 1)
    and @has_counted(old self, budget.multiplication_stage)

  @a = word.shift_right(@a, 1)
  prove @a < one and plain.digit(@q, 0) <= 9 by bits
  prove value(@a) < value(one) and value(@b) < value(one)
  for done in 0..word.digit(@q, 0) {
    invariant is_decimal(@a) and value(@a) == value(old @a) / 10 + done * value(@b)

    @a = @sum(@a, @b)
  }

  @q = word.shift_right(@q, 1)
}

pub fn Registers.multiply(edit self, factor: Factor) {
  proved require @has_value() and factor.is_normal() and @has_room_for(budget.multiply)

  spec shifts = plain.leading_zeros(old @a)

  claim is_decimal(@a) and (@a == 0) == (old @a == 0) and @has_counted(old self, budget.multiply)
  claim if old @a == 0 {
    @a == 0 and @exponent == old @exponent
  } else {
    value(@a) == value(plain.shift_left(old @a, shifts)) * value(factor.fraction) / value(one)
      and @exponent == old @exponent - shifts + factor.exponent
  }

  @normalize()
  if @a == 0 { return }
  spec multiplier = @a
  zeros = word.trailing_zeros(@a)
  @q = word.shift_right(@a, zeros)
  @a = 0
  @b = factor.fraction
  prove word.lowest_at_top(multiplier, zeros) == 0 by bits
  for place in zeros..word.width {
    // A is the product of B and the multiplier's digits that have been used up.
    invariant is_decimal(@a)
      and value(@a) == value(word.lowest_at_top(multiplier, place)) * value(@b) / value(one)
    invariant @q == plain.shift_right(multiplier, place)
      and @has_counted(old self, budget.multiplication_stage * place)

    proof word.next_digit_at_top(multiplier, place)
    prove plain.shift_right(@q, 1) == plain.shift_right(multiplier, place + 1) by bits
    prove plain.digit(@q, 0) == plain.digit(multiplier, place) by bits
    @multiplication_stage()
  }

  @exponent += factor.exponent
}

// Whether the next digit of A / B is decimal, and the remainder can be shifted left.
pub spec fn Registers.can_divide(self) -> Bool {
  is_decimal(@a) and is_decimal(@b) and @b <= one and value(@a) < 10 * value(@b)
}

// Replaces A with the first `size` digits of A / B.
pub fn Registers.divide(edit self, size: Int) {
  require 1 <= size <= word.width and @b > 0
  proved require @can_divide() and @has_room_for(budget.division_stage * size)

  spec quotient = word.times_ten_to(value(old @a), size - 1) / value(old @b)

  claim is_decimal(@a) and @has_counted(old self, budget.division_stage * size)
  claim value(@a) == word.times_ten_to(quotient, word.width - size)

  @c = 0
  for done in 0..size {
    invariant @can_divide() and @has_counted(old self, budget.division_stage * done)
    invariant is_decimal(@c) and plain.leading_zeros(@c) >= word.width - done
    invariant word.times_ten_to(value(old @a), done) == 10 * value(@c) * value(@b) + value(@a)

    @c = word.shift_left(@c, 1) | @division_stage()
    @a = word.shift_left(@a, 1)
  }

  @a = word.shift_left(@c, word.width - size)
}

pub fn Registers.load_ratio(edit self, numerator: Factor, denominator: Factor) {
  proved require numerator.is_normal()
    and denominator.is_normal()
    and @has_room_for(budget.load_ratio)

  claim @has_value() and @has_counted(old self, budget.load_ratio)
  claim value(@a) == 10 * (value(numerator.fraction) * value(tenth) / value(denominator.fraction))
  claim @exponent == numerator.exponent - denominator.exponent

  @a = numerator.fraction
  @b = denominator.fraction
  @divide(word.width - 1)
  @exponent = numerator.exponent - denominator.exponent
}

// Replaces the value with the first fourteen digits of its square root. A is left as a Factor's
// fraction.
pub fn Registers.square_root(edit self) {
  proved require @has_value() and @a != 0 and @has_room_for(budget.square_root)

  // The value is split into an even power of ten, and a fraction that's from 0.01 to under 1.
  spec shifts = plain.leading_zeros(old @a)
  spec power = old @exponent - shifts
  spec fraction = plain.shift_right(plain.shift_left(old @a, shifts), 2 - power.floor_mod(2))

  claim is_decimal(@a) and tenth <= @a < one and @has_counted(old self, budget.square_root)
  claim @exponent == power.floor_div(2) + 1
  claim value(@a) * value(@a) <= value(fraction) * value(one) < (value(@a) + 10) * (value(@a) + 10)

  @normalize()
  root_exponent = @exponent.floor_div(2) + 1
  @align(2 * root_exponent)
  prove @a == fraction
  prove 0x0010_0000_0000_0000 <= @a < one by bits
  proof word.values_compare_alike(@a, 0x0010_0000_0000_0000)

  // Five times the fraction is half of it, scaled for the first stage.
  (@a, @b, @q) = (0, @a, 5)
  @multiplication_stage()
  @b = 0
  for stage in 1..word.width - 1 {
    invariant @can_find_root_digit(stage)
      and @has_counted(old self, budget.multiplication_stage + budget.root_stage * (stage - 1))
    invariant @square_and_shortfall(stage) == value(fraction) * value(one)

    @root_stage(stage)
  }

  prove value(@b) >= value(tenth) - 9
  (@a, @exponent) = (@b, root_exponent)
}

// Finds the digit of a square root that's worth 10^-stage. B is the root so far, and A is half of
// what its square falls short by, times 10^stage. Each unit that's added to the root takes B and
// half a unit from A, so this is a division by a B that grows.
fn Registers.root_stage(edit self, stage: Int) {
  require 1 <= stage < word.width - 1
  proved require @has_room_for(budget.root_stage) and @can_find_root_digit(stage)

  claim @can_find_root_digit(stage + 1) and @has_counted(old self, budget.root_stage)
  claim @square_and_shortfall(stage + 1) == (old self).square_and_shortfall(stage)

  unit = word.shift_right(one, stage)
  half_unit = word.shift_right(half, stage)
  spec h = value(half_unit)
  prove value(unit) == 2 * h
    and 2 * h == unit_at(stage)
    and h == 5 * unit_at(stage + 1)
    and h % 5 == 0

  @b = @sum(half_unit, @b)
  spec var count = 0
  while @a >= @b {
    // An importer's proof that this ends doesn't use the invariants about values.
    invariant @b > 0
    invariant is_decimal(@a) and is_decimal(@b) and 0 <= count <= 9
    invariant @steps.additions == old @steps.additions + 1 + 2 * count
    invariant value(@b) == value(old @b) + (2 * count + 1) * h
    invariant value(@a) == value(old @a) - count * value(old @b) - count * count * h
    decreases @a

    proof word.values_compare_alike(@a, @b)
    prove count < 9
    @a = @difference(@a, @b)
    @b = @sum(@b, unit)
    spec count += 1
  }

  proof word.values_compare_alike(@a, @b)
  proof word.values_compare_alike(@b, half_unit)
  @b = @difference(@b, half_unit)
  @a = word.shift_left(@a, 1)
}

// The value of 10^-stage in a register.
spec fn unit_at(stage: Int) -> Int { word.over_ten_to(value(one), stage) }

// Whether the root's next digit is decimal, and can't take it up to 1. B's last place is kept for
// the half unit.
spec fn Registers.can_find_root_digit(self, stage: Int) -> Bool {
  is_decimal(@a)
    and is_decimal(@b)
    and value(@a) < 10 * value(@b) + 50 * unit_at(stage)
    and value(@b) + 10 * unit_at(stage) <= value(one)
    and value(@b) % 10 == 0
}

// These always make up the number whose root is being found.
spec fn Registers.square_and_shortfall(self, stage: Int) -> Int {
  value(@b) * value(@b) + 2 * unit_at(stage) * value(@a)
}

// Rounds the value to ten digits. A half goes away from zero.
pub fn Registers.rounded(edit self, is_negative: Bool) -> Number fails Flag {
  proved require @has_value() and @has_room_for(budget.rounded)

  spec shifts = plain.leading_zeros(old @a)
  spec nearest = (value(plain.shift_left(old @a, shifts)) + 500_000) / 1_000_000
  spec carries = nearest == 10_000_000_000
  spec exponent = old @exponent - shifts + if carries { 1 } else { 0 }

  claim @has_counted(old self, budget.rounded)
  claim (fails :overflow) == (old @a != 0 and exponent > max_exponent)
  claim (fails :underflow) == (old @a != 0 and exponent < -max_exponent)
  claim if succeeds {
    if old @a == 0 {
      result.digits == 0
    } else {
      value(result.digits) == (if carries { nearest / 10 } else { nearest })
        and result.exponent == exponent
        and result.is_negative == is_negative
    }
  }

  if @a == 0 { return Number.zero() }
  @normalize()
  proof one_digit_decides(@a)
  rounds_up = word.digit(@a, guard_digits - 1) >= 5
  @a = word.shift_right(@a, guard_digits)
  prove number.unit_digits <= @a <= 0x99_9999_9999 by bits
  if rounds_up { @a = @sum(@a, 1) }
  proof word.values_compare_alike(@a, 0x100_0000_0000)
  if word.digit(@a, precision) != 0 {
    @a = word.shift_right(@a, 1)
    @exponent += 1
  }

  prove is_decimal(@a) and number.unit_digits <= @a <= 0x99_9999_9999 by bits
  if @exponent > max_exponent { fail Flag.overflow }
  if @exponent < -max_exponent { fail Flag.underflow }
  Number.from_parts(is_negative, @a, @exponent) else panic("the registers hold decimal digits")
}
