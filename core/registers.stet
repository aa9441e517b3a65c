// The four working registers that every function shares, and ordinary arithmetic on them.
//
// Unless a comment says otherwise, a register has its point after the first of its sixteen digits.

import ./number { Number, max_exponent, precision }
import ./outcome { Flag, Steps }
import ./word { Word }

pub const one: Word = 0x1000_0000_0000_0000
pub const tenth: Word = 0x0100_0000_0000_0000

const guard_digits = word.width - precision

// Between operations, the value so far is a × 10^exponent, and the other registers are free.
pub data Registers {
  a: Word = 0,  // The accumulator, or a division's remainder.
  b: Word = 0,  // What's repeatedly added or subtracted.
  c: Word = 0,  // A quotient.
  q: Word = 0,  // A digit for each stage, which counts that stage's additions.
  exponent: Int = 0,
  steps: Steps = Steps {},
}

// The value fraction × 10^exponent. The fraction is at least 0.1 and less than 1, so that nine of
// them and a carry fit in a register.
pub data Factor { fraction: Word, exponent: Int }

// Leaves out the sign.
pub fn Factor.of(x: Number) -> Factor {
  Factor { fraction: word.shift_left(x.digits, guard_digits - 1), exponent: x.exponent + 1 }
}

// The value digits × 10^exponent.
pub fn Factor.normalized(digits: Word, exponent: Int) -> Factor {
  require digits != 0

  zeros = word.leading_zeros(digits)
  Factor {
    fraction: word.shift_right(word.shift_left(digits, zeros), 1),
    exponent: exponent - zeros + 1,
  }
}

pub inline fn Registers.sum(edit self, left: Word, right: Word) -> Word {
  @steps.additions += 1
  word.add(left, right)
}

pub inline fn Registers.difference(edit self, left: Word, right: Word) -> Word {
  require left >= right

  @steps.additions += 1
  word.subtract(left, right)
}

// Leaves out the sign.
pub fn Registers.load(edit self, x: Number) {
  @a = word.shift_left(x.digits, guard_digits)
  @exponent = x.exponent
}

// Shifts A until its first digit isn't 0.
pub fn Registers.normalize(edit self) {
  if @a == 0 { return }
  zeros = word.leading_zeros(@a)
  @a = word.shift_left(@a, zeros)
  @exponent -= zeros
}

// Shifts A right until it has this exponent.
pub fn Registers.align(edit self, exponent: Int) {
  require exponent >= @exponent

  @a = word.shift_right(@a, exponent - @exponent)
  @exponent = exponent
}

// One stage of a division. It subtracts B from A as often as it can, and returns how often.
pub inline fn Registers.division_stage(edit self) -> Word {
  require @b > 0

  spec is_decimal = word.is_decimal(old @a) and word.is_decimal(old @b)

  claim @a < @b and @b == old @b
  claim if is_decimal {
    word.is_decimal(@a) and word.value(old @a) == result * word.value(@b) + word.value(@a)
  }

  var count: Word = 0
  while @a >= @b {
    // What has been taken away and what remains always make up the dividend.
    invariant if is_decimal {
      word.is_decimal(@a) and word.value(old @a) == count * word.value(@b) + word.value(@a)
    }

    @a = @difference(@a, @b)
    count += 1
  }

  count
}

// One stage of a multiplication. It shifts A right, and adds B as often as Q's last digit says.
// That digit is then used up.
pub inline fn Registers.multiplication_stage(edit self) {
  @a = word.shift_right(@a, 1)
  for _ in 0..word.digit(@q, 0) { @a = @sum(@a, @b) }
  @q = word.shift_right(@q, 1)
}

pub fn Registers.multiply(edit self, factor: Factor) {
  @normalize()
  if @a == 0 { return }
  zeros = word.trailing_zeros(@a)
  @q = word.shift_right(@a, zeros)
  @a = 0
  @b = factor.fraction
  for _ in zeros..word.width { @multiplication_stage() }
  @exponent += factor.exponent
}

// Replaces A with the first `size` digits of A / B. B can't be above 1, and A is less than ten
// times B.
pub fn Registers.divide(edit self, size: Int) {
  require 1 <= size <= word.width and @b > 0

  @c = 0
  for _ in 0..size {
    @c = word.shift_left(@c, 1) | @division_stage()
    @a = word.shift_left(@a, 1)
  }

  @a = word.shift_left(@c, word.width - size)
}

pub fn Registers.load_ratio(edit self, numerator: Factor, denominator: Factor) {
  @a = numerator.fraction
  @b = denominator.fraction
  @divide(word.width - 1)
  @exponent = numerator.exponent - denominator.exponent
}

// Rounds the value to ten digits. A half goes away from zero.
pub fn Registers.rounded(edit self, is_negative: Bool) -> Number fails Flag {
  if @a == 0 { return Number.zero() }
  @normalize()
  rounds_up = word.digit(@a, guard_digits - 1) >= 5
  @a = word.shift_right(@a, guard_digits)
  if rounds_up { @a = @sum(@a, 1) }
  if word.digit(@a, precision) != 0 {
    @a = word.shift_right(@a, 1)
    @exponent += 1
  }

  if @exponent > max_exponent { fail Flag.overflow }
  if @exponent < -max_exponent { fail Flag.underflow }
  Number.from_parts(is_negative, @a, @exponent) else panic("the registers hold decimal digits")
}
