// Scientific functions for a pocket calculator, computed on packed decimal digits.

pub module

must not panic
must terminate

import ./core/angle
import ./core/arcsine
import ./core/exponential
import ./core/logarithm
import ./core/number
import ./core/outcome
import ./core/power
import ./core/registers { Registers }
import ./core/sine
import ./core/tangent
import ./core/whole_power
import ./core/word

pub type Number = number.Number
pub type Exponent = number.Exponent
pub type ParseError = number.ParseError
pub type Outcome = outcome.Outcome
pub type Flag = outcome.Flag
pub type Steps = outcome.Steps
pub type AngleUnit = angle.AngleUnit

// `power` is y^x, and the others are functions of x.
pub type Function = ln | log10 | exp | exp10 | power | tan | atan | sin | cos | asin | acos

// The stored operands. Functions work on copies of them, in registers of their own.
pub data Calculator {
  x: Number = Number.zero(),
  y: Number = Number.zero(),
  angle_unit: AngleUnit = :degrees,
}

// Moves x to y, and stores a new x.
pub fn Calculator.enter(edit self, x: Number) {
  claim identical(self, Calculator { ..old self, x, y: old @x })

  @y = @x
  @x = x
}

// Replaces x with a function's value. After an error there's no value, and nothing changes.
pub fn Calculator.apply(edit self, function: Function) -> Outcome {
  claim if result.flag == :domain or result.flag == :overflow { identical(self, old self) }
  claim identical(self, Calculator { ..old self, x: result.value else old @x })
  claim result == (old self).evaluate(function)

  answer = @evaluate(function)
  if answer.value is some(value) { @x = value }
  answer
}

// Works out a function, and stores nothing.
pub fn Calculator.evaluate(self, function: Function) -> Outcome {
  claim (result.value is none) == (result.flag == :domain or result.flag == :overflow)
  claim if result.flag == :underflow { result.value == Number.zero() }
  claim (result.flag == :domain) == @is_outside_domain(function)
  claim if function is :power and result.value is some(value) and not value.is_zero() {
    value.is_negative == (@y.is_negative and @x.is_odd())
  }

  // A sine or a cosine is never an error, and it's always in the domain of both inverses.
  claim if function is :sin | :cos {
    result.value is some(value) and not value.is_more_than_one_in_size()
  }

  // In that domain, an inverse is never an error, and it's at most a quarter or a half of a turn.
  claim if function is :asin | :acos and not @x.is_more_than_one_in_size() {
    result.value is some(value)
      and if function is :asin {
        arcsine.is_within_quarter_turn(value, @angle_unit)
      } else {
        arcsine.is_within_half_turn(value, @angle_unit) and not value.is_negative
      }
  }

  claim never panics
  claim terminates
  claim never allocates

  // Every addition and subtraction goes through a method that counts it.
  claim never uses word.add except [Registers.sum]
  claim never uses word.subtract except [Registers.difference]
  claim result.steps.additions <= if function is :sin | :cos | :asin | :acos { 1500 } else { 700 }
  tested claim result.steps.additions == word.add.calls.size + word.subtract.calls.size

  var registers = Registers {}
  value = @compute(edit registers, function) catch flag {
    value: Number? = if flag is :underflow { Number.zero() } else { none }
    return Outcome { value, flag, steps: registers.steps }
  }

  Outcome { value, flag: none, steps: registers.steps }
}

// Two angles that are whole turns apart have the same tangent and the same flag, whatever their
// signs and sizes. Each may be in degrees or in grads.
pub proof fn full_turns_change_nothing(first: Calculator, second: Calculator) {
  require first.angle_unit is not :radians and second.angle_unit is not :radians
  require angle.are_whole_turns_apart(first.in_ticks(), second.in_ticks())

  claim first.evaluate(:tan).value == second.evaluate(:tan).value
  claim first.evaluate(:tan).flag == second.evaluate(:tan).flag

  passes_on_tangent(first)
  passes_on_tangent(second)
  tangent.fold_decides(first.x, first.angle_unit, second.x, second.angle_unit)
}

// In degrees and grads, any two sines or cosines that geometry makes equal, or opposite, are so to
// the last digit, whatever the angles' signs and sizes. A cosine counts as the sine of 90 degrees
// less its angle.
pub proof fn waves_are_symmetric(first: Calculator, f: Function, second: Calculator, g: Function) {
  require first.angle_unit is not :radians and second.angle_unit is not :radians
  require f is :sin | :cos and g is :sin | :cos

  spec (a, b) =
    (angle.as_sine(f.wave(), first.in_ticks()), angle.as_sine(g.wave(), second.in_ticks()))

  claim if angle.have_same_sine(a, b) { first.evaluate(f).is_same_as(second.evaluate(g)) }
  claim if angle.have_same_sine(a, -b) { first.evaluate(f).is_opposite_of(second.evaluate(g)) }

  passes_on_wave(first, f)
  passes_on_wave(second, g)
  angle.elevations_agree(a, b)
  angle.elevations_agree(a, -b)
  angle.elevation_is_odd(b)
  sine.elevation_decides(f.wave(), first.x, first.angle_unit, g.wave(), second.x, second.angle_unit)
}

// That says nothing of angles that its terms leave out. They have to cover the rules that people
// know: full turns change nothing, sin a = cos(90 - a) = sin(180 - a), and cos(180 - a) = -cos a.
pub proof fn familiar_identities_hold(first: Calculator, second: Calculator) {
  require first.angle_unit is not :radians and second.angle_unit is not :radians

  spec total = first.in_ticks() + second.in_ticks()

  claim if angle.are_whole_turns_apart(first.in_ticks(), second.in_ticks()) {
    first.evaluate(:sin).is_same_as(second.evaluate(:sin))
      and first.evaluate(:cos).is_same_as(second.evaluate(:cos))
  }

  claim if total == angle.degrees(90) { first.evaluate(:sin).is_same_as(second.evaluate(:cos)) }

  claim if total == angle.degrees(180) {
    first.evaluate(:sin).is_same_as(second.evaluate(:sin))
      and first.evaluate(:cos).is_opposite_of(second.evaluate(:cos))
  }

  angle.familiar_angles_have_same_sine(first.in_ticks(), second.in_ticks())
  waves_are_symmetric(first, :sin, second, :sin)
  waves_are_symmetric(first, :sin, second, :cos)
  waves_are_symmetric(first, :cos, second, :cos)
}

// In every unit, a minus sign negates a sine or an arcsine, and leaves a cosine alone.
pub proof fn signs_are_symmetric(first: Calculator, second: Calculator) {
  require first.angle_unit == second.angle_unit and first.x.is_opposite_of(second.x)

  claim first.evaluate(:sin).is_opposite_of(second.evaluate(:sin))
  claim first.evaluate(:cos).is_same_as(second.evaluate(:cos))
  claim first.evaluate(:asin).is_opposite_of(second.evaluate(:asin))

  passes_on_wave(first, :sin)
  passes_on_wave(second, :sin)
  passes_on_wave(first, :cos)
  passes_on_wave(second, :cos)
  sine.sign_comes_last(first.x, second.x, first.angle_unit)
  passes_on_arcsine(first)
  passes_on_arcsine(second)
  arcsine.sign_comes_last(first.x, second.x, first.angle_unit)
}

// In degrees and grads, a sine or a cosine that's truly zero is 0, and isn't an underflow.
pub proof fn true_zeros_have_no_flag(calculator: Calculator, f: Function) {
  require calculator.angle_unit is not :radians and f is :sin | :cos
  require angle.as_sine(f.wave(), calculator.in_ticks()) % angle.degrees(180) == 0

  claim calculator.evaluate(f).value == Number.zero() and calculator.evaluate(f).flag is none

  passes_on_wave(calculator, f)
  sine.zero_is_exact(f.wave(), calculator.x, calculator.angle_unit)
}

// A key that has nothing to do with angles gives the same value, flag and steps in every unit.
pub proof fn other_keys_ignore_the_unit(first: Calculator, second: Calculator, f: Function) {
  require first.x == second.x and first.y == second.y
  require f is :ln | :log10 | :exp | :exp10 | :power

  claim first.evaluate(f) == second.evaluate(f)
}

// A whole power that's short enough to multiply out is its true value, correctly rounded.
pub proof fn short_powers_round_correctly(calculator: Calculator, n: Int, exponent: Int) {
  require calculator.x.equals_whole(n) and whole_power.is_short(calculator.y, n)

  spec leading = calculator.y.power_digits(n, exponent - 10)

  claim if 10_000_000_000 <= leading < 100_000_000_000 {
    calculator.evaluate(:power).is_rounded_from(leading, exponent)
  }

  whole_power.reads_as_count(calculator.y, calculator.x, n)
  if 10_000_000_000 <= leading < 100_000_000_000 {
    whole_power.place_is_unique(calculator.y, n, exponent - 10)
  }
}

// A whole power that's exactly halfway between two ten-digit numbers rounds away from zero. Its
// size has eleven digits, and the last is a 5.
pub proof fn halves_round_away(calculator: Calculator, n: Int, half: Int, exponent: Int) {
  require calculator.x.equals_whole(n) and calculator.y.power_equals(n, half, exponent - 10)
  require 10_000_000_000 <= half < 100_000_000_000 and half % 10 == 5

  claim calculator.evaluate(:power).is_rounded_from(half, exponent)

  whole_power.halves_are_short(calculator.y, n, half, exponent - 10)
  short_powers_round_correctly(calculator, n, exponent)
}

// That says nothing of powers that its terms leave out. They have to cover 1.05^5 and 2^-15.
claim Number.from_parts(false, 0x10_5000_0000, 0) is some(y)
  and Number.from_parts(false, 0x50_0000_0000, 0) is some(x)
  and x.equals_whole(5)
  and y.power_equals(5, 12_762_815_625, -10)

claim Number.from_parts(false, 0x20_0000_0000, 0) is some(y)
  and Number.from_parts(true, 0x15_0000_0000, 1) is some(x)
  and x.equals_whole(-15)
  and y.power_equals(-15, 30_517_578_125, -15)

pub spec fn Calculator.is_outside_domain(self, function: Function) -> Bool {
  is_positive = not @x.is_negative and @x.digits != 0
  match function {
    :ln | :log10 => not is_positive
    :power => if @y.digits == 0 { not is_positive } else { @y.is_negative and @x.has_fraction() }
    :tan => angle.is_odd_quarter_turn(@x, @angle_unit)
    :asin | :acos => @x.is_more_than_one_in_size()
    :exp | :exp10 | :atan | :sin | :cos => false
  }
}

// x as an angle, in a measure that's exact for both degrees and grads.
pub spec fn Calculator.in_ticks(self) -> Int { angle.in_ticks(@x, @angle_unit) }

fn Calculator.compute(self, edit r: Registers, function: Function) -> Number fails Flag {
  proved require r.steps == Steps {}

  match function {
    :ln => logarithm.ln(edit r, @x)
    :log10 => logarithm.log10(edit r, @x)
    :exp => exponential.exp(edit r, @x)
    :exp10 => exponential.exp10(edit r, @x)
    :power => power.raise(edit r, @y, @x)
    :tan => tangent.tan(edit r, @x, @angle_unit)
    :atan => tangent.atan(edit r, @x, @angle_unit)
    :sin => sine.sin_or_cos(edit r, :sine, @x, @angle_unit)
    :cos => sine.sin_or_cos(edit r, :cosine, @x, @angle_unit)
    :asin => arcsine.asin(edit r, @x, @angle_unit)
    :acos => arcsine.acos(edit r, @x, @angle_unit)
  }
}

spec fn Function.wave(self) -> angle.Wave {
  if self is :sin { :sine } else { :cosine }
}

proof fn passes_on_tangent(calculator: Calculator) {
  claim calculator.evaluate(:tan)
    .is_same_as(tangent.outcome_of(calculator.x, calculator.angle_unit))
}

proof fn passes_on_wave(calculator: Calculator, f: Function) {
  require f is :sin | :cos
  claim calculator.evaluate(f)
    .is_same_as(sine.outcome_of(f.wave(), calculator.x, calculator.angle_unit))
}

proof fn passes_on_arcsine(calculator: Calculator) {
  claim calculator.evaluate(:asin)
    .is_same_as(arcsine.outcome_of(calculator.x, calculator.angle_unit))
}
