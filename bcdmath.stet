// Scientific functions for a pocket calculator, computed on packed decimal digits.

pub module

must not panic
must terminate

part theorems

import ./core/angle
import ./core/arcsine
import ./core/exponential
import ./core/geometry
import ./core/logarithm
import ./core/number
import ./core/outcome
import ./core/power
import ./core/registers { Registers }
import ./core/tangent
import ./core/trigonometry
import ./core/whole_power
import ./core/word

pub type Number = number.Number
pub type Exponent = number.Exponent
pub type ParseError = number.ParseError
pub type Outcome = outcome.Outcome
pub type Flag = outcome.Flag
pub type Steps = outcome.Steps
pub type AngleUnit = angle.AngleUnit

// `power` is y^x, and the others are functions of x.
pub type Function = ln | log10 | exp | exp10 | power | tan | atan | sin | cos | asin | acos

// The stored operands. Functions work on copies of them, in registers of their own.
pub data Calculator {
  x: Number = Number.zero(),
  y: Number = Number.zero(),
  angle_unit: AngleUnit = :degrees,
}

// Moves x to y, and stores a new x.
pub fn Calculator.enter(edit self, x: Number) {
  claim identical(self, Calculator { ..old self, x, y: old @x })

  @y = @x
  @x = x
}

// Replaces x with a function's value. After an error there's no value, and nothing changes.
pub fn Calculator.apply(edit self, function: Function) -> Outcome {
  claim if result.flag == :domain or result.flag == :overflow { identical(self, old self) }
  claim identical(self, Calculator { ..old self, x: result.value else old @x })
  claim result == (old self).evaluate(function)

  answer = @evaluate(function)
  if answer.value is some(value) { @x = value }
  answer
}

// Works out a function, and stores nothing.
pub fn Calculator.evaluate(self, function: Function) -> Outcome {
  claim (result.value is none) == (result.flag == :domain or result.flag == :overflow)
  claim if result.flag == :underflow { result.value == Number.zero() }
  claim (result.flag == :domain) == @is_outside_domain(function)
  claim if function is :power and result.value is some(value) and not value.is_zero() {
    value.is_negative == (@y.is_negative and @x.is_odd())
  }

  // A sine or a cosine is never an error, and it's always in the domain of both inverses.
  claim if function is :sin | :cos {
    result.value is some(value) and not value.is_more_than_one_in_size()
  }

  // In that domain, an inverse is never an error, and it's at most a quarter or a half of a turn.
  claim if function is :asin | :acos and not @x.is_more_than_one_in_size() {
    result.value is some(value)
      and if function is :asin {
        arcsine.is_within_quarter_turn(value, @angle_unit)
      } else {
        arcsine.is_within_half_turn(value, @angle_unit) and not value.is_negative
      }
  }

  claim never panics
  claim terminates
  claim never allocates

  // Every addition and subtraction goes through a method that counts it.
  claim never uses word.add except [Registers.sum]
  claim never uses word.subtract except [Registers.difference]
  claim result.steps.additions <= if function is :sin | :cos | :asin | :acos { 1500 } else { 700 }
  tested claim result.steps.additions == word.add.calls.size + word.subtract.calls.size

  var registers = Registers {}
  value = @compute(edit registers, function) catch flag {
    value: Number? = if flag is :underflow { Number.zero() } else { none }
    return Outcome { value, flag, steps: registers.steps }
  }

  Outcome { value, flag: none, steps: registers.steps }
}

fn Calculator.compute(self, edit r: Registers, function: Function) -> Number fails Flag {
  proved require r.steps == Steps {}

  match function {
    :ln => logarithm.ln(edit r, @x)
    :log10 => logarithm.log10(edit r, @x)
    :exp => exponential.exp(edit r, @x)
    :exp10 => exponential.exp10(edit r, @x)
    :power => power.raise(edit r, @y, @x)
    :tan => trigonometry.tan(edit r, @x, @angle_unit)
    :atan => tangent.atan(edit r, @x, @angle_unit)
    :sin => trigonometry.sin_or_cos(edit r, :sine, @x, @angle_unit)
    :cos => trigonometry.sin_or_cos(edit r, :cosine, @x, @angle_unit)
    :asin => arcsine.asin(edit r, @x, @angle_unit)
    :acos => arcsine.acos(edit r, @x, @angle_unit)
  }
}

pub spec fn Calculator.is_outside_domain(self, function: Function) -> Bool {
  is_positive = not @x.is_negative and @x.digits != 0
  match function {
    :ln | :log10 => not is_positive
    :power => if @y.digits == 0 { not is_positive } else { @y.is_negative and @x.has_fraction() }
    :tan => geometry.is_odd_quarter_turn(@x, @angle_unit)
    :asin | :acos => @x.is_more_than_one_in_size()
    :exp | :exp10 | :atan | :sin | :cos => false
  }
}
