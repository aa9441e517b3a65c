import bcdmath { AngleUnit, Calculator, Function, Number, Outcome }
import random

pub const ratios = [Function.sin, Function.cos, Function.tan]

// The units in which a right angle is a whole number, and that number.
pub const exact_units = [(AngleUnit.degrees, 90), (AngleUnit.grads, 100)]

pub fn number(text: Str) -> Number {
  Number.parse(text) catch e { panic("{text}: {e}") }
}

// Presses a key that's a function of x. A key that has to do with angles has to be given its unit.
pub fn press(function: Function, x: Number, unit: AngleUnit? = none) -> Outcome {
  require unit is not none or function is :ln | :log10 | :exp | :exp10

  Calculator { x, angle_unit: unit else :degrees }.evaluate(function)
}

// The same, from text to text.
pub fn shown(function: Function, x: Str, unit: AngleUnit? = none) -> Text {
  display(press(function, number(x), unit))
}

pub fn raise(y: Number, x: Number) -> Outcome { Calculator { x, y }.evaluate(:power) }

pub fn shown_power(y: Str, x: Str) -> Text { display(raise(number(y), number(x))) }

// The answer, or the flag's name if there is one.
pub fn display(outcome: Outcome) -> Text {
  if outcome.flag is some(flag) { return flag.name }
  "{outcome.value else panic("there's neither a value nor a flag")}"
}

// Returns a positive number. Half of them are just above or below a power of ten.
pub fn draw(edit rng: random.Rng, least_exponent: Int, greatest_exponent: Int) -> Number {
  offset = rng.below(10.pow(rng.below(10)))
  significand = match rng.below(4) {
    0 => 1_000_000_000 + offset
    1 => 9_999_999_999 - offset
    else => 1_000_000_000 + rng.below(9_000_000_000)
  }

  exponent = least_exponent + rng.below(greatest_exponent - least_exponent + 1)
  number("{significand}e{exponent - 9}")
}

pub fn negated(x: Number) -> Number {
  Number.from_parts(not x.is_negative, x.digits, x.exponent) else panic("zero has no sign")
}
