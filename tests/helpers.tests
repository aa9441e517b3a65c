import bcdmath { Calculator, Function, Number, Outcome }
import random
import ./reference { Real }

// The most that an answer may be off, in units of its last digit. Perfect rounding would be 0.5.
pub const tolerance = 0.51

// A power magnifies the error in its base's logarithm by up to 230 times.
pub const power_tolerance = 0.53

pub fn number(text: Str) -> Number {
  Number.parse(text) catch e { panic("{text}: {e}") }
}

pub fn outcome(function: Function, x: Number) -> Outcome { Calculator { x }.evaluate(function) }

pub fn in_radians(function: Function, x: Number) -> Outcome {
  Calculator { x, angle_unit: :radians }.evaluate(function)
}

pub fn in_grads(function: Function, x: Number) -> Outcome {
  Calculator { x, angle_unit: :grads }.evaluate(function)
}

// The answer, or the flag's name if there is one.
pub fn display(outcome: Outcome) -> Text {
  if outcome.flag is some(flag) { return flag.name }
  "{outcome.value else panic("there's neither a value nor a flag")}"
}

pub fn is_close(outcome: Outcome, truth: Real, limit: F64 = tolerance) -> Bool {
  outcome.flag is none and outcome.value is some(value) and reference.error(value, truth) <= limit
}

// Returns a positive number. Half of them are just above or below a power of ten.
pub fn draw(edit rng: random.Rng, least_exponent: Int, greatest_exponent: Int) -> Number {
  offset = rng.below(10.pow(rng.below(10)))
  significand = match rng.below(4) {
    0 => 1_000_000_000 + offset
    1 => 9_999_999_999 - offset
    else => 1_000_000_000 + rng.below(9_000_000_000)
  }

  exponent = least_exponent + rng.below(greatest_exponent - least_exponent + 1)
  number("{significand}e{exponent - 9}")
}

pub fn negated(x: Number) -> Number {
  Number.from_parts(not x.is_negative, x.digits, x.exponent) else panic("zero has no sign")
}
