// Whole outcomes, value and flag, for any key on any calculator. The other files choose arguments
// that suit their function. This one gives each key either sign and any size of both operands, in
// every angle unit.

import bcdmath { AngleUnit, Calculator, Function, Number }
import random
import ./helpers { draw, negated, number }
import ./truth { is_right }

// Zero, the ends of the range, and numbers at or beside a place where some function changes method.
const landmarks: List<Number> = [
  "1e-99", "9e-12", "5e-11", "1e-8", "1e-7", "0.1", "0.5", "0.9999999999", "1", "1.000000001", "2",
  "3", "9.999999999", "10", "45", "50", "90", "99", "100", "180", "200", "999.9999999", "1000",
  "9999999999", "1e13", "1e99", "9.999999999e99",
].flat_map(text => [number(text), negated(number(text))]) + [Number.zero()]

test "each function of x is right at every landmark" {
  function = each(Function.all.filter(function => function is not :power))
  (x, angle_unit) = (each(landmarks), each(AngleUnit.all))
  expect is_right(Calculator { x, angle_unit }, function)
}

test "a power is right at every pair of landmarks" {
  expect is_right(Calculator { x: each(landmarks), y: each(landmarks) }, :power)
}

fn draw_operand(edit rng: random.Rng) -> Number {
  size = match rng.below(5) {
    0 => number("{1 + rng.below(1000)}")
    1 => draw(edit rng, -2, 2)
    2 => draw(edit rng, -14, 14)
    3 => draw(edit rng, -99, 99)
    else => return landmarks[rng.below(landmarks.size)]
  }

  if rng.below(2) == 0 { negated(size) } else { size }
}

test "every key is right, whatever the operands and the unit" (seed: u64, angle_unit: AngleUnit) {
  var rng = random.new(seed)
  calculator = Calculator { x: draw_operand(edit rng), y: draw_operand(edit rng), angle_unit }
  for function in Function.all { expect is_right(calculator, function) }
}
