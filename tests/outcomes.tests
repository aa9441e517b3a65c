// Whole outcomes, value and flag, for any key on any calculator. The other files choose arguments
// that suit their function. This one gives each key either sign and any size of both operands, in
// every angle unit, and works out from the series what should happen.

import bcdmath { AngleUnit, Calculator, Function, Number }
import random
import ./helpers { draw, negated, number, power_tolerance, tolerance }
import ./reference { Real, error, ln_10, modulo, real, times, whole }

// Returns none outside the function's domain.
fn true_value(calculator: Calculator, function: Function) -> Real? {
  x = real(calculator.x)
  is_in_degrees = calculator.angle_unit is :degrees
  is_in_grads = calculator.angle_unit is :grads
  match function {
    :ln | :log10 if x.sign() <= 0 => none
    :ln => reference.ln(x)
    :log10 => reference.log10(x)
    :exp => exp(x)
    :exp10 => exp(times(x, ln_10))
    :power => power(real(calculator.y), x)
    :tan if is_in_degrees => tan_of_degrees(x)
    :tan if is_in_grads => tan_of_grads(x)
    :tan => reference.tan(x)
    :atan if is_in_degrees => reference.to_degrees(reference.atan(x))
    :atan if is_in_grads => reference.to_grads(reference.atan(x))
    :atan => reference.atan(x)
    :sin if is_in_degrees => reference.sin_of_degrees(x)
    :sin if is_in_grads => reference.sin_of_grads(x)
    :sin => reference.sin(x)
    :cos if is_in_degrees => reference.cos_of_degrees(x)
    :cos if is_in_grads => reference.cos_of_grads(x)
    :cos => reference.cos(x)
    :asin | :acos if x.abs().compare(whole(1)) > 0 => none
    :asin if is_in_degrees => reference.to_degrees(reference.asin(x))
    :asin if is_in_grads => reference.to_grads(reference.asin(x))
    :asin => reference.asin(x)
    :acos if is_in_degrees => reference.to_degrees(reference.acos(x))
    :acos if is_in_grads => reference.to_grads(reference.acos(x))
    :acos => reference.acos(x)
  }
}

// The series can't reach e^1e99. Beyond e^±240, all that matters is which end of the range it's
// past.
fn exp(x: Real) -> Real {
  reference.exp(if x.abs().compare(whole(240)) > 0 { whole(240 * x.sign()) } else { x })
}

fn power(y: Real, x: Real) -> Real? {
  if y.is_zero() {
    return if x.sign() > 0 { whole(0) } else { none }
  }

  size = exp(times(x, reference.ln(y.abs())))
  if not y.negative or modulo(x, whole(2)).is_zero() { return size }
  if modulo(x, whole(2)) == whole(1) { size.neg() } else { none }
}

fn tan_of_degrees(x: Real) -> Real? {
  angle = modulo(x, whole(180))
  if angle == whole(90) { none } else { reference.tan(reference.to_radians(angle)) }
}

fn tan_of_grads(x: Real) -> Real? {
  angle = modulo(x, whole(200))
  if angle == whole(100) { none } else { reference.tan(reference.from_grads(angle)) }
}

const largest = number("9.999999999e99")
const smallest = number("1e-99")

fn is_right(calculator: Calculator, function: Function) -> Bool {
  outcome = calculator.evaluate(function)
  truth = true_value(calculator, function) else return outcome.flag == :domain
  limit = if function is :power { power_tolerance } else { tolerance }

  // A flag stands for the ten-digit number just outside the range, which has the same tolerance.
  size = truth.abs()
  match outcome.flag {
    none => outcome.value is some(value) and error(value, truth) <= limit
    some(:domain) => false
    some(:overflow) => size.compare(real(largest)) > 0 and error(largest, size) >= 1.0 - limit
    some(:underflow) => {
      not size.is_zero()
        and size.compare(real(smallest)) < 0
        and error(smallest, size) >= 1.0 - limit
    }
  }
}

// Zero, the ends of the range, and numbers at or beside a place where some function changes method.
const landmarks: List<Number> = [
  "1e-99", "9e-12", "5e-11", "1e-8", "1e-7", "0.1", "0.5", "0.9999999999", "1", "1.000000001", "2",
  "3", "9.999999999", "10", "45", "50", "90", "99", "100", "180", "200", "999.9999999", "1000",
  "9999999999", "1e13", "1e99", "9.999999999e99",
].flat_map(text => [number(text), negated(number(text))]) + [Number.zero()]

test "each function of x is right at every landmark" {
  function = each(Function.all.filter(function => function is not :power))
  (x, angle_unit) = (each(landmarks), each(AngleUnit.all))
  expect is_right(Calculator { x, angle_unit }, function)
}

test "a power is right at every pair of landmarks" {
  expect is_right(Calculator { x: each(landmarks), y: each(landmarks) }, :power)
}

fn draw_operand(edit rng: random.Rng) -> Number {
  size = match rng.below(5) {
    0 => number("{1 + rng.below(1000)}")
    1 => draw(edit rng, -2, 2)
    2 => draw(edit rng, -14, 14)
    3 => draw(edit rng, -99, 99)
    else => return landmarks[rng.below(landmarks.size)]
  }

  if rng.below(2) == 0 { negated(size) } else { size }
}

test "every key is right, whatever the operands and the unit" (seed: u64, angle_unit: AngleUnit) {
  var rng = random.new(seed)
  calculator = Calculator { x: draw_operand(edit rng), y: draw_operand(edit rng), angle_unit }
  for function in Function.all { expect is_right(calculator, function) }
}
