// What each key should give, by the reference's series, and how near to that it has to be.

import bcdmath { Calculator, Function }
import ./helpers { number }
import ./reference { Real, error, from_radians, ln_10, modulo, real, times, whole }

// The most that an answer may be off, in units of its last digit. Perfect rounding would be 0.5.
const tolerance = 0.51

// A power magnifies the error in its base's logarithm by up to 230 times.
const power_tolerance = 0.53

const largest = number("9.999999999e99")
const smallest = number("1e-99")

// Whether a key gives the right value, or the right flag.
pub fn is_right(calculator: Calculator, function: Function) -> Bool {
  outcome = calculator.evaluate(function)
  truth = true_value(calculator, function) else return outcome.flag == :domain
  limit = if function is :power { power_tolerance } else { tolerance }

  // A flag stands for the ten-digit number just outside the range, which has the same tolerance.
  size = truth.abs()
  match outcome.flag {
    none => outcome.value is some(value) and error(value, truth) <= limit
    some(:domain) => false
    some(:overflow) => size.compare(real(largest)) > 0 and error(largest, size) >= 1.0 - limit
    some(:underflow) => {
      not size.is_zero()
        and size.compare(real(smallest)) < 0
        and error(smallest, size) >= 1.0 - limit
    }
  }
}

// Returns none outside the function's domain.
fn true_value(calculator: Calculator, function: Function) -> Real? {
  (x, unit) = (real(calculator.x), calculator.angle_unit)
  match function {
    :ln | :log10 if x.sign() <= 0 => none
    :ln => reference.ln(x)
    :log10 => reference.log10(x)
    :exp => exp(x)
    :exp10 => exp(times(x, ln_10))
    :power => power(real(calculator.y), x)
    :sin => reference.sin(x, unit)
    :cos => reference.cos(x, unit)
    :tan => reference.tan(x, unit)
    :asin | :acos if x.abs().compare(whole(1)) > 0 => none
    :asin => from_radians(reference.asin(x), unit)
    :acos => from_radians(reference.acos(x), unit)
    :atan => from_radians(reference.atan(x), unit)
  }
}

// The series can't reach e^1e99. Beyond e^±240, all that matters is which end of the range it's
// past.
fn exp(x: Real) -> Real {
  reference.exp(if x.abs().compare(whole(240)) > 0 { whole(240 * x.sign()) } else { x })
}

fn power(y: Real, x: Real) -> Real? {
  if y.is_zero() {
    return if x.sign() > 0 { whole(0) } else { none }
  }

  size = exp(times(x, reference.ln(y.abs())))
  if not y.negative or modulo(x, whole(2)).is_zero() { return size }
  if modulo(x, whole(2)) == whole(1) { size.neg() } else { none }
}
