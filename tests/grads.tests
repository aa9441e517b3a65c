import bcdmath { AngleUnit, Calculator, Function, Number, Steps }
import random
import ./helpers { display, draw, in_grads, negated, number, outcome }

fn grads(function: Function, x: Str) -> Text { display(in_grads(function, number(x))) }

test grads {
  :sin, "50"               => "0.7071067812"
  :tan, "50"               => "1"
  :sin, "0"                => "0"
  :cos, "0"                => "1"
  :cos, "20"               => "0.9510565163"
  :sin, "-37.5"            => "-0.555570233"
  :tan, "12.5"             => "0.1989123674"
  :cos, "135"              => "-0.5224985647"
  :tan, "0.001"            => "1.570796327e-5"
  :sin, "63.4718"          => "0.8398531891"
  :cos, "63.4718"          => "0.5428136151"
  :atan, "1"               => "50"
  :atan, "0.12"            => "7.60308157"
  :atan, "-2"              => "-70.48327647"
  :asin, "0.5"             => "33.33333333"
  :asin, "-1"              => "-100"
  :acos, "0.8"             => "40.96655294"
  :acos, "1"               => "0"
  :acos, "0"               => "100"
  :acos, "-1"              => "200"
  :ln, "2"                 => "0.6931471806"
  :asin, "2"               => "domain"

  // The axes, and the angles just off them.
  :tan, "100"              => "domain"
  :tan, "-300"             => "domain"
  :tan, "9999999900"       => "domain"
  :tan, "90"               => "6.313751515"
  :tan, "200"              => "0"
  :sin, "-200"             => "0"
  :cos, "300"              => "0"
  :tan, "99.99999999"      => "6366197724"
  :sin, "399.9999999"      => "-1.570796327e-9"

  // The ends of the range. The last two sines are on either side of the least that rounds to 1e-99.
  :cos, "9.999999999e99"   => "1"
  :atan, "-9.999999999e99" => "-100"
  :atan, "1e-99"           => "6.366197724e-98"
  :tan, "1e-99"            => "underflow"
  :sin, "6.366197723e-98"  => "underflow"
  :sin, "6.366197724e-98"  => "1e-99"
}

test "a logarithm and a power have the steps that they have in degrees" {
  (function, x, answer) = each((Function.ln, "2", "0.6931471806"), (Function.power, "10", "1024"))
  in_degrees = Calculator { x: number(x), y: number("2") }
  outcome = Calculator { ..in_degrees, angle_unit: :grads }.evaluate(function)
  expect display(outcome) == answer and outcome.steps == in_degrees.evaluate(function).steps
}

test "a key that has nothing to do with angles ignores the unit" (seed: u64, unit: AngleUnit) {
  var rng = random.new(seed)
  (size, y) = (draw(edit rng, -3, 3), draw(edit rng, -3, 3))
  for x in [size, negated(size)] {
    for function in [Function.ln, Function.log10, Function.exp, Function.exp10, Function.power] {
      expect Calculator { x, y, angle_unit: unit }.evaluate(function)
        == Calculator { x, y }.evaluate(function)
    }
  }
}

test "of the whole grads, just the odd multiples of 100 have no tangent" {
  for n in -800..=800 {
    expect (grads(:tan, "{n}") == "domain") == (n.floor_mod(200) == 100)
  }
}

// Tries n × 10^exponent grads, which is nine tenths as many degrees. It takes one more subtraction.
fn expect_same_as_degrees(n: Int, exponent: Int) {
  (x, degrees) = (number("{n}e{exponent}"), number("{9 * n}e{exponent - 1}"))
  for function in [Function.sin, Function.cos, Function.tan] {
    (of_grads, of_degrees) = (in_grads(function, x), outcome(function, degrees))
    expect display(of_grads) == display(of_degrees)
    expect of_grads.steps == Steps { ..of_degrees.steps, additions: of_degrees.steps.additions + 1 }
  }
}

test "an angle gets the same answers in grads as in degrees" (seed: u64) {
  var rng = random.new(seed)
  for exponent in [-98, -9, -8, -7, rng.below(10), rng.below(189) - 98] {
    n = rng.below(10.pow(1 + rng.below(9)))
    expect_same_as_degrees(if rng.below(2) == 0 { n } else { -n }, exponent)
  }
}

// A search found these, whose sines are within 10^-8 of a last digit's unit from halfway.
test "the two units agree where a sine is very near halfway" {
  n = each(137927761, 216649729, 283509589, 550122263, 555510932, 725185634, 873177126, 935148338)
  expect_same_as_degrees(n, -7)
}
