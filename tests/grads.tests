import bcdmath { Calculator, Function }
import ./helpers { display, in_grads, number }

fn grads(function: Function, x: Str) -> Text { display(in_grads(function, number(x))) }

test grads {
  :sin, "50"      => "0.7071067812"
  :tan, "50"      => "1"
  :sin, "0"       => "0"
  :cos, "0"       => "1"
  :cos, "20"      => "0.9510565163"
  :sin, "-37.5"   => "-0.555570233"
  :tan, "12.5"    => "0.1989123674"
  :cos, "135"     => "-0.5224985647"
  :tan, "0.001"   => "1.570796327e-5"
  :sin, "63.4718" => "0.8398531891"
  :cos, "63.4718" => "0.5428136151"
  :atan, "1"      => "50"
  :atan, "0.12"   => "7.60308157"
  :atan, "-2"     => "-70.48327647"
  :asin, "0.5"    => "33.33333333"
  :asin, "-1"     => "-100"
  :acos, "0.8"    => "40.96655294"
  :acos, "1"      => "0"
  :acos, "0"      => "100"
  :acos, "-1"     => "200"
  :ln, "2"        => "0.6931471806"
  :asin, "2"      => "domain"
}

test "a logarithm and a power have the steps that they have in degrees" {
  (function, x, answer) = each((Function.ln, "2", "0.6931471806"), (Function.power, "10", "1024"))
  in_degrees = Calculator { x: number(x), y: number("2") }
  outcome = Calculator { ..in_degrees, angle_unit: :grads }.evaluate(function)
  expect display(outcome) == answer and outcome.steps == in_degrees.evaluate(function).steps
}
