import bcdmath { Function, Number }
import random
import ./helpers { display, draw, in_radians, is_close, negated, number, outcome }
import ./reference { real }

fn degrees(function: Function, x: Str) -> Text { display(outcome(function, number(x))) }

test degrees {
  :sin, "0"               => "0"
  :sin, "30"              => "0.5"
  :cos, "60"              => "0.5"
  :sin, "210"             => "-0.5"
  :sin, "90"              => "1"
  :cos, "0"               => "1"
  :cos, "180"             => "-1"
  :sin, "180"             => "0"
  :sin, "-180"            => "0"
  :cos, "90"              => "0"
  :cos, "270"             => "0"
  :sin, "20"              => "0.3420201433"
  :sin, "160"             => "0.3420201433"
  :cos, "70"              => "0.3420201433"
  :sin, "-20"             => "-0.3420201433"
  :cos, "110"             => "-0.3420201433"
  :sin, "3600000030"      => "0.5"
  :sin, "1e99"            => "-0.984807753"
  :cos, "1e99"            => "0.1736481777"
  :sin, "179.9999999"     => "1.745329252e-9"
  :cos, "89.99999999"     => "1.745329252e-10"
  :sin, "1e-99"           => "underflow"
  :cos, "1e-99"           => "1"

  // These are on either side of the least sine that rounds to 1e-99.
  :sin, "5.729577951e-98" => "underflow"
  :sin, "5.729577952e-98" => "1e-99"
}

expect outcome(:sin, number("1e-99")).value == Number.zero()

fn radians(function: Function, x: Str) -> Text { display(in_radians(function, number(x))) }

test radians {
  :sin, "0"              => "0"
  :cos, "0"              => "1"
  :sin, "1"              => "0.8414709848"
  :cos, "1"              => "0.5403023059"
  :sin, "3.141592654"    => "-4.102067615e-10"
  :cos, "1.570796327"    => "-2.051033808e-10"
  :cos, "0.00002"        => "0.9999999998"
  :sin, "1e-99"          => "1e-99"
  :sin, "1e22"           => "-0.8522008498"
  :cos, "1e22"           => "0.5232147854"
  :sin, "9.999999999e99" => "-0.9612081681"
}

fn is_right_in_degrees(x: Number) -> Bool {
  is_close(outcome(:sin, x), reference.sin_of_degrees(real(x)))
    and is_close(outcome(:cos, x), reference.cos_of_degrees(real(x)))
}

fn is_right_in_radians(x: Number) -> Bool {
  is_close(in_radians(:sin, x), reference.sin(real(x)))
    and is_close(in_radians(:cos, x), reference.cos(real(x)))
}

test "every whole degree of a turn is right" {
  for n in 0..=360 { expect is_right_in_degrees(number("{n}")) }
}

test "sines and cosines agree with the series" (seed: u64) {
  var rng = random.new(seed)
  for x in [draw(edit rng, -97, -1), draw(edit rng, -8, 2), negated(draw(edit rng, 0, 99))] {
    expect is_right_in_degrees(x) and is_right_in_radians(x)
  }
}

test "an angle just off a multiple of a quarter turn is right" (seed: u64) {
  var rng = random.new(seed)
  quarters = 1 + rng.below(11)
  offset = rng.below(2001) - 1000
  expect is_right_in_degrees(number("{quarters * 900_000_000 + offset}e-7"))
  expect is_right_in_radians(number("{quarters * 157_079_633 + offset}e-8"))
}

test "the radians that are nearest to a multiple of a quarter turn are right" {
  x = each("8248.251512", "8188094882e64", "4125967807e14", "6266629807e47")
  expect is_right_in_radians(number(x))
}

// A tangent can't tell if one half turn too many was removed, but a sine changes its sign.
test "half turns are counted rightly at every exponent" {
  digits = each("1", "7.123456789", "9.753197531")
  for exponent in 0..=99 {
    x = number("{digits}e{exponent}")
    expect is_right_in_degrees(x) and is_right_in_radians(x)
  }
}
