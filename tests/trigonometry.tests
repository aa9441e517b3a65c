// Sines, cosines and tangents, compared with their true values in every unit. symmetry.tests
// compares them with each other.

import bcdmath { AngleUnit, Calculator, Number }
import random
import ./helpers { draw, exact_units, negated, number, ratios }
import ./truth { is_right }

fn expect_right_ratios(x: Number, angle_unit: AngleUnit) {
  for function in ratios { expect is_right(Calculator { x, angle_unit }, function) }
}

test "every whole degree or grad of a turn is right" {
  (unit, right_angle) = each(exact_units)
  for n in 0..=4 * right_angle { expect_right_ratios(number("{n}"), unit) }
}

test "sines, cosines and tangents agree with the series" (seed: u64) {
  var rng = random.new(seed)
  for unit in AngleUnit.all {
    for x in [draw(edit rng, -99, -1), draw(edit rng, -8, 2)] { expect_right_ratios(x, unit) }
    for reach in [3, 14, 99] { expect_right_ratios(negated(draw(edit rng, 0, reach)), unit) }
  }
}

test "an angle just off a multiple of a quarter turn is right" (seed: u64) {
  var rng = random.new(seed)

  // Each row has a quarter turn's digits, their exponent, and how many of them fit in ten digits.
  for (unit, quarter, exponent, most) in [
    (AngleUnit.degrees, 900_000_000, -7, 11),
    (AngleUnit.radians, 157_079_633, -8, 63),
    (AngleUnit.grads, 1_000_000_000, -7, 9),
  ] {
    digits = (1 + rng.below(most)) * quarter + rng.below(2001) - 1000
    expect_right_ratios(number("{digits}e{exponent}"), unit)
  }
}

test "the radians that are nearest to a multiple of a quarter turn are right" {
  x = each("8248.251512", "8188094882e64", "4125967807e14", "6266629807e47")
  expect_right_ratios(number(x), :radians)
}

// A tangent can't tell if one half turn too many was removed, but a sine changes its sign.
test "half turns are counted rightly at every exponent" {
  (digits, unit) = (each("1", "7.123456789", "9.753197531"), each(AngleUnit.all))
  for exponent in -99..=99 { expect_right_ratios(number("{digits}e{exponent}"), unit) }
}
