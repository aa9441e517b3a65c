// The step counts. A count of uses is checked by what it stands for: the factors or rotations that
// it names have to make up the argument.

import bcdmath { AngleUnit, Calculator, Function, Outcome, Steps }
import random
import ./helpers { display, draw, negated, number, press, raise, ratios }
import ./reference { Real, ln_10, modulo, over, pi, real, ten_to_minus, times, whole }

const factor_logarithms: List<Real> =
  List.filled_by(14, j => reference.ln(whole(1).add(ten_to_minus(j))))

const rotation_angles: List<Real> = List.filled_by(14, j => reference.atan(ten_to_minus(j)))

fn uses(outcome: Outcome) -> List<Int> { outcome.steps.uses.map(count => Int(count)) }

// Whether the uses add up to a total, apart from less than one step of the stage `last`. The
// registers' rounding may take them just past it.
fn make_up(counts: [Int], sizes: [Real], total: Real, last: Size) -> Bool {
  var left = total
  for j, count in counts { left = left.sub(sizes[j].mul_int(count)) }
  rounding = ten_to_minus(11)
  left.compare(rounding.neg()) > 0 and left.compare(sizes[last].add(rounding)) < 0
}

fn smaller(a: Real, b: Real) -> Real {
  if a.compare(b) < 0 { a } else { b }
}

test "a logarithm's factors make up what's left of x after its decades" (seed: u64) {
  var rng = random.new(seed)
  for x in [draw(edit rng, -99, 99), draw(edit rng, -1, 0)] {
    ratio = modulo(reference.ln(real(x)).abs().add(ten_to_minus(50)), ln_10)
    expect make_up(uses(press(:ln, x)), factor_logarithms, ratio, 8)
    expect uses(press(:log10, x)) == uses(press(:ln, x))
  }
}

test "an exponential's factors make up the digits of its answer" (seed: u64) {
  var rng = random.new(seed)
  size = draw(edit rng, -9, 1)
  for x in [size, negated(size)] {
    expect make_up(uses(press(:exp, x)), factor_logarithms, modulo(real(x), ln_10), 7)
  }

  fraction = draw(edit rng, -9, -1)
  for x in [fraction, negated(fraction)] {
    digits = times(modulo(real(x), whole(1)), ln_10)
    expect make_up(uses(press(:exp10, x)), factor_logarithms, digits, 7)
  }
}

test "a power's factors are its logarithm's and its exponential's together" (seed: u64) {
  var rng = random.new(seed)

  // The product stays between 0 and ln 10, so there are no decades to remove from it.
  (y, x) = (draw(edit rng, 0, 0), draw(edit rng, -3, -1))
  of_logarithm = uses(press(:ln, y))
  of_both = uses(raise(y, x))
  rest = List.filled_by(14, j => of_both[j] - of_logarithm[j])
  expect rest.all(count => count >= 0)
  expect make_up(rest, factor_logarithms, times(real(x), reference.ln(real(y))), 7)
}

test "a tangent's rotations make up the angle to the nearest axis" (seed: u64) {
  var rng = random.new(seed)
  quarter_turn = over(pi, whole(2))
  x = draw(edit rng, 0, 9)
  for unit in AngleUnit.all {
    past = modulo(reference.to_radians(real(x), unit), quarter_turn)
    to_axis = smaller(past, quarter_turn.sub(past))
    expect make_up(uses(press(:tan, x, unit)), rotation_angles, to_axis, 5)
  }

  small = draw(edit rng, -9, -1)
  expect make_up(uses(press(:tan, small, :radians)), rotation_angles, real(small), 5)
}

test "a sine's or a cosine's rotations are the tangent's" (seed: u64) {
  var rng = random.new(seed)
  for x in [draw(edit rng, -9, 2), negated(draw(edit rng, 0, 99))] {
    for function in [Function.sin, Function.cos] {
      for unit in AngleUnit.all {
        expect uses(press(function, x, unit)) == uses(press(:tan, x, unit))
      }
    }
  }
}

test "an arctangent's rotations make up the angle to the nearest axis" (seed: u64) {
  var rng = random.new(seed)
  x = draw(edit rng, -9, 9)
  angle = reference.atan(smaller(real(x), over(whole(1), real(x))))
  for unit in AngleUnit.all {
    expect make_up(uses(press(:atan, x, unit)), rotation_angles, angle, 5)
  }
}

test "an arcsine's or an arccosine's rotations make up the angle to the nearest axis" (seed: u64) {
  var rng = random.new(seed)
  for x in [draw(edit rng, -9, -1), draw(edit rng, -1, -1)] {
    angle = smaller(reference.asin(real(x)), reference.acos(real(x)))
    for unit in AngleUnit.all {
      expect make_up(uses(press(:asin, x, unit)), rotation_angles, angle, 5)
      expect make_up(uses(press(:acos, negated(x), unit)), rotation_angles, angle, 5)
    }
  }
}

// The additions, and then the uses as a row of digits.
fn summary(steps: Steps) -> (Int, Text) {
  used = (steps.uses.find_last_where(count => count > 0) else -1) + 1
  (steps.additions, steps.uses[..used].map(count => "{count}").join(""))
}

test "the additions are those that the method needs" {
  // 2.4442 is 2 × 1.1² × 1.01. One subtraction finds its gap from 1. Each of the four factors takes
  // an addition and a subtraction, and then an addition of its logarithm.
  expect summary(press(:ln, number("2.4442")).steps) == (1 + 4 * 3, "121")

  // Each of the 12 factors takes a subtraction and an addition. One more adds the remainder to 1.
  expect summary(press(:exp, number("1")).steps) == (12 * 2 + 1, "13210221")

  // Multiplying 12 by ln 10 takes 1 + 2 additions, and 27.63102111|59 is rounded up by another.
  expect summary(press(:ln, number("1e12")).steps) == (3 + 1, "")

  // The angle is too small to rotate by, and dividing it by 1 takes 2 + 5 subtractions.
  expect summary(press(:tan, number("2.5e-20"), :radians).steps) == (7, "")

  // Dividing 1 by 3 gives a 0 and fourteen 3s. That's taken from π/2, which is then rounded up.
  expect summary(press(:atan, number("3e20"), :radians).steps) == (14 * 3 + 1 + 1, "")
}

test "a sine's additions are those of each part of its method" {
  // The cotangent is 4e19, which takes 4 subtractions, and 4 additions to square. One more adds 1.
  // The root takes 33 and twice its digit, and dividing 1 by that takes 2 + 5.
  expect summary(press(:sin, number("2.5e-20"), :radians).steps) == (4 + 4 + 1 + 33 + 2 * 4 + 7, "")

  // 450 is brought down to 90 by subtracting 180 twice, and then folded to 0.
  expect summary(press(:sin, number("450"), :degrees).steps) == (3, "")
  expect summary(press(:cos, number("450"), :degrees).steps) == (3, "")

  // An underflow is only found at the end, so it has all the steps of a larger angle.
  tiny = press(:sin, number("1e-99"), :degrees)
  expect tiny.flag == :underflow and tiny.steps == press(:sin, number("1e-50"), :degrees).steps
}

test "an arcsine's additions are those of each part of its method" {
  // 1 - x and 1 + x are both 1, and their product takes another addition. Its root takes 33 + 2.
  // Dividing by 1 takes 2 + 5 subtractions, once for the slope and once for its arctangent.
  expect summary(press(:asin, number("2.5e-20"), :radians).steps) == (2 + 1 + 35 + 2 * 7, "")

  // The angle for 1 is 0, which takes no work. That's taken from π, and then rounded up.
  expect summary(press(:acos, number("-1"), :radians).steps) == (2, "")
}

test "an angle in grads takes one more subtraction than the same angle in degrees" {
  (grads, degrees) = each(("0.5", "0.45"), ("50", "45"), ("500", "450"), ("3e20", "2.7e20"))
  function = each(ratios)
  (additions, rotations) = summary(press(function, number(degrees), :degrees).steps)
  expect summary(press(function, number(grads), :grads).steps) == (additions + 1, rotations)
}

test "an inverse in grads counts the multiplication that converts it" {
  // The angle takes 2 + 5 subtractions, as in radians, and as many additions to multiply. Another
  // rounds 1.591549430|9 up.
  expect summary(press(:atan, number("2.5e-20"), :grads).steps) == (7 + 7 + 1, "")
}

fn answer_and_steps(function: Function, x: Str, unit: AngleUnit) -> (Text, (Int, Text)) {
  result = press(function, number(x), unit)
  (display(result), summary(result.steps))
}

test answer_and_steps {
  // A tangent repeats every half turn, so a huge angle's reduction stops a stage before a sine's.
  :tan, "1e12", :degrees         => ("-5.67128182", (198, "017486"))
  :sin, "1e12", :degrees         => ("-0.984807753", (470, "017486"))
  :cos, "1e12", :degrees         => ("0.1736481777", (519, "017486"))
  :tan, "-1234567891", :grads    => ("-7.026366229", (143, "01417"))
  :sin, "-1234567891", :grads    => ("0.9900236577", (377, "01417"))
  :tan, "1.234567891e11", :grads => ("domain", (46, ""))
  :tan, "100", :radians          => ("-0.5872139152", (183, "053262"))
  :cos, "100", :radians          => ("0.8623188723", (478, "053262"))
}

test "a tangent can use its first rotation ten times" {
  uses = press(:tan, number("0.09999999999"), :radians).steps.uses
  expect uses == [0, 0, 10, 0, 0, 0, 0, 0, 0, 0, 0, 0, 0, 0]
}

test "ten to a whole power only uses factors if the power is negative" {
  expect summary(press(:exp10, number("16")).steps) == (8, "")
  expect summary(press(:exp10, number("-16")).steps) == (67, "32326732")
}

fn power_steps(y: Str, x: Str) -> (Int, Text) { summary(raise(number(y), number(x)).steps) }

test "a short whole power counts its multiplications, and uses no factors" {
  // Each of four multiplications by 105 takes 1 + 5 additions, and another rounds the half up.
  expect power_steps("1.05", "5") == (4 * 6 + 1, "")
  expect power_steps("-1.05e-7", "5") == (4 * 6 + 1, "")
  expect power_steps("1.05e20", "5") == (4 * 6 + 1, "")
  expect power_steps("1234567891", "1") == (0, "")

  // Dividing 1 by 32768 takes a subtraction for each unit in the digits of 30517578125.
  expect power_steps("32768", "-1") == (44 + 1, "")
  expect power_steps("2", "-15") == (14 * 2 + 44 + 1, "")
}

test "a whole power that isn't short has the steps of its logarithm and exponential alone" {
  // Each is just too long to be short. Finding that out mustn't add to its count.
  expect power_steps("2", "16") == (136, "35172224")
  expect power_steps("23456789", "2") == (276, "3497481284")
  expect power_steps("1.05", "7").0 == 315
  expect power_steps("1.5", "-11").0 == 259
}

test "a negative base's power has the steps of the positive base's" {
  expect power_steps("-1.1", "21").0 == 146
  expect power_steps("-1.1", "21") == power_steps("1.1", "21")
}

test "a power takes no steps if either operand is 0" {
  expect power_steps("0", "3") == (0, "") and power_steps("-7", "0") == (0, "")
}

test "an outcome with a flag has the steps that were taken before it was found" {
  // 450 is brought down to 90 by subtracting 180 twice.
  undefined = press(:tan, number("450"), :degrees)
  expect undefined.flag == :domain and summary(undefined.steps) == (2, "")

  // These are only out of range once they're rounded. They have the same factors as 10^0.5, and
  // take the digits of their whole parts more subtractions. A negative one takes yet another.
  (additions, factors) = summary(press(:exp10, number("0.5")).steps)
  (huge, tiny) = (press(:exp10, number("123.5")), press(:exp10, number("-123.5")))
  expect huge.flag == :overflow and summary(huge.steps) == (additions + 6, factors)
  expect tiny.flag == :underflow and summary(tiny.steps) == (additions + 7, factors)

  expect press(:ln, number("-1")).steps == Steps {}
}

test "the counts start again at each key" {
  var calculator = Calculator { x: number("2") }
  _ = calculator.apply(:exp)
  expect calculator.apply(:ln).steps == press(:ln, number("7.389056099")).steps
}
