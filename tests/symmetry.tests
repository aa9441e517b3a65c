// Answers that are equal in geometry have to be equal to the last digit, and so do their flags.

import bcdmath { AngleUnit, Function, Number, Steps }
import big { Integer }
import random
import ./helpers { display, draw, exact_units, number, press, ratios, shown }
import ./reference

fn opposite(answer: Str) -> Text {
  if answer == "0" or answer == "underflow" { return answer }
  answer.strip_prefix("-") else "-{answer}"
}

// Tries every sine and cosine within two turns that has the same size as the sine of a ×
// 10^-places.
fn expect_symmetry(a: Int, places: Size, unit: AngleUnit, right_angle: Int) {
  quarter = right_angle * 10.pow(places)
  sine = shown(:sin, "{a}e-{places}", unit)
  for turns in -2..=1 {
    for (function, angle, expected) in [
      (Function.sin, a, sine),
      (Function.cos, quarter - a, sine),
      (Function.cos, a - quarter, sine),
      (Function.sin, 2 * quarter - a, sine),
      (Function.sin, -a, opposite(sine)),
      (Function.cos, quarter + a, opposite(sine)),
      (Function.sin, 2 * quarter + a, opposite(sine)),
      (Function.cos, 3 * quarter - a, opposite(sine)),
    ] {
      expect shown(function, "{angle + 4 * quarter * turns}e-{places}", unit) == expected
    }
  }
}

test "the symmetries hold at every whole degree or grad" {
  (unit, right_angle) = each(exact_units)
  for a in 0..=right_angle { expect_symmetry(a, 0, unit, right_angle) }
}

test "the symmetries hold for angles of any size" (seed: u64) {
  var rng = random.new(seed)
  for (unit, right_angle) in exact_units {
    a = rng.below(min(right_angle * 10_000_000, 10.pow(1 + rng.below(9))))
    expect_symmetry(a, 7, unit, right_angle)
  }
}

// A search found these, whose sines are within a millionth of a last digit's unit from halfway.
test "the symmetries hold where a sine is very near halfway" {
  a = each(3631596, 6844429, 30303402, 35364542, 192646562, 390432304, 626217406, 864729498)
  expect_symmetry(a, 7, :degrees, 90)
}

test "the symmetries hold where a sine of grads is very near halfway" {
  expect_symmetry(each(216649729, 283509589, 555510932, 935148338), 7, :grads, 100)
}

fn expect_same_ratios(x: Str, z: Str, unit: AngleUnit) {
  for function in ratios { expect shown(function, x, unit) == shown(function, z, unit) }
}

test "adding full turns never changes an answer" (seed: u64) {
  var rng = random.new(seed)
  for (unit, right_angle) in exact_units {
    for places in 0..=7 {
      // Both angles have this many decimal places, and at most ten digits.
      turn = 4 * right_angle * 10.pow(places)
      angle = rng.below(min(turn, 10.pow(1 + rng.below(10))))
      turns = rng.below((9_999_999_999 - angle) / turn + 1)
      for turned in [angle + turns * turn, angle - turns * turn, angle - turn] {
        expect_same_ratios("{turned}e-{places}", "{angle}e-{places}", unit)
      }
    }
  }
}

test "a full turn changes nothing across zero, or from under a degree" {
  (angle, turned, tangent) = each(
    ("-30", "330", "-0.5773502692"),
    ("0.5", "360.5", "0.008726867791"),
    ("-0.5", "359.5", "-0.008726867791"),
    ("1e-7", "-359.9999999", "1.745329252e-9"),
    ("-90", "270", "domain"),
    ("0", "-360", "0"),
  )

  expect shown(:tan, angle, :degrees) == tangent
  expect_same_ratios(turned, angle, :degrees)
}

test "a huge angle has the answers of what's left after its full turns" (seed: u64) {
  var rng = random.new(seed)
  for zeros in 0..=90 {
    angle = reference.ten_to(zeros).mul_int(rng.below(10_000_000_000))
    for (unit, right_angle) in exact_units {
      turn = Integer.from_int(4 * right_angle)
      division = angle.div_rem_floor(turn) else panic("a turn isn't zero")
      expect_same_ratios("{angle}", "{division.remainder}", unit)
    }
  }
}

test "a minus sign negates a sine, and leaves a cosine alone" (seed: u64, unit: AngleUnit) {
  var rng = random.new(seed)
  for x in [draw(edit rng, -99, -96), draw(edit rng, -3, 3), draw(edit rng, -99, 99)] {
    expect shown(:sin, "-{x}", unit) == opposite(shown(:sin, "{x}", unit))
    expect shown(:cos, "-{x}", unit) == shown(:cos, "{x}", unit)
  }
}

test "a minus sign negates an arcsine" (seed: u64, unit: AngleUnit) {
  var rng = random.new(seed)
  for x in [Number.one(), draw(edit rng, -2, -1), draw(edit rng, -99, -1)] {
    expect shown(:asin, "-{x}", unit) == opposite(shown(:asin, "{x}", unit))
  }
}

// Tries n × 10^exponent grads, which is nine tenths as many degrees. It takes one more subtraction.
fn expect_same_as_degrees(n: Int, exponent: Int) {
  (x, degrees) = (number("{n}e{exponent}"), number("{9 * n}e{exponent - 1}"))
  for function in ratios {
    (of_grads, of_degrees) = (press(function, x, :grads), press(function, degrees, :degrees))
    expect display(of_grads) == display(of_degrees)
    expect of_grads.steps == Steps { ..of_degrees.steps, additions: of_degrees.steps.additions + 1 }
  }
}

test "an angle gets the same answers in grads as in degrees" (seed: u64) {
  var rng = random.new(seed)
  for exponent in [-98, -9, -8, -7, rng.below(10), rng.below(189) - 98] {
    n = rng.below(10.pow(1 + rng.below(9)))
    expect_same_as_degrees(if rng.below(2) == 0 { n } else { -n }, exponent)
  }
}

// A search found these, whose sines are within 10^-8 of a last digit's unit from halfway.
test "the two units agree where a sine is very near halfway" {
  n = each(137927761, 216649729, 283509589, 550122263, 555510932, 725185634, 873177126, 935148338)
  expect_same_as_degrees(n, -7)
}
