// Answers that are equal in geometry have to be equal to the last digit, and so do their flags.

import bcdmath { AngleUnit, Calculator, Function, Number }
import big { Integer }
import random
import ./helpers { display, draw, exact_units, negated, number }
import ./reference

fn opposite(shown: Str) -> Text {
  if shown == "0" or shown == "underflow" { return shown }
  shown.strip_prefix("-") else "-{shown}"
}

fn shown(function: Function, x: Number, angle_unit: AngleUnit) -> Text {
  display(Calculator { x, angle_unit }.evaluate(function))
}

// Tries every sine and cosine within two turns that has the same size as the sine of a ×
// 10^-places.
fn expect_symmetry(a: Int, places: Size, unit: AngleUnit, right_angle: Int) {
  quarter = right_angle * 10.pow(places)
  sine = shown(:sin, number("{a}e-{places}"), unit)
  for turns in -2..=1 {
    for (function, angle, expected) in [
      (Function.sin, a, sine),
      (Function.cos, quarter - a, sine),
      (Function.cos, a - quarter, sine),
      (Function.sin, 2 * quarter - a, sine),
      (Function.sin, -a, opposite(sine)),
      (Function.cos, quarter + a, opposite(sine)),
      (Function.sin, 2 * quarter + a, opposite(sine)),
      (Function.cos, 3 * quarter - a, opposite(sine)),
    ] {
      expect shown(function, number("{angle + 4 * quarter * turns}e-{places}"), unit) == expected
    }
  }
}

test "the symmetries hold at every whole degree or grad" {
  (unit, right_angle) = each(exact_units)
  for a in 0..=right_angle { expect_symmetry(a, 0, unit, right_angle) }
}

test "the symmetries hold for angles of any size" (seed: u64) {
  var rng = random.new(seed)
  for (unit, right_angle) in exact_units {
    a = rng.below(min(right_angle * 10_000_000, 10.pow(1 + rng.below(9))))
    expect_symmetry(a, 7, unit, right_angle)
  }
}

// A search found these, whose sines are within a millionth of a last digit's unit from halfway.
test "the symmetries hold where a sine is very near halfway" {
  a = each(3631596, 6844429, 30303402, 35364542, 192646562, 390432304, 626217406, 864729498)
  expect_symmetry(a, 7, :degrees, 90)
}

test "the symmetries hold where a sine of grads is very near halfway" {
  expect_symmetry(each(216649729, 283509589, 555510932, 935148338), 7, :grads, 100)
}

test "a huge angle has the answers of what's left after its full turns" (seed: u64) {
  var rng = random.new(seed)
  for zeros in [0, 1, 2, 3, 4, rng.below(91)] {
    angle = reference.ten_to(zeros).mul_int(rng.below(10_000_000_000))
    for (unit, right_angle) in exact_units {
      turn = Integer.from_int(4 * right_angle)
      division = angle.div_rem_floor(turn) else panic("a turn isn't zero")
      (huge, left) = (number("{angle}"), number("{division.remainder}"))
      for function in [Function.sin, Function.cos, Function.tan] {
        expect shown(function, huge, unit) == shown(function, left, unit)
      }
    }
  }
}

test "a minus sign negates a sine, and leaves a cosine alone" (seed: u64, unit: AngleUnit) {
  var rng = random.new(seed)
  for x in [draw(edit rng, -99, -96), draw(edit rng, -3, 3), draw(edit rng, -99, 99)] {
    expect shown(:sin, negated(x), unit) == opposite(shown(:sin, x, unit))
    expect shown(:cos, negated(x), unit) == shown(:cos, x, unit)
  }
}

test "a minus sign negates an arcsine" (seed: u64, unit: AngleUnit) {
  var rng = random.new(seed)
  for x in [Number.one(), draw(edit rng, -2, -1), draw(edit rng, -99, -1)] {
    expect shown(:asin, negated(x), unit) == opposite(shown(:asin, x, unit))
  }
}
