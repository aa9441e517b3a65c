import random
import ./tests/helpers { display, draw, negated, number }

test "each answer becomes the next argument" {
  var calculator = Calculator {}
  calculator.enter(number("10"))
  calculator.enter(number("3"))
  expect calculator.apply(:power).value == number("1000")
  expect calculator.apply(:log10).value == number("3")
  expect calculator == Calculator { x: number("3"), y: number("10") }
}

test "an error leaves both operands as they were, ready for another key" {
  (function, x, flag) = each(
    (Function.ln, "0", Flag.domain),
    (Function.log10, "-5", Flag.domain),
    (Function.power, "0.5", Flag.domain),
    (Function.tan, "450", Flag.domain),
    (Function.exp, "231", Flag.overflow),
    (Function.power, "400", Flag.overflow),
  )

  before = Calculator { x: number(x), y: number("-2") }
  var calculator = copy before
  expect calculator.apply(function).flag == flag
  expect calculator == before
  expect calculator.apply(:atan) == before.evaluate(:atan)
}

test "a huge angle that has no tangent is left in x" {
  before = Calculator { x: number("1.234567891e11"), angle_unit: :grads }
  var calculator = copy before
  expect calculator.apply(:tan).flag == :domain
  expect calculator == before
}

test "an inverse refuses an x beyond 1 in every unit, and leaves both operands" {
  (function, x) = each((Function.asin, "1.000000001"), (Function.acos, "-2"))
  before = Calculator { x: number(x), y: number("7"), angle_unit: each(AngleUnit.all) }
  var calculator = copy before
  expect calculator.apply(function) == Outcome { value: none, flag: :domain, steps: Steps {} }
  expect calculator == before
}

test "a sine replaces x, and leaves y" {
  var calculator = Calculator { x: number("30"), y: number("7") }
  expect calculator.apply(:sin).flag is none
  expect calculator == Calculator { x: number("0.5"), y: number("7") }
}

test "choosing a unit leaves both operands, and it stays until another is chosen" {
  var calculator = Calculator {}
  expect calculator.angle_unit is :degrees
  calculator.enter(number("7"))
  calculator.enter(number("50"))
  calculator.angle_unit = :grads
  expect calculator == Calculator { x: number("50"), y: number("7"), angle_unit: :grads }
  expect calculator.apply(:sin).flag is none
  expect calculator == Calculator { x: number("0.7071067812"), y: number("7"), angle_unit: :grads }

  calculator.angle_unit = :degrees
  expect calculator.apply(:asin).flag is none
  expect calculator.x == number("45")
}

test "a logarithm and a power have the steps that they have in degrees" {
  (function, x, answer) = each((Function.ln, "2", "0.6931471806"), (Function.power, "10", "1024"))
  in_degrees = Calculator { x: number(x), y: number("2") }
  pressed = Calculator { ..in_degrees, angle_unit: each(AngleUnit.all) }.evaluate(function)
  expect display(pressed) == answer and pressed.steps == in_degrees.evaluate(function).steps
}

test "a key that has nothing to do with angles ignores the unit" (seed: u64, unit: AngleUnit) {
  var rng = random.new(seed)
  (size, y) = (draw(edit rng, -3, 3), draw(edit rng, -3, 3))
  for x in [size, negated(size)] {
    for function in [Function.ln, Function.log10, Function.exp, Function.exp10, Function.power] {
      expect Calculator { x, y, angle_unit: unit }.evaluate(function)
        == Calculator { x, y }.evaluate(function)
    }
  }
}

test "an underflow stores zero" {
  var calculator = Calculator { x: number("-100") }
  expect calculator.apply(:exp10).flag == :underflow
  expect calculator.x.is_zero()
}

test "the zero from an underflow is the next key's argument" {
  var calculator = Calculator {}
  calculator.enter(number("7"))
  calculator.enter(number("-100"))
  expect calculator.apply(:exp10).flag == :underflow and calculator.x.is_zero()
  expect calculator.apply(:ln).flag == :domain
  expect calculator.apply(:power).flag is none
  expect calculator == Calculator { x: Number.one(), y: number("7") }
}

test "an angle is rounded before the next key, even if that takes it past a right angle" {
  var calculator = Calculator { x: number("1e10"), angle_unit: :radians }
  expect calculator.apply(:atan).value == number("1.570796327")
  expect calculator.apply(:tan).value == number("-4875590038")
}

test "every key ends within its limit of additions, whatever the operands" (seed: u64) {
  var rng = random.new(seed)
  for reach in [1, 3, 12, 99] {
    (x, y) = (draw(edit rng, -reach, reach), draw(edit rng, -reach, reach))
    for function in Function.all {
      limit = if function is :sin | :cos | :asin | :acos { 1500 } else { 700 }
      for angle_unit in AngleUnit.all {
        for calculator in [
          Calculator { x, y, angle_unit },
          Calculator { x: negated(x), y, angle_unit },
          Calculator { x, y: negated(y), angle_unit },
        ] {
          expect calculator.evaluate(function).steps.additions <= limit
        }
      }
    }
  }
}

test "flags and refusals have words for a display" {
  expect Flag.all.map(flag => "{flag}")
    == ["outside the function's domain", "too large", "too small"]
  expect "{ParseError.too_many_digits}" == "more than 10 significant digits"
  expect "{ParseError.out_of_range}" == "the exponent is outside -99 to 99"
}
