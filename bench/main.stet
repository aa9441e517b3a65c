// Times each function on a few thousand random arguments.

import bcdmath { AngleUnit, Calculator, Function, Number }
import random
import extra/timing

// Enough that the processor can't learn their branches.
const sample_count = 8192

fn draw(edit rng: random.Rng, least_exponent: Int, greatest_exponent: Int) -> Number {
  exponent = least_exponent + rng.below(greatest_exponent - least_exponent + 1)
  Number.parse("{1_000_000_000 + rng.below(9_000_000_000)}e{exponent - 9}")
}

fn samples(greatest_exponent: Int, angle_unit: AngleUnit) -> timing.Inputs<Calculator> {
  var rng = random.new(1), calculators = List<Calculator>()
  for _ in 0..sample_count {
    x = draw(edit rng, -1, greatest_exponent)
    calculators.push(Calculator { x, y: draw(edit rng, -1, 0), angle_unit })
  }

  timing.inputs(calculators)
}

fn main() {
  everyday = samples(1, :degrees)
  under_one = samples(-1, :degrees)
  huge_radians = samples(99, :radians)
  report = timing.run((edit bench) => {
    for function in Function.all {
      inputs = if function is :asin | :acos { under_one } else { everyday }
      bench.time(function.name, inputs, calculator => calculator.evaluate(function))
    }

    bench.time("tan, huge radians", huge_radians, calculator => calculator.evaluate(:tan))
  })

  Console.print(report.text())
}
