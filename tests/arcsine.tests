import bcdmath { AngleUnit, Calculator, Function, Number }
import random
import ./helpers { draw, negated, number, shown }
import ./truth { is_right }

test shown {
  :asin, "0", :degrees            => "0"
  :asin, "0.5", :degrees          => "30"
  :asin, "1", :degrees            => "90"
  :asin, "-1", :degrees           => "-90"
  :asin, "1e-99", :degrees        => "5.729577951e-98"
  :asin, "1.000000001", :degrees  => "domain"
  :asin, "-10", :degrees          => "domain"
  :acos, "1", :degrees            => "0"
  :acos, "0.5", :degrees          => "60"
  :acos, "0", :degrees            => "90"
  :acos, "-0.5", :degrees         => "120"
  :acos, "-1", :degrees           => "180"
  :acos, "0.9999876543", :degrees => "0.2847055523"
  :acos, "0.9999999999", :degrees => "0.0008102846845"
  :acos, "-2", :degrees           => "domain"

  :asin, "0", :radians            => "0"
  :asin, "0.5", :radians          => "0.5235987756"
  :asin, "1", :radians            => "1.570796327"
  :asin, "-1", :radians           => "-1.570796327"
  :asin, "1e-99", :radians        => "1e-99"
  :asin, "1.000000001", :radians  => "domain"
  :asin, "-10", :radians          => "domain"
  :acos, "1", :radians            => "0"
  :acos, "0.5", :radians          => "1.047197551"
  :acos, "0", :radians            => "1.570796327"
  :acos, "-0.5", :radians         => "2.094395102"
  :acos, "-1", :radians           => "3.141592654"
  :acos, "0.9999876543", :radians => "0.004969049286"
  :acos, "0.9999999999", :radians => "1.414213562e-5"
  :acos, "-2", :radians           => "domain"

  :asin, "0.5", :grads            => "33.33333333"
  :asin, "-1", :grads             => "-100"
  :acos, "0.8", :grads            => "40.96655294"
  :acos, "1", :grads              => "0"
  :acos, "0", :grads              => "100"
  :acos, "-1", :grads             => "200"
  :asin, "2", :grads              => "domain"
}

fn expect_right_inverses(x: Number) {
  for angle_unit in AngleUnit.all {
    calculator = Calculator { x, angle_unit }
    expect is_right(calculator, :asin) and is_right(calculator, :acos)
  }
}

test "arcsines and arccosines agree with the series" (seed: u64) {
  var rng = random.new(seed)
  for x in [draw(edit rng, -99, -1), draw(edit rng, -9, -1), draw(edit rng, -1, -1)] {
    expect_right_inverses(if rng.below(2) == 0 { x } else { negated(x) })
  }
}

test "they're right where the two sides are nearly equal, or one is nearly ten times the other" {
  middle = each(7071067812, 9950371902, 995037190)
  x = number("{middle + each(-1..2)}e-10")
  expect_right_inverses(x)
  expect_right_inverses(negated(x))
}

test "either inverse accepts any sine or cosine" (seed: u64, angle_unit: AngleUnit) {
  var rng = random.new(seed)
  near_axis = number("{90 * 10_000_000 * (1 + rng.below(4)) + rng.below(2001) - 1000}e-7")
  for x in [near_axis, draw(edit rng, -12, 0), draw(edit rng, -99, 99)] {
    for wave in [Function.sin, Function.cos] {
      var calculator = Calculator { x, angle_unit }
      _ = calculator.apply(wave)
      expect calculator.evaluate(:asin).flag is none and calculator.evaluate(:acos).flag is none
    }
  }
}
