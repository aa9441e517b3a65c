import bcdmath { AngleUnit, Calculator }
import random
import ./helpers { draw, negated, number, press, shown }
import ./reference { real }
import ./truth { is_right }

test shown {
  :atan, "0", :degrees               => "0"
  :atan, "1", :degrees               => "45"
  :atan, "-1", :degrees              => "-45"
  :atan, "1.732050808", :degrees     => "60.00000001"
  :atan, "1e-99", :degrees           => "5.729577951e-98"
  :atan, "-9.999999999e99", :degrees => "-90"

  :atan, "0", :radians               => "0"
  :atan, "1", :radians               => "0.7853981634"
  :atan, "-1", :radians              => "-0.7853981634"
  :atan, "1.732050808", :radians     => "1.047197551"
  :atan, "1e-99", :radians           => "1e-99"
  :atan, "-9.999999999e99", :radians => "-1.570796327"

  :atan, "1", :grads                 => "50"
  :atan, "0.12", :grads              => "7.60308157"
  :atan, "-2", :grads                => "-70.48327647"
  :atan, "-9.999999999e99", :grads   => "-100"
  :atan, "1e-99", :grads             => "6.366197724e-98"
}

test "an arctangent is never more than a right angle" (seed: u64) {
  var rng = random.new(seed)
  x = draw(edit rng, 7, 20)
  for (unit, right_angle) in [
    (AngleUnit.degrees, "90"),
    (AngleUnit.radians, "1.570796327"),
    (AngleUnit.grads, "100"),
  ] {
    expect press(:atan, x, unit).value is some(angle)
      and real(angle).compare(real(number(right_angle))) <= 0
  }
}

test "arctangents agree with the series" (seed: u64) {
  var rng = random.new(seed)
  for x in [draw(edit rng, -99, 99), draw(edit rng, -9, 9), negated(draw(edit rng, -1, 0))] {
    for angle_unit in AngleUnit.all { expect is_right(Calculator { x, angle_unit }, :atan) }
  }
}
