import bcdmath { AngleUnit, Calculator }
import random
import ./helpers { display, draw, in_grads, in_radians, negated, number, outcome }
import ./reference { real }
import ./truth { is_right }

fn atan(x: Str) -> (Text, Text) {
  (display(outcome(:atan, number(x))), display(in_radians(:atan, number(x))))
}

test atan {
  "0"               => ("0", "0")
  "1"               => ("45", "0.7853981634")
  "-1"              => ("-45", "-0.7853981634")
  "1.732050808"     => ("60.00000001", "1.047197551")
  "1e-99"           => ("5.729577951e-98", "1e-99")
  "-9.999999999e99" => ("-90", "-1.570796327")
}

test "an arctangent is never more than a right angle" (seed: u64) {
  var rng = random.new(seed)
  x = draw(edit rng, 7, 20)
  for (result, right_angle) in [
    (outcome(:atan, x), "90"),
    (in_radians(:atan, x), "1.570796327"),
    (in_grads(:atan, x), "100"),
  ] {
    expect result.value is some(angle) and real(angle).compare(real(number(right_angle))) <= 0
  }
}

test "arctangents agree with the series" (seed: u64) {
  var rng = random.new(seed)
  for x in [draw(edit rng, -99, 99), draw(edit rng, -9, 9), negated(draw(edit rng, -1, 0))] {
    for angle_unit in AngleUnit.all { expect is_right(Calculator { x, angle_unit }, :atan) }
  }
}
