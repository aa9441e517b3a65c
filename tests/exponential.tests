import bcdmath { Calculator, Number }
import random
import ./helpers { draw, negated, number, press, shown }
import ./truth { is_right }

test shown {
  :exp, "0"               => "1"
  :exp, "1"               => "2.718281828"
  :exp, "-1"              => "0.3678794412"
  :exp, "1e-99"           => "1"
  :exp, "-4e-11"          => "1"
  :exp, "-6e-11"          => "0.9999999999"
  :exp, "6e-10"           => "1.000000001"
  :exp, "230.2585092"     => "9.999999006e99"
  :exp, "230.2585093"     => "overflow"
  :exp, "-227.9559242"    => "1.000000006e-99"
  :exp, "-227.9559243"    => "underflow"
  :exp, "999.9999999"     => "overflow"
  :exp, "9.999999999e99"  => "overflow"
  :exp, "-9.999999999e99" => "underflow"

  :exp10, "0.5"           => "3.16227766"
  :exp10, "-2.5"          => "0.00316227766"
  :exp10, "99.99999999"   => "9.99999977e99"
  :exp10, "100"           => "overflow"
  :exp10, "-99.00000001"  => "underflow"
}

test "ten to a whole power is exact" {
  for n in -99..=99 { expect press(:exp10, number("{n}")).value == number("1e{n}") }
}

test "an underflow gives zero, and an overflow gives nothing" {
  expect press(:exp, number("-300")).value == Number.zero()
  expect press(:exp, number("300")).value is none
}

test "powers of e and of ten agree with the series" (seed: u64) {
  var rng = random.new(seed)
  large = number("{1_000_000_000 + rng.below(1_279_000_000)}e-7")
  for x in [large, negated(large)] { expect is_right(Calculator { x }, :exp) }

  small = draw(edit rng, -13, 0)
  for x in [small, negated(small)] {
    expect is_right(Calculator { x }, :exp) and is_right(Calculator { x }, :exp10)
  }
}

test "the whole part of x only moves the point in 10^x" (seed: u64) {
  var rng = random.new(seed)
  fraction = rng.below(100_000_000)
  digits = press(:exp10, number("{fraction}e-8")).value?.digits
  for whole in [-99, -1, 1, 76, 99] {
    expect press(:exp10, number("{whole * 100_000_000 + fraction}e-8")).value?.digits == digits
  }
}
