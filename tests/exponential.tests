import bcdmath { Calculator, Number }
import random
import ./helpers { display, draw, negated, number, outcome }
import ./truth { is_right }

fn exp(x: Str) -> Text { display(outcome(:exp, number(x))) }

fn exp10(x: Str) -> Text { display(outcome(:exp10, number(x))) }

test exp {
  "0"               => "1"
  "1"               => "2.718281828"
  "-1"              => "0.3678794412"
  "1e-99"           => "1"
  "-4e-11"          => "1"
  "-6e-11"          => "0.9999999999"
  "6e-10"           => "1.000000001"
  "230.2585092"     => "9.999999006e99"
  "230.2585093"     => "overflow"
  "-227.9559242"    => "1.000000006e-99"
  "-227.9559243"    => "underflow"
  "999.9999999"     => "overflow"
  "9.999999999e99"  => "overflow"
  "-9.999999999e99" => "underflow"
}

test exp10 {
  "0.5"          => "3.16227766"
  "-2.5"         => "0.00316227766"
  "99.99999999"  => "9.99999977e99"
  "100"          => "overflow"
  "-99.00000001" => "underflow"
}

test "ten to a whole power is exact" {
  for n in -99..=99 {
    expect outcome(:exp10, number("{n}")).value == number("1e{n}")
  }
}

test "an underflow gives zero, and an overflow gives nothing" {
  expect outcome(:exp, number("-300")).value == Number.zero()
  expect outcome(:exp, number("300")).value is none
}

test "powers of e and of ten agree with the series" (seed: u64) {
  var rng = random.new(seed)
  large = number("{1_000_000_000 + rng.below(1_279_000_000)}e-7")
  for x in [large, negated(large)] { expect is_right(Calculator { x }, :exp) }

  small = draw(edit rng, -13, 0)
  for x in [small, negated(small)] {
    expect is_right(Calculator { x }, :exp) and is_right(Calculator { x }, :exp10)
  }
}

test "the whole part of x only moves the point in 10^x" (seed: u64) {
  var rng = random.new(seed)
  fraction = rng.below(100_000_000)
  digits = outcome(:exp10, number("{fraction}e-8")).value?.digits
  for whole in [-99, -1, 1, 76, 99] {
    expect outcome(:exp10, number("{whole * 100_000_000 + fraction}e-8")).value?.digits == digits
  }
}
