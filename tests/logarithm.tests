import bcdmath { Calculator }
import random
import ./helpers { draw, number, press, shown }
import ./truth { is_right }

test shown {
  :ln, "1"                 => "0"
  :ln, "2"                 => "0.6931471806"
  :ln, "0.5"               => "-0.6931471806"
  :ln, "10"                => "2.302585093"
  :ln, "0.1"               => "-2.302585093"
  :ln, "1.000000001"       => "9.999999995e-10"
  :ln, "0.9999999999"      => "-1e-10"
  :ln, "9.999999999e99"    => "230.2585093"
  :ln, "1e-99"             => "-227.9559242"
  :ln, "0"                 => "domain"
  :ln, "-1"                => "domain"

  :log10, "2"              => "0.3010299957"
  :log10, "0.002"          => "-2.698970004"
  :log10, "1.000000001"    => "4.342944817e-10"
  :log10, "9.999999999e99" => "100"
  :log10, "0"              => "domain"
  :log10, "-1e-99"         => "domain"
}

test "the common logarithm of every power of ten is exact" {
  for n in -99..=99 { expect shown(:log10, "1e{n}") == "{n}" }
}

test "the steps say how often each factor was used" {
  // This is 2 × 1.1 × 1.1 × 1.01.
  expect press(:ln, number("2.4442")).steps.uses == [1, 2, 1, 0, 0, 0, 0, 0, 0, 0, 0, 0, 0, 0]
}

test "logarithms agree with the series" (seed: u64) {
  var rng = random.new(seed)
  for x in [draw(edit rng, -99, 99), draw(edit rng, -1, 0)] {
    expect is_right(Calculator { x }, :ln) and is_right(Calculator { x }, :log10)
  }
}
