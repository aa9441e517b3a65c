// The domain, the sign and the accuracy of y^x. whole_power.tests has the halves.

import bcdmath { Calculator }
import random
import ./helpers { draw, negated, number, raise, shown_power }
import ./reference { real }
import ./truth { is_right }

test shown_power {
  "2", "0.5"                => "1.414213562"
  "0.25", "-1.5"            => "8"
  "1.000000001", "1e9"      => "2.718281827"
  "1", "9.999999999e99"     => "1"
  "9.999999999e99", "1"     => "9.999999999e99"
  "9.999999999e99", "1e-99" => "1"
  "-2", "3"                 => "-8"
  "-2", "-2"                => "0.25"
  "-1.1", "21"              => "-7.400249944"
  "-7", "0"                 => "1"
  "0", "3"                  => "0"
  "-2", "0"                 => "1"
  "-1", "100001"            => "-1"
  "-1", "9999999999"        => "-1"
  "-1", "1.000000001e10"    => "1"
  "0", "1e-99"              => "0"
  "10", "100"               => "overflow"
  "-10", "101"              => "overflow"
  "-10", "-101"             => "underflow"
  "0.9999999999", "1e99"    => "underflow"
  "0", "0"                  => "domain"
  "0", "-1"                 => "domain"
  "-8", "0.5"               => "domain"
  "-1", "999999999.5"       => "domain"
  "-1", "1e-99"             => "domain"
}

test "a negative base's power is negative just when x is odd, however many digits x has" {
  for size in 1..=10 {
    for last_digit in 0..=9 {
      // The other digits are all odd, and then all even.
      for filler in ["7", "2"] {
        x = "{filler.repeat(size - 1)}{last_digit}"
        expected = if last_digit % 2 == 1 { "-1" } else { "1" }
        expect shown_power("-1", x) == expected and shown_power("-1", "-{x}") == expected
        expect shown_power("-1", "{x}0") == "1" and shown_power("1", x) == "1"
      }
    }
  }
}

test "a negative base's power has the size of the positive base's" (seed: u64) {
  var rng = random.new(seed)
  y = draw(edit rng, -1, 0)
  n = rng.below(10.pow(1 + rng.below(10)))
  for x in [number("{n}"), number("-{n}")] {
    (of_positive, of_negative) = (raise(y, x), raise(negated(y), x))
    expect of_negative.flag == of_positive.flag
    if of_positive.flag is none {
      expect of_negative.value
        == of_positive.value.map(v => if n % 2 == 1 { negated(v) } else { v })
    }
  }
}

test "a whole power that fits in ten digits is exact" {
  for base in 2..=200 {
    var n = 1, exact = base
    while exact < 10_000_000_000 {
      expect shown_power("{base}", "{n}") == "{exact}"
      expect shown_power("{exact}", "1") == "{exact}"
      n += 1
      exact *= base
    }

    expect shown_power("{base * base}", "0.5") == "{base}"
  }
}

test "powers agree with the series, out to the ends of the range" (seed: u64) {
  var rng = random.new(seed)
  for y in [draw(edit rng, -99, 99), draw(edit rng, -1, 0)] {
    ln_y = reference.ln(real(y))
    if ln_y.is_zero() { continue }

    // Choose x to make the answer about e^size.
    size = reference.whole(1 + rng.below(227))
    leading = reference.over(size, ln_y).abs().decimal()
    x = number("{leading.first_bytes(10)}e{leading.size - 10 - reference.places}")
    for signed in [x, negated(x)] { expect is_right(Calculator { x: signed, y }, :power) }
  }
}
