// Powers with a whole x, compared with their exact values.

import bcdmath { Calculator, Number }
import big { Integer }
import random
import ./helpers { display, negated, number, raise, shown_power }
import ./reference

test "a whole power that's exactly halfway rounds away from zero" {
  (y, x, answer) = each(
    ("1.05", "5", "1.276281563"),
    ("1.15", "5", "2.011357188"),
    ("0.505", "4", "0.06503775063"),
    ("0.000505", "4", "6.503775063e-14"),
    ("-1.5", "9", "-38.44335938"),
    ("-1.00005", "2", "1.000100003"),
    ("2", "-15", "3.051757813e-5"),
    ("32768", "-1", "3.051757813e-5"),
    ("1.00005e49", "2", "1.000100003e98"),
    ("5e-6", "15", "3.051757813e-80"),
  )

  expect shown_power(y, x) == answer
}

test "a whole power that's just short of halfway rounds toward zero" {
  // It's 10.007010984996.
  expect shown_power("3.163386", "2") == "10.00701098"
}

test "a half that's out of range is flagged" {
  before = Calculator { x: number("5"), y: number("1.05e20") }
  var calculator = copy before
  expect calculator.apply(:power).flag == :overflow
  expect calculator == before

  tiny = raise(number("1.05e-20"), number("5"))
  expect tiny.flag == :underflow and tiny.value == Number.zero()
}

// y^n rounded as on paper, or the flag that it should get.
fn on_paper(y: Number, n: Int) -> Text {
  digits = Integer.parse_decimal(y.digits.hex(1)) else panic("a number's digits are decimal")
  product = digits.pow(n.abs())

  // A reciprocal is taken to enough places to have eleven digits.
  places = 10 * n.abs() + 11
  (numerator, denominator) = if n > 0 {
    (product, Integer.from_int(1))
  } else {
    (Integer.from_int(1), product)
  }

  division = numerator.mul(reference.ten_to(places)).div_rem_truncated(denominator)
  written = (division else panic("y isn't zero")).quotient.decimal()
  leading = written.first_bytes(11).to_int() else panic("those are digits")
  exponent = n * (y.exponent - 9) - places + written.size - 10
  sign = if y.is_negative and n % 2 != 0 { "-" } else { "" }
  answer = Number.parse("{sign}{(leading + 5) / 10}e{exponent}") catch _ {
    return if exponent > 0 { "overflow" } else { "underflow" }
  }

  "{answer}"
}

expect on_paper(number("-1.5"), 9) == "-38.44335938"
expect on_paper(number("3"), -1) == "0.3333333333"
expect on_paper(number("1e50"), 2) == "overflow"

fn expect_as_on_paper(y: Number, n: Int) {
  expect (y, n, display(raise(y, number("{n}")))) == (y, n, on_paper(y, n))
}

fn is_half(digits: Int) -> Bool { 10.pow(10) <= digits < 10.pow(11) and digits % 10 == 5 }

// The significant digits of y, and x, for every power that's exactly halfway.
fn halves() -> List<(Int, Int)> {
  var found = List<(Int, Int)>()

  // Anything else has over eleven digits when it's squared.
  for digits in 2..1_000_000 {
    var product = digits, n = 1
    while digits % 10 != 0 and product < 10.pow(11) {
      if is_half(product) { found.push((digits, n)) }
      (product, n) = (product * digits, n + 1)
    }
  }

  // A reciprocal only comes to an end for a power of 2 or 5, and has the digits of the other's.
  for (prime, other) in [(2, 5), (5, 2)] {
    for count in 1..=33 {
      for n in 1..=36 {
        if other.checked_pow(count * n) is some(product) and is_half(product) {
          found.push((prime.pow(count), -n))
        }
      }
    }
  }

  found
}

// The number with these significant digits, and this exponent.
fn with_exponent(digits: Int, exponent: Int) -> Number {
  number("{digits}e{exponent - "{digits}".size + 1}")
}

test "every half rounds away from zero" {
  all = halves()
  expect all.size == 21_911

  // The sign and the point vary from one half to the next, and keep the answer in range.
  var rng = random.new(1)
  for (digits, n) in all {
    reach = 99 / n.abs() - 1
    size = with_exponent(digits, rng.below(2 * reach + 1) - reach)
    y = if rng.below(2) == 0 { negated(size) } else { size }
    expect_as_on_paper(y, n)
  }
}

test "a half rounds the same way for either sign of y, wherever its point is" {
  // These are the first and the last half for each x.
  for n, group in halves().group_by(half => half.1) {
    for (digits, _) in [group[0], group[group.size - 1]] {
      for exponent in -99..=99 {
        size = with_exponent(digits, exponent)
        for y in [size, negated(size)] { expect_as_on_paper(y, n) }
      }
    }
  }
}

test "a short whole power is always its true value correctly rounded" (seed: u64) {
  var rng = random.new(seed)
  for size in 1..=10 {
    (least, greatest) = (10.pow(size - 1), 10.pow(size) - 1)
    between = least + rng.below(greatest - least + 1)
    for digits in [least, least + rng.below(least), 2 * least - 1, 2 * least, between, greatest] {
      longest = 30 / (2 * size - if digits < 2 * least { 1 } else { 0 })
      for count in [1 + rng.below(longest), longest] {
        reach = if rng.below(4) == 0 { 99 } else { 99 / count }
        positive = with_exponent(digits, rng.below(2 * reach + 1) - reach)
        y = if rng.below(2) == 0 { negated(positive) } else { positive }
        for n in [count, -count] { expect_as_on_paper(y, n) }
      }
    }
  }
}
