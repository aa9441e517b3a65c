// Powers.

import ./constants
import ./logarithm
import ./number { Number, precision }
import ./outcome { Flag }
import ./pseudo
import ./registers { Factor, Registers, tenth }
import ./word

// After this stage, the remainder t is under 10^-7, and e^t is 1 + t to fourteen places.
const last_stage = 7

type Base = e | ten

pub fn exp(edit r: Registers, x: Number) -> Number fails Flag {
  r.load(x)
  exponentiate(edit r, :e, x.is_negative)
  r.rounded(false)
}

pub fn exp10(edit r: Registers, x: Number) -> Number fails Flag {
  r.load(x)
  exponentiate(edit r, :ten, x.is_negative)
  r.rounded(false)
}

pub fn power(edit r: Registers, base: Number, x: Number) -> Number fails Flag {
  claim if succeeds and not result.is_zero() {
    result.is_negative == (base.is_negative and x.is_odd())
  }

  if base.is_zero() {
    if x.is_negative or x.is_zero() { fail Flag.domain }
    return Number.zero()
  }

  if x.is_zero() { return Number.one() }
  if base.is_negative and not is_whole(x) { fail Flag.domain }

  logarithm.load_ln(edit r, base)
  r.multiply(Factor.of(x))
  exponentiate(edit r, :e, (base.exponent < 0) != x.is_negative)
  r.rounded(base.is_negative and is_odd(x))
}

// How many of x's ten digits come after the point. It's negative if zeros follow the ten.
fn decimal_places(x: Number) -> Int { precision - 1 - x.exponent }

fn is_whole(x: Number) -> Bool {
  claim result == not x.has_fraction()

  x.is_zero() or word.trailing_zeros(x.digits) >= decimal_places(x)
}

fn is_odd(x: Number) -> Bool {
  claim if not x.has_fraction() { result == x.is_odd() } by { units_digit_decides(x) }

  0 <= decimal_places(x) < precision and word.digit(x.digits, decimal_places(x)) % 2 == 1
}

// Replaces the value t with base^t, or with base^-t.
fn exponentiate(edit r: Registers, base: Base, is_negative: Bool) fails Flag {
  r.normalize()

  // Near zero, no digit of the answer would differ from 1's.
  if r.a == 0 or r.exponent < -11 {
    r.load(Number.one())
    return
  }

  // e^1000 is far out of range. Rounding decides the cases that are closer.
  if r.exponent >= 3 {
    fail if is_negative { Flag.underflow } else { Flag.overflow }
  }

  decades = remove_decades(edit r, base, is_negative)
  if base is :ten {
    r.multiply(constants.ln_10)
    r.normalize()
    r.align(0)
  }

  pseudo.decompose(edit r, 0, last_stage, stage => constants.logarithms[stage])

  // The product is kept at a tenth of its size, since it may come out at just over 10.
  r.a = r.sum(tenth, word.shift_right(r.a, last_stage + 2))
  for stage in reverse 0..=last_stage {
    for _ in 0..word.digit(r.q, 0) { r.a = r.sum(r.a, word.shift_right(r.a, stage)) }
    r.q = word.shift_right(r.q, 1)
  }

  r.exponent = decades + 1
}

// Splits t or -t into n times the logarithm of 10, and a remainder from 0 to that logarithm. It
// returns n, and leaves the remainder as the value.
fn remove_decades(edit r: Registers, base: Base, is_negative: Bool) -> Int {
  require r.exponent <= 2

  // The remainder gets shifted left, so B has to be a tenth of the logarithm.
  r.align(max(r.exponent + 1, 1))
  r.b = match base {
    :e => constants.ln_10.fraction
    :ten => tenth
  }

  var decades = 0
  for _ in 0..r.exponent {
    decades = decades * 10 + Int(r.division_stage())
    r.a = word.shift_left(r.a, 1)
  }

  r.exponent = 0
  if not is_negative { return decades }
  r.a = r.difference(word.shift_left(r.b, 1), r.a)
  -decades - 1
}

proof fn units_digit_decides(x: Number) {
  spec places = precision - 1 - x.exponent

  claim if not x.has_fraction() {
    x.is_odd() == (0 <= places < precision and word.digit(x.digits, places) % 2 == 1)
  }

  if places < 0 {
    word.powers_add(word.value(x.digits), -places, 9)
    prove word.times_ten_to(word.value(x.digits), -places) % 2 == 0
    unfold word.times_ten_to(word.times_ten_to(word.value(x.digits), -places), 9) 10
  } else if places < precision and not x.has_fraction() {
    spec whole = word.shift_right(x.digits, places)
    prove word.leading_zeros(whole) >= places and word.shift_left(whole, places) == x.digits by {
      cases places
    }

    word.powers_add(word.value(whole), places, x.exponent)
    prove word.value(whole) % 2 == word.digit(x.digits, places) % 2
    unfold word.times_ten_to(word.value(whole), 9) 10
  }
}
