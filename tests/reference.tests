// A plain version of each function, by power series on big integers. It shares no constant and no
// arithmetic with the package.

import bcdmath { AngleUnit, Number }
import big { Integer }

// A Real counts units of 10^-160. That leaves sixty digits of the smallest number, and of the
// largest angle once its turns are removed.
pub type Real = Integer

pub const places = 160

pub fn ten_to(n: Size) -> Integer { Integer.from_int(10).pow(n) }

pub fn ten_to_minus(n: Size) -> Real { ten_to(places - n) }

pub fn whole(n: Int) -> Real { unit.mul_int(n) }

const unit: Real = ten_to(places)

pub fn real(x: Number) -> Real {
  digits = Integer.parse_decimal(x.digits.hex(1)) else panic("a number's digits are decimal")
  size = digits.mul(ten_to(places + x.exponent - 9))
  if x.is_negative { size.neg() } else { size }
}

fn quotient(a: Integer, b: Integer) -> Integer {
  (a.div_rem_truncated(b) else panic("division by zero")).quotient
}

pub fn times(a: Real, b: Real) -> Real { quotient(a.mul(b), unit) }

pub fn over(a: Real, b: Real) -> Real { quotient(a.mul(unit), b) }

// The remainder, which is never negative.
pub fn modulo(a: Real, b: Real) -> Real {
  (a.div_rem_floor(b) else panic("division by zero")).remainder
}

fn part(a: Real, n: Int) -> Real { quotient(a, Integer.from_int(n)) }

// z + z·ratio/3 + z·ratio²/5 + …
fn odd_series(z: Real, ratio: Real) -> Real {
  var total = whole(0), power = z, n = 1
  while not power.is_zero() {
    total = total.add(part(power, n))
    power = times(power, ratio)
    n += 2
  }

  total
}

fn ln_near_one(x: Real) -> Real {
  z = over(x.sub(unit), x.add(unit))
  odd_series(z, times(z, z)).mul_int(2)
}

const ln_2: Real = ln_near_one(whole(2))

pub fn ln(x: Real) -> Real {
  twos = x.magnitude.bit_length() - unit.magnitude.bit_length()
  ln_near_one(if twos >= 0 { x.shr(twos) } else { x.shl(-twos) }).add(ln_2.mul_int(twos))
}

pub const ln_10: Real = ln(whole(10))

pub fn log10(x: Real) -> Real { over(ln(x), ln_10) }

pub fn exp(x: Real) -> Real {
  if x.negative { return over(unit, exp(x.neg())) }
  var total = whole(0), term = whole(1), n = 0
  while not term.is_zero() {
    total = total.add(term)
    n += 1
    term = part(times(term, x), n)
  }

  total
}

fn atan_near_zero(x: Real) -> Real { odd_series(x, times(x, x).neg()) }

// Machin's formula.
pub const pi: Real =
  atan_near_zero(part(unit, 5)).mul_int(16).sub(atan_near_zero(part(unit, 239)).mul_int(4))

// Each unit is measured against π by itself. Grads don't go by way of degrees, as the package's do.
fn half_turn(angle_unit: AngleUnit) -> Real {
  match angle_unit {
    :degrees => whole(180)
    :radians => pi
    :grads => whole(200)
  }
}

pub fn to_radians(angle: Real, angle_unit: AngleUnit) -> Real {
  quotient(angle.mul(pi), half_turn(angle_unit))
}

pub fn from_radians(radians: Real, angle_unit: AngleUnit) -> Real {
  quotient(radians.mul(half_turn(angle_unit)), pi)
}

pub fn atan(x: Real) -> Real {
  // Halving the angle twice brings it within reach of the series.
  var slope = x
  for _ in 0..2 {
    length = unit.mul(unit).add(slope.mul(slope)).magnitude.sqrt().to_integer()
    slope = over(slope, unit.add(length))
  }

  atan_near_zero(slope).mul_int(4)
}

// By the tangent of half the angle, which is finite at both ends.
pub fn asin(x: Real) -> Real {
  cosine = unit.mul(unit).sub(x.mul(x)).magnitude.sqrt().to_integer()
  atan(over(x, unit.add(cosine))).mul_int(2)
}

// The two series for π don't cancel to the last place, so the true zero is picked out first.
pub fn acos(x: Real) -> Real {
  if x == unit { whole(0) } else { part(pi, 2).sub(asin(x)) }
}

// The series only comes near 0 on an axis, so the true zeros are picked out first.
pub fn sin(x: Real, angle_unit: AngleUnit) -> Real {
  if modulo(x, half_turn(angle_unit)).is_zero() { return whole(0) }
  cos_and_sin(without_turns(to_radians(x, angle_unit))).1
}

pub fn cos(x: Real, angle_unit: AngleUnit) -> Real {
  if modulo(x, half_turn(angle_unit)).mul_int(2) == half_turn(angle_unit) { return whole(0) }
  cos_and_sin(without_turns(to_radians(x, angle_unit))).0
}

pub fn tan(x: Real, angle_unit: AngleUnit) -> Real? {
  cosine = cos(x, angle_unit)
  if cosine.is_zero() { none } else { over(sin(x, angle_unit), cosine) }
}

fn without_turns(x: Real) -> Real {
  turn = pi.mul_int(2)
  x.sub(turn.mul(quotient(x, turn)))
}

fn cos_and_sin(angle: Real) -> (Real, Real) {
  // The terms of e^ix go to the cosine and the sine in turn.
  var sums = [whole(0), whole(0)], term = whole(1), n = 0
  while not term.is_zero() {
    sums[n % 2] = sums[n % 2].add(if n % 4 < 2 { term } else { term.neg() })
    n += 1
    term = part(times(term, angle), n)
  }

  (sums[0], sums[1])
}

// How far an answer is from the truth, in units of the tenth digit. If a power of ten lies between
// the two, it's the smaller one's tenth digit.
pub fn error(answer: Number, truth: Real) -> F64 {
  miss = real(answer).sub(truth).abs()
  size = min(truth.abs().decimal().size, real(answer).abs().decimal().size)
  miss.divide_to_float(ten_to(max(size - 10, 0))) else F64.infinity()
}

expect error(Number.parse("1.000000003"), whole(1)) == 3.0
expect error(Number.parse("0.9999999997"), whole(1)) == 3.0
expect error(Number.one(), real(Number.parse("0.9999999997"))) == 3.0
expect error(Number.zero(), whole(0)) == 0.0
