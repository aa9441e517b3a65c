// y^x: its domain, its sign, and the choice between the two ways to find its size.

must not panic

import ./budget
import ./exponential
import ./logarithm
import ./number { Number }
import ./outcome { Flag, Steps }
import ./registers { Factor, Registers }
import ./whole_power

pub fn raise(edit r: Registers, base: Number, x: Number) -> Number fails Flag {
  proved require r.steps == Steps {}

  claim r.has_counted(old r, budget.raise)
  claim if succeeds and result.digits != 0 {
    result.is_negative == (base.is_negative and x.is_odd())
  }

  if base.is_zero() {
    if x.is_negative or x.is_zero() { fail Flag.domain }
    return Number.zero()
  }

  if x.is_zero() { return Number.one() }
  if x.is_whole() { return raise_to_whole(edit r, base, x) }
  if base.is_negative { fail Flag.domain }
  load_by_logarithm(edit r, base, x)
  r.rounded(false)
}

// Only a whole x can give a negative power, or one that's short enough to multiply out.
inline fn raise_to_whole(edit r: Registers, base: Number, x: Number) -> Number fails Flag {
  proved require base.digits != 0 and x.digits != 0 and not x.has_fraction()
  proved require r.steps == Steps {}

  if whole_power.short_count(base, x) is some(n) {
    whole_power.load(edit r, base, n)
  } else {
    load_by_logarithm(edit r, base, x)
  }

  r.rounded(base.is_negative and x.has_odd_units_digit())
}

// Loads e^(x ln |base|).
inline fn load_by_logarithm(edit r: Registers, base: Number, x: Number) fails Flag {
  proved require base.digits != 0 and x.digits != 0 and r.steps == Steps {}

  logarithm.load_ln(edit r, base)
  r.multiply(Factor.of(x))
  exponential.exponentiate(edit r, :e, (base.exponent < 0) != x.is_negative)
}
