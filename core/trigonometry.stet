// The keys that take an angle. Each reduces it, finds a ratio of what's left, and adds the sign.

must not panic

part proofs/trigonometry

import ./angle { AngleUnit, Fold, Ratio, Wave }
import ./budget
import ./degrees
import ./geometry
import ./number { Number }
import ./outcome { Flag, Outcome, Steps }
import ./radians
import ./registers { Registers }
import ./sine
import ./tangent

pub fn tan(edit r: Registers, x: Number, unit: AngleUnit) -> Number fails Flag {
  proved require r.steps == Steps {}

  claim r.has_counted(old r, budget.tan)
  claim (fails :domain) == geometry.is_odd_quarter_turn(x, unit)

  ratio_of(edit r, :tangent, x, unit)
}

pub fn sin_or_cos(edit r: Registers, wave: Wave, x: Number, unit: AngleUnit) -> Number fails Flag {
  proved require r.steps == Steps {}

  claim r.has_counted(old r, budget.sin_or_cos)
  claim if fails { fails :underflow }
  claim if succeeds { not result.is_more_than_one_in_size() } by {
    number.compares_with_one(result)
  }

  ratio_of(edit r, :wave(wave), x, unit)
}

inline fn ratio_of(edit r: Registers, ratio: Ratio, x: Number, unit: AngleUnit) -> Number
    fails Flag {
  proved require r.steps == Steps {}

  fold = match unit {
    :radians => radians.reduce(edit r, ratio, x.size())
    :degrees | :grads => degrees.reduce(edit r, ratio, x.size(), unit)
  }

  is_cofunction = fold.needs_cofunction(ratio)
  if r.a == 0 and not is_cofunction { return Number.zero() }

  // The theorems about equal angles depend on this. They show that two angles are reduced to the
  // same one, so the rest must start from nothing else, not even the count of additions.
  reducing = r.steps.additions
  r = Registers { a: r.a, exponent: r.exponent }
  match ratio {
    :wave(_) => sine.load_wave(edit r, if is_cofunction { :cosine } else { :sine })
    :tangent => tangent.load_tangent(edit r, is_reciprocal: is_cofunction)
  }

  r.steps.additions += reducing
  r.rounded(fold.negates(ratio) != (x.is_negative and ratio is not :wave(:cosine)))
}
