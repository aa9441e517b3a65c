// Sines and cosines, by way of the tangent.

must not panic

import ./angle { Wave }
import ./budget
import ./number { Number }
import ./outcome { Steps }
import ./registers { Factor, Registers, one, tenth }
import ./plain { is_decimal }
import ./tangent
import ./word

// Replaces a reduced angle with its cosine, which is 1 / √(1 + tan²), or with its sine, which is
// 1 / √(1 + cot²). Nothing cancels in those, and no rounding can take them above 1.
pub fn load_wave(edit r: Registers, wave: Wave) {
  proved require is_decimal(r.a) and -120 <= r.exponent and (r.a == 0 or r.is_below_one())
  proved require r.steps == Steps {}

  claim r.has_value() and r.has_counted(old r, budget.load_wave)
  claim r.a != 0 and r.a <= one and r.exponent <= 0

  if r.a == 0 {
    r.load(Number.one())
    return
  }

  tangent.load_tangent(edit r, is_reciprocal: wave is :sine)
  r.multiply(Factor.normalized(r.a, r.exponent))
  add_one(edit r)
  r.square_root()
  r.load_ratio(Factor.of(Number.one()), Factor { fraction: r.a, exponent: r.exponent })
}

fn add_one(edit r: Registers) {
  proved require is_decimal(r.a) and r.a != 0 and -350 <= r.exponent <= 350 and r.has_room_for(1)

  claim is_decimal(r.a) and r.a >= tenth and 1 <= r.exponent <= 351 and r.has_counted(old r, 1)

  // The larger of the two starts at the second digit, which leaves room for a carry.
  r.normalize()
  r.align(max(r.exponent, 0) + 1)
  r.a = r.sum(r.a, word.shift_right(one, r.exponent))
}
