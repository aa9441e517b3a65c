// Reduces an angle in radians, by multiplying it by as many digits of 1/π as it takes.

must not panic

part proofs/radians

import ./angle { Fold, Ratio }
import ./budget
import ./constants
import ./number { Number, max_exponent, precision }
import ./registers { Registers }
import ./plain { is_decimal }
import ./word { Word, times_ten_to, value }

// An angle becomes a fraction of a half turn, in two parts: this many digits in A, and as many
// again in C. No ten-digit angle is within 10^-13 of a multiple of a quarter turn, so at least
// fifteen of those digits are significant.
const part_size = 14
const part_limit = 100_000_000_000_000
const full_part: Word = 0x99_9999_9999_9999

// These are the first parts of 1/2, of the fraction just below it, and of 1/4.
const right_angle: Word = 0x50_0000_0000_0000
const under_right_angle: Word = 0x49_9999_9999_9999
const diagonal: Word = 0x25_0000_0000_0000

// Loads the reduced angle, for a ratio of x's size.
pub inline fn reduce(edit r: Registers, ratio: Ratio, x: Number) -> Fold {
  proved require r.has_room_for(budget.reduce_radians)

  claim angle.is_reduced(r) and r.has_counted(old r, budget.reduce_radians)
  claim if r.a == 0 { not result.is_swapped }
  claim (r.a == 0) == (x.digits == 0)

  if x.exponent < 0 {
    r.load(x)
    return Fold {}
  }

  is_odd = divide_by_pi(edit r, x)
  is_half_turned = ratio is not :tangent and is_odd != skips_odd_half_turns(x)
  proof if x.digits != 0 { misses_quarter_turns(x) }
  fold = fold_fraction(edit r)
  proof word.values_compare_alike(r.a, plain.shift_left(diagonal, 2))
  r.multiply(constants.pi)
  Fold { ..fold, is_half_turned }
}

// Leaves the fractional part of |x| / π in A and C. Each digit of x is multiplied by just the
// digits of 1/π that land after the point, as Payne and Hanek do in binary. It returns whether
// those products carried an odd number of half turns past the point.
fn divide_by_pi(edit r: Registers, x: Number) -> Bool {
  require x.exponent >= 0
  proved require r.has_room_for(budget.divide_by_pi)

  claim is_part(r.a) and is_part(r.c) and r.has_counted(old r, budget.divide_by_pi)
  claim joined(r.a, r.c) == table_sum(x, precision) % units_per_half_turn()

  (r.a, r.c) = (0, 0)
  for place in 0..precision {
    invariant joined(r.a, r.c) == table_sum(x, place)

    power = x.exponent - (precision - 1) + place
    r.b = places_of_reciprocal_pi(power)
    r.q = places_of_reciprocal_pi(power + part_size)
    prove plain.digit(x.digits, place) <= 9 by bits
    for done in 0..word.digit(x.digits, place) {
      invariant has_collected(r, 9 * place + done) and r.has_counted(old r, 18 * place + 2 * done)
      invariant joined(r.a, r.c) == table_sum(x, place) + done * joined(r.b, r.q)

      r.a = r.sum(r.a, r.b)
      r.c = r.sum(r.c, r.q)
    }
  }

  // The two spare digits of each register have collected its carries.
  proof splits_at_part_size(r.c)
  r.a = r.sum(r.a, word.shift_right(r.c, part_size))
  proof splits_at_part_size(r.a)
  is_odd = word.digit(r.a, part_size) % 2 == 1
  r.a = word.low_digits(r.a, part_size)
  r.c = word.low_digits(r.c, part_size)
  is_odd
}

// Whether the products that `divide_by_pi` leaves out come to an odd number of half turns. One is
// odd just when x's digit and the last digit before the point both are, so this takes no additions.
fn skips_odd_half_turns(x: Number) -> Bool {
  require x.exponent >= 0

  var is_odd = false
  for place in 0..precision {
    power = x.exponent - (precision - 1) + place
    units = word.digit(places_of_reciprocal_pi(power - 1), part_size - 1)
    if units % 2 == 1 and word.digit(x.digits, place) % 2 == 1 { is_odd = not is_odd }
  }

  is_odd
}

// The first `part_size` decimal places of 10^power / π.
fn places_of_reciprocal_pi(power: Int) -> Word {
  require -word.width <= power <= max_exponent + part_size

  claim is_part(result) and result == plain_places(power)

  at = (power + word.width) / word.width
  skipped = (power + word.width) % word.width
  var digits = word.drop_leading(constants.reciprocal_pi[at], skipped)
  if skipped + part_size > word.width {
    digits |= word.shift_right(constants.reciprocal_pi[at + 1], word.width - skipped)
  }

  word.shift_right(digits, word.width - part_size)
}

// Takes a fraction of a half turn in A and C, and folds it into 0 to 1/4. Subtracting from 0.99…9
// and 0.49…9, in place of 1 and 1/2, saves a borrow between the registers.
fn fold_fraction(edit r: Registers) -> Fold {
  proved require is_part(r.a) and is_part(r.c) and r.has_room_for(budget.fold_fraction)

  claim is_decimal(r.a) and -13 <= r.exponent <= -1 and r.has_counted(old r, budget.fold_fraction)
  claim if r.exponent == -1 { registers.one <= r.a < plain.shift_left(diagonal, 2) }
  claim if old r.a == 0 and old r.c == 0 { not result.is_swapped }
  claim if is_off_axis(joined(old r.a, old r.c)) { r.a != 0 }

  is_mirrored = r.a >= right_angle
  if is_mirrored {
    (r.a, r.c) = (r.difference(full_part, r.a), r.difference(full_part, r.c))
  }

  is_swapped = r.a >= diagonal
  if is_swapped {
    (r.a, r.c) = (r.difference(under_right_angle, r.a), r.difference(full_part, r.c))
  }

  // Close to a multiple of a quarter turn, A starts with zeros, and C's digits move up into it.
  moved = min(word.leading_zeros(r.a), part_size)
  r.a = word.shift_left(r.a, moved) | word.shift_right(r.c, part_size - moved)
  r.exponent = 1 - moved
  Fold { is_mirrored, is_swapped }
}

// A part holds fourteen places of a fraction of a half turn, and two parts are joined to make it.
spec fn is_part(part: Word) -> Bool {
  is_decimal(part) and part <= full_part and value(part) < part_limit
}

spec fn joined(high: Word, low: Word) -> Int { value(high) * part_limit + value(low) }

spec fn units_per_half_turn() -> Int { part_limit * part_limit }

// Whether a fraction of a half turn isn't one of those that are folded to zero.
spec fn is_off_axis(units: Int) -> Bool {
  0 < units % (units_per_half_turn() / 2) < units_per_half_turn() / 2 - 1
}

// What `places_of_reciprocal_pi` returns, for claims, which mustn't call code (see plain.stet).
spec fn plain_places(power: Int) -> Word {
  require -word.width <= power <= max_exponent + part_size

  (at, skipped) = ((power + word.width) / word.width, (power + word.width) % word.width)
  next = if at < 8 { constants.reciprocal_pi[at + 1] } else { 0 }
  plain.shift_right(
    plain.shift_left(constants.reciprocal_pi[at], skipped)
      | plain.shift_right(next, word.width - skipped),
    2,
  )
}

// The first 28 decimal places of 10^power / π.
spec fn table_entry(power: Int) -> Int {
  require -precision < power <= max_exponent

  joined(plain_places(power), plain_places(power + part_size))
}

// The lowest digits of x, each multiplied by its entry.
spec fn table_sum(x: Number, count: Int) -> Int {
  require x.exponent >= 0 and count <= precision
  claim result >= 0 and if x.digits == 0 { result == 0 }

  if count <= 0 { return 0 }
  table_sum(x, count - 1)
    + plain.digit(x.digits, count - 1) * table_entry(x.exponent - precision + count)
}

// Whether A and C are no more than the sums of so many parts.
spec fn has_collected(r: Registers, count: Int) -> Bool {
  is_decimal(r.a) and is_decimal(r.c) and max(value(r.a), value(r.c)) <= count * part_limit
}
