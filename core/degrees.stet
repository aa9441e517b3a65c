// Reduces an angle in degrees or grads, exactly.
//
// An angle in grads is first turned into degrees. So the two units share one reduction, and an
// angle gets the same answer in both, even very near halfway.

must not panic

part proofs/degrees

import ./angle { AngleUnit, Fold, Ratio }
import ./budget
import ./constants
import ./geometry { degrees, fold_for, folded, in_ticks, is_odd_quarter_turn, size_in_ticks }
import ./number { Number, max_exponent }
import ./outcome { Flag }
import ./registers { Registers, guard_digits }
import ./plain { is_decimal }
import ./word { Word, times_ten_to, value }

// These are in billionths of a degree. Any angle that needs reducing is a whole number of those.
const half_turn: Word = 0x180_000_000_000
const quarter_turn: Word = 0x90_000_000_000
const eighth_turn: Word = 0x45_000_000_000

// Once so many zeros follow an angle's digits, more of them don't change what's left after its half
// turns, or after its full turns.
const settled_for_half_turns = 11
const settled_for_full_turns = 12

// Loads the reduced angle, in radians, for a ratio of x's size. It fails if that's a tangent, and x
// has none.
pub inline fn reduce(edit r: Registers, ratio: Ratio, x: Number, unit: AngleUnit) -> Fold
    fails Flag {
  proved require unit is not :radians and r.has_room_for(budget.reduce_degrees)

  spec size = size_in_ticks(x, unit)

  claim r.has_counted(old r, budget.reduce_degrees)
  claim fails == (ratio is :tangent and is_odd_quarter_turn(x, unit))
  claim if fails { fails :domain }
  claim if succeeds { angle.is_reduced(r) }
  claim if succeeds and ratio is :tangent and r.a == 0 { not result.is_swapped }
  claim if succeeds and x.digits == 0 { r.a == 0 and not result.is_swapped }
  claim if succeeds {
    result == fold_for(ratio, size) and holds_radians_of(r, guard_scale * folded(size))
  }

  proof odd_quarter_turns_in_ticks(x, unit)
  load_degrees(edit r, x, unit)
  power = power_of(x, unit)

  // An angle that's under 1 degree, or 10 grads, needs no reducing.
  if power < 0 {
    proof small_angle_in_ticks(x, unit)
    multiply_to_radians(edit r)
    return Fold {}
  }

  // A tangent repeats every half turn, so it saves the additions of the last stage.
  settled = if ratio is :tangent { settled_for_half_turns } else { settled_for_full_turns }
  is_odd = remove_half_turns(edit r, min(power, settled))
  proof turns_in_ticks(x, unit, settled)
  if ratio is :tangent and r.a == quarter_turn { fail Flag.domain }

  prove size % degrees(180) == value(r.a) * billionth()
  prove if ratio is not :tangent { is_odd == (size % degrees(360) >= degrees(180)) }
  var fold = fold_to_eighth_turn(edit r)
  fold.is_half_turned = ratio is not :tangent and is_odd

  // At 45 degrees the sine and the cosine are equal, so the sine has to stand for both.
  if ratio is :wave(:cosine) and r.a == eighth_turn { fold.is_swapped = true }
  proof geometry.half_turns_fold_alike(ratio, size)
  prove value(r.a) * billionth() == folded(size)
  proof word.power_is_a_factor(value(r.a), guard_digits + tick_power())
  multiply_to_radians(edit r)
  fold
}

// The power of ten that turns an angle's digits into billionths of a degree or of a radian. A grad
// is nine tenths of a degree. The tenth comes off here, and `load_degrees` supplies the nine.
inline fn power_of(x: Number, unit: AngleUnit) -> Int {
  if unit is :grads { x.exponent - 1 } else { x.exponent }
}

// Loads the size of an angle in degrees or grads, as degrees. Its digits go at the low end of A,
// where there's room for an eleventh.
inline fn load_degrees(edit r: Registers, x: Number, unit: AngleUnit) {
  proved require unit is not :radians and r.has_room_for(1)

  claim is_decimal(r.a) and value(r.a) == degree_digits(x, unit) and r.has_counted(old r, 1)
  claim r.a < quarter_turn and (r.a == 0 or r.a >= number.unit_digits)
  claim r.exponent == degree_power(x, unit) + guard_digits

  r.a = x.digits
  if unit is :grads { r.a = r.difference(word.shift_left(r.a, 1), r.a) }
  r.exponent = power_of(x, unit) + guard_digits
}

inline fn multiply_to_radians(edit r: Registers) {
  spec shifts = plain.leading_zeros(old r.a)

  proved require r.has_value() and r.has_room_for(budget.multiply)
  proved require r.exponent <= guard_digits
  proved require r.a <= if r.exponent == guard_digits { eighth_turn } else { quarter_turn }
  proved require r.exponent - plain.leading_zeros(r.a) >= -tick_power()

  claim if old r.a == 0 { r.a == 0 } else { r.a != 0 and r.is_below_one() }
  claim holds_radians_of(r, times_ten_to(value(old r.a), old r.exponent + tick_power())) by {
    if old r.a != 0 { finds_leading_digits(old r.a, old r.exponent + tick_power()) }
    word.of_value_reads_back(r.a)
  }

  // It's at most 45 degrees, which is less than a radian.
  proof if r.a != 0 {
    word.values_compare_alike(plain.shift_left(r.a, shifts), 0x4500_0000_0000_0000)
  }

  r.multiply(constants.radians_per_degree)
}

// Takes A times 10^power as billionths of a degree, and leaves that modulo 180 degrees in A,
// exactly. It returns whether it removed an odd number of half turns.
inline fn remove_half_turns(edit r: Registers, power: Int) -> Bool {
  proved require 0 <= power <= settled_for_full_turns and r.has_room_for(budget.remove_half_turns)
  proved require is_decimal(r.a) and r.a < half_turn

  spec billionths = times_ten_to(value(old r.a), power)

  claim r.a < half_turn and r.has_counted(old r, budget.remove_half_turns)
  claim is_decimal(r.a) and value(r.a) == billionths % 180_000_000_000
  claim result == (billionths % 360_000_000_000 >= 180_000_000_000)

  r.b = half_turn
  var is_odd = false
  for shifts in 0..power {
    // Only the last stage's count matters, since a shift multiplies the earlier ones by ten.
    invariant times_ten_to(value(old r.a), shifts) % 360_000_000_000
      == value(r.a) + if is_odd { 180_000_000_000 } else { 0 }
    invariant r.has_counted(old r, budget.division_stage * shifts)

    proof word.values_compare_alike(r.a, half_turn)
    r.a = word.shift_left(r.a, 1)
    is_odd = r.division_stage() % 2 == 1
  }

  proof word.values_compare_alike(r.a, half_turn)
  is_odd
}

// Takes billionths of a degree in A, and folds them into 0 to 45 degrees. This is exact too.
fn fold_to_eighth_turn(edit r: Registers) -> Fold {
  proved require is_decimal(r.a) and r.a < half_turn and r.has_room_for(budget.fold_to_eighth_turn)

  spec past = value(old r.a) * billionth()

  claim is_decimal(r.a) and r.a <= eighth_turn by bits
  claim if result.is_swapped and old r.a != quarter_turn { r.a != 0 } by bits
  claim r.exponent == guard_digits and r.has_counted(old r, budget.fold_to_eighth_turn)
  claim result == fold_for(:tangent, past) and value(r.a) * billionth() == folded(past)
  claim (r.a == eighth_turn) == (folded(past) == degrees(45))

  is_mirrored = r.a > quarter_turn
  if is_mirrored { r.a = r.difference(half_turn, r.a) }
  proof word.values_compare_alike(r.a, eighth_turn)
  is_swapped = r.a > eighth_turn
  if is_swapped { r.a = r.difference(quarter_turn, r.a) }
  r.exponent = guard_digits
  Fold { is_mirrored, is_swapped }
}

spec fn billionth() -> Int { degrees(1) / 1_000_000_000 }

// There are 10^tick_power ticks in a billionth of a degree.
spec fn tick_power() -> Int { max_exponent + 1 }

// An angle's size is these digits times ten to this power, in billionths of a degree.
spec fn degree_digits(x: Number, unit: AngleUnit) -> Int {
  if unit is :grads { 9 * value(x.digits) } else { value(x.digits) }
}

spec fn degree_power(x: Number, unit: AngleUnit) -> Int {
  if unit is :grads { x.exponent - 1 } else { x.exponent }
}

// The smallest angles fill a register's guard digits with zeros that are worth less than a tick.
// So a size in ticks is multiplied by this, to count those too.
const guard_scale = 10.pow(guard_digits)

// Whether A and the exponent are just what converting an angle gives, whichever digits it was
// written with. The size is in ticks, times `guard_scale`.
spec fn holds_radians_of(r: Registers, size: Int) -> Bool {
  if size == 0 { return r.a == 0 }
  (digits, more) = word.leading_digits(size)
  factor = constants.radians_per_degree
  r.a != 0
    and r.a == word.of_value(digits * value(factor.fraction) / value(registers.one))
    and r.exponent == more - tick_power() + factor.exponent
}
