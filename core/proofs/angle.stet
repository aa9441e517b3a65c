// Lemmas about reducing an angle.

part of angle

proof fn remainder_settles(n: Int, settled: Int, power: Int) {
  require settled_for_half_turns <= settled <= settled_for_full_turns and power >= settled

  spec skipped = times_ten_to(n, power) - times_ten_to(n, settled)

  claim skipped % 180_000_000_000 == 0
  claim if settled == settled_for_full_turns { skipped % 360_000_000_000 == 0 }

  decreases power

  if power > settled { remainder_settles(n, settled, power - 1) }
}

// No angle in radians is reduced to nothing, so a tangent never divides by zero. Take an even
// multiplier m, and work modulo a half turn. Then m times a multiple of a quarter turn is 0, and m
// times one unit less is -m. But for each exponent there's an m that takes every digit's table
// entry to a number above |m|, and so small that ten digits' worth stay short of -m.
//
// These m are twice the denominators of convergents of 2 × 10^(exponent - 9) / π. The proof checks
// them, and the package doesn't use them.
const multipliers: [Int; 100] = [
  15707963268, 7853981634, -6565928646, -16496503024, -8248251512,
  -4124125756, 11203048208, -9374851142, 17434884466, -6167950454,
  -13248800930, 17078702862, -9864231524, 15282210770, 3056442154,
  -5689163238, -14265280202, 12269835858, -13846022204, 3515371814,
  -9821494574, -9506188436, -5640651834, 8251935614, 8251935614,
  -5563528330, 13583965968, 9953858444, -16195537850, -3239107570,
  -11040601902, -11950315638, -9651223884, -8532828712, -4266414356,
  -2133207178, -14366632428, 8161990234, -12194051650, -2438810330,
  -14600370758, 10171483324, -3937222484, 4560648568, 8146824814,
  -10493425026, -13289462502, -5408986250, -1081797250, -216359450,
  -43271890, 16609758968, -4984658566, 8805941654, 18459361808,
  9229680904, 12533259614, 12533259614, -4914365980, -491436598,
  4054514570, 810902914, -11904299520, -1190429952, -10399878170,
  -2079975634, -11172346926, 10509730798, -10841038862, 8212684890,
  1642536978, -8524774286, -7328184992, -16376189764, -8188094882,
  -8188094882, 6408474110, 1281694822, 6309964974, -13369245014,
  -6508140506, 11028542460, 1102854246, 12628331344, -17130416458,
  -10909666442, 13407308014, 3492027418, 9889837102, -16434208074,
  9072269102, 4365101538, -16784449780, -1678444978, -11144923708,
  -11776022290, -2355204458, 12223967746, 18085499658, 14761476322,
]

// The limit for the lowest digit's entry. It's ten times as much for each digit above.
const first_limit = 1_000_000_000_000_000_000

spec fn multiplied_entry(exponent: Int, place: Int) -> Int {
  require 0 <= exponent <= max_exponent and 0 <= place < precision

  (multipliers[exponent] * table_entry(exponent - 9 + place)).floor_mod(units_per_half_turn())
}

spec fn multiplier_fits(exponent: Int, place: Int) -> Bool {
  require 0 <= exponent <= max_exponent and 0 <= place < precision

  m = multipliers[exponent]
  m % 2 == 0
    and m.abs() < first_limit
    and m.abs() < multiplied_entry(exponent, place) <= times_ten_to(first_limit, place)
}

proof fn all_multipliers_fit() {
  claim every exponent in 0..100 {
    every place in 0..10 { multiplier_fits(exponent, place) }
  }
}

spec fn multiplied_sum(x: Number, count: Int) -> Int {
  require x.exponent >= 0 and count <= precision

  if count <= 0 { return 0 }
  multiplied_sum(x, count - 1)
    + plain.digit(x.digits, count - 1) * multiplied_entry(x.exponent, count - 1)
}

proof fn multiplied_sum_is_small(x: Number, count: Int) {
  require x.exponent >= 0 and 0 <= count <= precision

  spec m = multipliers[x.exponent]
  spec total = multiplied_sum(x, count)

  claim (m * table_sum(x, count) - total) % units_per_half_turn() == 0
  claim 0 <= total <= times_ten_to(first_limit, count) - first_limit
  claim if count > 0 and plain.digit(x.digits, count - 1) > 0 { total > m.abs() }

  decreases count

  if count > 0 {
    multiplied_sum_is_small(x, count - 1)
    prove multiplier_fits(x.exponent, count - 1) by { all_multipliers_fit() }
    prove plain.digit(x.digits, count - 1) <= 9 by bits
  }
}

proof fn misses_quarter_turns(x: Number) {
  require x.exponent >= 0 and x.digits != 0
  claim is_off_axis(table_sum(x, precision) % units_per_half_turn())

  prove multiplier_fits(x.exponent, 0) by { all_multipliers_fit() }

  multiplied_sum_is_small(x, precision)
  multiple_decides(multipliers[x.exponent], table_sum(x, precision), multiplied_sum(x, precision))
}

proof fn multiple_decides(m: Int, sum: Int, total: Int) {
  spec turn = units_per_half_turn()

  require m % 2 == 0 and sum >= 0 and (m * sum - total) % turn == 0
  require m.abs() < total < turn - m.abs()

  claim is_off_axis(sum % turn)

  spec quarters = sum / (turn / 2)
  prove m * sum == (m / 2) * quarters * turn + m * (sum % (turn / 2))
  prove (m * (sum % (turn / 2)) - total) % turn == 0
}

proof fn splits_at_part_size(sum: Word) {
  require is_decimal(sum)

  spec high = plain.shift_right(sum, part_size)
  spec low = plain.low_digits(sum, part_size)

  claim is_part(low) and value(sum) == joined(high, low)

  word.splits_at(sum, part_size)
}

proof fn finds_leading_digits(a: Word, power: Int) {
  spec shifts = plain.leading_zeros(a)

  require is_decimal(a) and a != 0 and power >= shifts

  claim times_ten_to(value(a), power) > 0
  claim word.leading_digits(times_ten_to(value(a), power))
    == (value(plain.shift_left(a, shifts)), power - shifts)

  prove is_decimal(plain.shift_left(a, shifts)) by bits
  word.shift_left_multiplies(a, shifts)

  // Normalizing takes up some of the power.
  word.powers_add(value(a), shifts, power - shifts)

  // The rest only adds zeros.
  word.zeros_are_not_leading(value(plain.shift_left(a, shifts)), power - shifts)
}

proof fn size_from_digits(x: Number, unit: AngleUnit) {
  claim size_in_ticks(x, unit)
    == times_ten_to(degree_digits(x, unit), degree_power(x, unit) + tick_power())

  word.power_is_a_factor(value(x.digits), x.exponent + max_exponent)
}

proof fn small_angle_in_ticks(x: Number, unit: AngleUnit) {
  spec (digits, power) = (degree_digits(x, unit), degree_power(x, unit))

  require power < 0

  claim 0 <= size_in_ticks(x, unit) < degrees(9)
  claim times_ten_to(digits, power + 6 + tick_power()) == 1_000_000 * size_in_ticks(x, unit)

  size_from_digits(x, unit)
  word.values_compare_alike(x.digits, 0x99_9999_9999)
  word.product_grows(digits, power + tick_power(), tick_power() - 1)
  word.power_is_a_factor(digits, tick_power() - 1)
}

proof fn large_angle_in_ticks(x: Number, unit: AngleUnit) {
  spec (digits, power) = (degree_digits(x, unit), degree_power(x, unit))

  require power >= 0

  claim size_in_ticks(x, unit) == times_ten_to(digits, power) * billionth()

  size_from_digits(x, unit)  // The rest splits that power of ten in two.
  word.powers_add(digits, power, tick_power())
  word.power_is_a_factor(times_ten_to(digits, power), tick_power())
}

proof fn turns_in_ticks(x: Number, unit: AngleUnit, settled: Int) {
  spec (digits, power) = (degree_digits(x, unit), degree_power(x, unit))

  require power >= 0 and settled_for_half_turns <= settled <= settled_for_full_turns

  spec billionths = times_ten_to(digits, min(power, settled))

  claim size_in_ticks(x, unit) % degrees(180) == billionths % 180_000_000_000 * billionth()
  claim if settled == settled_for_full_turns {
    size_in_ticks(x, unit) % degrees(360) == billionths % 360_000_000_000 * billionth()
  }

  remainder_settles(digits, settled, max(power, settled))
  prove times_ten_to(digits, power) % 180_000_000_000 == billionths % 180_000_000_000
  prove if settled == settled_for_full_turns {
    times_ten_to(digits, power) % 360_000_000_000 == billionths % 360_000_000_000
  }

  large_angle_in_ticks(x, unit)
}

proof fn odd_quarter_turns_in_ticks(x: Number, unit: AngleUnit) {
  require unit is not :radians

  claim is_odd_quarter_turn(x, unit) == (size_in_ticks(x, unit) % degrees(180) == degrees(90))

  if degree_power(x, unit) < 0 {
    small_angle_in_ticks(x, unit)
    word.values_compare_alike(x.digits, 0x99_9999_9999)
  } else {
    large_angle_in_ticks(x, unit)
    prove size_in_ticks(x, unit) % degrees(180)
      == times_ten_to(degree_digits(x, unit), degree_power(x, unit)) % 180_000_000_000 * billionth()
    if unit is :grads {
      spec tenths = times_ten_to(value(x.digits), x.exponent - 1)
      word.power_is_a_factor(value(x.digits), x.exponent - 1)
      prove x.billionths() == 10 * tenths
      prove times_ten_to(degree_digits(x, unit), degree_power(x, unit)) == 9 * tenths
      prove 9 * tenths % 180_000_000_000 == 9 * (tenths % 20_000_000_000)
    }
  }
}

// Angles that are whole turns apart fold to the same angle, and their tangents get the same sign.
pub proof fn folds_alike(x: Number, x_unit: AngleUnit, z: Number, z_unit: AngleUnit) {
  require x_unit is not :radians and z_unit is not :radians
  require are_whole_turns_apart(in_ticks(x, x_unit), in_ticks(z, z_unit))

  spec (x_size, z_size) = (size_in_ticks(x, x_unit), size_in_ticks(z, z_unit))
  spec (x_fold, z_fold) = (fold_for(:tangent, x_size), fold_for(:tangent, z_size))

  claim is_odd_quarter_turn(x, x_unit) == is_odd_quarter_turn(z, z_unit)
  claim folded(x_size) == folded(z_size) and x_fold.is_swapped == z_fold.is_swapped
  claim if folded(x_size) != 0 {
    (x.is_negative != x_fold.is_mirrored) == (z.is_negative != z_fold.is_mirrored)
  }

  odd_quarter_turns_in_ticks(x, x_unit)
  odd_quarter_turns_in_ticks(z, z_unit)  // Either angle may be under a degree.
  pasts_match(in_ticks(x, x_unit), in_ticks(z, z_unit))
}

proof fn pasts_match(a: Int, b: Int) {
  require are_whole_turns_apart(a, b)

  spec past = a.abs() % degrees(180)

  claim b.abs() % degrees(180)
    == if (a < 0) == (b < 0) or past == 0 { past } else { degrees(180) - past }
}

// A sine's or a cosine's reduced angle, wave and sign depend on nothing but its elevation.
pub proof fn folds_to_elevation(wave: Wave, size: Int) {
  require size >= 0

  spec (fold, height) = (fold_for(:wave(wave), size), elevation(as_sine(wave, size)))

  claim folded(size) == min(height.abs(), degrees(90) - height.abs())
  claim ((wave is :cosine) != fold.is_swapped) == (height.abs() > degrees(45))
  claim height == 0
    or (height < 0) == (fold.is_half_turned != (wave is :cosine and fold.is_mirrored))

  unfold elevation(as_sine(wave, size))
}

pub proof fn elevations_agree(a: Int, b: Int) {
  claim if have_same_sine(a, b) { elevation(a) == elevation(b) }

  unfold have_same_sine(a, b)
  unfold elevation(a)
}

pub proof fn elevation_is_odd(a: Int) {
  claim elevation(-a) == -elevation(a)

  unfold elevation(a)
  unfold elevation(-a)
}

// An angle's sign negates its sine, and leaves its cosine alone.
pub proof fn elevation_of_size(wave: Wave, x: Number, unit: AngleUnit) {
  spec (angle, size) = (in_ticks(x, unit), in_ticks(x.size(), unit))
  spec of_size = elevation(as_sine(wave, size))

  claim elevation(as_sine(wave, angle))
    == if wave is :sine and x.is_negative { -of_size } else { of_size }

  elevation_is_odd(size)
  elevations_agree(as_sine(wave, angle), as_sine(wave, size))
}

pub proof fn familiar_angles_have_same_sine(a: Int, b: Int) {
  spec (cos_a, cos_b) = (as_sine(:cosine, a), as_sine(:cosine, b))

  claim if are_whole_turns_apart(a, b) { have_same_sine(a, b) and have_same_sine(cos_a, cos_b) }
  claim if a + b == degrees(90) { have_same_sine(a, cos_b) }
  claim if a + b == degrees(180) { have_same_sine(a, b) and have_same_sine(cos_a, -cos_b) }
}
