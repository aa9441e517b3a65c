// Lemmas about reducing an angle in degrees or grads.

part of degrees

proof fn remainder_settles(n: Int, settled: Int, power: Int) {
  require settled_for_half_turns <= settled <= settled_for_full_turns and power >= settled

  spec skipped = times_ten_to(n, power) - times_ten_to(n, settled)

  claim skipped % 180_000_000_000 == 0
  claim if settled == settled_for_full_turns { skipped % 360_000_000_000 == 0 }

  decreases power

  if power > settled { remainder_settles(n, settled, power - 1) }
}

proof fn finds_leading_digits(a: Word, power: Int) {
  spec shifts = plain.leading_zeros(a)

  require is_decimal(a) and a != 0 and power >= shifts

  claim times_ten_to(value(a), power) > 0
  claim word.leading_digits(times_ten_to(value(a), power))
    == (value(plain.shift_left(a, shifts)), power - shifts)

  prove is_decimal(plain.shift_left(a, shifts)) by bits
  word.shift_left_multiplies(a, shifts)

  // Normalizing takes up some of the power.
  word.powers_add(value(a), shifts, power - shifts)

  // The rest only adds zeros.
  word.zeros_are_not_leading(value(plain.shift_left(a, shifts)), power - shifts)
}

proof fn size_from_digits(x: Number, unit: AngleUnit) {
  claim size_in_ticks(x, unit)
    == times_ten_to(degree_digits(x, unit), degree_power(x, unit) + tick_power())

  word.power_is_a_factor(value(x.digits), x.exponent + max_exponent)
}

proof fn small_angle_in_ticks(x: Number, unit: AngleUnit) {
  spec (digits, power) = (degree_digits(x, unit), degree_power(x, unit))

  require power < 0

  claim 0 <= size_in_ticks(x, unit) < degrees(9)
  claim times_ten_to(digits, power + guard_digits + tick_power())
    == guard_scale * size_in_ticks(x, unit)

  size_from_digits(x, unit)
  word.values_compare_alike(x.digits, 0x99_9999_9999)
  word.product_grows(digits, power + tick_power(), tick_power() - 1)
  word.power_is_a_factor(digits, tick_power() - 1)
}

proof fn large_angle_in_ticks(x: Number, unit: AngleUnit) {
  spec (digits, power) = (degree_digits(x, unit), degree_power(x, unit))

  require power >= 0

  claim size_in_ticks(x, unit) == times_ten_to(digits, power) * billionth()

  size_from_digits(x, unit)  // The rest splits that power of ten in two.
  word.powers_add(digits, power, tick_power())
  word.power_is_a_factor(times_ten_to(digits, power), tick_power())
}

proof fn turns_in_ticks(x: Number, unit: AngleUnit, settled: Int) {
  spec (digits, power) = (degree_digits(x, unit), degree_power(x, unit))

  require power >= 0 and settled_for_half_turns <= settled <= settled_for_full_turns

  spec billionths = times_ten_to(digits, min(power, settled))

  claim size_in_ticks(x, unit) % degrees(180) == billionths % 180_000_000_000 * billionth()
  claim if settled == settled_for_full_turns {
    size_in_ticks(x, unit) % degrees(360) == billionths % 360_000_000_000 * billionth()
  }

  remainder_settles(digits, settled, max(power, settled))
  prove times_ten_to(digits, power) % 180_000_000_000 == billionths % 180_000_000_000
  prove if settled == settled_for_full_turns {
    times_ten_to(digits, power) % 360_000_000_000 == billionths % 360_000_000_000
  }

  large_angle_in_ticks(x, unit)
}

proof fn odd_quarter_turns_in_ticks(x: Number, unit: AngleUnit) {
  require unit is not :radians

  claim is_odd_quarter_turn(x, unit) == (size_in_ticks(x, unit) % degrees(180) == degrees(90))

  if degree_power(x, unit) < 0 {
    small_angle_in_ticks(x, unit)
  } else {
    large_angle_in_ticks(x, unit)
    prove size_in_ticks(x, unit) % degrees(180)
      == times_ten_to(degree_digits(x, unit), degree_power(x, unit)) % 180_000_000_000 * billionth()
    if unit is :grads {
      spec tenths = times_ten_to(value(x.digits), x.exponent - 1)
      word.power_is_a_factor(value(x.digits), x.exponent - 1)
      prove x.billionths() == 10 * tenths
      prove times_ten_to(degree_digits(x, unit), degree_power(x, unit)) == 9 * tenths
    }
  }
}

// Angles that are whole turns apart fold to the same angle, and their tangents get the same sign.
pub proof fn folds_alike(x: Number, x_unit: AngleUnit, z: Number, z_unit: AngleUnit) {
  require x_unit is not :radians and z_unit is not :radians
  require geometry.are_whole_turns_apart(in_ticks(x, x_unit), in_ticks(z, z_unit))

  spec (x_size, z_size) = (size_in_ticks(x, x_unit), size_in_ticks(z, z_unit))
  spec (x_fold, z_fold) = (fold_for(:tangent, x_size), fold_for(:tangent, z_size))

  claim is_odd_quarter_turn(x, x_unit) == is_odd_quarter_turn(z, z_unit)
  claim folded(x_size) == folded(z_size) and x_fold.is_swapped == z_fold.is_swapped
  claim if folded(x_size) != 0 {
    (x.is_negative != x_fold.is_mirrored) == (z.is_negative != z_fold.is_mirrored)
  }

  odd_quarter_turns_in_ticks(x, x_unit)
  odd_quarter_turns_in_ticks(z, z_unit)  // Either angle may be under a degree.
  geometry.pasts_match(in_ticks(x, x_unit), in_ticks(z, z_unit))
}
