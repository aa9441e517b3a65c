// Lemmas about which angles have the same ratios.

part of geometry

pub proof fn pasts_match(a: Int, b: Int) {
  require are_whole_turns_apart(a, b)

  spec past = a.abs() % degrees(180)

  claim b.abs() % degrees(180)
    == if (a < 0) == (b < 0) or past == 0 { past } else { degrees(180) - past }
}

// What's left after an angle's half turns is folded just as the whole angle is.
pub proof fn half_turns_fold_alike(ratio: Ratio, size: Int) {
  require size >= 0

  spec past = size % degrees(180)
  spec (whole, rest) = (fold_for(ratio, size), fold_for(:tangent, past))

  claim folded(size) == folded(past) and whole.is_mirrored == rest.is_mirrored
  claim whole.is_half_turned == (ratio is not :tangent and size % degrees(360) >= degrees(180))
  claim whole.is_swapped
    == (rest.is_swapped or ratio is :wave(:cosine) and folded(size) == degrees(45))
}

// A sine's or a cosine's reduced angle, wave and sign depend on nothing but its elevation. This
// calls Fold's methods, so that it checks them against geometry too.
pub proof fn folds_to_elevation(wave: Wave, size: Int) {
  require size >= 0

  spec (fold, height) = (fold_for(:wave(wave), size), elevation(as_sine(wave, size)))

  claim folded(size) == min(height.abs(), degrees(90) - height.abs())
  claim fold.needs_cofunction(:wave(wave)) == (height.abs() > degrees(45))
  claim height == 0 or (height < 0) == fold.negates(:wave(wave))

  spec past = size % degrees(180)
  spec is_odd = size % degrees(360) >= degrees(180)
  half_turns_negate_elevation(size, past, is_odd)
}

proof fn half_turns_negate_elevation(size: Int, past: Int, is_odd: Bool) {
  require size >= 0 and 0 <= past < degrees(180)
  require size % degrees(360) == past + if is_odd { degrees(180) } else { 0 }

  spec sign = if is_odd { -1 } else { 1 }

  claim elevation(size) == sign * min(past, degrees(180) - past)
  claim elevation(degrees(90) - size) == sign * (degrees(90) - past)

  unfold elevation(degrees(90) - size)
}

pub proof fn elevations_agree(a: Int, b: Int) {
  claim if have_same_sine(a, b) { elevation(a) == elevation(b) }

  unfold have_same_sine(a, b)
  unfold elevation(a)
}

pub proof fn half_turns_are_level(a: Int) {
  require a % degrees(180) == 0
  claim elevation(a) == 0
}

pub proof fn elevation_is_odd(a: Int) {
  claim elevation(-a) == -elevation(a)

  unfold elevation(a)
  unfold elevation(-a)
}

// An angle's sign negates its sine, and leaves its cosine alone.
pub proof fn elevation_of_size(wave: Wave, x: Number, unit: AngleUnit) {
  spec (angle, size) = (in_ticks(x, unit), in_ticks(x.size(), unit))
  spec of_size = elevation(as_sine(wave, size))

  claim elevation(as_sine(wave, angle))
    == if wave is :sine and x.is_negative { -of_size } else { of_size }

  elevation_is_odd(size)
  elevations_agree(as_sine(wave, angle), as_sine(wave, size))
}

pub proof fn familiar_angles_have_same_sine(a: Int, b: Int) {
  spec (cos_a, cos_b) = (as_sine(:cosine, a), as_sine(:cosine, b))

  claim if are_whole_turns_apart(a, b) { have_same_sine(a, b) and have_same_sine(cos_a, cos_b) }
  claim if a + b == degrees(90) { have_same_sine(a, cos_b) }
  claim if a + b == degrees(180) { have_same_sine(a, b) and have_same_sine(cos_a, -cos_b) }
}
