// The rules that compare two calls, or that hold for just some arguments. The rules about every
// call are claims on the functions themselves.

part of bcdmath

// Every number's packed form is accepted, and gives that number back.
pub proof fn packed_form_reads_back(number: Number) {
  claim Number.from_packed(number.packed()) == number
}

// Two angles that are whole turns apart have the same sine, cosine and tangent, with the same
// flags, whatever their signs and sizes. Each may be in degrees or in grads.
pub proof fn full_turns_change_nothing(first: Calculator, second: Calculator) {
  require first.angle_unit is not :radians and second.angle_unit is not :radians
  require geometry.are_whole_turns_apart(first.in_ticks(), second.in_ticks())

  claim first.evaluate(:tan).value == second.evaluate(:tan).value
  claim first.evaluate(:tan).flag == second.evaluate(:tan).flag
  claim first.evaluate(:sin).is_same_as(second.evaluate(:sin))
      and first.evaluate(:cos).is_same_as(second.evaluate(:cos)) by {
    familiar_identities_hold(first, second)
  }

  passes_on_ratio(first, :tan)
  passes_on_ratio(second, :tan)
  trigonometry.fold_decides(first.x, first.angle_unit, second.x, second.angle_unit)
}

// In degrees and grads, any two sines or cosines that geometry makes equal, or opposite, are so to
// the last digit, whatever the angles' signs and sizes. A cosine counts as the sine of 90 degrees
// less its angle.
pub proof fn waves_are_symmetric(first: Calculator, f: Function, second: Calculator, g: Function) {
  require first.angle_unit is not :radians and second.angle_unit is not :radians
  require f is :sin | :cos and g is :sin | :cos

  spec (a, b) =
    (geometry.as_sine(f.wave(), first.in_ticks()), geometry.as_sine(g.wave(), second.in_ticks()))

  claim if geometry.have_same_sine(a, b) { first.evaluate(f).is_same_as(second.evaluate(g)) }
  claim if geometry.have_same_sine(a, -b) { first.evaluate(f).is_opposite_of(second.evaluate(g)) }

  passes_on_ratio(first, f)
  passes_on_ratio(second, g)
  geometry.elevations_agree(a, b)
  geometry.elevations_agree(a, -b)
  geometry.elevation_is_odd(b)
  trigonometry.elevation_decides(
    f.wave(),
    first.x,
    first.angle_unit,
    g.wave(),
    second.x,
    second.angle_unit,
  )
}

// The rules that people know are special cases of that one: full turns change nothing,
// sin a = cos(90 - a) = sin(180 - a), and cos(180 - a) = -cos a.
pub proof fn familiar_identities_hold(first: Calculator, second: Calculator) {
  require first.angle_unit is not :radians and second.angle_unit is not :radians

  spec total = first.in_ticks() + second.in_ticks()

  claim if geometry.are_whole_turns_apart(first.in_ticks(), second.in_ticks()) {
    first.evaluate(:sin).is_same_as(second.evaluate(:sin))
      and first.evaluate(:cos).is_same_as(second.evaluate(:cos))
  }

  claim if total == geometry.degrees(90) { first.evaluate(:sin).is_same_as(second.evaluate(:cos)) }

  claim if total == geometry.degrees(180) {
    first.evaluate(:sin).is_same_as(second.evaluate(:sin))
      and first.evaluate(:cos).is_opposite_of(second.evaluate(:cos))
  }

  geometry.familiar_angles_have_same_sine(first.in_ticks(), second.in_ticks())
  waves_are_symmetric(first, :sin, second, :sin)
  waves_are_symmetric(first, :sin, second, :cos)
  waves_are_symmetric(first, :cos, second, :cos)
}

// In every unit, a minus sign negates a sine or an arcsine, and leaves a cosine alone.
pub proof fn signs_are_symmetric(first: Calculator, second: Calculator) {
  require first.angle_unit == second.angle_unit and first.x.is_opposite_of(second.x)

  claim first.evaluate(:sin).is_opposite_of(second.evaluate(:sin))
  claim first.evaluate(:cos).is_same_as(second.evaluate(:cos))
  claim first.evaluate(:asin).is_opposite_of(second.evaluate(:asin))

  passes_on_ratio(first, :sin)
  passes_on_ratio(second, :sin)
  passes_on_ratio(first, :cos)
  passes_on_ratio(second, :cos)
  trigonometry.sign_comes_last(first.x, second.x, first.angle_unit)
  arcsine_is_odd(first, second)
}

// In degrees and grads, a sine or a cosine that's truly zero is 0, and isn't an underflow.
pub proof fn true_zeros_have_no_flag(calculator: Calculator, f: Function) {
  require calculator.angle_unit is not :radians and f is :sin | :cos
  require geometry.as_sine(f.wave(), calculator.in_ticks()) % geometry.degrees(180) == 0

  claim calculator.evaluate(f).value == Number.zero() and calculator.evaluate(f).flag is none

  passes_on_ratio(calculator, f)
  geometry.half_turns_are_level(geometry.as_sine(f.wave(), calculator.in_ticks()))
  trigonometry.zero_elevation_is_exact(f.wave(), calculator.x, calculator.angle_unit)
}

// A key that has nothing to do with angles gives the same value, flag and steps in every unit.
pub proof fn other_keys_ignore_the_unit(first: Calculator, second: Calculator, f: Function) {
  require first.x == second.x and first.y == second.y
  require f is :ln | :log10 | :exp | :exp10 | :power

  claim first.evaluate(f) == second.evaluate(f)
}

// A whole power that's short enough to multiply out is its true value, correctly rounded.
pub proof fn short_powers_round_correctly(calculator: Calculator, n: Int, exponent: Int) {
  require calculator.x.equals_whole(n) and whole_power.is_short(calculator.y, n)

  spec leading = calculator.y.power_digits(n, exponent - 10)

  claim if 10_000_000_000 <= leading < 100_000_000_000 {
    calculator.evaluate(:power).is_rounded_from(leading, exponent)
  }

  whole_power.reads_as_count(calculator.y, calculator.x, n)
  if 10_000_000_000 <= leading < 100_000_000_000 {
    whole_power.place_is_unique(calculator.y, n, exponent - 10)
  }
}

// A whole power that's exactly halfway between two ten-digit numbers rounds away from zero. Its
// size has eleven digits, and the last is a 5.
pub proof fn halves_round_away(calculator: Calculator, n: Int, half: Int, exponent: Int) {
  require calculator.x.equals_whole(n) and calculator.y.power_equals(n, half, exponent - 10)
  require 10_000_000_000 <= half < 100_000_000_000 and half % 10 == 5

  claim calculator.evaluate(:power).is_rounded_from(half, exponent)

  whole_power.halves_are_short(calculator.y, n, half, exponent - 10)
  short_powers_round_correctly(calculator, n, exponent)
}

// If no power met its conditions, that rule would be true but useless. So here are two that do:
// 1.05^5 and 2^-15.
claim Number.from_parts(false, 0x10_5000_0000, 0) is some(y)
  and Number.from_parts(false, 0x50_0000_0000, 0) is some(x)
  and x.equals_whole(5)
  and y.power_equals(5, 12_762_815_625, -10)

claim Number.from_parts(false, 0x20_0000_0000, 0) is some(y)
  and Number.from_parts(true, 0x15_0000_0000, 1) is some(x)
  and x.equals_whole(-15)
  and y.power_equals(-15, 30_517_578_125, -15)

// x as an angle, in a measure that's exact for both degrees and grads.
pub spec fn Calculator.in_ticks(self) -> Int { geometry.in_ticks(@x, @angle_unit) }

spec fn Function.wave(self) -> angle.Wave {
  if self is :sin { :sine } else { :cosine }
}

spec fn Function.ratio(self) -> angle.Ratio {
  if self is :tan { :tangent } else { :wave(@wave()) }
}

proof fn passes_on_ratio(calculator: Calculator, f: Function) {
  require f is :sin | :cos | :tan

  claim calculator.evaluate(f)
    .is_same_as(trigonometry.outcome_of(f.ratio(), calculator.x, calculator.angle_unit))
}

proof fn arcsine_is_odd(first: Calculator, second: Calculator) {
  require first.angle_unit == second.angle_unit and first.x.is_opposite_of(second.x)

  claim first.evaluate(:asin).is_opposite_of(second.evaluate(:asin))

  number.opposites_have_one_size(first.x, second.x)
}
