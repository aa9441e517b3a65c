// The most additions that each function can take, as the sum of its parts. Each limit is named for
// the function that's proved to keep to it, and only claims use them. The keys' limits have to stay
// within the 700 or 1,500 that `Calculator.evaluate` promises.

import ./word { width }

// registers.stet. A root's stage takes two additions for each unit in its digit, and two more.
pub const division_stage = 10
pub const multiplication_stage = 9
pub const root_stage = 2 * 9 + 2
pub const rounded = 1
pub const multiply = width * multiplication_stage
pub const load_ratio = (width - 1) * division_stage
pub const square_root = multiplication_stage + (width - 2) * root_stage

// pseudo.stet. Inverting has up to nine stages, and divides for the digits that they leave.
// Decomposing has up to eight.
pub const inversion_stage = 2 * 9
pub const invert = 9 * (inversion_stage + multiplication_stage) + (width - 9) * division_stage
pub const decompose = 8 * division_stage

// logarithm.stet. One subtraction finds the ratio's gap from 1, and the decades have two digits.
pub const load_ln_of_ratio = 1 + invert
pub const add_decades = 2 * multiplication_stage
pub const load_ln = load_ln_of_ratio + add_decades
pub const ln = load_ln + rounded
pub const log10 = load_ln_of_ratio + multiply + add_decades + rounded

// exponential.stet. The decades have three digits, and a minus sign takes a subtraction. The
// remainder is added to 1, and then each of eight factors is used up to nine times.
pub const remove_decades = 3 * division_stage + 1
pub const multiply_factors = 1 + 8 * 9
pub const exponentiate_e = remove_decades + decompose + multiply_factors
pub const exponentiate_ten = exponentiate_e + multiply
pub const exp = exponentiate_e + rounded
pub const exp10 = exponentiate_ten + rounded

// whole_power.stet and power.stet. A short power's factors have up to thirty digits in all.
pub const load_whole_power = 30 * multiplication_stage + load_ratio
pub const raise = max(load_whole_power, load_ln + multiply + exponentiate_e) + rounded

// degrees.stet. Grads take one subtraction to convert, and there are up to twelve stages.
pub const remove_half_turns = 12 * division_stage
pub const fold_to_eighth_turn = 2
pub const reduce_degrees = 1 + remove_half_turns + fold_to_eighth_turn + multiply

// radians.stet. Each of x's ten digits adds to two registers up to nine times, and one addition
// carries between them. Each of two folds subtracts from both.
pub const divide_by_pi = 10 * 2 * 9 + 1
pub const fold_fraction = 2 * 2
pub const reduce_radians = divide_by_pi + fold_fraction + multiply

// tangent.stet. Each of five stages has up to ten rotations, which take two additions each. A steep
// slope's angle is subtracted from a quarter turn.
pub const rotation_stage = 10 * 2
pub const rotate = 5 * rotation_stage
pub const turn_from_axis = decompose + rotate
pub const load_tangent = turn_from_axis + load_ratio
pub const turn_to_axis = max(load_ratio, invert)
pub const load_arctangent = turn_to_axis + 1
pub const atan = load_arctangent + multiply + rounded

// sine.stet and trigonometry.stet. A wave adds 1 to the tangent's square.
pub const load_wave = load_tangent + multiply + 1 + square_root + load_ratio
const reduce = max(reduce_degrees, reduce_radians)
pub const tan = reduce + load_tangent + rounded
pub const sin_or_cos = reduce + load_wave + rounded

// arcsine.stet. 1 - x and 1 + x take one addition each, and so does taking an angle from π.
pub const load_other_side = 2 + multiply + square_root
pub const load_acute_angle = load_other_side + load_ratio + load_arctangent
pub const rounded_angle = multiply + rounded
pub const asin = load_acute_angle + rounded_angle
pub const acos = load_acute_angle + 1 + rounded_angle
