// Lemmas about reducing an angle in radians.

part of radians

// No angle in radians is reduced to nothing, so a tangent never divides by zero. Take an even
// multiplier m, and work modulo a half turn. Then m times a multiple of a quarter turn is 0, and m
// times one unit less is -m. But for each exponent there's an m that takes every digit's table
// entry to a number above |m|, and so small that ten digits' worth stay short of -m.
//
// These m are twice the denominators of convergents of 2 × 10^(exponent - 9) / π. The proof checks
// them, and the package doesn't use them.
const multipliers: [Int; 100] = [
  15707963268, 7853981634, -6565928646, -16496503024, -8248251512,
  -4124125756, 11203048208, -9374851142, 17434884466, -6167950454,
  -13248800930, 17078702862, -9864231524, 15282210770, 3056442154,
  -5689163238, -14265280202, 12269835858, -13846022204, 3515371814,
  -9821494574, -9506188436, -5640651834, 8251935614, 8251935614,
  -5563528330, 13583965968, 9953858444, -16195537850, -3239107570,
  -11040601902, -11950315638, -9651223884, -8532828712, -4266414356,
  -2133207178, -14366632428, 8161990234, -12194051650, -2438810330,
  -14600370758, 10171483324, -3937222484, 4560648568, 8146824814,
  -10493425026, -13289462502, -5408986250, -1081797250, -216359450,
  -43271890, 16609758968, -4984658566, 8805941654, 18459361808,
  9229680904, 12533259614, 12533259614, -4914365980, -491436598,
  4054514570, 810902914, -11904299520, -1190429952, -10399878170,
  -2079975634, -11172346926, 10509730798, -10841038862, 8212684890,
  1642536978, -8524774286, -7328184992, -16376189764, -8188094882,
  -8188094882, 6408474110, 1281694822, 6309964974, -13369245014,
  -6508140506, 11028542460, 1102854246, 12628331344, -17130416458,
  -10909666442, 13407308014, 3492027418, 9889837102, -16434208074,
  9072269102, 4365101538, -16784449780, -1678444978, -11144923708,
  -11776022290, -2355204458, 12223967746, 18085499658, 14761476322,
]

// The limit for the lowest digit's entry. It's ten times as much for each digit above.
const first_limit = 1_000_000_000_000_000_000

spec fn multiplied_entry(exponent: Int, place: Int) -> Int {
  require 0 <= exponent <= max_exponent and 0 <= place < precision

  (multipliers[exponent] * table_entry(exponent - 9 + place)).floor_mod(units_per_half_turn())
}

spec fn multiplier_fits(exponent: Int, place: Int) -> Bool {
  require 0 <= exponent <= max_exponent and 0 <= place < precision

  m = multipliers[exponent]
  m % 2 == 0
    and m.abs() < first_limit
    and m.abs() < multiplied_entry(exponent, place) <= times_ten_to(first_limit, place)
}

proof fn all_multipliers_fit() {
  claim every exponent in 0..100 {
    every place in 0..10 { multiplier_fits(exponent, place) }
  }
}

spec fn multiplied_sum(x: Number, count: Int) -> Int {
  require x.exponent >= 0 and count <= precision

  if count <= 0 { return 0 }
  multiplied_sum(x, count - 1)
    + plain.digit(x.digits, count - 1) * multiplied_entry(x.exponent, count - 1)
}

proof fn multiplied_sum_is_small(x: Number, count: Int) {
  require x.exponent >= 0 and 0 <= count <= precision

  spec m = multipliers[x.exponent]
  spec total = multiplied_sum(x, count)

  claim (m * table_sum(x, count) - total) % units_per_half_turn() == 0
  claim 0 <= total <= times_ten_to(first_limit, count) - first_limit
  claim if count > 0 and plain.digit(x.digits, count - 1) > 0 { total > m.abs() }

  decreases count

  if count > 0 {
    multiplied_sum_is_small(x, count - 1)
    prove multiplier_fits(x.exponent, count - 1) by { all_multipliers_fit() }
    prove plain.digit(x.digits, count - 1) <= 9 by bits
  }
}

proof fn misses_quarter_turns(x: Number) {
  require x.exponent >= 0 and x.digits != 0
  claim is_off_axis(table_sum(x, precision) % units_per_half_turn())

  prove multiplier_fits(x.exponent, 0) by { all_multipliers_fit() }

  multiplied_sum_is_small(x, precision)
  multiple_decides(multipliers[x.exponent], table_sum(x, precision), multiplied_sum(x, precision))
}

proof fn multiple_decides(m: Int, sum: Int, total: Int) {
  spec turn = units_per_half_turn()

  require m % 2 == 0 and sum >= 0 and (m * sum - total) % turn == 0
  require m.abs() < total < turn - m.abs()

  claim is_off_axis(sum % turn)

  spec quarters = sum / (turn / 2)
  prove m * sum == (m / 2) * quarters * turn + m * (sum % (turn / 2))
  prove (m * (sum % (turn / 2)) - total) % turn == 0
}

proof fn splits_at_part_size(sum: Word) {
  require is_decimal(sum)

  spec high = plain.shift_right(sum, part_size)
  spec low = plain.low_digits(sum, part_size)

  claim is_part(low) and value(sum) == joined(high, low)

  word.splits_at(sum, part_size)
}
