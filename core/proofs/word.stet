// Lemmas that relate a word to the number that it stands for.

part of word

// The digits below a place carried into it if they ended up smaller than what was added.
spec fn carry(added: Word, sum: Word, place: Int) -> Int {
  if 0 <= place < width and plain.low_digits(sum, place) < plain.low_digits(added, place) {
    1
  } else {
    0
  }
}

// Addition as it's done on paper, a column at a time.
spec fn is_sum(a: Word, b: Word, sum: Word) -> Bool {
  every place in 0..16 {
    plain.digit(a, place) + plain.digit(b, place) + carry(b, sum, place)
      == plain.digit(sum, place) + 10 * carry(b, sum, place + 1)
  }
}

pub proof fn split_digit(word: Word, place: Int) {
  require 0 <= place < width
  claim value(plain.shift_right(word, place))
    == plain.digit(word, place) + 10 * value(plain.shift_right(word, place + 1))
}

proof fn sum_has_value(a: Word, b: Word, sum: Word, place: Int) {
  require 0 <= place <= width and is_sum(a, b, sum)
  claim value(plain.shift_right(sum, place))
    == value(plain.shift_right(a, place))
      + value(plain.shift_right(b, place))
      + carry(b, sum, place)
  decreases width - place

  if place < width {
    // Take one column off each of the three words.
    split_digit(a, place)
    split_digit(b, place)
    split_digit(sum, place)  // The sum is the third.
    sum_has_value(a, b, sum, place + 1)
  }
}

proof fn order_is_by_value(a: Word, b: Word) {
  require plain.is_decimal(a) and plain.is_decimal(b) and a < b
  claim value(a) < value(b)
  decreases b

  prove a % 16 <= 9 and plain.is_decimal(a / 16) and plain.is_decimal(b / 16) by bits

  if a / 16 < b / 16 { order_is_by_value(a / 16, b / 16) }
}

pub proof fn values_compare_alike(a: Word, b: Word) {
  require plain.is_decimal(a) and plain.is_decimal(b)

  claim (a < b) == (value(a) < value(b)) and (a == b) == (value(a) == value(b))

  if a < b { order_is_by_value(a, b) }
  if b < a { order_is_by_value(b, a) }
}

pub proof fn shift_left_multiplies(word: Word, places: Int) {
  require 0 <= places < width and plain.leading_zeros(word) >= places
  claim value(plain.shift_left(word, places)) == times_ten_to(value(word), places)
  decreases places

  if places > 0 {
    prove word <<% (4 * places) == 16 * (word <<% (4 * (places - 1))) by bits
    shift_left_multiplies(word, places - 1)
  }
}

// Most limits are a tenth or one, where a word has its point after its first digit.
proof fn sizes_agree(word: Word) {
  about value(word)
  claim if plain.is_decimal(word) {
    (word == 0) == (value(word) == 0)
      and (word < 0x0100_0000_0000_0000) == (value(word) < 100_000_000_000_000)
      and (word < 0x1000_0000_0000_0000) == (value(word) < 1_000_000_000_000_000)
      and (word == 0x1000_0000_0000_0000) == (value(word) == 1_000_000_000_000_000)
      and value(word) <= value(nines)
  }

  if plain.is_decimal(word) {
    values_compare_alike(word, 0x0100_0000_0000_0000)
    values_compare_alike(word, 0x1000_0000_0000_0000)
    values_compare_alike(word, nines)
  }
}

pub proof fn powers_add(n: Int, first: Int, second: Int) {
  require first >= 0 and second >= 0
  claim times_ten_to(times_ten_to(n, first), second) == times_ten_to(n, first + second)
}

pub proof fn shift_right_divides(word: Word, places: Int) {
  require plain.is_decimal(word) and places >= 0
  claim value(plain.shift_right(word, places)) == over_ten_to(value(word), places)
  decreases places

  if places > 0 { shift_right_divides(word, places - 1) }
  if 0 < places <= width {
    prove plain.digit(word, places - 1) <= 9 by bits
    split_digit(word, places - 1)
  }
}

// The room above a is its nines' complement, which takes no borrows to work out.
proof fn sum_fits(a: Word, b: Word) {
  require plain.is_decimal(a) and plain.is_decimal(b) and value(a) + value(b) <= value(nines)
  claim a + b <= nines

  prove a <= nines and plain.is_decimal(nines - a) by bits
  prove is_sum(a, nines - a, nines) by bits

  sum_has_value(a, nines - a, nines, 0)
  values_compare_alike(b, nines - a)
}

pub proof fn next_digit_at_top(word: Word, count: Int) {
  require plain.is_decimal(word) and 0 <= count < width

  spec before = lowest_at_top(word, count)
  spec after = lowest_at_top(word, count + 1)

  claim 10 * value(after) == plain.digit(word, count) * 10_000_000_000_000_000 + value(before)

  spec top = u64(plain.digit(word, count)) << 60
  spec rest = before >> 4
  prove before == 16 * rest and top <= 0x9000_0000_0000_0000 by bits
  prove is_sum(top, rest, after) by bits  // The two have no digit in common.
  sum_has_value(top, rest, after, 0)
  prove value(top) == plain.digit(word, count) * 1_000_000_000_000_000
}

pub proof fn quotients_add(m: Int, n: Int, power: Int) {
  require m >= 0 and n >= 0
  claim over_ten_to(m, power) + over_ten_to(n, power) <= over_ten_to(m + n, power)
}

pub proof fn one_ten_cancels(n: Int, power: Int) {
  require n >= 0 and power >= 0
  claim over_ten_to(10 * n, power + 1) == over_ten_to(n, power)
}

pub proof fn dividing_undoes_multiplying(n: Int, power: Int) {
  require n >= 0 and power >= 0
  claim over_ten_to(times_ten_to(n, power), power) == n
  decreases power

  if power > 0 {
    dividing_undoes_multiplying(n, power - 1)
    one_ten_cancels(times_ten_to(n, power - 1), power - 1)
  }
}

pub proof fn quotient_shrinks(n: Int, low: Int, high: Int) {
  require n >= 0 and low <= high
  claim over_ten_to(n, high) <= over_ten_to(n, low)
}

pub proof fn splits_at(word: Word, place: Int) {
  require plain.is_decimal(word) and 0 <= place < width

  spec high = plain.shift_right(word, place)
  spec low = plain.low_digits(word, place)

  claim value(word) == times_ten_to(value(high), place) + value(low)

  sum_has_value(plain.shift_left(high, place), low, word, 0)
  shift_left_multiplies(high, place)
}

pub proof fn of_value_reads_back(word: Word) {
  require plain.is_decimal(word)
  claim of_value(value(word)) == word
  decreases word

  prove word % 16 <= 9 and plain.is_decimal(word / 16) by bits

  if word > 0 { of_value_reads_back(word / 16) }
}

pub proof fn zeros_are_not_leading(n: Int, power: Int) {
  require 1_000_000_000_000_000 <= n <= value(nines) and power >= 0
  claim times_ten_to(n, power) >= n and leading_digits(times_ten_to(n, power)) == (n, power)
  decreases power

  if power > 0 { zeros_are_not_leading(n, power - 1) }
}

pub proof fn power_is_a_factor(n: Int, power: Int) {
  claim times_ten_to(n, power) == n * times_ten_to(1, power)
}

pub proof fn product_grows(n: Int, low: Int, high: Int) {
  require n >= 0 and low <= high
  claim times_ten_to(n, low) <= times_ten_to(n, high)
}

pub proof fn scales_either_part(numerator: Int, denominator: Int, up: Int, down: Int) {
  require numerator >= 0 and denominator >= 1 and up >= 0 and down >= 0
  claim times_ten_to(numerator, up) / times_ten_to(denominator, down)
    == scaled(numerator, denominator, up - down)
  decreases up

  if up > 0 and down > 0 { scales_either_part(numerator, denominator, up - 1, down - 1) }
}

pub proof fn scaling_down_drops_digits(numerator: Int, denominator: Int, power: Int, count: Int) {
  require numerator >= 0 and denominator >= 1 and count >= 0
  claim scaled(numerator, denominator, power - count)
    == over_ten_to(scaled(numerator, denominator, power), count)
  decreases count

  if count > 0 {
    scaling_down_drops_digits(numerator, denominator, power, count - 1)
    spec (up, down) = (max(power - count + 1, 0), max(count - 1 - power, 0))
    scales_either_part(numerator, denominator, up, down + 1)
    divides_in_turn(times_ten_to(numerator, up), times_ten_to(denominator, down))
  }
}

proof fn divides_in_turn(n: Int, divisor: Int) {
  require n >= 0 and divisor >= 1
  claim n / (10 * divisor) == n / divisor / 10
}
