// Arithmetic on sixteen packed decimal digits at once.

must not panic

part proofs/word

import ./plain

// Each four bits hold a digit, so a word's hexadecimal form is its decimal one, and `<` orders
// words by their values.
pub type Word = u64

pub const width = 16

const nines: Word = 0x9999_9999_9999_9999

// The lowest bit of each digit that can receive a carry.
const carry_bits: Word = 0x1111_1111_1111_1110

// Digit 0 is the lowest.
pub inline fn digit(word: Word, place: Int) -> Int {
  require 0 <= place < width

  Int((word >> (4 * place)) & 0xf)
}

pub inline fn is_decimal(word: Word) -> Bool {
  // A digit is above 9 if it has its 8 bit, and also its 4 bit or its 2 bit.
  ((word >> 3) & ((word >> 2) | (word >> 1)) & 0x1111_1111_1111_1111) == 0
}

pub inline fn add(a: Word, b: Word) -> Word {
  proved require plain.is_decimal(a) and plain.is_decimal(b) and value(a) + value(b) <= value(nines)

  claim result >= a and plain.is_decimal(result) by bits
  claim value(result) == value(a) + value(b) by { sum_has_value(a, b, result, 0) }

  proof sum_fits(a, b)

  // With 6 added, a digit carries at ten. The digits that didn't carry then give their 6 back.
  biased = a + 0x0666_6666_6666_6666
  sum = biased + b
  sum - sixes_below(~(biased ^ b ^ sum) & carry_bits)
}

pub inline fn subtract(a: Word, b: Word) -> Word {
  require a >= b
  proved require plain.is_decimal(a) and plain.is_decimal(b)

  claim if b > 0 { result < a } by bits
  claim plain.is_decimal(result) by bits
  claim value(result) == value(a) - value(b) by { sum_has_value(result, b, a, 0) }

  // A digit that borrowed got sixteen, which is 6 too many.
  difference = a - b
  prove difference >= sixes_below((a ^ b ^ difference) & carry_bits) by bits
  difference - sixes_below((a ^ b ^ difference) & carry_bits)
}

inline fn sixes_below(carries: Word) -> Word { (carries >> 2) | (carries >> 3) }

// Divides by a power of ten, and drops the remainder.
pub inline fn shift_right(word: Word, places: Int) -> Word {
  require places >= 0

  claim result <= word
  claim if plain.is_decimal(word) { plain.is_decimal(result) } by bits
  claim if plain.is_decimal(word) { value(result) == over_ten_to(value(word), places) } by {
    shift_right_divides(word, places)
  }

  if places < width { word >> (4 * places) } else { 0 }
}

// Multiplies by a power of ten.
pub inline fn shift_left(word: Word, places: Int) -> Word {
  require 0 <= places < width
  proved require plain.leading_zeros(word) >= places

  claim plain.is_decimal(result) == plain.is_decimal(word) by bits
  claim value(result) == times_ten_to(value(word), places) by {
    shift_left_multiplies(word, places)
  }

  word << (4 * places)
}

// Shifts left, and lets the leading digits fall off.
pub inline fn drop_leading(word: Word, places: Int) -> Word {
  require 0 <= places < width

  word <<% (4 * places)
}

// Keeps the lowest digits.
pub inline fn low_digits(word: Word, count: Int) -> Word {
  require 0 <= count < width

  word & ((u64(1) << (4 * count)) - 1)
}

pub inline fn leading_zeros(word: Word) -> Int { word.leading_zeros() / 4 }

pub inline fn trailing_zeros(word: Word) -> Int { word.trailing_zeros() / 4 }

// An exponent is kept in binary, since it says how far to shift. This gives its digits.
pub inline fn of_two_digits(n: Int) -> Word {
  require 0 <= n <= 99

  claim plain.is_decimal(result) and result <= 0x99
  claim 10 * plain.digit(result, 1) + plain.digit(result, 0) == n

  u64(n / 10 * 16 + n % 10)
}

// The number that a word's digits stand for.
pub spec fn value(word: Word) -> Int {
  claim result >= 0

  if word == 0 { 0 } else { Int(word % 16) + 10 * value(word / 16) }
}

pub spec fn times_ten_to(n: Int, power: Int) -> Int {
  claim if n >= 0 { result >= n }

  if power <= 0 { n } else { 10 * times_ten_to(n, power - 1) }
}

// It's 1 for a power that's negative, just as `times_ten_to` leaves its number alone.
pub spec fn raised(n: Int, power: Int) -> Int {
  claim if n >= 1 { result >= 1 }

  if power <= 0 { 1 } else { n * raised(n, power - 1) }
}

// Divides by a power of ten, and drops the remainder.
pub spec fn over_ten_to(n: Int, power: Int) -> Int {
  claim if n >= 0 { 0 <= result <= n }

  if power <= 0 { n } else { over_ten_to(n, power - 1) / 10 }
}

// A fraction times a power of ten, which may be negative. It drops the remainder.
pub spec fn scaled(numerator: Int, denominator: Int, power: Int) -> Int {
  require denominator >= 1

  times_ten_to(numerator, power) / times_ten_to(denominator, -power)
}

// The lowest digits, moved up to the top of a word.
pub spec fn lowest_at_top(word: Word, count: Int) -> Word {
  if 1 <= count <= width { plain.shift_left(word, width - count) } else { 0 }
}

// The word whose digits stand for a number.
pub spec fn of_value(n: Int) -> Int {
  if n <= 0 { 0 } else { n % 10 + 16 * of_value(n / 10) }
}

// The first sixteen digits of a number that has at least that many, and how many more it has.
pub spec fn leading_digits(n: Int) -> (Int, Int) {
  if n <= value(nines) { return (n, 0) }
  (digits, more) = leading_digits(n / 10)
  (digits, more + 1)
}
