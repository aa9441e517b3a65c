// Arithmetic on sixteen packed decimal digits at once.

// Each four bits hold a digit, so a word's hexadecimal form is its decimal one, and `<` orders
// words by their values.
pub type Word = u64

pub const width = 16

// The lowest bit of each digit that can receive a carry.
const carry_bits: Word = 0x1111_1111_1111_1110

// Digit 0 is the lowest.
pub inline fn digit(word: Word, place: Int) -> Int {
  require 0 <= place < width

  Int((word >> (4 * place)) & 0xf)
}

pub inline fn is_decimal(word: Word) -> Bool {
  // A digit is above 9 if it has its 8 bit, and also its 4 bit or its 2 bit.
  ((word >> 3) & ((word >> 2) | (word >> 1)) & 0x1111_1111_1111_1111) == 0
}

// The sum has to fit in sixteen digits.
pub inline fn add(a: Word, b: Word) -> Word {
  claim result >= a by bits
  claim if is_decimal(a) and is_decimal(b) and digit(result, width - 1) <= 9 {
    is_decimal(result)
  } by bits

  claim if is_decimal(a) and is_decimal(b) { value(result) == value(a) + value(b) } by {
    sum_has_value(a, b, result, 0)
  }

  // With 6 added, a digit carries at ten. The digits that didn't carry then give their 6 back.
  biased = a + 0x0666_6666_6666_6666
  sum = biased + b
  sum - sixes_below(~(biased ^ b ^ sum) & carry_bits)
}

pub inline fn subtract(a: Word, b: Word) -> Word {
  require a >= b

  claim if b > 0 { result < a } by bits
  claim if is_decimal(a) and is_decimal(b) { is_decimal(result) } by bits
  claim if is_decimal(a) and is_decimal(b) { value(result) == value(a) - value(b) } by {
    sum_has_value(result, b, a, 0)
  }

  // A digit that borrowed got sixteen, which is 6 too many.
  difference = a - b
  difference - sixes_below((a ^ b ^ difference) & carry_bits)
}

inline fn sixes_below(carries: Word) -> Word { (carries >> 2) | (carries >> 3) }

// Divides by a power of ten, and drops the remainder.
pub inline fn shift_right(word: Word, places: Int) -> Word {
  require places >= 0

  if places < width { word >> (4 * places) } else { 0 }
}

// Multiplies by a power of ten. The product has to fit.
pub inline fn shift_left(word: Word, places: Int) -> Word {
  require 0 <= places < width

  word << (4 * places)
}

// Shifts left, and lets the leading digits fall off.
pub inline fn drop_leading(word: Word, places: Int) -> Word {
  require 0 <= places < width

  word <<% (4 * places)
}

// Keeps the lowest digits.
pub inline fn low_digits(word: Word, count: Int) -> Word {
  require 0 <= count < width

  word & ((u64(1) << (4 * count)) - 1)
}

pub inline fn leading_zeros(word: Word) -> Int { word.leading_zeros() / 4 }

pub inline fn trailing_zeros(word: Word) -> Int { word.trailing_zeros() / 4 }

// An exponent is kept in binary, since it says how far to shift. This gives its digits.
pub inline fn of_two_digits(n: Int) -> Word {
  require 0 <= n <= 99

  u64(n / 10 * 16 + n % 10)
}

// The number that a word's digits stand for.
pub spec fn value(word: Word) -> Int {
  claim result >= 0

  if word == 0 { 0 } else { Int(word % 16) + 10 * value(word / 16) }
}

pub spec fn times_ten_to(n: Int, power: Int) -> Int {
  claim if n >= 0 { result >= 0 }

  if power <= 0 { n } else { 10 * times_ten_to(n, power - 1) }
}

// The word without its lowest digits.
spec fn above(word: Word, place: Int) -> Word {
  if 0 <= place < width { word >> (4 * place) } else { 0 }
}

// The digits below a place carried into it if they ended up smaller than what was added.
spec fn carry(added: Word, sum: Word, place: Int) -> Int {
  if 0 <= place < width and low_digits(sum, place) < low_digits(added, place) { 1 } else { 0 }
}

// Addition as it's done on paper, a column at a time.
spec fn is_sum(a: Word, b: Word, sum: Word) -> Bool {
  every place in 0..16 {
    digit(a, place) + digit(b, place) + carry(b, sum, place)
      == digit(sum, place) + 10 * carry(b, sum, place + 1)
  }
}

proof fn split_digit(word: Word, place: Int) {
  require 0 <= place < width
  claim value(above(word, place)) == digit(word, place) + 10 * value(above(word, place + 1))
}

proof fn sum_has_value(a: Word, b: Word, sum: Word, place: Int) {
  require 0 <= place <= width and is_sum(a, b, sum)
  claim value(above(sum, place))
    == value(above(a, place)) + value(above(b, place)) + carry(b, sum, place)
  decreases width - place

  if place < width {
    // Take one column off each of the three words.
    split_digit(a, place)
    split_digit(b, place)
    split_digit(sum, place)
    sum_has_value(a, b, sum, place + 1)
  }
}

proof fn order_is_by_value(a: Word, b: Word) {
  require is_decimal(a) and is_decimal(b) and a < b
  claim value(a) < value(b)
  decreases b

  prove a % 16 <= 9 and is_decimal(a / 16) and is_decimal(b / 16) by bits

  if a / 16 < b / 16 { order_is_by_value(a / 16, b / 16) }
}

pub proof fn values_compare_alike(a: Word, b: Word) {
  require is_decimal(a) and is_decimal(b)
  claim (a < b) == (value(a) < value(b)) and (a == b) == (value(a) == value(b))

  if a < b { order_is_by_value(a, b) }
  if b < a { order_is_by_value(b, a) }
}

pub proof fn shift_left_multiplies(word: Word, places: Int) {
  require 0 <= places < width and leading_zeros(word) >= places
  claim value(shift_left(word, places)) == times_ten_to(value(word), places)
  decreases places

  if places > 0 {
    prove shift_left(word, places) == 16 * shift_left(word, places - 1) by bits
    shift_left_multiplies(word, places - 1)
  }
}

pub proof fn powers_add(n: Int, first: Int, second: Int) {
  require first >= 0 and second >= 0
  claim times_ten_to(times_ten_to(n, first), second) == times_ten_to(n, first + second)
}
