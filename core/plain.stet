// The terms that claims use for a word's digits. They're kept apart from the code in word.stet, so
// that a slip there doesn't change what's claimed. A claim that calls no code also holds in a
// program that imports this package, which can then say `must not panic` itself.

pub spec fn digit(word: u64, place: Int) -> Int {
  require 0 <= place < 16

  Int((word >> (4 * place)) & 0xf)
}

pub spec fn is_decimal(word: u64) -> Bool {
  ((word >> 3) & ((word >> 2) | (word >> 1)) & 0x1111_1111_1111_1111) == 0
}

pub spec fn shift_right(word: u64, places: Int) -> u64 {
  if 0 <= places < 16 { word >> (4 * places) } else { 0 }
}

// The leading digits fall off.
pub spec fn shift_left(word: u64, places: Int) -> u64 {
  if 0 <= places < 16 { word <<% (4 * places) } else { 0 }
}

pub spec fn low_digits(word: u64, count: Int) -> u64 {
  require 0 <= count < 16

  word & ((u64(1) << (4 * count)) - 1)
}

pub spec fn leading_zeros(word: u64) -> Int { word.leading_zeros() / 4 }

pub spec fn trailing_zeros(word: u64) -> Int { word.trailing_zeros() / 4 }
