// The numbers that go in and come out, and their packed and written forms.

must not panic

part proofs/number

import ./plain
import ./word { Word }

pub const precision = 10
pub const max_exponent = 99

pub type Exponent = Int where -max_exponent <= it <= max_exponent

// The digits of every power of ten.
pub const unit_digits: Word = 0x10_0000_0000

// The value d.ddddddddd × 10^exponent, whose first digit isn't 0. Zero has no sign and no exponent,
// so each value has just one form, and `==` compares values.
pub type Number {
  pub readonly is_negative: Bool,
  pub readonly digits: Word,
  pub readonly exponent: Exponent,
} where is_normal(is_negative, digits, exponent)

pub Number is Equal

inline fn is_normal(is_negative: Bool, digits: Word, exponent: Int) -> Bool {
  if digits == 0 { return not is_negative and exponent == 0 }
  unit_digits <= digits <= 0x99_9999_9999 and word.is_decimal(digits)
}

pub fn Number.zero() -> Number { Number { is_negative: false, digits: 0, exponent: 0 } }

pub fn Number.one() -> Number {
  Number { is_negative: false, digits: unit_digits, exponent: 0 }
}

// Returns none unless the parts are those of a Number. For example, -12.5 is
// `Number.from_parts(true, 0x1250000000, 1)`.
pub fn Number.from_parts(is_negative: Bool, digits: u64, exponent: Int) -> Number? {
  if not is_normal(is_negative, digits, exponent) { return none }
  Number { is_negative, digits, exponent: try Exponent.of(exponent) }
}

pub fn Number.is_zero(self) -> Bool { @digits == 0 }

// The number without its sign.
internal fn Number.size(self) -> Number { Number { ..self, is_negative: false } }

internal fn Number.is_whole(self) -> Bool {
  claim result == not @has_fraction()

  @is_zero() or word.trailing_zeros(@digits) >= @decimal_places()
}

// For a whole number, this says whether it's odd.
internal fn Number.has_odd_units_digit(self) -> Bool {
  claim if not @has_fraction() { result == @is_odd() } by { units_digit_decides(self) }

  0 <= @decimal_places() < precision and word.digit(@digits, @decimal_places()) % 2 == 1
}

// How many of the ten digits come after the point. It's negative if zeros follow the ten.
fn Number.decimal_places(self) -> Int { precision - 1 - @exponent }

// Whether any digit after the point isn't 0.
pub spec fn Number.has_fraction(self) -> Bool {
  any place in 0..10 {
    @exponent - 9 + place < 0 and plain.digit(@digits, place) != 0
  }
}

// The size times 10^9, for a number whose exponent isn't negative.
pub spec fn Number.billionths(self) -> Int { word.times_ten_to(word.value(@digits), @exponent) }

// The size in units of 10^-108. That's the last digit of the smallest number, so it's exact.
pub spec fn Number.size_in_units(self) -> Int {
  word.times_ten_to(word.value(@digits), @exponent + max_exponent)
}

pub spec fn Number.in_units(self) -> Int {
  if @is_negative { -@size_in_units() } else { @size_in_units() }
}

pub spec fn whole_in_units(n: Int) -> Int { n * word.times_ten_to(1, max_exponent + precision - 1) }

claim Number.one().in_units() == whole_in_units(1)

pub spec fn Number.is_more_than_one_in_size(self) -> Bool { @size_in_units() > whole_in_units(1) }

pub spec fn Number.is_opposite_of(self, other: Number) -> Bool {
  @digits == other.digits
    and @exponent == other.exponent
    and (@digits == 0 or @is_negative != other.is_negative)
}

// Whether it's 1, 3, 5 and so on, with either sign.
pub spec fn Number.is_odd(self) -> Bool {
  @exponent >= 0 and @billionths() % 2_000_000_000 == 1_000_000_000
}

pub spec fn Number.equals_whole(self, n: Int) -> Bool {
  @exponent >= 0 and @billionths() == n.abs() * 1_000_000_000 and @is_negative == (n < 0)
}

// The size's nth power in units of 10^place, without its fraction.
pub spec fn Number.power_digits(self, n: Int, place: Int) -> Int {
  require @digits != 0

  digits = word.value(@digits)
  word.scaled(word.raised(digits, n), word.raised(digits, -n), n * (@exponent - 9) - place)
}

// Whether the size's nth power is exactly digits × 10^place. Whatever would divide one side
// multiplies the other.
pub spec fn Number.power_equals(self, n: Int, digits: Int, place: Int) -> Bool {
  shift = n * (@exponent - 9) - place
  word.times_ten_to(word.raised(word.value(@digits), n), shift)
    == word.times_ten_to(digits * word.raised(word.value(@digits), -n), -shift)
}

// Returns fourteen packed digits: a sign, the ten digits, another sign and the exponent's two
// digits. A sign is 0 for plus and 9 for minus, so -1.25e-7 is 0x9_1250000000_9_07.
pub fn Number.packed(self) -> u64 {
  claim plain.is_decimal(result)
  claim plain.shift_right(result, 13) == if @is_negative { 9 } else { 0 }
  claim plain.low_digits(plain.shift_right(result, 3), precision) == @digits
  claim plain.digit(result, 2) == if @exponent < 0 { 9 } else { 0 }
  claim 10 * plain.digit(result, 1) + plain.digit(result, 0) == @exponent.abs()

  signs = (sign_digit(@is_negative) << 52) | (sign_digit(@exponent < 0) << 8)
  signs | (@digits << 12) | word.of_two_digits(@exponent.abs())
}

fn sign_digit(is_negative: Bool) -> Word {
  if is_negative { 9 } else { 0 }
}

// Returns none for anything that `packed` wouldn't return.
pub fn Number.from_packed(packed: u64) -> Number? {
  claim if result is some(number) { number.packed() == packed }

  size = 10 * word.digit(packed, 1) + word.digit(packed, 0)
  number = try Number.from_parts(
    word.digit(packed, 13) != 0,
    word.low_digits(word.shift_right(packed, 3), precision),
    if word.digit(packed, 2) != 0 { -size } else { size },
  )

  if number.packed() == packed { number } else { none }
}

pub type ParseError = malformed | too_many_digits | out_of_range

pub ParseError is Shown {
  fn text(self) -> Text {
    match self {
      :malformed => "not a number"
      :too_many_digits => "more than {precision} significant digits"
      :out_of_range => "the exponent is outside -{max_exponent} to {max_exponent}"
    }
  }
}

// Reads text such as "12", "-.5" or "6.02e23". It fails rather than round.
pub fn Number.parse(text: Str) -> Number fails ParseError {
  (is_negative, unsigned) = split_sign(text.bytes)
  (significand, exponent_text) = unsigned.cut(if unsigned.has('E') { 'E' } else { 'e' })
  written_exponent = if exponent_text is some(written) { parse_exponent(written) } else { 0 }
  (whole, fraction) = significand.cut('.')

  var digits: Word = 0, count = 0, leading_zeros = 0
  for part in [whole, fraction else ""] {
    for character in part {
      digit = character.to_digit(10) else fail ParseError.malformed
      if count == 0 and digit == 0 {
        leading_zeros += 1
      } else if count < precision {
        count += 1
        digits |= word.shift_left(u64(digit), precision - count)
      } else if digit != 0 {
        fail ParseError.too_many_digits
      }
    }
  }

  if count == 0 and leading_zeros == 0 { fail ParseError.malformed }
  if count == 0 { return Number.zero() }
  exponent =
    written_exponent?.checked_add(whole.size - leading_zeros - 1) else fail ParseError.out_of_range
  Number.from_parts(is_negative, digits, exponent) else fail ParseError.out_of_range
}

fn split_sign(text: [u8]) -> (Bool, [u8]) {
  match text.first() {
    some('-') => (true, text[1..])
    some('+') => (false, text[1..])
    else => (false, text)
  }
}

// Returns none for an exponent that's well formed, but too long for an Int.
fn parse_exponent(text: [u8]) -> Int? fails ParseError {
  (_, digits) = split_sign(text)
  if digits.is_empty() or not digits.all(c => c.is_digit()) { fail ParseError.malformed }
  text.to_int()
}

// Writes "0.025" or "1024", and for a number that's very small or large, "6.02e23".
pub Number is Shown {
  fn text(self) -> Text {
    if @is_zero() { return "0" }
    sign = if @is_negative { "-" } else { "" }
    digits = word.shift_right(@digits, word.trailing_zeros(@digits)).hex(1)
    match @exponent {
      -4..=-1 => "{sign}0.{"0".repeat(-@exponent - 1)}{digits}"
      0..=9 => "{sign}{with_point(digits, @exponent + 1)}"
      else => "{sign}{with_point(digits, 1)}e{@exponent}"
    }
  }
}

fn with_point(digits: Str, whole_size: Size) -> Text {
  if digits.size <= whole_size { return digits.pad_end(whole_size, '0') }
  "{digits.first_bytes(whole_size)}.{digits.last_bytes(digits.size - whole_size)}"
}
