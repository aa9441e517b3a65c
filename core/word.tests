type Sixteen = Int where 0 <= it <= 9_999_999_999_999_999

fn pack(n: Int) -> Word {
  var word: Word = 0
  for c in "{n}".bytes { word = word * 16 + u64(c - '0') }
  word
}

test add {
  0x0999_9999_9999_9999, 1                     => 0x1000_0000_0000_0000
  0x4999_9999_9999_9999, 0x4999_9999_9999_9999 => 0x9999_9999_9999_9998
}

test subtract {
  0x1000_0000_0000_0000, 1                     => 0x0999_9999_9999_9999
  0x9999_9999_9999_9999, 0x9999_9999_9999_9999 => 0
}

test "packed sums and differences agree with binary ones" (a: Sixteen, b: Sixteen) {
  (low, high) = (min(a, b), max(a, b))
  expect subtract(pack(high), pack(low)) == pack(high - low)
  expect add(pack(high - low), pack(low)) == pack(high)
}

test "only the digits 0 to 9 are decimal" {
  nibble = each(0..16)
  expect is_decimal(shift_left(u64(nibble), each(0..16))) == (nibble <= 9)
}

expect shift_right(0x1299, 2) == 0x12
expect shift_right(0x9999_9999_9999_9999, 16) == 0
expect drop_leading(0x1230_0000_0000_0004, 2) == 0x3000_0000_0000_0400
expect low_digits(0x1234, 3) == 0x234
expect digit(0x1234, 2) == 2
expect leading_zeros(0x0010_0000_0000_0800) == 2
expect trailing_zeros(0x0010_0000_0000_0800) == 2
