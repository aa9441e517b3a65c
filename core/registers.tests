fn round(a: Word, exponent: Int) -> Text {
  var registers = Registers { a, exponent }
  "{registers.rounded(false)}"
}

test round {
  0x1234_5678_9049_9999, 0    => "1.23456789"
  0x1234_5678_9050_0000, 0    => "1.234567891"
  0x0000_0000_0000_0025, 15   => "25"
  0x9999_9999_9950_0000, 0    => "10"
  0x9999_9999_9949_9999, 99   => "9.999999999e99"
  0x9999_9999_9950_0000, -100 => "1e-99"
  0, 500                      => "0"
}

expect round(0x9999_9999_9950_0000, 99) fails :overflow
expect round(0x9999_9999_9949_9999, -100) fails :underflow

type FiveDigits = Int where 1 <= it <= 99_999

test "a product that fits is exact" (left: FiveDigits, right: FiveDigits) {
  var registers = Registers {}
  registers.load(Number.parse("{left}"))
  registers.multiply(Factor.of(Number.parse("{right}")))
  expect "{registers.rounded(false)}" == "{left * right}"
}

test "a multiplication adds once for each unit in the multiplier's digits" {
  var registers = Registers {}
  registers.load(Number.parse("3.07"))
  registers.multiply(Factor.of(Number.parse("99")))
  expect registers.steps.additions == 10
}

test "a division gives as many digits as were asked for" {
  (size, quotient) = each((16, "3142857142857142"), (3, "3140000000000000"))
  var registers = Registers { a: 0x2200_0000_0000_0000, b: 0x0700_0000_0000_0000 }
  registers.divide(size)
  expect registers.a.hex(16) == quotient
}

fn root(x: Str) -> (Text, Int, Int) {
  var registers = Registers {}
  registers.load(Number.parse(x))
  registers.square_root()
  (registers.a.hex(16), registers.exponent, registers.steps.additions)
}

// Halving takes 5 additions. Each of the 14 stages takes 2, and 2 more for each unit in its digit.
test root {
  "1"            => ("0100000000000000", 1, 33 + 2 * 1)
  "2"            => ("0141421356237300", 1, 33 + 2 * 42)
  "20"           => ("0447213595499950", 1, 33 + 2 * 76)
  "6.25e-98"     => ("0250000000000000", -48, 33 + 2 * 7)
  "0.9999999999" => ("0999999999949990", 0, 33 + 2 * 121)
}

test "the root of a square is exact" (n: FiveDigits, exponent: i8) {
  var registers = Registers {}
  registers.load(Number.parse("{n * n}"))
  registers.exponent += 2 * Int(exponent)
  registers.square_root()
  registers.exponent -= exponent
  expect "{registers.rounded(false)}" == "{n}" and word.trailing_zeros(registers.b) >= 10
}
