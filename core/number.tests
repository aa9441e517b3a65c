type Significand = Int where 1_000_000_000 <= it <= 9_999_999_999

fn rewritten(text: Str) -> Text { "{Number.parse(text)}" }

test rewritten {
  "0"                         => "0"
  "-0.0e99999999999999999999" => "0"
  "+12"                       => "12"
  "-.5"                       => "-0.5"
  "5."                        => "5"
  "0012.3400"                 => "12.34"
  "0.0001"                    => "0.0001"
  "0.000012"                  => "1.2e-5"
  "9999999999"                => "9999999999"
  "1200"                      => "1200"
  "10000000000"               => "1e10"
  "1234567891000000"          => "1.234567891e15"
  "602E+21"                   => "6.02e23"
  "0.01e101"                  => "1e99"
  "-100e-101"                 => "-1e-99"
}

test "text that isn't a number is refused" {
  text = each("", "-", ".", "e5", "1e", "1e+", "1.2.3", "1e2.5", "1e2E3", " 1", "--1", "0x1", "0e")
  expect Number.parse(text) fails :malformed
}

test "a number that doesn't fit is refused, and not rounded" {
  expect Number.parse("1.0000000001") fails :too_many_digits
  text = each("10e99", "0.1e-99", "10e9223372036854775807", "1e-99999999999999999999")
  expect Number.parse(text) fails :out_of_range
}

test "the packed form reads as the number is written" {
  expect Number.parse("-1.25e-7").packed() == 0x9_1250000000_9_07
  expect Number.parse("6.02e23").packed() == 0x0_6020000000_0_23
  expect Number.zero().packed() == 0
}

test "a word that isn't a packed number is refused" {
  packed: u64 = each(
    0x0_1a00000000_0_00,
    0x0_0100000000_0_00,
    0x1_1000000000_0_00,
    0x0_1000000000_1_01,
    0x0_1000000000_0_0a,
    0x0_1000000000_9_00,
    0x9_0000000000_0_00,
    0x0_0000000000_0_01,
    0x10_1000000000_0_00,
  )

  expect Number.from_packed(packed) is none
}

test "both forms read back" (is_negative: Bool, significand: Significand, exponent: Exponent) {
  number = Number.parse("{if is_negative { "-" } else { "" }}{significand}e{exponent - 9}")
  expect number.is_negative == is_negative and number.exponent == exponent
  expect number.digits.hex(1) == "{significand}"
  expect Number.parse("{number}") == number
  expect Number.from_packed(number.packed()) == number
}
