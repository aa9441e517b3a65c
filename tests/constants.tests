// Sets each entry of the constant table beside what it stands for, to its last digit.

import ../core/constants
import ../core/word { Word }
import ./reference { Real, over, pi, ten_to, ten_to_minus, whole }

// The sixteen digits that a register would hold for value × 10^power, rounded to the nearest.
fn register_digits(value: Real, power: Int) -> Text {
  digits = value.div_rounded(ten_to(reference.places - 15 - power), :half_even) else never
  digits.decimal().pad_start(16, '0')
}

fn digits(word: Word) -> Text { word.hex(16) }

test "the logarithms are 10^j × ln(1 + 10^-j)" {
  for j, entry in constants.logarithms {
    expect digits(entry) == register_digits(reference.ln(whole(1).add(ten_to_minus(j))), j)
  }
}

test "the arctangents are 10^j × atan(10^-j)" {
  for at, entry in constants.arctangents {
    j = at + 1
    expect digits(entry) == register_digits(reference.atan(ten_to_minus(j)), j)
  }
}

test "the places of 1/π are cut off, and not rounded" {
  table = constants.reciprocal_pi.map(digits).join("")
  places = over(whole(1), pi).decimal()
  expect table == "0".repeat(16) + places.first_bytes(128)
}

test "each factor is its constant, with fifteen significant digits" {
  (factor, truth) = each(
    (constants.ln_10, reference.ln_10),
    (constants.log10_e, over(whole(1), reference.ln_10)),
    (constants.pi, pi),
    (constants.radians_per_degree, reference.to_radians(whole(1), :degrees)),
    (constants.degrees_per_radian, reference.from_radians(whole(1), :degrees)),
    (constants.grads_per_radian, reference.from_radians(whole(1), :grads)),
  )

  expect digits(factor.fraction) == register_digits(truth, -factor.exponent)
  expect word.leading_zeros(factor.fraction) == 1
}

expect digits(constants.half_pi) == register_digits(over(pi, whole(2)), 0)
