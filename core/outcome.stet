// What a function reports.

import ./number { Number, max_exponent }
import ./word

pub type Flag = domain | overflow | underflow

pub Flag is Shown {
  fn text(self) -> Text {
    match self {
      :domain => "outside the function's domain"
      :overflow => "too large"
      :underflow => "too small"
    }
  }
}

// The factors run from 1 + 10^0 to 1 + 10^-13.
pub const factor_count = 14

// No function takes more additions than this. bcdmath.stet has a lower limit for most of them.
pub const max_additions = 1500

pub data Steps {
  // How many times two words were added or subtracted. The time goes roughly by this.
  additions: Int = 0,

  // `uses[j]` is how many times pseudo-division chose the factor 1 + 10^-j, or for a function of
  // angles, the rotation by atan(10^-j).
  uses: [u8; factor_count] = [0; factor_count],
}

// `value` is none after an error, which is :domain or :overflow. After :underflow it's zero.
pub data Outcome { value: Number?, flag: Flag?, steps: Steps }

// Whether two outcomes have the same value and flag. Their steps may differ.
pub spec fn Outcome.is_same_as(self, other: Outcome) -> Bool {
  @flag == other.flag and @value == other.value
}

// Whether they're the same apart from the value's sign, which is opposite unless the value is 0.
pub spec fn Outcome.is_opposite_of(self, other: Outcome) -> Bool {
  @flag == other.flag and match (@value, other.value) {
    (some(a), some(b)) => a.is_opposite_of(b)
    (none, none) => true
    else => false
  }
}

// Whether it's the right outcome for a size that starts with these eleven digits, and has this
// exponent. A last digit of 5 or more rounds up, and then the range is checked.
pub spec fn Outcome.is_rounded_from(self, leading: Int, exponent: Int) -> Bool {
  nearest = (leading + 5) / 10
  (digits, carried) = if nearest == 10_000_000_000 {
    (nearest / 10, exponent + 1)
  } else {
    (nearest, exponent)
  }

  if carried > max_exponent { return @flag == :overflow }
  if carried < -max_exponent { return @flag == :underflow }
  @flag is none
    and @value is some(answer)
    and word.value(answer.digits) == digits
    and answer.exponent == carried
}
