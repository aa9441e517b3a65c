// Scientific functions for a pocket calculator, computed on packed decimal digits.

pub module

import ./core/number

pub type Exponent = number.Exponent

pub type Number = number.Number
pub type ParseError = number.ParseError
