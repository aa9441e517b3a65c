// The constant table.

import ./outcome { factor_count }
import ./registers { Factor }
import ./word { Word }

// Entry j is 10^j × ln(1 + 10^-j). The scaling gives each entry fifteen significant digits.
pub const logarithms: [Word; factor_count] = [
  0x0693_1471_8055_9945,
  0x0953_1017_9804_3249,
  0x0995_0330_8531_6808,
  0x0999_5003_3308_3533,
  0x0999_9500_0333_3083,
  0x0999_9950_0003_3333,
  0x0999_9995_0000_0333,
  0x0999_9999_5000_0003,
  0x0999_9999_9500_0000,
  0x0999_9999_9950_0000,
  0x0999_9999_9995_0000,
  0x0999_9999_9999_5000,
  0x0999_9999_9999_9500,
  0x0999_9999_9999_9950,
]

// Entry j - 1 is 10^j × atan(10^-j).
pub const arctangents: [Word; 7] = [
  0x0996_6865_2491_1620,
  0x0999_9666_6866_6524,
  0x0999_9996_6666_6867,
  0x0999_9999_9666_6667,
  0x0999_9999_9996_6667,
  0x0999_9999_9999_9667,
  0x0999_9999_9999_9997,
]

// The decimal places of 1/π, after sixteen zeros. An angle of 10^99 radians needs 127 of them.
pub const reciprocal_pi: [Word; 9] = [
  0x0000_0000_0000_0000,
  0x3183_0988_6183_7906,
  0x7153_7767_5267_4502,
  0x8724_0689_1929_1480,
  0x9128_9749_5334_6881,
  0x1779_3595_2684_5307,
  0x0180_2276_0553_2506,
  0x1719_1214_5685_4535,
  0x1591_6073_7858_2369,
]

pub const ln_10 = Factor { fraction: 0x0230_2585_0929_9405, exponent: 1 }
pub const log10_e = Factor { fraction: 0x0434_2944_8190_3252, exponent: 0 }
pub const half_pi: Word = 0x1570_7963_2679_4897
pub const pi = Factor { fraction: 0x0314_1592_6535_8979, exponent: 1 }
pub const radians_per_degree = Factor { fraction: 0x0174_5329_2519_9433, exponent: -1 }
pub const degrees_per_radian = Factor { fraction: 0x0572_9577_9513_0823, exponent: 2 }
pub const grads_per_radian = Factor { fraction: 0x0636_6197_7236_7581, exponent: 2 }
