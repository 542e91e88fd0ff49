// Long products of chances, one in each of n lanes, that can't underflow.

import cpu/simd512

pub const lanes = 16

// Each lane stands for fraction × 2^exponent.
pub type Product<n> {
  fractions: [F32; n],
  exponents: [Int; n],
  // No fraction is under 1 / worst_odds, so one test does for all the lanes.
  worst_odds: F32 = 1.0,
}

pub fn Product.one() -> Product<n> { Product { fractions: [F32(1); n], exponents: [0; n] } }

// No chance may be under 1 / worst_odds, or under 2^-33.
pub inline fn Product.multiply(edit self, chances: [F32], worst_odds: F32) {
  require chances.size >= n

  for row in 0..n / lanes {
    for k in 0..lanes { @fractions[lanes * row + k] *= chances[lanes * row + k] }
  }

  // This is about 2^90, so the next chance can't take a fraction below F32's 2^-126.
  @worst_odds *= worst_odds
  if @worst_odds > 1e27 { @normalize() }
}

// Multiplies by another product, whose lanes are repeated if it has fewer.
pub simd fn Product.include<n, m>(edit self, other: Product<m>) {
  @normalize()
  for start in 0..n by m {
    for k in 0..m {
      @fractions[start + k] *= other.fractions[k]
      @exponents[start + k] += other.exponents[k]
    }
  }

  @worst_odds = other.worst_odds
}

pub fn Product.log2(self) -> [F64; n] {
  var logs = [0.0; n]
  for k in 0..n { logs[k] = F64(@exponents[k]) + F64(@fractions[k]).log2() }
  logs
}

// Brings each fraction to between 1 and 2, which is exact.
simd fn Product.normalize(edit self) {
  simd512.enable()
  for row in 0..n / lanes {
    var bits = [u32(0); lanes]
    for k in 0..lanes { bits[k] = @fractions[lanes * row + k].bits() }
    for k in 0..lanes { @exponents[lanes * row + k] += Int(bits[k] >> 23) - 127 }
    for k in 0..lanes {
      @fractions[lanes * row + k] = F32.from_bits((bits[k] & 0x7f_ffff) | F32(1).bits())
    }
  }

  @worst_odds = 1.0
}
