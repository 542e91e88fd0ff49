// Long products of chances, one in each of n lanes, that can't underflow.

import masks
import cpu/simd512

pub const lanes = 16

// Each lane stands for fraction × 2^exponent.
pub type Product<n> {
  fractions: [F32; n],
  // Whole numbers, which an F64 holds exactly for any history that fits in memory.
  exponents: [F64; n],
  // No fraction is under 1 / worst_odds, so one test does for all the lanes.
  worst_odds: F32 = 1.0,
}

pub fn Product.one() -> Product<n> { Product { fractions: [F32(1); n], exponents: [0.0; n] } }

// No chance may be under 1 / worst_odds, or under 2^-33.
inline fn Product.multiply(edit self, chances: [F32], worst_odds: F32) {
  require chances.size >= n

  for row in 0..n / lanes {
    for k in 0..lanes { @fractions[lanes * row + k] *= chances[lanes * row + k] }
  }

  // This is about 2^90, so the next chance can't take a fraction below F32's 2^-126.
  @worst_odds *= worst_odds
  if @worst_odds > 1e27 { @normalize() }
}

// Multiplies by another product, whose lanes are repeated if it has fewer.
pub simd fn Product.include<n, m>(edit self, other: Product<m>) {
  @normalize()
  for start in 0..n by m {
    for k in 0..m {
      @fractions[start + k] *= other.fractions[k]
      @exponents[start + k] += other.exponents[k]
    }
  }

  @worst_odds = other.worst_odds
}

pub fn Product.log2(self) -> [F64; n] {
  var logs = [0.0; n]
  for k in 0..n { logs[k] = @exponents[k] + F64(@fractions[k]).log2() }
  logs
}

// Brings each fraction to between 1 and 2, which is exact.
simd fn Product.normalize(edit self) {
  simd512.enable()
  for row in 0..n / lanes {
    var bits = [u32(0); lanes]
    for k in 0..lanes { bits[k] = @fractions[lanes * row + k].bits() }
    for k in 0..lanes { @exponents[lanes * row + k] += F64(i32(bits[k] >> 23) - 127) }
    for k in 0..lanes {
      @fractions[lanes * row + k] = F32.from_bits((bits[k] & 0x7f_ffff) | F32(1).bits())
    }
  }

  @worst_odds = 1.0
}

// A product whose chances can each count many times. It stands for by_bit[0] × by_bit[1]² ×
// by_bit[2]⁴ and so on, so a chance goes in once for each set bit of its count.
pub type Powers<n> { pub readonly max_count: Size, by_bit: List<Product<n>> }
  claim @by_bit.size <= 57 and @max_count < 1 << @by_bit.size

pub fn Powers.new(max_count: Size) -> Powers<n> {
  Powers { max_count, by_bit: List.filled(u64(max_count).bit_width(), Product<n>.one()) }
}

pub inline fn Powers.multiply(edit self, chances: [F32], count: Size, worst_odds: F32) {
  require chances.size >= n
  proved require count <= @max_count

  var bits = u64(count)
  while bits != 0 {
    @by_bit[masks.first_set_bit(bits)].multiply(chances, worst_odds)
    bits = masks.clear_first_set_bit(bits)
  }
}

pub fn Powers.product(self) -> Product<n> {
  var product = Product<n>.one()
  for factor in reverse @by_bit {
    product.normalize()
    product.include(copy product)
    product.include(factor)
  }

  product
}
