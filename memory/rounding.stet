// How much one step of a replay can round. These are the facts that estimate.stet's `max_error`
// adds up. The true formulas are README.md's, in F64, which rounds half a billion times less.

import ./model { Factor, Gap, Model, Stability, chances }

// The most that rounding to an F32 changes a number, as a share of it.
pub const one_rounding: F64 = 1.0 / 16_777_216.0

pub spec fn is_within(roundings: F64, value: F32, exact: F64) -> Bool {
  (F64(value) - exact).abs() <= roundings * one_rounding * exact
}

// A half-life is 9 times a stability. It and the gap can be in any unit.
pub spec fn true_recall(half_life: F64, gap: F64) -> F64 { half_life / (half_life + gap) }
pub spec fn true_lapse(half_life: F64, gap: F64) -> F64 { gap / (half_life + gap) }

// What a success multiplies a stability by.
pub spec fn true_gain(growth: F32, half_life: F64, gap: F64) -> F64 {
  1.0 + 10.0 * F64(growth) * true_lapse(half_life, gap)
}

// The plain replay's step follows the true formulas.
pub proof fn plain_step_rounds_little(model: Model, stability: Stability, gap: Gap) {
  require 1.0 <= gap <= 4_294_967_296.0, model.lapse_factor >= 0.1

  spec before = F64(stability)
  spec grown = before * true_gain(model.growth, 9.0 * before, F64(gap))
  spec left = F64(model.lapse_factor) * before.sqrt()

  claim is_within(6.0, chances(stability, gap).recall, true_recall(9.0 * before, F64(gap)))
  claim is_within(6.0, chances(stability, gap).lapse, true_lapse(9.0 * before, F64(gap)))
  claim is_within(9.0, model.next_stability(stability, gap, true), min(grown, 36_500.0))
  claim is_within(3.0, model.next_stability(stability, gap, false), min(max(left, 0.125), before))
}

// If two stabilities differ by some ratio, their true chances and updates differ by no more, so a
// step doesn't enlarge an earlier step's error.
pub proof fn errors_dont_grow(low: F64, high: F64, growth: Factor, gap: F64) {
  require 0.1 <= low <= high <= 40_000.0, 1.0 <= gap <= 4_294_967_296.0

  spec ratio = high / low

  claim is_up_to(ratio, true_recall(9.0 * low, gap), true_recall(9.0 * high, gap))
  claim is_up_to(ratio, true_lapse(9.0 * high, gap), true_lapse(9.0 * low, gap))
  claim is_up_to(
    ratio,
    low * true_gain(growth, 9.0 * low, gap),
    high * true_gain(growth, 9.0 * high, gap),
  )
  claim is_up_to(ratio, low.sqrt(), high.sqrt())
}

// The slack is for the F64s' own rounding.
spec fn is_up_to(ratio: F64, low: F64, high: F64) -> Bool {
  low <= high * (1.0 + 1e-12) and high <= ratio * low * (1.0 + 1e-12)
}
