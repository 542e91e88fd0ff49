// How much one step of the estimates can round, in each lane.

part of estimate

// Half-lives stay in this range.
spec fn is_half_life(value: F32) -> Bool { min_half_life <= value <= max_half_life }

spec fn is_gap(gap: F32) -> Bool { 0.25 <= gap <= 1_073_741_824.0 }

spec fn are_half_lives(values: [F32]) -> Bool {
  every value in values { is_half_life(value) }
}

spec fn Memory.is_valid(self) -> Bool {
  are_half_lives(@half_lives[..if @has_lapsed { wide } else { narrow }])
}

spec fn is_scale(scale: F32, half_life: F32, gap: F32) -> Bool {
  opaque
  1e-10 <= scale <= 10.0 and is_within(5.3, scale, 1.0 / F64(half_life + gap))
}

spec fn is_success(chance: F32, after: F32, before: F32, growth: F32, gap: F32) -> Bool {
  opaque
  grown = F64(before) * true_gain(growth, F64(before), F64(gap))
  is_within(8.0, chance, true_recall(F64(before), F64(gap)))
    and is_within(11.0, after, min(grown, F64(max_half_life)))
}

spec fn is_lapse_chance(chance: F32, before: F32, gap: F32) -> Bool {
  opaque
  is_within(8.0, chance, true_lapse(F64(before), F64(gap)))
}

// A stability is a half-life / 2.25, and 2.25 × √(x / 2.25) is 1.5 × √x.
spec fn is_lapse(after: F32, before: F32, factor: F32) -> Bool {
  opaque
  left = 1.5 * F64(factor) * F64(before).sqrt()
  is_within(4.0, after, min(max(left, F64(min_half_life)), F64(before)))
}

// The first `done` of n lanes have had their success, and the rest are as they were.
spec fn have_succeeded(
  done: Int,
  n: Int,
  chances: [F32; wide],
  now: [F32; wide],
  before: [F32; wide],
  gap: F32,
) -> Bool {
  every at in 0..min(n, wide) {
    is_half_life(now[at])
      and if at < done {
        is_success(chances[at], now[at], before[at], growths[at % 8], gap)
      } else {
        identical(now[at], before[at])
      }
  }
}

// Each of these lanes has had its lapse, from one of the n that were in use.
spec fn have_lapsed(from: Int, to: Int, n: Int, now: [F32; wide], before: [F32; wide]) -> Bool {
  every at in max(0, from)..min(to, wide) {
    is_half_life(now[at])
      and is_lapse(
        now[at],
        before[if n == wide { at } else { at % narrow }],
        lapse_factors[at / narrow],
      )
  }
}

spec fn are_lapsing(factor: Int, done: Int, n: Int, now: [F32; wide], before: [F32; wide]) -> Bool {
  (start, end) = (narrow * factor, narrow * factor + narrow)
  have_lapsed(start, start + done, n, now, before)
    and have_lapsed(end, wide, n, now, before)
    and every at in 0..min(end, wide) {
      start <= at < start + done or identical(now[at], before[at])
    }
}

proof fn shared_division(first: F32, second: F32, third: F32, fourth: F32, gap: F32) {
  require is_half_life(first),
    is_half_life(second),
    is_half_life(third),
    is_half_life(fourth),
    is_gap(gap)

  spec (a, b, c, d) = (first + gap, second + gap, third + gap, fourth + gap)
  spec all = 1.0 / ((a * b) * (c * d))

  claim is_scale(all * (c * d) * b, first, gap) and is_scale(all * (c * d) * a, second, gap)
  claim is_scale(all * (a * b) * d, third, gap) and is_scale(all * (a * b) * c, fourth, gap)

  one_of_two(a * b, c * d)
  one_of_four(a, b, all * (c * d))
  one_of_four(c, d, all * (a * b))
}

proof fn one_of_two(p: F32, q: F32) {
  require 0.2 <= p <= 1.3e18, 0.2 <= q <= 1.3e18
  claim is_within(3.2, 1.0 / (p * q) * q, 1.0 / F64(p)) and 1e-19 <= 1.0 / (p * q) * q <= 10.0
  claim is_within(3.2, 1.0 / (p * q) * p, 1.0 / F64(q)) and 1e-19 <= 1.0 / (p * q) * p <= 10.0

  prove (F64(1.0 / (p * q)) * F64(p * q) - 1.0).abs() <= 1.05 * one_rounding

  cancel(q, p, 1.0 / (p * q))
}

proof fn cancel(p: F32, q: F32, both: F32) {
  require 0.2 <= p <= 1.3e18, 0.2 <= q <= 1.3e18, 1e-37 <= both <= 30.0
  require (F64(both) * F64(p * q) - 1.0).abs() <= 1.05 * one_rounding
  claim is_within(3.2, both * q, 1.0 / F64(p))
}

proof fn one_of_four(a: F32, b: F32, both: F32) {
  require 0.5 <= a <= 1.1e9, 0.5 <= b <= 1.1e9, 1e-19 <= both <= 10.0
  require is_within(3.2, both, 1.0 / F64(a * b))
  claim is_within(5.3, both * b, 1.0 / F64(a)) and 1e-10 <= both * b <= 10.0
  claim is_within(5.3, both * a, 1.0 / F64(b)) and 1e-10 <= both * a <= 10.0
}

proof fn success_rounds_little(before: F32, growth: F32, gap: F32, scale: F32) {
  require is_half_life(before), is_gap(gap), 0.1 <= growth <= 100.0, is_scale(scale, before, gap)

  spec grown = (10.0 * growth * gap).mul_add(before * scale, before)
  spec after = if grown < max_half_life { grown } else { max_half_life }

  claim is_success(before * scale, after, before, growth, gap) and is_half_life(after)

  unfold is_scale(scale, before, gap)
  prove is_within(11.0, grown, F64(before) * true_gain(growth, F64(before), F64(gap)))
  prove grown >= before
}

proof fn lapse_chance_rounds_little(before: F32, gap: F32, scale: F32) {
  require is_half_life(before), is_gap(gap), is_scale(scale, before, gap)
  claim is_lapse_chance(gap * scale, before, gap)
}

proof fn lapse_rounds_little(before: F32, factor: F32) {
  require is_half_life(before), 0.1 <= factor <= 100.0

  spec left = root_of_half_life_per_stability * factor * before.sqrt()
  spec floored = if left > min_half_life { left } else { min_half_life }
  spec after = if floored < before { floored } else { before }

  claim is_lapse(after, before, factor) and is_half_life(after)
}
