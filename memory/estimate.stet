// Estimates the likelihood of every standard model, one to a vector lane, with far less work than
// replaying each in full.
//
// A card uses only one of a model's two first stabilities, so 512 lanes cover the 4,096 models. Up
// to its first lapse it doesn't use the lapse factor either, and 64 lanes do. Steps that cards have
// in common are replayed once. The arithmetic is rearranged for speed, so it rounds differently
// from the plain replay. `max_error` says how much.

part proofs/estimate

import parallel
import cpu/simd512

import ./candidates { growths, known_stabilities, lapse_factors, unknown_stabilities }
import ./history { History, Step, Trail }
import ./model { max_stability, min_stability }
import ./products { Powers, Product, lanes }
import ./rounding { is_within, one_rounding, true_gain, true_lapse, true_recall }
import ./tree { are_within, branches_of, level_before }

// Lane k has growth k % 8, first stability k / 8 % 8 and lapse factor k / 64.
const narrow = 64
const wide = 512

// A lane holds a card's half-life, which is 9 times its stability. Times are in units of 4 days, so
// that four of them can be multiplied without overflow.
const one_day: F32 = 0.25
const half_life_per_stability: F32 = 9.0 * one_day
const root_of_half_life_per_stability = half_life_per_stability.sqrt()
const min_half_life = min_stability * half_life_per_stability
const max_half_life = max_stability * half_life_per_stability

// The base-2 logarithm of each lane's likelihood, for the cards that she knew at first and for
// those that she didn't.
pub type Estimates { known: [F64; wide], unknown: [F64; wide] }

// `at` is a position in the standard candidates. The candidate's weight isn't included.
pub fn Estimates.log2_likelihood(self, at: Size) -> F64 {
  require at < 4_096

  (known, unknown, growth, lapse_factor) = (at / 512, at / 64 % 8, at / 8 % 8, at % 8)
  lane = narrow * lapse_factor + growth
  @known[lane + 8 * known] + @unknown[lane + 8 * unknown]
}

pub fn estimates(history: History) -> Estimates {
  proved require history.trails.size <= u32.max_value()

  parts = parts_of(history)

  // An app's release can't prove what `replay` requires through `parallel.map`.
  products = parallel.filled_by(parts.size, at => replay(history, parts[at]))
  var known = Product<wide>.one(), unknown = Product<wide>.one()
  for at, product in products {
    if parts[at][0].first_recalled { known.include(product) } else { unknown.include(product) }
  }

  Estimates { known: known.log2(), unknown: unknown.log2() }
}

// Shares the trails out among threads, keeping together those that begin alike. No part is empty,
// and a part's trails all have the same first outcome.
fn parts_of(history: History) -> List<List<Trail>> {
  claim every part in result {
    0 < part.size <= history.trails.size and are_within(part, history)
  }

  var parts = List.filled(32, List<Trail>())
  is_large = history.steps.size > 2_000
  for at, trail in history.trails {
    invariant parts.size == 32
      and every part in parts { part.size <= at and are_within(part, history) }

    if trail.start == trail.end { continue }
    var hash: u32 = 0
    if is_large {
      for step in history.steps_of(trail).first_items(4) {
        hash = (hash ^ step.key()).rotate_left(13) *% 0x9e37_79b1
      }
    }

    parts[2 * Int(hash >> 28) + Int(trail.first_recalled)].push(trail)
  }

  parts.into_filtered(trails => not trails.is_empty())
}

// The most that an estimate can differ from the logarithm of the plain replay's likelihood.
//
// Both approximate the same real number, and a rounding changes a natural logarithm by at most
// 2^-24. It's proved that a step adds at most 9 of those in the plain replay (rounding.stet) and 11
// here (`succeed` and `lapse`), and that it doesn't enlarge an earlier step's error. So a card's
// nth chance is out by no more than the roundings of n steps. This allows 32 for each, which covers
// multiplying it in, and as many again for each card, for the joining of products. That last part,
// the adding up, is only tested.
pub fn max_error(history: History) -> F64 {
  var steps = F64(history.trails.size + 1)
  for trail in history.trails {
    n = F64(trail.end - trail.start)
    steps += n * (n + 1.0) / 2.0
  }

  32.0 * steps * one_rounding / F64(2).ln()
}

fn replay(history: History, trails: [Trail]) -> Product<wide> {
  proved require 0 < trails.size <= u32.max_value() and are_within(trails, history)

  var tally = Tally { early: Powers.new(trails.size), late: Powers.new(trails.size) }
  var memories: List<Memory> = [Memory.at_first(trails[0].first_recalled)]
  branches = branches_of(history, trails)
  for at, branch in branches {
    invariant level_before(at, branches) < memories.size and tally.can_count(trails.size)
    invariant every memory in memories { memory.is_valid() }

    if branch.to == memories.size {
      memories.push(memories[branch.from])
    } else if branch.to != branch.from {
      memories[branch.to] = memories[branch.from]
    }

    tally.follow(edit memories[branch.to], branch.steps, branch.cards)
  }

  var product = tally.late.product()
  product.include(tally.early.product())
  product
}

// Each lane's idea of one card. Until it has lapsed, only the narrow lanes are in use.
type Memory { half_lives: [F32; wide], has_lapsed: Bool = false }

fn Memory.at_first(recalled: Bool) -> Memory {
  claim result.is_valid()

  stabilities = if recalled { known_stabilities } else { unknown_stabilities }
  var half_lives = [F32(0); wide]
  for k in 0..narrow {
    invariant every done in 0..k { is_half_life(half_lives[done]) }

    half_lives[k] = half_life_per_stability * stabilities[k / 8]
  }

  Memory { half_lives }
}

// The chances of the steps up to each card's first lapse, and of those after it.
type Tally { early: Powers<narrow>, late: Powers<wide>, chances: [F32; wide] = [F32(0); wide] }

spec fn Tally.can_count(self, cards: Size) -> Bool {
  cards <= @early.max_count and cards <= @late.max_count
}

simd fn Tally.follow(edit self, edit memory: Memory, steps: [Step], cards: Size) {
  proved require @can_count(cards) and memory.is_valid()
  claim memory.is_valid()
  claim @early.max_count == old @early.max_count and @late.max_count == old @late.max_count

  simd512.enable()
  for step in steps {
    gap = one_day * step.gap()
    worst_odds = 1.0
      + if step.recalled() { gap * (1.0 / min_half_life) } else { max_half_life / one_day }
    if memory.has_lapsed {
      if step.recalled() {
        succeed<wide>(edit memory.half_lives, edit @chances, gap)
      } else {
        lapse_chances<wide>(memory.half_lives, edit @chances, gap)
        lapse<wide>(edit memory.half_lives)
      }

      @late.multiply(@chances, cards, worst_odds)
    } else {
      if step.recalled() {
        succeed<narrow>(edit memory.half_lives, edit @chances, gap)
      } else {
        lapse_chances<narrow>(memory.half_lives, edit @chances, gap)
        lapse<narrow>(edit memory.half_lives)
        memory.has_lapsed = true
      }

      @early.multiply(@chances, cards, worst_odds)
    }
  }
}

// The model's success, rearranged: the half-life grows by 10 × growth × gap × recall.
inline fn succeed<n>(edit half_lives: [F32; wide], edit chances: [F32; wide], gap: F32) {
  proved require are_half_lives(half_lives[..n]) and is_gap(gap)
  claim are_half_lives(half_lives[..n])
  claim every at in 0..n {
    is_success(chances[at], half_lives[at], (old half_lives)[at], growths[at % 8], gap)
  }

  var gains = [F32(0); lanes]
  for k in 0..lanes { gains[k] = 10.0 * growths[k % 8] * gap }
  for start in 0..n by narrow {
    invariant have_succeeded(start, n, chances, half_lives, old half_lives, gap)

    scales = scales_of(half_lives[start..start + narrow], gap)

    for row in 0..4 {
      for k in 0..lanes {
        invariant have_succeeded(
          start + lanes * row + k,
          n,
          chances,
          half_lives,
          old half_lives,
          gap,
        )

        at = start + lanes * row + k
        proof success_rounds_little(half_lives[at], growths[at % 8], gap, scales[row][k])
        chances[at] = half_lives[at] * scales[row][k]
        grown = gains[k].mul_add(chances[at], half_lives[at])
        half_lives[at] = if grown < max_half_life { grown } else { max_half_life }
      }
    }
  }
}

inline fn lapse_chances<n>(half_lives: [F32; wide], edit chances: [F32; wide], gap: F32) {
  proved require are_half_lives(half_lives[..n]) and is_gap(gap)
  claim every at in 0..n { is_lapse_chance(chances[at], half_lives[at], gap) }

  for start in 0..n by narrow {
    scales = scales_of(half_lives[start..start + narrow], gap)
    for row in 0..4 {
      invariant every at in 0..start + lanes * row {
        is_lapse_chance(chances[at], half_lives[at], gap)
      }

      for k in 0..lanes {
        proof lapse_chance_rounds_little(half_lives[start + lanes * row + k], gap, scales[row][k])
        chances[start + lanes * row + k] = gap * scales[row][k]
      }
    }
  }
}

// Reads n lanes, and writes them all. It goes backward, so that the narrow ones are changed last.
inline fn lapse<n>(edit half_lives: [F32; wide]) {
  proved require are_half_lives(half_lives[..n])
  claim have_lapsed(0, wide, n, half_lives, old half_lives)

  for factor in reverse 0..8 {
    scaled_factor = root_of_half_life_per_stability * lapse_factors[factor]
    for row in 0..4 {
      for k in 0..lanes {
        invariant are_lapsing(factor, lanes * row + k, n, half_lives, old half_lives)

        before = half_lives[narrow * factor % n + lanes * row + k]
        proof lapse_rounds_little(before, lapse_factors[factor])
        left = scaled_factor * before.sqrt()
        floored = if left > min_half_life { left } else { min_half_life }
        half_lives[narrow * factor + lanes * row + k] = if floored < before {
          floored
        } else {
          before
        }
      }
    }
  }
}

// Returns 1 / (half-life + gap) for four rows. Division is slow, so they share one.
inline fn scales_of(half_lives: [F32], gap: F32) -> [[F32; lanes]; 4] {
  require half_lives.size == 4 * lanes
  proved require are_half_lives(half_lives) and is_gap(gap)
  claim every row in 0..4 {
    every k in 0..lanes { is_scale(result[row][k], half_lives[lanes * row + k], gap) }
  }

  var scales = [[F32(0); lanes]; 4]
  for k in 0..lanes {
    proof shared_division(
      half_lives[k],
      half_lives[lanes + k],
      half_lives[2 * lanes + k],
      half_lives[3 * lanes + k],
      gap,
    )
    (a, b) = (half_lives[k] + gap, half_lives[lanes + k] + gap)
    (c, d) = (half_lives[2 * lanes + k] + gap, half_lives[3 * lanes + k] + gap)
    all = 1.0 / ((a * b) * (c * d))
    (first, second) = (all * (c * d), all * (a * b))
    (scales[0][k], scales[1][k]) = (first * b, first * a)
    (scales[2][k], scales[3][k]) = (second * d, second * c)
  }

  scales
}
