// Files a simulated learner's cards by the day that they fall due, and reviews them, one card in
// each vector lane.
//
// Each lane does the plain simulation's operations in the same order, and so gets the same bits.
// The formulas are written out again on purpose: a slip in either copy makes the two disagree.

import cpu/simd512

import ../memory/model { Model, max_stability, min_stability }
import ./entry { Entry, Layout, Tag, entry_of, stability_of, tag_of }

// The hash is a long chain of multiplications, so a row is several vectors wide.
const lanes = 32

// Up to this many days, an F32 is exact, even with a card's interval added.
pub const max_days = 16_000_000

pub data Learner { model: Model, first_recall: F64, layout: Layout }

pub type Calendar {
  // The cards that fall due on each day, in no order. The last pile takes those that are due after
  // the simulation ends, and is thrown away.
  pub piles: List<List<Entry>>,
  // Scratch space, for the interval of each card that's being reviewed.
  intervals: List<u32> = [],
}

pub fn Calendar.new(past_piles: Size, days: Size, usual_size: Size) -> Calendar {
  var piles = List.filled(past_piles + days + 1, List<Entry>())
  for edit pile in piles[past_piles..] { pile.reserve_exact(usual_size + lanes) }
  Calendar { piles }
}

// Reviews cards that fell due `late` days ago, and moves them to their next piles. `today` is the
// position of today's pile.
pub simd fn Calendar.review(
  edit self,
  edit entries: List<Entry>,
  learner: Learner,
  trial: Int,
  today: Size,
  late: Int,
) {
  require 0 <= late <= max_days

  simd512.enable()
  count = entries.size
  entries.extend([Entry(0); lanes])
  @intervals.grow_to(entries.size, 0)
  edit ahead = @piles[today..]
  seed = seed_of(trial)
  for at in 0..count by lanes {
    edit row = entries[at..at + lanes]
    stabilities = review_row(row, learner, seed, F32(late))
    for k in 0..lanes {
      row[k] = entry_of(tag_of(row[k]) + learner.layout.one_review(), stabilities[k])
    }

    edit intervals = @intervals[at..at + lanes]
    for k in 0..lanes {
      intervals[k] = interval_up_to(stabilities[k], ahead.size - 1)
    }
  }

  for at, interval in @intervals[..count] { ahead[interval].push(entries[at]) }
  ahead[ahead.size - 1].clear()
  entries.clear()
}

// Returns each card's stability after its review.
inline fn review_row(row: [Entry], learner: Learner, seed: u64, late: F32) -> [F32; lanes] {
  require row.size == lanes

  Layout { count_shift, card_shift } = learner.layout
  var hashes = [u64(0); lanes], before = [F32(0); lanes]
  for k in 0..lanes { before[k] = stability_of(row[k]) }
  for k in 0..lanes { hashes[k] = seed ^ (row[k] >> (32 + card_shift)) }
  mix(edit hashes)

  var recalls = [F32(0); lanes], successes = [F32(0); lanes], lapses = [F32(0); lanes]
  gain = 10.0 * learner.model.growth
  for k in 0..lanes {
    rounded = (before[k] + 0.5).floor()
    gap = (if rounded > 1.0 { rounded } else { 1.0 }) + late
    half_life = 9.0 * before[k]
    scale = 1.0 / (half_life + gap)
    recalls[k] = half_life * scale
    grown = before[k] * (1.0 + gain * (gap * scale))
    successes[k] = if grown < max_stability { grown } else { max_stability }
  }

  below_card = (u64(1) << (32 + card_shift)) - 1
  for k in 0..lanes { hashes[k] ^= (row[k] & below_card) >> (32 + count_shift) }
  mix(edit hashes)

  for k in 0..lanes {
    left = learner.model.lapse_factor * before[k].sqrt()
    floored = if left > min_stability { left } else { min_stability }
    lapses[k] = if floored < before[k] { floored } else { before[k] }
  }

  var after = [F32(0); lanes]
  for k in 0..lanes {
    is_recalled = F64(hashes[k] >> 11) < F64(recalls[k] * F32(1 << 53))
    after[k] = if is_recalled { successes[k] } else { lapses[k] }
  }

  after
}

// Returns whether she knows each card when she first sees it.
pub simd fn first_outcomes(tags: [Tag], learner: Learner, trial: Int) -> List<Bool> {
  simd512.enable()
  seed = seed_of(trial)
  tags.map(tag => {
    var hash = [seed ^ u64(learner.layout.card(tag))]
    mix(edit hash)
    mix(edit hash)
    F64(hash[0] >> 11) / F64(1 << 53) < learner.first_recall
  })
}

// Files new cards that all have the same first interval.
pub fn Calendar.add(edit self, entries: [Entry], today: Size, interval: Int) {
  if today + interval < @piles.size - 1 { @piles[today + interval].extend(entries) }
}

inline fn interval_up_to(stability: F32, limit: Int) -> u32 {
  days = stability + 0.5
  u32((if days < F32(limit) { days } else { F32(limit) }).to_int_clamped(1, 36_500))
}

inline fn seed_of(trial: Int) -> u64 {
  var seed = [u64.wrap(trial)]
  mix(edit seed)
  seed[0]
}

// One step of SplitMix64 in each lane. A loop for each stage lets the vectors overlap.
inline fn mix<n>(edit row: [u64; n]) {
  for k in 0..n { row[k] = row[k] +% 0x9e37_79b9_7f4a_7c15 }
  for k in 0..n { row[k] = (row[k] ^ (row[k] >> 30)) *% 0xbf58_476d_1ce4_e5b9 }
  for k in 0..n { row[k] = (row[k] ^ (row[k] >> 27)) *% 0x94d0_49bb_1331_11eb }
  for k in 0..n { row[k] = row[k] ^ (row[k] >> 31) }
}
