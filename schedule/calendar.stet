// Files a simulated learner's cards by the day that they fall due, and reviews them, one card in
// each vector lane.
//
// Each lane does the plain simulation's operations in the same order, and so gets the same bits.
// The formulas are written out again on purpose: a slip in either copy makes the two disagree.

part proofs/calendar

import cpu/simd512

import ../memory/model { Model, Stability, chances, interval, max_stability, min_stability }
import ./entry { Entry, Layout, Tag, count_review, entry_of, fields_of, stability_of, tag_of }
import ./meaning { Course, Mark }
import ./simulation { luck }

// The hash is a long chain of multiplications, so a row is several vectors wide.
const lanes = 32

// Up to this many days, a lane's gap is exact, even with a card's interval added.
pub const max_days = 16_000_000

pub data Learner { model: Model, first_recall: F64, layout: Layout }

pub type Calendar {
  // The cards that fall due on each day, in no order. The last pile takes those that are due after
  // the simulation ends, and is thrown away.
  pub piles: List<List<Entry>>,
  // Scratch space, for the interval of each card that's being reviewed.
  intervals: List<u32> = [],
}

pub fn Calendar.new(past_piles: Size, days: Size, usual_size: Size) -> Calendar {
  claim result.piles.size == past_piles + days + 1
    and every pile in result.piles { pile.is_empty() }

  var piles = List.filled(past_piles + days + 1, List<Entry>())
  for edit pile in piles[past_piles..] { pile.reserve_exact(usual_size + lanes) }
  Calendar { piles }
}

// Reviews cards that fell due `late` days ago, and moves them to their next piles. `today` is the
// position of today's pile.
pub simd fn Calendar.review(
  edit self,
  edit entries: List<Entry>,
  learner: Learner,
  trial: Size,
  today: Size,
  late: Int,
  change: ProofOnly<Change>,
) {
  require 0 <= late <= max_days
  proved require today + 1 < @piles.size and learner.is_of(change.course)
  proved require every entry in entries { change.covers(entry, learner.layout, trial, late) }
  claim entries.is_empty()
    and change.has_filed(old entries, old @piles, @piles, today, learner.layout)
    and @piles[@piles.size - 1].is_empty()

  simd512.enable()
  spec before = entries
  count = entries.size
  entries.extend([Entry(0); lanes])
  @intervals.grow_to(entries.size, 0)
  last = @piles.size - 1
  seed = seed_of(trial)
  for at in 0..count by lanes {
    invariant every i in 0..min(at, count) {
      change.is_result(entries[i], @intervals[i], before[i], last - today, learner.layout)
    }

    spec given = entries[at..at + lanes]
    review_entries(
      edit entries[at..at + lanes],
      edit @intervals[at..at + lanes],
      learner,
      seed,
      late,
      last - today,
      proof_only(trial),
    )
    prove every i in at..min(at + lanes, count) {
      change.is_result(entries[i], @intervals[i], before[i], last - today, learner.layout)
    } by {
      review_is_seen(
        change,
        learner,
        trial,
        late,
        last - today,
        given[i - at],
        entries[i],
        @intervals[i],
      )
    }
  }

  edit ahead = @piles[today..]
  for at, days in @intervals[..count] {
    invariant change.has_filed(before[..at], old @piles, @piles, today, learner.layout)

    ahead[days].push(entries[at])
  }

  @piles[last].clear()
  entries.clear()
}

// Reviews a row of cards in place, and says how many days each has until it's due, up to a limit.
inline fn review_entries(
  edit row: [Entry],
  edit intervals: [u32],
  learner: Learner,
  seed: u64,
  late: Int,
  limit: Size,
  trial: ProofOnly<Size>,
) {
  require row.size == lanes, intervals.size == lanes, 0 <= late <= max_days
  proved require seed == simulation.mix(u64.wrap(trial))
  proved require every entry in row {
    entry == 0 or learner.layout.reviews_in(tag_of(entry)) < learner.layout.max_reviews()
  }

  claim every k in 0..lanes {
    is_reviewed(row[k], intervals[k], (old row)[k], learner, trial, late, limit)
  }

  stabilities = review_row(row, learner, seed, late, trial)
  for k in 0..lanes {
    invariant every i in k..lanes { row[i] == (old row)[i] }
    invariant every i in 0..k {
      tag_of(row[i]) == tag_of((old row)[i]) + learner.layout.one_review()
        and identical(stability_of(row[i]), stabilities[i])
    }

    proof if row[k] != 0 { count_review(learner.layout, tag_of(row[k])) }
    row[k] = entry_of(tag_of(row[k]) + learner.layout.one_review(), stabilities[k])
  }

  most = i32(min(limit, 36_500))
  for k in 0..lanes {
    invariant every i in 0..k { intervals[i] == min(days_until_due(stabilities[i]), most) }

    intervals[k] = u32(min(days_until_due(stabilities[k]), most))
  }
}

// Returns each card's stability after its review.
inline fn review_row(
  row: [Entry],
  learner: Learner,
  seed: u64,
  late: Int,
  trial: ProofOnly<Size>,
) -> [F32; lanes] {
  require row.size == lanes, 0 <= late <= max_days
  proved require seed == simulation.mix(u64.wrap(trial))
  claim every k in 0..lanes { is_next_stability(result[k], row[k], learner, trial, late) }

  Layout { count_shift, card_shift } = learner.layout
  var hashes = [u64(0); lanes], before = [F32(0); lanes]
  for k in 0..lanes { before[k] = stability_of(row[k]) }
  for k in 0..lanes { hashes[k] = seed ^ (row[k] >> (32 + card_shift)) }
  mix(edit hashes)

  var recalls = [F32(0); lanes], successes = [F32(0); lanes], lapses = [F32(0); lanes]
  gain = 10.0 * learner.model.growth
  for k in 0..lanes {
    gap = F32(days_until_due(before[k]) + i32(late))
    half_life = 9.0 * before[k]
    scale = 1.0 / (half_life + gap)
    recalls[k] = half_life * scale
    grown = before[k] * (1.0 + gain * (gap * scale))
    successes[k] = if grown < max_stability { grown } else { max_stability }
  }

  below_card = (u64(1) << (32 + card_shift)) - 1
  for k in 0..lanes { hashes[k] ^= (row[k] & below_card) >> (32 + count_shift) }
  mix(edit hashes)

  for k in 0..lanes {
    left = learner.model.lapse_factor * before[k].sqrt()
    floored = if left > min_stability { left } else { min_stability }
    lapses[k] = if floored < before[k] { floored } else { before[k] }
  }

  var after = [F32(0); lanes]
  for k in 0..lanes {
    invariant every i in 0..k { is_next_stability(after[i], row[i], learner, trial, late) }

    proof fields_of(learner.layout, row[k])
    prove identical(
      F64(hashes[k] >> 11) / F64(1 << 53),
      luck(trial, learner.layout.card_of(row[k]), learner.layout.reviews_in(tag_of(row[k]))),
    )
    is_recalled = F64(hashes[k] >> 11) / F64(1 << 53) < F64(recalls[k])
    after[k] = if is_recalled { successes[k] } else { lapses[k] }
  }

  after
}

// Returns whether she knows each card when she first sees it.
pub simd fn first_outcomes(tags: [Tag], learner: Learner, trial: Size) -> List<Bool> {
  claim result.size == tags.size
  claim every at, tag in tags {
    result[at] == (luck(trial, learner.layout.card_in(tag), 0) < learner.first_recall)
  }

  simd512.enable()
  seed = seed_of(trial)
  tags.map(tag => draw_for(seed, learner.layout.card(tag)) < learner.first_recall)
}

inline fn draw_for(seed: u64, card: u32) -> F64 {
  claim identical(
    result,
    F64(simulation.mix(simulation.mix(seed ^ u64(card))) >> 11) / F64(1 << 53),
  )

  var hash = [seed ^ u64(card)]
  mix(edit hash)
  mix(edit hash)
  F64(hash[0] >> 11) / F64(1 << 53)
}

// Files new cards that all have the same first interval.
pub fn Calendar.add(edit self, entries: [Entry], today: Size, days: Size) {
  claim @piles.size == old @piles.size
  claim every at, pile in old @piles {
    @piles[at] == if at == today + days and at < @piles.size - 1 { pile + entries } else { pile }
  }

  if today + days < @piles.size - 1 { @piles[today + days].extend(entries) }
}

// The model's `interval`, for any number that a lane may hold.
inline fn days_until_due(stability: F32) -> i32 {
  claim 1 <= result <= 36_500
  claim if Stability.of(stability) is some(valid) { result == interval(valid) }

  i32(stability.round().to_int_clamped(1, 36_500))
}

inline fn seed_of(trial: Size) -> u64 {
  claim result == simulation.mix(u64.wrap(trial))

  var seed = [u64.wrap(trial)]
  mix(edit seed)
  seed[0]
}

// One step of SplitMix64 in each lane. A loop for each stage lets the vectors overlap.
inline fn mix<n>(edit row: [u64; n]) {
  claim every k in 0..n { row[k] == simulation.mix((old row)[k]) }

  for k in 0..n { row[k] = row[k] +% 0x9e37_79b9_7f4a_7c15 }
  for k in 0..n { row[k] = (row[k] ^ (row[k] >> 30)) *% 0xbf58_476d_1ce4_e5b9 }
  for k in 0..n { row[k] = (row[k] ^ (row[k] >> 27)) *% 0x94d0_49bb_1331_11eb }
  for k in 0..n { row[k] = row[k] ^ (row[k] >> 31) }
}
