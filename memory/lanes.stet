// The fast replay, which runs one model in each vector lane.
//
// All the lanes read the same review, so its outcome is one branch and nothing is gathered. Each
// lane does the plain replay's operations in the same order, and so gets the same bits. The
// formulas are written out again on purpose: a slip in either copy makes the two disagree.

import ./candidates { Candidate }
import ./history { History, Step, stability_after, start_of }
import ./model { Model, Stability, max_stability, min_stability }
import ./plain {
  Likelihood, Score, chance_of, is_best, is_final, rescale_below, rescale_by, score_of,
}

// Each step waits for the one before, so several rows are in flight to keep the divider busy.
const lanes = 16
const rows = 8
const block_size = rows * lanes

type Block = [[F32; lanes]; rows]

// Returns the position of the likeliest candidate, and the first of them if there's a tie.
pub fn best_fit(history: History, candidates: [Candidate]) -> Size? {
  claim if result is some(best) {
    is_best(best, history, candidates)
  } else {
    candidates.is_empty()
  }

  claim same as plain.best_fit

  likelihoods(history, candidates).find_min_by(score => (score.rescales, -score.fraction))
}

pub fn likelihoods(history: History, candidates: [Candidate]) -> List<Likelihood> {
  claim result.size == candidates.size
  claim every at, score in result { is_final(score, history, candidates[at]) }
  claim same as plain.likelihoods

  // A lane counts its rescales in 32 bits.
  if history.steps.size > u32.max_value() { return plain.likelihoods(history, candidates) }
  var scores = List<Likelihood>()
  while scores.size < candidates.size {
    decreases candidates.size - scores.size

    replay_block(history, candidates[scores.size..].first_items(block_size), edit scores)
  }

  scores
}

// Puts one field of each candidate in its lane. Spare lanes hold 1, which is valid for any field.
inline fn spread(candidates: [Candidate], field: fn(Candidate) -> F32) -> Block {
  require candidates.size <= block_size

  var block = [[F32(1); lanes]; rows]
  for at, candidate in candidates {
    invariant every done in 0..at {
      identical(block[done / lanes][done % lanes], field(candidates[done]))
    }

    block[at / lanes][at % lanes] = field(candidate)
  }

  block
}

// Adds a score for each candidate.
simd fn replay_block(history: History, candidates: [Candidate], edit scores: List<Likelihood>) {
  require candidates.size <= block_size
  proved require history.steps.size <= u32.max_value()
  claim scores.size == old scores.size + candidates.size
  claim every at, score in old scores { identical(scores[at], score) }
  claim every at, candidate in candidates {
    is_final(scores[old scores.size + at], history, candidate)
  }

  known = spread(candidates, candidate => candidate.model.known_stability)
  unknown = spread(candidates, candidate => candidate.model.unknown_stability)
  gain = spread(candidates, candidate => 10.0 * candidate.model.growth)
  lapse_factor = spread(candidates, candidate => candidate.model.lapse_factor)
  var fraction = spread(candidates, candidate => candidate.weight)
  var rescales = [[u32(0); lanes]; rows]

  for done, trail in history.trails {
    invariant every row in 0..rows {
      every k in 0..lanes { rescales[row][k] <= start_of(history.trails, done) }
    }

    invariant every at, candidate in candidates {
      score_of(history, candidate, done)
        .matches(lane(fraction, at), rescales[at / lanes][at % lanes])
    }

    var stability = if trail.first_recalled { copy known } else { copy unknown }
    for turn, step in history.steps_of(trail) {
      spec steps = history.steps_of(trail)[..turn]

      invariant every row in 0..rows {
        every k in 0..lanes { rescales[row][k] <= trail.start + turn }
      }

      invariant every at, candidate in candidates {
        identical(
          lane(stability, at),
          stability_after(steps, trail.first_recalled, candidate.model),
        )
      }

      invariant every at, candidate in candidates {
        score_of(history, candidate, done)
          .along(steps, trail.first_recalled, candidate.model)
          .matches(lane(fraction, at), rescales[at / lanes][at % lanes])
      }

      if step.recalled() {
        succeed(edit stability, edit fraction, gain, step.gap())
      } else {
        lapse(edit stability, edit fraction, lapse_factor, step.gap())
      }

      rescale(edit fraction, edit rescales)
    }
  }

  spec first = scores.size
  for at in 0..candidates.size {
    invariant scores.size == first + at

    (row, k) = (at / lanes, at % lanes)
    scores.push(Likelihood { rescales: rescales[row][k], fraction: fraction[row][k] })
  }
}

inline fn succeed(edit stability: Block, edit fraction: Block, gain: Block, gap: F32) {
  claim every row in 0..rows {
    every k in 0..lanes {
      identical(stability[row][k], grown_by(gain[row][k], (old stability)[row][k], gap))
        and identical(
          fraction[row][k],
          (old fraction)[row][k] * recall_of((old stability)[row][k], gap),
        )
    }
  }

  for row in 0..rows {
    for k in 0..lanes {
      half_life = 9.0 * stability[row][k]
      scale = 1.0 / (half_life + gap)
      fraction[row][k] *= half_life * scale
      grown = stability[row][k] * (1.0 + gain[row][k] * (gap * scale))
      stability[row][k] = if grown < max_stability { grown } else { max_stability }
    }
  }
}

inline fn lapse(edit stability: Block, edit fraction: Block, lapse_factor: Block, gap: F32) {
  claim every row in 0..rows {
    every k in 0..lanes {
      identical(stability[row][k], lowered_by(lapse_factor[row][k], (old stability)[row][k]))
        and identical(
          fraction[row][k],
          (old fraction)[row][k] * lapse_of((old stability)[row][k], gap),
        )
    }
  }

  for row in 0..rows {
    for k in 0..lanes {
      before = stability[row][k]
      fraction[row][k] *= gap * (1.0 / (9.0 * before + gap))
      left = lapse_factor[row][k] * before.sqrt()
      floored = if left > min_stability { left } else { min_stability }
      stability[row][k] = if floored < before { floored } else { before }
    }
  }
}

inline fn rescale(edit fraction: Block, edit rescales: [[u32; lanes]; rows]) {
  proved require every row in 0..rows {
    every k in 0..lanes { rescales[row][k] < u32.max_value() }
  }

  claim every row in 0..rows {
    every k in 0..lanes {
      before = (old fraction)[row][k]
      identical(fraction[row][k], if before < rescale_below { before * rescale_by } else { before })
        and rescales[row][k] == (old rescales)[row][k] + Int(before < rescale_below)
    }
  }

  for row in 0..rows {
    for k in 0..lanes {
      is_low = fraction[row][k] < rescale_below
      fraction[row][k] = if is_low { fraction[row][k] * rescale_by } else { fraction[row][k] }
      rescales[row][k] += if is_low { 1 } else { 0 }
    }
  }
}

// The terms that the claims use.

spec fn lane(block: Block, at: Int) -> F32 {
  require 0 <= at < block_size

  block[at / lanes][at % lanes]
}

spec fn recall_of(stability: F32, gap: F32) -> F32 {
  9.0 * stability * (1.0 / (9.0 * stability + gap))
}

spec fn lapse_of(stability: F32, gap: F32) -> F32 { gap * (1.0 / (9.0 * stability + gap)) }

spec fn grown_by(gain: F32, stability: F32, gap: F32) -> F32 {
  grown = stability * (1.0 + gain * lapse_of(stability, gap))
  if grown < max_stability { grown } else { max_stability }
}

spec fn lowered_by(factor: F32, stability: F32) -> F32 {
  left = factor * stability.sqrt()
  floored = if left > min_stability { left } else { min_stability }
  if floored < stability { floored } else { stability }
}
