// The fast replay, which runs one model in each vector lane.
//
// All the lanes read the same review, so its outcome is one branch and nothing is gathered. Each
// lane does the plain replay's operations in the same order, and so gets the same bits. The
// formulas are written out again on purpose: a slip in either copy makes the two disagree.

import ./candidates { Candidate }
import ./history { History }
import ./model { max_stability, min_stability }
import ./plain { Likelihood, rescale_below, rescale_by }

// Each step waits for the one before, so several rows are in flight to keep the divider busy.
const lanes = 16
const rows = 8
const block_size = rows * lanes

type Block = [[F32; lanes]; rows]

// Returns the position of the likeliest candidate, and the first of them if there's a tie.
pub fn best_fit(history: History, candidates: [Candidate]) -> Size? {
  tested claim same as plain.best_fit

  likelihoods(history, candidates).find_min_by(score => (score.rescales, -score.fraction))
}

fn likelihoods(history: History, candidates: [Candidate]) -> List<Likelihood> {
  tested claim same as plain.likelihoods

  var scores = List<Likelihood>()
  for block in candidates.chunks(block_size) { replay_block(history, block, edit scores) }
  scores
}

// Puts one field of each candidate in its lane. Spare lanes hold 1, which is valid for any field.
inline fn spread(candidates: [Candidate], field: fn(Candidate) -> F32) -> Block {
  require candidates.size <= block_size

  var block = [[F32(1); lanes]; rows]
  for at, candidate in candidates { block[at / lanes][at % lanes] = field(candidate) }
  block
}

// Adds a score for each candidate.
simd fn replay_block(history: History, candidates: [Candidate], edit scores: List<Likelihood>) {
  require candidates.size <= block_size

  known = spread(candidates, candidate => candidate.model.known_stability)
  unknown = spread(candidates, candidate => candidate.model.unknown_stability)
  gain = spread(candidates, candidate => 10.0 * candidate.model.growth)
  lapse_factor = spread(candidates, candidate => candidate.model.lapse_factor)
  var fraction = spread(candidates, candidate => candidate.weight)
  var rescales = [[u32(0); lanes]; rows]

  for trail in history.trails {
    var stability = if trail.first_recalled { copy known } else { copy unknown }
    for step in history.steps_of(trail) {
      gap = step.gap()
      if step.recalled() {
        for row in 0..rows {
          for k in 0..lanes {
            half_life = 9.0 * stability[row][k]
            scale = 1.0 / (half_life + gap)
            fraction[row][k] *= half_life * scale
            grown = stability[row][k] * (1.0 + gain[row][k] * (gap * scale))
            stability[row][k] = if grown < max_stability { grown } else { max_stability }
          }
        }
      } else {
        for row in 0..rows {
          for k in 0..lanes {
            before = stability[row][k]
            fraction[row][k] *= gap * (1.0 / (9.0 * before + gap))
            left = lapse_factor[row][k] * before.sqrt()
            floored = if left > min_stability { left } else { min_stability }
            stability[row][k] = if floored < before { floored } else { before }
          }
        }
      }

      for row in 0..rows {
        for k in 0..lanes {
          is_low = fraction[row][k] < rescale_below
          fraction[row][k] = if is_low { fraction[row][k] * rescale_by } else { fraction[row][k] }
          rescales[row][k] += if is_low { 1 } else { 0 }
        }
      }
    }
  }

  for at in 0..candidates.size {
    (row, k) = (at / lanes, at % lanes)
    scores.push(Likelihood { rescales: rescales[row][k], fraction: fraction[row][k] })
  }
}
