// The plain replay, which tries one model at a time. It defines which model fits best.

import ./candidates { Candidate }
import ./history { History }
import ./model { chances }

// A likelihood is a product of so many chances that it would underflow. So whenever it falls below
// 2^-40 it's multiplied by 2^40, which is exact. No chance is under 2^-33, so once is enough. That
// needs no logarithm, and loses less to rounding than a sum of logarithms would.
pub const rescale_by: F32 = 1_099_511_627_776.0
pub const rescale_below: F32 = 1.0 / rescale_by

// Stands for fraction / 2^(40 * rescales).
pub data Likelihood { rescales: Int, fraction: F32 }

pub fn Likelihood.is_above(self, other: Likelihood) -> Bool {
  @rescales < other.rescales or (@rescales == other.rescales and @fraction > other.fraction)
}

// The candidate's weight, times the chance that its model gave to each outcome.
pub fn likelihood(history: History, candidate: Candidate) -> Likelihood {
  var rescales = 0, fraction: F32 = candidate.weight
  for trail in history.trails {
    var stability = candidate.model.first_stability(trail.first_recalled)
    for step in history.steps_of(trail) {
      odds = chances(stability, step.gap())
      fraction *= if step.recalled() { odds.recall } else { odds.lapse }
      if fraction < rescale_below {
        fraction *= rescale_by
        rescales += 1
      }

      stability = candidate.model.next_stability(stability, step.gap(), step.recalled())
    }
  }

  Likelihood { rescales, fraction }
}

pub fn likelihoods(history: History, candidates: [Candidate]) -> List<Likelihood> {
  candidates.map(candidate => likelihood(history, candidate))
}

// Returns the position of the likeliest candidate, and the first of them if there's a tie.
pub fn best_fit(history: History, candidates: [Candidate]) -> Size? {
  if candidates.is_empty() { return none }
  scores = likelihoods(history, candidates)
  var best: Size = 0
  for at, score in scores {
    if score.is_above(scores[best]) { best = at }
  }

  best
}
