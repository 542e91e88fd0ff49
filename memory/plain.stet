// The plain replay, which tries one model at a time. It defines which model fits best.

import ./candidates { Candidate }
import ./history { History, Step, stability_after, start_of }
import ./model { Model, Stability, chances }

// A likelihood is a product of so many chances that it would underflow. So whenever it falls below
// 2^-40 it's multiplied by 2^40, which is exact. No chance is under 2^-33, so once is enough. That
// needs no logarithm, and loses less to rounding than a sum of logarithms would.
pub const rescale_by: F32 = 1_099_511_627_776.0
pub const rescale_below: F32 = 1.0 / rescale_by

// Stands for fraction / 2^(40 * rescales).
pub data Likelihood { rescales: Int, fraction: F32 }

pub fn Likelihood.is_above(self, other: Likelihood) -> Bool {
  @rescales < other.rescales or (@rescales == other.rescales and @fraction > other.fraction)
}

// The candidate's weight, times the chance that its model gave to each outcome.
pub fn likelihood(history: History, candidate: Candidate) -> Likelihood {
  claim score_of(history, candidate, history.trails.size).matches(result.fraction, result.rescales)
  claim never panics
  claim terminates

  var rescales = 0, fraction: F32 = candidate.weight
  for done, trail in history.trails {
    spec before = score_of(history, candidate, done)

    invariant before.matches(fraction, rescales)

    var stability = candidate.model.first_stability(trail.first_recalled)
    for at, step in history.steps_of(trail) {
      spec steps = history.steps_of(trail)[..at]

      invariant identical(stability, stability_after(steps, trail.first_recalled, candidate.model))
      invariant before.along(steps, trail.first_recalled, candidate.model)
        .matches(fraction, rescales)

      odds = chances(stability, step.gap())
      fraction *= if step.recalled() { odds.recall } else { odds.lapse }
      if fraction < rescale_below {
        fraction *= rescale_by
        rescales += 1
      }

      stability = candidate.model.next_stability(stability, step.gap(), step.recalled())
    }
  }

  Likelihood { rescales, fraction }
}

pub fn likelihoods(history: History, candidates: [Candidate]) -> List<Likelihood> {
  candidates.map(candidate => likelihood(history, candidate))
}

// Returns the position of the likeliest candidate, and the first of them if there's a tie.
pub fn best_fit(history: History, candidates: [Candidate]) -> Size? {
  claim if result is some(best) {
    is_best(best, history, candidates)
  } else {
    candidates.is_empty()
  }

  if candidates.is_empty() { return none }
  scores = likelihoods(history, candidates)
  var best: Size = 0
  for at, score in scores {
    invariant best < scores.size and best <= at
    invariant every i in 0..at {
      not scores[i].is_above(scores[best]) and (i >= best or scores[best].is_above(scores[i]))
    }

    if score.is_above(scores[best]) { best = at }
  }

  best
}

// The terms that the claims use.

// A likelihood partway through a replay.
pub spec data Score { fraction: F32, rescales: Int }

pub spec fn Score.matches(self, fraction: F32, rescales: Int) -> Bool {
  identical(@fraction, fraction) and @rescales == rescales
}

pub spec fn Score.times(self, chance: F32) -> Score {
  product = @fraction * chance
  if product < rescale_below {
    return Score { fraction: product * rescale_by, rescales: @rescales + 1 }
  }

  Score { fraction: product, rescales: @rescales }
}

pub spec fn chance_of(step: Step, stability: Stability) -> F32 {
  claim 1e-11 <= result <= 1.001

  if step.recalled() {
    chances(stability, step.gap()).recall
  } else {
    chances(stability, step.gap()).lapse
  }
}

pub spec fn Score.along(self, steps: [Step], first_recalled: Bool, model: Model) -> Score {
  claim if @fraction >= 0.0 { result.fraction >= 0.0 }
  claim @rescales <= result.rescales <= @rescales + steps.size

  last = steps.last() else return self
  earlier = steps[..steps.size - 1]
  @along(earlier, first_recalled, model)
    .times(chance_of(last, stability_after(earlier, first_recalled, model)))
}

// The score after the first few trails.
pub spec fn score_of(history: History, candidate: Candidate, trails: Int) -> Score {
  require 0 <= trails <= history.trails.size
  decreases trails
  claim result.fraction >= 0.0 and 0 <= result.rescales <= start_of(history.trails, trails)

  if trails == 0 { return Score { fraction: candidate.weight, rescales: 0 } }
  trail = history.trails[trails - 1]
  score_of(history, candidate, trails - 1)
    .along(history.steps[trail.start..trail.end], trail.first_recalled, candidate.model)
}

pub spec fn is_final(score: Likelihood, history: History, candidate: Candidate) -> Bool {
  score_of(history, candidate, history.trails.size).matches(score.fraction, score.rescales)
}

pub spec fn is_likelier(a: Candidate, b: Candidate, history: History) -> Bool {
  (mine, theirs) =
    (score_of(history, a, history.trails.size), score_of(history, b, history.trails.size))
  mine.rescales < theirs.rescales
    or (mine.rescales == theirs.rescales and mine.fraction > theirs.fraction)
}

// No candidate is likelier than this one, and it's likelier than each one before it.
pub spec fn is_best(best: Int, history: History, candidates: [Candidate]) -> Bool {
  0 <= best < candidates.size and every at, other in candidates {
    not is_likelier(other, candidates[best], history)
      and (at >= best or is_likelier(candidates[best], other, history))
  }
}
