// Finds the best of the standard models. Estimates rule out all that can't be the best, which
// usually leaves one, and an exact replay decides among any others.

import ./candidates { Candidate, standard_candidates }
import ./estimate { estimates, max_error }
import ./history { History }
import ./lanes
import ./model { Model }
import ./plain { is_best, is_likelier }

const standard: List<Candidate> = standard_candidates()
const log2_weights: List<F64> = standard.map(candidate => F64(candidate.weight).log2())

pub fn best_standard(history: History) -> Model {
  claim if is_ranked_truly(history) { identical(result, plain_best_standard(history)) }
  tested claim same as plain_best_standard

  // The estimates number the cards in 32 bits.
  if history.trails.size > u32.max_value() { return plain_best_standard(history) }
  positions = shortlist(history)
  if positions is [only] { return standard[only].model }
  choices = positions.map(at => standard[at])
  best = lanes.best_fit(history, choices) else panic("the best estimate is on the list")

  // The best of all is on the list, and beats the rest of it.
  prove if is_ranked_truly(history) and plain.best_fit(history, standard) is some(at) {
    positions[best] == at
  }

  choices[best].model
}

pub fn plain_best_standard(history: History) -> Model {
  standard[plain.best_fit(history, standard) else panic("there are standard candidates")].model
}

// Returns the positions of the candidates that may be the best. They're in order, so that a tie
// still goes to the first.
fn shortlist(history: History) -> List<Size> {
  require history.trails.size <= u32.max_value()
  claim result.size > 0
  claim every j, at in result {
    at < standard.size and every i in 0..j { result[i] < at }
  }

  claim every at in 0..standard.size {
    if is_ranked_truly(history) and is_best(at, history, standard) { result.has(at) }
  }

  scores = estimated_scores(history)
  best = scores.find_max_by(score => score) else panic("there are standard candidates")
  least = scores[best] - 2.0 * max_error(history)

  var positions = List<Size>()
  for at, score in scores {
    invariant every j, kept in positions {
      kept < at and every i in 0..j { positions[i] < kept }
    }

    invariant every done in 0..at {
      (done != best and scores[done] < least) or positions.has(done)
    }

    if at == best or not (score < least) { positions.push(at) }
  }

  positions
}

// The base-2 logarithm of each candidate's likelihood, roughly.
fn estimated_scores(history: History) -> List<F64> {
  require history.trails.size <= u32.max_value()
  claim result.size == standard.size

  estimated = estimates(history)
  List.filled_by(standard.size, at => log2_weights[at] + estimated.log2_likelihood(at))
}

// If one estimate is under another by more than twice `max_error`, the plain replay ranks the two
// the same way. This is the one fact about the fit that's only tested.
pub spec fn is_ranked_truly(history: History) -> Bool {
  if history.trails.size > u32.max_value() { return true }
  scores = estimated_scores(history)
  every j, higher in scores {
    every i, lower in scores {
      if lower < higher - 2.0 * max_error(history) and i < standard.size and j < standard.size {
        is_likelier(standard[j], standard[i], history)
      }
    }
  }
}
