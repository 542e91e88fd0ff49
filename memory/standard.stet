// Finds the best of the standard models. Estimates rule out all that can't be the best, which
// usually leaves one, and an exact replay decides among any others.

import ./candidates { Candidate, standard_candidates }
import ./estimate { estimates, max_error }
import ./history { History }
import ./lanes
import ./model { Model }
import ./plain

const standard: List<Candidate> = standard_candidates()
const log2_weights: List<F64> = standard.map(candidate => F64(candidate.weight).log2())

pub fn best_standard(history: History) -> Model {
  tested claim same as plain_best_standard

  choices = shortlist(history)
  if choices is [only] { return only.model }
  choices[lanes.best_fit(history, choices) else panic("the best estimate is on the list")].model
}

fn plain_best_standard(history: History) -> Model {
  standard[plain.best_fit(history, standard) else panic("there are standard candidates")].model
}

// Keeps the candidates' order, so that a tie still goes to the first.
fn shortlist(history: History) -> List<Candidate> {
  estimated = estimates(history)
  scores = List.filled_by(standard.size, at => log2_weights[at] + estimated.log2_likelihood(at))
  best = scores.max() else panic("there are standard candidates")
  least = best - 2.0 * max_error(history)

  var choices = List<Candidate>()
  for at, score in scores {
    if score >= least { choices.push(standard[at]) }
  }

  choices
}
