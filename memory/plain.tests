import ./candidates { standard_candidates }
import ./grouping { history_of }
import ./history { Review }
import ./learners { exact_first, exact_next, exact_recall, made_up_log }
import ./model { Model }

// The textbook sum of logarithms, for a log that's in order of card and then of day.
fn log_likelihood(log: [Review], candidate: Candidate) -> F64 {
  var total = F64(candidate.weight).ln(), stability = 0.0
  for at, review in log {
    if at == 0 or log[at - 1].card != review.card {
      stability = exact_first(candidate.model, review.recalled)
      continue
    }

    gap = Int(review.day) - Int(log[at - 1].day)
    recall = exact_recall(stability, gap)
    total += (if review.recalled { recall } else { 1.0 - recall }).ln()
    stability = exact_next(candidate.model, stability, gap, review.recalled)
  }

  total
}

fn Likelihood.ln(self) -> F64 { F64(@fraction).ln() - F64(40 * @rescales) * F64(2).ln() }

test "a likelihood agrees with a sum of logarithms" (candidate: Candidate, seed: u16) {
  log = made_up_log(Model {}, 40, 10, seed)
  score = likelihood(history_of(log), candidate)
  expect (score.ln() - log_likelihood(log, candidate)).abs() < 0.001
  expect rescale_below <= score.fraction <= 1.0
}

test "no candidate explains the log better than the chosen one" (
  candidates: List<Candidate>,
  seed: u16,
) {
  log = made_up_log(Model {}, 10, 8, seed)
  if best_fit(history_of(log), candidates) is some(best) {
    chosen = log_likelihood(log, candidates[best])
    expect candidates.all(other => log_likelihood(log, other) < chosen + 0.001)
  } else {
    expect candidates.is_empty()
  }
}

test "the first of equal candidates wins" {
  half = Candidate { model: Model {}, weight: 0.5 }
  whole = Candidate { model: Model {} }
  expect best_fit(history_of(made_up_log(Model {}, 5, 5, 1)), [half, whole, whole]) == 1
}

test "a beginner is taken to be typical, even after a few successes" {
  var log = List<Review>()
  for card in 0..each(0, 5) {
    log.push(Review { card, day: 0, recalled: true })
    log.push(Review { card, day: 4, recalled: true })
  }

  candidates = standard_candidates()
  expect best_fit(history_of(log), candidates) is some(best) and candidates[best].model == Model {}
}
