import ./grouping { history_of }
import ./history { Review }
import ./learners { made_up_log }

test "the best standard model is the plain replay's" {
  set_time_limit(120s)
  learner = each(Model {}, Model { known_stability: 40.0, growth: 0.3, lapse_factor: 3.0 })
  history = history_of(made_up_log(learner, 20, 8, 1))
  expect shortlist(history).size == 1
  expect best_standard(history) == plain_best_standard(history)
}

test "an exact replay decides among models that the estimates can't tell apart" {
  set_time_limit(120s)

  // With gaps this long a lapse is certain, so nothing but the weights tells models apart.
  log = List.filled_by(1_000, at => Review { card: 0, day: i32(at * 2_000_000), recalled: false })
  history = history_of(log)
  expect shortlist(history).size > 1
  expect best_standard(history) == plain_best_standard(history)
}

// These are the only five of 2,000,000 made-up learners whose best estimate wasn't their best
// model.
test "an exact replay decides a near tie on an ordinary history, which the estimates get wrong" {
  set_time_limit(120s)
  seed = each(107_601, 150_720, 760_528, 971_403, 1_481_493)
  history = history_of(made_up_log(Model {}, 20, 8, seed))
  best_estimate = estimated_scores(history).find_max_by(score => score) else panic("there are some")
  best = plain_best_standard(history)
  expect standard[best_estimate].model != best
  expect best_standard(history) == best
}

// This is the only exact tie among 14,000,000, and the estimates favor the second model.
test "an exact tie on an ordinary history goes to the first" {
  set_time_limit(120s)
  history = history_of(made_up_log(Model {}, 20, 8, 13_713_684))
  scores = plain.likelihoods(history, shortlist(history).map(at => standard[at]))
  expect scores.size > 1 and scores.all(score => score == scores[0])
  expect best_standard(history) == plain_best_standard(history)
}
