import ./grouping { history_of }
import ./history { Review }
import ./learners { made_up_log }

test "the best standard model is the plain replay's" {
  set_time_limit(120s)
  learner = each(Model {}, Model { known_stability: 40.0, growth: 0.3, lapse_factor: 3.0 })
  history = history_of(made_up_log(learner, 20, 8, 1))
  expect shortlist(history).size == 1
  expect best_standard(history) == plain_best_standard(history)
}

test "an exact replay decides among models that the estimates can't tell apart" {
  set_time_limit(120s)

  // With gaps this long a lapse is certain, so nothing but the weights tells models apart.
  log = List.filled_by(1_000, at => Review { card: 0, day: i32(at * 2_000_000), recalled: false })
  history = history_of(log)
  expect shortlist(history).size > 1
  expect best_standard(history) == plain_best_standard(history)
}
