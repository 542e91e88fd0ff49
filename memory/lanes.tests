import ./candidates { standard_candidates }
import ./grouping { history_of }
import ./history { Day, Review }
import ./learners { made_up_log }
import ./model { Model }

fn expect_agreement(log: [Review], candidates: [Candidate]) {
  past = history_of(log)
  expect likelihoods(past, candidates) == plain.likelihoods(past, candidates)
  expect best_fit(past, candidates) == plain.best_fit(past, candidates)
}

test "every lane gets the plain replay's bits, however full the last block is" {
  count = each(0, 1, lanes, block_size - 1, block_size, block_size + 1, 3 * block_size + 7)
  standard = standard_candidates()
  expect_agreement(made_up_log(Model {}, 40, 10, 1), List.filled_by(count, at => standard[at * 10]))
}

test "the lanes agree with the plain replay on any log and any models" (
  days: List<(Bool, Day, Bool)>,
  models: [Candidate],
) {
  log = days.map(((card, day, recalled)) => Review { card: Int(card), day, recalled })
  expect_agreement(log, models)
}

test "the lanes agree with the plain replay on long runs of the least likely outcomes" {
  recalled = each(true, false)
  gap = each(1, 20_000_000)
  strong = Model { known_stability: max_stability, lapse_factor: max_stability }
  weak = Model { known_stability: min_stability, growth: 0.0, lapse_factor: 0.0 }
  log = List.filled_by(100, at => Review {
    card: 0,
    day: i32(at * gap),
    recalled: at == 0 or recalled,
  })

  candidates = [Candidate { model: strong, weight: 1e-12 }, Candidate { model: weak }]
  expect_agreement(log, candidates)
  expect likelihoods(history_of(log), candidates).all(score => score.fraction >= rescale_below)
}

test "a tie between blocks goes to the first" {
  var candidates = List.filled(3 * block_size, Candidate { model: Model {}, weight: 0.5 })
  candidates[block_size + 5].weight = 1.0
  candidates[2 * block_size].weight = 1.0
  expect best_fit(history_of(made_up_log(Model {}, 5, 5, 1)), candidates) == block_size + 5
}
