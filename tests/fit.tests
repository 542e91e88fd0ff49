// Fitting a model to her reviews.

import forecaster { Candidate, Card, Model, Review, fit, fit_among, plan }

import ../memory/learners { made_up_log, right, wrong }
import ./helpers { commute, deck_of, listed, model_a }

test "a fit finds the learner's own model" {
  set_time_limit(120s)
  learner = Model { known_stability: 12.0, unknown_stability: 0.5, growth: 0.7, lapse_factor: 1.5 }
  var choices = List<Candidate>()
  for a in [F32(0.5), 1.0, 2.0] {
    for b in [F32(0.5), 1.0, 2.0] {
      for c in [F32(0.5), 1.0, 2.0] {
        for d in [F32(0.5), 1.0, 2.0] {
          choices.push(Candidate {
            model: Model {
              known_stability: 12.0 * a,
              unknown_stability: 0.5 * b,
              growth: 0.7 * c,
              lapse_factor: 1.5 * d,
            },
          })
        }
      }
    }
  }

  expect fit_among(made_up_log(learner, 500, 8, 1), choices) == learner
}

test "someone who has known every card isn't taken to be worse than usual at those she doesn't" {
  var log = List<Review>()
  for card in 0..12 {
    for day in [i32(0), 9] { log.push(right(card, day)) }
  }

  expect fit(log) == Model { known_stability: 7.0 }
}

test "reviews of cards that have left the deck inform the fit, but aren't scheduled" {
  set_time_limit(120s)
  log = deck_of(100, first_id: 1).flat_map(card => [
    right(card.id, 0),
    if card.id <= 30 { wrong(card.id, 4) } else { right(card.id, 4) },
  ])
  made = plan([Card { id: 101 }], log, 7, commute(7))
  expect made.model == Model { ..model_a, known_stability: 1.0 }
  expect listed(made) == "[] [] [101] 30; [] [] [] 0"
  expect made.waiting == [] and made.outlook.pace == 1
}

expect fit([]) == Model {}
expect fit_among([], []) is none
