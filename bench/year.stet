// Lives through a year of plans, with two learners whose true memory the package isn't told.

import forecaster { Card, DatedModel, Day, Model, Seconds }
import random

import ./checks { check, check_rules }
import ./student { Student, cards_of, commute, standard_learner }

// Returns the list of models that her app has stored by the end.
fn live_a_year(edit student: Student, ride: Seconds) -> List<DatedModel> {
  deck = List.filled_by(10_000, id => Card { id })
  var models = List<DatedModel>(), worst_backlog = 0, busy = 0, riding = 0
  for day in Day(0)..365 {
    rides = commute(day, ride)
    if rides.today.is_empty() { continue }
    plan = forecaster.plan(deck, student.log, day, rides, models: models)
    models = plan.models
    check_rules(plan, rides.today)
    worst_backlog = max(worst_backlog, plan.waiting.sum(card => card.review_seconds))
    for session in plan.sessions {
      for card in cards_of(session) { student.study(card.id, day) }
      busy += session.seconds
      riding += session.ride_seconds
    }
  }

  Console.print("a year: {student.memories.size} cards, {student.log.size} reviews")
  Console.print("worst backlog {worst_backlog} s, {100 * busy / riding}% of the ride time used")
  check(worst_backlog <= 2 * ride, "she's never more than a day's riding behind")
  check(2 * busy > riding, "the pace isn't so timid that most of her time goes unused")
  models
}

fn follow_a_standard_learner() {
  var student = Student { truth: standard_learner, rng: random.new(1) }
  _ = live_a_year(edit student, 900)
  check(forecaster.fit(student.log) == standard_learner, "the fit finds her true model")
}

// No standard model is hers, so the fit goes on changing after she has thousands of cards.
fn follow_a_learner_between_models() {
  truth = Model { known_stability: 5.5, growth: 1.3, lapse_factor: 0.6 }
  var student = Student { truth, rng: random.new(2) }
  models = live_a_year(edit student, 1_200)
  check(models.any(entry => entry.from_day > 180), "her model changes late in the year")
}

fn main() {
  follow_a_standard_learner()
  follow_a_learner_between_models()
}
