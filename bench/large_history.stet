// Times a plan for a million reviews: alone, with a long list of models, and with many breaks.

import forecaster { Break, Card, DatedModel, Day, Plan, Review, Rides }
import random

import ./checks { check, check_rules }
import ./student { Student, standard_learner }

const today = 3_550

// The rides are long enough to clear the backlog, so that many paces are simulated.
const rides = Rides { today: [40_000, 40_000], timetable: [[40_000, 40_000]] }

fn large_log() -> List<Review> {
  var student = Student { truth: standard_learner, rng: random.new(2) }
  for card in 0..50_000 {
    for turn in 0..20 { student.study(card, Day(9 * turn * turn + card % 300)) }
  }

  student.log
}

fn timed_plan(title: Str, log: [Review], models: [DatedModel] = [], breaks: [Break] = []) -> Plan {
  deck = List.filled_by(100_000, id => Card { id, review_seconds: 3 })
  start = Clock.monotonic()
  plan = forecaster.plan(deck, log, today, rides, models: models, breaks: breaks)
  Console.print("{title}: pace {plan.outlook.pace} in {Clock.monotonic() - start}")
  check_rules(plan, rides.today)
  plan
}

// The cards' last reviews are spread over these days. Every entry is the same model, so the plan
// takes the same work, but for finding each card's entry.
fn plan_with_many_models(log: [Review], usual: Plan) {
  models =
    List.filled_by(100, at => DatedModel { model: standard_learner, from_day: Day(3_250 + 3 * at) })
  plan = timed_plan("with {models.size} models", log, models: models)
  check(plan == Plan { ..usual, models }, "a list of one model changes nothing else")
}

// Every day of the forecast is in the run-up to the last of these.
fn plan_with_many_breaks(log: [Review], usual: Plan) {
  var breaks = List.filled_by(100, at => Break { first_day: Day(30 * at), last_day: Day(31 * at) })
  breaks.push(Break { first_day: 3_700, last_day: 200_000 })
  plan = timed_plan("with {breaks.size} breaks", log, breaks: breaks)
  check(plan.outlook == usual.outlook, "breaks don't change the pace")
}

fn main() {
  log = large_log()
  usual = timed_plan("{log.size} reviews", log)
  check(usual.model == standard_learner, "the fit finds her true model")
  plan_with_many_models(log, usual)
  plan_with_many_breaks(log, usual)
}
