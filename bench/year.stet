// Lives through a year of plans with learners whose true memory the package isn't told, and
// through a holiday, and then plans for a very large history and a very long list of picks.

import forecaster { Break, Card, DatedModel, Day, Model, Plan, Review, Rides, Seconds }
import random

import ./student { Student, cards_of, commute, standard_learner }

data Broken { rule: Text }

Broken is Shown {
  fn text(self) -> Text { @rule }
}

fn check(holds: Bool, rule: Str) {
  if not holds { fail Broken { rule } }
}

fn check_rules(plan: Plan, rides: [Seconds]) {
  check(plan.sessions.size == rides.size, "each ride has a session")
  var ids = plan.waiting.map(card => card.id)
  for at, session in plan.sessions {
    seconds = (session.reviews + session.early_reviews).sum(card => card.review_seconds)
      + session.new_cards.sum(card => card.learning_seconds)
    check(seconds <= rides[at], "a session fits its ride")
    check(plan.waiting.is_empty() or session.new_cards.is_empty(), "due cards come first")
    ids.extend(cards_of(session).map(card => card.id))
  }

  check(Set.of(ids).size == ids.size, "no card is listed twice")
}

// Returns the list of models that her app has stored by the end.
fn live_a_year(edit student: Student, ride: Seconds) -> List<DatedModel> {
  deck = List.filled_by(10_000, id => Card { id })
  var models = List<DatedModel>(), worst_backlog = 0, busy = 0, riding = 0
  for day in Day(0)..365 {
    rides = commute(day, ride)
    if rides.today.is_empty() { continue }
    plan = forecaster.plan(deck, student.log, day, rides, models: models)
    models = plan.models
    check_rules(plan, rides.today)
    worst_backlog = max(worst_backlog, plan.waiting.sum(card => card.review_seconds))
    for session in plan.sessions {
      for card in cards_of(session) { student.study(card.id, day) }
      busy += session.seconds
      riding += session.ride_seconds
    }
  }

  Console.print("a year: {student.memories.size} cards, {student.log.size} reviews")
  Console.print("worst backlog {worst_backlog} s, {100 * busy / riding}% of the ride time used")
  check(worst_backlog <= 2 * ride, "she's never more than a day's riding behind")
  check(2 * busy > riding, "the pace isn't so timid that most of her time goes unused")
  models
}

fn follow_a_standard_learner() {
  var student = Student { truth: standard_learner, rng: random.new(1) }
  _ = live_a_year(edit student, 900)
  check(forecaster.fit(student.log) == standard_learner, "the fit finds her true model")
}

// No standard model is hers, so the fit goes on changing after she has thousands of cards.
fn follow_a_learner_between_models() {
  truth = Model { known_stability: 5.5, growth: 1.3, lapse_factor: 0.6 }
  var student = Student { truth, rng: random.new(2) }
  models = live_a_year(edit student, 1_200)
  check(models.any(entry => entry.from_day > 180), "her model changes late in the year")
}

// She's away on days 61 to 76. Returns the seconds left after her first day back, and what her plan
// of three weeks before she left had forecast for them.
fn come_back(breaks: [Break]) -> (Int, Int) {
  deck = List.filled_by(6_000, id => Card { id })
  var student = Student { truth: standard_learner, rng: random.new(3) }, left = 0, expected = 0
  for day in Day(0)..=77 {
    if 61 <= day <= 76 { continue }
    rides = commute(day, 1_200)
    plan = forecaster.plan_with(standard_learner, deck, student.log, day, rides, breaks: breaks)
    check_rules(plan, rides.today)
    for card in plan.sessions.flat_map(cards_of) { student.study(card.id, day) }
    left = plan.waiting.sum(card => card.review_seconds)
    if day == 40 {
      expected = plan.forecast_with_breaks.backlog_seconds[77 - 41]
    }
  }

  (left, expected)
}

fn take_a_holiday() {
  (left, expected) = come_back([Break { first_day: 63, last_day: 74 }])
  (unprepared, _) = come_back([])
  Console.print("after a holiday: {left} s left, {expected} s forecast, {unprepared} s unprepared")
  check(3 * left < 2 * unprepared, "giving her break takes a third or more off her backlog")
  check((left - expected).abs() <= 1_200, "the forecast is right to within a ride")
}

fn plan_a_large_history() {
  deck = List.filled_by(100_000, id => Card { id, review_seconds: 3 })
  var student = Student { truth: standard_learner, rng: random.new(2) }
  for card in 0..50_000 {
    for turn in 0..20 { student.study(card, Day(9 * turn * turn + card % 300)) }
  }

  // The rides are long enough to clear the backlog, so that many paces are simulated.
  rides = Rides { today: [40_000, 40_000], timetable: [[40_000, 40_000]] }
  start = Clock.monotonic()
  plan = forecaster.plan(deck, student.log, 3_550, rides)
  Console.print(
    "{student.log.size} reviews: pace {plan.outlook.pace} in {Clock.monotonic() - start}"
  )
  check_rules(plan, rides.today)
  check(plan.model == standard_learner, "the fit finds her true model")

  // The cards' last reviews are spread over these days. Every entry is the same model, so the plan
  // takes the same work, but for finding each card's entry.
  models =
    List.filled_by(100, at => DatedModel { model: standard_learner, from_day: Day(3_250 + 3 * at) })
  again = Clock.monotonic()
  listed = forecaster.plan(deck, student.log, 3_550, rides, models: models)
  Console.print("with {models.size} models: in {Clock.monotonic() - again}")
  check(listed == Plan { ..plan, models }, "a list of one model changes nothing else")

  // Every day of the forecast is in the run-up to the last of these.
  var breaks = List.filled_by(100, at => Break { first_day: Day(30 * at), last_day: Day(31 * at) })
  breaks.push(Break { first_day: 3_700, last_day: 200_000 })
  last = Clock.monotonic()
  leaving = forecaster.plan(deck, student.log, 3_550, rides, breaks: breaks)
  Console.print("with {breaks.size} breaks: in {Clock.monotonic() - last}")
  check_rules(leaving, rides.today)
  check(leaving.outlook == plan.outlook, "breaks don't change the pace")
}

// The due cards leave 200 seconds of 22 hours, so all but a few picks would make one wait.
fn pick_a_whole_deck() {
  deck = List.filled_by(100_000, id => Card { id, learning_seconds: 20 + id % 21 })
  log = List.filled_by(7_900, card => Review { card, day: 0, recalled: true })
  rides = Rides { today: List.filled(22, Seconds(3_600)), timetable: [[40_000, 40_000]] }
  picks = List.filled_by(1_000_000, at => at % 125_000)
  start = Clock.monotonic()
  plan = forecaster.plan_with(standard_learner, deck, log, 10, rides, picks: picks)
  Console.print("with {picks.size} picks: in {Clock.monotonic() - start}")
  check_rules(plan, rides.today)

  learned = plan.sessions.flat_map(session => session.new_cards)
  check(not plan.sessions[0].new_cards.is_empty(), "she gets a pick on her first ride")
  check(learned.size <= plan.outlook.pace, "picks keep to the pace")
  check(
    (learned + plan.left_out_picks).sorted_by(card => card.id) == deck[log.size..],
    "each pick is in a session, or is listed as left out",
  )
}

fn main() {
  follow_a_standard_learner()
  follow_a_learner_between_models()
  take_a_holiday()
  plan_a_large_history()
  pick_a_whole_deck()
}
