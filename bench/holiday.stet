// Lives through two weeks off, with and without telling the package, and checks the forecast of
// what she comes back to.

import forecaster { Break, Card, Day }
import random

import ./checks { check, check_rules }
import ./student { Student, cards_of, commute, standard_learner }

// She's away on days 61 to 76. Returns the seconds left after her first day back, and what her plan
// of three weeks before she left had forecast for them.
fn come_back(breaks: [Break]) -> (Int, Int) {
  deck = List.filled_by(6_000, id => Card { id })
  var student = Student { truth: standard_learner, rng: random.new(3) }, left = 0, expected = 0
  for day in Day(0)..=77 {
    if 61 <= day <= 76 { continue }
    rides = commute(day, 1_200)
    plan = forecaster.plan_with(standard_learner, deck, student.log, day, rides, breaks: breaks)
    check_rules(plan, rides.today)
    for card in plan.sessions.flat_map(cards_of) { student.study(card.id, day) }
    left = plan.waiting.sum(card => card.review_seconds)
    if day == 40 {
      expected = plan.forecast_with_breaks.backlog_seconds[77 - 41]
    }
  }

  (left, expected)
}

fn main() {
  (left, expected) = come_back([Break { first_day: 63, last_day: 74 }])
  (unprepared, _) = come_back([])
  Console.print("after a holiday: {left} s left, {expected} s forecast, {unprepared} s unprepared")
  check(3 * left < 2 * unprepared, "giving her break takes a third or more off her backlog")
  check((left - expected).abs() <= 1_200, "the forecast is right to within a ride")
}
