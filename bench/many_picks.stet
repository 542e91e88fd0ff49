// Times a plan with a million picks, and checks that none is lost.

import forecaster { Card, Review, Rides, Seconds }

import ./checks { check, check_rules }
import ./student { standard_learner }

// The due cards leave 200 seconds of 22 hours, so all but a few picks would make one wait.
fn main() {
  deck = List.filled_by(100_000, id => Card { id, learning_seconds: 20 + id % 21 })
  log = List.filled_by(7_900, card => Review { card, day: 0, recalled: true })
  rides = Rides { today: List.filled(22, Seconds(3_600)), timetable: [[40_000, 40_000]] }
  picks = List.filled_by(1_000_000, at => at % 125_000)
  start = Clock.monotonic()
  plan = forecaster.plan_with(standard_learner, deck, log, 10, rides, picks: picks)
  Console.print("with {picks.size} picks: in {Clock.monotonic() - start}")
  check_rules(plan, rides.today)

  learned = plan.sessions.flat_map(session => session.new_cards)
  check(not plan.sessions[0].new_cards.is_empty(), "she gets a pick on her first ride")
  check(learned.size <= plan.outlook.pace, "picks keep to the pace")
  check(
    (learned + plan.left_out_picks).sorted_by(card => card.id) == deck[log.size..],
    "each pick is in a session, or is listed as left out",
  )
}
