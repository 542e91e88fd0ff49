// Checks each fast part against its plain version, with real vector instructions and threads, on
// made-up learners who are larger than the tests' are. The argument is how many to try.

import random

import ../memory/candidates { standard_candidates }
import ../memory/grouping { history_of }
import ../memory/history { CardId, Day, Review, plain_history_of }
import ../memory/lanes
import ../memory/model { Model, chances, interval }
import ../memory/standard { best_standard }
import ../schedule/progress { Progress }
import ../schedule/session { Card, Seconds }
import ../schedule/simulation { Future, Rides, Simulation }
import ../schedule/start { Start }
import ../schedule/trials { Trials }

data Differs { seed: Int, part: Text }

// She may be exactly on time, or up to twice as late. The last day is 0.
fn any_log(edit rng: random.Rng, ids: [CardId]) -> List<Review> {
  learner = Model { growth: F32(0.3 + 3.0 * rng.float()), lapse_factor: F32(2.0 * rng.float()) }
  (days, is_punctual) = (1 + rng.below(700), rng.chance(0.5))
  var log = List<Review>()
  for card in ids {
    var day = -rng.below(days), recalled = rng.chance(0.4)
    var stability = learner.first_stability(recalled)
    while day <= 0 {
      log.push(Review { card, day: Day(day), recalled })
      if rng.chance(0.03) { log.push(Review { card, day: Day(day), recalled: true }) }
      gap = if is_punctual { interval(stability) } else { rng.between(1, 2 * interval(stability)) }
      recalled = rng.chance(F64(chances(stability, F32(gap)).recall))
      stability = learner.next_stability(stability, F32(gap), recalled)
      day += gap
    }
  }

  if rng.chance(0.2) { rng.shuffle(edit log) } else { log.sort_by_int(review => Int(review.day)) }
  log
}

fn check(seed: Int) {
  var rng = random.new(seed)
  spacing = [1, 3, 1_000_000][rng.below(3)]
  var ids = List.filled_by(1 + rng.below(1 << rng.between(4, 12)), at => spacing * at - 7)
  (shortest, spread) = (rng.below(8), 1 + rng.below(20))
  deck = ids.map(id => Card {
    id,
    review_seconds: shortest + rng.below(spread),
    learning_seconds: rng.below(60),
  })

  if rng.chance(0.5) { rng.shuffle(edit ids) }
  log = any_log(edit rng, ids[..rng.below(ids.size + 1)])
  past = history_of(log)
  if past != plain_history_of(log) { fail Differs { seed, part: "the history" } }

  // bench/fit.stet compares this exact replay with the plain one, which is too slow to use here.
  (fitted, all) = (best_standard(past), standard_candidates())
  if lanes.best_fit(past, all).map(at => all[at].model) != fitted {
    fail Differs { seed, part: "the model" }
  }

  longest = 100 << rng.below(6)
  timetable = List.filled_by(
    1 + rng.below(7),
    _ => List.filled_by(rng.below(4), _ => Seconds(rng.below(longest))),
  )
  rides = Rides { today: timetable[0], timetable }
  current = Progress(deck, past, fitted, Day(rng.below(1 << rng.below(7))))
  (days, count, slowest) = (1 + rng.below(130), 1 + rng.below(10), rng.below(40))
  first = Start.of(current, days) else fail Differs { seed, part: "the choice of simulation" }
  plain = Simulation(current, days)
  for at, total in Trials(first, rides, count, slowest + 13).totals(slowest, 14) {
    var expected = Future.zero(days)
    for trial in 0..count { expected.add(plain.run(rides, slowest + at, trial)) }
    if total != expected { fail Differs { seed, part: "a forecast" } }
  }
}

fn main() -> u8 {
  learners = Env.args().first()?.to_int() else {
    Log.line("usage: agree LEARNERS")
    return 2
  }

  for seed in 0..learners { check(seed) }
  Console.print("the fast and plain versions agree on {learners} learners")
  0
}
