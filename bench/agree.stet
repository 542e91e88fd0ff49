// Checks each fast part against its plain version, with real vector instructions and threads, on
// made-up learners who are larger than the tests' are. The argument is how many to try.

import random

import ../memory/candidates { standard_candidates }
import ../memory/estimate { estimates, max_error }
import ../memory/grouping { history_of }
import ../memory/history { CardId, Day, History, Review, plain_history_of }
import ../memory/lanes
import ../memory/model { Model, chances, interval }
import ../memory/standard { best_standard }
import ../schedule/progress { Progress }
import ../schedule/rides { Rides }
import ../schedule/session { Card, Seconds }
import ../schedule/simulation { Future, Simulation }
import ../schedule/start { Start }
import ../schedule/trials { Trials }

data Differs { seed: Int, part: Text }

// She may be exactly on time, or up to twice as late. The last day is 0.
fn any_log(edit rng: random.Rng, ids: [CardId]) -> List<Review> {
  learner = Model { growth: F32(0.3 + 3.0 * rng.float()), lapse_factor: F32(2.0 * rng.float()) }
  (days, is_punctual) = (1 + rng.below(700), rng.chance(0.5))
  var log = List<Review>()
  for card in ids {
    var day = -rng.below(days), recalled = rng.chance(0.4)
    var stability = learner.first_stability(recalled)
    while day <= 0 {
      log.push(Review { card, day: Day(day), recalled })
      if rng.chance(0.03) {
        log.push(Review { card, day: Day(day), recalled: rng.chance(0.5) })
      }

      gap = if is_punctual { interval(stability) } else { rng.between(1, 2 * interval(stability)) }
      recalled = rng.chance(F64(chances(stability, F32(gap)).recall))
      stability = learner.next_stability(stability, F32(gap), recalled)
      day += gap
    }
  }

  if rng.chance(0.2) { rng.shuffle(edit log) } else { log.sort_by_int(review => Int(review.day)) }
  log
}

// The shortlist rests on this holding for every model.
fn are_estimates_close(past: History) -> Bool {
  if past.trails.size > u32.max_value() { return false }
  (estimated, all, error) = (estimates(past), standard_candidates(), max_error(past))
  for at, exact in lanes.likelihoods(past, all) {
    log2 = F64(exact.fraction).log2() - F64(40 * exact.rescales) - F64(all[at].weight).log2()
    if not ((estimated.log2_likelihood(at) - log2).abs() <= error) { return false }
  }

  true
}

fn check(seed: Int) {
  var rng = random.new(seed)
  spacing = [1, 3, 1_000_000][rng.below(3)]
  var ids = List.filled_by(1 + rng.below(1 << rng.between(4, 12)), at => spacing * at - 7)
  (shortest, spread) = (rng.below(8), 1 + rng.below(20))
  deck = ids.map(id => Card {
    id,
    review_seconds: shortest + rng.below(spread),
    learning_seconds: rng.below(60),
  })

  if rng.chance(0.5) { rng.shuffle(edit ids) }
  log = any_log(edit rng, ids[..rng.below(ids.size + 1)])
  past = history_of(log)
  if past != plain_history_of(log) { fail Differs { seed, part: "the history" } }

  // The exact replay is proved to give the plain one's answers, and is far quicker.
  if not are_estimates_close(past) { fail Differs { seed, part: "an estimate" } }
  (fitted, all) = (best_standard(past), standard_candidates())
  if lanes.best_fit(past, all).map(at => all[at].model) != fitted {
    fail Differs { seed, part: "the model" }
  }

  longest = 100 << rng.below(6)
  timetable = List.filled_by(
    1 + rng.below(7),
    _ => List.filled_by(rng.below(4), _ => Seconds(rng.below(longest))),
  )
  rides = Rides { today: timetable[0], timetable }
  current = Progress(deck, past, fitted, Day(rng.below(1 << rng.below(7))))
  (days, count, slowest) = (1 + rng.below(130), 1 + rng.below(10), rng.below(40))
  first = Start.of(current, days) else fail Differs { seed, part: "the choice of simulation" }
  plain = Simulation(current, days)
  for at, total in Trials(first, rides, count, slowest + 13).totals(slowest, 14) {
    var expected = Future.zero(days)
    for trial in 0..count { expected.add(plain.run(rides, slowest + at, trial)) }
    if total != expected { fail Differs { seed, part: "a forecast" } }
  }
}

fn main() -> u8 {
  learners = Env.args().first()?.to_int() else {
    Log.line("usage: agree LEARNERS")
    return 2
  }

  for seed in 0..learners { check(seed) }
  Console.print("the fast and plain versions agree on {learners} learners")
  0
}
