// Times the three fits on a made-up log, and checks that they pick the same model. The argument
// is the number of cards, each of which has 20 reviews.

import random

import ../memory/candidates { standard_candidates }
import ../memory/grouping { history_of }
import ../memory/history { Review }
import ../memory/lanes
import ../memory/model { Model, chances, interval }
import ../memory/plain
import ../memory/standard { best_standard }

// The log of a learner whose memory follows the model. She's sometimes early and often late.
fn made_up_log(learner: Model, cards: Int, reviews_each: Int) -> List<Review> {
  var rng = random.new(1), log = List<Review>()
  for card in 0..cards {
    var day = 0, recalled = rng.chance(0.5), stability = learner.first_stability(recalled)
    log.push(Review { card, day: i32(day), recalled })
    for _ in 1..reviews_each {
      gap = rng.between(1, min(3 * interval(stability), 365))
      recalled = rng.chance(F64(chances(stability, F32(gap)).recall))
      stability = learner.next_stability(stability, F32(gap), recalled)
      day += gap
      log.push(Review { card, day: i32(day), recalled })
    }
  }

  log
}

fn main() -> u8 {
  cards = Env.args().first()?.to_int() else {
    Log.line("usage: fit CARDS")
    return 2
  }

  learner = Model { known_stability: 12.0, unknown_stability: 0.5, growth: 0.7, lapse_factor: 1.4 }
  log = made_up_log(learner, cards, 20)
  past = history_of(log)
  candidates = standard_candidates()

  start = Clock.monotonic()
  fast = lanes.best_fit(past, candidates)
  middle = Clock.monotonic()
  slow = plain.best_fit(past, candidates)
  end = Clock.monotonic()
  shortlisted = best_standard(past)
  last = Clock.monotonic()

  Console.print("{log.size} reviews, {candidates.size} models")
  Console.print("shortlist: {last - end}, lanes: {middle - start}, plain: {end - middle}")
  is_right = fast is some(best) and candidates[best].model == learner
  if is_right and fast == slow and shortlisted == learner { return 0 }
  Log.line("the fits didn't all find the learner's own model")
  1
}
