// Made-up reviews and learners, for tests. The formulas are written out again from README.md, in
// F64, and use nothing of the package's arithmetic.

import random

import ./history { CardId, Day, Review }
import ./model { Model }

pub fn right(card: CardId, day: Day) -> Review { Review { card, day, recalled: true } }
pub fn wrong(card: CardId, day: Day) -> Review { Review { card, day, recalled: false } }

pub fn exact_recall(stability: F64, gap: Int) -> F64 { 1.0 / (1.0 + F64(gap) / (9.0 * stability)) }

pub fn exact_first(model: Model, recalled: Bool) -> F64 {
  F64(if recalled { model.known_stability } else { model.unknown_stability })
}

pub fn exact_next(model: Model, stability: F64, gap: Int, recalled: Bool) -> F64 {
  next = if recalled {
    stability + stability * F64(model.growth) * (1.0 - exact_recall(stability, gap)) / 0.1
  } else {
    min(stability, F64(model.lapse_factor) * stability.sqrt())
  }

  next.clamp(0.125, 36_500.0)
}

// The log of someone whose memory follows the model, and who is sometimes early and often late.
// It's in order of card, and then of day.
pub fn made_up_log(model: Model, cards: Int, reviews_each: Int, seed: Int) -> List<Review> {
  var rng = random.new(seed), log = List<Review>()
  for card in 0..cards {
    var day = rng.below(100), recalled = rng.chance(0.5), stability = exact_first(model, recalled)
    log.push(Review { card, day: i32(day), recalled })
    for _ in 1..reviews_each {
      gap = 1 + (stability * 4.0 * rng.float()).to_int_clamped(0, 2_000)
      recalled = rng.chance(exact_recall(stability, gap))
      stability = exact_next(model, stability, gap, recalled)
      day += gap
      log.push(Review { card, day: i32(day), recalled })
    }
  }

  log
}
