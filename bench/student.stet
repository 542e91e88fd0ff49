// A made-up learner, whose true memory the package isn't told, and her commute. The formulas here
// are written from README.md, and must use none of the package's.

import forecaster { Card, CardId, Day, Model, Review, Rides, Seconds, Session }
import random

// This is one of the standard candidates, so a fit can find it exactly.
pub const standard_learner = Model {
  known_stability: 7.0,
  unknown_stability: 0.5,
  growth: 1.1,
  lapse_factor: 0.5,
}

pub data Memory { stability: F64, last_day: Int }

pub fn Memory.due_day(self) -> Int { @last_day + @stability.round().to_int_clamped(1, 36_500) }

pub data Student {
  truth: Model,
  rng: random.Rng,
  // The chance that she knows a card the first time that she sees it.
  first_recall: F64 = 0.4,
  memories: Map<CardId, Memory> = Map(),
  log: List<Review> = [],
}

pub fn Student.learn(edit self, card: CardId, day: Day) {
  recalled = @rng.chance(@first_recall)
  stability = F64(if recalled { @truth.known_stability } else { @truth.unknown_stability })
  @remember(Review { card, day, recalled }, stability)
}

pub fn Student.review(edit self, card: CardId, day: Day) {
  before = @memories.get(card) else panic("she has learned the card")
  recall = 1.0 / (1.0 + F64(day - before.last_day) / (9.0 * before.stability))
  recalled = @rng.chance(recall)
  stability = if recalled {
    before.stability * (1.0 + 10.0 * F64(@truth.growth) * (1.0 - recall))
  } else {
    min(before.stability, F64(@truth.lapse_factor) * before.stability.sqrt())
  }

  @remember(Review { card, day, recalled }, stability)
}

// Learns a card or reviews it, whichever it needs.
pub fn Student.study(edit self, card: CardId, day: Day) {
  if @memories.has(card) {
    // Without this draw, each seed would give another life than the one that its program checks.
    _ = @rng.chance(@first_recall)
    @review(card, day)
  } else {
    @learn(card, day)
  }
}

fn Student.remember(edit self, review: Review, stability: F64) {
  @memories[review.card] = Memory {
    stability: stability.clamp(0.125, 36_500.0),
    last_day: review.day,
  }

  @log.push(review)
}

// Two rides of this length each weekday. Day 0 is a Monday.
pub fn commute(today: Day, ride: Seconds) -> Rides {
  Rides {
    today: rides_on(today, ride),
    timetable: List.filled_by(7, ahead => rides_on(today + 1 + ahead, ride)),
  }
}

fn rides_on(day: Int, ride: Seconds) -> List<Seconds> {
  if day % 7 < 5 { [ride, ride] } else { [] }
}

pub fn cards_of(session: Session) -> List<Card> {
  session.reviews + session.early_reviews + session.new_cards
}
