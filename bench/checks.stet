// The checks that several of these programs make.

import forecaster { Plan, Seconds }

import ./student { cards_of }

pub data Broken { rule: Text }

Broken is Shown {
  fn text(self) -> Text { @rule }
}

pub fn check(holds: Bool, rule: Str) {
  if not holds { fail Broken { rule } }
}

pub fn check_rules(plan: Plan, rides: [Seconds]) {
  check(plan.sessions.size == rides.size, "each ride has a session")
  var ids = plan.waiting.map(card => card.id)
  for at, session in plan.sessions {
    seconds = (session.reviews + session.early_reviews).sum(card => card.review_seconds)
      + session.new_cards.sum(card => card.learning_seconds)
    check(seconds <= rides[at], "a session fits its ride")
    check(plan.waiting.is_empty() or session.new_cards.is_empty(), "due cards come first")
    ids.extend(cards_of(session).map(card => card.id))
  }

  check(Set.of(ids).size == ids.size, "no card is listed twice")
}
