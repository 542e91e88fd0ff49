// Rules that compare two plans.

import ./forecaster {
  Break, Card, CardId, DatedModel, Day, Model, Options, Plan, Review, Rides, plan, plan_with,
}

// An early review never takes a due card's place, and a break never changes the pace.
pub proof fn breaks_change_no_due_card(
  deck: [Card],
  reviews: [Review],
  today: Day,
  rides: Rides,
  options: Options,
  models: [DatedModel],
  breaks: [Break],
  picks: [CardId],
  fitted: Model,
) {
  claim if plan(deck, reviews, today, rides, options, models, breaks, picks) returns made
      and plan(deck, reviews, today, rides, options, models, [], picks) returns usual {
    have_same_due_cards_and_pace(made, usual)
  }

  claim if plan_with(
    fitted, deck, reviews, today, rides, options, models, breaks, picks,
  ) returns made
      and plan_with(fitted, deck, reviews, today, rides, options, models, [], picks) returns usual {
    have_same_due_cards_and_pace(made, usual)
  }
}

spec fn have_same_due_cards_and_pace(a: Plan, b: Plan) -> Bool {
  a.sessions.size == b.sessions.size
    and (every ride, session in a.sessions { session.reviews == b.sessions[ride].reviews })
    and a.waiting == b.waiting
    and a.outlook == b.outlook
}
