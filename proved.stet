// Rules that compare two plans.

import ./forecaster {
  Break, Candidate, Card, CardId, DatedModel, Day, Model, Options, Plan, Review, Rides, fit,
  fit_among, plan, plan_with,
}
import ./memory/grouping { order_changes_no_history }

// The order of her reviews never changes her model or her plan. Nor does logging one twice.
pub proof fn order_changes_nothing(
  deck: [Card],
  reviews: [Review],
  reordered: [Review],
  today: Day,
  rides: Rides,
  options: Options,
  models: [DatedModel],
  breaks: [Break],
  picks: [CardId],
  fitted: Model,
  choices: [Candidate],
) {
  require every review in reviews { reordered.has(review) }
  require every review in reordered { reviews.has(review) }

  claim identical(fit(reviews), fit(reordered))
  claim identical(fit_among(reviews, choices), fit_among(reordered, choices))
  claim if plan(deck, reviews, today, rides, options, models, breaks, picks) returns made
      and plan(deck, reordered, today, rides, options, models, breaks, picks) returns other {
    identical(made, other)
  }

  claim if plan_with(
    fitted, deck, reviews, today, rides, options, models, breaks, picks,
  ) returns made
      and plan_with(
        fitted, deck, reordered, today, rides, options, models, breaks, picks,
      ) returns other {
    identical(made, other)
  }

  order_changes_no_history(reviews, reordered)
}

// An early review never takes a due card's place.
pub proof fn breaks_change_no_due_card(
  deck: [Card],
  reviews: [Review],
  today: Day,
  rides: Rides,
  options: Options,
  models: [DatedModel],
  breaks: [Break],
  picks: [CardId],
  fitted: Model,
) {
  claim if plan(deck, reviews, today, rides, options, models, breaks, picks) returns made
      and plan(deck, reviews, today, rides, options, models, [], picks) returns usual {
    have_same_due_cards(made, usual)
  }

  claim if plan_with(
    fitted, deck, reviews, today, rides, options, models, breaks, picks,
  ) returns made
      and plan_with(fitted, deck, reviews, today, rides, options, models, [], picks) returns usual {
    have_same_due_cards(made, usual)
  }
}

// Breaks change neither the pace, its forecasts nor the backlog limit.
pub proof fn breaks_change_no_pace(
  deck: [Card],
  reviews: [Review],
  today: Day,
  rides: Rides,
  options: Options,
  models: [DatedModel],
  breaks: [Break],
  picks: [CardId],
  fitted: Model,
) {
  claim if plan(deck, reviews, today, rides, options, models, breaks, picks) returns made
      and plan(deck, reviews, today, rides, options, models, [], picks) returns usual {
    made.outlook == usual.outlook
  }

  claim if plan_with(
    fitted, deck, reviews, today, rides, options, models, breaks, picks,
  ) returns made
      and plan_with(fitted, deck, reviews, today, rides, options, models, [], picks) returns usual {
    made.outlook == usual.outlook
  }
}

// Picks change neither the pace nor any forecast.
pub proof fn picks_change_no_pace_or_forecast(
  deck: [Card],
  reviews: [Review],
  today: Day,
  rides: Rides,
  options: Options,
  models: [DatedModel],
  breaks: [Break],
  picks: [CardId],
  fitted: Model,
) {
  claim if plan(deck, reviews, today, rides, options, models, breaks, picks) returns made
      and plan(deck, reviews, today, rides, options, models, breaks, []) returns usual {
    have_same_pace_and_forecasts(made, usual)
  }

  claim if plan_with(
    fitted, deck, reviews, today, rides, options, models, breaks, picks,
  ) returns made
      and plan_with(
        fitted,
        deck,
        reviews,
        today,
        rides,
        options,
        models,
        breaks,
        [],
      ) returns usual {
    have_same_pace_and_forecasts(made, usual)
  }
}

// If any cards wait, the same ones would have with no picks.
pub proof fn picks_make_no_due_card_wait(
  deck: [Card],
  reviews: [Review],
  today: Day,
  rides: Rides,
  options: Options,
  models: [DatedModel],
  breaks: [Break],
  picks: [CardId],
  fitted: Model,
) {
  claim if plan(deck, reviews, today, rides, options, models, breaks, picks) returns made
      and plan(deck, reviews, today, rides, options, models, breaks, []) returns usual {
    is_no_further_behind(made, usual)
  }

  claim if plan_with(
    fitted, deck, reviews, today, rides, options, models, breaks, picks,
  ) returns made
      and plan_with(
        fitted,
        deck,
        reviews,
        today,
        rides,
        options,
        models,
        breaks,
        [],
      ) returns usual {
    is_no_further_behind(made, usual)
  }
}

spec fn have_same_due_cards(a: Plan, b: Plan) -> Bool {
  a.sessions.size == b.sessions.size
    and (every ride, session in a.sessions { session.reviews == b.sessions[ride].reviews })
    and a.waiting == b.waiting
}

spec fn have_same_pace_and_forecasts(a: Plan, b: Plan) -> Bool {
  a.outlook == b.outlook and a.forecast_with_breaks == b.forecast_with_breaks
}

spec fn is_no_further_behind(made: Plan, usual: Plan) -> Bool {
  made.waiting.is_empty() or made.waiting == usual.waiting
}
