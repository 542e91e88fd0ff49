// Fits a forgetting model to a learner's past reviews, and plans flashcard sessions that fit her
// train rides. Most apps only need `plan`.

pub module

// A panic would stop the caller's app, so each index and sum in the package has to be proved.
must only panic explicitly

part planning/proofs, planning/refusals, planning/rules, planning/steps

import ./memory/candidates
import ./memory/grouping { history_of }
import ./memory/history { plain_history_of }
import ./memory/lanes
import ./memory/model
import ./memory/plain
import ./memory/standard { best_standard, is_ranked_truly, plain_best_standard }
import ./memory/timeline
import ./schedule/absences
import ./schedule/forecast
import ./schedule/options
import ./schedule/pace
import ./schedule/rides
import ./schedule/session
import ./schedule/simulation

// What an app gives.
pub type Card = session.Card
pub type CardId = history.CardId
pub type Seconds = session.Seconds
pub type Review = history.Review
pub type Day = history.Day
pub type Rides = rides.Rides
pub type Timetable = rides.Timetable
pub type Break = absences.Break
pub type Options = options.Options
pub type Positive = options.Positive

// Her memory's model.
pub type Model = model.Model
pub type Stability = model.Stability
pub type Factor = model.Factor
pub type Gap = model.Gap
pub type DatedModel = timeline.DatedModel
pub type Candidate = candidates.Candidate
pub type Weight = candidates.Weight

// A plan's parts.
pub type Session = session.Session
pub type Outlook = pace.Outlook
pub type Forecast = forecast.Forecast

pub data Plan {
  // One for each of today's rides, in order.
  sessions: List<Session>,
  // Cards that are due and have no place today, longest overdue first.
  waiting: List<Card>,
  // Cards that she picked and that have no place today, in the order given.
  left_out_picks: List<Card>,
  // The pace for new cards, and the forecasts behind it. These go by the timetable alone.
  outlook: Outlook,
  // What to expect at that pace, with her breaks and the early reviews ahead of them.
  forecast_with_breaks: Forecast,
  // The breaks that she isn't back from when that forecast ends, as given. Its peak leaves out her
  // return from them.
  breaks_beyond_forecast: List<Break>,
  // Today's model.
  model: Model,
  // The models that have been in use, up to today's. Store this, and pass it to the next plan.
  models: List<DatedModel>,
}

// A model or a break is named by its position in its list, from 0.
pub type Problem =
  | duplicate_card(CardId)
  | review_after_today(CardId)
  | card_too_long(CardId)
  | misdated_model(Size)
  | backward_break(Size)

Problem is Shown {
  fn text(self) -> Text {
    match self {
      :duplicate_card(id) => "card {id} is in the deck twice"
      :review_after_today(id) => "card {id} has a review that's dated after today"
      :card_too_long(id) => "card {id} takes more seconds than the longest ride in the timetable"
      :misdated_model(at) => "models[{at}] is dated after today, or earlier than the one before it"
      :backward_break(at) => "breaks[{at}] ends before it starts"
    }
  }
}

// Fits a model to the reviews, picks a pace, and fills today's rides. New cards are taken in the
// deck's order. The reviews can be in any order: a card's reviews on one day count as one, which is
// a lapse if any of them is. `models` is the list that her last plan returned. `breaks` can be in
// any order, overlap, or be in the past.
// `picks` are unseen cards that she wants to learn first, as early today as they can go.
pub fn plan(
  deck: [Card],
  reviews: [Review],
  today: Day,
  rides: Rides,
  options: Options = Options {},
  models: [DatedModel] = [],
  breaks: [Break] = [],
  picks: [CardId] = [],
) -> Plan fails Problem {
  claim if succeeds { identical(result.model, fit(reviews)) }
  claim if succeeds {
    result.keeps_its_promises(deck, reviews, today, rides, options, models, breaks, picks)
  }

  claim if succeeds {
    result.is_worked_out_from(deck, reviews, today, rides, options, models, breaks, picks)
  }

  claim if succeeds { has_no_problem(deck, reviews, today, rides, models, breaks) }
  claim if fails problem { problem.is_in(deck, reviews, today, rides, models, breaks) }
  claim terminates
  claim never panics except [simulation.sum_too_large]

  make_plan(none, deck, reviews, today, rides, options, models, breaks, picks)
}

// Does the same with a model that you already have, such as yesterday's.
pub fn plan_with(
  fitted: Model,
  deck: [Card],
  reviews: [Review],
  today: Day,
  rides: Rides,
  options: Options = Options {},
  models: [DatedModel] = [],
  breaks: [Break] = [],
  picks: [CardId] = [],
) -> Plan fails Problem {
  claim if succeeds { identical(result.model, fitted) }
  claim if succeeds {
    result.keeps_its_promises(deck, reviews, today, rides, options, models, breaks, picks)
  }

  claim if succeeds {
    result.is_worked_out_from(deck, reviews, today, rides, options, models, breaks, picks)
  }

  claim if succeeds { has_no_problem(deck, reviews, today, rides, models, breaks) }
  claim if fails problem { problem.is_in(deck, reviews, today, rides, models, breaks) }
  claim terminates
  claim never panics except [simulation.sum_too_large]

  make_plan(fitted, deck, reviews, today, rides, options, models, breaks, picks)
}

// Returns the best of the 4,096 standard models.
pub fn fit(reviews: [Review]) -> Model {
  // It's the plain replay's model, if the estimates that shorten the search are close enough.
  claim if is_ranked_truly(history_of(reviews)) {
    identical(result, plain_best_standard(plain_history_of(reviews)))
  }

  claim terminates
  claim never panics

  best_standard(history_of(reviews))
}

// Returns the model whose weight times its likelihood is highest, and the first of them if there's
// a tie. It returns none only if there are no candidates.
pub fn fit_among(reviews: [Review], choices: [Candidate]) -> Model? {
  claim identical(
    result,
    plain.best_fit(plain_history_of(reviews), choices).map(at => choices[at].model),
  )
  claim terminates
  claim never panics

  choices[try lanes.best_fit(history_of(reviews), choices)].model
}

pub fn standard_candidates() -> List<Candidate> { candidates.standard_candidates() }
