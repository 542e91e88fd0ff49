// Fits a forgetting model to a learner's past reviews, and plans flashcard sessions that fit her
// train rides. Most apps only need `plan`.

pub module

// A panic would stop the caller's app, so each index and sum in the package has to be proved.
must only panic explicitly

import ./memory/candidates
import ./memory/grouping { history_of }
import ./memory/history { plain_history_of }
import ./memory/lanes
import ./memory/model
import ./memory/plain
import ./memory/standard { best_standard, is_ranked_truly, plain_best_standard }
import ./memory/timeline { carries_on, first_misdated, is_misdated }
import ./schedule/absences { Absences }
import ./schedule/forecast as averaging { left_after }
import ./schedule/late_returns { breaks_beyond, is_back_on, is_beyond }
import ./schedule/options as settings
import ./schedule/pace { forecast_with_breaks, has_true_forecasts, is_true_with_breaks, outlook }
import ./schedule/picks { choice_of, from_deck, go_through, place_picks, starts_with, unpicked }
import ./schedule/progress {
  Progress, is_wanted_today, memory_in, memory_is_the_logs, picked_among,
}
import ./schedule/rides as riding
import ./schedule/session {
  are_all_early, are_among, are_early_if_room, fits_rides, has_no_room, have_placed, turned_away,
  new_count, takes_from, times_early, times_in, times_new, times_reviewed,
}
import ./schedule/simulation

pub type Gap = model.Gap

pub type Positive = settings.Positive

pub type Weight = candidates.Weight

pub type Factor = model.Factor

pub type Stability = model.Stability

pub type CardId = history.CardId
pub type Day = history.Day
pub type Review = history.Review
pub type Model = model.Model
pub type DatedModel = timeline.DatedModel
pub type Candidate = candidates.Candidate
pub type Seconds = session.Seconds
pub type Card = session.Card
pub type Session = session.Session
pub type Timetable = riding.Timetable
pub type Rides = riding.Rides
pub type Break = absences.Break
pub type Options = settings.Options
pub type Forecast = averaging.Forecast
pub type Outlook = pace.Outlook

pub data Plan {
  // One for each of today's rides, in order.
  sessions: List<Session>,
  // Cards that are due and have no place today, longest overdue first.
  waiting: List<Card>,
  // Cards that she picked and that have no place today, in the order given.
  left_out_picks: List<Card>,
  // The pace for new cards, and the forecasts behind it. These go by the timetable alone.
  outlook: Outlook,
  // What to expect at that pace, with her breaks and the early reviews ahead of them.
  forecast_with_breaks: Forecast,
  // The breaks that she isn't back from when that forecast ends, as given. Its peak leaves out her
  // return from them.
  breaks_beyond_forecast: List<Break>,
  // Today's model.
  model: Model,
  // The models that have been in use, up to today's. Store this, and pass it to the next plan.
  models: List<DatedModel>,
}

// A model or a break is named by its position in its list, from 0.
pub type Problem =
  | duplicate_card(CardId)
  | review_after_today(CardId)
  | card_too_long(CardId)
  | misdated_model(Size)
  | backward_break(Size)

Problem is Shown {
  fn text(self) -> Text {
    match self {
      :duplicate_card(id) => "card {id} is in the deck twice"
      :review_after_today(id) => "card {id} has a review that's dated after today"
      :card_too_long(id) => "card {id} takes more seconds than the longest ride in the timetable"
      :misdated_model(at) => "models[{at}] is dated after today, or earlier than the one before it"
      :backward_break(at) => "breaks[{at}] ends before it starts"
    }
  }
}

// Fits a model to the reviews, picks a pace, and fills today's rides. New cards are taken in the
// deck's order. The reviews can be in any order: a card's reviews on one day count as one, which is
// a lapse if any of them is. `models` is the list that her last plan returned. `breaks` can be in
// any order, overlap, or be in the past.
// `picks` are unseen cards that she wants to learn first, as early today as they can go.
pub fn plan(
  deck: [Card],
  reviews: [Review],
  today: Day,
  rides: Rides,
  options: Options = Options {},
  models: [DatedModel] = [],
  breaks: [Break] = [],
  picks: [CardId] = [],
) -> Plan fails Problem {
  claim if succeeds {
    result.keeps_the_rules(deck, rides) and result.outlook.keeps_to(options, rides)
  }

  claim if succeeds { result.follows_the_log(deck, reviews, today, rides, options) }
  claim if succeeds {
    result.fills_the_spare_time(deck, reviews, today, Absences(breaks, today, rides), picks)
  }

  claim if succeeds { result.loses_no_pick(deck, reviews, picks) }
  claim if succeeds { result.keeps_to_the_pace(started_on(today, reviews)) }

  claim if succeeds {
    result.has_its_forecasts(
      Progress(deck, history_of(reviews), result.model, today, models),
      rides,
      options,
      Absences(breaks, today, rides),
    )
  }

  claim if succeeds { identical(result.model, fit(reviews)) }
  claim if succeeds { carries_on(result.models, models, result.model, today) }
  claim if succeeds { result.keeps_the_due_days(deck, reviews, today, models) }
  claim if succeeds { Absences(breaks, today, rides).are_of(breaks, today, rides) }
  claim if succeeds { result.warns_of_late_returns(breaks, today, rides, options) }
  claim if succeeds { result.is_never_too_early(reviews, today) }
  claim if succeeds {
    result.ignores_breaks(
      Progress(deck, history_of(reviews), result.model, today, models),
      rides,
      options,
      picks,
    )
  }

  // It refuses an input exactly if it has one of the problems, and names a card, model or break
  // that has it.
  claim if fails problem { problem.is_in(deck, reviews, today, rides, models, breaks) }
  claim if succeeds {
    every problem: Problem {
      not problem.is_in(deck, reviews, today, rides, models, breaks)
    }
  }

  claim terminates
  claim never panics except [simulation.sum_too_large]

  current = progress_of(none, deck, reviews, today, models)
  made = plan_from(current, deck, rides, options, breaks, picks)
  proof log_decides(
    made,
    current,
    deck,
    reviews,
    rides,
    options,
    Absences(breaks, today, rides),
    picks,
  )
  made
}

// Does the same with a model that you already have, such as yesterday's.
pub fn plan_with(
  fitted: Model,
  deck: [Card],
  reviews: [Review],
  today: Day,
  rides: Rides,
  options: Options = Options {},
  models: [DatedModel] = [],
  breaks: [Break] = [],
  picks: [CardId] = [],
) -> Plan fails Problem {
  claim if succeeds {
    result.keeps_the_rules(deck, rides) and result.outlook.keeps_to(options, rides)
  }

  claim if succeeds { result.follows_the_log(deck, reviews, today, rides, options) }
  claim if succeeds {
    result.fills_the_spare_time(deck, reviews, today, Absences(breaks, today, rides), picks)
  }

  claim if succeeds { result.loses_no_pick(deck, reviews, picks) }
  claim if succeeds { result.keeps_to_the_pace(started_on(today, reviews)) }

  claim if succeeds {
    result.has_its_forecasts(
      Progress(deck, history_of(reviews), result.model, today, models),
      rides,
      options,
      Absences(breaks, today, rides),
    )
  }

  claim if succeeds { identical(result.model, fitted) }
  claim if succeeds { carries_on(result.models, models, result.model, today) }
  claim if succeeds { result.keeps_the_due_days(deck, reviews, today, models) }
  claim if succeeds { Absences(breaks, today, rides).are_of(breaks, today, rides) }
  claim if succeeds { result.warns_of_late_returns(breaks, today, rides, options) }
  claim if succeeds { result.is_never_too_early(reviews, today) }
  claim if succeeds {
    result.ignores_breaks(
      Progress(deck, history_of(reviews), result.model, today, models),
      rides,
      options,
      picks,
    )
  }

  claim if fails problem { problem.is_in(deck, reviews, today, rides, models, breaks) }
  claim if succeeds {
    every problem: Problem {
      not problem.is_in(deck, reviews, today, rides, models, breaks)
    }
  }

  claim terminates
  claim never panics except [simulation.sum_too_large]

  current = progress_of(fitted, deck, reviews, today, models)
  made = plan_from(current, deck, rides, options, breaks, picks)
  proof log_decides(
    made,
    current,
    deck,
    reviews,
    rides,
    options,
    Absences(breaks, today, rides),
    picks,
  )
  made
}

// Fits a model if none is given. The history is freed here, before the simulation needs memory.
fn progress_of(
  fitted: Model?,
  deck: [Card],
  reviews: [Review],
  today: Day,
  models: [DatedModel],
) -> Progress fails Problem {
  claim if succeeds { result.cards() == deck and has_no_repeats(result, deck) }
  claim if succeeds {
    identical(result, Progress(deck, history_of(reviews), result.model, today, models))
  }

  claim if succeeds { reads_the_log(result, deck, reviews, today) }
  claim if succeeds {
    every away: Absences {
      result.wanted_cards(away) == wanted_in(deck, reviews, result.models, today, away)
    }
  }

  claim if succeeds { result.started_today == started_on(today, reviews) }
  claim if succeeds {
    every review in reviews { review.day <= today }
  }

  claim if succeeds {
    every id: CardId { times_in(deck, id) <= 1 }
  }

  claim if succeeds {
    every standing in result.standings {
      (standing.memory is none) == not is_seen(standing.card.id, reviews)
    }
  }

  claim if fails problem {
    problem is not :card_too_long(_)
      and every rides: Rides { problem.is_in(deck, reviews, today, rides, models, []) }
  }

  claim if succeeds { identical(result.model, fitted else fit(reviews)) }
  claim if succeeds { carries_on(result.models, models, result.model, today) }
  claim if succeeds {
    every at in 0..models.size { not is_misdated(at, models, today) }
  }

  if first_duplicate(deck) is some(id) { fail :duplicate_card(id) }

  // A wrong clock could otherwise hide a card for years.
  past = history_of(reviews)
  if past.trails.any(trail => trail.last_day > today) {
    review = reviews.first_where(review => review.day > today) else panic("its trail has one")
    fail :review_after_today(review.card)
  }

  prove every review in reviews {
    history.track_of(reviews, review.card) is some(track) and review.day <= track.last_day <= today
  }

  if first_misdated(models, today) is some(at) { fail :misdated_model(at) }

  current = Progress(deck, past, fitted else best_standard(past), today, models)
  proof memory_is_the_logs(past, reviews, current.models)
  proof standings_decide(current, deck, reviews)
  current
}

fn plan_from(
  current: Progress,
  deck: [Card],
  rides: Rides,
  options: Options,
  breaks: [Break],
  picks: [CardId],
) -> Plan fails Problem {
  proved require current.cards() == deck and every id: CardId { times_in(deck, id) <= 1 }
  claim if succeeds {
    result.keeps_the_rules(deck, rides) and result.outlook.keeps_to(options, rides)
  }

  claim if succeeds { result.has_the_due_cards(current) }
  claim if succeeds {
    result.has_the_picks(current, picks) and are_among(result.left_out_picks, deck)
  }

  claim if succeeds { result.keeps_to_the_pace(current.started_today) }
  claim if succeeds { result.ignores_breaks(current, rides, options, picks) }
  claim if succeeds {
    result.warns_of_late_returns(breaks, current.today, rides, options)
  }

  claim if succeeds {
    absent = Absences(breaks, current.today, rides)
    wanted = current.wanted_cards(absent)
    result.has_the_early_cards(wanted)
      and result.has_the_next_new_cards(
        current.unseen_cards(),
        current.started_today,
        wanted,
        picks,
      )
      and result.outlook.is_the_fastest(
        options,
        rides,
        current.unseen_cards().size + current.started_today,
      )
      and result.has_its_forecasts(current, rides, options, absent)
      and identical(result.model, current.model)
      and identical(result.models, current.models)
  }

  claim fails
    == ((any at in 0..breaks.size { is_backward(at, breaks) })
      or any standing in current.standings {
        is_too_long(standing.card, standing.memory is none, rides.timetable)
      })

  claim if fails problem {
    (problem is :backward_break(at) and is_backward(at, breaks))
      or any standing in current.standings {
        problem == :card_too_long(standing.card.id)
          and is_too_long(standing.card, standing.memory is none, rides.timetable)
      }
  }

  // A card that never gets a place would hold back the new cards for good.
  if first_too_long(current, rides.timetable) is some(id) { fail :card_too_long(id) }
  if breaks.find_where(given => given.last_day < given.first_day) is some(at) {
    fail :backward_break(at)
  }

  ahead = outlook(current, rides, options)
  away = Absences(breaks, current.today, rides)
  (due, quota) = (current.due(), current.quota_today(ahead.pace))
  (picked, early) = (current.picked(picks), current.wanted_early(away))
  picking = place_picks(rides.today, picked, quota, due)
  offered = current.offered(quota - picking.count, picks)
  agenda = picking.fill_rest(due, early, offered, proof_only(picks))
  prove every session in picking.sessions { are_among(session.new_cards, deck) }
  prove every session in agenda.sessions { are_among(session.new_cards, deck) }
  prove every session in agenda.sessions {
    are_among(session.reviews, deck) and are_among(session.early_reviews, deck)
  }

  prove every session in agenda.sessions {
    are_among(session.early_reviews, current.wanted_cards(away))
  }

  prove every id: CardId { 0 <= times_new(picking.sessions, id) }
  Plan {
    sessions: agenda.sessions,
    waiting: agenda.waiting,
    left_out_picks: picking.left_out,
    forecast_with_breaks: forecast_with_breaks(ahead, current, rides, options, away),
    breaks_beyond_forecast: breaks_beyond(options.days, breaks, current.today, rides, away),
    outlook: ahead,
    model: current.model,
    models: current.models,
  }
}

// Returns the best of the 4,096 standard models.
pub fn fit(reviews: [Review]) -> Model {
  // It's the plain replay's model, if the estimates that shorten the search are close enough.
  claim if is_ranked_truly(history_of(reviews)) {
    identical(result, plain_best_standard(plain_history_of(reviews)))
  }

  claim terminates
  claim never panics

  best_standard(history_of(reviews))
}

// Returns the model whose weight times its likelihood is highest, and the first of them if there's
// a tie. It returns none only if there are no candidates.
pub fn fit_among(reviews: [Review], choices: [Candidate]) -> Model? {
  claim identical(
    result,
    plain.best_fit(plain_history_of(reviews), choices).map(at => choices[at].model),
  )
  claim terminates
  claim never panics

  choices[try lanes.best_fit(history_of(reviews), choices)].model
}

pub fn standard_candidates() -> List<Candidate> { candidates.standard_candidates() }

fn first_duplicate(deck: [Card]) -> CardId? {
  claim if result is some(id) {
    times_in(deck, id) > 1
  } else {
    every id: CardId { times_in(deck, id) <= 1 }
  }

  if has_rising_ids(deck) { return none }
  var ids = Set<CardId>()
  for at, card in deck {
    invariant every id: CardId {
      times_in(deck[..at], id) == if ids.has(id) { 1 } else { 0 }
    }

    if ids.has(card.id) { return card.id }
    ids.add(card.id)
  }

  none
}

fn has_rising_ids(deck: [Card]) -> Bool {
  claim if result {
    every id: CardId { times_in(deck, id) <= 1 }
  }

  if deck.is_empty() { return true }
  for at in 1..deck.size {
    invariant every id: CardId {
      times_in(deck[..at], id) <= if id <= deck[at - 1].id { 1 } else { 0 }
    }

    if deck[at].id <= deck[at - 1].id { return false }
  }

  true
}

// A timetable with no riding says nothing about what could fit.
fn first_too_long(current: Progress, timetable: Timetable) -> CardId? {
  claim if result is some(id) {
    any standing in current.standings {
      standing.card.id == id and is_too_long(standing.card, standing.memory is none, timetable)
    }
  } else {
    every standing in current.standings {
      not is_too_long(standing.card, standing.memory is none, timetable)
    }
  }

  longest = try timetable.flat_map(day => day.filter(ride => ride > 0)).max()
  current.standings.first_where(
    standing => standing.card.review_seconds > longest
      or (standing.memory is none and standing.card.learning_seconds > longest)
  )?.card.id
}

// The terms that the claims use.

spec fn Plan.keeps_the_rules(self, deck: [Card], rides: Rides) -> Bool {
  fits_rides(@sessions, rides.today)
    and takes_from(@sessions, deck, deck, deck)
    and are_among(@waiting, deck)
    and (every id: CardId { @times_listed(id) <= min(1, times_in(deck, id)) })
    and (@waiting.is_empty() or new_count(@sessions) == 0)
    and (every card in @waiting { has_no_room(@sessions, card.review_seconds) })
    and new_count(@sessions) <= @outlook.pace
}

// Which cards are due, wanted early or new is worked out in these two from the log itself.
spec fn Plan.follows_the_log(
  self,
  deck: [Card],
  reviews: [Review],
  today: Day,
  rides: Rides,
  options: Options,
) -> Bool {
  unseen = deck.filter(card => not is_seen(card.id, reviews))
  started = started_on(today, reviews)
  (every card in deck {
    @times_due(card.id) == Int(is_due(card.id, reviews, @models, today))
  })
    and (every card in deck {
      if is_seen_on(today, card.id, reviews) { @times_listed(card.id) == 0 }
    })
    and @outlook.is_the_fastest(options, rides, unseen.size + started)
}

spec fn Plan.fills_the_spare_time(
  self,
  deck: [Card],
  reviews: [Review],
  today: Day,
  away: Absences,
  picks: [CardId],
) -> Bool {
  wanted = wanted_in(deck, reviews, @models, today, away)
  unseen = deck.filter(card => not is_seen(card.id, reviews))
  @has_the_early_cards(wanted)
    and @has_the_next_new_cards(unseen, started_on(today, reviews), wanted, picks)
}

// A card that she picks is in a session or is listed as left out, unless she has seen it. No other
// card is listed as left out.
spec fn Plan.loses_no_pick(self, deck: [Card], reviews: [Review], picks: [CardId]) -> Bool {
  are_among(@left_out_picks, deck) and every card in deck {
    if picks.has(card.id) and not is_seen(card.id, reviews) {
      times_new(@sessions, card.id) + times_in(@left_out_picks, card.id) == 1
    } else {
      times_in(@left_out_picks, card.id) == 0
    }
  }
}

spec fn Plan.keeps_to_the_pace(self, started_today: Int) -> Bool {
  new_count(@sessions) == 0 or started_today + new_count(@sessions) <= @outlook.pace
}

spec fn Plan.has_its_forecasts(
  self,
  current: Progress,
  rides: Rides,
  options: Options,
  away: Absences,
) -> Bool {
  has_true_forecasts(@outlook, current, rides, options)
    and is_true_with_breaks(@forecast_with_breaks, @outlook, current, rides, options, away)
}

// It lists just the breaks that are beyond the forecast. So for any other that ends after today,
// the peak allows for a day when she's back.
spec fn Plan.warns_of_late_returns(
  self,
  breaks: [Break],
  today: Day,
  rides: Rides,
  options: Options,
) -> Bool {
  forecast = @forecast_with_breaks
  @breaks_beyond_forecast
      == breaks.filter(given => is_beyond(options.days, given, breaks, today, rides))
    and every given in breaks {
      if given.last_day > today and not @breaks_beyond_forecast.has(given) {
        any day in 1..=forecast.backlog_seconds.size {
          is_back_on(day, given, breaks, today, rides)
            and left_after(day, forecast.backlog_seconds) <= forecast.peak_backlog_seconds
        }
      }
    }
}

// The picks' places, each ride's due cards, the waiting ones and the pace follow from inputs that
// have no breaks.
spec fn Plan.ignores_breaks(
  self,
  current: Progress,
  rides: Rides,
  options: Options,
  picks: [CardId],
) -> Bool {
  due = current.due()
  picked = picked_among(current.unseen_cards(), picks)
  choice = choice_of(rides.today, picked, max(0, @outlook.pace - current.started_today), due)
  @sessions.size == choice.by_ride.size
    and (every ride, session in @sessions { starts_with(session, choice.by_ride[ride], picks) })
    and @left_out_picks == choice.left_out
    and have_placed(@sessions, choice.rooms, due, due.size)
    and @waiting == turned_away(choice.rooms, due, due.size)
    and (@waiting.is_empty() or choice.rooms == rides.today)
    and @outlook == outlook(current, rides, options)
}

// At least half of each early card's interval has passed since her last review of it.
spec fn Plan.is_never_too_early(self, reviews: [Review], today: Day) -> Bool {
  every session in @sessions {
    every card in session.early_reviews {
      memory_in(reviews, card.id, @models) is some(memory)
        and 2 * (today - memory.last_day) >= model.interval(memory.stability)
    }
  }
}

// Whatever today's model is, a card that she hasn't seen today stays where the app's list had it,
// both in this plan and under the list that it returns.
spec fn Plan.keeps_the_due_days(
  self,
  deck: [Card],
  reviews: [Review],
  today: Day,
  earlier: [DatedModel],
) -> Bool {
  earlier.is_empty() or every card in deck {
    if not is_seen_on(today, card.id, reviews) {
      @times_due(card.id) == Int(is_due(card.id, reviews, earlier, today))
        and identical(memory_in(reviews, card.id, @models), memory_in(reviews, card.id, earlier))
    }
  }
}

spec fn Problem.is_in(
  self,
  deck: [Card],
  reviews: [Review],
  today: Day,
  rides: Rides,
  models: [DatedModel],
  breaks: [Break],
) -> Bool {
  match self {
    :duplicate_card(id) => times_in(deck, id) > 1
    :review_after_today(id) => any review in reviews { review.card == id and review.day > today }
    :card_too_long(id) => any card in deck {
      card.id == id and is_too_long(card, not is_seen(id, reviews), rides.timetable)
    }
    :misdated_model(at) => is_misdated(at, models, today)
    :backward_break(at) => is_backward(at, breaks)
  }
}

spec fn is_backward(at: Int, breaks: [Break]) -> Bool {
  breaks.get(at) is some(given) and given.first_day > given.last_day
}

spec fn is_too_long(card: Card, is_new: Bool, timetable: Timetable) -> Bool {
  has_ride_of(1, timetable)
    and not has_ride_of(
      if is_new { max(card.review_seconds, card.learning_seconds) } else { card.review_seconds },
      timetable,
    )
}

spec fn has_ride_of(seconds: Int, timetable: Timetable) -> Bool {
  any day in timetable {
    any ride in day { ride >= seconds }
  }
}

spec fn is_seen(id: CardId, reviews: [Review]) -> Bool {
  any review in reviews { review.card == id }
}

spec fn is_seen_on(day: Day, id: CardId, reviews: [Review]) -> Bool {
  any review in reviews { review.card == id and review.day == day }
}

spec fn is_due(id: CardId, reviews: [Review], models: [DatedModel], today: Day) -> Bool {
  memory_in(reviews, id, models) is some(memory)
    and memory.last_day + model.interval(memory.stability) <= today
}

spec fn wanted_in(
  deck: [Card],
  reviews: [Review],
  models: [DatedModel],
  today: Day,
  away: Absences,
) -> [Card] {
  claim every id: CardId {
    if is_seen_on(today, id, reviews) { times_in(result, id) == 0 }
  }

  deck.filter(card => is_wanted_today(memory_in(reviews, card.id, models), today, away))
}

// The number of cards whose reviews are all on this day. The history has one trail for each card.
spec fn started_on(day: Day, reviews: [Review]) -> Int {
  history_of(reviews).trails
    .count(trail => every review in reviews { review.card != trail.card or review.day == day })
}

spec fn Plan.times_due(self, id: CardId) -> Int {
  times_reviewed(@sessions, id) + times_in(@waiting, id)
}

spec fn Plan.times_listed(self, id: CardId) -> Int {
  times_reviewed(@sessions, id)
    + times_early(@sessions, id)
    + times_new(@sessions, id)
    + times_in(@waiting, id)
}

// The cards that are reviewed or waiting are just the due ones, and the new cards are unseen ones.
spec fn Plan.has_the_due_cards(self, current: Progress) -> Bool {
  every id: CardId {
    times_reviewed(@sessions, id) + times_in(@waiting, id) == current.times_due(id)
      and times_new(@sessions, id) <= current.times_unseen(id)
  }
}

spec fn Plan.has_the_picks(self, current: Progress, picks: [CardId]) -> Bool {
  every id: CardId {
    if picks.has(id) {
      times_new(@sessions, id) + times_in(@left_out_picks, id) == current.times_unseen(id)
    } else {
      times_in(@left_out_picks, id) == 0
    }
  }
}

// Only wanted cards are early, and none is if a due card waits. Otherwise one is only left out if
// no ride has time left for it.
spec fn Plan.has_the_early_cards(self, wanted: [Card]) -> Bool {
  (every session in @sessions { are_among(session.early_reviews, wanted) })
    and (every id: CardId {
      times_early(@sessions, id) <= if @waiting.is_empty() { times_in(wanted, id) } else { 0 }
    })
    and if @waiting.is_empty() { are_early_if_room(@sessions, wanted) }
}

// She only gets the deck's new cards once the due and the wanted cards all have a place, and then
// until the pace or the rides are used up. They skip her picks.
spec fn Plan.has_the_next_new_cards(
  self,
  unseen: [Card],
  started_today: Int,
  wanted: [Card],
  picks: [CardId],
) -> Bool {
  (met, others) = (from_deck(@sessions, picks), unpicked(unseen, picks))
  picks_in = new_count(@sessions) - met.size
  allowed = others[..(@outlook.pace - started_today - picks_in).clamp(0, others.size)]
  if @waiting.is_empty() and are_all_early(@sessions, wanted) {
    go_through(@sessions, allowed, picks)
  } else {
    met.is_empty()
  }
}

spec fn has_no_repeats(current: Progress, deck: [Card]) -> Bool {
  every id: CardId {
    current.times_due(id) + current.times_unseen(id) <= min(1, times_in(deck, id))
  }
}

spec fn reads_the_log(current: Progress, deck: [Card], reviews: [Review], today: Day) -> Bool {
  current.unseen_cards() == deck.filter(card => not is_seen(card.id, reviews))
    and (every card in deck {
      current.times_due(card.id) == Int(is_due(card.id, reviews, current.models, today))
    })
    and (every card in deck {
      if is_seen_on(today, card.id, reviews) {
        current.times_due(card.id) + current.times_unseen(card.id) == 0
      }
    })
    and every card in deck {
      current.times_unseen(card.id) == Int(not is_seen(card.id, reviews))
    }
}

proof fn standings_decide(current: Progress, deck: [Card], reviews: [Review]) {
  require current.cards() == deck, has_no_repeats(current, deck), current.follows(reviews)
  claim reads_the_log(current, deck, reviews, current.today)
  claim every away: Absences {
    current.wanted_cards(away) == wanted_in(deck, reviews, current.models, current.today, away)
  }

  claim every standing in current.standings {
    (standing.memory is none) == not is_seen(standing.card.id, reviews)
  }

  prove every standing in current.standings {
    if is_seen_on(current.today, standing.card.id, reviews) {
      standing.memory is some(memory) and memory.last_day >= current.today
    }
  }

  prove every at, card in deck {
    current.standings[at].card == card
      and current.times_due(card.id) == Int(is_due(card.id, reviews, current.models, current.today))
  }
}

// What a plan does by her standings, it does by the log that they came from.
proof fn log_decides(
  made: Plan,
  current: Progress,
  deck: [Card],
  reviews: [Review],
  rides: Rides,
  options: Options,
  away: Absences,
  picks: [CardId],
) {
  spec today = current.today
  spec wanted = current.wanted_cards(away)
  spec unseen = current.unseen_cards()

  // A lemma's lists have no limit, and an app's release needs one for `history_of`.
  require reviews.size <= Size.max_items()
  require reads_the_log(current, deck, reviews, today), identical(made.models, current.models)
  require wanted == wanted_in(deck, reviews, current.models, today, away)
  require current.started_today == started_on(today, reviews)
  require made.has_the_due_cards(current), made.has_the_early_cards(wanted)
  require made.has_the_picks(current, picks), are_among(made.left_out_picks, deck)
  require made.has_the_next_new_cards(unseen, current.started_today, wanted, picks)
  require made.outlook.is_the_fastest(options, rides, unseen.size + current.started_today)

  claim made.follows_the_log(deck, reviews, today, rides, options)
  claim made.fills_the_spare_time(deck, reviews, today, away, picks)
  claim made.loses_no_pick(deck, reviews, picks)
  claim made.is_never_too_early(reviews, today)
}
