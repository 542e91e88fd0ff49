// The rules that every plan is proved to keep. Those that compare two plans are in proved.stet.

part of forecaster

import ../memory/timeline { carries_on }
import ../schedule/forecast { left_after }
import ../schedule/late_returns { is_back_on, is_beyond }
import ../schedule/pace { has_true_forecasts, is_true_with_breaks }
import ../schedule/picks { Choice, choice_of, from_deck, go_through, starts_with, unpicked }
import ../schedule/progress { is_wanted_today, memory_in, picked_among }
import ../schedule/session {
  are_all_early, are_among, are_early_if_room, fits_rides, has_no_room, have_placed, new_count,
  takes_from, times_early, times_in, times_new, times_reviewed, turned_away,
}

// The rules that a plan can be checked against, given only the app's input.
spec fn Plan.keeps_its_promises(
  self,
  deck: [Card],
  reviews: [Review],
  today: Day,
  rides: Rides,
  options: Options,
  models: [DatedModel],
  breaks: [Break],
  picks: [CardId],
) -> Bool {
  away = Absences(breaks, today, rides)
  wanted = wanted_in(deck, reviews, @models, today, away)
  (unseen, started) = (unseen_in(deck, reviews), started_on(today, reviews))
  @fits_the_rides(rides)
    and @lists_only_cards_of(deck)
    and @lists_no_card_twice(deck)
    and @lists_no_card_seen_today(deck, reviews, today)
    and @lists_just_the_due_cards(deck, reviews, today)
    and @lets_no_card_wait_if_there_is_room()
    and @starts_no_card_while_one_waits()
    and @starts_no_more_than_the_pace(started)
    and @starts_the_next_new_cards(unseen, started, wanted, picks)
    and @loses_no_pick(deck, reviews, picks)
    and away.are_of(breaks, today, rides)
    and @reviews_the_wanted_cards_early(wanted)
    and @is_never_too_early(reviews, today)
    and @warns_of_late_returns(breaks, today, rides, options)
    and @outlook.keeps_to_the_limits(options, rides)
    and @outlook.is_the_fastest(options, rides, unseen.size + started)
    and carries_on(@models, models, @model, today)
    and @keeps_the_due_days(deck, reviews, today, models)
}

// The rules that say exactly what a part of the plan is. They call the code that works out her
// progress, so their proof assumes that this code returns. They're kept apart so that the proof of
// the promises doesn't have to.
spec fn Plan.is_worked_out_from(
  self,
  deck: [Card],
  reviews: [Review],
  today: Day,
  rides: Rides,
  options: Options,
  models: [DatedModel],
  breaks: [Break],
  picks: [CardId],
) -> Bool {
  current = Progress(deck, history_of(reviews), @model, today, models)
  @places_the_picks(current, rides, picks)
    and @places_the_due_cards(current, rides, picks)
    and @gives_picks_no_time_while_a_card_waits(current, rides, picks)
    and @paces_without_breaks_or_picks(current, rides, options)
    and @has_its_forecasts(current, rides, options, Absences(breaks, today, rides))
}

// Today's list.

spec fn Plan.fits_the_rides(self, rides: Rides) -> Bool { fits_rides(@sessions, rides.today) }

spec fn Plan.lists_only_cards_of(self, deck: [Card]) -> Bool {
  takes_from(@sessions, deck, deck, deck) and are_among(@waiting, deck)
}

spec fn Plan.lists_no_card_twice(self, deck: [Card]) -> Bool {
  every id: CardId { @times_listed(id) <= min(1, times_in(deck, id)) }
}

spec fn Plan.lists_no_card_seen_today(self, deck: [Card], reviews: [Review], today: Day) -> Bool {
  every card in deck {
    if is_seen_on(today, card.id, reviews) { @times_listed(card.id) == 0 }
  }
}

// Each card that's due is in a session's reviews or is waiting, and no other card is.
spec fn Plan.lists_just_the_due_cards(self, deck: [Card], reviews: [Review], today: Day) -> Bool {
  every card in deck {
    @times_due(card.id) == Int(is_due(card.id, reviews, @models, today))
  }
}

spec fn Plan.lets_no_card_wait_if_there_is_room(self) -> Bool {
  every card in @waiting { has_no_room(@sessions, card.review_seconds) }
}

// They go in the time that the picks leave, each in the first ride with room.
spec fn Plan.places_the_due_cards(self, current: Progress, rides: Rides, picks: [CardId]) -> Bool {
  (due, rooms) = (current.due(), @choice_for(current, rides, picks).rooms)
  have_placed(@sessions, rooms, due, due.size) and @waiting == turned_away(rooms, due, due.size)
}

// New cards.

spec fn Plan.starts_no_card_while_one_waits(self) -> Bool {
  @waiting.is_empty() or new_count(@sessions) == 0
}

spec fn Plan.starts_no_more_than_the_pace(self, started_today: Int) -> Bool {
  new_count(@sessions) == 0 or started_today + new_count(@sessions) <= @outlook.pace
}

// She only gets the deck's new cards once the due and the wanted cards all have a place, and then
// until the pace or the rides are used up. They skip her picks.
spec fn Plan.starts_the_next_new_cards(
  self,
  unseen: [Card],
  started_today: Int,
  wanted: [Card],
  picks: [CardId],
) -> Bool {
  (met, others) = (from_deck(@sessions, picks), unpicked(unseen, picks))
  picks_in = new_count(@sessions) - met.size
  allowed = others[..(@outlook.pace - started_today - picks_in).clamp(0, others.size)]
  if @waiting.is_empty() and are_all_early(@sessions, wanted) {
    go_through(@sessions, allowed, picks)
  } else {
    met.is_empty()
  }
}

// Picks.

// A card that she picks is in a session or is listed as left out, unless she has seen it. No other
// card is listed as left out.
spec fn Plan.loses_no_pick(self, deck: [Card], reviews: [Review], picks: [CardId]) -> Bool {
  are_among(@left_out_picks, deck) and every card in deck {
    if picks.has(card.id) and not is_seen(card.id, reviews) {
      times_new(@sessions, card.id) + times_in(@left_out_picks, card.id) == 1
    } else {
      times_in(@left_out_picks, card.id) == 0
    }
  }
}

// Each is at the front of the ride that `choice_of` gives it, or else is left out.
spec fn Plan.places_the_picks(self, current: Progress, rides: Rides, picks: [CardId]) -> Bool {
  choice = @choice_for(current, rides, picks)
  @sessions.size == choice.by_ride.size
    and (every ride, session in @sessions { starts_with(session, choice.by_ride[ride], picks) })
    and @left_out_picks == choice.left_out
}

spec fn Plan.gives_picks_no_time_while_a_card_waits(
  self,
  current: Progress,
  rides: Rides,
  picks: [CardId],
) -> Bool {
  @waiting.is_empty() or @choice_for(current, rides, picks).rooms == rides.today
}

// Breaks.

// Only wanted cards are early, and none is if a due card waits. Otherwise one is only left out if
// no ride has time left for it.
spec fn Plan.reviews_the_wanted_cards_early(self, wanted: [Card]) -> Bool {
  (every session in @sessions { are_among(session.early_reviews, wanted) })
    and (every id: CardId {
      times_early(@sessions, id) <= if @waiting.is_empty() { times_in(wanted, id) } else { 0 }
    })
    and if @waiting.is_empty() { are_early_if_room(@sessions, wanted) }
}

// At least half of each early card's interval has passed since her last review of it.
spec fn Plan.is_never_too_early(self, reviews: [Review], today: Day) -> Bool {
  every session in @sessions {
    every card in session.early_reviews {
      memory_in(reviews, card.id, @models) is some(memory)
        and 2 * (today - memory.last_day) >= model.interval(memory.stability)
    }
  }
}

// It lists just the breaks that are beyond the forecast. So for any other that ends after today,
// the peak allows for a day when she's back.
spec fn Plan.warns_of_late_returns(
  self,
  breaks: [Break],
  today: Day,
  rides: Rides,
  options: Options,
) -> Bool {
  forecast = @forecast_with_breaks
  @breaks_beyond_forecast
      == breaks.filter(given => is_beyond(options.days, given, breaks, today, rides))
    and every given in breaks {
      if given.last_day > today and not @breaks_beyond_forecast.has(given) {
        any day in 1..=forecast.backlog_seconds.size {
          is_back_on(day, given, breaks, today, rides)
            and left_after(day, forecast.backlog_seconds) <= forecast.peak_backlog_seconds
        }
      }
    }
}

// The pace and the forecasts. schedule/pace.stet has the rules of an Outlook.

spec fn Plan.paces_without_breaks_or_picks(
  self,
  current: Progress,
  rides: Rides,
  options: Options,
) -> Bool {
  @outlook == outlook(current, rides, options)
}

spec fn Plan.has_its_forecasts(
  self,
  current: Progress,
  rides: Rides,
  options: Options,
  away: Absences,
) -> Bool {
  has_true_forecasts(@outlook, current, rides, options)
    and is_true_with_breaks(@forecast_with_breaks, @outlook, current, rides, options, away)
}

// The list of models. memory/timeline.stet says how it carries on.

// Whatever today's model is, a card that she hasn't seen today stays where the app's list had it,
// both in this plan and under the list that it returns.
spec fn Plan.keeps_the_due_days(
  self,
  deck: [Card],
  reviews: [Review],
  today: Day,
  earlier: [DatedModel],
) -> Bool {
  earlier.is_empty() or every card in deck {
    if not is_seen_on(today, card.id, reviews) {
      @times_due(card.id) == Int(is_due(card.id, reviews, earlier, today))
        and identical(memory_in(reviews, card.id, @models), memory_in(reviews, card.id, earlier))
    }
  }
}

// The terms that the rules use.

spec fn is_seen(id: CardId, reviews: [Review]) -> Bool {
  any review in reviews { review.card == id }
}

spec fn is_seen_on(day: Day, id: CardId, reviews: [Review]) -> Bool {
  any review in reviews { review.card == id and review.day == day }
}

spec fn is_due(id: CardId, reviews: [Review], models: [DatedModel], today: Day) -> Bool {
  memory_in(reviews, id, models) is some(memory)
    and memory.last_day + model.interval(memory.stability) <= today
}

spec fn unseen_in(deck: [Card], reviews: [Review]) -> [Card] {
  deck.filter(card => not is_seen(card.id, reviews))
}

spec fn wanted_in(
  deck: [Card],
  reviews: [Review],
  models: [DatedModel],
  today: Day,
  away: Absences,
) -> [Card] {
  claim every id: CardId {
    if is_seen_on(today, id, reviews) { times_in(result, id) == 0 }
  }

  deck.filter(card => is_wanted_today(memory_in(reviews, card.id, models), today, away))
}

// The number of cards whose reviews are all on this day. The history has one trail for each card.
spec fn started_on(day: Day, reviews: [Review]) -> Int {
  history_of(reviews).trails
    .count(trail => every review in reviews { review.card != trail.card or review.day == day })
}

spec fn Plan.times_due(self, id: CardId) -> Int {
  times_reviewed(@sessions, id) + times_in(@waiting, id)
}

spec fn Plan.times_listed(self, id: CardId) -> Int {
  times_reviewed(@sessions, id)
    + times_early(@sessions, id)
    + times_new(@sessions, id)
    + times_in(@waiting, id)
}

// Where her picks should go, at this plan's pace.
spec fn Plan.choice_for(self, current: Progress, rides: Rides, picks: [CardId]) -> Choice {
  picked = picked_among(current.unseen_cards(), picks)
  choice_of(rides.today, picked, max(0, @outlook.pace - current.started_today), current.due())
}
