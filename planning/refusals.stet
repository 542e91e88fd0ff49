// The inputs that can't be planned for.

part of forecaster

import ../memory/history { History }
import ../memory/timeline { are_in_order, first_misdated, is_misdated }

// Refuses an input for the first of the five problems that it has. Two of the checks need her
// history, which takes a while to make, so this returns it for the plan to use.
fn history_unless_refused(
  deck: [Card],
  reviews: [Review],
  today: Day,
  rides: Rides,
  models: [DatedModel],
  breaks: [Break],
) -> History fails Problem {
  claim if succeeds {
    identical(result, history_of(reviews)) and are_in_order(models)
  }

  claim if succeeds { has_no_problem(deck, reviews, today, rides, models, breaks) }
  claim if fails problem { problem.is_in(deck, reviews, today, rides, models, breaks) }

  if first_duplicate(deck) is some(id) { fail :duplicate_card(id) }
  past = history_of(reviews)
  proof trails_are_the_seen_cards(past, reviews)
  if first_after_today(reviews, past, today) is some(id) { fail :review_after_today(id) }
  if first_misdated(models, today) is some(at) { fail :misdated_model(at) }
  if first_too_long(deck, past, rides.timetable) is some(id) { fail :card_too_long(id) }
  if first_backward(breaks) is some(at) { fail :backward_break(at) }
  past
}

fn first_duplicate(deck: [Card]) -> CardId? {
  claim if result is some(id) {
    times_in(deck, id) > 1
  } else {
    every id: CardId { times_in(deck, id) <= 1 }
  }

  if has_rising_ids(deck) { return none }
  var ids = Set<CardId>()
  for at, card in deck {
    invariant every id: CardId {
      times_in(deck[..at], id) == if ids.has(id) { 1 } else { 0 }
    }

    if ids.has(card.id) { return card.id }
    ids.add(card.id)
  }

  none
}

fn has_rising_ids(deck: [Card]) -> Bool {
  claim if result {
    every id: CardId { times_in(deck, id) <= 1 }
  }

  if deck.is_empty() { return true }
  for at in 1..deck.size {
    invariant every id: CardId {
      times_in(deck[..at], id) <= if id <= deck[at - 1].id { 1 } else { 0 }
    }

    if deck[at].id <= deck[at - 1].id { return false }
  }

  true
}

// A wrong clock could otherwise hide a card for years.
fn first_after_today(reviews: [Review], past: History, today: Day) -> CardId? {
  proved require past.follows(reviews)
  claim if result is some(id) {
    any review in reviews { review.card == id and review.day > today }
  } else {
    every review in reviews { review.day <= today }
  }

  // There are far fewer trails than reviews.
  if past.trails.any(trail => trail.last_day > today) {
    review = reviews.first_where(review => review.day > today) else panic("its trail has one")
    return review.card
  }

  prove every review in reviews {
    history.track_of(reviews, review.card) is some(track) and review.day <= track.last_day <= today
  }

  none
}

// A card that never gets a place would hold back the new cards for good. A timetable with no riding
// says nothing about what could fit.
fn first_too_long(deck: [Card], past: History, timetable: Timetable) -> CardId? {
  claim if result is some(id) {
    any card in deck {
      card.id == id and is_too_long(card, past.trail_of(id) is none, timetable)
    }
  } else {
    every card in deck {
      not is_too_long(card, past.trail_of(card.id) is none, timetable)
    }
  }

  longest = try timetable.flat_map(day => day.filter(ride => ride > 0)).max()
  deck.first_where(
    card => card.review_seconds > longest
      or (card.learning_seconds > longest and past.trail_of(card.id) is none)
  )?.id
}

fn first_backward(breaks: [Break]) -> Size? {
  claim if result is some(at) {
    is_backward(at, breaks)
  } else {
    every at in 0..breaks.size { not is_backward(at, breaks) }
  }

  breaks.find_where(given => given.last_day < given.first_day)
}

// The terms that the claims use.

spec fn Problem.is_in(
  self,
  deck: [Card],
  reviews: [Review],
  today: Day,
  rides: Rides,
  models: [DatedModel],
  breaks: [Break],
) -> Bool {
  match self {
    :duplicate_card(id) => times_in(deck, id) > 1
    :review_after_today(id) => any review in reviews { review.card == id and review.day > today }
    :card_too_long(id) => any card in deck {
      card.id == id and is_too_long(card, not is_seen(id, reviews), rides.timetable)
    }
    :misdated_model(at) => is_misdated(at, models, today)
    :backward_break(at) => is_backward(at, breaks)
  }
}

spec fn has_no_problem(
  deck: [Card],
  reviews: [Review],
  today: Day,
  rides: Rides,
  models: [DatedModel],
  breaks: [Break],
) -> Bool {
  every problem: Problem {
    not problem.is_in(deck, reviews, today, rides, models, breaks)
  }
}

spec fn is_backward(at: Int, breaks: [Break]) -> Bool {
  breaks.get(at) is some(given) and given.first_day > given.last_day
}

spec fn is_too_long(card: Card, is_new: Bool, timetable: Timetable) -> Bool {
  has_ride_of(1, timetable)
    and not has_ride_of(
      if is_new { max(card.review_seconds, card.learning_seconds) } else { card.review_seconds },
      timetable,
    )
}

spec fn has_ride_of(seconds: Int, timetable: Timetable) -> Bool {
  any day in timetable {
    any ride in day { ride >= seconds }
  }
}
