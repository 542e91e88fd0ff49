// The inputs that can't be planned for.

part of forecaster

import ../memory/timeline { first_misdated, is_misdated }

fn first_duplicate(deck: [Card]) -> CardId? {
  claim if result is some(id) {
    times_in(deck, id) > 1
  } else {
    every id: CardId { times_in(deck, id) <= 1 }
  }

  if has_rising_ids(deck) { return none }
  var ids = Set<CardId>()
  for at, card in deck {
    invariant every id: CardId {
      times_in(deck[..at], id) == if ids.has(id) { 1 } else { 0 }
    }

    if ids.has(card.id) { return card.id }
    ids.add(card.id)
  }

  none
}

fn has_rising_ids(deck: [Card]) -> Bool {
  claim if result {
    every id: CardId { times_in(deck, id) <= 1 }
  }

  if deck.is_empty() { return true }
  for at in 1..deck.size {
    invariant every id: CardId {
      times_in(deck[..at], id) <= if id <= deck[at - 1].id { 1 } else { 0 }
    }

    if deck[at].id <= deck[at - 1].id { return false }
  }

  true
}

// A timetable with no riding says nothing about what could fit.
fn first_too_long(current: Progress, timetable: Timetable) -> CardId? {
  claim if result is some(id) {
    any standing in current.standings {
      standing.card.id == id and is_too_long(standing.card, standing.memory is none, timetable)
    }
  } else {
    every standing in current.standings {
      not is_too_long(standing.card, standing.memory is none, timetable)
    }
  }

  longest = try timetable.flat_map(day => day.filter(ride => ride > 0)).max()
  current.standings.first_where(
    standing => standing.card.review_seconds > longest
      or (standing.memory is none and standing.card.learning_seconds > longest)
  )?.card.id
}

// The terms that the claims use.

spec fn Problem.is_in(
  self,
  deck: [Card],
  reviews: [Review],
  today: Day,
  rides: Rides,
  models: [DatedModel],
  breaks: [Break],
) -> Bool {
  match self {
    :duplicate_card(id) => times_in(deck, id) > 1
    :review_after_today(id) => any review in reviews { review.card == id and review.day > today }
    :card_too_long(id) => any card in deck {
      card.id == id and is_too_long(card, not is_seen(id, reviews), rides.timetable)
    }
    :misdated_model(at) => is_misdated(at, models, today)
    :backward_break(at) => is_backward(at, breaks)
  }
}

spec fn has_no_problem(
  deck: [Card],
  reviews: [Review],
  today: Day,
  rides: Rides,
  models: [DatedModel],
  breaks: [Break],
) -> Bool {
  every problem: Problem {
    not problem.is_in(deck, reviews, today, rides, models, breaks)
  }
}

spec fn is_backward(at: Int, breaks: [Break]) -> Bool {
  breaks.get(at) is some(given) and given.first_day > given.last_day
}

spec fn is_too_long(card: Card, is_new: Bool, timetable: Timetable) -> Bool {
  has_ride_of(1, timetable)
    and not has_ride_of(
      if is_new { max(card.review_seconds, card.learning_seconds) } else { card.review_seconds },
      timetable,
    )
}

spec fn has_ride_of(seconds: Int, timetable: Timetable) -> Bool {
  any day in timetable {
    any ride in day { ride >= seconds }
  }
}
