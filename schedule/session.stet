// Fits a day's cards into its rides. Today's list and the plain simulation's days are made here.

import ../memory/history { CardId }
import ./rooms { after_fit, count_fitting, first_fit, fits, rooms_after }

pub const seconds_in_a_day = 86_400

pub type Seconds = Int where 0 <= it <= seconds_in_a_day

pub data Card {
  id: CardId,
  // How long a review of it takes.
  review_seconds: Seconds = 10,
  // How long it takes on the day that it's new.
  learning_seconds: Seconds = 30,
}

// The cards for one ride.
pub type Session {
  pub readonly ride_seconds: Seconds,
  // How long the cards take, in all.
  pub readonly seconds: Seconds,
  pub readonly reviews: List<Card>,
  pub readonly new_cards: List<Card>,
}
  claim @seconds <= @ride_seconds
  claim @seconds
    == @reviews.sum(card => card.review_seconds) + @new_cards.sum(card => card.learning_seconds)

Session is Equal

fn Session.has_room(self, seconds: Seconds) -> Bool { @seconds + seconds <= @ride_seconds }

// A session for each of a day's rides, and the due cards that had no place in any.
pub data Agenda { sessions: List<Session>, waiting: List<Card> }

// Puts each card in the first ride that has room for it. A due card that fits nowhere waits, and
// shorter ones may still go ahead. New cards are taken strictly in order, since a course's later
// cards often build on its earlier ones.
pub fn fill(rides: [Seconds], due: [Card], offered: [Card]) -> Agenda {
  claim fits_rides(result.sessions, rides)
  claim every id: CardId {
    times_reviewed(result.sessions, id) + times_in(result.waiting, id) == times_in(due, id)
  }

  claim takes_from(result.sessions, due, offered) and are_among(result.waiting, due)
  claim starts_the_first(result.sessions, offered)
  claim result.waiting.is_empty() or new_count(result.sessions) == 0

  // A card is only left out if there's no room for it.
  claim every card in result.waiting { has_no_room(result.sessions, card.review_seconds) }
  claim if result.waiting.is_empty() { has_no_room_for_next(result.sessions, offered) }

  // Each card goes in the first ride with room, in the order given.
  spec review_times = due.map(card => Int(card.review_seconds))
  spec learning_times = offered.map(card => Int(card.learning_seconds))
  spec spare = rooms_after(rides, review_times, due.size)
  claim result.waiting == left_out(rides, due, due.size)
  claim if result.waiting.is_empty() {
    new_count(result.sessions) == count_fitting(spare, learning_times)
  }

  var sessions =
    rides.map(ride_seconds => Session { ride_seconds, seconds: 0, reviews: [], new_cards: [] })
  var waiting = List<Card>()
  for at, card in due {
    invariant fits_rides(sessions, rides) and new_count(sessions) == 0
    invariant every id: CardId { times_new(sessions, id) == 0 }
    invariant every id: CardId {
      times_reviewed(sessions, id) + times_in(waiting, id) == times_in(due[..at], id)
    }

    invariant takes_from(sessions, due, offered) and are_among(waiting, due)
    invariant every left in waiting { has_no_room(sessions, left.review_seconds) }
    invariant have_rooms(sessions, rooms_after(rides, review_times, at))
    invariant waiting == left_out(rides, due, at)

    if not place_review(edit sessions, card) { waiting.push(card) }
  }

  if waiting.is_empty() {
    for at, card in offered {
      invariant fits_rides(sessions, rides) and new_count(sessions) == at
      invariant takes_from(sessions, due, offered)
      invariant every id: CardId { times_new(sessions, id) == times_in(offered[..at], id) }
      invariant every id: CardId { times_reviewed(sessions, id) == times_in(due, id) }
      invariant have_rooms(sessions, rooms_after(spare, learning_times, at))
        and at <= count_fitting(spare, learning_times)

      if not place_new(edit sessions, card) { break }
    }
  }

  Agenda { sessions, waiting }
}

fn place_review(edit sessions: List<Session>, card: Card) -> Bool {
  at = sessions.find_where(session => session.has_room(card.review_seconds)) else return false
  sessions[at].add_review(card)
  true
}

fn place_new(edit sessions: List<Session>, card: Card) -> Bool {
  at = sessions.find_where(session => session.has_room(card.learning_seconds)) else return false
  sessions[at].add_new(card)
  true
}

fn Session.add_review(edit self, card: Card) {
  require @has_room(card.review_seconds)

  @reviews.push(card)
  @seconds += card.review_seconds
}

fn Session.add_new(edit self, card: Card) {
  require @has_room(card.learning_seconds)

  @new_cards.push(card)
  @seconds += card.learning_seconds
}

// The terms that the claims use.

pub spec fn times_in(cards: [Card], id: CardId) -> Int { cards.count(card => card.id == id) }

pub spec fn times_reviewed(sessions: [Session], id: CardId) -> Int {
  sessions.sum(session => times_in(session.reviews, id))
}

pub spec fn times_new(sessions: [Session], id: CardId) -> Int {
  sessions.sum(session => times_in(session.new_cards, id))
}

pub spec fn new_count(sessions: [Session]) -> Int {
  sessions.sum(session => session.new_cards.size)
}

// Whole cards are compared, so their times are too.
pub spec fn are_among(cards: [Card], source: [Card]) -> Bool {
  every card in cards { source.has(card) }
}

pub spec fn takes_from(sessions: [Session], due: [Card], offered: [Card]) -> Bool {
  every session in sessions {
    are_among(session.reviews, due) and are_among(session.new_cards, offered)
  }
}

// Each ride has its session, whose cards' times add up to no more than the ride, by Session's
// claims.
pub spec fn fits_rides(sessions: [Session], rides: [Seconds]) -> Bool {
  sessions.size == rides.size
    and every at, session in sessions { session.ride_seconds == rides[at] }
}

pub spec fn has_no_room(sessions: [Session], seconds: Int) -> Bool {
  every session in sessions { session.seconds + seconds > session.ride_seconds }
}

// Ride after ride, she meets the first few of these, in order and with none skipped.
pub spec fn starts_the_first(sessions: [Session], cards: [Card]) -> Bool {
  count = new_count(sessions)
  0 <= count <= cards.size
    and sessions.flat_map(session => session.new_cards) == cards[..count]
    and every id: CardId { times_new(sessions, id) == times_in(cards[..count], id) }
}

// Either all of these cards were started, or the next one fits in no ride.
pub spec fn has_no_room_for_next(sessions: [Session], cards: [Card]) -> Bool {
  next = cards.get(new_count(sessions)) else return true
  has_no_room(sessions, next.learning_seconds)
}

// Those of the first `count` due cards that fit in no ride when their turn comes.
pub spec fn left_out(rides: [Int], due: [Card], count: Int) -> [Card] {
  decreases count

  if not (0 < count <= due.size) { return [] }
  card = due[count - 1]
  rooms = rooms_after(rides, due.map(each => Int(each.review_seconds)), count - 1)
  left_out(rides, due, count - 1) + if fits(rooms, card.review_seconds) { [] } else { [card] }
}

spec fn have_rooms(sessions: [Session], rooms: [Int]) -> Bool {
  sessions.size == rooms.size
    and every at, session in sessions { rooms[at] == session.ride_seconds - session.seconds }
}
