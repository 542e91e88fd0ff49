// Fits a day's due, early and new cards into its rides. That's the whole of a day in the plain
// simulation. Today's list is made in picks.stet, which asks this to fill the time that picks
// leave.

import ../memory/history { CardId }
import ./rooms { after_fit, count_fitting, first_fit, fits, rooms_after, stop_of }

pub const seconds_in_a_day = 86_400

pub type Seconds = Int where 0 <= it <= seconds_in_a_day

pub data Card {
  id: CardId,
  // How long a review of it takes.
  review_seconds: Seconds = 10,
  // How long it takes on the day that it's new.
  learning_seconds: Seconds = 30,
}

// The cards for one ride.
pub type Session {
  pub readonly ride_seconds: Seconds,
  // How long the cards take, in all.
  pub readonly seconds: Seconds,
  // The cards that are due.
  pub readonly reviews: List<Card>,
  // The cards that would have fallen due while she's away.
  pub readonly early_reviews: List<Card>,
  pub readonly new_cards: List<Card>,
}
  claim @seconds <= @ride_seconds
  claim @seconds
    == @reviews.sum(card => card.review_seconds)
      + @early_reviews.sum(card => card.review_seconds)
      + @new_cards.sum(card => card.learning_seconds)

Session is Equal

internal fn Session.new(ride_seconds: Seconds) -> Session {
  Session { ride_seconds, seconds: 0, reviews: [], early_reviews: [], new_cards: [] }
}

internal fn Session.room(self) -> Seconds { @ride_seconds - @seconds }

fn Session.has_room(self, seconds: Seconds) -> Bool { @seconds + seconds <= @ride_seconds }

// A session for each of a day's rides, and the due cards that had no place in any.
pub data Agenda { sessions: List<Session>, waiting: List<Card> }

// Puts each due card in the first ride that has room for it. One that fits nowhere waits, and
// shorter ones may still go ahead. If none waits, the early cards go in the same way, and if none
// of those is left out, new cards take the time that's left.
pub fn fill(rides: [Seconds], due: [Card], early: [Card], offered: [Card]) -> Agenda {
  claim fits_rides(result.sessions, rides)
  claim every id: CardId {
    times_reviewed(result.sessions, id) + times_in(result.waiting, id) == times_in(due, id)
  }

  claim takes_from(result.sessions, due, early, offered) and are_among(result.waiting, due)
  claim starts_the_first(result.sessions, offered)
  claim every id: CardId { times_new(result.sessions, id) <= times_in(offered, id) }
  claim result.waiting.is_empty() or new_count(result.sessions) == 0

  // A card is only left out if there's no room for it.
  claim every card in result.waiting { has_no_room(result.sessions, card.review_seconds) }

  // Due cards go in the first ride with room, in the order given.
  spec review_times = due.map(card => Int(card.review_seconds))
  spec learning_times = offered.map(card => Int(card.learning_seconds))
  spec spare = rooms_after(rides, review_times, due.size)
  claim result.waiting == turned_away(rides, due, due.size)
  claim have_placed(result.sessions, rides, due, due.size)

  // So do the early ones, in the time that's left.
  spec unplaced = if result.waiting.is_empty() {
    turned_away(spare, early, early.size)
  } else {
    early
  }

  claim every id: CardId {
    times_early(result.sessions, id) + times_in(unplaced, id) == times_in(early, id)
  }

  claim if result.waiting.is_empty() {
    are_early_if_room(result.sessions, early)
      and are_all_early(result.sessions, early) == unplaced.is_empty()
  }

  // New cards get what the early ones leave.
  spec last_spare = rooms_after(spare, early.map(card => Int(card.review_seconds)), early.size)
  claim if result.waiting.is_empty() and turned_away(spare, early, early.size).is_empty() {
    new_count(result.sessions) == count_fitting(last_spare, learning_times)
      and has_no_room_for_next(result.sessions, offered)
  } else {
    new_count(result.sessions) == 0
  }

  var sessions = rides.map(ride_seconds => Session(ride_seconds))
  var waiting = List<Card>()
  for at, card in due {
    invariant fits_rides(sessions, rides) and new_count(sessions) == 0
    invariant every id: CardId {
      times_new(sessions, id) == 0 and times_early(sessions, id) == 0
    }

    invariant every id: CardId {
      times_reviewed(sessions, id) + times_in(waiting, id) == times_in(due[..at], id)
    }

    invariant takes_from(sessions, due, early, offered) and are_among(waiting, due)
    invariant every left in waiting { has_no_room(sessions, left.review_seconds) }
    invariant have_rooms(sessions, rooms_after(rides, review_times, at))
    invariant waiting == turned_away(rides, due, at) and have_placed(sessions, rides, due, at)

    if not place_review(edit sessions, card) { waiting.push(card) }
  }

  if waiting.is_empty() and place_early(edit sessions, early, proof_only(spare)) {
    start_new(edit sessions, offered, proof_only(last_spare))
  }

  Agenda { sessions, waiting }
}

fn place_review(edit sessions: List<Session>, card: Card) -> Bool {
  at = sessions.find_where(session => session.has_room(card.review_seconds)) else return false
  sessions[at].add_review(card)
  true
}

// Returns whether every card found a place.
fn place_early(edit sessions: List<Session>, early: [Card], rooms: ProofOnly<List<Int>>) -> Bool {
  spec times = early.map(card => Int(card.review_seconds))
  spec unplaced = turned_away(rooms, early, early.size)
  proved require have_rooms(sessions, rooms) and every id: CardId { times_early(sessions, id) == 0 }
  claim have_rooms(sessions, rooms_after(rooms, times, early.size))
    and result == unplaced.is_empty()
  claim every at, session in sessions { session.adds_early((old sessions)[at], early) }
  claim every id: CardId {
    times_early(sessions, id) + times_in(unplaced, id) == times_in(early, id)
  }

  claim are_early_if_room(sessions, early) and result == are_all_early(sessions, early)

  var all_fit = true
  for at, card in early {
    invariant have_rooms(sessions, rooms_after(rooms, times, at))
      and all_fit == turned_away(rooms, early, at).is_empty()
    invariant every i, session in sessions { session.adds_early((old sessions)[i], early) }
    invariant every id: CardId {
      times_early(sessions, id) + times_in(turned_away(rooms, early, at), id)
        == times_in(early[..at], id)
    }

    invariant are_early_if_room(sessions, early[..at])

    if sessions.find_where(session => session.has_room(card.review_seconds)) is some(ride) {
      sessions[ride].add_early(card)
    } else {
      all_fit = false
    }
  }

  prove all_fit or times_early(sessions, unplaced[0].id) < times_in(early, unplaced[0].id)
  all_fit
}

// Each ride carries on where the one before it stopped, since a course's later cards often build on
// its earlier ones.
fn start_new(edit sessions: List<Session>, offered: [Card], rooms: ProofOnly<List<Int>>) {
  spec times = offered.map(card => Int(card.learning_seconds))
  proved require have_rooms(sessions, rooms)
    and every session in sessions { session.new_cards.is_empty() }
  claim sessions.size == old sessions.size
  claim every at, session in sessions { session.extends((old sessions)[at], offered) }
  claim starts_the_first(sessions, offered) and has_no_room_for_next(sessions, offered)
  claim new_count(sessions) == count_fitting(rooms, times)

  var started: Size = 0
  for ride in 0..sessions.size {
    invariant sessions.size == old sessions.size and sessions[ride..] == (old sessions)[ride..]
    invariant every at, session in sessions { session.extends((old sessions)[at], offered) }
    invariant started == new_count(sessions[..ride]) == count_fitting(rooms[..ride], times)
    invariant starts_the_first(sessions[..ride], offered)
    invariant has_no_room_for_next(sessions[..ride], offered)

    started = sessions[ride].start_from(started, offered)
  }
}

// Adds cards from `first` on, and returns the position of the first that doesn't fit.
fn Session.start_from(edit self, first: Size, offered: [Card]) -> Size {
  spec times = offered.map(card => Int(card.learning_seconds))
  proved require first <= offered.size and @new_cards.is_empty()
  claim result == stop_of(old @ride_seconds - old @seconds, times, first)
  claim @new_cards == offered[first..result] and @extends(old self, offered)
  claim result == offered.size or not @has_room(offered[result].learning_seconds)

  var next = first
  while offered.get(next) is some(card) and @has_room(card.learning_seconds) {
    decreases offered.size - next

    @add_new(card)
    next += 1
  }

  next
}

fn Session.add_review(edit self, card: Card) {
  require @has_room(card.review_seconds)

  @reviews.push(card)
  @seconds += card.review_seconds
}

fn Session.add_early(edit self, card: Card) {
  require @has_room(card.review_seconds)

  @early_reviews.push(card)
  @seconds += card.review_seconds
}

internal fn Session.add_new(edit self, card: Card) {
  require @has_room(card.learning_seconds)

  @new_cards.push(card)
  @seconds += card.learning_seconds
}

// The whole ride's session, given one for the time that this one leaves.
internal fn Session.followed_by(self, rest: Session) -> Session {
  require rest.ride_seconds == @room()

  Session {
    ride_seconds: @ride_seconds,
    seconds: @seconds + rest.seconds,
    reviews: @reviews + rest.reviews,
    early_reviews: @early_reviews + rest.early_reviews,
    new_cards: @new_cards + rest.new_cards,
  }
}

// The terms that the claims use.

pub spec fn times_in(cards: [Card], id: CardId) -> Int { cards.count(card => card.id == id) }

pub spec fn times_reviewed(sessions: [Session], id: CardId) -> Int {
  sessions.sum(session => times_in(session.reviews, id))
}

pub spec fn times_early(sessions: [Session], id: CardId) -> Int {
  sessions.sum(session => times_in(session.early_reviews, id))
}

pub spec fn times_new(sessions: [Session], id: CardId) -> Int {
  sessions.sum(session => times_in(session.new_cards, id))
}

pub spec fn new_count(sessions: [Session]) -> Int {
  sessions.sum(session => session.new_cards.size)
}

// Whole cards are compared, so their times are too.
pub spec fn are_among(cards: [Card], source: [Card]) -> Bool {
  every card in cards { source.has(card) }
}

pub spec fn takes_from(sessions: [Session], due: [Card], early: [Card], offered: [Card]) -> Bool {
  every session in sessions {
    are_among(session.reviews, due)
      and are_among(session.early_reviews, early)
      and are_among(session.new_cards, offered)
  }
}

// Each ride has its session, whose cards' times add up to no more than the ride, by Session's
// claims.
pub spec fn fits_rides(sessions: [Session], rides: [Seconds]) -> Bool {
  sessions.size == rides.size
    and every at, session in sessions { session.ride_seconds == rides[at] }
}

pub spec fn has_no_room(sessions: [Session], seconds: Int) -> Bool {
  every session in sessions { session.seconds + seconds > session.ride_seconds }
}

pub spec fn are_early_if_room(sessions: [Session], cards: [Card]) -> Bool {
  every card in cards {
    times_early(sessions, card.id) > 0 or has_no_room(sessions, card.review_seconds)
  }
}

pub spec fn are_all_early(sessions: [Session], cards: [Card]) -> Bool {
  every id: CardId { times_early(sessions, id) == times_in(cards, id) }
}

// Ride after ride, she meets the first few of these, in order and with none skipped.
pub spec fn starts_the_first(sessions: [Session], cards: [Card]) -> Bool {
  count = new_count(sessions)
  0 <= count <= cards.size
    and sessions.flat_map(session => session.new_cards) == cards[..count]
    and every id: CardId { times_new(sessions, id) == times_in(cards[..count], id) }
}

// A ride's new cards only stop when these run out, or when the next one doesn't fit in it.
pub spec fn has_no_room_for_next(sessions: [Session], cards: [Card]) -> Bool {
  every at, session in sessions {
    if cards.get(new_count(sessions[..at + 1])) is some(next) {
      session.seconds + next.learning_seconds > session.ride_seconds
    }
  }
}

// It has the same ride and reviews as before, and its new cards are among these.
spec fn Session.extends(self, before: Session, offered: [Card]) -> Bool {
  @ride_seconds == before.ride_seconds
    and @reviews == before.reviews
    and @early_reviews == before.early_reviews
    and are_among(@new_cards, offered)
}

// Only its early reviews have changed, and those that it has gained are among these.
spec fn Session.adds_early(self, before: Session, early: [Card]) -> Bool {
  @ride_seconds == before.ride_seconds
    and @reviews == before.reviews
    and @new_cards == before.new_cards
    and every card in @early_reviews { before.early_reviews.has(card) or early.has(card) }
}

// Those of the first `count` due cards that fit in no ride when their turn comes, and so wait.
// Early cards are turned away by the same rule.
pub spec fn turned_away(rides: [Int], due: [Card], count: Int) -> [Card] {
  decreases count

  if not (0 < count <= due.size) { return [] }
  card = due[count - 1]
  rooms = rooms_after(rides, due.map(each => Int(each.review_seconds)), count - 1)
  turned_away(rides, due, count - 1) + if fits(rooms, card.review_seconds) { [] } else { [card] }
}

// Those of the first `count` due cards that go in this ride.
spec fn placed_in(ride: Int, rides: [Int], due: [Card], count: Int) -> [Card] {
  decreases count

  if not (0 < count <= due.size) { return [] }
  card = due[count - 1]
  rooms = rooms_after(rides, due.map(each => Int(each.review_seconds)), count - 1)
  placed_in(ride, rides, due, count - 1)
    + if first_fit(rooms, card.review_seconds) == ride { [card] } else { [] }
}

pub spec fn have_placed(sessions: [Session], rides: [Int], due: [Card], count: Int) -> Bool {
  every ride, session in sessions { session.reviews == placed_in(ride, rides, due, count) }
}

spec fn have_rooms(sessions: [Session], rooms: [Int]) -> Bool {
  sessions.size == rooms.size
    and every at, session in sessions { rooms[at] == session.ride_seconds - session.seconds }
}
