// Makes today's list. The cards that she has picked get their places first, session.stet fills the
// time that they leave, and then each ride's two parts are joined.

part proofs/picks

import ../memory/history { CardId }
import ./session {
  Agenda, Card, Seconds, Session, are_all_early, are_among, are_early_if_room, fill, fits_rides,
  has_no_room, has_no_room_for_next, have_placed, turned_away, new_count, starts_the_first,
  takes_from, times_early, times_in, times_new, times_reviewed,
}

pub data Picking {
  // One for each of today's rides, with only its picks.
  sessions: List<Session>,
  // How many picks went in.
  count: Size,
  // The picks that have no place today, in the order given.
  left_out: List<Card>,
}

// Puts each pick in the first ride that has room for it, until `quota` have gone in. But she gets
// no new card while a due one waits. So if one then would, the picks make way for the due cards.
pub fn place_picks(rides: [Seconds], picked: [Card], quota: Size, due: [Card]) -> Picking {
  claim result.is_of(picked, rides) and result.count <= quota
  claim result.matches(choice_of(rides, picked, quota, due))
  claim result.count == 0 or have_a_place(due, rooms_of(result.sessions))
  claim result.count > 0 or rooms_of(result.sessions) == rides

  // Sparing the due cards from the start wouldn't do, since they can fit after two picks and not
  // after one.
  first_choice = place_sparing([], rides, picked, quota)
  if picked.is_empty() or all_fit(due, first_choice.rooms()) { return first_choice }
  place_sparing(due, rides, picked, quota)
}

// Each pick goes in the first ride where it has room, and leaves a place for all of `spared`.
fn place_sparing(spared: [Card], rides: [Seconds], picked: [Card], quota: Size) -> Picking {
  claim result.is_of(picked, rides) and result.count <= quota
  claim result.matches(choice_after(picked.size, spared, rides, picked, quota))
  claim result.count == 0 or have_a_place(spared, rooms_of(result.sessions))

  var sessions = rides.map(ride_seconds => Session(ride_seconds)), left_out = List<Card>()
  var count: Size = 0

  // A search goes through all of `spared`, so one that fails isn't repeated until a pick goes in.
  var failed = Set<Seconds>()
  for at, card in picked {
    spec choice = choice_after(at, spared, rides, picked, quota)

    invariant fits_rides(sessions, rides) and have_only_picks(sessions, picked)
    invariant count == new_count(sessions) == choice.count and count <= quota
    invariant rooms_of(sessions) == choice.rooms and left_out == choice.left_out
    invariant every ride, session in sessions { session.new_cards == choice.by_ride[ride] }
    invariant are_among(left_out, picked)
    invariant every id: CardId {
      times_new(sessions, id) + times_in(left_out, id) == times_in(picked[..at], id)
    }

    invariant count == 0 or have_a_place(spared, choice.rooms)
    invariant every time: Seconds {
      if failed.has(time) { place_for(choice.rooms, time, spared) == rides.size }
    }

    seconds = card.learning_seconds
    if count == quota or failed.has(seconds) {
      left_out.push(card)
    } else if first_place(sessions, seconds, spared) is some(ride) {
      sessions[ride].add_new(card)
      count += 1
      failed.clear()
    } else {
      left_out.push(card)
      failed.add(seconds)
    }
  }

  Picking { sessions, count, left_out }
}

fn first_place(sessions: [Session], seconds: Seconds, spared: [Card]) -> Size? {
  claim (result else sessions.size) == place_for(rooms_of(sessions), seconds, spared)
  claim if result is some(ride) { ride < sessions.size }

  for ride, session in sessions {
    if session.room() < seconds { continue }
    var rooms = sessions.map(each => each.room())
    rooms[ride] -= seconds
    if all_fit(spared, rooms) { return ride }
  }

  none
}

fn all_fit(due: [Card], rooms: [Seconds]) -> Bool {
  claim result == have_a_place(due, rooms)

  fill(rooms, due, [], []).waiting.is_empty()
}

fn Picking.rooms(self) -> List<Seconds> { @sessions.map(session => session.room()) }

// Fills the time that the picks leave, as if that were all of each ride.
pub fn Picking.fill_rest(
  self,
  due: [Card],
  early: [Card],
  offered: [Card],
  picks: ProofOnly<List<CardId>>,
) -> Agenda {
  spec spare = rooms_of(@sessions)
  proved require every session in @sessions { has_only(session, picks) }
  proved require every card in offered { not picks.has(card.id) }
  claim result.sessions.size == @sessions.size
  claim every at, session in result.sessions {
    session.ride_seconds == @sessions[at].ride_seconds
      and starts_with(session, @sessions[at].new_cards, picks)
      and are_among(session.reviews, due)
      and are_among(session.early_reviews, early)
      and every card in session.new_cards { @sessions[at].new_cards.has(card) or offered.has(card) }
  }

  // Due cards are placed as `fill` would place them in what's left of the rides.
  claim have_placed(result.sessions, spare, due, due.size)
  claim result.waiting == turned_away(spare, due, due.size) and are_among(result.waiting, due)
  claim every card in result.waiting { has_no_room(result.sessions, card.review_seconds) }
  claim every id: CardId {
    times_reviewed(result.sessions, id) + times_in(result.waiting, id) == times_in(due, id)
  }

  claim every id: CardId {
    times_early(result.sessions, id)
      <= if result.waiting.is_empty() { times_in(early, id) } else { 0 }
  }

  claim if result.waiting.is_empty() { are_early_if_room(result.sessions, early) }
  claim new_count(result.sessions) == new_count(@sessions) + from_deck(result.sessions, picks).size
  claim every id: CardId {
    0 <= times_new(result.sessions, id) - times_new(@sessions, id) <= times_in(offered, id)
  }

  claim if result.waiting.is_empty() and are_all_early(result.sessions, early) {
    go_through(result.sessions, offered, picks)
  } else {
    from_deck(result.sessions, picks).is_empty()
  }

  rest = fill(@rooms(), due, early, offered)
  sessions = List.filled_by(@sessions.size, at => @sessions[at].followed_by(rest.sessions[at]))
  proof joining_adds_up(sessions, @sessions, rest.sessions, picks)
  Agenda { sessions, waiting: rest.waiting }
}

// The terms that the claims use.

// Where the picks so far have gone, and the seconds that they leave of each ride.
pub spec data Choice {
  by_ride: List<List<Card>>,
  rooms: List<Int>,
  count: Int,
  left_out: List<Card>,
}

// The picks have first choice of the rides, unless a due card would then wait.
pub spec fn choice_of(rides: [Int], picked: [Card], quota: Int, due: [Card]) -> Choice {
  first_choice = choice_after(picked.size, [], rides, picked, quota)
  if have_a_place(due, first_choice.rooms) { return first_choice }
  choice_after(picked.size, due, rides, picked, quota)
}

spec fn choice_after(
  turns: Int,
  spared: [Card],
  rides: [Int],
  picked: [Card],
  quota: Int,
) -> Choice {
  decreases turns
  claim result.by_ride.size == result.rooms.size == rides.size
  claim result.count > 0 or (result.count == 0 and result.rooms == rides)

  if not (0 < turns <= picked.size) {
    return Choice { by_ride: rides.map(_ => List<Card>()), rooms: rides, count: 0, left_out: [] }
  }

  (before, card) = (choice_after(turns - 1, spared, rides, picked, quota), picked[turns - 1])
  ride = place_for(before.rooms, card.learning_seconds, spared)
  if before.count >= quota or ride == rides.size {
    return Choice { ..before, left_out: before.left_out + [card] }
  }

  Choice {
    by_ride: before.by_ride.with_item_at(ride, before.by_ride[ride] + [card]),
    rooms: before.rooms.with_item_at(ride, before.rooms[ride] - card.learning_seconds),
    count: before.count + 1,
    left_out: before.left_out,
  }
}

// The first ride that will do for a pick, or the number of rides if none will.
spec fn place_for(rooms: [Int], seconds: Int, spared: [Card]) -> Int {
  opaque

  claim 0 <= result <= rooms.size
  claim every ride in 0..result { not is_place(ride, rooms, seconds, spared) }
  claim result == rooms.size or is_place(result, rooms, seconds, spared)

  range_list(0, rooms.size).find_where(ride => is_place(ride, rooms, seconds, spared))
    else rooms.size
}

spec fn is_place(ride: Int, rooms: [Int], seconds: Int, spared: [Card]) -> Bool {
  0 <= ride < rooms.size
    and seconds <= rooms[ride]
    and have_a_place(spared, rooms.with_item_at(ride, rooms[ride] - seconds))
}

pub spec fn have_a_place(due: [Card], rooms: [Int]) -> Bool {
  turned_away(rooms, due, due.size).is_empty()
}

pub spec fn rooms_of(sessions: [Session]) -> [Int] {
  sessions.map(session => session.ride_seconds - session.seconds)
}

pub spec fn Picking.matches(self, choice: Choice) -> Bool {
  @sessions.size == choice.by_ride.size
    and (every ride, session in @sessions { session.new_cards == choice.by_ride[ride] })
    and rooms_of(@sessions) == choice.rooms
    and @count == choice.count
    and @left_out == choice.left_out
}

// Each of these cards is in one of the rides or is left out, and there are no others.
pub spec fn Picking.is_of(self, picked: [Card], rides: [Seconds]) -> Bool {
  fits_rides(@sessions, rides)
    and have_only_picks(@sessions, picked)
    and are_among(@left_out, picked)
    and @count == new_count(@sessions)
    and every id: CardId {
      times_new(@sessions, id) + times_in(@left_out, id) == times_in(picked, id)
    }
}

spec fn have_only_picks(sessions: [Session], picked: [Card]) -> Bool {
  every session in sessions {
    session.reviews.is_empty()
      and session.early_reviews.is_empty()
      and are_among(session.new_cards, picked)
  }
}

spec fn has_only(session: Session, picks: [CardId]) -> Bool {
  session.reviews.is_empty()
    and session.early_reviews.is_empty()
    and every card in session.new_cards { picks.has(card.id) }
}

// Its new cards are these picks, and then only cards that she didn't pick.
pub spec fn starts_with(session: Session, front: [Card], picks: [CardId]) -> Bool {
  session.new_cards == front + unpicked(session.new_cards, picks)
}

pub spec fn unpicked(cards: [Card], picks: [CardId]) -> [Card] {
  cards.filter(card => not picks.has(card.id))
}

// The new cards that she didn't pick, in the order that she meets them.
pub spec fn from_deck(sessions: [Session], picks: [CardId]) -> [Card] {
  sessions.flat_map(session => unpicked(session.new_cards, picks))
}

// Apart from her picks, she meets the first few of these, in order and with none skipped. In each
// ride, they only stop when they run out, or when the next one doesn't fit.
pub spec fn go_through(sessions: [Session], cards: [Card], picks: [CardId]) -> Bool {
  met = from_deck(sessions, picks)
  met.size <= cards.size and met == cards[..met.size] and every at, session in sessions {
    if cards.get(from_deck(sessions[..at + 1], picks).size) is some(next) {
      session.seconds + next.learning_seconds > session.ride_seconds
    }
  }
}
