// Gives the cards that she has picked their places in today's rides, before any other card.

import ./session { Agenda, Card, Seconds, Session, fill }

pub data Picking {
  // One for each of today's rides, with only its picks.
  sessions: List<Session>,
  // How many picks went in.
  count: Size,
  left_out: List<Card>,
}

// Puts each pick in the first ride that has room for it, until `quota` have gone in. But she gets
// no new card while a due one waits. So if one then would, the picks have to make way for them.
pub fn place_picks(rides: [Seconds], picked: [Card], quota: Size, due: [Card]) -> Picking {
  // Sparing the due cards from the start wouldn't do, since they can fit after two picks and not
  // after one.
  first_choice = place_sparing([], rides, picked, quota)
  if picked.is_empty() or all_fit(due, first_choice.rooms()) { return first_choice }
  place_sparing(due, rides, picked, quota)
}

// Each pick goes in the first ride where it has room, and leaves a place for all of `spared`.
fn place_sparing(spared: [Card], rides: [Seconds], picked: [Card], quota: Size) -> Picking {
  var sessions = rides.map(ride_seconds => Session(ride_seconds)), left_out = List<Card>()
  var count: Size = 0

  // A search goes through all of `spared`, so one that fails isn't repeated until a pick goes in.
  var failed = Set<Seconds>()
  for card in picked {
    seconds = card.learning_seconds
    if count == quota or failed.has(seconds) {
      left_out.push(card)
    } else if first_place(sessions, seconds, spared) is some(ride) {
      sessions[ride].add_new(card)
      count += 1
      failed.clear()
    } else {
      left_out.push(card)
      failed.add(seconds)
    }
  }

  Picking { sessions, count, left_out }
}

fn first_place(sessions: [Session], seconds: Seconds, spared: [Card]) -> Size? {
  for ride, session in sessions {
    if session.room() < seconds { continue }
    var rooms = sessions.map(each => each.room())
    rooms[ride] -= seconds
    if all_fit(spared, rooms) { return ride }
  }

  none
}

fn all_fit(due: [Card], rooms: [Seconds]) -> Bool { fill(rooms, due, [], []).waiting.is_empty() }

fn Picking.rooms(self) -> List<Seconds> { @sessions.map(session => session.room()) }

// Fills the time that the picks leave, as if that were all of each ride.
pub fn Picking.fill_rest(self, due: [Card], early: [Card], offered: [Card]) -> Agenda {
  rest = fill(@rooms(), due, early, offered)
  Agenda {
    sessions: List.filled_by(@sessions.size, at => @sessions[at].followed_by(rest.sessions[at])),
    waiting: rest.waiting,
  }
}
