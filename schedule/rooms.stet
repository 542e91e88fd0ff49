// What it means to put each due card in the first ride that has room for it, and new cards in order
// after them. This is only for proofs.

// The position of that ride, or the number of rides if there's none.
pub spec fn first_fit(rooms: [Int], seconds: Int) -> Int {
  opaque

  claim 0 <= result <= rooms.size
  claim every ride in 0..result { rooms[ride] < seconds }
  claim result == rooms.size or rooms[result] >= seconds

  rooms.find_where(room => room >= seconds) else rooms.size
}

pub spec fn fits(rooms: [Int], seconds: Int) -> Bool { first_fit(rooms, seconds) < rooms.size }

pub spec fn after_fit(rooms: [Int], seconds: Int) -> [Int] {
  opaque

  claim result.size == rooms.size
  claim every ride, room in rooms {
    result[ride] == if ride == first_fit(rooms, seconds) { room - seconds } else { room }
  }

  claim result.sum() == rooms.sum() - if fits(rooms, seconds) { seconds } else { 0 }

  ride = first_fit(rooms, seconds)
  if ride < rooms.size { rooms.with_item_at(ride, rooms[ride] - seconds) } else { rooms }
}

// The rooms once the first `count` of these cards have been offered a place.
pub spec fn rooms_after(rooms: [Int], times: [Int], count: Int) -> [Int] {
  decreases count
  claim result.size == rooms.size

  if not (0 < count <= times.size) { return rooms }
  after_fit(rooms_after(rooms, times, count - 1), times[count - 1])
}

// How many of these new cards fit, if each ride carries on where the one before it stopped.
pub spec fn count_fitting(rooms: [Int], times: [Int]) -> Int {
  claim 0 <= result <= times.size

  last = rooms.last() else return 0
  stop_of(last, times, count_fitting(rooms[..rooms.size - 1], times))
}

// A ride takes cards from `first` on, and stops at the first that doesn't fit.
pub spec fn stop_of(room: Int, times: [Int], first: Int) -> Int {
  decreases times.size - first
  claim first <= result <= max(first, times.size)

  if not (0 <= first < times.size and times[first] <= room) { return first }
  stop_of(room - times[first], times, first + 1)
}

// A sum over some cards, in any order, is the same as one over the deck. `amounts` has one for each
// card of the deck, which is 0 if it's not among the items.
pub proof fn sum_by_card<T: Exact>(
  items: [T],
  card_of: fn(T) -> Int,
  amount_of: fn(T) -> Int,
  amounts: [Int],
) {
  require every item in items { amount_of(item) == (amounts.get(card_of(item)) else 0) }
  require every card, amount in amounts {
    amount == 0 or items.count(item => card_of(item) == card) == 1
  }

  decreases items.size
  claim items.sum(amount_of) == amounts.sum()

  if items.size == 0 { return }
  (rest, last) = (items[..items.size - 1], items[items.size - 1])
  if amount_of(last) == 0 {
    sum_by_card(rest, card_of, amount_of, amounts)
  } else {
    sum_by_card(rest, card_of, amount_of, amounts.with_item_at(card_of(last), 0))
  }
}

// The rest is about one ride going through a pile in the deck's order. `times` has the seconds of
// each card of the deck, or `absent` if the card isn't in the pile.

pub const absent = -1

pub spec fn is_within(room: Int, times: [Int], card: Int) -> Bool {
  0 <= card < times.size and 0 <= times[card] <= room
}

// What's left of the ride when a card has its turn.
pub spec fn room_at(times: [Int], room: Int, card: Int) -> Int {
  decreases card
  claim result <= room and (room < 0 or result >= 0)

  if card <= 0 { return room }
  before = room_at(times, room, card - 1)
  if is_within(before, times, card - 1) { before - times[card - 1] } else { before }
}

// The pile without the cards that the ride takes.
pub spec fn left_by(times: [Int], room: Int) -> [Int] {
  opaque

  claim result.size == times.size
  claim every card, time in times {
    result[card] == if is_within(room_at(times, room, card), times, card) { absent } else { time }
  }

  range_list(0, times.size).map(card => if is_within(room_at(times, room, card), times, card) {
    absent
  } else {
    times[card]
  })
}

pub spec fn seconds_in_pile(times: [Int]) -> Int { times.sum(time => max(0, time)) }

// What a ride uses up is what it takes from the pile.
pub proof fn ride_takes(times: [Int], room: Int, end: Int) {
  require 0 <= end <= times.size
  decreases end
  claim seconds_in_pile(left_by(times, room)[..end])
    == seconds_in_pile(times[..end]) - (room - room_at(times, room, end))

  if end > 0 { ride_takes(times, room, end - 1) }
}

// A ride with room for the whole pile takes it all.
pub proof fn ride_takes_all(times: [Int], room: Int) {
  require seconds_in_pile(times) <= room
  claim room_at(times, room, times.size) == room - seconds_in_pile(times)
  claim every time in left_by(times, room) { time < 0 }

  prove every end in 0..times.size + 1 {
    room_at(times, room, end) == room - seconds_in_pile(times[..end])
  }
}

// A ride with room for no card takes none.
pub proof fn ride_takes_none(times: [Int], room: Int) {
  require every time in times { not (0 <= time <= room) }
  claim room_at(times, room, times.size) == room and left_by(times, room) == times
}

// A card is only turned away if every ride has less room than it needs.
pub proof fn fits_somewhere(rooms: [Int], seconds: Int, longest: Int) {
  require rooms.size > 0, seconds <= longest, seconds + (rooms.size - 1) * longest <= rooms.sum()
  claim fits(rooms, seconds)
}

// Each ride that a new card passes by leaves less room unused than that card needs.
pub proof fn little_is_lost(rooms: [Int], times: [Int], longest: Int) {
  spec count = count_fitting(rooms, times)

  require rooms.size > 0, count < times.size, every time in times { time <= longest }
  decreases rooms.size

  claim times[..count + 1].sum() + (rooms.size - 1) * longest > rooms.sum()

  earlier = rooms[..rooms.size - 1]
  if earlier.size > 0 { little_is_lost(earlier, times, longest) }
  ride_fills_up(rooms[rooms.size - 1], times, count_fitting(earlier, times))
}

proof fn ride_fills_up(room: Int, times: [Int], first: Int) {
  spec stop = stop_of(room, times, first)

  require 0 <= first, stop < times.size
  decreases times.size - first

  claim times[..stop + 1].sum() - times[..first].sum() > room

  if times[first] <= room { ride_fills_up(room - times[first], times, first + 1) }
}
