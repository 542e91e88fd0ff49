// Why searching an unsorted pile places the same cards as going through it in order.

part of cut

pub spec fn Cut.can_take(self, times: [Int]) -> Bool {
  are_times(times, @deck_size, @shortest, @layout)
}

pub spec fn Cut.is_ready(self) -> Bool {
  @size <= @tags.size
    and @size <= @seconds.size
    and @can_take(@times)
    and are_listed(@tags[..@size], @seconds[..@size], @times, @places, @layout)
}

pub spec fn Cut.is_listed(self, at: Int) -> Bool { 0 <= at < @size }

pub spec fn Cut.has_at(self, at: Int, card: Int) -> Bool {
  0 <= at < min(@size, @tags.size)
    and 0 <= card < min(@places.size, @times.size)
    and @places[card] == at
    and @layout.card_in(@tags[at]) == card
}

pub spec fn Cut.is_waiting(self, card: Int) -> Bool { (@times.get(card) else absent) >= 0 }

spec fn are_times(times: [Int], deck_size: Int, shortest: Int, layout: Layout) -> Bool {
  times.size == deck_size
    and deck_size <= layout.max_cards()
    and shortest <= 86_400
    and seconds_in_pile(times) <= u32.max_value()
    and every time in times { time == absent or (0 <= shortest <= time <= 86_400) }
}

// The lists have each waiting card at its place, and every other item counts as placed.
spec fn are_listed(
  tags: [Tag],
  seconds: [u32],
  times: [Int],
  places: [Int],
  layout: Layout,
) -> Bool {
  tags.size == seconds.size
    and tags.size % lanes == 0
    and places.size == times.size
    and (every at, tag in tags {
      card = Int(layout.card_in(tag))
      seconds[at] == placed
        or (card < times.size
          and places[card] == at
          and times[card] == seconds[at]
          and seconds[at] == layout.seconds_in(tag)
          and tag < Tag.max_value())
    })
    and every card, time in times {
      time < 0
        or (0 <= places[card] < tags.size
          and seconds[places[card]] != placed
          and layout.card_in(tags[places[card]]) == card)
    }
}

pub spec fn is_waiting_entry(entry: Entry, times: [Int], layout: Layout) -> Bool {
  times.get(layout.card_of(entry)) == Int(layout.seconds_in(tag_of(entry)))
    and tag_of(entry) < Tag.max_value()
}

// Between them, the two parts have each waiting card once.
pub spec fn are_parts(
  first: [Entry],
  second: [Entry],
  dropped: [u8],
  times: [Int],
  layout: Layout,
) -> Bool {
  dropped.size == second.size
    and (every entry in first { is_waiting_entry(entry, times, layout) })
    and (every at, entry in second {
      dropped[at] != 0
        or (is_waiting_entry(entry, times, layout)
          and layout.times_in(first, layout.card_of(entry)) == 0)
    })
    and (every card: Int {
      layout.times_in(first, card) <= 1 and layout.times_in(second, card) <= 1
    })
    and every card, time in times {
      time < 0
        or layout.times_in(first, card) == 1
        or any at, entry in second { dropped[at] == 0 and layout.card_of(entry) == card }
    }
}

spec fn place_of(card: Int, first: [Entry], second: [Entry], layout: Layout) -> Int {
  first.find_where(entry => layout.card_of(entry) == card) else {
    first.size + (second.find_where(entry => layout.card_of(entry) == card) else second.size)
  }
}

spec fn places_of(first: [Entry], second: [Entry], count: Int, layout: Layout) -> [Int] {
  opaque

  claim result.size == max(0, count)
    and every card, place in result { place == place_of(card, first, second, layout) }

  range_list(0, count).map(card => place_of(card, first, second, layout))
}

proof fn parts_are_listed(
  first: [Entry],
  second: [Entry],
  dropped: [u8],
  tags: [Tag],
  seconds: [u32],
  times: [Int],
  layout: Layout,
) {
  spec places = places_of(first, second, times.size, layout)

  require are_parts(first, second, dropped, times, layout), every time in times { time <= 86_400 }
  require tags.size == seconds.size, tags.size % lanes == 0, first.size + second.size <= tags.size
  require every at, tag in tags {
    if at < first.size {
      tag == tag_of(first[at]) and seconds[at] == layout.seconds_in(tag)
    } else if at < first.size + second.size and dropped[at - first.size] == 0 {
      tag == tag_of(second[at - first.size]) and seconds[at] == layout.seconds_in(tag)
    } else {
      seconds[at] == placed
    }
  }

  claim every at, entry in first { places.get(layout.card_of(entry)) == at }
  claim every at, entry in second {
    dropped[at] != 0 or places.get(layout.card_of(entry)) == first.size + at
  }

  claim are_listed(tags, seconds, times, places, layout)
}

// The seconds of the cards before `end` that each fit in the room, by the deck and by the lists.

spec fn fitting_sum(times: [Int], room: Int, end: Int) -> Int {
  decreases end
  claim 0 <= result <= seconds_in_pile(times[..end.clamp(0, times.size)])

  if end <= 0 { return 0 }
  fitting_sum(times, room, end - 1)
    + if is_within(room, times, end - 1) { times[end - 1] } else { 0 }
}

spec fn listed_sum(end: Tag, tags: [Tag], seconds: [u32], room: u32, count: Int) -> Int {
  decreases count
  claim result >= 0

  if not (0 < count <= min(tags.size, seconds.size)) { return 0 }
  listed_sum(end, tags, seconds, room, count - 1)
    + if tags[count - 1] < end and seconds[count - 1] <= room { Int(seconds[count - 1]) } else { 0 }
}

proof fn listed_sum_grows(end: Tag, tags: [Tag], seconds: [u32], room: u32, from: Int, to: Int) {
  require 0 <= from <= to <= min(tags.size, seconds.size)
  decreases to
  claim listed_sum(end, tags, seconds, room, from) <= listed_sum(end, tags, seconds, room, to)

  if from < to { listed_sum_grows(end, tags, seconds, room, from, to - 1) }
}

proof fn tags_split_at(layout: Layout, card: u32) {
  require card < layout.max_cards()
  claim Int(card) << layout.card_shift <= Tag.max_value()
  claim every tag: Tag {
    (tag < Int(card) << layout.card_shift) == (layout.card_in(tag) < card)
  }
}

// The same sum over the deck, of just the cards among the first `count` of the lists.
spec fn sum_of_listed(times: [Int], places: [Int], room: Int, end: Int, count: Int) -> Int {
  decreases end

  if end <= 0 { return 0 }
  sum_of_listed(times, places, room, end - 1, count)
    + if is_within(room, times, end - 1) and (places.get(end - 1) else count) < count {
      times[end - 1]
    } else {
      0
    }
}

proof fn sums_agree(
  end_tag: Tag,
  end: Int,
  tags: [Tag],
  seconds: [u32],
  times: [Int],
  places: [Int],
  room: u32,
  layout: Layout,
) {
  require are_listed(tags, seconds, times, places, layout), room < placed, 0 <= end <= times.size
  require every tag in tags { (tag < end_tag) == (layout.card_in(tag) < end) }
  claim listed_sum(end_tag, tags, seconds, room, tags.size) == fitting_sum(times, room, end)
  claim fitting_sum(times, room, end) <= seconds_in_pile(times)

  prove every count in 0..tags.size {
    sum_of_listed(times, places, room, end, count + 1)
        - sum_of_listed(times, places, room, end, count)
      == listed_sum(end_tag, tags, seconds, room, count + 1)
        - listed_sum(end_tag, tags, seconds, room, count)
  } by {
    one_more_listed(end, count, tags, seconds, times, places, room, layout)
  }

  prove every count in 0..tags.size + 1 {
    listed_sum(end_tag, tags, seconds, room, count)
      == sum_of_listed(times, places, room, end, count)
  }

  prove every card in 0..end + 1 {
    sum_of_listed(times, places, room, card, tags.size) == fitting_sum(times, room, card)
  }
}

proof fn one_more_listed(
  end: Int,
  at: Int,
  tags: [Tag],
  seconds: [u32],
  times: [Int],
  places: [Int],
  room: u32,
  layout: Layout,
) {
  require are_listed(tags, seconds, times, places, layout),
    room < placed,
    0 <= end <= times.size,
    0 <= at < tags.size
  decreases end
  claim sum_of_listed(times, places, room, end, at + 1)
    == sum_of_listed(times, places, room, end, at)
      + if layout.card_in(tags[at]) < end and seconds[at] <= room { Int(seconds[at]) } else { 0 }

  if end > 0 {
    one_more_listed(end - 1, at, tags, seconds, times, places, room, layout)
  }
}

// Going through either pile would leave the same room and the same cards.
spec fn have_same_end(times: [Int], room: Int, other: [Int], other_room: Int) -> Bool {
  room_at(times, room, times.size) == room_at(other, other_room, other.size)
    and left_by(times, room) == left_by(other, other_room)
}

spec fn without_first(times: [Int], room: Int, end: Int) -> [Int] {
  opaque

  claim result.size == times.size and seconds_in_pile(result) <= seconds_in_pile(times)
  claim every card, time in times {
    result[card] == if card < end and is_within(room, times, card) { absent } else { time }
  }

  range_list(0, times.size)
    .map(card => if card < end and is_within(room, times, card) { absent } else { times[card] })
}

// If the first cards fit together, placing them all at once changes nothing in the end.
proof fn place_first(times: [Int], room: Int, end: Int) {
  spec used = fitting_sum(times, room, end)
  spec rest = without_first(times, room, end)

  require 0 <= end <= times.size, used <= room

  claim have_same_end(rest, room - used, times, room)

  prove every card in 0..end + 1 {
    room_at(times, room, card) == room - fitting_sum(times, room, card)
  }

  nothing_fits(rest, room - used, end)
  prove every card in end..times.size + 1 {
    room_at(rest, room - used, card) == room_at(times, room, card)
  }
}

proof fn nothing_fits(times: [Int], room: Int, end: Int) {
  require 0 <= end, every card in 0..end { not is_within(room, times, card) }
  claim every card in 0..end + 1 {
    room_at(times, room, card) == room and fitting_sum(times, room, card) == 0
  }
}

// The least tag that fits is that of the first card that does.
proof fn is_the_first(
  next: Tag,
  tags: [Tag],
  seconds: [u32],
  times: [Int],
  places: [Int],
  room: u32,
  layout: Layout,
) {
  spec card = Int(layout.card_in(next))

  require are_listed(tags, seconds, times, places, layout),
    room < placed,
    has_fitting(next, tags, seconds, room)
  require every at, tag in tags { seconds[at] > room or next <= tag }

  claim is_within(room, times, card)
    and times[card] == layout.seconds_in(next)
    and tags[places[card]] == next
  claim every earlier in 0..card { not is_within(room, times, earlier) }
  claim fitting_sum(times, room, card + 1) == times[card]
}

spec fn are_placed_up_to(
  count: Int,
  end: Tag,
  tags: [Tag],
  was: [u32],
  now: [u32],
  room: u32,
) -> Bool {
  was.size == tags.size and now.size == tags.size and every at, tag in tags {
    now[at] == if at < count and tag < end and was[at] <= room { placed } else { was[at] }
  }
}

spec fn has_fitting(tag: Tag, tags: [Tag], seconds: [u32], room: u32) -> Bool {
  any at in 0..min(tags.size, seconds.size) { tags[at] == tag and seconds[at] <= room }
}

// Each lane has the least tag that fits, of its share of the first `count`.
spec fn are_firsts(
  firsts: [Tag; lanes],
  count: Int,
  tags: [Tag],
  seconds: [u32],
  room: u32,
) -> Bool {
  (every first in firsts {
    first == Tag.max_value() or has_fitting(first, tags, seconds, room)
  })
    and every at in 0..min(count, min(tags.size, seconds.size)) {
      seconds[at] > room or firsts[at % lanes] <= tags[at]
    }
}
