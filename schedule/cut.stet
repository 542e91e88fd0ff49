// Finds which cards of a pile a ride has room for. The answer is that of going through them in the
// deck's order, but the pile isn't sorted: vector sums search it for where the ride fills up.

import cpu/simd512

import ./entry { Entry, Layout, Tag, tag_of }

const lanes = 16

// Stands for the seconds of a card that has its place. It fits in no room.
const placed = u32.max_value()

pub type Cut {
  layout: Layout,
  deck_size: u32,
  // The seconds of the deck's shortest review.
  pub readonly shortest: u32,
  // How much of the lists is in use. It's padded to whole rows, with cards that have their place.
  size: Size = 0,
  tags: List<Tag> = [],
  seconds: List<u32> = [],
}

pub fn Cut.new(layout: Layout, deck_size: u32, shortest: u32) -> Cut {
  Cut { layout, deck_size, shortest }
}

// Starts on a pile that's in two parts. `dropped` marks the cards of the second to leave out.
pub simd fn Cut.start(edit self, first: [Entry], second: [Entry], dropped: [u8]) {
  require dropped.size == second.size

  simd512.enable()
  count = first.size + second.size
  @size = count.round_up(lanes)
  @tags.grow_to(count + lanes, 0)
  @seconds.grow_to(count + lanes, placed)
  unpack(first, @layout, edit @tags[..first.size], edit @seconds[..first.size], _ => false)
  unpack(
    second,
    @layout,
    edit @tags[first.size..count],
    edit @seconds[first.size..count],
    at => dropped[at] != 0,
  )
  @seconds[count..count + lanes].copy_from([placed; lanes])
}

inline fn unpack(
  entries: [Entry],
  layout: Layout,
  edit tags: [Tag],
  edit seconds: [u32],
  is_dropped: fn(Int) -> Bool,
) {
  require tags.size == entries.size, seconds.size == entries.size

  if entries.size < lanes {
    for at, entry in entries {
      tags[at] = tag_of(entry)
      seconds[at] = if is_dropped(at) { placed } else { layout.seconds(tag_of(entry)) }
    }

    return
  }

  // The last row overlaps the one before.
  for step in 0..entries.size by lanes {
    at = min(step, entries.size - lanes)
    var row = [Tag(0); lanes]
    for k in 0..lanes { row[k] = tag_of(entries[at + k]) }
    for k in 0..lanes { tags[at + k] = row[k] }
    for k in 0..lanes {
      seconds[at + k] = if is_dropped(at + k) { placed } else { layout.seconds(row[k]) }
    }
  }
}

pub inline fn Cut.is_placed(self, at: Int) -> Bool { @seconds[at] == placed }

// Gives a place to each card in turn that still fits, and returns the room that's left.
pub simd fn Cut.fill(edit self, ride_room: u32) -> u32 {
  simd512.enable()
  tags = @tags[..@size]
  edit seconds = @seconds[..@size]
  var room = ride_room

  // Each pass places at least one card.
  for _ in 0..tags.size {
    if room < @shortest { break }

    // All the cards before `low` fit together. The last few are quicker to find one at a time.
    var low: u32 = 0, high = @deck_size, used: u32 = 0
    while high - low > 1 and room - used >= 3 * @shortest {
      middle = low + (high - low) / 2
      sum = seconds_before(middle << @layout.card_shift, tags, seconds, room)
      (low, used, high) = if sum <= room { (middle, sum, high) } else { (low, used, middle) }
    }

    if low > 0 {
      place_before(low << @layout.card_shift, tags, edit seconds, room)
    }

    room -= used

    next = first_that_fits(tags, seconds, room) else break
    place_before(next + 1, tags, edit seconds, room)
    room -= @layout.seconds(next)
  }

  room
}

// Moves the cards that have a place from the pile's first part to `done`.
pub fn Cut.split(self, edit pile: List<Entry>, edit done: List<Entry>) {
  done.grow_to(pile.size, 0)
  var done_size: Size = 0
  for at, seconds in @seconds[..pile.size] {
    entry = pile[at]
    pile[at - done_size] = entry
    done[done_size] = entry
    done_size += Int(seconds == placed)
  }

  pile.truncate(pile.size - done_size)
  done.truncate(done_size)
}

// These three leave out any card that's too long for the room by itself.

inline fn seconds_before(end: Tag, tags: [Tag], seconds: [u32], room: u32) -> u32 {
  require tags.size == seconds.size

  var sums = [u32(0); lanes], at: Size = 0
  while at + lanes <= tags.size {
    for k in 0..lanes {
      sums[k] += if (tags[at + k] < end) & (seconds[at + k] <= room) { seconds[at + k] } else { 0 }
    }

    at += lanes
  }

  var sum = 0
  for k in 0..lanes { sum += sums[k] }
  u32(sum)
}

inline fn place_before(end: Tag, tags: [Tag], edit seconds: [u32], room: u32) {
  require tags.size == seconds.size

  var at: Size = 0
  while at + lanes <= tags.size {
    for k in 0..lanes {
      fits = (tags[at + k] < end) & (seconds[at + k] <= room)
      seconds[at + k] = if fits { placed } else { seconds[at + k] }
    }

    at += lanes
  }
}

inline fn first_that_fits(tags: [Tag], seconds: [u32], room: u32) -> Tag? {
  require tags.size == seconds.size

  // No card in a pile has this tag, since it would have had the most reviews that there can be.
  no_tag = Tag.max_value()
  var firsts = [no_tag; lanes], at: Size = 0
  while at + lanes <= tags.size {
    for k in 0..lanes {
      firsts[k] = if seconds[at + k] <= room { min(firsts[k], tags[at + k]) } else { firsts[k] }
    }

    at += lanes
  }

  var first = no_tag
  for k in 0..lanes { first = min(first, firsts[k]) }
  if first == no_tag { none } else { first }
}
