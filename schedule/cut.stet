// Finds which cards of a pile a ride has room for. The answer is that of going through them in the
// deck's order, but the pile isn't sorted: vector sums search it for where the ride fills up.

part proofs/cut

import cpu/simd512

import ./entry { Entry, Layout, Tag, no_card_twice, tag_of }
import ./rooms { absent, is_within, left_by, room_at, seconds_in_pile }

const lanes = 16

// Stands for the seconds of a card that has its place. It fits in no room.
const placed = u32.max_value()

pub type Cut {
  pub readonly layout: Layout,
  pub readonly deck_size: u32,
  // The seconds of the deck's shortest review.
  pub readonly shortest: u32,
  // How much of the lists is in use. It's padded to whole rows, with cards that have their place.
  size: Size = 0,
  tags: List<Tag> = [],
  seconds: List<u32> = [],
  // For each card of the deck: its seconds if it's still waiting here, and where it's listed.
  pub readonly times: ProofOnly<List<Int>> = proof_only([]),
  places: ProofOnly<List<Int>> = proof_only([]),
}

pub fn Cut.new(layout: Layout, deck_size: u32, shortest: u32) -> Cut {
  Cut { layout, deck_size, shortest }
}

// Starts on a pile that's in two parts. `dropped` marks the cards of the second to leave out.
pub simd fn Cut.start(
  edit self,
  first: [Entry],
  second: [Entry],
  dropped: [u8],
  times: ProofOnly<List<Int>>,
) {
  require dropped.size == second.size
  proved require @can_take(times) and are_parts(first, second, dropped, times, @layout)
  claim @is_ready() and @times == times
  claim every at in 0..first.size + second.size { @is_listed(at) }
  claim every at, entry in first { @has_at(at, @layout.card_of(entry)) }
  claim every at, entry in second {
    if dropped[at] == 0 { @has_at(first.size + at, @layout.card_of(entry)) }
  }

  simd512.enable()
  count = first.size + second.size
  @size = count.round_up(lanes)
  @tags.grow_to(count + lanes, 0)
  @seconds.grow_to(count + lanes, placed)
  unpack(first, @layout, edit @tags[..first.size], edit @seconds[..first.size], _ => false)
  unpack(
    second,
    @layout,
    edit @tags[first.size..count],
    edit @seconds[first.size..count],
    at => dropped[at] != 0,
  )
  @seconds[count..count + lanes].copy_from([placed; lanes])
  @times = times
  @places = proof_only(places_of(first, second, times.size, @layout))
  proof parts_are_listed(first, second, dropped, @tags[..@size], @seconds[..@size], times, @layout)
}

inline fn unpack(
  entries: [Entry],
  layout: Layout,
  edit tags: [Tag],
  edit seconds: [u32],
  is_dropped: fn(Int) -> Bool,
) {
  require tags.size == entries.size, seconds.size == entries.size
  claim every at, entry in entries {
    tags[at] == tag_of(entry)
      and seconds[at] == if is_dropped(at) { placed } else { layout.seconds_in(tag_of(entry)) }
  }

  if entries.size < lanes {
    for at, entry in entries {
      tags[at] = tag_of(entry)
      seconds[at] = if is_dropped(at) { placed } else { layout.seconds(tag_of(entry)) }
    }

    return
  }

  // The last row overlaps the one before.
  for step in 0..entries.size by lanes {
    at = min(step, entries.size - lanes)
    var row = [Tag(0); lanes]
    for k in 0..lanes { row[k] = tag_of(entries[at + k]) }
    for k in 0..lanes { tags[at + k] = row[k] }

    for k in 0..lanes {
      seconds[at + k] = if is_dropped(at + k) { placed } else { layout.seconds(row[k]) }
    }
  }
}

pub inline fn Cut.is_placed(self, at: Int) -> Bool {
  proved require @is_ready() and @is_listed(at)
  claim every card: Int {
    if @has_at(at, card) { result == (@times[card] < 0) }
  }

  @seconds[at] == placed
}

// Gives a place to each card in turn that still fits, and returns the room that's left.
pub simd fn Cut.fill(edit self, ride_room: u32) -> u32 {
  proved require @is_ready() and ride_room <= 86_400
  claim result == room_at(old @times, ride_room, @deck_size)
    and @times == left_by(old @times, ride_room)
  claim @is_ready()
  claim every at: Int {
    every card: Int { @has_at(at, card) == (old self).has_at(at, card) }
  }

  claim every at: Int { @is_listed(at) == (old self).is_listed(at) }

  simd512.enable()
  tags = @tags[..@size]
  edit seconds = @seconds[..@size]
  var room = ride_room
  spec var times: List<Int> = @times
  spec var turn = 0
  while room >= @shortest {
    invariant room <= ride_room
      and seconds.size == tags.size
      and are_listed(tags, seconds, times, @places, @layout)
    invariant are_times(times, @deck_size, @shortest, @layout)
      and have_same_end(times, room, @times, ride_room)
    invariant 0 <= turn <= times.size and every card in 0..turn { not is_within(room, times, card) }
    decreases times.size - turn

    (low, used) =
      longest_run(tags, seconds, room, @layout, @deck_size, @shortest, proof_only(times), @places)
    if low > 0 {
      proof tags_split_at(@layout, low)
      place_before(low << @layout.card_shift, tags, edit seconds, room)
    }

    proof place_first(times, room, low)
    spec times = without_first(times, room, low)
    room -= used

    next = first_that_fits(tags, seconds, room) else break

    spec card = Int(@layout.card_in(next))
    proof is_the_first(next, tags, seconds, times, @places, room, @layout)
    place_before(next + 1, tags, edit seconds, room)
    proof place_first(times, room, card + 1)
    spec times = without_first(times, room, card + 1)
    spec turn = card + 1
    room -= @layout.seconds(next)
  }

  proof nothing_fits(times, room, times.size)
  @times = proof_only(times)
  room
}

// Returns a card such that all those before it fit together, and their seconds. It stops short of
// the last few, which are quicker to find one at a time.
inline fn longest_run(
  tags: [Tag],
  seconds: [u32],
  room: u32,
  layout: Layout,
  deck_size: u32,
  shortest: u32,
  times: ProofOnly<List<Int>>,
  places: ProofOnly<List<Int>>,
) -> (u32, u32) {
  require tags.size == seconds.size
  proved require are_listed(tags, seconds, times, places, layout)
    and are_times(times, deck_size, shortest, layout)
    and room <= 86_400
  claim (result.0 == 0 or result.0 < deck_size)
    and result.1 <= room
    and result.1 == fitting_sum(times, room, result.0)

  var low: u32 = 0, high = deck_size, used: u32 = 0
  while high - low > 1 and room - used >= 3 * shortest {
    invariant (low == 0 or low < high)
      and high <= deck_size
      and used <= room
      and used == fitting_sum(times, room, low)
    decreases high - low

    middle = low + (high - low) / 2
    proof tags_split_at(layout, middle)
    proof sums_agree(
      middle << layout.card_shift,
      middle,
      tags,
      seconds,
      times,
      places,
      room,
      layout,
    )
    sum = seconds_before(middle << layout.card_shift, tags, seconds, room)
    (low, used, high) = if sum <= room { (middle, sum, high) } else { (low, used, middle) }
  }

  (low, used)
}

// Moves the cards that have a place from the pile's first part to `done`.
pub fn Cut.split(self, edit pile: List<Entry>, edit done: List<Entry>) {
  proved require @is_ready() and every at, entry in pile { @has_at(at, @layout.card_of(entry)) }
  claim pile == (old pile).filter(entry => @is_waiting(@layout.card_of(entry)))
  claim done == (old pile).filter(entry => not @is_waiting(@layout.card_of(entry)))

  done.grow_to(pile.size, 0)
  var done_size: Size = 0
  for at, seconds in @seconds[..pile.size] {
    invariant every i in at..pile.size { pile[i] == (old pile)[i] }
    invariant pile[..at - done_size]
      == (old pile)[..at].filter(entry => @is_waiting(@layout.card_of(entry)))
    invariant done[..done_size]
      == (old pile)[..at].filter(entry => not @is_waiting(@layout.card_of(entry)))

    entry = pile[at]
    pile[at - done_size] = entry
    done[done_size] = entry
    done_size += Int(seconds == placed)
  }

  pile.truncate(pile.size - done_size)
  done.truncate(done_size)
}

// These three leave out any card that's too long for the room by itself.

inline fn seconds_before(end: Tag, tags: [Tag], seconds: [u32], room: u32) -> u32 {
  require tags.size == seconds.size
  proved require tags.size % lanes == 0
    and listed_sum(end, tags, seconds, room, tags.size) <= u32.max_value()
  claim result == listed_sum(end, tags, seconds, room, tags.size)

  var sums = [u32(0); lanes], at: Size = 0
  while at + lanes <= tags.size {
    invariant at % lanes == 0
      and at <= tags.size
      and sums.sum() == listed_sum(end, tags, seconds, room, at)

    for k in 0..lanes {
      invariant sums.sum() == listed_sum(end, tags, seconds, room, at + k)

      // This is proved not to wrap, so it's spared a guard.
      proof listed_sum_grows(end, tags, seconds, room, at + k + 1, tags.size)
      sums[k] = sums[k]
        +% if (tags[at + k] < end) & (seconds[at + k] <= room) { seconds[at + k] } else { 0 }
    }

    at += lanes
  }

  var sum = 0
  for k in 0..lanes { sum += sums[k] }

  u32(sum)
}

inline fn place_before(end: Tag, tags: [Tag], edit seconds: [u32], room: u32) {
  require tags.size == seconds.size
  proved require tags.size % lanes == 0
  claim are_placed_up_to(tags.size, end, tags, old seconds, seconds, room)

  var at: Size = 0
  while at + lanes <= tags.size {
    invariant at % lanes == 0
      and at <= tags.size
      and are_placed_up_to(at, end, tags, old seconds, seconds, room)

    for k in 0..lanes {
      fits = (tags[at + k] < end) & (seconds[at + k] <= room)
      seconds[at + k] = if fits { placed } else { seconds[at + k] }
    }

    at += lanes
  }
}

inline fn first_that_fits(tags: [Tag], seconds: [u32], room: u32) -> Tag? {
  require tags.size == seconds.size
  proved require tags.size % lanes == 0
  claim every at, tag in tags { seconds[at] > room or (result else Tag.max_value()) <= tag }
  claim if result is some(first) {
    first < Tag.max_value() and has_fitting(first, tags, seconds, room)
  }

  // No card in a pile has this tag, since it would have had the most reviews that there can be.
  no_tag = Tag.max_value()
  var firsts = [no_tag; lanes], at: Size = 0
  while at + lanes <= tags.size {
    invariant at % lanes == 0 and at <= tags.size and are_firsts(firsts, at, tags, seconds, room)

    for k in 0..lanes {
      firsts[k] = if seconds[at + k] <= room { min(firsts[k], tags[at + k]) } else { firsts[k] }
    }

    at += lanes
  }

  var first = no_tag
  for k in 0..lanes {
    invariant (first == no_tag or has_fitting(first, tags, seconds, room))
      and every i in 0..k { first <= firsts[i] }

    first = min(first, firsts[k])
  }

  if first == no_tag { none } else { first }
}
