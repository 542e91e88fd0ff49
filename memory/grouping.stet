// Groups a log by card without sorting it: one pass counts each card's steps, and a second puts
// them in place.

part proofs/grouping

import ./history {
  CardId, Day, History, Review, Step, Track, Trail, after_listed, are_laid_out, has_trail,
  have_same_reviews, histories_agree, hold_walks, holds, is_in_order, order_is_ignored,
  plain_history_of, walk, walk_grows, walk_on, walks_are_tracks,
}

pub fn history_of(reviews: [Review]) -> History {
  claim result.follows(reviews)
  claim same as plain_history_of

  if reviews.is_empty() or reviews.size > u32.max_value() { return plain_history_of(reviews) }
  if group(reviews) is some(history) {
    proof walks_are_tracks(reviews, reviews)
    proof histories_agree(history, plain_history_of(reviews), reviews)
    return history
  }

  var sorted = copy reviews
  sorted.sort_by_int(review => Int(review.day))
  history = group(sorted) else panic("each card's reviews are now in order")
  proof walks_are_tracks(sorted, reviews)
  proof histories_agree(history, plain_history_of(reviews), reviews)
  history
}

// Returns none if some card's reviews aren't in order of day.
fn group(reviews: [Review]) -> History? {
  require 0 < reviews.size <= u32.max_value()
  claim (result is not none) == is_in_order(reviews)
  claim if result is some(history) { hold_walks(history.trails, history.steps, reviews) }

  slots = slots_for(reviews)
  tallies = try tally_up(reviews, slots)
  (trails, cursors, total) = lay_out(tallies, slots)
  steps = place_steps(reviews, slots, cursors, total, tallies)
  prove every at, review in reviews {
    tallies[slots.of_review(at, review)].is_seen and has_trail(trails, review.card)
  }

  History(trails, steps)
}

// Each card has its own slot, and the slots are in order of card. Ids that are close together can
// be their own slots, in no more memory than the log takes. Others have to be listed.
type Slots = by_id(CardId, Size) | listed(List<CardId>, List<u32>)

inline fn Slots.size(self) -> Size {
  match self {
    :by_id(_, size) => size
    :listed(ids, _) => ids.size
  }
}

inline fn Slots.card(self, slot: Int) -> CardId {
  match self {
    :by_id(lowest, _) => lowest + slot
    :listed(ids, _) => ids[slot]
  }
}

inline fn Slots.of_review(self, at: Int, review: Review) -> Int {
  match self {
    :by_id(lowest, _) => review.card - lowest
    :listed(_, of_reviews) => of_reviews[at]
  }
}

fn slots_for(reviews: [Review]) -> Slots {
  require 0 < reviews.size <= u32.max_value()
  claim result.are_in_order() and result.cover(reviews) and result.size() <= reviews.size

  var lowest = Int.max_value(), highest = Int.min_value()
  for review in reviews {
    (lowest, highest) = (min(lowest, review.card), max(highest, review.card))
  }

  if highest.checked_sub(lowest) is some(span) and span < reviews.size {
    return :by_id(lowest, span + 1)
  }

  // The cards are numbered as they're met, and then again in order.
  var numbers = Map<CardId, u32>(), numbered = List.filled(reviews.size, u32(0))
  for at, review in reviews {
    invariant numbers.size <= at and numbered.size == reviews.size
    invariant every number, entry in numbers.entry_list() { entry.value == number }
    invariant every i in 0..at { numbers.get(reviews[i].card) == numbered[i] }

    numbered[at] = numbers.get_or_insert(review.card, u32(numbers.size))
  }

  var ids = numbers.keys(), slots = List.filled(numbers.size, u32(0))
  ids.sort()
  prove every j in 0..ids.size {
    every i in 0..j { ids[i] < ids[j] }
  }

  prove every id, _ in numbers { ids.has(id) }
  for slot, id in ids {
    invariant every done in 0..slot {
      numbers.get(ids[done]) is some(number) and number < slots.size and slots[number] == done
    }

    slots[numbers.get(id) else panic("it's a key")] = u32(slot)
  }

  prove every at, number in numbered {
    number < slots.size and slots[number] < ids.size and ids[slots[number]] == reviews[at].card
  }

  for edit number in numbered { number = slots[number] }
  :listed(ids, numbered)
}

data Tally {
  first_day: Day = 0,
  last_day: Day = 0,
  steps: u32 = 0,
  is_seen: Bool = false,
  first_recalled: Bool = false,
}

// Returns none if some card's reviews aren't in order of day.
fn tally_up(reviews: [Review], slots: Slots) -> List<Tally>? {
  require reviews.size <= u32.max_value()
  proved require slots.are_in_order() and slots.cover(reviews)
  claim (result is not none) == is_in_order(reviews)
  claim if result is some(tallies) { are_tallies(tallies, reviews, slots) }

  var tallies = List.filled(slots.size(), Tally {})
  for at, review in reviews {
    // Each tally sums up its card's reviews so far.
    invariant is_in_order(reviews[..at]) and are_tallies(tallies, reviews[..at], slots)

    edit tally = tallies[slots.of_review(at, review)]
    if not tally.is_seen {
      day = review.day
      tally = Tally {
        first_day: day,
        last_day: day,
        is_seen: true,
        first_recalled: review.recalled,
      }
    } else {
      if review.day < tally.last_day { return none }
      tally.steps += u32(review.day > tally.last_day)
      tally.last_day = review.day
      if review.day == tally.first_day and not review.recalled { tally.first_recalled = false }
    }
  }

  tallies
}

// Where a card's next step goes.
data Cursor { last_day: Day, at: u32 }

// Returns a trail for each card, a cursor for each slot, and the number of steps.
fn lay_out(tallies: [Tally], slots: Slots) -> (List<Trail>, List<Cursor>, Size) {
  proved require slots.are_in_order()
    and tallies.size == slots.size()
    and steps_in(tallies) <= u32.max_value()
  proved require every tally in tallies { tally.is_seen or tally.steps == 0 }
  claim are_laid_out(result.0, result.2) and make_room(result.1, tallies, result.2)
  claim are_trails(result.0, result.1, tallies, slots)

  var trails = List<Trail>(), cursors = List<Cursor>(), total: Size = 0
  trails.reserve_exact(tallies.count(tally => tally.is_seen))
  cursors.reserve_exact(tallies.size)
  for slot, Tally { first_day, last_day, steps, is_seen, first_recalled } in tallies {
    invariant total == steps_in(tallies[..slot]) and trails.size <= slot and cursors.size == slot
    invariant are_trails(trails, cursors, tallies[..slot], slots)

    cursors.push(Cursor { last_day: first_day, at: u32(total) })
    if not is_seen { continue }
    card = slots.card(slot)
    trails.push(Trail { card, start: total, end: total + steps, last_day, first_recalled })
    total += steps
  }

  (trails, cursors, total)
}

fn place_steps(
  reviews: [Review],
  slots: Slots,
  take cursors: List<Cursor>,
  total: Size,
  tallies: [Tally],
) -> List<Step> {
  proved require slots.are_in_order() and slots.cover(reviews) and is_in_order(reviews)
  proved require are_tallies(tallies, reviews, slots) and make_room(cursors, tallies, total)
  claim result.size == total
  claim every slot, cursor in old cursors {
    has_steps(result, cursor.at, walk(reviews, slots.id(slot)))
  }

  spec firsts = cursors
  var steps = List.filled(total, Step(1, true))
  for at, review in reviews {
    invariant steps.size == total and cursors.size == firsts.size
    invariant every slot, first in firsts {
      cursors[slot].is_after(first, walk(reviews[..at], slots.id(slot)))
    }

    invariant every slot, first in firsts {
      has_steps(steps, first.at, walk(reviews[..at], slots.id(slot)))
    }

    prove every slot in 0..slots.size() {
      identical(
        walk(reviews[..at + 1], slots.id(slot)),
        if slots.id(slot) == review.card {
          after_listed(walk(reviews[..at], review.card), review)
        } else {
          walk(reviews[..at], slots.id(slot))
        },
      )
    } by {
      walk_on(reviews, at, slots.id(slot))
    }

    prove every slot in 0..slots.size() {
      size_of(walk(reviews[..at], slots.id(slot))) <= tallies[slot].steps
    } by {
      walk_grows(reviews, at, slots.id(slot))
    }

    proof walk_grows(reviews, at + 1, review.card)
    own = slots.of_review(at, review)
    edit cursor = cursors[own]
    if review.day != cursor.last_day {
      steps[cursor.at] = Step(Int(review.day) - Int(cursor.last_day), review.recalled)
      cursor = Cursor { last_day: review.day, at: cursor.at + 1 }
    } else if not review.recalled and review.day != tallies[own].first_day {
      steps[cursor.at - 1] = steps[cursor.at - 1].as_lapse()
    }
  }

  steps
}
