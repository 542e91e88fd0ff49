// Groups a log by card without sorting it: one pass counts each card's steps, and a second puts
// them in place.

import ./history { CardId, Day, History, Review, Step, Trail, plain_history_of }

pub fn history_of(reviews: [Review]) -> History {
  tested claim same as plain_history_of

  if reviews.is_empty() or reviews.size > u32.max_value() { return plain_history_of(reviews) }
  if group(reviews) is some(history) { return history }

  var sorted = copy reviews
  sorted.sort_by_int(review => Int(review.day))
  group(sorted) else panic("each card's reviews are now in order")
}

// Returns none if some card's reviews aren't in order of day.
fn group(reviews: [Review]) -> History? {
  var lowest = Int.max_value(), highest = Int.min_value()
  for review in reviews {
    (lowest, highest) = (min(lowest, review.card), max(highest, review.card))
  }

  // Ids that are close together can be their own slots, in no more memory than the log takes.
  if highest.checked_sub(lowest) is some(span) and span < reviews.size {
    return group_in_slots(reviews, span + 1, at => reviews[at].card - lowest, slot => lowest + slot)
  }

  var numbers = Map<CardId, u32>()
  numbered = reviews.map(review => numbers.get_or_insert(review.card, u32(numbers.size)))
  var ids = numbers.keys(), slots = List.filled(numbers.size, u32(0))
  ids.sort()
  for slot, id in ids { slots[numbers.get(id) else panic("it's a key")] = u32(slot) }
  group_in_slots(reviews, ids.size, at => slots[numbered[at]], slot => ids[slot])
}

data Tally {
  first_day: Day = 0,
  last_day: Day = 0,
  steps: u32 = 0,
  is_seen: Bool = false,
  first_recalled: Bool = false,
}

// Where a card's next step goes.
data Cursor { last_day: Day, at: u32 }

// Each card has its own slot, and the slots are in order of card.
inline fn group_in_slots(
  reviews: [Review],
  slots: Size,
  slot_of_review: fn(Int) -> Int,
  card_in_slot: fn(Int) -> CardId,
) -> History? {
  var tallies = List.filled(slots, Tally {}), cards = 0
  for at, review in reviews {
    edit tally = tallies[slot_of_review(at)]
    if not tally.is_seen {
      day = review.day
      tally = Tally {
        first_day: day,
        last_day: day,
        is_seen: true,
        first_recalled: review.recalled,
      }

      cards += 1
    } else {
      if review.day < tally.last_day { return none }
      tally.steps += u32(review.day > tally.last_day)
      tally.last_day = review.day
    }
  }

  var trails = List<Trail>(), cursors = List<Cursor>(), total: Size = 0
  trails.reserve_exact(cards)
  cursors.reserve_exact(slots)
  for slot, Tally { first_day, last_day, steps, is_seen, first_recalled } in take tallies {
    cursors.push(Cursor { last_day: first_day, at: u32(total) })
    if not is_seen { continue }
    card = card_in_slot(slot)
    trails.push(Trail { card, start: total, end: total + steps, last_day, first_recalled })
    total += steps
  }

  var steps = List.filled(total, Step(1, true))
  for at, review in reviews {
    edit cursor = cursors[slot_of_review(at)]
    if review.day == cursor.last_day { continue }
    steps[cursor.at] = Step(Int(review.day) - Int(cursor.last_day), review.recalled)
    cursor = Cursor { last_day: review.day, at: cursor.at + 1 }
  }

  History { trails, steps }
}
