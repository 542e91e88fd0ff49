// What each pass of the grouping knows.

part of grouping

spec fn Slots.id(self, slot: Int) -> CardId {
  match self {
    :by_id(lowest, _) => (lowest + slot).clamp(Int.min_value(), Int.max_value())
    :listed(ids, _) => ids.get(slot) else 0
  }
}

spec fn Slots.are_in_order(self) -> Bool {
  match self {
    :by_id(lowest, size) => lowest + size - 1 <= Int.max_value()
    :listed(ids, _) => every j in 0..ids.size {
      every i in 0..j { ids[i] < ids[j] }
    }
  }
}

spec fn Slots.cover(self, reviews: [Review]) -> Bool {
  match self {
    :by_id(lowest, size) => every review in reviews { lowest <= review.card < lowest + size }
    :listed(ids, of_reviews) => of_reviews.size == reviews.size
      and every at, review in reviews { ids.get(of_reviews[at]) == review.card }
  }
}

spec fn steps_in(tallies: [Tally]) -> Int { tallies.sum(tally => Int(tally.steps)) }

spec fn size_of(track: Track?) -> Int {
  if track is some(own) { own.steps.size } else { 0 }
}

spec fn Tally.is_of(self, track: Track?) -> Bool {
  own = track else return not @is_seen and @steps == 0
  @is_seen
    and @first_day == own.first_day
    and @last_day == own.last_day
    and @first_recalled == own.first_recalled
    and @steps == own.steps.size
}

spec fn are_tallies(tallies: [Tally], reviews: [Review], slots: Slots) -> Bool {
  tallies.size == slots.size()
    and steps_in(tallies) <= reviews.size
    and every slot, tally in tallies { tally.is_of(walk(reviews, slots.id(slot))) }
}

// Each cursor is at the start of a stretch of its own, with room for its card's steps.
spec fn make_room(cursors: [Cursor], tallies: [Tally], total: Int) -> Bool {
  cursors.size == tallies.size
    and total <= u32.max_value()
    and (every slot, cursor in cursors {
      cursor.last_day == tallies[slot].first_day and cursor.at + tallies[slot].steps <= total
    })
    and every j in 0..cursors.size {
      every i in 0..j { cursors[i].at + tallies[i].steps <= cursors[j].at }
    }
}

spec fn are_trails(trails: [Trail], cursors: [Cursor], tallies: [Tally], slots: Slots) -> Bool {
  cursors.size == tallies.size
    and (every slot, tally in tallies {
      if tally.is_seen { has_trail(trails, slots.id(slot)) }
    })
    and every trail in trails {
      any slot, tally in tallies {
        tally.is_seen
          and trail.card == slots.id(slot)
          and trail.start == cursors[slot].at
          and trail.end == trail.start + tally.steps
          and trail.last_day == tally.last_day
          and trail.first_recalled == tally.first_recalled
      }
    }
}

spec fn Cursor.is_after(self, first: Cursor, track: Track?) -> Bool {
  @at == first.at + size_of(track)
    and @last_day == if track is some(own) { own.last_day } else { first.last_day }
}

spec fn has_steps(steps: [Step], start: u32, track: Track?) -> Bool {
  own = track else return true
  start + own.steps.size <= steps.size
    and every k, step in own.steps { identical(steps[start + k], step) }
}

pub proof fn order_changes_no_history(a: [Review], b: [Review]) {
  require a.size <= Size.max_items(), b.size <= Size.max_items(), have_same_reviews(a, b)
  claim identical(history_of(a), history_of(b))

  // Both logs have the same tracks, and only one history holds those.
  order_is_ignored(a, b)
  histories_agree(history_of(a), history_of(b), a)
}
