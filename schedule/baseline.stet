// What all of a trial's futures have in common.
//
// A card has the same luck at every pace, so its reviews only differ once it's kept waiting. The
// baseline has every review of the cards that she has already seen, supposing that each is on the
// first day with a ride after it falls due. A future only has to work out its new cards, and the
// few old ones that it holds back.

import ./calendar { Calendar, Change }
import ./entry { Entry, Layout, tag_of }
import ./new_cards { NewCards }
import ./simulation { Rides }
import ./start { Start }

pub data Load { cards: Int = 0, seconds: Int = 0 }

// A card's next review: its position among the baseline's entries, and its pile. No review comes
// next at position 0, so that stands for none.
data Link { at: u32 = 0, pile: u32 = 0 }

pub type Baseline {
  pub readonly trial: Size,
  pub readonly new_cards: NewCards,
  // It supposes nothing about the cards in later piles.
  pub readonly reviewed_piles: Size = 0,
  layout: Layout,
  // The card as it falls due, for each review. Pile p is from bounds[p] up to bounds[p + 1].
  entries: List<Entry> = [],
  links: List<Link> = [],
  bounds: List<Size> = [0],
  loads: List<Load> = [],
}

// Returns the baselines of `count` trials, for paces up to `fastest`.
pub fn baselines_of(
  start: Start,
  rides: Rides,
  first: Size,
  count: Size,
  fastest: Size,
) -> List<Baseline> {
  var riding_days = 0
  for day in 0..start.days() { riding_days += Int(not rides.on(day).is_empty()) }
  most_new_cards = min(fastest, start.unseen.size) * riding_days

  // The large lists are made here, since each thread would keep its own once they were freed.
  size = 2 * start.piles.sum(pile => pile.size)
  var baselines = List.filled_by(count, at => {
    new_cards = NewCards(start, first + at, most_new_cards)
    var baseline = Baseline { trial: first + at, new_cards, layout: start.learner.layout }
    baseline.entries.reserve_exact(size)
    baseline.links.reserve_exact(size)
    baseline
  })

  baselines.parallel_each((_, edit baseline) => baseline.play(start, rides))
  baselines
}

fn Baseline.play(edit self, start: Start, rides: Rides) {
  var calendar = Calendar(start.todays_pile, start.days(), 0)

  // One more than the position of each card's latest entry.
  var latest = List.filled(start.deck_size, u32(0))
  spec var marks = start.course.marks
  for pile, first_due in start.piles {
    calendar.piles[pile].extend(first_due)
    @add_pile(calendar.piles[pile], edit latest)

    day = start.due_days[pile]
    if day < 0 or rides.on(day).is_empty() or @entries.size > start.baseline_reviews { continue }
    spec change = Change {
      course: start.course,
      day,
      before: marks,
      after: start.course.all_reviewed(day, @trial, marks),
    }

    for due in @reviewed_piles..=pile {
      var entries = calendar.piles[due].take()
      calendar.review(
        edit entries,
        start.learner,
        @trial,
        pile,
        day - start.due_days[due],
        proof_only(change),
      )
    }

    @reviewed_piles = pile + 1
    spec marks = change.after
  }
}

fn Baseline.add_pile(edit self, entries: [Entry], edit latest: [u32]) {
  first = @entries.size
  @entries.extend(entries)
  @links.grow_to(@entries.size, Link {})
  var seconds = 0
  for offset, entry in entries {
    seconds += @layout.seconds(tag_of(entry))
    at = u32(first + offset)
    before = replace(edit latest[@layout.card(tag_of(entry))], at + 1)
    if before > 0 { @links[before - 1] = Link { at, pile: u32(@loads.size) } }
  }

  @bounds.push(@entries.size)
  @loads.push(Load { cards: entries.size, seconds })
}

pub fn Baseline.entries_of(self, pile: Size) -> [Entry] {
  @entries[@bounds[pile]..@bounds[pile + 1]]
}

// The part of a baseline that's still to come in one future.
pub type Remainder {
  // For each pile.
  pub readonly loads: List<Load> = [],
  // For each entry, 1 if its card was held back earlier, so that this review won't happen.
  dropped: List<u8> = [],
  held: List<u32> = [],
}

pub fn Remainder.new() -> Remainder { Remainder {} }

pub fn Remainder.reset(edit self, baseline: Baseline) {
  @loads.clear()
  @loads.extend(baseline.loads)
  @dropped.clear()
  @dropped.grow_to(baseline.entries.size, 0)
}

pub fn Remainder.dropped_of(self, baseline: Baseline, pile: Size) -> [u8] {
  @dropped[baseline.bounds[pile]..baseline.bounds[pile + 1]]
}

// Says that the pile's cards were reviewed, as the baseline supposed.
pub fn Remainder.finish(edit self, pile: Size) { @loads[pile] = Load {} }

// Finishes a pile, of which only some cards had a place. The rest go to `waiting`, and their later
// reviews are dropped.
pub inline fn Remainder.hold_back(
  edit self,
  baseline: Baseline,
  pile: Size,
  edit waiting: List<Entry>,
  is_placed: fn(Int) -> Bool,
) {
  if @loads[pile].cards == 0 { return }
  @finish(pile)
  first = baseline.bounds[pile]
  dropped = @dropped[first..baseline.bounds[pile + 1]]
  @held.grow_to(dropped.size, 0)
  var count: Size = 0
  for offset, is_dropped in dropped {
    @held[count] = u32(first + offset)
    count += Int((is_dropped == 0) & (not is_placed(offset)))
  }

  for at in @held[..count] {
    entry = baseline.entries[at]
    waiting.push(entry)
    seconds = baseline.layout.seconds(tag_of(entry))
    var link = baseline.links[at]
    while link.at != 0 {
      @dropped[link.at] = 1
      edit load = @loads[link.pile]
      load = Load { cards: load.cards - 1, seconds: load.seconds - seconds }
      link = baseline.links[link.at]
    }
  }
}
