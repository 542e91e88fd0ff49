// What all of a trial's futures have in common.
//
// A card has the same luck at every pace, so its reviews only differ once it's kept waiting. The
// baseline has every review of the cards that she has already seen, supposing that each is on the
// first day with a ride after it falls due. A future only has to work out its new cards, and the
// few old ones that it holds back.

part proofs/baseline

import ./calendar { Calendar, Change, max_days }
import ./cut { Cut }
import ./entry { Entry, Layout, no_card_twice, tag_of }
import ./meaning { Course, Mark, largest_size, long_ago, not_yet }
import ./new_cards { NewCards }
import ./rides { Rides, rides_on }
import ./rooms { sum_by_card }
import ./start { Start, card_count, have_piles, is_due_on, is_pile, no_gaps }

pub data Load { cards: Int = 0, seconds: Int = 0 }

// A card's next review: its position among the baseline's entries, and its pile. No review comes
// next at position 0, so that stands for none.
data Link { at: u32 = 0, pile: u32 = 0 }

pub type Baseline {
  pub readonly trial: Size,
  pub readonly new_cards: NewCards,
  // It supposes nothing about the cards in later piles.
  pub readonly reviewed_piles: Size = 0,
  pub readonly layout: Layout,
  // The card as it falls due, for each review. Pile p is from bounds[p] up to bounds[p + 1].
  entries: List<Entry> = [],
  links: List<Link> = [],
  bounds: List<Size> = [0],
  loads: List<Load> = [],
  // Each pile's entries, and the marks that it supposes as that pile falls due.
  pub readonly piles: ProofOnly<List<List<Entry>>> = proof_only([]),
  pub readonly supposed: ProofOnly<List<List<Mark>>>,
}

// Returns the baselines of `count` trials, for paces up to `fastest`.
pub fn baselines_of(
  start: Start,
  rides: Rides,
  first: Size,
  count: Size,
  fastest: Size,
) -> List<Baseline> {
  proved require first + count <= largest_size
  claim result.size == count
  claim every at, baseline in result {
    baseline.trial == first + at and baseline.suits(start, rides, fastest)
  }

  most_in_a_day = min(fastest, start.unseen.size)
  var most_new_cards: Size = 0
  for day in 0..start.days() {
    invariant most_new_cards == most_started(day, most_in_a_day, rides)
      and most_new_cards <= day << 31

    if not rides.on(day).is_empty() { most_new_cards += most_in_a_day }
  }

  // The large lists are made here, since each thread would keep its own once they were freed.
  size = 2 * Int(card_count(start.piles))
  var baselines =
    List.filled_by(count, at => Baseline.blank(start, first + at, most_new_cards, size))
  baselines.parallel_each((at, edit baseline) => {
    invariant baselines.size == count
    invariant every i, each in baselines {
      each.trial == first + i
        and each.has_new_cards(start, most_new_cards)
        and if i < at { each.is_of(start, rides) } else { each.is_blank(start) }
    }

    baseline.play(start, rides)
  })

  baselines
}

fn Baseline.blank(start: Start, trial: Size, new_cards: Size, size: Size) -> Baseline {
  claim result.trial == trial and result.is_blank(start) and result.has_new_cards(start, new_cards)

  var baseline = Baseline {
    trial,
    new_cards: NewCards(start, trial, new_cards),
    layout: start.learner.layout,
    supposed: proof_only([start.course.marks]),
  }

  baseline.entries.reserve_exact(size)
  baseline.links.reserve_exact(size)
  baseline
}

fn Baseline.play(edit self, start: Start, rides: Rides) {
  proved require @is_blank(start)
  claim @is_of(start, rides)

  var calendar = Calendar(start.todays_pile, start.days(), 0)

  // One more than the position of each card's latest entry.
  var latest = List.filled(start.deck_size, u32(0))
  for pile, first_due in start.piles {
    invariant @has_piles_up_to(pile, start) and @has_supposed_up_to(pile, start, rides)
    invariant @is_linked(latest, @entries.size) and latest.size == start.deck_size

    spec marks = @supposed[pile]

    invariant is_supposed(marks, pile, @reviewed_piles, start)
    invariant is_calendar(calendar.piles, @reviewed_piles, pile, marks, start)
    invariant @entries.size
      <= start.baseline_reviews + marks.count(mark => mark.due_day < start.day_of(pile))
    invariant @entries.size > start.baseline_reviews
      or every earlier in @reviewed_piles..pile { not is_riding(earlier, start, rides) }

    proof no_gaps(start, marks, pile)
    calendar.piles[pile].extend(first_due)
    prove is_calendar(calendar.piles, @reviewed_piles, pile + 1, marks, start)
    proof pile_in_deck(calendar.piles[pile], pile, marks, start)
    @add_pile(calendar.piles[pile], edit latest)

    day = start.due_days[pile]
    if day < 0 or rides.on(day).is_empty() or @entries.size > start.baseline_reviews {
      @supposed = proof_only(@supposed + [marks])
      continue
    }

    review_due(edit calendar, @reviewed_piles, pile, start, @trial, proof_only(marks))
    @reviewed_piles = pile + 1
    @supposed = proof_only(@supposed + [start.course.all_reviewed(day, @trial, marks)])
  }
}

// Reviews the piles from `first` to today's.
fn review_due(
  edit calendar: Calendar,
  first: Size,
  today: Size,
  start: Start,
  trial: Size,
  marks: ProofOnly<List<Mark>>,
) {
  spec change = Change {
    course: start.course,
    day: today - start.todays_pile,
    before: marks,
    after: start.course.all_reviewed(today - start.todays_pile, trial, marks),
  }

  proved require first <= today and start.todays_pile <= today < start.piles.size
  proved require is_supposed(marks, today, first, start)
    and is_calendar(calendar.piles, first, today + 1, marks, start)
  claim is_supposed(change.after, today + 1, today + 1, start)
  claim is_calendar(calendar.piles, today + 1, today + 1, change.after, start)

  proof no_gaps(start, marks, today)
  for due in first..today + 1 {
    invariant every pile in due..today + 1 {
      is_pile(calendar.piles[pile], start.due_days[pile], marks, start.learner.layout)
    }

    invariant every pile in today + 1..start.piles.size {
      has_returned(
        calendar.piles[pile],
        start.due_days[pile],
        start.day_of(due),
        change,
        start.learner.layout,
      )
    }

    proof no_gaps(start, marks, due)
    var entries = calendar.piles[due].take()
    prove every entry in entries {
      is_due_on(start.due_days[due], start.learner.layout.card_of(entry), marks)
    }

    late = start.due_days[today] - start.due_days[due]
    calendar.review(edit entries, start.learner, trial, today, late, proof_only(change))
  }
}

fn Baseline.add_pile(edit self, entries: [Entry], edit latest: [u32]) {
  proved require @is_laid_out() and @is_linked(latest, @entries.size)
  proved require @entries.size + entries.size < u32.max_value() and @piles.size <= max_days + 1
  proved require every entry in entries { @layout.card_of(entry) < latest.size }
  claim @piles == old @piles + [entries] and @entries == old @entries + entries
  claim @is_laid_out() and @is_linked(latest, @entries.size)

  first = @entries.size
  @entries.extend(entries)
  @links.grow_to(@entries.size, Link {})
  @bounds.push(@entries.size)
  @piles = proof_only(@piles + [entries])
  var seconds = 0
  for offset, entry in entries {
    invariant @is_linked(latest, first + offset)
    invariant seconds == @layout.seconds_of(entries[..offset]) and 0 <= seconds <= offset << 31

    seconds += @layout.seconds(tag_of(entry))
    at = u32(first + offset)
    before = replace(edit latest[@layout.card(tag_of(entry))], at + 1)
    if before > 0 { @links[before - 1] = Link { at, pile: u32(@loads.size) } }
  }

  @loads.push(Load { cards: entries.size, seconds })
}

pub fn Baseline.entries_of(self, pile: Size) -> [Entry] {
  proved require @is_laid_out() and pile < @piles.size
  claim result == @piles[pile]

  @entries[@bounds[pile]..@bounds[pile + 1]]
}

// The part of a baseline that's still to come in one future.
pub type Remainder {
  // For each pile.
  pub readonly loads: List<Load> = [],
  // For each entry, 1 if its card was held back earlier, so that this review won't happen.
  dropped: List<u8> = [],
  held: List<u32> = [],
  // Whether each card has left the baseline, or was never in it, and the first unfinished pile.
  pub readonly is_held: ProofOnly<List<Bool>> = proof_only([]),
  pub readonly front: ProofOnly<Size> = proof_only(0),
}

pub fn Remainder.new() -> Remainder { Remainder {} }

pub fn Remainder.reset(edit self, baseline: Baseline, marks: ProofOnly<List<Mark>>) {
  proved require baseline.is_sound(marks)
  claim @is_rest_of(baseline)
    and @front == 0
    and @is_held == marks.map(mark => mark.due_day == not_yet)

  @loads.clear()
  @loads.extend(baseline.loads)
  @dropped.clear()
  @dropped.grow_to(baseline.entries.size, 0)
  (@is_held, @front) = (proof_only(marks.map(mark => mark.due_day == not_yet)), proof_only(0))
}

pub fn Remainder.dropped_of(self, baseline: Baseline, pile: Size) -> [u8] {
  proved require baseline.is_laid_out()
    and @is_rest_of(baseline)
    and @front <= pile < baseline.piles.size
  claim result.size == baseline.piles[pile].size
  claim every at, entry in baseline.piles[pile] {
    @is_held.get(baseline.layout.card_of(entry)) == (result[at] != 0)
  }

  @dropped[baseline.bounds[pile]..baseline.bounds[pile + 1]]
}

// Says that the pile's cards were reviewed, as the baseline supposed.
pub fn Remainder.finish(edit self, pile: Size, baseline: Baseline) {
  proved require baseline.is_laid_out() and @is_rest_of(baseline) and @can_finish(pile, baseline)
  claim @is_rest_of(baseline) and @front == max(old @front, pile + 1)

  @loads[pile] = Load {}
  @front = proof_only(max(@front, pile + 1))
}

// Finishes a pile, of which only some cards had a place. The rest go to `waiting`, and their later
// reviews are dropped. If the pile was cut, it's listed there from `cut_at` on.
pub inline fn Remainder.hold_back(
  edit self,
  baseline: Baseline,
  pile: Size,
  edit waiting: List<Entry>,
  cut: Cut,
  cut_at: Size?,
  marks: ProofOnly<List<Mark>>,
) {
  spec layout = baseline.layout
  spec leaving = left_waiting((old self).live(pile, baseline), cut, cut_at, layout)
  proved require baseline.is_sound(marks)
    and @is_rest_of(baseline)
    and @can_finish(pile, baseline)
    and @is_held.size == marks.size
  proved require pile < @front
    or @loads[pile].cards == 0
    or is_in_cut(baseline.piles[pile], @is_held, cut, cut_at, layout)
  claim @is_rest_of(baseline) and @front == max(old @front, pile + 1)
  claim waiting == old waiting + leaving and have_left(leaving, old @is_held, @is_held, layout)

  cards = @loads[pile].cards
  count = if cards == 0 { 0 } else { @list_waiting(baseline, pile, cut, cut_at) }
  @finish(pile, baseline)
  proof no_card_twice(layout, leaving)
  for k in 0..count {
    invariant waiting == old waiting + leaving[..k]
      and have_left(leaving[..k], old @is_held, @is_held, layout)

    at = @held[k]
    prove layout.times_in(leaving[..k], layout.card_of(leaving[k])) == 0
    waiting.push(baseline.entries[at])
    @drop_after(at, baseline, proof_only(pile), marks)
  }
}

// Puts the positions of the pile's cards that have to wait in `held`, and returns how many.
inline fn Remainder.list_waiting(
  edit self,
  baseline: Baseline,
  pile: Size,
  cut: Cut,
  cut_at: Size?,
) -> Size {
  spec leaving = left_waiting((old self).live(pile, baseline), cut, cut_at, baseline.layout)
  proved require baseline.is_laid_out()
    and baseline.entries.size < u32.max_value()
    and @is_rest_of(baseline)
    and @front <= pile < baseline.piles.size
  proved require is_in_cut(baseline.piles[pile], @is_held, cut, cut_at, baseline.layout)
  claim result <= @held.size and are_positions(@held[..result], leaving, pile, baseline)

  first = baseline.bounds[pile]
  dropped = @dropped[first..baseline.bounds[pile + 1]]
  @held.grow_to(dropped.size, 0)
  var count: Size = 0
  for offset, is_dropped in dropped {
    spec entries = baseline.piles[pile]

    invariant are_positions(
      @held[..count],
      left_waiting(
        following(entries[..offset], @is_held, baseline.layout),
        cut,
        cut_at,
        baseline.layout,
      ),
      pile,
      baseline,
    )

    is_placed = cut_at is some(own) and cut.is_placed(own + offset)
    @held[count] = u32(first + offset)
    count += Int((is_dropped == 0) & (not is_placed))
  }

  count
}

// Drops the later reviews of the card at this position, which is in the pile that was just
// finished.
inline fn Remainder.drop_after(
  edit self,
  at: u32,
  baseline: Baseline,
  pile: ProofOnly<Size>,
  marks: ProofOnly<List<Mark>>,
) {
  spec card = baseline.card_at(at)
  spec after = (old @is_held).with_item_at(card, true)
  proved require baseline.is_sound(marks)
    and @is_rest_of(baseline)
    and @front == pile + 1
    and baseline.is_in(at, pile)
  proved require @is_held.get(card) == false
  claim @is_rest_of(baseline) and @is_held == after

  seconds = baseline.layout.seconds(tag_of(baseline.entries[at]))
  var link = baseline.links[at]
  spec var last = Int(at)
  spec var last_pile = Int(pile)
  while link.at != 0 {
    invariant pile <= last_pile
      and baseline.is_in(last, last_pile)
      and baseline.card_at(last) == card
      and link == baseline.links[last]
    invariant @is_dropping(after, last, last_pile, baseline)
    decreases baseline.entries.size - last

    proof follow_link(baseline, last, last_pile, @is_held, marks)
    @dropped[link.at] = 1
    edit load = @loads[link.pile]
    load = Load { cards: load.cards - 1, seconds: load.seconds - seconds }
    spec last = Int(link.at)
    spec last_pile = Int(link.pile)
    link = baseline.links[link.at]
  }

  proof follow_link(baseline, last, last_pile, @is_held, marks)
  @is_held = proof_only(after)
}
