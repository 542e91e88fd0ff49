// How a baseline's piles and links stand for meaning.stet's marks.

part of baseline

pub spec fn is_riding(pile: Int, start: Start, rides: Rides) -> Bool {
  pile >= start.todays_pile and rides_on(rides, pile - start.todays_pile).size > 0
}

// The most new cards that she can have started before a day.
pub spec fn most_started(day: Int, most_in_a_day: Size, rides: Rides) -> Int {
  decreases day
  claim result >= 0

  if day <= 0 { return 0 }
  most_started(day - 1, most_in_a_day, rides)
    + if rides_on(rides, day - 1).size > 0 { most_in_a_day } else { 0 }
}

pub spec fn Baseline.suits(self, start: Start, rides: Rides, fastest: Size) -> Bool {
  @is_of(start, rides)
    and @has_new_cards(start, most_started(start.days(), min(fastest, start.unseen.size), rides))
}

pub spec fn Baseline.has_new_cards(self, start: Start, count: Int) -> Bool {
  @new_cards.are_of(start.course, @trial, start.learner.layout)
    and @new_cards.size() >= min(count, start.unseen.size)
}

spec fn Baseline.is_blank(self, start: Start) -> Bool {
  @reviewed_piles == 0
    and @layout == start.learner.layout
    and @entries.size == 0
    and @links.size == 0
    and @bounds == [0]
    and @loads.size == 0
    and @piles.size == 0
    and identical(@supposed, [start.course.marks])
}

pub spec fn Baseline.is_of(self, start: Start, rides: Rides) -> Bool {
  @has_piles_up_to(start.piles.size, start)
    and @has_supposed_up_to(start.piles.size, start, rides)
    and @has_links(@entries.size)
}

// Each pile has the cards that it supposes are due on that day.
pub spec fn Baseline.has_piles_up_to(self, count: Int, start: Start) -> Bool {
  @layout == start.learner.layout
    and @piles.size == count
    and count <= start.piles.size
    and @supposed.size == count + 1
    and @is_laid_out()
    and @entries.size < u32.max_value()
    and (every entry in @entries { is_old(entry, start.course.marks, @layout) })
    and every at, pile in @piles { is_pile(pile, start.due_days[at], @supposed[at], @layout) }
}

pub spec fn is_old(entry: Entry, marks: [Mark], layout: Layout) -> Bool {
  marks.get(layout.card_of(entry)) is some(mark)
    and mark.due_day != not_yet
    and layout.seconds_in(tag_of(entry)) == mark.seconds
}

// It supposes that all the due cards are reviewed on each day with a ride, until it stops.
pub spec fn Baseline.has_supposed_up_to(self, count: Int, start: Start, rides: Rides) -> Bool {
  @supposed.size == count + 1
    and @reviewed_piles <= count
    and identical(@supposed[0], start.course.marks)
    and (@reviewed_piles == 0 or is_riding(@reviewed_piles - 1, start, rides))
    and every pile in 0..count {
      identical(
        @supposed[pile + 1],
        if pile < @reviewed_piles and is_riding(pile, start, rides) {
          start.course.all_reviewed(pile - start.todays_pile, @trial, @supposed[pile])
        } else {
          @supposed[pile]
        },
      )
    }
}

pub spec fn Baseline.is_laid_out(self) -> Bool {
  @bounds.size == @piles.size + 1
    and @loads.size == @piles.size
    and @bounds[0] == 0
    and @bounds[@piles.size] == @entries.size
    and (every j in 0..@bounds.size {
      every i in 0..j { @bounds[i] <= @bounds[j] }
    })
    and every at, pile in @piles {
      @bounds[at] <= @bounds[at + 1] <= @entries.size
        and @entries[@bounds[at]..@bounds[at + 1]] == pile
        and @loads[at].cards == pile.size
        and @loads[at].seconds == @layout.seconds_of(pile)
    }
}

spec fn Baseline.card_at(self, at: Int) -> Int {
  if 0 <= at < @entries.size { @layout.card_of(@entries[at]) } else { -1 }
}

// Among the first `count` entries, each link goes to the next one of the same card.
pub spec fn Baseline.has_links(self, count: Int) -> Bool {
  @links.size == @entries.size and every at, link in @links {
    (every later in at + 1..(if link.at == 0 { count } else { Int(link.at) }) {
      @card_at(later) != @card_at(at)
    })
      and (link.at == 0
        or (at < link.at < count
          and @card_at(link.at) == @card_at(at)
          and link.pile + 1 < @bounds.size
          and @bounds[link.pile] <= link.at < @bounds[link.pile + 1]))
  }
}

spec fn Baseline.is_linked(self, latest: [u32], count: Int) -> Bool {
  @has_links(count)
    and count <= @entries.size
    and (every card, after in latest {
      after <= count and (after == 0 or (@card_at(after - 1) == card and @links[after - 1].at == 0))
    })
    and every at in 0..count { @card_at(at) < latest.size and at < latest[@card_at(at)] }
}

// What's true of the marks as a pile falls due, when the piles before `first` have been reviewed.
spec fn is_supposed(marks: [Mark], pile: Int, first: Int, start: Start) -> Bool {
  marks.size == start.course.marks.size
    and have_piles(marks, start.due_days)
    and every card, mark in marks {
      original = start.course.marks[card]
      mark.seconds == original.seconds
        and mark.due_day >= start.day_of(first)
        and (identical(mark, original)
          or (0 < mark.reviews <= pile - start.todays_pile
            and original.due_day < min(pile - start.todays_pile, mark.due_day)
            and 0 < mark.due_day < not_yet))
    }
}

// The piles from `first` up to `next` are whole. The later ones lack the cards that start in them.
spec fn is_calendar(
  piles: [List<Entry>],
  first: Int,
  next: Int,
  marks: [Mark],
  start: Start,
) -> Bool {
  layout = start.learner.layout
  piles.size == start.piles.size + 1 and every pile in max(0, first)..start.piles.size {
    day = start.due_days[pile]
    layout.are_entries(piles[pile], marks) and every card: Int {
      layout.times_in(piles[pile], card) == Int(
        is_due_on(day, card, marks)
          and (pile < next or not is_due_on(day, card, start.course.marks))
      )
    }
  }
}

// The same for a later pile, once the cards that fell due before `done` have been reviewed.
spec fn has_returned(pile: [Entry], day: Int, done: Int, change: Change, layout: Layout) -> Bool {
  layout.are_entries(pile, change.after)
    and change.before.size == change.after.size
    and every card: Int {
      layout.times_in(pile, card) == Int(
        is_due_on(day, card, change.after)
          and not is_due_on(day, card, change.course.marks)
          and not (done <= change.before[card].due_day <= change.day)
      )
    }
}

proof fn pile_in_deck(entries: [Entry], pile: Int, marks: [Mark], start: Start) {
  spec layout = start.learner.layout

  require 0 <= pile < start.piles.size,
    is_pile(entries, start.due_days[pile], marks, layout),
    have_piles(marks, start.due_days),
    marks.size == start.deck_size

  claim entries.size + marks.count(mark => mark.due_day < start.day_of(pile))
    == marks.count(mark => mark.due_day < start.day_of(pile + 1))
  claim every entry in entries {
    is_due_on(start.due_days[pile], layout.card_of(entry), marks)
  }

  // The pile has an entry for each card that's due on its day.
  pile_has_its_day(entries, start.due_days[pile], marks, layout)

  // No card is due between that day and the next pile's.
  no_gaps(start, marks, pile)

  // So those are all that the count gains. An app's release needs these steps to find it quickly.
  count_with_day(marks, start.day_of(pile), start.day_of(pile + 1))
}

proof fn pile_has_its_day(entries: [Entry], day: Int, marks: [Mark], layout: Layout) {
  require is_pile(entries, day, marks, layout), marks.size <= Size.largest()
  require every entry in entries { is_due_on(day, layout.card_of(entry), marks) }
  claim entries.size == marks.count(mark => mark.due_day == day)

  amounts = marks.map(mark => Int(mark.due_day == day))
  sum_by_card(entries, entry => layout.card_of(entry), _ => 1, amounts)
}

// If no card is due between two days, moving on to the second only adds those due on the first.
proof fn count_with_day(marks: [Mark], day: Int, next: Int) {
  require day < next, every mark in marks { not (day < mark.due_day < next) }
  claim marks.count(mark => mark.due_day < next)
    == marks.count(mark => mark.due_day < day) + marks.count(mark => mark.due_day == day)
}

// The rest is about a remainder.

// All that a remainder needs to know of its baseline. `marks` are the cards' first ones.
pub spec fn Baseline.is_sound(self, marks: [Mark]) -> Bool {
  @is_laid_out()
    and @has_links(@entries.size)
    and @entries.size < u32.max_value()
    and (every entry in @entries { is_old(entry, marks, @layout) })
    and every pile in @piles {
      every card: Int { @layout.times_in(pile, card) <= 1 }
    }
}

spec fn Baseline.is_in(self, at: Int, pile: Int) -> Bool {
  0 <= pile < @bounds.size - 1 and @bounds[pile] <= at < @bounds[pile + 1] and at < @entries.size
}

// The entries whose cards haven't been held back.
pub spec fn following(entries: [Entry], is_held: [Bool], layout: Layout) -> [Entry] {
  claim every entry in result {
    entries.has(entry) and is_held.get(layout.card_of(entry)) == false
  }

  claim every card: Int {
    layout.times_in(result, card)
      == if is_held.get(card) == false { layout.times_in(entries, card) } else { 0 }
  }

  entries.filter(entry => is_held.get(layout.card_of(entry)) == false)
}

// The entries whose cards the cut, if there was one, has left waiting.
pub spec fn left_waiting(entries: [Entry], cut: Cut, cut_at: Size?, layout: Layout) -> [Entry] {
  claim every entry in result { entries.has(entry) }
  claim every card: Int {
    layout.times_in(result, card)
      == if cut_at is none or cut.is_waiting(card) { layout.times_in(entries, card) } else { 0 }
  }

  entries.filter(entry => cut_at is none or cut.is_waiting(layout.card_of(entry)))
}

pub spec fn Load.is_of(self, entries: [Entry], layout: Layout) -> Bool {
  @cards == entries.size and @seconds == layout.seconds_of(entries)
}

// The cards of a pile that are still to be reviewed as the baseline supposes.
pub spec fn Remainder.live(self, pile: Int, baseline: Baseline) -> [Entry] {
  if @front <= pile < baseline.piles.size {
    following(baseline.piles[pile], @is_held, baseline.layout)
  } else {
    []
  }
}

pub spec fn Remainder.is_rest_of(self, baseline: Baseline) -> Bool {
  @is_dropping(@is_held, -1, -1, baseline)
}

// The entries up to `last`, and the piles up to its own, already go by `after`.
spec fn Remainder.is_dropping(
  self,
  after: [Bool],
  last: Int,
  last_pile: Int,
  baseline: Baseline,
) -> Bool {
  @loads.size == baseline.piles.size
    and @dropped.size == baseline.entries.size
    and @front <= @loads.size
    and @front < baseline.bounds.size
    and (every pile, load in @loads {
      load.is_of(
        if pile < @front {
          []
        } else {
          following(
            baseline.piles[pile],
            if pile <= last_pile { after } else { @is_held },
            baseline.layout,
          )
        },
        baseline.layout,
      )
    })
    and every at in baseline.bounds[@front]..@dropped.size {
      (if at <= last { after } else { @is_held }).get(baseline.card_at(at)) == (@dropped[at] != 0)
    }
}

// Piles are finished in order, though one with no cards can be passed over.
pub spec fn Remainder.can_finish(self, pile: Size, baseline: Baseline) -> Bool {
  pile < baseline.piles.size
    and every earlier in @front..pile { @live(earlier, baseline).size == 0 }
}

pub spec fn is_in_cut(
  entries: [Entry],
  is_held: [Bool],
  cut: Cut,
  cut_at: Size?,
  layout: Layout,
) -> Bool {
  own = cut_at else return true
  cut.is_ready() and every at, entry in entries {
    cut.is_listed(own + at)
      and (is_held.get(layout.card_of(entry)) != false
        or cut.has_at(own + at, layout.card_of(entry)))
  }
}

pub spec fn have_left(entries: [Entry], was: [Bool], now: [Bool], layout: Layout) -> Bool {
  now.size == was.size
    and every card, is_held in was { now[card] == (is_held or layout.times_in(entries, card) > 0) }
}

spec fn are_positions(positions: [u32], entries: [Entry], pile: Int, baseline: Baseline) -> Bool {
  positions.size == entries.size and every k, at in positions {
    baseline.is_in(at, pile) and baseline.entries[at] == entries[k]
  }
}

// Holding a card back takes its entry out of a pile that has one.
proof fn hold_one(entries: [Entry], is_held: [Bool], card: Int, seconds: Int, layout: Layout) {
  spec was = following(entries, is_held, layout)
  spec now = following(entries, is_held.with_item_at(card, true), layout)

  require is_held.get(card) == false, layout.times_in(entries, card) <= 1
  require every entry in entries {
    layout.card_of(entry) != card or layout.seconds_in(tag_of(entry)) == seconds
  }

  decreases entries.size

  claim if layout.times_in(entries, card) == 0 {
    now == was
  } else {
    now.size == was.size - 1 and layout.seconds_of(now) == layout.seconds_of(was) - seconds
  }

  if entries.size > 0 {
    hold_one(entries[..entries.size - 1], is_held, card, seconds, layout)
  }
}

// A link goes to a later pile, and the card is in none of those that it passes over.
proof fn follow_link(baseline: Baseline, at: Int, pile: Int, is_held: [Bool], marks: [Mark]) {
  spec layout = baseline.layout
  spec card = baseline.card_at(at)
  spec link = baseline.links[at]
  spec after = is_held.with_item_at(card, true)
  spec next = if link.at == 0 { baseline.piles.size } else { Int(link.pile) }
  spec seconds = layout.seconds_in(tag_of(baseline.entries[at]))

  require baseline.is_sound(marks), baseline.is_in(at, pile), is_held.get(card) == false

  claim pile < next and every between in pile + 1..next {
    following(baseline.piles[between], after, layout)
      == following(baseline.piles[between], is_held, layout)
  }

  claim if link.at != 0 {
    (was, now) = (
      following(baseline.piles[next], is_held, layout),
      following(baseline.piles[next], after, layout),
    )
    baseline.is_in(link.at, next)
      and now.size == was.size - 1
      and layout.seconds_of(now) == layout.seconds_of(was) - seconds
      and layout.seconds_of(now) >= 0
  }

  no_card_twice(layout, baseline.piles[pile])
  prove every later in at + 1..baseline.bounds[pile + 1] { baseline.card_at(later) != card } by {
    prove baseline.piles[pile][later - baseline.bounds[pile]] == baseline.entries[later]
      and baseline.piles[pile][at - baseline.bounds[pile]] == baseline.entries[at]
  }

  prove pile < next
  prove every between in pile + 1..next {
    following(baseline.piles[between], after, layout)
      == following(baseline.piles[between], is_held, layout)
  } by {
    prove every k, entry in baseline.piles[between] {
      baseline.card_at(baseline.bounds[between] + k) == layout.card_of(entry)
        and layout.card_of(entry) != card
    }

    hold_one(baseline.piles[between], is_held, card, seconds, layout)
  }

  if link.at != 0 {
    prove baseline.piles[next][link.at - baseline.bounds[next]] == baseline.entries[link.at]
    prove every entry in baseline.piles[next] { is_old(entry, marks, layout) }
    hold_one(baseline.piles[next], is_held, card, seconds, layout)
  }
}

// A baseline that's made for one pace does for any slower one.
pub proof fn suits_slower(
  baseline: Baseline,
  start: Start,
  rides: Rides,
  fastest: Size,
  pace: Size,
) {
  require baseline.suits(start, rides, fastest), pace <= fastest
  claim baseline.suits(start, rides, pace)
}
