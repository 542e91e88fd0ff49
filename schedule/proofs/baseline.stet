// How a baseline's piles and links stand for meaning.stet's marks.

part of baseline

pub spec fn is_riding(pile: Int, start: Start, rides: Rides) -> Bool {
  pile >= start.todays_pile and rides_on(rides, pile - start.todays_pile).size > 0
}

// The most new cards that she can have started before a day.
pub spec fn most_started(day: Int, most_in_a_day: Size, rides: Rides) -> Int {
  decreases day
  claim result >= 0

  if day <= 0 { return 0 }
  most_started(day - 1, most_in_a_day, rides)
    + if rides_on(rides, day - 1).size > 0 { most_in_a_day } else { 0 }
}

pub spec fn Baseline.suits(self, start: Start, rides: Rides, fastest: Size) -> Bool {
  @is_of(start, rides)
    and @has_new_cards(start, most_started(start.days(), min(fastest, start.unseen.size), rides))
}

pub spec fn Baseline.has_new_cards(self, start: Start, count: Int) -> Bool {
  @new_cards.are_of(start.course, @trial, start.learner.layout)
    and @new_cards.size() == min(count, start.unseen.size)
}

spec fn Baseline.is_blank(self, start: Start) -> Bool {
  @reviewed_piles == 0
    and @layout == start.learner.layout
    and @entries.size == 0
    and @links.size == 0
    and @bounds == [0]
    and @loads.size == 0
    and @piles.size == 0
    and identical(@supposed, [start.course.marks])
}

pub spec fn Baseline.is_of(self, start: Start, rides: Rides) -> Bool {
  @has_piles_up_to(start.piles.size, start)
    and @has_supposed_up_to(start.piles.size, start, rides)
    and @has_links(@entries.size)
}

// Each pile has the cards that it supposes are due on that day.
pub spec fn Baseline.has_piles_up_to(self, count: Int, start: Start) -> Bool {
  @layout == start.learner.layout
    and @piles.size == count
    and count <= start.piles.size
    and @supposed.size == count + 1
    and @is_laid_out()
    and @entries.size < u32.max_value()
    and (every entry in @entries { is_old(entry, start.course.marks, @layout) })
    and every at, pile in @piles { is_pile(pile, start.due_days[at], @supposed[at], @layout) }
}

pub spec fn is_old(entry: Entry, marks: [Mark], layout: Layout) -> Bool {
  marks.get(layout.card_of(entry)) is some(mark)
    and mark.due_day != not_yet
    and layout.seconds_in(tag_of(entry)) == mark.seconds
}

// It supposes that all the due cards are reviewed on each day with a ride, until it stops.
pub spec fn Baseline.has_supposed_up_to(self, count: Int, start: Start, rides: Rides) -> Bool {
  @supposed.size == count + 1
    and @reviewed_piles <= count
    and identical(@supposed[0], start.course.marks)
    and (@reviewed_piles == 0 or is_riding(@reviewed_piles - 1, start, rides))
    and every pile in 0..count {
      identical(
        @supposed[pile + 1],
        if pile < @reviewed_piles and is_riding(pile, start, rides) {
          start.course.all_reviewed(pile - start.todays_pile, @trial, @supposed[pile])
        } else {
          @supposed[pile]
        },
      )
    }
}

pub spec fn Baseline.is_laid_out(self) -> Bool {
  @bounds.size == @piles.size + 1
    and @loads.size == @piles.size
    and @bounds[0] == 0
    and @bounds[@piles.size] == @entries.size
    and (every j in 0..@bounds.size {
      every i in 0..j { @bounds[i] <= @bounds[j] }
    })
    and every at, pile in @piles {
      @bounds[at] <= @bounds[at + 1] <= @entries.size
        and @entries[@bounds[at]..@bounds[at + 1]] == pile
        and @loads[at].cards == pile.size
        and @loads[at].seconds == pile.sum(entry => Int(@layout.seconds_in(tag_of(entry))))
    }
}

spec fn Baseline.card_at(self, at: Int) -> Int {
  if 0 <= at < @entries.size { @layout.card_of(@entries[at]) } else { -1 }
}

// Among the first `count` entries, each link goes to the next one of the same card.
pub spec fn Baseline.has_links(self, count: Int) -> Bool {
  @links.size == @entries.size and every at, link in @links {
    (every later in at + 1..(if link.at == 0 { count } else { Int(link.at) }) {
      @card_at(later) != @card_at(at)
    })
      and (link.at == 0
        or (at < link.at < count
          and @card_at(link.at) == @card_at(at)
          and link.pile + 1 < @bounds.size
          and @bounds[link.pile] <= link.at < @bounds[link.pile + 1]))
  }
}

spec fn Baseline.is_linked(self, latest: [u32], count: Int) -> Bool {
  @has_links(count)
    and count <= @entries.size
    and (every card, after in latest {
      after <= count and (after == 0 or (@card_at(after - 1) == card and @links[after - 1].at == 0))
    })
    and every at in 0..count { @card_at(at) < latest.size and at < latest[@card_at(at)] }
}

// What's true of the marks as a pile falls due, when the piles before `first` have been reviewed.
spec fn is_supposed(marks: [Mark], pile: Int, first: Int, start: Start) -> Bool {
  marks.size == start.course.marks.size
    and have_piles(marks, start.due_days)
    and every card, mark in marks {
      original = start.course.marks[card]
      mark.seconds == original.seconds
        and mark.due_day >= start.day_of(first)
        and (identical(mark, original)
          or (0 < mark.reviews <= pile - start.todays_pile
            and original.due_day < min(pile - start.todays_pile, mark.due_day)
            and 0 < mark.due_day < not_yet))
    }
}

// The piles from `first` up to `next` are whole. The later ones lack the cards that start in them.
spec fn is_calendar(
  piles: [List<Entry>],
  first: Int,
  next: Int,
  marks: [Mark],
  start: Start,
) -> Bool {
  layout = start.learner.layout
  piles.size == start.piles.size + 1 and every pile in max(0, first)..start.piles.size {
    day = start.due_days[pile]
    layout.are_entries(piles[pile], marks) and every card: Int {
      layout.times_in(piles[pile], card) == Int(
        is_due_on(day, card, marks)
          and (pile < next or not is_due_on(day, card, start.course.marks))
      )
    }
  }
}

// The same for a later pile, once the cards that fell due before `done` have been reviewed.
spec fn has_returned(pile: [Entry], day: Int, done: Int, change: Change, layout: Layout) -> Bool {
  layout.are_entries(pile, change.after)
    and change.before.size == change.after.size
    and every card: Int {
      layout.times_in(pile, card) == Int(
        is_due_on(day, card, change.after)
          and not is_due_on(day, card, change.course.marks)
          and not (done <= change.before[card].due_day <= change.day)
      )
    }
}

proof fn pile_in_deck(entries: [Entry], pile: Int, marks: [Mark], start: Start) {
  spec layout = start.learner.layout

  require 0 <= pile < start.piles.size,
    is_pile(entries, start.due_days[pile], marks, layout),
    have_piles(marks, start.due_days),
    marks.size == start.deck_size

  claim entries.size + marks.count(mark => mark.due_day < start.day_of(pile))
    == marks.count(mark => mark.due_day < start.day_of(pile + 1))
  claim every entry in entries {
    is_due_on(start.due_days[pile], layout.card_of(entry), marks)
  }

  no_gaps(start, marks, pile)
  prove every entry in entries {
    is_due_on(start.due_days[pile], layout.card_of(entry), marks)
  }

  sum_by_card(
    entries,
    entry => layout.card_of(entry),
    _ => 1,
    marks.map(mark => Int(mark.due_day == start.due_days[pile])),
  )
}
