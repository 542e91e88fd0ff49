// How a runner's piles and its baseline stand for meaning.stet's marks.
//
// Each card that she has seen is in one of two places. If it's held, it's in the calendar. If not,
// it's just as the baseline supposes.

part of fast

spec fn today_of(run: Run, day: Size) -> Today {
  Today {
    course: run.course,
    trial: run.trial,
    day,
    marks: run.world(day).marks,
    rides: rides_on(run.rides, day),
  }
}

pub spec fn Runner.is_for(self, start: Start, rides: Rides) -> Bool {
  identical(@start, start) and identical(@rides, rides) and @is_set_up()
}

pub spec fn Runner.is_set_up(self) -> Bool {
  @calendar.piles.size == @start.piles.size + 1
    and @cut.layout == @start.learner.layout
    and @cut.deck_size == @start.deck_size
    and @cut.shortest == @start.shortest_review
}

// None of a future's numbers is over 2^32, so many futures can be added up.
pub spec fn is_bounded(future: Future, days: Int) -> Bool {
  future.backlog_seconds.size == max(0, days - 1)
    and (every seconds in future.backlog_seconds { 0 <= seconds <= u32.max_value() })
    and 0 <= future.new_cards <= u32.max_value()
    and 0 <= future.full_days <= days
    and 0 <= future.short_days <= days
}

// What's true of the marks on the morning of a day.
spec fn are_sound(marks: [Mark], day: Int, start: Start) -> Bool {
  marks.size == start.deck_size
    and have_piles(marks, start.due_days)
    and seconds_in_deck(marks) <= u32.max_value()
    and every card, mark in marks {
      mark.seconds == start.course.marks[card].seconds
        and 0 <= mark.reviews <= day
        and mark.due_day >= long_ago
    }
}

spec fn is_day(today: Today, start: Start, rides: Rides, baseline: Baseline) -> Bool {
  identical(today.course, start.course)
    and today.trial == baseline.trial
    and today.day < start.days()
    and today.rides == rides_on(rides, today.day)
    and (every ride in today.rides { 0 <= ride <= 86_400 })
    and are_sound(today.marks, today.day, start)
    and is_baseline(baseline, start, rides)
}

spec fn is_baseline(baseline: Baseline, start: Start, rides: Rides) -> Bool {
  opaque

  claim if result {
    baseline.piles.size == start.piles.size
      and baseline.supposed.size == start.piles.size + 1
      and baseline.layout == start.learner.layout
      and baseline.is_laid_out()
      and (baseline.reviewed_piles == 0 or baseline.reviewed_piles > start.todays_pile)
  }

  baseline.is_of(start, rides)
}

// Each of the calendar's piles has the held cards that are due on its day.
spec fn Runner.has_piles(self, marks: [Mark]) -> Bool {
  layout = @start.learner.layout
  @calendar.piles.size == @start.piles.size + 1
    and @remainder.is_held.size == marks.size
    and every pile, day in @start.due_days {
      layout.are_entries(@calendar.piles[pile], marks) and every card: Int {
        layout.times_in(@calendar.piles[pile], card)
          == Int(is_due_on(day, card, marks) and @remainder.is_held[card])
      }
    }
}

// The same before a pile's turn, except that its cards with a place have been taken out.
spec fn Runner.is_parted(self, parted: Size, today: Today) -> Bool {
  layout = @start.learner.layout
  marks = today.partway(@start.day_of(parted))
  @calendar.piles.size == @start.piles.size + 1
    and @remainder.is_held.size == marks.size
    and layout.are_entries(@placed, today.marks)
    and (every card: Int {
      layout.times_in(@placed, card) == Int(
        is_due_on(@start.day_of(parted), card, today.marks)
          and @remainder.is_held[card]
          and has_place(today.marks, today.rides, card)
      )
    })
    and every pile, day in @start.due_days {
      layout.are_entries(@calendar.piles[pile], marks) and every card: Int {
        layout.times_in(@calendar.piles[pile], card) == Int(
          is_due_on(day, card, marks)
            and @remainder.is_held[card]
            and not (pile == parted and has_place(today.marks, today.rides, card))
        )
      }
    }
}

// The other cards are as the baseline supposes. Those that fell due before `done` have had a place,
// and they're the ones in the remainder's finished piles.
spec fn follows(
  remainder: Remainder,
  today: Today,
  done: Int,
  start: Start,
  baseline: Baseline,
) -> Bool {
  pile = start.todays_pile + today.day
  remainder.is_rest_of(baseline)
    and remainder.is_held.size == today.marks.size
    and remainder.front <= pile + 1
    and pile < baseline.supposed.size
    and baseline.supposed[pile].size == today.marks.size
    and (every earlier in remainder.front..pile {
      identical(baseline.supposed[earlier], baseline.supposed[pile])
    })
    and every card, mark in today.marks {
      remainder.is_held[card]
        or (identical(mark, baseline.supposed[pile][card])
          and mark.due_day != not_yet
          and (mark.due_day < done) == (mark.due_day < start.day_of(remainder.front))
          and (mark.due_day >= done or has_place(today.marks, today.rides, card)))
    }
}

// Once the baseline has stopped, a card is held as soon as it falls due.
spec fn holds_due_cards(
  remainder: Remainder,
  today: Today,
  start: Start,
  baseline: Baseline,
) -> Bool {
  start.todays_pile + today.day < baseline.reviewed_piles
    or (remainder.front == start.todays_pile + today.day + 1 and every card, mark in today.marks {
      mark.due_day > today.day or remainder.is_held.get(card) == true
    })
}

// The list has the pile of each card that's due before `end`, in order, and their seconds.
spec fn are_due(due: [Due], marks: [Mark], end: Int, start: Start) -> Bool {
  (every j in 0..due.size {
    every i in 0..j { due[i].pile < due[j].pile }
  })
    and (every listed in due {
      start.day_of(listed.pile) < end
        and listed.seconds == seconds_due_on(start.day_of(listed.pile), marks)
    })
    and every mark in marks {
      mark.due_day >= end or any listed in due { start.day_of(listed.pile) == mark.due_day }
    }
}

spec fn Runner.lists_due(self, marks: [Mark], end: Int) -> Bool {
  are_due(@due, marks, end, @start) and @due_seconds == backlog(marks, end - 1)
}

// Before the rides, when the piles before `next` have fallen due.
spec fn Runner.is_morning(self, today: Today, next: Int, baseline: Baseline) -> Bool {
  is_day(today, @start, @rides, baseline)
    and @has_piles(today.marks)
    and @lists_due(today.marks, @start.day_of(next))
    and follows(@remainder, today, long_ago, @start, baseline)
    and (@start.todays_pile + today.day < baseline.reviewed_piles or @remainder.front == next)
}

// During the rides, when the cards that fell due before `done` have had their turns.
spec fn Runner.is_at(self, done: Int, today: Today, baseline: Baseline) -> Bool {
  @is_set_up()
    and @day == today.day
    and is_day(today, @start, @rides, baseline)
    and @has_piles(today.partway(done))
    and follows(@remainder, today, done, @start, baseline)
    and holds_due_cards(@remainder, today, @start, baseline)
}

spec fn is_evening(remainder: Remainder, today: Today, start: Start, baseline: Baseline) -> Bool {
  holds_due_cards(remainder, today, start, baseline)
    and if today.rides.size == 0 {
      follows(remainder, today, long_ago, start, baseline)
    } else {
      follows(remainder, today, today.day + 1, start, baseline)
        and remainder.front == start.todays_pile + today.day + 1
    }
}

// The cut lists both parts of the pile.
spec fn Runner.is_cutting(self, pile: Size, baseline: Baseline) -> Bool {
  layout = @start.learner.layout
  pile < min(@calendar.piles.size, min(@remainder.loads.size, baseline.piles.size))
    and @cut.is_ready()
    and (every at, entry in @calendar.piles[pile] { @cut.has_at(at, layout.card_of(entry)) })
    and (@remainder.loads[pile].cards == 0
      or is_in_cut(
        baseline.piles[pile],
        @remainder.is_held,
        @cut,
        @calendar.piles[pile].size,
        layout,
      ))
}

// The day of the due pile whose turn is next, or tomorrow if there's none.
spec fn turn_of(at: Int, due: [Due], day: Int, start: Start) -> Int {
  if 0 <= at < due.size { start.day_of(due[at].pile) } else { day + 1 }
}

proof fn baseline_is_sound(baseline: Baseline, start: Start, rides: Rides) {
  require is_baseline(baseline, start, rides)
  claim baseline.is_sound(start.course.marks)

  unfold is_baseline(baseline, start, rides)
}

proof fn most_started_grows(day: Int, later: Int, most: Size, rides: Rides) {
  require 0 <= day <= later
  decreases later
  claim most_started(day, most, rides) <= most_started(later, most, rides)

  if day < later { most_started_grows(day, later - 1, most, rides) }
}

// A tag has no room for cards whose seconds add up to more than 32 bits.
proof fn deck_fits(marks: [Mark], layout: Layout) {
  require marks.size <= layout.max_cards(),
    every mark in marks { mark.seconds <= layout.max_seconds() }
  claim seconds_in_deck(marks) <= u32.max_value()

  prove every count in 0..marks.size + 1 {
    seconds_in_deck(marks[..count]) <= count * layout.max_seconds()
  }

  prove marks.size * layout.max_seconds() <= u32.max_value()
}

proof fn first_day(run: Run, start: Start, baseline: Baseline) {
  require identical(run.course, start.course),
    run.trial == baseline.trial,
    is_baseline(baseline, start, run.rides)
  claim is_day(today_of(run, 0), start, run.rides, baseline)

  run.starts_valid()
  deck_fits(run.course.marks, start.learner.layout)
  prove are_sound(run.course.marks, 0, start)
}

proof fn day_is_sound(run: Run, day: Size, start: Start) {
  spec world = run.world(day)

  require identical(run.course, start.course),
    world.is_valid(run.course, day),
    are_sound(world.marks, day, start)

  claim are_sound(run.marks_after(world, day), day + 1, start)

  deck_fits(run.marks_after(world, day), start.learner.layout)
}

// The baseline's part of a pile has its cards that aren't held.
proof fn live_cards(
  remainder: Remainder,
  today: Today,
  done: Int,
  pile: Size,
  start: Start,
  rides: Rides,
  baseline: Baseline,
) {
  spec layout = start.learner.layout
  spec live = remainder.live(pile, baseline)

  require is_day(today, start, rides, baseline),
    follows(remainder, today, done, start, baseline),
    pile <= start.todays_pile + today.day

  claim layout.are_entries(live, today.marks) and remainder.loads[pile].is_of(live, layout)
  claim every card: Int {
    layout.times_in(live, card) == Int(
      is_due_on(start.day_of(pile), card, today.marks)
        and not remainder.is_held[card]
        and done <= start.day_of(pile)
    )
  }

  claim every card: Int { layout.times_in(baseline.piles[pile], card) <= 1 }

  unfold is_baseline(baseline, start, rides)
  prove (pile < remainder.front) == (start.day_of(pile) < start.day_of(remainder.front))
  prove pile < remainder.front
    or identical(baseline.supposed[pile], baseline.supposed[start.todays_pile + today.day])
}

proof fn can_finish(
  remainder: Remainder,
  today: Today,
  done: Int,
  pile: Size,
  start: Start,
  rides: Rides,
  baseline: Baseline,
) {
  require is_day(today, start, rides, baseline),
    follows(remainder, today, done, start, baseline),
    pile <= start.todays_pile + today.day,
    start.day_of(pile) <= done
  claim remainder.can_finish(pile, baseline)

  prove every earlier in remainder.front..pile { remainder.live(earlier, baseline).size == 0 } by {
    live_cards(remainder, today, done, earlier, start, rides, baseline)
    if remainder.live(earlier, baseline).first() is some(entry) {
      prove start.learner.layout.times_in(
        remainder.live(earlier, baseline),
        start.learner.layout.card_of(entry),
      ) > 0
    }
  }
}

// The calendar's part has the rest, which are as they were in the morning until the pile's turn.
proof fn Runner.own_cards(self, pile: Size, today: Today, baseline: Baseline) {
  spec layout = @start.learner.layout
  spec day = @start.day_of(pile)

  require pile <= @start.todays_pile + today.day, @is_at(day, today, baseline)

  claim every card: Int {
    layout.times_in(@calendar.piles[pile], card)
      == Int(is_due_on(day, card, today.marks) and @remainder.is_held[card])
  }

  claim layout.are_entries(@calendar.piles[pile], today.marks)
}

proof fn are_waiting(entries: [Entry], day: Int, today: Today, start: Start) {
  spec layout = start.learner.layout

  require are_sound(today.marks, today.day, start),
    today.day < start.days(),
    layout.are_entries(entries, today.marks)
  require every card: Int {
    layout.times_in(entries, card) <= Int(is_due_on(day, card, today.marks))
  }

  claim every entry in entries { is_waiting_entry(entry, today.waiting(day, 0), layout) } by {
    count_review(layout, tag_of(entry))
  }
}

proof fn parts_add_up(own: [Entry], live: [Entry], day: Int, marks: [Mark], layout: Layout) {
  require layout.are_entries(own, marks), layout.are_entries(live, marks), marks.size <= 1 << 32
  require every card: Int {
    layout.times_in(own, card) + layout.times_in(live, card) == Int(is_due_on(day, card, marks))
  }

  claim layout.seconds_of(own) + layout.seconds_of(live) == seconds_due_on(day, marks)
    and layout.seconds_of(live) >= 0

  both = own + live

  sum_by_card(
    both,
    entry => layout.card_of(entry),
    entry => Int(layout.seconds_in(tag_of(entry))),
    marks.map(mark => if mark.due_day == day { Int(mark.seconds) } else { 0 }),
  )
}

// After a due pile's turn comes the next one's, since no card fell due between them.
proof fn Runner.pass_over(self, due: [Due], at: Int, today: Today, baseline: Baseline) {
  spec from = if at > 0 { turn_of(at - 1, due, today.day, @start) + 1 } else { long_ago }
  spec to = turn_of(at, due, today.day, @start)

  require 0 <= at <= due.size,
    @is_at(from, today, baseline),
    are_due(due, today.marks, today.day + 1, @start)

  claim @is_at(to, today, baseline)
    and today.rooms(to) == today.rooms(from)
    and identical(today.partway(to), today.partway(from))

  today.skip(from, to)
}

// After the rides, a due pile has all of its cards that had no place.
proof fn Runner.is_left(self, pile: Size, today: Today, baseline: Baseline) {
  spec day = @start.day_of(pile)
  spec evening = today.partway(today.day + 1)

  require day <= today.day, @is_at(today.day + 1, today, baseline)

  claim @calendar.piles[pile].is_empty() == has_none_due(day, day + 1, evening)

  layout = @start.learner.layout

  if @calendar.piles[pile].first() is some(entry) {
    prove layout.times_in(@calendar.piles[pile], layout.card_of(entry)) > 0
  }
}

proof fn backlog_bounds(today: Today, done: Int, start: Start) {
  require are_sound(today.marks, today.day, start)
  claim 0 <= backlog(today.partway(done), today.day) <= u32.max_value()
    and 0 <= seconds_due_on(done, today.marks) <= u32.max_value()

  deck_fits(today.partway(done), start.learner.layout)
}

proof fn same_backlog_until(marks: [Mark], day: Int, later: Int) {
  require day <= later, has_none_due(day + 1, later + 1, marks)
  claim backlog(marks, later) == backlog(marks, day)
}

// Marks that only differ after a day have the same cards due by then.
spec fn agree_until(day: Int, a: [Mark], b: [Mark]) -> Bool {
  a.size == b.size and every card, mark in a {
    identical(mark, b[card]) or (mark.due_day > day and b[card].due_day > day)
  }
}

proof fn same_backlog(a: [Mark], b: [Mark], day: Int) {
  require agree_until(day, a, b)
  decreases a.size
  claim backlog(a, day) == backlog(b, day)
  claim every due_day: Int {
    due_day > day or seconds_due_on(due_day, a) == seconds_due_on(due_day, b)
  }

  if a.size > 0 { same_backlog(a[..a.size - 1], b[..b.size - 1], day) }
}

// After the reviews, only the day's new cards are still to change.
proof fn new_cards_follow(run: Run, day: Size, start: Start) {
  spec world = run.world(day)
  spec evening = today_of(run, day).partway(day + 1)
  spec after = run.marks_after(world, day)
  spec first = world.outcome.new_cards

  require identical(run.course, start.course), world.is_valid(run.course, day), run.away.is_empty()

  claim agree_until(day, evening, after)
  claim every card, mark in evening {
    if first <= run.course.ranks[card] < first + run.added(world, day) {
      mark.due_day == not_yet
        and world.marks[card].due_day == not_yet
        and identical(after[card], run.course.seen_on(day, run.trial, card, run.course.marks[card]))
    } else {
      identical(after[card], mark)
    }
  }
}

proof fn next_morning(
  remainder: Remainder,
  today: Today,
  next: Today,
  start: Start,
  rides: Rides,
  baseline: Baseline,
) {
  spec pile = start.todays_pile + today.day

  require is_day(today, start, rides, baseline), is_evening(remainder, today, start, baseline)
  require next.day == today.day + 1, next.marks.size == today.marks.size
  require every card, mark in today.marks {
    mark.due_day == not_yet or identical(next.marks[card], today.partway(today.day + 1)[card])
  }

  claim follows(remainder, next, long_ago, start, baseline)
    and (pile + 1 < baseline.reviewed_piles or remainder.front == pile + 1)

  unfold is_baseline(baseline, start, rides)
}
