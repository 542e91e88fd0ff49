// The fast simulation, which has the same futures as the plain one in simulation.stet when
// there are no breaks.
//
// It keeps cards in a pile for each day that they fall due, and never sorts one. On most days there
// is room for whole piles, and then the order makes no difference. A pile has two parts: the
// cards that still follow the trial's baseline, which need no work, and those in the calendar.

part proofs/fast

import cpu/simd512

import ./baseline { Baseline, Remainder, is_in_cut, is_riding, left_waiting, most_started }
import ./calendar { Calendar, Change }
import ./cut { Cut, are_parts, is_waiting_entry }
import ./entry { Entry, Layout, count_review, tag_of }
import ./meaning { Mark, Run, World, all_have_places, backlog, has_place, long_ago, not_yet }
import ./rides { Rides, rides_on }
import ./rooms {
  count_fitting, first_fit, ride_takes_all, ride_takes_none, stop_of, sum_by_card, seconds_in_pile,
}
import ./simulation { Future }
import ./start { Start, have_piles, is_due_on, no_gaps }
import ./turns { Today, backlog_grows, has_none_due, rooms_shrink, seconds_due_on, seconds_in_deck }

// A pile that has fallen due and isn't empty, and how long its cards take.
data Due { pile: Size, seconds: Int }

// Plays out futures, one after another, in the same memory.
pub type Runner {
  pub readonly start: read Start,
  pub readonly rides: read Rides,
  calendar: Calendar,
  cut: Cut,
  remainder: Remainder = Remainder(),
  day: Size = 0,
  // Longest overdue first.
  due: List<Due> = [],
  due_seconds: Int = 0,
  // What's left of each of the day's rides.
  rooms: List<Int> = [],
  placed: List<Entry> = [],
}

// `pace` is only a hint of how much memory to set aside.
pub fn Runner.new(start: Start, rides: Rides, pace: Size) -> Runner {
  claim result.is_for(start, rides)

  // A new card has about six reviews in its first months.
  pile_size = 6 * min(pace, start.unseen.size / start.days())
  cut = Cut(start.learner.layout, start.deck_size, start.shortest_review)
  Runner { start, rides, calendar: Calendar(start.todays_pile, start.days(), pile_size), cut }
}

pub fn Runner.run(edit self, pace: Size, baseline: Baseline) -> Future {
  spec run = Run { course: old @start.course, rides: old @rides, pace, trial: baseline.trial }
  proved require @is_set_up() and baseline.suits(@start, @rides, pace)
  claim run.world(@start.days()).outcome.matches(result) and @is_set_up()
  claim is_bounded(result, @start.days())

  days = @start.days()
  proof run.starts_valid()
  proof first_day(run, @start, baseline)
  @begin(baseline, proof_only(today_of(run, 0)))

  var future = Future {}
  future.backlog_seconds.reserve(days)
  for day in 0..days {
    spec world = run.world(day)

    invariant world.is_valid(run.course, day)
      and world.outcome.matches(future)
      and is_bounded(future, day)
    invariant future.new_cards <= most_started(day, min(pace, @start.unseen.size), @rides)
    invariant @is_set_up()
      and (day == days or @is_morning(today_of(run, day), @start.todays_pile + day, baseline))

    spec today = today_of(run, day)
    first = future.new_cards
    quota = if day == 0 { max(0, pace - @start.started_today) } else { pace }
    offered = min(quota, @start.unseen.size - first)
    proof run.stays_valid(day)
    proof day_is_sound(run, day, @start)
    proof most_started_grows(day + 1, days, min(pace, @start.unseen.size), @rides)
    added = @live_day(day, first, offered, baseline, proof_only(run))

    future.new_cards += added
    if day > 0 {
      future.backlog_seconds.push(@due_seconds)
      if 0 < added < offered { future.short_days += 1 } else if added > 0 { future.full_days += 1 }
    }
  }

  future
}

// Forgets the last future, and starts with the cards that are overdue.
fn Runner.begin(edit self, baseline: Baseline, today: ProofOnly<Today>) {
  proved require @is_set_up()
  proved require today.day == 0
    and identical(today.marks, @start.course.marks)
    and is_day(today, @start, @rides, baseline)
  claim @is_set_up() and @is_morning(today, @start.todays_pile, baseline)

  for at, edit pile in @calendar.piles {
    invariant @calendar.piles.size == old @calendar.piles.size
      and every earlier in 0..at { @calendar.piles[earlier].is_empty() }

    pile.clear()
  }

  proof baseline_is_sound(baseline, @start, @rides)
  @remainder.reset(baseline, proof_only(@start.course.marks))
  @due.clear()
  @due_seconds = 0
  proof no_gaps(@start, today.marks, 0)
  prove every pile in 0..@start.todays_pile + 1 { identical(baseline.supposed[pile], today.marks) }
  for pile in 0..@start.todays_pile { @fall_due(pile, baseline, today) }
}

// Lives through a day, and returns how many of the offered new cards she starts.
fn Runner.live_day(
  edit self,
  day: Size,
  first: Size,
  offered: Size,
  baseline: Baseline,
  run: ProofOnly<Run>,
) -> Size {
  spec today = today_of(run, day)
  spec world = run.world(day)
  spec after = run.marks_after(world, day)
  proved require @is_set_up()
    and @is_morning(today, @start.todays_pile + day, baseline)
    and identical(run.rides, @rides)
    and run.away.is_empty()
  proved require first == world.outcome.new_cards
    and first + offered <= @start.unseen.size
    and world.is_valid(run.course, day)
  proved require run.offered(first, day) == run.course.learning_times[first..first + offered]
  proved require identical(run.world(day + 1).marks, after) and are_sound(after, day + 1, @start)
  proved require baseline.new_cards.are_of(run.course, run.trial, @start.learner.layout)
  proved require today.rides.size == 0 or first + offered <= baseline.new_cards.size()
  claim result == run.added(world, day)
    and (result == 0 or today.rides.size > 0)
    and @due_seconds == backlog(after, day)
    and 0 <= @due_seconds <= u32.max_value()
  claim @is_set_up()
    and (day + 1 == @start.days()
      or @is_morning(today_of(run, day + 1), @start.todays_pile + day + 1, baseline))

  pile = @start.todays_pile + day
  @day = day
  @fall_due(pile, baseline, proof_only(today))
  added = @ride(first, offered, baseline, proof_only(today))
  proof run.without_absences(world, day)
  prove added == run.added(world, day)

  spec change = Change { course: run.course, day, before: today.marks, after }
  spec evening = today.partway(day + 1)
  proof new_cards_follow(run, day, @start)
  prove @has_piles(evening)
  prove every at in 0..@start.piles.size {
    every entry in @calendar.piles[at] {
      @start.learner.layout.times_in(@calendar.piles[at], @start.learner.layout.card_of(entry)) > 0
        and @start.learner.layout.is_entry(entry, after)
    }
  }

  prove every card, mark in today.marks { mark.due_day != not_yet or @remainder.is_held[card] }
  baseline.new_cards.learn(
    first,
    added,
    edit @calendar,
    pile,
    proof_only(change),
    proof_only(baseline.trial),
    proof_only(@start.learner.layout),
  )
  prove @has_piles(after)
  proof same_backlog(evening, after, day)
  proof backlog_grows(after, day, day)
  prove @lists_due(after, day + 1)
  proof if day + 1 < @start.days() {
    next_morning(@remainder, today, today_of(run, day + 1), @start, @rides, baseline)
  }

  added
}

fn Runner.fall_due(edit self, pile: Size, baseline: Baseline, today: ProofOnly<Today>) {
  proved require @is_set_up()
    and @is_morning(today, pile, baseline)
    and pile <= @start.todays_pile + today.day
  proved require today.day == 0 or pile == @start.todays_pile + today.day
  claim @is_set_up() and @is_morning(today, pile + 1, baseline)

  spec day = @start.due_days[pile]
  proof no_gaps(@start, today.marks, pile)
  if pile >= baseline.reviewed_piles {
    proof live_cards(@remainder, today, long_ago, pile, @start, @rides, baseline)
    @hold_back(pile, none, baseline, today, proof_only(today.marks))
  }

  proof live_cards(@remainder, today, long_ago, pile, @start, @rides, baseline)
  proof backlog_grows(today.marks, day, day)
  proof same_backlog_until(today.marks, day, @start.day_of(pile + 1) - 1)
  entries = @calendar.piles[pile]
  proof parts_add_up(
    entries,
    @remainder.live(pile, baseline),
    day,
    today.marks,
    @start.learner.layout,
  )
  if entries.is_empty() and @remainder.loads[pile].cards == 0 { return }
  seconds = total_seconds(entries, @start.learner.layout) + @remainder.loads[pile].seconds
  @due.push(Due { pile, seconds })
  @due_seconds += seconds
}

// Moves those of a pile's cards that have to wait from the baseline to the calendar.
inline fn Runner.hold_back(
  edit self,
  pile: Size,
  cut_at: Size?,
  baseline: Baseline,
  today: ProofOnly<Today>,
  marks: ProofOnly<List<Mark>>,
) {
  spec layout = old @start.learner.layout
  spec leaving = left_waiting((old @remainder).live(pile, baseline), old @cut, cut_at, layout)
  proved require @is_set_up()
    and is_day(today, @start, @rides, baseline)
    and @has_piles(marks)
    and marks.size == @start.deck_size
  proved require @remainder.is_rest_of(baseline) and @remainder.can_finish(pile, baseline)
  proved require pile < @remainder.front
    or @remainder.loads[pile].cards == 0
    or is_in_cut(baseline.piles[pile], @remainder.is_held, @cut, cut_at, layout)
  proved require layout.are_entries(leaving, marks)
  proved require every card: Int {
    layout.times_in(leaving, card)
      <= Int(is_due_on(@start.due_days[pile], card, marks) and not @remainder.is_held[card])
  }

  claim @is_set_up()
    and @has_piles(marks)
    and @remainder.is_rest_of(baseline)
    and @remainder.front == max(old @remainder.front, pile + 1)
  claim every card, is_held in old @remainder.is_held {
    @remainder.is_held[card] == (is_held or layout.times_in(leaving, card) > 0)
  }

  proof baseline_is_sound(baseline, @start, @rides)
  @remainder.hold_back(
    baseline,
    pile,
    edit @calendar.piles[pile],
    @cut,
    cut_at,
    proof_only(@start.course.marks),
  )
}

simd fn total_seconds(entries: [Entry], layout: Layout) -> Int {
  proved require layout.seconds_of(entries) <= u32.max_value()
  claim result == layout.seconds_of(entries)

  simd512.enable()
  if entries.size < 16 {
    return entries.sum(entry => Int(layout.seconds(tag_of(entry))))
  }

  // The last row overlaps the one before, so some of its lanes are left out.
  var sums = [u32(0); 16]
  for step in 0..entries.size by 16 {
    invariant sums.sum() == layout.seconds_of(entries[..min(step, entries.size)])

    at = min(step, entries.size - 16)
    repeated = u32(step - at)
    for k in 0..16 {
      invariant sums.sum() == layout.seconds_of(entries[..max(step, at + k)])

      // This is proved not to wrap, so it's spared a guard.
      prove sums[k] <= sums.sum()
        and layout.seconds_of(entries[..at + k + 1]) <= layout.seconds_of(entries)
      sums[k] = sums[k]
        +% if u32(k) < repeated { 0 } else { layout.seconds(tag_of(entries[at + k])) }
    }
  }

  var total = 0
  for k in 0..16 {
    invariant total == sums[..k].sum()

    total += sums[k]
  }

  total
}

// Does the day's reviews, and returns how many of the offered new cards there's room for.
fn Runner.ride(
  edit self,
  first: Size,
  offered: Size,
  baseline: Baseline,
  today: ProofOnly<Today>,
) -> Size {
  spec times = today.course.learning_times[first..first + offered]
  proved require @is_set_up()
    and @day == today.day
    and @is_morning(today, @start.todays_pile + @day + 1, baseline)
    and first + offered <= @start.unseen.size
  claim result
    == if all_have_places(today.marks, today.rides, today.day) {
      count_fitting(today.rooms(today.day + 1), times)
    } else {
      0
    }

  claim @is_set_up()
    and @has_piles(today.partway(today.day + 1))
    and @lists_due(today.partway(today.day + 1), today.day + 1)
  claim is_evening(@remainder, today, @start, baseline) and (result == 0 or today.rides.size > 0)

  rides = @rides.on(@day)
  if rides.is_empty() { return 0 }

  // A card is only turned away if every ride has less room than it needs. So however the cards
  // fall, no more than this is lost at the ends of the rides.
  most_lost = i128(rides.size - 1) * @start.longest_card
  if most_lost + @due_seconds + @start.learning_seconds(first, offered)
      <= rides.sum(ride => i128(ride)) {
    proof today.has_room_for_all(times, @start.longest_card)
    @review_all(baseline, today)
    @end_rides(baseline, today)
    return offered
  }

  @rooms.clear()
  for ride in rides { @rooms.push(ride) }

  @place_all(baseline, today)
  @end_rides(baseline, today)
  if not @due.is_empty() { return 0 }
  @count_new(first, offered)
}

// Reviews every card that's due.
fn Runner.review_all(edit self, baseline: Baseline, today: ProofOnly<Today>) {
  proved require @is_at(long_ago, today, baseline) and @lists_due(today.marks, today.day + 1)
  proved require all_have_places(today.marks, today.rides, today.day)
  claim @is_at(today.day + 1, today, baseline)
    and @lists_due(today.partway(today.day + 1), today.day + 1)

  proof @pass_over(@due, 0, today, baseline)
  for at in 0..@due.size {
    invariant @is_at(turn_of(at, @due, today.day, @start), today, baseline)

    @review_pile(@due[at].pile, baseline, today)
    proof @pass_over(@due, at + 1, today, baseline)
  }

  @due.clear()
  @due_seconds = 0
  prove every mark in today.partway(today.day + 1) { mark.due_day > today.day }
}

// Reviews each pile's cards that there's room for, and keeps the piles that have some left.
fn Runner.place_all(edit self, baseline: Baseline, today: ProofOnly<Today>) {
  spec evening = today.partway(today.day + 1)
  proved require @is_at(long_ago, today, baseline)
    and @lists_due(today.marks, today.day + 1)
    and @rooms == today.rides
  claim @is_at(today.day + 1, today, baseline)
    and @lists_due(evening, today.day + 1)
    and @rooms == today.rooms(today.day + 1)
  claim @due.is_empty() == all_have_places(today.marks, today.rides, today.day)

  spec due = @due
  prove identical(today.partway(long_ago), today.marks)
  proof @pass_over(due, 0, today, baseline)
  for at in 0..@due.size {
    spec done = turn_of(at, due, today.day, @start)

    invariant @is_at(done, today, baseline)
      and @rooms == today.rooms(done)
      and @due_seconds == backlog(today.partway(done), today.day)
    invariant @due.size == due.size
    invariant every i, listed in @due {
      listed.pile == due[i].pile
        and listed.seconds
          == if i < at {
            seconds_due_on(@start.day_of(listed.pile), evening)
          } else {
            due[i].seconds
          }
    }

    proof today.pile_totals(done)
    proof backlog_bounds(today, done, @start)
    seconds = @place_pile(@due[at], baseline, today)
    proof backlog_bounds(today, done + 1, @start)
    @due_seconds -= @due[at].seconds - seconds
    @due[at].seconds = seconds
    proof @pass_over(due, at + 1, today, baseline)
  }

  prove every mark in evening {
    mark.due_day > today.day or any listed in @due { @start.day_of(listed.pile) == mark.due_day }
  }

  prove @lists_due(evening, today.day + 1)
  prove every listed in @due {
    @calendar.piles[listed.pile].is_empty()
      == has_none_due(@start.day_of(listed.pile), @start.day_of(listed.pile) + 1, evening)
  } by {
    @is_left(listed.pile, today, baseline)
  }

  @due.retain(listed => not @calendar.piles[listed.pile].is_empty())
  prove all_have_places(today.marks, today.rides, today.day)
    == every mark in evening { mark.due_day > today.day }
}

// The piles that were passed over have no cards of the baseline's, so they're all finished now.
inline fn Runner.end_rides(edit self, baseline: Baseline, today: ProofOnly<Today>) {
  proved require @is_at(today.day + 1, today, baseline) and today.rides.size > 0
  claim @is_set_up()
    and @has_piles(today.partway(today.day + 1))
    and is_evening(@remainder, today, @start, baseline)

  proof can_finish(
    @remainder,
    today,
    today.day + 1,
    @start.todays_pile + @day,
    @start,
    @rides,
    baseline,
  )
  @remainder.finish(@start.todays_pile + @day, baseline)
}

// Returns how many of the offered new cards fit in what's left of the rides.
fn Runner.count_new(self, first: Size, offered: Size) -> Size {
  spec times = @start.course.learning_times[first..first + offered]
  proved require first + offered <= @start.unseen.size
  claim result == count_fitting(@rooms, times)

  var added: Size = 0
  for ride, room in @rooms {
    invariant added == count_fitting(@rooms[..ride], times)

    var left = room
    while added < offered {
      invariant added <= offered
        and stop_of(left, times, added) == count_fitting(@rooms[..ride + 1], times)
      decreases offered - added

      seconds = @start.learning_seconds(first + added, 1)
      if seconds > left { break }
      left -= seconds
      added += 1
    }
  }

  added
}

// Reviews those of a pile's cards that there's room for, and returns the seconds of the rest.
// Offering each ride the whole pile places the same cards as offering each card every ride.
fn Runner.place_pile(edit self, due: Due, baseline: Baseline, today: ProofOnly<Today>) -> Int {
  spec day = old @start.day_of(due.pile)
  proved require due.pile <= @start.todays_pile + today.day and @is_at(day, today, baseline)
  proved require @rooms == today.rooms(day)
    and due.seconds == seconds_in_pile(today.waiting(day, 0))
  claim @is_at(day + 1, today, baseline) and @rooms == today.rooms(day + 1)
  claim result == seconds_in_pile(today.waiting(day, today.rides.size))

  pile = due.pile
  var seconds = due.seconds, is_cut = false
  proof rooms_shrink(today.marks, today.rides, day, 0)
  proof rooms_shrink(today.marks, today.rides, day + 1, 0)
  for ride in 0..@rooms.size {
    spec times = today.waiting(day, ride)

    invariant @is_set_up()
      and @rooms.size == today.rides.size
      and seconds == seconds_in_pile(times)
      and 0 <= seconds <= due.seconds
    invariant every i, room in @rooms {
      room == if i < ride { today.rooms(day + 1)[i] } else { today.rooms(day)[i] }
    }

    invariant if is_cut {
      @cut.times == times and @is_cutting(pile, baseline)
    } else {
      times == today.waiting(day, 0)
    }

    proof today.ride_by_ride(day, ride)
    room = @rooms[ride]
    if seconds <= room {
      proof ride_takes_all(times, room)
      proof today.rest_untouched(day, ride + 1)
      @rooms[ride] -= seconds
      prove @rooms == today.rooms(day + 1)
      @review_pile(pile, baseline, today)
      return 0
    }

    if room < @cut.shortest {
      proof ride_takes_none(times, room)
      continue
    }

    if not is_cut { @start_cut(pile, baseline, today) }
    is_cut = true
    @rooms[ride] = @cut.fill(u32(room))
    seconds -= room - @rooms[ride]
  }

  prove @rooms == today.rooms(day + 1)
  @part_pile(pile, is_cut, baseline, today)
  seconds
}

fn Runner.start_cut(edit self, pile: Size, baseline: Baseline, today: ProofOnly<Today>) {
  spec day = old @start.day_of(pile)
  spec times = today.waiting(day, 0)
  proved require pile <= @start.todays_pile + today.day and @is_at(day, today, baseline)
  claim @is_set_up() and @cut.times == times and @is_cutting(pile, baseline)

  proof live_cards(@remainder, today, day, pile, @start, @rides, baseline)
  proof @own_cards(pile, today, baseline)
  proof today.pile_totals(day)
  proof backlog_grows(today.marks, day, day)
  proof are_waiting(@calendar.piles[pile], day, today, @start)
  if @remainder.loads[pile].cards == 0 {
    @cut.start(@calendar.piles[pile], [], [], proof_only(times))
  } else {
    proof are_waiting(@remainder.live(pile, baseline), day, today, @start)
    dropped = @remainder.dropped_of(baseline, pile)
    prove every at, entry in baseline.piles[pile] {
      dropped[at] != 0 or @remainder.live(pile, baseline).has(entry)
    }

    @cut.start(@calendar.piles[pile], baseline.entries_of(pile), dropped, proof_only(times))
  }
}

// Reviews the cards that the cut gave a place, if there was one, and keeps the rest in the pile.
fn Runner.part_pile(
  edit self,
  pile: Size,
  is_cut: Bool,
  baseline: Baseline,
  today: ProofOnly<Today>,
) {
  spec day = old @start.day_of(pile)
  spec times = today.waiting(day, today.rides.size)
  spec after = today.partway(day + 1)
  proved require pile <= @start.todays_pile + today.day and @is_at(day, today, baseline)
  proved require if is_cut {
    @cut.times == times and @is_cutting(pile, baseline)
  } else {
    times == today.waiting(day, 0)
  }

  claim @is_at(day + 1, today, baseline)

  spec layout = @start.learner.layout
  proof live_cards(@remainder, today, day, pile, @start, @rides, baseline)
  proof can_finish(@remainder, today, day, pile, @start, @rides, baseline)
  proof @own_cards(pile, today, baseline)
  proof no_gaps(@start, today.marks, pile)
  prove every card, mark in today.marks {
    mark.due_day != day
      or has_place(today.marks, today.rides, card) == (is_cut and not @cut.is_waiting(card))
  }

  own = @calendar.piles[pile].size
  if is_cut {
    @cut.split(edit @calendar.piles[pile], edit @placed)
    prove @is_parted(pile, today)
    @review_placed(pile, baseline, today)
  } else {
    prove identical(after, today.partway(day))
  }

  spec leaving =
    left_waiting(@remainder.live(pile, baseline), @cut, if is_cut { own } else { none }, layout)
  prove every card: Int {
    layout.times_in(leaving, card) == Int(
      is_due_on(day, card, today.marks)
        and not @remainder.is_held[card]
        and not has_place(today.marks, today.rides, card)
    )
  }

  prove every entry in leaving {
    layout.times_in(leaving, layout.card_of(entry)) > 0 and layout.is_entry(entry, after)
  }

  @hold_back(pile, if is_cut { own } else { none }, baseline, today, proof_only(after))
}

fn Runner.review_pile(edit self, pile: Size, baseline: Baseline, today: ProofOnly<Today>) {
  spec day = old @start.day_of(pile)
  proved require pile <= @start.todays_pile + today.day and @is_at(day, today, baseline)
  proved require every card, mark in today.marks {
    mark.due_day != day or has_place(today.marks, today.rides, card)
  }

  claim @is_at(day + 1, today, baseline)

  proof can_finish(@remainder, today, day, pile, @start, @rides, baseline)
  proof no_gaps(@start, today.marks, pile)
  proof @own_cards(pile, today, baseline)
  @remainder.finish(pile, baseline)
  prove follows(@remainder, today, day + 1, @start, baseline)
  if @calendar.piles[pile].is_empty() { return }
  @placed.clear()
  swap(edit @placed, edit @calendar.piles[pile])
  prove @is_parted(pile, today)
  @review_placed(pile, baseline, today)
  swap(edit @placed, edit @calendar.piles[pile])
}

fn Runner.review_placed(edit self, pile: Size, baseline: Baseline, today: ProofOnly<Today>) {
  spec day = old @start.day_of(pile)
  spec change = Change {
    course: today.course,
    day: today.day,
    before: today.marks,
    after: today.partway(day + 1),
  }

  proved require @is_set_up() and is_day(today, @start, @rides, baseline) and @day == today.day
  proved require pile <= @start.todays_pile + today.day and @is_parted(pile, today)
  claim @is_set_up()
    and @has_piles(change.after)
    and @placed.is_empty()
    and @calendar.piles[pile] == old @calendar.piles[pile]

  spec layout = @start.learner.layout
  late = @day - @start.due_days[pile]
  prove every entry in @placed {
    layout.times_in(@placed, layout.card_of(entry)) > 0
      and change.covers(entry, layout, baseline.trial, late)
  }

  prove every at in 0..@start.piles.size {
    every entry in @calendar.piles[at] {
      layout.times_in(@calendar.piles[at], layout.card_of(entry)) > 0
        and layout.is_entry(entry, change.after)
    }
  }

  @calendar.review(
    edit @placed,
    @start.learner,
    baseline.trial,
    @start.todays_pile + @day,
    late,
    proof_only(change),
  )
}
