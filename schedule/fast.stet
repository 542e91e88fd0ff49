// The fast simulation, which has the same futures as the plain one in simulation.stet.
//
// It keeps cards in a pile for each day that they fall due, and never sorts one. On most days there
// is room for whole piles, and then the order makes no difference. A pile has two parts: the
// cards that still follow the trial's baseline, which need no work, and those in the calendar.

import cpu/simd512

import ./baseline { Baseline, Remainder }
import ./calendar { Calendar, Change }
import ./cut { Cut }
import ./entry { Entry, Layout, tag_of }
import ./meaning { Run, times_due_on }
import ./simulation { Future, Rides }
import ./start { Start }

// A pile that has fallen due and isn't empty, and how long its cards take.
data Due { pile: Size, seconds: Int }

// Plays out futures, one after another, in the same memory.
pub type Runner {
  start: read Start,
  rides: read Rides,
  calendar: Calendar,
  cut: Cut,
  remainder: Remainder = Remainder(),
  pace: Size = 0,
  day: Size = 0,
  // Longest overdue first.
  due: List<Due> = [],
  due_seconds: Int = 0,
  // What's left of each of the day's rides.
  rooms: List<Int> = [],
  placed: List<Entry> = [],
}

// `pace` is only a hint of how much memory to set aside.
pub fn Runner.new(start: Start, rides: Rides, pace: Size) -> Runner {
  // A new card has about six reviews in its first months.
  pile_size = 6 * min(pace, start.unseen.size / start.days())
  cut = Cut(start.learner.layout, start.deck_size, start.shortest_review)
  Runner { start, rides, calendar: Calendar(start.todays_pile, start.days(), pile_size), cut }
}

pub fn Runner.run(edit self, pace: Size, baseline: Baseline) -> Future {
  start = @start
  days = start.days()
  @remainder.reset(baseline, proof_only(start.course.marks))
  (@pace, @due_seconds) = (pace, 0)
  for pile in 0..start.todays_pile { @fall_due(pile, baseline) }

  var future = Future {}
  future.backlog_seconds.reserve(days)
  for day in 0..days {
    @day = day
    @fall_due(start.todays_pile + day, baseline)

    first = future.new_cards
    quota = if day == 0 { max(0, pace - start.started_today) } else { pace }
    offered = min(quota, start.unseen.size - first)
    added = @ride(first, offered, baseline)
    spec run = Run { course: start.course, rides: @rides, pace, trial: baseline.trial }
    spec change = Change {
      course: start.course,
      day,
      before: run.world(day).marks,
      after: run.world(day + 1).marks,
    }

    baseline.new_cards.learn(
      first,
      added,
      edit @calendar,
      start.todays_pile + day,
      proof_only(change),
      proof_only(baseline.trial),
      proof_only(start.learner.layout),
    )

    future.new_cards += added
    if day > 0 {
      future.backlog_seconds.push(@due_seconds)
      if 0 < added < offered { future.short_days += 1 } else if added > 0 { future.full_days += 1 }
    }
  }

  for due in @due { @calendar.piles[due.pile].clear() }
  @due.clear()
  future
}

fn Runner.fall_due(edit self, pile: Size, baseline: Baseline) {
  if pile >= baseline.reviewed_piles {
    @remainder.hold_back(
      baseline,
      pile,
      edit @calendar.piles[pile],
      @cut,
      none,
      proof_only(@start.course.marks),
    )
  }

  entries = @calendar.piles[pile]
  if entries.is_empty() and @remainder.loads[pile].cards == 0 { return }
  seconds = total_seconds(entries, @start.learner.layout) + @remainder.loads[pile].seconds
  @due.push(Due { pile, seconds })
  @due_seconds += seconds
}

simd fn total_seconds(entries: [Entry], layout: Layout) -> Int {
  simd512.enable()
  if entries.size < 16 {
    return entries.sum(entry => Int(layout.seconds(tag_of(entry))))
  }

  // The last row overlaps the one before, so some of its lanes are left out.
  var sums = [u32(0); 16]
  for step in 0..entries.size by 16 {
    at = min(step, entries.size - 16)
    repeated = u32(step - at)
    for k in 0..16 {
      sums[k] += if u32(k) < repeated { 0 } else { layout.seconds(tag_of(entries[at + k])) }
    }
  }

  var total = 0
  for k in 0..16 { total += sums[k] }
  total
}

// Does the day's reviews, and returns how many of the offered new cards there's room for.
fn Runner.ride(edit self, first: Int, offered: Int, baseline: Baseline) -> Int {
  rides = @rides.on(@day)
  if rides.is_empty() { return 0 }

  // A card is only turned away if every ride has less room than it needs. So however the cards
  // fall, no more than this is lost at the ends of the rides.
  most_lost = (rides.size - 1) * @start.longest_card
  if @due_seconds + @start.learning_seconds(first, offered) + most_lost <= rides.sum() {
    for at in 0..@due.size { @review_pile(@due[at].pile, baseline) }
    @due.clear()
    @due_seconds = 0
    return offered
  }

  @rooms.clear()
  for ride in rides { @rooms.push(ride) }
  for at in 0..@due.size {
    seconds = @place_pile(@due[at], baseline)
    @due_seconds -= @due[at].seconds - seconds
    @due[at].seconds = seconds
  }

  @due.retain(due => not @calendar.piles[due.pile].is_empty())
  if not @due.is_empty() { return 0 }
  for added in 0..offered {
    seconds = @start.learning_seconds(first + added, 1)
    edit room = @rooms.first_where(room => room >= seconds) else return added
    room -= seconds
  }

  offered
}

// Reviews those of a pile's cards that there's room for, and returns the seconds of the rest.
// Offering each ride the whole pile places the same cards as offering each card every ride.
fn Runner.place_pile(edit self, due: Due, baseline: Baseline) -> Int {
  pile = due.pile
  var seconds = due.seconds, is_cut = false
  for ride in 0..@rooms.size {
    room = @rooms[ride]
    if seconds <= room {
      @rooms[ride] -= seconds
      @review_pile(pile, baseline)
      return 0
    }

    if room < @cut.shortest { continue }
    if not is_cut { @start_cut(pile, baseline) }
    is_cut = true
    @rooms[ride] = @cut.fill(u32(room))
    seconds -= room - @rooms[ride]
  }

  own = @calendar.piles[pile].size
  if is_cut {
    @cut.split(edit @calendar.piles[pile], edit @placed)
    @review_placed(pile, baseline.trial)
  }

  @remainder.hold_back(
    baseline,
    pile,
    edit @calendar.piles[pile],
    @cut,
    if is_cut { own } else { none },
    proof_only(@start.course.marks),
  )
  seconds
}

fn Runner.start_cut(edit self, pile: Size, baseline: Baseline) {
  spec run = Run { course: @start.course, rides: @rides, pace: @pace, trial: baseline.trial }
  spec times = times_due_on(@start.due_days.get(pile) else 0, run.world(@day).marks)
  if @remainder.loads[pile].cards == 0 {
    @cut.start(@calendar.piles[pile], [], [], proof_only(times))
  } else {
    @cut.start(
      @calendar.piles[pile],
      baseline.entries_of(pile),
      @remainder.dropped_of(baseline, pile),
      proof_only(times),
    )
  }
}

fn Runner.review_pile(edit self, pile: Size, baseline: Baseline) {
  @remainder.finish(pile, baseline)
  if @calendar.piles[pile].is_empty() { return }
  swap(edit @placed, edit @calendar.piles[pile])
  @review_placed(pile, baseline.trial)
  swap(edit @placed, edit @calendar.piles[pile])
}

fn Runner.review_placed(edit self, pile: Size, trial: Size) {
  spec run = Run { course: @start.course, rides: @rides, pace: @pace, trial }
  late = @day - @start.due_days[pile]
  @calendar.review(
    edit @placed,
    @start.learner,
    trial,
    @start.todays_pile + @day,
    late,
    proof_only(
      Change {
        course: @start.course,
        day: @day,
        before: run.world(@day).marks,
        after: run.world(@day + 1).marks,
      }
    ),
  )
}
