// Plays out one possible future, a day at a time, with the same rules that make today's list.
// This is the plain simulation, which defines the forecasts. fast.stet has the one that usually
// picks the pace, but only this one knows about breaks.

part proofs/simulation

import parallel

import ../memory/model { Gap, Stability, chances, interval, min_stability }
import ./absences { Absences, endless, is_wanted_early }
import ./meaning {
  Course, Mark, Run, World, all_have_places, backlog, course_of, has_place, is_before, largest_size,
  long_ago, not_yet, only_wanted, rooms_at, skip_turns, unseen_among,
}
import ./progress { Memory, Progress, Standing }
import ./rides { Rides, rides_on }
import ./rooms { count_fitting, rooms_after, sum_by_card }
import ./session {
  Agenda, Card, Seconds, Session, fill, turned_away, new_count, times_early, times_in, times_new,
  times_reviewed,
}

pub data Future {
  // The due cards that are left at the end of each day, from tomorrow on, as seconds of work.
  backlog_seconds: List<Int> = [],
  new_cards: Int = 0,
  // Days from tomorrow on when she starts new cards, and has room for all that the pace allows.
  full_days: Int = 0,
  // Days from tomorrow on when she has room for only some of them.
  short_days: Int = 0,
}

// What a sum of futures starts from.
pub fn Future.zero(days: Size) -> Future { Future { backlog_seconds: List.filled(days, 0) } }

pub fn Future.add(edit self, other: Future) {
  proved require @backlog_seconds.size == other.backlog_seconds.size
  claim @is_sum_of(old self, other)

  @new_cards = @new_cards.checked_add(other.new_cards) else sum_too_large()
  @full_days = @full_days.checked_add(other.full_days) else sum_too_large()
  @short_days = @short_days.checked_add(other.short_days) else sum_too_large()
  for day, seconds in other.backlog_seconds {
    @backlog_seconds[day] = @backlog_seconds[day].checked_add(seconds) else sum_too_large()
  }
}

// It would take 800 billion rides in a day, or 100 trillion cards or days over all the trials.
pub fn sum_too_large() -> never {
  panic("no real deck, timetable or forecast has a sum this large")
}

// A trial fails with this instead, since it has to be proved that a parallel loop never panics.
pub data BacklogTooLarge {}

pub spec fn Future.is_sum_of(self, a: Future, b: Future) -> Bool {
  @new_cards == a.new_cards + b.new_cards
    and @full_days == a.full_days + b.full_days
    and @short_days == a.short_days + b.short_days
    and @backlog_seconds.size == a.backlog_seconds.size
    and @backlog_seconds.size == b.backlog_seconds.size
    and every day, seconds in @backlog_seconds {
      seconds == a.backlog_seconds[day] + b.backlog_seconds[day]
    }
}

// The start that all futures share. Here a card's id is its position in the deck, and today is 0.
pub type Simulation {
  progress: Progress,
  cards: List<Card>,
  due: List<Card>,
  unseen: List<Card>,
  start: State,
  pub readonly course: ProofOnly<Course>,
  pub readonly days: Size,
}
  claim @course.is_valid() and has_learner(@progress, @course) and are_cards(@cards, @course.marks)
  claim is_queue(@due, @course.marks, 0) and are_unseen(@unseen, @course)
  claim @start.calendar.size == @days + 1
    and @start.calendar[0].is_empty()
    and @start.mirrors(@course.marks, 0)

// A memory with its due day worked out, since a run-up asks for every card's on each of its days.
// The defaults are an unseen card's.
data Scheduled { stability: Stability = min_stability, interval: u16 = 1, due_day: Int = not_yet }

type State {
  scheduled: List<Scheduled>,
  review_counts: List<Int>,
  // The cards that fall due on each simulated day, so that only a run-up looks at the whole deck.
  // A card that's reviewed early isn't taken off its old day.
  calendar: List<List<Int>>,
}

pub fn Simulation.new(take progress: Progress, days: Size) -> Simulation {
  claim identical(result.course, course_of(old progress)) and result.days == days

  spec given = progress
  spec course = course_of(given)
  var numbered = progress
  var start = State {
    scheduled: [],
    review_counts: List.filled(numbered.standings.size, 0),
    calendar: List.filled(days + 1, []),
  }

  today = Int(numbered.today)
  for at, edit standing in numbered.standings {
    invariant is_numbered_up_to(at, numbered.standings, given.standings)
    invariant start.calendar.size == days + 1 and start.calendar[0].is_empty()
    invariant start.review_counts.size == course.marks.size
      and every count in start.review_counts { count == 0 }
    invariant are_scheduled(start.scheduled, course.marks[..at])
      and is_calendar(start.calendar, course.marks[..at], 0)

    standing.card.id = at
    start.scheduled.push(Scheduled {})
    if standing.memory is some(memory) {
      start.remember(at, Memory(memory.stability, memory.last_day - today))
    }
  }

  cards = numbered.standings.map(standing => standing.card)
  (due, unseen) = (numbered.due(), numbered.unseen())
  proof first_queue(numbered, given, due)
  proof first_unseen(numbered.standings, given.standings, given.standings.size)
  Simulation { cards, due, unseen, start, progress: numbered, course: proof_only(course), days }
}

fn State.remember(edit self, card: Int, memory: Memory) {
  proved require 0 <= card < @scheduled.size

  days = u16(interval(memory.stability))
  due_day = memory.last_day + days
  @scheduled[card] = Scheduled { stability: memory.stability, interval: days, due_day }
  if 0 < due_day < @calendar.size { @calendar[due_day].push(card) }
}

// Runs `count` trials from `first` on, on all cores.
pub fn Simulation.run_trials(
  self,
  rides: Rides,
  pace: Size,
  first: Size,
  count: Size,
  away: Absences,
) -> List<Future> fails BacklogTooLarge {
  require first + count <= largest_size
  claim if succeeds {
    result.size == count and every at, future in result {
      run = Run { course: @course, rides, pace, trial: first + at, away }
      run.world(@days + 1).outcome.matches(future) and future.backlog_seconds.size == @days
    }
  }

  parallel.filled_by(count, at => @run(rides, pace, first + at, away))
}

// Each trial is a different run of luck.
pub fn Simulation.run(
  self,
  rides: Rides,
  pace: Size,
  trial: Size,
  away: Absences = Absences {},
) -> Future fails BacklogTooLarge {
  spec run = Run { course: @course, rides, pace, trial, away }
  claim if succeeds {
    run.world(@days + 1).outcome.matches(result) and result.backlog_seconds.size == @days
  }

  claim never panics

  var state = copy @start, due = copy @due
  var future = Future {}
  for day in 0..state.calendar.size {
    spec world = run.world(day)

    invariant world.is_valid(@course, day) and world.outcome.matches(future)

    // Each morning, the list has just the cards that were left waiting.
    invariant is_queue(due, world.marks, max(0, day - 1))
      and (day > 0 or state.calendar[0].is_empty())

    @fall_due(edit state, edit due, day, proof_only(world.marks))
    quota = if day == 0 { @progress.quota_today(pace) } else { pace }
    offered = @unseen[future.new_cards..].first_items(quota)
    early = @wanted_early(state, day, away, proof_only(world.marks))
    agenda = fill(if away.is_break(day) { [] } else { rides.on(day) }, due, early, offered)
    proof fill_follows(run, world, day, due, early, @unseen, offered, agenda)
    @follow(
      agenda.sessions,
      edit state,
      day,
      trial,
      proof_only(world.marks),
      proof_only(run.marks_after(world, day)),
    )

    added = Int(agenda.sessions.sum(session => i128(session.new_cards.size)))
    future.new_cards += added
    due = agenda.waiting
    proof queue_is_backlog(due, run.marks_after(world, day), day)
    if day > 0 {
      seconds = due.sum(card => i128(card.review_seconds))
      future.backlog_seconds.push(Int.of(seconds) else fail BacklogTooLarge {})
      if 0 < added < offered.size {
        future.short_days += 1
      } else if added > 0 {
        future.full_days += 1
      }
    }
  }

  future
}

// Whatever is still waiting fell due before the day's own cards, so the list stays in order.
fn Simulation.fall_due(
  self,
  edit state: State,
  edit due: List<Card>,
  day: Size,
  marks: ProofOnly<List<Mark>>,
) {
  proved require day < state.calendar.size
    and are_cards(@cards, marks)
    and state.mirrors(marks, max(0, day - 1))
  proved require is_queue(due, marks, max(0, day - 1)) and (day > 0 or state.calendar[0].is_empty())
  claim is_queue(due, marks, day)
    and state.mirrors(marks, day)
    and state.calendar.size == old state.calendar.size

  // A card that was early is now due on another day, or on this one for a second time.
  state.calendar[day].retain(card => state.scheduled[card].due_day == day)
  prove every card: Int {
    state.calendar[day].has(card) == (day > 0 and is_due_on(day, card, marks))
  }

  state.calendar[day].sort()
  state.calendar[day].dedup()
  spec fresh = state.calendar[day]
  prove every card: Int { fresh.has(card) == (day > 0 and is_due_on(day, card, marks)) }
  proof no_repeats(fresh)
  prove every card: Int {
    fresh.count_of(card) == Int(day > 0 and is_due_on(day, card, marks))
  }

  for at, card in state.calendar[day] {
    invariant are_in_turn(due, marks, day)
    invariant every listed in due {
      marks[listed.id].due_day < day or at == fresh.size or listed.id < fresh[at]
    }

    invariant every id: Int {
      times_in(due, id) == times_in(old due, id) + fresh[..at].count_of(id)
    }

    due.push(@cards[card])
  }
}

// The soonest due come first, and ties go in the deck's order.
fn Simulation.wanted_early(
  self,
  state: State,
  day: Size,
  away: Absences,
  marks: ProofOnly<List<Mark>>,
) -> List<Card> {
  proved require are_cards(@cards, marks) and are_scheduled(state.scheduled, marks)
  claim is_queue(result, only_wanted(marks, day, away), endless)

  coming_up = away.coming_up(day)
  if coming_up.is_empty() { return [] }
  var wanted = List<Card>()
  for card, next in state.scheduled {
    invariant are_wanted_up_to(card, wanted, only_wanted(marks, day, away))

    if is_wanted_early(next.due_day, next.interval, day, coming_up) { wanted.push(@cards[card]) }
  }

  wanted.sort_by_int(card => state.scheduled[card.id].due_day)
  prove every card in wanted {
    state.scheduled[card.id].due_day == only_wanted(marks, day, away)[card.id].due_day
  }

  wanted
}

// Has her see each card of the sessions, which takes the marks from `before` to `after`.
fn Simulation.follow(
  self,
  sessions: [Session],
  edit state: State,
  day: Size,
  trial: Size,
  before: ProofOnly<List<Mark>>,
  after: ProofOnly<List<Mark>>,
) {
  proved require state.mirrors(before, day)
    and are_seen(sessions, before, after, @course, day, trial)
  claim state.mirrors(after, day) and state.calendar.size == old state.calendar.size

  spec var marks: List<Mark> = before
  for at, session in sessions {
    invariant state.mirrors(marks, day)
      and state.calendar.size == old state.calendar.size
      and marks.size == before.size
    invariant every card, mark in marks {
      identical(mark, if times_seen(sessions[..at], card) > 0 { after[card] } else { before[card] })
    }

    prove every id: Int {
      times_seen(sessions[..at + 1], id)
        == times_seen(sessions[..at], id)
          + times_in(session.reviews, id)
          + times_in(session.early_reviews, id)
          + times_in(session.new_cards, id)
    }

    prove every id: Int {
      0 <= times_seen(sessions[..at], id)
        and times_seen(sessions[..at + 1], id) <= times_seen(sessions, id)
    }

    @review_all(session.reviews, edit state, day, trial, proof_only(marks))
    spec marks = all_seen(session.reviews, marks, @course, day, trial)
    @review_all(session.early_reviews, edit state, day, trial, proof_only(marks))
    spec marks = all_seen(session.early_reviews, marks, @course, day, trial)
    @review_all(session.new_cards, edit state, day, trial, proof_only(marks))
    spec marks = all_seen(session.new_cards, marks, @course, day, trial)
  }

  prove identical(marks, after)
}

fn Simulation.review_all(
  self,
  cards: [Card],
  edit state: State,
  day: Size,
  trial: Size,
  before: ProofOnly<List<Mark>>,
) {
  proved require state.mirrors(before, day)
  proved require every id: Int { times_in(cards, id) <= Int(can_see(id, before, day)) }
  claim state.mirrors(all_seen(cards, before, @course, day, trial), day)
    and state.calendar.size == old state.calendar.size

  spec var marks: List<Mark> = before
  for at, card in cards {
    invariant every id, mark in marks {
      identical(
        mark,
        if times_in(cards[..at], id) > 0 {
          @course.seen_on(day, trial, id, before[id])
        } else {
          before[id]
        },
      )
    }

    prove times_in(cards[..at], card.id) + 1 <= times_in(cards, card.id)
    @review(edit state, card.id, day, trial, proof_only(marks))
    spec marks = marks.with_item_at(card.id, @course.seen_on(day, trial, card.id, marks[card.id]))
  }
}

fn Simulation.review(
  self,
  edit state: State,
  card: Int,
  day: Size,
  trial: Size,
  marks: ProofOnly<List<Mark>>,
) {
  proved require state.mirrors(marks, day) and can_see(card, marks, day)
  claim state.mirrors(marks.with_item_at(card, @course.seen_on(day, trial, card, marks[card])), day)
  claim state.calendar.size == old state.calendar.size
  claim never panics

  draw = luck(trial, card, state.review_counts[card])
  state.review_counts[card] += 1
  before = state.scheduled[card]
  stability = if before.due_day != not_yet {
    gap = gap_of(day - before.due_day + before.interval)
    recalled = draw < F64(chances(before.stability, gap).recall)
    @progress.model.next_stability(before.stability, gap, recalled)
  } else {
    @progress.model.first_stability(draw < @progress.first_recall)
  }

  state.remember(card, Memory(stability, day))
}

fn gap_of(days: Int) -> Gap {
  proved require 0 <= days <= 1 << 57
  claim never panics

  F32(days)
}

// A number from 0 up to 1. It's a hash and not a stream, so a card has the same luck at every pace,
// and two paces' futures differ by the pace and not by chance.
pub fn luck(trial: Int, card: Int, review: Int) -> F64 {
  hash = mix(mix(mix(u64.wrap(trial)) ^ u64.wrap(card)) ^ u64.wrap(review))
  F64(hash >> 11) / F64(1 << 53)
}

// One step of SplitMix64.
pub fn mix(seed: u64) -> u64 {
  var bits = seed +% 0x9e37_79b9_7f4a_7c15
  bits = (bits ^ (bits >> 30)) *% 0xbf58_476d_1ce4_e5b9
  bits = (bits ^ (bits >> 27)) *% 0x94d0_49bb_1331_11eb
  bits ^ (bits >> 31)
}
