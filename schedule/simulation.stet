// Plays out one possible future, a day at a time, with the same rules that make today's list.
// This is the plain simulation, which defines the forecasts. fast.stet has the one that usually
// runs.

import ../memory/model { chances }
import ./progress { Memory, Progress }
import ./session { Card, Seconds, fill }

// The lengths of her rides.
pub data Rides {
  // The ones that are still ahead of her today.
  today: List<Seconds>,
  // Each day's, starting tomorrow. It repeats, so it's usually a week long.
  timetable: Timetable,
}

pub type Timetable = List<List<Seconds>> where it.size > 0

pub fn Rides.on(self, days_ahead: Size) -> [Seconds] {
  if days_ahead == 0 { @today } else { @timetable[(days_ahead - 1) % @timetable.size] }
}

pub data Future {
  // The due cards that are left at the end of each day, from tomorrow on, as seconds of work.
  backlog_seconds: List<Int> = [],
  new_cards: Int = 0,
  // Days from tomorrow on when she starts new cards, and has room for all that the pace allows.
  full_days: Int = 0,
  // Days from tomorrow on when she has room for only some of them.
  short_days: Int = 0,
}

// What a sum of futures starts from.
pub fn Future.zero(days: Size) -> Future { Future { backlog_seconds: List.filled(days, 0) } }

pub fn Future.add(edit self, other: Future) {
  @new_cards += other.new_cards
  @full_days += other.full_days
  @short_days += other.short_days
  for day, seconds in other.backlog_seconds { @backlog_seconds[day] += seconds }
}

// The start that all futures share. Here a card's id is its position in the deck, and today is 0.
pub type Simulation {
  progress: Progress,
  cards: List<Card>,
  due: List<Card>,
  unseen: List<Card>,
  start: State,
}

type State {
  memories: List<Memory?>,
  review_counts: List<Int>,
  // The cards that fall due on each simulated day, so that no day looks at the whole deck.
  calendar: List<List<Int>>,
}

pub fn Simulation.new(take progress: Progress, days: Size) -> Simulation {
  var numbered = progress
  var start = State {
    memories: [],
    review_counts: List.filled(numbered.standings.size, 0),
    calendar: List.filled(days + 1, []),
  }

  today = Int(numbered.today)
  for at, edit standing in numbered.standings {
    standing.card.id = at
    start.memories.push(none)
    if standing.memory is some(memory) {
      start.remember(at, Memory(memory.stability, memory.last_day - today))
    }
  }

  cards = numbered.standings.map(standing => standing.card)
  Simulation { cards, due: numbered.due(), unseen: numbered.unseen(), start, progress: numbered }
}

fn State.remember(edit self, card: Int, memory: Memory) {
  @memories[card] = memory
  due_day = memory.due_day()
  if 0 < due_day < @calendar.size { @calendar[due_day].push(card) }
}

// Each trial is a different run of luck.
pub fn Simulation.run(self, rides: Rides, pace: Size, trial: Int) -> Future {
  var state = copy @start, due = copy @due
  var future = Future {}
  for day in 0..state.calendar.size {
    // Whatever is still waiting fell due before these, so the list stays in order.
    state.calendar[day].sort()
    for card in state.calendar[day] { due.push(@cards[card]) }

    quota = if day == 0 { @progress.quota_today(pace) } else { pace }
    offered = @unseen[future.new_cards..].first_items(quota)
    agenda = fill(rides.on(day), due, offered)
    for session in agenda.sessions {
      for card in session.reviews { @review(edit state, card.id, day, trial) }
      for card in session.new_cards { @review(edit state, card.id, day, trial) }
    }

    added = agenda.sessions.sum(session => session.new_cards.size)
    future.new_cards += added
    due = agenda.waiting
    if day > 0 {
      future.backlog_seconds.push(due.sum(card => card.review_seconds))
      if 0 < added < offered.size {
        future.short_days += 1
      } else if added > 0 {
        future.full_days += 1
      }
    }
  }

  future
}

fn Simulation.review(self, edit state: State, card: Int, day: Int, trial: Int) {
  draw = luck(trial, card, state.review_counts[card])
  state.review_counts[card] += 1
  stability = if state.memories[card] is some(memory) {
    gap = F32(day - memory.last_day)
    recalled = draw < F64(chances(memory.stability, gap).recall)
    @progress.model.next_stability(memory.stability, gap, recalled)
  } else {
    @progress.model.first_stability(draw < @progress.first_recall)
  }

  state.remember(card, Memory(stability, day))
}

// A number from 0 up to 1. It's a hash and not a stream, so a card has the same luck at every pace,
// and two paces' futures differ by the pace and not by chance.
fn luck(trial: Int, card: Int, review: Int) -> F64 {
  hash = mix(mix(mix(u64.wrap(trial)) ^ u64.wrap(card)) ^ u64.wrap(review))
  F64(hash >> 11) / F64(1 << 53)
}

// One step of SplitMix64.
fn mix(seed: u64) -> u64 {
  var bits = seed +% 0x9e37_79b9_7f4a_7c15
  bits = (bits ^ (bits >> 30)) *% 0xbf58_476d_1ce4_e5b9
  bits = (bits ^ (bits >> 27)) *% 0x94d0_49bb_1331_11eb
  bits ^ (bits >> 31)
}
