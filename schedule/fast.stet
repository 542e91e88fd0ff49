// The fast simulation, which has the same futures as the plain one in simulation.stet.
//
// It keeps cards in a pile for each day that they fall due, and never sorts one. On most days there
// is room for whole piles, and then the order makes no difference.

import cpu/simd512

import ./calendar { Calendar, Learner, max_days }
import ./cut { Cut }
import ./entry { Entry, Layout, Tag, entry_of, tag_of }
import ./progress { Progress }
import ./session { seconds_in_a_day }
import ./simulation { Future, Rides }

// What all futures start from. Today is day 0.
pub type Start {
  learner: Learner,
  deck_size: u32,
  shortest_review: u32,
  // A pile for each past day that has overdue cards, and then one for each simulated day.
  piles: List<List<Entry>>,
  due_days: List<Int>,
  todays_pile: Size,
  unseen: List<Tag>,
  // How long it takes to learn the first n unseen cards, for each n.
  learning_totals: List<Int>,
  longest_card: Int,
  started_today: Size,
}

// Returns none if the numbers are too large for an entry.
pub fn Start.of(progress: Progress, days: Size) -> Start? {
  if days > max_days { return none }
  var shortest_review = seconds_in_a_day, longest_review = 0, longest_card = 0
  for standing in progress.standings {
    shortest_review = min(shortest_review, standing.card.review_seconds)
    longest_review = max(longest_review, standing.card.review_seconds)
    longest_card = max(longest_card, max(longest_review, standing.card.learning_seconds))
  }

  layout = try Layout.of(progress.standings.size, days + 1, longest_review)
  var overdue = List<(Int, Entry)>(), upcoming = List.filled(days + 1, List<Entry>())
  var unseen = List<Tag>(), learning_totals: List<Int> = [0]
  for at, standing in progress.standings {
    tag = layout.tag(at, standing.card.review_seconds)
    if standing.memory is some(memory) {
      due_day = memory.due_day() - progress.today
      if due_day < days - max_days { return none }
      entry = entry_of(tag, memory.stability)
      if due_day < 0 {
        overdue.push((due_day, entry))
      } else if due_day <= days {
        upcoming[due_day].push(entry)
      }
    } else {
      learning_totals.push(learning_totals[unseen.size] + standing.card.learning_seconds)
      unseen.push(tag)
    }
  }

  overdue.sort_by_int(((due_day, _)) => due_day)
  past = overdue.chunks_by(((due_day, _)) => due_day)
  Start {
    learner: Learner { model: progress.model, first_recall: progress.first_recall, layout },
    deck_size: u32(progress.standings.size),
    shortest_review: u32(shortest_review),
    piles: past.map(pile => pile.map(((_, entry)) => entry)) + upcoming,
    due_days: past.map(pile => pile[0].0) + List.filled_by(days + 1, day => day),
    todays_pile: past.size,
    unseen,
    learning_totals,
    longest_card,
    started_today: progress.started_today,
  }
}

fn Start.learning_seconds(self, first: Int, count: Int) -> Int {
  @learning_totals[first + count] - @learning_totals[first]
}

// A pile that has fallen due and isn't empty, and how long its cards take.
data Due { pile: Size, seconds: Int }

// Plays out futures, one after another, in the same memory.
pub type Runner {
  start: read Start,
  rides: read Rides,
  calendar: Calendar,
  cut: Cut,
  trial: Int = 0,
  day: Size = 0,
  // Longest overdue first.
  due: List<Due> = [],
  due_seconds: Int = 0,
  // What's left of each of the day's rides.
  rooms: List<Int> = [],
  placed: List<Entry> = [],
}

pub fn Runner.new(start: Start, rides: Rides) -> Runner {
  cut = Cut(start.learner.layout, start.deck_size, start.shortest_review)
  Runner { start, rides, calendar: Calendar(start.piles.size), cut }
}

pub fn Runner.run(edit self, pace: Size, trial: Int) -> Future {
  start = @start
  days = start.piles.size - start.todays_pile
  (@trial, @due_seconds) = (trial, 0)
  for pile in 0..start.todays_pile { @fall_due(pile) }

  var future = Future {}
  future.backlog_seconds.reserve(days)
  for day in 0..days {
    @day = day
    @fall_due(start.todays_pile + day)

    first = future.new_cards
    quota = if day == 0 { max(0, pace - start.started_today) } else { pace }
    offered = min(quota, start.unseen.size - first)
    added = @ride(first, offered)
    @calendar.learn(
      start.unseen[first..first + added],
      start.learner,
      trial,
      start.todays_pile + day,
    )

    future.new_cards += added
    if day > 0 {
      future.backlog_seconds.push(@due_seconds)
      if 0 < added < offered { future.short_days += 1 } else if added > 0 { future.full_days += 1 }
    }
  }

  for due in @due { @calendar.piles[due.pile].clear() }
  @due.clear()
  future
}

fn Runner.fall_due(edit self, pile: Size) {
  edit entries = @calendar.piles[pile]
  entries.extend(@start.piles[pile])
  if entries.is_empty() { return }
  seconds = total_seconds(entries, @start.learner.layout)
  @due.push(Due { pile, seconds })
  @due_seconds += seconds
}

simd fn total_seconds(entries: [Entry], layout: Layout) -> Int {
  simd512.enable()
  entries.sum(entry => Int(layout.seconds(tag_of(entry))))
}

// Does the day's reviews, and returns how many of the offered new cards there's room for.
fn Runner.ride(edit self, first: Int, offered: Int) -> Int {
  rides = @rides.on(@day)
  if rides.is_empty() { return 0 }

  // A card is only turned away if every ride has less room than it needs. So however the cards
  // fall, no more than this is lost at the ends of the rides.
  most_lost = (rides.size - 1) * @start.longest_card
  if @due_seconds + @start.learning_seconds(first, offered) + most_lost <= rides.sum() {
    for at in 0..@due.size { @review_pile(@due[at].pile) }
    @due.clear()
    @due_seconds = 0
    return offered
  }

  @rooms.clear()
  for ride in rides { @rooms.push(ride) }
  for at in 0..@due.size {
    seconds = @place_pile(@due[at])
    @due_seconds -= @due[at].seconds - seconds
    @due[at].seconds = seconds
  }

  @due.retain(due => not @calendar.piles[due.pile].is_empty())
  if not @due.is_empty() { return 0 }
  for added in 0..offered {
    seconds = @start.learning_seconds(first + added, 1)
    edit room = @rooms.first_where(room => room >= seconds) else return added
    room -= seconds
  }

  offered
}

// Reviews those of a pile's cards that there's room for, and returns the seconds of the rest.
// Offering each ride the whole pile places the same cards as offering each card every ride.
fn Runner.place_pile(edit self, due: Due) -> Int {
  var seconds = due.seconds, is_cut = false
  for ride in 0..@rooms.size {
    room = @rooms[ride]
    if seconds <= room {
      @rooms[ride] -= seconds
      @review_pile(due.pile)
      return 0
    }

    if room < @cut.shortest { continue }
    if not is_cut { @cut.start(@calendar.piles[due.pile]) }
    is_cut = true
    @rooms[ride] = @cut.fill(u32(room))
    seconds -= room - @rooms[ride]
  }

  if is_cut {
    @cut.split(edit @calendar.piles[due.pile], edit @placed)
    @review_placed(due.pile)
  }

  seconds
}

fn Runner.review_pile(edit self, pile: Size) {
  swap(edit @placed, edit @calendar.piles[pile])
  @review_placed(pile)
  swap(edit @placed, edit @calendar.piles[pile])
}

fn Runner.review_placed(edit self, pile: Size) {
  late = @day - @start.due_days[pile]
  @calendar.review(edit @placed, @start.learner, @trial, @start.todays_pile + @day, late)
}
