// Packs the deck into piles of entries, for the fast simulation.

import ./calendar { Learner, max_days }
import ./entry { Entry, Layout, Tag, entry_of }
import ./progress { Progress }
import ./session { seconds_in_a_day }

// What all futures start from. Today is day 0.
pub data Start {
  learner: Learner,
  deck_size: u32,
  shortest_review: u32,
  // A pile for each past day that has overdue cards, and then one for each simulated day.
  piles: List<List<Entry>>,
  due_days: List<Int>,
  todays_pile: Size,
  unseen: List<Tag>,
  // How long it takes to learn the first n unseen cards, for each n.
  learning_totals: List<Int>,
  longest_card: Int,
  started_today: Size,
  // The most reviews that a baseline follows. This bounds its memory, and changes no answer.
  baseline_reviews: Size,
}

// Returns none if the numbers are too large for an entry.
pub fn Start.of(progress: Progress, days: Size) -> Start? {
  if days > max_days { return none }
  var shortest_review = seconds_in_a_day, longest_review = 0, longest_card = 0
  for standing in progress.standings {
    shortest_review = min(shortest_review, standing.card.review_seconds)
    longest_review = max(longest_review, standing.card.review_seconds)
    longest_card = max(longest_card, max(longest_review, standing.card.learning_seconds))
  }

  layout = try Layout.of(progress.standings.size, days + 1, longest_review)
  var overdue = List<(Int, Entry)>(), upcoming = List.filled(days + 1, List<Entry>())
  var unseen = List<Tag>(), learning_totals: List<Int> = [0]
  for at, standing in progress.standings {
    tag = layout.tag(at, standing.card.review_seconds)
    if standing.memory is some(memory) {
      due_day = memory.due_day() - progress.today
      if due_day < days - max_days { return none }
      entry = entry_of(tag, memory.stability)
      if due_day < 0 {
        overdue.push((due_day, entry))
      } else if due_day <= days {
        upcoming[due_day].push(entry)
      }
    } else {
      learning_totals.push(learning_totals[unseen.size] + standing.card.learning_seconds)
      unseen.push(tag)
    }
  }

  overdue.sort_by_int(((due_day, _)) => due_day)
  past = overdue.chunks_by(((due_day, _)) => due_day)
  piles = past.map(pile => pile.map(((_, entry)) => entry)) + upcoming
  baseline_reviews = 2 * piles.sum(pile => pile.size) + 4_000
  Start {
    learner: Learner { model: progress.model, first_recall: progress.first_recall, layout },
    deck_size: u32(progress.standings.size),
    shortest_review: u32(shortest_review),
    piles,
    due_days: past.map(pile => pile[0].0) + List.filled_by(days + 1, day => day),
    todays_pile: past.size,
    unseen,
    learning_totals,
    longest_card,
    started_today: progress.started_today,
    baseline_reviews,
  }
}

pub fn Start.learning_seconds(self, first: Int, count: Int) -> Int {
  @learning_totals[first + count] - @learning_totals[first]
}

pub fn Start.days(self) -> Size { Size(@piles.size - @todays_pile) }
