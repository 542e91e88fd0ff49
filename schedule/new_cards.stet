// A trial's unseen cards, as each will be after its first review, whatever day that's on.

import ../memory/model { interval }
import ./calendar { Calendar, first_outcomes }
import ./entry { Entry, entry_of }
import ./start { Start }

// The cards that she'll know at first sight and those that she won't, each in the deck's order. So
// a day's new cards are one stretch of each list.
pub type NewCards {
  known: List<Entry>,
  unknown: List<Entry>,
  // How many of the first n cards are known, for each n.
  known_counts: List<u32>,
  known_interval: Int,
  unknown_interval: Int,
}

// Has as many cards as the fastest pace can reach.
pub fn NewCards.new(start: Start, trial: Int, fastest: Size) -> NewCards {
  tags = start.unseen.first_items(min(fastest, start.unseen.size) * start.days())
  model = start.learner.model
  one_review = start.learner.layout.one_review()

  // Each card is written to both lists, and only kept by one, since a branch would be a coin toss.
  var known = List.filled(tags.size, Entry(0)), unknown = List.filled(tags.size, Entry(0))
  var known_counts = List.filled(tags.size + 1, u32(0)), count: u32 = 0
  for at, is_known in first_outcomes(tags, start.learner, trial) {
    known[count] = entry_of(tags[at] + one_review, model.known_stability)
    unknown[at - count] = entry_of(tags[at] + one_review, model.unknown_stability)
    count += u32(is_known)
    known_counts[at + 1] = count
  }

  known.truncate(count)
  unknown.truncate(tags.size - count)
  NewCards {
    known,
    unknown,
    known_counts,
    known_interval: interval(model.known_stability),
    unknown_interval: interval(model.unknown_stability),
  }
}

// Starts `count` cards, from the one at `first`. `today` is the position of today's pile.
pub fn NewCards.learn(self, first: Int, count: Int, edit calendar: Calendar, today: Size) {
  if count == 0 { return }
  end = first + count
  (known_first, known_end) = (@known_counts[first], @known_counts[end])
  calendar.add(@known[known_first..known_end], today, @known_interval)
  calendar.add(@unknown[first - known_first..end - known_end], today, @unknown_interval)
}
