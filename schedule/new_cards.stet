// A trial's unseen cards, as each will be after its first review, whatever day that's on.

import ../memory/model { interval }
import ./calendar { Calendar, first_outcomes }
import ./entry { Entry, entry_of }
import ./start { Start }

pub type NewCards {
  // The cards that she'll know at first sight go from the front, and the others from the back. So
  // a day's new cards are two stretches of the list.
  entries: List<Entry>,
  // How many of the first n cards are known, for each n.
  known_counts: List<u32>,
  known_interval: Int,
  unknown_interval: Int,
}

// Has no more than the first `most` cards.
pub fn NewCards.new(start: Start, trial: Size, most: Size) -> NewCards {
  tags = start.unseen.first_items(most)
  model = start.learner.model
  var entries = List.filled(tags.size, Entry(0))
  var known_counts = List.filled(tags.size + 1, u32(0)), count: u32 = 0
  for at, is_known in first_outcomes(tags, start.learner, trial) {
    // Each card is written at both ends, and only kept at one, since a branch would be a coin toss.
    tag = tags[at] + start.learner.layout.one_review()
    (front, back) = (count, tags.size - 1 - (at - count))
    entry = entry_of(tag, [model.unknown_stability, model.known_stability][Int(is_known)])
    (entries[front], entries[back]) = (entry, entry)
    count += u32(is_known)
    known_counts[at + 1] = count
  }

  NewCards {
    entries,
    known_counts,
    known_interval: interval(model.known_stability),
    unknown_interval: interval(model.unknown_stability),
  }
}

// Starts `count` cards, from the one at `first`. `today` is the position of today's pile.
pub fn NewCards.learn(self, first: Int, count: Int, edit calendar: Calendar, today: Size) {
  if count == 0 { return }
  end = first + count
  (known_first, known_end) = (@known_counts[first], @known_counts[end])
  calendar.add(@entries[known_first..known_end], today, @known_interval)
  unknown = @entries[@entries.size - (end - known_end)..@entries.size - (first - known_first)]
  calendar.add(unknown, today, @unknown_interval)
}
