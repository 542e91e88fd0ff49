// A trial's unseen cards, as each will be after its first review, whatever day that's on.

part proofs/new_cards

import ../memory/model { interval }
import ./calendar { Calendar, Change, first_outcomes }
import ./entry { Entry, Layout, count_review, entry_of, stability_of, tag_of }
import ./meaning { Course, largest_size }
import ./simulation { luck }
import ./start { Start }

pub type NewCards {
  // The cards that she'll know at first sight go from the front, and the others from the back. So
  // a day's new cards are two stretches of the list.
  entries: List<Entry>,
  // How many of the first n cards are known, for each n.
  known_counts: List<u32>,
  known_interval: Size,
  unknown_interval: Size,
}

// Has no more than the first `most` cards.
pub fn NewCards.new(start: Start, trial: Size, most: Size) -> NewCards {
  claim result.are_of(start.course, trial, start.learner.layout)
    and result.size() == min(most, start.unseen.size)

  tags = start.unseen.first_items(most)
  model = start.learner.model
  var entries = List.filled(tags.size, Entry(0))
  var known_counts = List.filled(tags.size + 1, u32(0)), count: u32 = 0
  for at, is_known in first_outcomes(tags, start.learner, trial) {
    invariant entries.size == tags.size
      and known_counts.size == tags.size + 1
      and count == known_counts[at]
      and count <= at
    invariant are_sorted_out(at, entries, known_counts, start.course, trial, start.learner.layout)

    // Each card is written at both ends, and only kept at one, since a branch would be a coin toss.
    proof count_review(start.learner.layout, tags[at])
    tag = tags[at] + start.learner.layout.one_review()
    (front, back) = (count, tags.size - 1 - (at - count))
    entry = entry_of(tag, [model.unknown_stability, model.known_stability][Int(is_known)])
    (entries[front], entries[back]) = (entry, entry)
    count += u32(is_known)
    known_counts[at + 1] = count
  }

  NewCards {
    entries,
    known_counts,
    known_interval: interval(model.known_stability),
    unknown_interval: interval(model.unknown_stability),
  }
}

// Starts `count` cards, from the one at `first`. `today` is the position of today's pile.
pub fn NewCards.learn(
  self,
  first: Size,
  count: Size,
  edit calendar: Calendar,
  today: Size,
  change: ProofOnly<Change>,
  trial: ProofOnly<Size>,
  layout: ProofOnly<Layout>,
) {
  proved require change.course.is_valid()
    and @are_of(change.course, trial, layout)
    and (count == 0 or first + count <= @size())
  proved require starts(first, first + count, change, trial) and today < calendar.piles.size
  claim has_started(first, first + count, change, old calendar.piles, calendar.piles, today, layout)

  if count == 0 { return }
  end = first + count
  (known_first, known_end) = (@known_counts[first], @known_counts[end])
  proof @stretches(first, end, change, trial, layout)
  calendar.add(@entries[known_first..known_end], today, @known_interval)
  unknown = @entries[@entries.size - (end - known_end)..@entries.size - (first - known_first)]
  calendar.add(unknown, today, @unknown_interval)
}
