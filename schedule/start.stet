// Packs the deck into piles of entries, for the fast simulation.

part proofs/start

import ./calendar { Learner, max_days }
import ./entry { Entry, Layout, Tag, entry_of }
import ./meaning { Course, Mark, course_of, not_yet }
import ./progress { Progress }
import ./session { seconds_in_a_day }

// With a deck's worth more, a baseline's positions still fit in 32 bits.
pub const max_baseline_reviews = 1 << 30

pub type ReviewLimit = Int where 0 <= it <= max_baseline_reviews

// What all futures start from. Today is day 0.
pub type Start {
  pub readonly course: ProofOnly<Course>,
  pub readonly learner: Learner,
  pub readonly deck_size: u32,
  pub readonly shortest_review: u32,
  // A pile for each past day that has overdue cards, and then one for each simulated day.
  pub readonly piles: List<List<Entry>>,
  pub readonly due_days: List<Int>,
  pub readonly todays_pile: Size,
  pub readonly unseen: List<Tag>,
  // How long it takes to learn the first n unseen cards, for each n.
  learning_totals: List<Int>,
  pub readonly longest_card: Int,
  pub readonly started_today: Size,
  // The most reviews that a baseline follows. This bounds its memory, and changes no answer.
  pub baseline_reviews: ReviewLimit,
}
  claim @course.is_valid() and @learner.is_of(@course) and @started_today == @course.started_today
  claim @deck_size == @course.marks.size and are_bounds(@shortest_review, @longest_card, @course)
  claim has_room(@learner.layout, @course.marks, @piles.size - @todays_pile)
  claim @due_days.size == @piles.size and are_due_days(@due_days, @todays_pile)
  claim are_piles(@piles, @due_days, @course.marks, @learner.layout)
    and have_piles(@course.marks, @due_days)
  claim are_unseen(@unseen, @learning_totals, @course.unseen.size, @course, @learner.layout)

// Returns none if the numbers are too large for an entry.
pub fn Start.of(progress: Progress, days: Size) -> Start? {
  spec course = course_of(progress)
  claim if result is some(start) { identical(start.course, course) and start.days() == days + 1 }

  if days > max_days { return none }
  var shortest_review = seconds_in_a_day, longest_review = 0, longest_card = 0
  for at, standing in progress.standings {
    invariant 0 <= shortest_review <= seconds_in_a_day
      and 0 <= longest_review <= longest_card <= seconds_in_a_day
    invariant every earlier in progress.standings[..at] {
      shortest_review <= earlier.card.review_seconds <= longest_review
        and earlier.card.learning_seconds <= longest_card
    }

    shortest_review = min(shortest_review, standing.card.review_seconds)
    longest_review = max(longest_review, standing.card.review_seconds)
    longest_card = max(longest_card, max(longest_review, standing.card.learning_seconds))
  }

  layout = try Layout.of(progress.standings.size, days + 1, longest_review)
  (overdue, upcoming) = try seen_cards(progress, layout, days)
  (unseen, learning_totals) = unseen_cards(progress, layout, proof_only(days + 1))
  (past, past_days) =
    piles_of(overdue, proof_only(course.marks), proof_only(layout), proof_only(days))
  (piles, due_days) = (past + upcoming, past_days + List.filled_by(days + 1, day => day))
  prove every pile in 0..past.size + 1 { due_days[pile] >= days - max_days + pile }
  Start {
    course: proof_only(course),
    learner: Learner { model: progress.model, first_recall: progress.first_recall, layout },
    deck_size: u32(progress.standings.size),
    shortest_review: u32(shortest_review),
    baseline_reviews: min(2 * Int(card_count(piles)) + 4_000, max_baseline_reviews),
    piles,
    due_days,
    todays_pile: past.size,
    unseen,
    learning_totals,
    longest_card,
    started_today: progress.started_today,
  }
}

data Overdue { due_day: Int, entry: Entry }

// Returns the overdue cards, and a pile for each day from today on, or none if a card is too late.
fn seen_cards(
  progress: Progress,
  layout: Layout,
  days: Size,
) -> (List<Overdue>, List<List<Entry>>)? {
  spec marks = course_of(progress).marks
  proved require has_room(layout, marks, days + 1)
  claim if result is some((overdue, upcoming)) {
    are_overdue(overdue, marks, marks.size, layout, days)
      and upcoming.size == days + 1
      and are_upcoming(upcoming, marks, marks.size, layout)
  }

  var overdue = List<Overdue>(), upcoming = List.filled(days + 1, List<Entry>())
  for at, standing in progress.standings {
    invariant are_overdue(overdue, marks, at, layout, days) and overdue.size <= at
    invariant upcoming.size == days + 1 and are_upcoming(upcoming, marks, at, layout)

    memory = standing.memory else continue
    due_day = memory.due_day() - progress.today
    if due_day < days - max_days { return none }
    entry = entry_of(layout.tag(at, standing.card.review_seconds), memory.stability)
    prove due_day == marks[at].due_day
      and layout.card_of(entry) == at
      and layout.is_entry(entry, marks)
    if due_day < 0 {
      overdue.push(Overdue { due_day, entry })
    } else if due_day <= days {
      upcoming[due_day].push(entry)
    }
  }

  (overdue, upcoming)
}

// Returns their tags, and how long it takes to learn the first n, for each n.
fn unseen_cards(
  progress: Progress,
  layout: Layout,
  days: ProofOnly<Int>,
) -> (List<Tag>, List<Int>) {
  spec course = course_of(progress)
  proved require has_room(layout, course.marks, days)
  claim are_unseen(result.0, result.1, course.unseen.size, course, layout)

  var unseen = List<Tag>(), learning_totals: List<Int> = [0]
  for at, standing in progress.standings {
    invariant unseen.size == meaning.unseen_among(progress.standings, at).size
    invariant are_unseen(unseen, learning_totals, unseen.size, course, layout)

    if standing.memory is not none { continue }

    learning_totals.push(learning_totals[unseen.size] + standing.card.learning_seconds)
    unseen.push(layout.tag(at, standing.card.review_seconds))
  }

  (unseen, learning_totals)
}

// Returns a pile for each day that has overdue cards, and those days.
fn piles_of(
  take overdue: List<Overdue>,
  marks: ProofOnly<List<Mark>>,
  layout: ProofOnly<Layout>,
  days: ProofOnly<Size>,
) -> (List<List<Entry>>, List<Int>) {
  proved require are_overdue(overdue, marks, marks.size, layout, days) and marks.size <= 1 << 31
  claim result.0.size == result.1.size
    and are_rising(result.1)
    and every day in result.1 { days - max_days <= day < 0 }
  claim are_piles(result.0, result.1, marks, layout) and have_piles(marks, result.1)

  overdue.sort_by_int(card => card.due_day)
  prove are_overdue(overdue, marks, marks.size, layout, days)
  var piles = List<List<Entry>>(), due_days = List<Int>()
  for at, card in overdue {
    invariant piles.size == due_days.size
      and are_rising(due_days)
      and every day in due_days { days - max_days <= day < 0 }
    invariant if at == 0 { due_days.size == 0 } else { due_days.last() == overdue[at - 1].due_day }
    invariant every earlier in overdue[..at] { due_days.has(earlier.due_day) }
    invariant every pile in piles { layout.are_entries(pile, marks) }
    invariant every place, pile in piles {
      every id: Int {
        layout.times_in(pile, id)
          == if is_due_on(due_days[place], id, marks) {
            times_overdue(overdue[..at], id, layout)
          } else {
            0
          }
      }
    }

    if due_days.last() != card.due_day {
      prove every id: Int {
        if is_due_on(card.due_day, id, marks) { times_overdue(overdue[..at], id, layout) == 0 }
      }

      due_days.push(card.due_day)
      piles.push([])
    }

    piles[piles.size - 1].push(card.entry)
  }

  prove every id, mark in marks {
    mark.due_day >= 0 or (times_overdue(overdue, id, layout) == 1 and due_days.has(mark.due_day))
  }

  (piles, due_days)
}

// The number of cards in the piles. It's only a hint of how much memory they'll need.
pub fn card_count(piles: [List<Entry>]) -> u32 {
  u32(min(piles.sum(pile => i128(pile.size)), u32.max_value()))
}

pub fn Start.learning_seconds(self, first: Int, count: Int) -> Int {
  proved require 0 <= first and 0 <= count and first + count <= @unseen.size
  claim result == @course.learning_times[first..first + count].sum() and 0 <= result < 1 << 50

  @learning_totals[first + count] - @learning_totals[first]
}

pub fn Start.days(self) -> Size { Size(@piles.size - @todays_pile) }
