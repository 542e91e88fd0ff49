// Why two stretches of the list hold a day's new cards.

part of new_cards

pub spec fn NewCards.size(self) -> Int { @entries.size }

pub spec fn NewCards.are_of(self, course: Course, trial: Size, layout: Layout) -> Bool {
  opaque

  claim if result { @entries.size <= course.unseen.size }

  @known_counts.size == @entries.size + 1
    and @entries.size <= course.unseen.size
    and are_sorted_out(@entries.size, @entries, @known_counts, course, trial, layout)
    and @known_interval == interval(course.model.known_stability)
    and @unknown_interval == interval(course.model.unknown_stability)
}

spec fn knows(rank: Int, course: Course, trial: Size) -> Bool {
  luck(trial, meaning.in_range(course.unseen.get(rank) else 0), 0) < course.first_recall
}

spec fn is_first_entry(
  entry: Entry,
  rank: Int,
  course: Course,
  trial: Size,
  layout: Layout,
) -> Bool {
  card = layout.card_of(entry)
  course.unseen.get(rank) == card
    and card < course.marks.size
    and layout.reviews_in(tag_of(entry)) == 1
    and layout.seconds_in(tag_of(entry)) == course.marks[card].seconds
    and identical(stability_of(entry), course.model.first_stability(knows(rank, course, trial)))
}

// The first `count` cards are each at their own end of the list.
spec fn are_sorted_out(
  count: Int,
  entries: [Entry],
  known_counts: [u32],
  course: Course,
  trial: Size,
  layout: Layout,
) -> Bool {
  0 <= count <= entries.size
    and count < known_counts.size
    and known_counts[0] == 0
    and known_counts[count] <= count
    and every rank in 0..count {
      (before, after) = (Int(known_counts[rank]), Int(known_counts[rank + 1]))
      after == before + Int(knows(rank, course, trial))
        and before <= rank
        and after <= known_counts[count]
        and rank + 1 - after <= count - known_counts[count]
        and is_first_entry(
          entries[if after > before { before } else { entries.size - 1 - (rank - before) }],
          rank,
          course,
          trial,
          layout,
        )
    }
}

pub spec fn is_ranked(from: Int, to: Int, card: Int, course: Course) -> Bool {
  0 <= card < course.ranks.size and from <= course.ranks[card] < to
}

// The change has her see these unseen cards.
pub spec fn starts(from: Size, to: Int, change: Change, trial: Size) -> Bool {
  change.after.size == change.course.marks.size and every card, mark in change.course.marks {
    if is_ranked(from, to, card, change.course) {
      identical(change.after[card], change.course.seen_on(change.day, trial, card, mark))
    }
  }
}

// The piles have gained just those cards, each on the day that it first falls due.
pub spec fn has_started(
  from: Int,
  to: Int,
  change: Change,
  was: [List<Entry>],
  now: [List<Entry>],
  today: Int,
  layout: Layout,
) -> Bool {
  now.size == was.size and every pile in 0..now.size {
    if pile <= today or pile == now.size - 1 {
      now[pile] == was[pile]
    } else {
      (every entry in now[pile] { was[pile].has(entry) or layout.is_entry(entry, change.after) })
        and every card: Int {
          layout.times_in(now[pile], card)
            == layout.times_in(was[pile], card) + Int(
              is_ranked(from, to, card, change.course) and change.days_ahead(card) == pile - today
            )
        }
    }
  }
}

// It has those of these cards that fall due after `days`, if she knows them or not as `is_known`
// says.
spec fn is_stretch(
  stretch: [Entry],
  is_known: Bool,
  from: Int,
  to: Int,
  change: Change,
  trial: Size,
  layout: Layout,
) -> Bool {
  layout.are_entries(stretch, change.after) and every card: Int {
    layout.times_in(stretch, card) == Int(
      is_ranked(from, to, card, change.course)
        and knows(change.course.ranks[card], change.course, trial) == is_known
    )
  }
}

proof fn NewCards.stretches(
  self,
  from: Size,
  to: Int,
  change: Change,
  trial: Size,
  layout: Layout,
) {
  spec course = change.course
  spec size = @entries.size

  require course.is_valid(),
    @are_of(course, trial, layout),
    from <= to <= size <= largest_size,
    starts(from, to, change, trial)
  decreases to

  claim to < @known_counts.size
    and @known_counts[from] <= from
    and @known_counts[from] <= @known_counts[to] <= to
    and from - @known_counts[from] <= to - @known_counts[to]
  claim is_stretch(
    @entries[@known_counts[from]..@known_counts[to]],
    true,
    from,
    to,
    change,
    trial,
    layout,
  )
  claim is_stretch(
    @entries[size - (to - @known_counts[to])..size - (from - @known_counts[from])],
    false,
    from,
    to,
    change,
    trial,
    layout,
  )
  claim every card: Int {
    if is_ranked(from, to, card, course) {
      change.days_ahead(card)
        == if knows(course.ranks[card], course, trial) {
          @known_interval
        } else {
          @unknown_interval
        }
    }
  }

  claim @known_interval >= 1 and @unknown_interval >= 1

  unfold @are_of(course, trial, layout)
  if from == to { return }
  @stretches(from, to - 1, change, trial, layout)
  card = course.unseen[to - 1]
  unfold course.seen_on(change.day, trial, card, course.marks[card])
  prove identical(
    change.after[card].stability,
    course.model.first_stability(knows(to - 1, course, trial)),
  )
}
