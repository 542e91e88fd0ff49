// How a start's piles stand for meaning.stet's marks.

part of start

pub spec fn are_bounds(shortest_review: Int, longest_card: Int, course: Course) -> Bool {
  shortest_review <= seconds_in_a_day
    and 0 <= longest_card <= seconds_in_a_day
    and (every mark in course.marks { shortest_review <= mark.seconds <= longest_card })
    and every seconds in course.learning_times { seconds <= longest_card }
}

// A tag has room for each card, and for a review on each day.
pub spec fn has_room(layout: Layout, marks: [Mark], days: Int) -> Bool {
  marks.size <= layout.max_cards()
    and marks.size <= 1 << 31
    and 1 <= days <= layout.max_reviews()
    and days <= max_days + 1
    and every mark in marks { mark.seconds <= layout.max_seconds() }
}

pub spec fn are_rising(days: [Int]) -> Bool {
  every j in 0..days.size {
    every i in 0..j { days[i] < days[j] }
  }
}

pub spec fn are_due_days(due_days: [Int], todays_pile: Int) -> Bool {
  are_rising(due_days) and due_days.size <= max_days + 1 and every pile, day in due_days {
    if pile < todays_pile {
      due_days.size - todays_pile - 1 - max_days <= day < 0
    } else {
      day == pile - todays_pile
    }
  }
}

pub spec fn is_due_on(day: Int, card: Int, marks: [Mark]) -> Bool {
  0 <= card < marks.size and marks[card].due_day == day
}

// It has each card that's due on the day, once.
pub spec fn is_pile(pile: [Entry], day: Int, marks: [Mark], layout: Layout) -> Bool {
  layout.are_entries(pile, marks) and every card: Int {
    layout.times_in(pile, card) == Int(is_due_on(day, card, marks))
  }
}

pub spec fn are_piles(
  piles: [List<Entry>],
  due_days: [Int],
  marks: [Mark],
  layout: Layout,
) -> Bool {
  piles.size == due_days.size
    and every at, pile in piles { is_pile(pile, due_days[at], marks, layout) }
}

// There's a pile for each overdue card's day.
pub spec fn have_piles(marks: [Mark], due_days: [Int]) -> Bool {
  every mark in marks { mark.due_day >= 0 or due_days.has(mark.due_day) }
}

pub spec fn are_unseen(
  tags: [Tag],
  totals: [Int],
  count: Int,
  course: Course,
  layout: Layout,
) -> Bool {
  tags.size == count
    and totals.size == count + 1
    and count <= course.unseen.size
    and count <= course.learning_times.size
    and (every rank, total in totals {
      total == course.learning_times[..rank].sum() and 0 <= total <= seconds_in_a_day * rank
    })
    and every rank, tag in tags {
      layout.card_in(tag) == course.unseen[rank]
        and layout.reviews_in(tag) == 0
        and course.marks.get(course.unseen[rank])?.seconds == Int(layout.seconds_in(tag))
    }
}

spec fn times_overdue(overdue: [Overdue], id: Int, layout: Layout) -> Int {
  overdue.count(card => layout.card_of(card.entry) == id)
}

// These two are about the first `count` cards of the deck.

spec fn are_overdue(
  overdue: [Overdue],
  marks: [Mark],
  count: Int,
  layout: Layout,
  days: Int,
) -> Bool {
  (every card in overdue {
    layout.is_entry(card.entry, marks)
      and card.due_day == marks[layout.card_of(card.entry)].due_day
      and days - max_days <= card.due_day < 0
  })
    and every id: Int {
      times_overdue(overdue, id, layout)
        == Int(0 <= id < min(count, marks.size) and marks[id].due_day < 0)
    }
}

spec fn are_upcoming(upcoming: [List<Entry>], marks: [Mark], count: Int, layout: Layout) -> Bool {
  every day, pile in upcoming {
    layout.are_entries(pile, marks) and every id: Int {
      layout.times_in(pile, id) == Int(id < count and is_due_on(day, id, marks))
    }
  }
}

// The day of a pile, or of one past the last.
pub spec fn Start.day_of(self, pile: Int) -> Int {
  if 0 <= pile < @todays_pile { @due_days[pile] } else { pile - @todays_pile }
}

// No card is due between two piles' days.
pub proof fn no_gaps(start: Start, marks: [Mark], pile: Int) {
  require have_piles(marks, start.due_days), 0 <= pile < start.piles.size
  claim start.day_of(pile) == start.due_days[pile] and start.day_of(pile) < start.day_of(pile + 1)
  claim every mark in marks {
    not (start.day_of(pile) < mark.due_day < start.day_of(pile + 1))
      and start.day_of(0) <= mark.due_day
  }
}
