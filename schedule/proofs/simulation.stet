// How the plain simulation's lists stand for meaning.stet's marks.

part of simulation

spec fn has_learner(progress: Progress, course: Course) -> Bool {
  identical(progress.model, course.model)
    and identical(progress.first_recall, course.first_recall)
    and progress.started_today == course.started_today
}

spec fn are_cards(cards: [Card], marks: [Mark]) -> Bool {
  cards.size == marks.size
    and every at, card in cards { card.id == at and card.review_seconds == marks[at].seconds }
}

spec fn are_unseen(cards: [Card], course: Course) -> Bool {
  cards.size == course.unseen.size
    and cards.size == course.learning_times.size
    and every rank, card in cards {
      card.id == course.unseen[rank] and card.learning_seconds == course.learning_times[rank]
    }
}

spec fn is_due_on(day: Int, card: Int, marks: [Mark]) -> Bool {
  0 <= card < marks.size and marks[card].due_day == day
}

spec fn is_due_by(day: Int, card: Int, marks: [Mark]) -> Bool {
  0 <= card < marks.size and marks[card].due_day <= day
}

// It's unseen, or its last review wasn't after this day.
spec fn can_see(card: Int, marks: [Mark], day: Int) -> Bool {
  mark = marks.get(card) else return false
  (mark.due_day == not_yet or mark.due_day - interval(mark.stability) <= day)
    and mark.due_day >= long_ago
    and 0 <= mark.reviews <= day
}

// The list has each card that's due by the day, once, in the order of their turns.
spec fn is_queue(due: [Card], marks: [Mark], day: Int) -> Bool {
  are_in_turn(due, marks, day)
    and every id: Int { times_in(due, id) == Int(is_due_by(day, id, marks)) }
}

spec fn are_in_turn(due: [Card], marks: [Mark], day: Int) -> Bool {
  (every card in due {
    is_due_by(day, card.id, marks) and card.review_seconds == marks[card.id].seconds
  })
    and every j in 0..due.size {
      every i in 0..j {
        is_before(marks[due[i].id].due_day, due[i].id, marks[due[j].id].due_day, due[j].id)
      }
    }
}

// The list has the wanted ones among the deck's first `count` cards, in the deck's order.
spec fn are_wanted_up_to(count: Int, cards: [Card], wanted: [Mark]) -> Bool {
  (every card in cards {
    card.id < count
      and is_due_by(endless, card.id, wanted)
      and card.review_seconds == wanted[card.id].seconds
  })
    and (every id: Int {
      times_in(cards, id) == Int(id < count and is_due_by(endless, id, wanted))
    })
    and every j in 0..cards.size {
      every i in 0..j { cards[i].id < cards[j].id }
    }
}

spec fn are_scheduled(scheduled: [Scheduled], marks: [Mark]) -> Bool {
  scheduled.size == marks.size and every card, mark in marks {
    identical(scheduled[card].stability, mark.stability)
      and scheduled[card].interval == interval(mark.stability)
      and scheduled[card].due_day == mark.due_day
  }
}

// Each day after this one lists the cards that fall due on it, and perhaps others of the deck.
spec fn is_calendar(calendar: [List<Int>], marks: [Mark], day: Size) -> Bool {
  every later in day + 1..calendar.size {
    (every card in calendar[later] { 0 <= card < marks.size })
      and every card, mark in marks { mark.due_day != later or calendar[later].has(card) }
  }
}

spec fn State.mirrors(self, marks: [Mark], day: Size) -> Bool {
  are_scheduled(@scheduled, marks)
    and is_calendar(@calendar, marks, day)
    and @calendar.size <= largest_size + 1
    and @review_counts.size == marks.size
    and every card, mark in marks { @review_counts[card] == mark.reviews }
}

spec fn is_numbered_up_to(count: Int, numbered: [Standing], given: [Standing]) -> Bool {
  numbered.size == given.size and every at, standing in numbered {
    identical(standing.memory, given[at].memory)
      and (at >= count or standing.card.id == at)
      and standing.card.review_seconds == given[at].card.review_seconds
      and standing.card.learning_seconds == given[at].card.learning_seconds
  }
}

proof fn no_repeats(cards: [Int]) {
  require every j in 0..cards.size {
    every i in 0..j { cards[i] < cards[j] }
  }

  claim every card: Int { cards.count_of(card) == Int(cards.has(card)) }
}

proof fn first_queue(numbered: Progress, given: Progress, due: [Card]) {
  require is_numbered_up_to(given.standings.size, numbered.standings, given.standings),
    numbered.today == given.today
  require numbered.are_in_turn(due), every card in due { numbered.cards().has(card) }
  require every id: Int { times_in(due, id) == numbered.times_due(id) }
  claim is_queue(due, course_of(given).marks, 0)

  marks = course_of(given).marks
  prove every id: Int { numbered.times_due(id) == Int(is_due_by(0, id, marks)) }
  prove every card in due { times_in(due, card.id) > 0 and is_due_by(0, card.id, marks) }
}

proof fn first_unseen(numbered: [Standing], given: [Standing], count: Int) {
  require is_numbered_up_to(given.size, numbered, given), 0 <= count <= given.size
  decreases count

  spec found = numbered[..count].filter(standing => standing.memory is none)
  claim found.size == unseen_among(given, count).size
  claim every rank, card in unseen_among(given, count) {
    0 <= card < count and identical(found[rank], numbered[card])
  }

  if count > 0 { first_unseen(numbered, given, count - 1) }
}

spec fn times_seen(sessions: [Session], id: Int) -> Int {
  times_reviewed(sessions, id) + times_early(sessions, id) + times_new(sessions, id)
}

spec fn all_seen(cards: [Card], marks: [Mark], course: Course, day: Int, trial: Size) -> [Mark] {
  opaque

  claim result.size == marks.size
  claim every id, mark in marks {
    identical(
      result[id],
      if times_in(cards, id) > 0 { course.seen_on(day, trial, id, mark) } else { mark },
    )
  }

  range_list(0, marks.size).map(id => if times_in(cards, id) > 0 {
    course.seen_on(day, trial, id, marks[id])
  } else {
    marks[id]
  })
}

// The sessions have each card at most once, and `after` is what seeing them does.
spec fn are_seen(
  sessions: [Session],
  before: [Mark],
  after: [Mark],
  course: Course,
  day: Int,
  trial: Size,
) -> Bool {
  after.size == before.size
    and (every id: Int { times_seen(sessions, id) <= Int(can_see(id, before, day)) })
    and every id, mark in before {
      identical(
        after[id],
        if times_seen(sessions, id) > 0 { course.seen_on(day, trial, id, mark) } else { mark },
      )
    }
}

// Going along the queue gives each card the turn that `rooms_at` does.
proof fn turns_follow(due: [Card], marks: [Mark], rides: [Int], day: Int, count: Int) {
  require is_queue(due, marks, day),
    0 <= day,
    0 <= count <= due.size,
    marks.size <= largest_size,
    every mark in marks { mark.due_day >= long_ago }
  decreases count

  spec rooms = rooms_after(rides, due.map(card => Int(card.review_seconds)), count)
  claim rooms
    == if count < due.size {
      rooms_at(marks, rides, marks[due[count].id].due_day, due[count].id)
    } else {
      rooms_at(marks, rides, day + 1, 0)
    }

  (to_day, to) = if count < due.size {
    (marks[due[count].id].due_day, Int(due[count].id))
  } else {
    (day + 1, 0)
  }

  if count == 0 {
    skip_turns(marks, rides, long_ago, 0, to_day, to)
  } else {
    last = due[count - 1].id
    turns_follow(due, marks, rides, day, count - 1)
    skip_turns(marks, rides, marks[last].due_day, last + 1, to_day, to)
  }
}

proof fn waiting_follows(due: [Card], marks: [Mark], rides: [Int], day: Int, count: Int) {
  require is_queue(due, marks, day),
    0 <= day,
    0 <= count <= due.size,
    marks.size <= largest_size,
    every mark in marks { mark.due_day >= long_ago }
  decreases count

  spec waiting = turned_away(rides, due, count)
  claim are_in_turn(waiting, marks, day)
  claim every card in waiting {
    any at in 0..count { due[at] == card }
  }

  claim every id: Int {
    times_in(waiting, id)
      == if has_place(marks, rides, id) { 0 } else { times_in(due[..count], id) }
  }

  if count > 0 {
    waiting_follows(due, marks, rides, day, count - 1)
    turns_follow(due, marks, rides, day, count - 1)
  }
}

// What's left of the rides and of the queue, once every card has had its turn.
proof fn queue_follows(due: [Card], marks: [Mark], rides: [Int], day: Int) {
  require is_queue(due, marks, day),
    0 <= day,
    marks.size <= largest_size,
    every mark in marks { mark.due_day >= long_ago }

  spec waiting = turned_away(rides, due, due.size)
  claim rooms_after(rides, due.map(card => Int(card.review_seconds)), due.size)
    == rooms_at(marks, rides, day + 1, 0)
  claim are_in_turn(waiting, marks, day)
  claim every id: Int {
    times_in(waiting, id) == Int(is_due_by(day, id, marks) and not has_place(marks, rides, id))
  }

  claim every card in waiting {
    times_in(waiting, card.id) > 0 and not has_place(marks, rides, card.id)
  }

  claim waiting.is_empty() == all_have_places(marks, rides, day)

  turns_follow(due, marks, rides, day, due.size)
  waiting_follows(due, marks, rides, day, due.size)
}

proof fn started_by_rank(unseen: [Card], course: Course, from: Int, to: Int) {
  require course.is_valid(), are_unseen(unseen, course), 0 <= from <= to <= unseen.size
  decreases to
  claim every id: Int {
    times_in(unseen[from..to], id) == Int(from <= (course.ranks.get(id) else -1) < to)
  }

  if from < to { started_by_rank(unseen, course, from, to - 1) }
}

// What `fill` claims is what the day means.
proof fn fill_follows(
  run: Run,
  world: World,
  day: Size,
  due: [Card],
  early: [Card],
  unseen: [Card],
  offered: [Card],
  agenda: Agenda,
) {
  spec rides = run.rides_of(day)
  spec spare = rooms_after(rides, due.map(card => Int(card.review_seconds)), due.size)
  spec wanted = only_wanted(world.marks, day, run.away)
  spec unplaced = if agenda.waiting.is_empty() {
    turned_away(spare, early, early.size)
  } else {
    early
  }

  spec started = world.outcome.new_cards
  spec added = new_count(agenda.sessions)

  require run.course.is_valid(), world.is_valid(run.course, day), world.marks.size <= largest_size
  require is_queue(due, world.marks, day),
    is_queue(early, wanted, endless),
    are_unseen(unseen, run.course)
  require offered == unseen[started..started + run.offered(started, day).size]
  require agenda.waiting == turned_away(rides, due, due.size), 0 <= added <= offered.size
  require every id: Int {
    times_reviewed(agenda.sessions, id) + times_in(agenda.waiting, id) == times_in(due, id)
  }

  require every id: Int {
    times_new(agenda.sessions, id) == times_in(offered[..added], id)
  }

  require every id: Int {
    times_early(agenda.sessions, id) + times_in(unplaced, id) == times_in(early, id)
  }

  require added
    == if agenda.waiting.is_empty() and unplaced.is_empty() {
      count_fitting(
        rooms_after(spare, early.map(card => Int(card.review_seconds)), early.size),
        offered.map(card => Int(card.learning_seconds)),
      )
    } else {
      0
    }

  claim added == run.added(world, day)
  claim are_seen(
    agenda.sessions,
    world.marks,
    run.marks_after(world, day),
    run.course,
    day,
    run.trial,
  )
  claim is_queue(agenda.waiting, run.marks_after(world, day), day)

  queue_follows(due, world.marks, rides, day)
  queue_follows(early, wanted, spare, endless)
  prove every id: Int {
    times_early(agenda.sessions, id) == Int(run.is_early(world, day, id))
  }

  prove offered.map(card => Int(card.learning_seconds)) == run.offered(started, day)
  started_by_rank(unseen, run.course, started, started + added)
  prove offered[..added] == unseen[started..started + added]

  prove every card in agenda.waiting { not run.is_seen(world, day, card.id) }
}

proof fn queue_is_backlog(due: [Card], marks: [Mark], day: Int) {
  require is_queue(due, marks, day), marks.size <= largest_size
  claim due.sum(card => card.review_seconds) == backlog(marks, day)

  amounts = marks.map(mark => if mark.due_day <= day { Int(mark.seconds) } else { 0 })
  sum_by_card(due, card => card.id, card => Int(card.review_seconds), amounts)
}
