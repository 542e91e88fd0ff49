// What a simulated day does to each card. This is only for proofs: the plain simulation and the
// fast one are each proved to follow it. A card is its position in the deck, and today is day 0.

part proofs/meaning

import ../memory/model { Model, Stability, chances, interval, min_stability }
import ./absences { Absences, covers, endless }
import ./progress { Progress, Standing }
import ./rides { Rides, rides_on }
import ./rooms { after_fit, count_fitting, first_fit }
import ./session { Seconds }
import ./simulation { Future, luck }

// No card falls due before this.
pub const long_ago = -(1 << 33)

// The day that an unseen card is due.
pub const not_yet = 1 << 60

// The code holds a trial, a day or a card's position in a Size, but a proof's numbers and lists
// have no limit. So a claim has to say that they're within this. It rules out no caller's input.
pub const largest_size = Size.largest()

// Where she stands with one card. `reviews` only counts the simulated ones.
pub spec data Mark { stability: Stability, due_day: Int, reviews: Int, seconds: Seconds }

// What all futures start from.
pub spec data Course {
  model: Model,
  first_recall: F64,
  started_today: Size,
  marks: List<Mark>,
  // The unseen cards in order, how long each takes to learn, and each card's place among them.
  unseen: List<Int>,
  learning_times: List<Int>,
  ranks: List<Int>,
}

pub spec fn course_of(progress: Progress) -> Course {
  opaque

  claim result.is_valid() and result.is_of(progress)

  standings = progress.standings
  unseen = unseen_among(standings, standings.size)
  Course {
    model: progress.model,
    first_recall: progress.first_recall,
    started_today: progress.started_today,
    marks: standings.map(standing => mark_of(standing, progress.today)),
    unseen,
    learning_times: unseen.map(card => Int(standings[card].card.learning_seconds)),
    ranks: range_list(0, standings.size).map(card => if standings[card].memory is none {
      unseen_among(standings, card).size
    } else {
      -1
    }),
  }
}

pub spec fn mark_of(standing: Standing, today: Int) -> Mark {
  seconds = standing.card.review_seconds
  memory = standing.memory
    else return Mark { stability: min_stability, due_day: not_yet, reviews: 0, seconds }
  due_day = memory.last_day + interval(memory.stability) - today
  Mark { stability: memory.stability, due_day, reviews: 0, seconds }
}

// The unseen cards among the first `count`.
pub spec fn unseen_among(standings: [Standing], count: Int) -> [Int] {
  require 0 <= count <= standings.size
  decreases count
  claim result.size <= count
  claim every rank, card in result {
    0 <= card < count
      and standings[card].memory is none
      and unseen_among(standings, card).size == rank
  }

  if count == 0 { return [] }
  unseen_among(standings, count - 1)
    + if standings[count - 1].memory is none { [count - 1] } else { [] }
}

// A card after she has seen it on a day.
pub spec fn Course.seen_on(self, day: Int, trial: Size, card: Int, mark: Mark) -> Mark {
  opaque

  claim result.seconds == mark.seconds and result.reviews == mark.reviews + 1
  claim result.due_day == day + interval(result.stability)

  draw = luck(trial, in_range(card), in_range(mark.reviews))
  gap = F32(in_range(interval(mark.stability) + day - mark.due_day))
  stability = if mark.due_day == not_yet {
    @model.first_stability(draw < @first_recall)
  } else {
    @model.next_stability(mark.stability, gap, draw < F64(chances(mark.stability, gap).recall))
  }

  Mark { ..mark, stability, due_day: day + interval(stability), reviews: mark.reviews + 1 }
}

// The marks after a day with room for all the cards that are due.
pub spec fn Course.all_reviewed(self, day: Int, trial: Size, marks: [Mark]) -> [Mark] {
  opaque

  claim result.size == marks.size
  claim every card, mark in marks {
    identical(
      result[card],
      if mark.due_day <= day { @seen_on(day, trial, card, mark) } else { mark },
    )
  }

  range_list(0, marks.size).map(card => if marks[card].due_day <= day {
    @seen_on(day, trial, card, marks[card])
  } else {
    marks[card]
  })
}

// A spec function needs a value for every number, even those that no simulation has.
pub spec fn in_range(n: Int) -> Int { n.clamp(0, 1 << 58) }

// What's left of each ride when a card that fell due on `due_day` has its turn. The longest overdue
// go first, and those that fell due together go in the deck's order.
pub spec fn rooms_at(marks: [Mark], rides: [Int], due_day: Int, card: Int) -> [Int] {
  decreases (max(0, due_day - long_ago), max(0, card))
  claim result.size == rides.size

  if card > 0 {
    before = rooms_at(marks, rides, due_day, card - 1)
    if marks.get(card - 1) is some(mark) and mark.due_day == due_day {
      after_fit(before, mark.seconds)
    } else {
      before
    }
  } else if due_day > long_ago {
    rooms_at(marks, rides, due_day - 1, marks.size)
  } else {
    rides
  }
}

// The ride that a due card goes in, or the number of rides if it has to wait.
pub spec fn ride_of(marks: [Mark], rides: [Int], card: Int) -> Int {
  claim 0 <= result <= rides.size

  mark = marks.get(card) else return rides.size
  first_fit(rooms_at(marks, rides, mark.due_day, card), mark.seconds)
}

pub spec fn has_place(marks: [Mark], rides: [Int], card: Int) -> Bool {
  ride_of(marks, rides, card) < rides.size
}

pub spec fn all_have_places(marks: [Mark], rides: [Int], day: Int) -> Bool {
  every card, mark in marks { mark.due_day > day or has_place(marks, rides, card) }
}

// The seconds of the cards that are due by a day.
pub spec fn backlog(marks: [Mark], day: Int) -> Int {
  marks.sum(mark => if mark.due_day <= day { Int(mark.seconds) } else { 0 })
}

// One future, at one pace and with one trial's luck. Only the plain simulation takes absences.
pub spec data Run {
  course: Course,
  rides: Rides,
  pace: Size,
  trial: Size,
  away: Absences = Absences {},
}

pub spec data World { marks: List<Mark>, outcome: Outcome }

// A Future whose numbers have no limit.
pub spec data Outcome {
  backlog_seconds: List<Int> = [],
  new_cards: Int = 0,
  full_days: Int = 0,
  short_days: Int = 0,
}

pub spec fn Outcome.matches(self, future: Future) -> Bool {
  @backlog_seconds == future.backlog_seconds
    and @new_cards == future.new_cards
    and @full_days == future.full_days
    and @short_days == future.short_days
}

// The sum of the first few trials' futures, each of which covers `days` days after today.
pub spec fn sum_of_futures(
  course: Course,
  rides: Rides,
  pace: Size,
  days: Size,
  trials: Int,
  away: Absences,
) -> Outcome {
  opaque

  decreases trials
  claim result.backlog_seconds.size == days

  if not (0 < trials <= largest_size) {
    return Outcome { backlog_seconds: range_list(0, days).map(_ => 0) }
  }

  last = Run { course, rides, pace, trial: trials - 1, away }.world(days + 1).outcome
  sum_of_futures(course, rides, pace, days, trials - 1, away).plus(last)
}

pub spec fn Outcome.plus(self, other: Outcome) -> Outcome {
  Outcome {
    backlog_seconds: range_list(0, @backlog_seconds.size)
      .map(day => @backlog_seconds[day] + (other.backlog_seconds.get(day) else 0)),
    new_cards: @new_cards + other.new_cards,
    full_days: @full_days + other.full_days,
    short_days: @short_days + other.short_days,
  }
}

pub spec fn Run.rides_of(self, day: Int) -> [Int] {
  if covers(@away.breaks, day) { [] } else { rides_on(@rides, day) }
}

// What the due cards leave of each ride.
pub spec fn Run.spare(self, world: World, day: Int) -> [Int] {
  rooms_at(world.marks, @rides_of(day), day + 1, 0)
}

// The marks as if only the cards that are wanted early ever fell due. Those take their turns at the
// spare time just as due cards do at the rides.
pub spec fn only_wanted(marks: [Mark], day: Int, away: Absences) -> [Mark] {
  opaque

  claim result.size == marks.size
  claim every card, mark in marks {
    result[card].seconds == mark.seconds
      and result[card].due_day
        == if away.wants(day, mark.due_day, mark.stability) { mark.due_day } else { not_yet }
  }

  marks.map(mark => if away.wants(day, mark.due_day, mark.stability) {
    mark
  } else {
    Mark { ..mark, due_day: not_yet }
  })
}

pub spec fn Run.is_early(self, world: World, day: Int, card: Int) -> Bool {
  mark = world.marks.get(card) else return false
  @away.wants(day, mark.due_day, mark.stability)
    and all_have_places(world.marks, @rides_of(day), day)
    and has_place(only_wanted(world.marks, day, @away), @spare(world, day), card)
}

// How long each of the new cards that the pace allows on a day takes.
pub spec fn Run.offered(self, started: Int, day: Int) -> [Int] {
  quota = if day == 0 { max(0, @pace - @course.started_today) } else { @pace }
  times = @course.learning_times
  if 0 <= started <= times.size { times[started..min(started + quota, times.size)] } else { [] }
}

// How many of those she starts.
pub spec fn Run.added(self, world: World, day: Int) -> Int {
  claim 0 <= result <= @offered(world.outcome.new_cards, day).size

  (wanted, spare) = (only_wanted(world.marks, day, @away), @spare(world, day))
  if not all_have_places(world.marks, @rides_of(day), day) { return 0 }
  if not all_have_places(wanted, spare, endless) { return 0 }
  count_fitting(rooms_at(wanted, spare, endless + 1, 0), @offered(world.outcome.new_cards, day))
}

pub spec fn Run.is_seen(self, world: World, day: Int, card: Int) -> Bool {
  mark = world.marks.get(card) else return false
  (mark.due_day <= day and has_place(world.marks, @rides_of(day), card))
    or @is_early(world, day, card)
    or 0 <= (@course.ranks.get(card) else -1) - world.outcome.new_cards < @added(world, day)
}

pub spec fn Run.marks_after(self, world: World, day: Int) -> [Mark] {
  opaque

  claim result.size == world.marks.size
  claim every card, mark in world.marks {
    identical(
      result[card],
      if @is_seen(world, day, card) { @course.seen_on(day, @trial, card, mark) } else { mark },
    )
  }

  range_list(0, world.marks.size).map(card => if @is_seen(world, day, card) {
    @course.seen_on(day, @trial, card, world.marks[card])
  } else {
    world.marks[card]
  })
}

// Today's own backlog and new cards aren't held against a pace.
pub spec fn Outcome.after(self, day: Int, offered: Int, added: Int, left: Int) -> Outcome {
  new_cards = @new_cards + added
  if day == 0 { return Outcome { ..self, new_cards } }
  Outcome {
    backlog_seconds: @backlog_seconds + [left],
    new_cards,
    full_days: @full_days + Int(added > 0 and added == offered),
    short_days: @short_days + Int(0 < added < offered),
  }
}

pub spec fn Run.after_day(self, world: World, day: Int) -> World {
  marks = @marks_after(world, day)
  offered = @offered(world.outcome.new_cards, day).size
  World {
    marks,
    outcome: world.outcome.after(day, offered, @added(world, day), backlog(marks, day)),
  }
}

// Where she stands on the morning of a day.
pub spec fn Run.world(self, day: Int) -> World {
  opaque

  decreases day

  if day <= 0 { return World { marks: @course.marks, outcome: Outcome {} } }
  @after_day(@world(day - 1), day - 1)
}
