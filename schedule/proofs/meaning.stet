// What's true of every simulated day.

part of meaning

pub spec fn Course.is_valid(self) -> Bool {
  @ranks.size == @marks.size
    and @learning_times.size == @unseen.size
    and @unseen.size <= @marks.size
    and (every time in @learning_times { 0 <= time <= 86_400 })
    and (every rank, card in @unseen { 0 <= card < @marks.size and @ranks[card] == rank })
    and every card, mark in @marks {
      mark.reviews == 0
        and if @ranks[card] >= 0 {
          mark.due_day == not_yet and @ranks[card] < @unseen.size and @unseen[@ranks[card]] == card
        } else {
          long_ago <= mark.due_day <= -long_ago
        }
    }
}

pub spec fn Course.is_of(self, progress: Progress) -> Bool {
  standings = progress.standings
  identical(@model, progress.model)
    and identical(@first_recall, progress.first_recall)
    and @started_today == progress.started_today
    and @marks.size == standings.size
    and (every card, standing in standings {
      identical(@marks[card], mark_of(standing, progress.today))
    })
    and @unseen == unseen_among(standings, standings.size)
    and @learning_times.size == @unseen.size
    and every rank, card in @unseen {
      @learning_times[rank] == standings[card].card.learning_seconds
    }
}

pub proof fn unseen_are_ranked(standings: [Standing], count: Int) {
  about unseen_among(standings, count)

  require 0 <= count <= standings.size
  decreases count

  claim every card in 0..count {
    if standings[card].memory is none {
      unseen_among(standings, count).get(unseen_among(standings, card).size) == card
    }
  }

  if count > 0 { unseen_are_ranked(standings, count - 1) }
}

// A card that she hasn't started is as it was, and no card has had more than one review a day.
pub spec fn World.is_valid(self, course: Course, day: Int) -> Bool {
  @marks.size == course.marks.size
    and course.ranks.size == course.marks.size
    and 0 <= @outcome.new_cards <= course.unseen.size
    and 0 <= @outcome.full_days <= day
    and 0 <= @outcome.short_days <= day
    and @outcome.backlog_seconds.size == max(0, day - 1)
    and every card, mark in @marks {
      mark.seconds == course.marks[card].seconds
        and 0 <= mark.reviews <= day
        and if course.ranks[card] >= @outcome.new_cards {
          identical(mark, course.marks[card])
        } else {
          long_ago <= mark.due_day <= day - long_ago
        }
    }
}

pub proof fn Run.starts_valid(self) {
  require @course.is_valid()
  claim identical(@world(0), World { marks: @course.marks, outcome: Outcome {} })
  claim @world(0).is_valid(@course, 0)
}

pub proof fn Run.stays_valid(self, day: Int) {
  require @course.is_valid(), 0 <= day <= 1 << 57, @world(day).is_valid(@course, day)
  claim identical(@world(day + 1), @after_day(@world(day), day))
  claim @world(day + 1).is_valid(@course, day + 1)
}

// Whether one card's turn comes before another's.
pub spec fn is_before(due_day: Int, card: Int, other_due_day: Int, other: Int) -> Bool {
  due_day < other_due_day or (due_day == other_due_day and card < other)
}

// The rooms don't change between two turns if no card comes between them.
pub proof fn skip_turns(
  marks: [Mark],
  rides: [Int],
  from_day: Int,
  from: Int,
  to_day: Int,
  to: Int,
) {
  require long_ago <= from_day,
    0 <= from <= marks.size,
    0 <= to <= marks.size,
    not is_before(to_day, to, from_day, from)
  require every card, mark in marks {
    is_before(mark.due_day, card, from_day, from) or not is_before(mark.due_day, card, to_day, to)
  }

  decreases (to_day - from_day, to)
  claim rooms_at(marks, rides, to_day, to) == rooms_at(marks, rides, from_day, from)

  if to_day == from_day and to == from { return }
  if to > 0 {
    skip_turns(marks, rides, from_day, from, to_day, to - 1)
  } else {
    skip_turns(marks, rides, from_day, from, to_day - 1, marks.size)
  }
}

// This is all that the fast simulation has to follow.
pub proof fn Run.without_absences(self, world: World, day: Int) {
  spec rides = rides_on(@rides, day)

  require @away.is_empty()

  claim @rides_of(day) == rides
  claim every card: Int { not @is_early(world, day, card) }
  claim @added(world, day)
    == if all_have_places(world.marks, rides, day) {
      count_fitting(
        rooms_at(world.marks, rides, day + 1, 0),
        @offered(world.outcome.new_cards, day),
      )
    } else {
      0
    }

  skip_turns(only_wanted(world.marks, day, @away), @spare(world, day), long_ago, 0, endless + 1, 0)
}

pub proof fn total_grows(run: Run, days: Size, was: Future, added: Future, now: Future) {
  require run.trial < largest_size,
    sum_of_futures(run.course, run.rides, run.pace, days, run.trial, run.away).matches(was)
  require run.world(days + 1).outcome.matches(added), now.is_sum_of(was, added)
  claim sum_of_futures(run.course, run.rides, run.pace, days, run.trial + 1, run.away).matches(now)
}
