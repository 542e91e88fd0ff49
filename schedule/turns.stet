// A simulated day, a pile and a ride at a time, which is how the fast simulation goes through it.
// This is only for proofs.

import ./meaning {
  Course, Mark, all_have_places, backlog, has_place, long_ago, ride_of, rooms_at, skip_turns,
}
import ./rooms {
  absent, count_fitting, fits, fits_somewhere, left_by, ride_takes, little_is_lost, room_at,
  seconds_in_pile,
}

// One day of one future. The marks are the morning's.
pub spec data Today { course: Course, trial: Size, day: Size, marks: List<Mark>, rides: List<Int> }

// The marks once the cards that fell due before `done` have had their turns.
pub spec fn Today.partway(self, done: Int) -> [Mark] {
  opaque

  claim result.size == @marks.size
  claim every card, mark in @marks {
    identical(
      result[card],
      if mark.due_day < done and has_place(@marks, @rides, card) {
        @course.seen_on(@day, @trial, card, mark)
      } else {
        mark
      },
    )
  }

  range_list(0, @marks.size)
    .map(card => if @marks[card].due_day < done and has_place(@marks, @rides, card) {
      @course.seen_on(@day, @trial, card, @marks[card])
    } else {
      @marks[card]
    })
}

// What's left of each ride at that point.
pub spec fn Today.rooms(self, done: Int) -> [Int] { rooms_at(@marks, @rides, done, 0) }

// The seconds of each card that fell due on a day and isn't in the rides before this one.
pub spec fn Today.waiting(self, due_day: Int, ride: Int) -> [Int] {
  opaque

  claim result.size == @marks.size
  claim every card, mark in @marks {
    result[card]
      == if mark.due_day == due_day and ride_of(@marks, @rides, card) >= ride {
        Int(mark.seconds)
      } else {
        absent
      }
  }

  range_list(0, @marks.size)
    .map(card => if @marks[card].due_day == due_day and ride_of(@marks, @rides, card) >= ride {
      Int(@marks[card].seconds)
    } else {
      absent
    })
}

pub spec fn seconds_due_on(day: Int, marks: [Mark]) -> Int {
  marks.sum(mark => if mark.due_day == day { Int(mark.seconds) } else { 0 })
}

pub spec fn seconds_in_deck(marks: [Mark]) -> Int { marks.sum(mark => Int(mark.seconds)) }

pub spec fn has_none_due(from: Int, to: Int, marks: [Mark]) -> Bool {
  every mark in marks { not (from <= mark.due_day < to) }
}

pub proof fn rooms_shrink(marks: [Mark], rides: [Int], due_day: Int, card: Int) {
  require every ride in rides { ride >= 0 }
  decreases (max(0, due_day - long_ago), max(0, card))
  claim every ride, room in rooms_at(marks, rides, due_day, card) { 0 <= room <= rides[ride] }

  if card > 0 {
    rooms_shrink(marks, rides, due_day, card - 1)
  } else if due_day > long_ago {
    rooms_shrink(marks, rides, due_day - 1, marks.size)
  }
}

// Days on which no card fell due can be passed over.
pub proof fn Today.skip(self, from: Int, to: Int) {
  require long_ago <= from <= to, has_none_due(from, to, @marks)
  claim @rooms(to) == @rooms(from) and identical(@partway(to), @partway(from))

  skip_turns(@marks, @rides, from, 0, to, 0)
}

// Offering each ride the whole pile places the same cards as offering each card every ride.
pub proof fn Today.ride_by_ride(self, due_day: Int, ride: Int) {
  spec times = @waiting(due_day, ride)
  spec room = @rooms(due_day)[ride]

  require 0 <= ride < @rides.size, due_day >= long_ago

  claim @rooms(due_day + 1)[ride] == room_at(times, room, @marks.size)
  claim @waiting(due_day, ride + 1) == left_by(times, room)
  claim seconds_in_pile(@waiting(due_day, ride + 1))
    == seconds_in_pile(times) - (room - @rooms(due_day + 1)[ride])

  prove every card in 0..@marks.size + 1 {
    rooms_at(@marks, @rides, due_day, card)[ride] == room_at(times, room, card)
  }

  ride_takes(times, room, times.size)
}

// Once a pile's cards all have places, the later rides are left alone.
pub proof fn Today.rest_untouched(self, due_day: Int, first: Int) {
  require 0 <= first <= @rides.size,
    due_day >= long_ago,
    every time in @waiting(due_day, first) { time < 0 }
  claim every ride in first..@rides.size { @rooms(due_day + 1)[ride] == @rooms(due_day)[ride] } by {
    prove every card in 0..@marks.size + 1 {
      rooms_at(@marks, @rides, due_day, card)[ride] == @rooms(due_day)[ride]
    }
  }

  claim every card, mark in @marks { mark.due_day != due_day or has_place(@marks, @rides, card) }
  claim seconds_in_pile(@waiting(due_day, @rides.size)) == 0
}

// A pile's turn changes the backlog by the cards that it places.
pub proof fn Today.pile_totals(self, due_day: Int) {
  spec left = seconds_in_pile(@waiting(due_day, @rides.size))

  require due_day <= @day

  claim seconds_in_pile(@waiting(due_day, 0)) == seconds_due_on(due_day, @marks)
  claim left == seconds_due_on(due_day, @partway(@day + 1))
  claim backlog(@partway(due_day + 1), @day)
    == backlog(@partway(due_day), @day) - seconds_due_on(due_day, @marks) + left

  @pile_totals_up_to(due_day, @marks.size)
}

proof fn Today.pile_totals_up_to(self, due_day: Int, end: Int) {
  spec left = seconds_in_pile(@waiting(due_day, @rides.size)[..end])

  require due_day <= @day, 0 <= end <= @marks.size
  decreases end

  claim seconds_in_pile(@waiting(due_day, 0)[..end]) == seconds_due_on(due_day, @marks[..end])
  claim left == seconds_due_on(due_day, @partway(@day + 1)[..end])
  claim backlog(@partway(due_day + 1)[..end], @day)
    == backlog(@partway(due_day)[..end], @day) - seconds_due_on(due_day, @marks[..end]) + left

  if end > 0 { @pile_totals_up_to(due_day, end - 1) }
}

proof fn rooms_left(marks: [Mark], rides: [Int], due_day: Int, card: Int) {
  require 0 <= card <= marks.size
  decreases (max(0, due_day - long_ago), card)
  claim rooms_at(marks, rides, due_day, card).sum()
    >= rides.sum() - backlog(marks, due_day - 1) - seconds_due_on(due_day, marks[..card])

  if card > 0 {
    rooms_left(marks, rides, due_day, card - 1)
  } else if due_day > long_ago {
    rooms_left(marks, rides, due_day - 1, marks.size)
  }
}

pub proof fn backlog_grows(marks: [Mark], day: Int, later: Int) {
  require day <= later
  claim backlog(marks, day) == backlog(marks, day - 1) + seconds_due_on(day, marks)
  claim 0
    <= backlog(marks, day - 1)
    <= backlog(marks, day)
    <= backlog(marks, later)
    <= seconds_in_deck(marks)
}

// With this much to spare, there's room for every card, however they fall into the rides.
pub proof fn Today.has_room_for_all(self, offered: [Int], longest: Int) {
  require @rides.size > 0,
    backlog(@marks, @day) + offered.sum() + (@rides.size - 1) * longest <= @rides.sum()
  require (every mark in @marks { mark.seconds <= longest })
    and every time in offered { 0 <= time <= longest }
  claim all_have_places(@marks, @rides, @day)
  claim count_fitting(@rooms(@day + 1), offered) == offered.size

  prove every card, mark in @marks { mark.due_day > @day or has_place(@marks, @rides, card) } by {
    if mark.due_day <= @day {
      rooms_left(@marks, @rides, mark.due_day, card)
      backlog_grows(@marks, mark.due_day, @day)
      fits_somewhere(rooms_at(@marks, @rides, mark.due_day, card), mark.seconds, longest)
    }
  }

  rooms = @rooms(@day + 1)
  rooms_left(@marks, @rides, @day + 1, 0)
  if count_fitting(rooms, offered) < offered.size { little_is_lost(rooms, offered, longest) }
}
