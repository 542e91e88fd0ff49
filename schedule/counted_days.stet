// Decides which days count. Only those are held to the backlog limit, or give a forecast its peak.
// Today is day 0, and tomorrow is day 1.

part proofs/counted_days

import ./absences { Absences, DayAhead, covers }
import ./rides { Rides, rides_on }
import ./session { Seconds }
import ./simulation { sum_too_large }

// Whether each day of the timetable counts, in the timetable's order.
pub type CountedDays = List<Bool> where it.size > 0

// A day counts if it's at least half of her usual one. A shorter day can't be expected to clear
// what has piled up, any more than a day off can.
pub fn days_that_count(rides: Rides) -> CountedDays {
  claim are_counted(result, rides)

  totals = daily_totals(rides)
  riding = totals.filter(seconds => seconds > 0).sorted()
  usual = riding.get(riding.size / 2) else return totals.map(_ => false)
  prove every seconds in totals { (2 * seconds >= usual) == is_long_enough(seconds, rides) } by {
    rank_in_sorted(riding, riding.size / 2, 2 * seconds)
    prove riding.size == rides.timetable.count(other => other.sum() > 0)
    prove riding.count(other => other <= 2 * seconds)
      == totals.count(other => 0 < other <= 2 * seconds)
    count_of_totals(totals, rides.timetable, 2 * seconds)
  }

  totals.map(seconds => 2 * seconds >= usual)
}

// Whether a forecast of this many days has one that counts.
pub fn any_day_counts(days: Size, rides: Rides) -> Bool {
  claim result == has_day_that_counts(days, rides)

  counted = days_that_count(rides)
  prove every at, flag in counted { flag == counts(at + 1, rides) }
  counted.first_items(days).has(true)
}

// Whether a day's backlog has a part in the forecast's peak.
pub fn is_in_peak(day: DayAhead, counted: CountedDays, away: Absences) -> Bool {
  claim every rides: Rides {
    if are_counted(counted, rides) { result == can_peak(day, rides, away) }
  }

  counted[(day - 1) % counted.size] and not away.is_break(day)
}

pub fn longest_day(rides: Rides) -> Size {
  claim is_longest_day(result, rides)

  Size.of(daily_totals(rides).max() else panic("a timetable has a day")) else sum_too_large()
}

fn daily_totals(rides: Rides) -> List<i128> {
  rides.timetable.map(day => day.sum(ride => i128(ride)))
}

// The terms that the claims use.

pub spec fn counts(day: Int, rides: Rides) -> Bool {
  is_long_enough(rides.timetable[(day - 1).floor_mod(rides.timetable.size)].sum(), rides)
}

// A day is at least half of her usual day exactly if most of her riding days are no more than twice
// as long. So this needs no sorting, and no day counts if she never rides.
spec fn is_long_enough(seconds: Int, rides: Rides) -> Bool {
  2 * rides.timetable.count(other => 0 < other.sum() <= 2 * seconds)
    > rides.timetable.count(other => other.sum() > 0)
}

pub spec fn are_counted(counted: [Bool], rides: Rides) -> Bool {
  counted.size == rides.timetable.size
    and every at, flag in counted { flag == is_long_enough(rides.timetable[at].sum(), rides) }
}

pub spec fn has_day_that_counts(days: Int, rides: Rides) -> Bool {
  opaque

  any day in 1..=days { counts(day, rides) }
}

pub spec fn can_peak(day: Int, rides: Rides, away: Absences) -> Bool {
  counts(day, rides) and not covers(away.breaks, day)
}

spec fn is_longest_day(seconds: Int, rides: Rides) -> Bool {
  (every day in rides.timetable { day.sum() <= seconds })
    and any day in rides.timetable { day.sum() == seconds }
}

// The limit is never asked of a day off, and it's always asked of her longest day.
pub proof fn the_right_days_count(day: Size, rides: Rides) {
  require 1 <= day <= rides.timetable.size

  spec seconds = rides_on(rides, day).sum()
  claim if seconds == 0 { not counts(day, rides) }
  claim if seconds > 0 and is_longest_day(seconds, rides) { counts(day, rides) }
}
