// Finds the breaks that she isn't back from when the forecast ends.
// Today is day 0, and tomorrow is day 1.

import ../memory/history { Day }
import ./absences { Absences, Break }
import ./counted_days { can_peak, counts, days_that_count, is_in_peak }
import ./rides { Rides }

// The breaks that end after today, and that a forecast of this many days doesn't see her back from.
pub fn breaks_beyond(
  days: Size,
  breaks: [Break],
  today: Day,
  rides: Rides,
  away: Absences,
) -> List<Break> {
  proved require away.are_of(breaks, today, rides)
  claim result == breaks.filter(given => is_beyond(days, given, breaks, today, rides))

  if away.is_empty() { return [] }
  last = today + last_day_in_peak(days, rides, away)
  prove every given in breaks {
    is_beyond(days, given, breaks, today, rides)
      == (given.last_day > today and given.last_day >= last)
  }

  breaks.filter(given => given.last_day > today and given.last_day >= last)
}

// The forecast's last day that counts and isn't in a break, or today if it has none.
fn last_day_in_peak(days: Size, rides: Rides, away: Absences) -> Size {
  claim result <= days and (result == 0 or can_peak(result, rides, away))
  claim every day in 1..=days { day <= result or not can_peak(day, rides, away) }

  counted = days_that_count(rides)
  for day in reverse 1..=days {
    if is_in_peak(day, counted, away) { return day }
  }

  0
}

// The terms that the claims use.

// The break ends after today, and she isn't back from it on any of a forecast's days.
pub spec fn is_beyond(days: Int, given: Break, breaks: [Break], today: Day, rides: Rides) -> Bool {
  given.last_day > today
    and every day in 1..=days { not is_back_on(day, given, breaks, today, rides) }
}

// This day of a forecast is after the break, counts, and isn't in any break.
pub spec fn is_back_on(day: Int, given: Break, breaks: [Break], today: Day, rides: Rides) -> Bool {
  date = today + day
  date > given.last_day
    and counts(day, rides)
    and every other in breaks { not (other.first_day <= date <= other.last_day) }
}
