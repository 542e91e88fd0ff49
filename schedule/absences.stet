// Her breaks, and the times away that they make with the timetable's days off.

part proofs/absences

import ../memory/history { Day }
import ../memory/model { Stability, interval }
import ./rides { Rides }

// She has no rides from the first day to the last, inclusive. Today's rides are still as given.
pub data Break { first_day: Day, last_day: Day }

// The last day of a time away that never ends. No card falls due this late.
pub const endless = 1 << 59

// Tomorrow is day 1.
pub type DayAhead = Int where 1 <= it <= endless

// The days from the first to the last, inclusive.
pub data Span { first: DayAhead, last: DayAhead }

pub fn Span.has(self, day: Int) -> Bool { (@first <= day) & (day <= @last) }

// By default, she has none.
pub data Absences {
  // What's left of each break after today.
  breaks: List<Span> = [],
  // Each unbroken run of days with no riding that includes a day of a break.
  times_away: List<Span> = [],
}

pub fn Absences.new(breaks: [Break], today: Day, rides: Rides) -> Absences {
  spec are_forward = every given in breaks { given.first_day <= given.last_day }
  claim if are_forward { result.are_of(breaks, today, rides) }
  claim never panics
  claim terminates

  var ahead = List<Span>(), widened = List<Span>()
  for given in breaks {
    if given.last_day <= today { continue }
    (first, last) = (max(1, Int(given.first_day) - today), Int(given.last_day) - today)
    ahead.push(Span { first, last })
    widened.push(Span { first: first_day_off(first, rides), last: last_day_off(last, rides) })
  }

  spec spans = widened
  times_away = joined(widened)
  proof if are_forward { runs_are_times_away(times_away, spans, ahead, rides) }
  Absences { breaks: ahead, times_away }
}

// Goes back from a break's first day, over the timetable's days off. The timetable repeats, so if
// one turn of it has no riding, no day has.
fn first_day_off(first: DayAhead, rides: Rides) -> DayAhead {
  claim result <= first and are_days_off(result, first, rides) and not is_day_off(result - 1, rides)

  for day in reverse max(1, first - rides.timetable.size)..first {
    if has_riding(day, rides) { return day + 1 }
  }

  proof if first > rides.timetable.size { one_turn_is_enough(first - rides.timetable.size, rides) }
  1
}

// Goes on from a break's last day in the same way.
fn last_day_off(last: DayAhead, rides: Rides) -> DayAhead {
  proved require last < 1 << 32
  claim result >= last and are_days_off(last + 1, result + 1, rides)
  claim if result == endless { never_rides(rides) } else { not is_day_off(result + 1, rides) }

  for day in last..last + rides.timetable.size {
    if has_riding(day + 1, rides) { return day }
  }

  proof one_turn_is_enough(last + 1, rides)
  endless
}

fn has_riding(day: DayAhead, rides: Rides) -> Bool {
  rides.timetable[(day - 1) % rides.timetable.size].any(seconds => seconds > 0)
}

// Joins the spans that overlap or touch.
fn joined(take spans: List<Span>) -> List<Span> {
  claim are_joined(result, old spans)

  spans.sort_by(span => span.first)
  prove every day: Int { covers(spans, day) == covers(old spans, day) }
  var runs = List<Span>()
  for at, span in spans {
    invariant are_joined(runs, spans[..at])

    if runs.last() is some(run) and span.first <= run.last + 1 {
      runs[runs.size - 1].last = max(run.last, span.last)
    } else {
      runs.push(span)
    }
  }

  runs
}

pub fn Absences.is_empty(self) -> Bool { @breaks.is_empty() and @times_away.is_empty() }

pub fn Absences.is_break(self, day: Int) -> Bool { @breaks.any(span => span.has(day)) }

// The times away whose run-ups include a day. Each starts more than twice as far off as the one
// before it, so there are only ever a few.
pub fn Absences.coming_up(self, day: Size) -> List<Span> {
  claim every due_day: Int { covers(result, due_day) == @is_run_up(day, due_day) }

  @times_away.filter(span => 0 < span.first - day <= span.last - span.first + 1)
}

// Both days are counted from today, and `coming_up` is for `day`. A simulation asks this of every
// card, so it uses `&`, which needs no branch.
pub fn is_wanted_early(due_day: Int, interval_days: u16, day: Size, coming_up: [Span]) -> Bool {
  claim result == (2 * (due_day - day) <= interval_days and covers(coming_up, due_day))

  is_half_over = due_day <= day + interval_days / 2
  is_half_over & coming_up.any(span => span.has(due_day))
}

// The terms that the claims use.

// Each of the times away is one, and each day of a break after today is in one.
pub spec fn Absences.are_of(self, breaks: [Break], today: Day, rides: Rides) -> Bool {
  are_ahead(@breaks, breaks, today)
    and (every span in @times_away { is_time_away(span, @breaks, rides) })
    and (every day: Int { covers(@times_away, day) or not covers(@breaks, day) })
    and @times_away.is_empty() == @breaks.is_empty()
}

spec fn are_ahead(spans: [Span], breaks: [Break], today: Day) -> Bool {
  spans.is_empty() == (every given in breaks { given.last_day <= today }) and every day: Int {
    covers(spans, day)
      == (day >= 1 and any given in breaks { given.first_day <= today + day <= given.last_day })
  }
}

// An unbroken run of days after today with no riding, taken as far as it goes, that includes a day
// of a break.
spec fn is_time_away(span: Span, breaks: [Span], rides: Rides) -> Bool {
  (every day in span.first..span.last + 1 { is_off(day, breaks, rides) })
    and (any day in span.first..span.last + 1 { covers(breaks, day) })
    and not is_off(span.first - 1, breaks, rides)
    and if span.last == endless {
      never_rides(rides)
    } else {
      not is_off(span.last + 1, breaks, rides)
    }
}

spec fn is_off(day: Int, breaks: [Span], rides: Rides) -> Bool {
  covers(breaks, day) or is_day_off(day, rides)
}

// This goes by the timetable alone.
spec fn is_day_off(day: Int, rides: Rides) -> Bool {
  day >= 1 and is_rideless(rides.timetable[(day - 1) % rides.timetable.size])
}

spec fn are_days_off(from: Int, to: Int, rides: Rides) -> Bool {
  every day in from..to { is_day_off(day, rides) }
}

spec fn never_rides(rides: Rides) -> Bool {
  every day in rides.timetable { is_rideless(day) }
}

spec fn is_rideless(day: [Int]) -> Bool {
  every seconds in day { seconds == 0 }
}

pub spec fn covers(spans: [Span], day: Int) -> Bool {
  any span in spans { span.first <= day <= span.last }
}

// The card falls due in a time away whose run-up has this day, and at most half its interval is
// left.
pub spec fn Absences.wants(self, day: Int, due_day: Int, stability: Stability) -> Bool {
  2 * (due_day - day) <= interval(stability) and @is_run_up(day, due_day)
}

// The first day is in the run-up to a time away that includes the second.
spec fn Absences.is_run_up(self, day: Int, due_day: Int) -> Bool {
  any span in @times_away {
    day < span.first <= due_day <= span.last and span.first - day <= span.last - span.first + 1
  }
}
