// Her breaks, and the times away that they make with the timetable's days off.

import ../memory/history { Day }
import ../memory/model { Stability, interval }
import ./simulation { Rides }

// She has no rides from the first day to the last, inclusive. Today's rides are still as given.
pub data Break { first_day: Day, last_day: Day }

// The last day of a time away that never ends. No card falls due this late.
pub const endless = 1 << 59

// Tomorrow is day 1.
pub type DayAhead = Int where 1 <= it <= endless

// The days from the first to the last, inclusive.
pub data Span { first: DayAhead, last: DayAhead }

pub fn Span.has(self, day: Int) -> Bool { (@first <= day) & (day <= @last) }

// By default, she has none.
pub data Absences {
  // What's left of each break after today.
  breaks: List<Span> = [],
  // Each unbroken run of days with no riding that includes a day of a break.
  times_away: List<Span> = [],
}

pub fn Absences.new(breaks: [Break], today: Day, rides: Rides) -> Absences {
  claim never panics
  claim terminates

  var ahead = List<Span>(), widened = List<Span>()
  for given in breaks {
    if given.last_day <= today { continue }
    (first, last) = (max(1, Int(given.first_day) - today), Int(given.last_day) - today)
    ahead.push(Span { first, last })
    widened.push(Span { first: first_day_off(first, rides), last: last_day_off(last, rides) })
  }

  Absences { breaks: ahead, times_away: joined(widened) }
}

// Goes back from a break's first day, over the timetable's days off. The timetable repeats, so if
// one turn of it has no riding, no day has.
fn first_day_off(first: DayAhead, rides: Rides) -> DayAhead {
  for day in reverse max(1, first - rides.timetable.size)..first {
    if has_riding(day, rides) { return day + 1 }
  }

  1
}

// Goes on from a break's last day in the same way.
fn last_day_off(last: DayAhead, rides: Rides) -> DayAhead {
  proved require last < 1 << 32

  for day in last..last + rides.timetable.size {
    if has_riding(day + 1, rides) { return day }
  }

  endless
}

fn has_riding(day: DayAhead, rides: Rides) -> Bool {
  rides.timetable[(day - 1) % rides.timetable.size].any(seconds => seconds > 0)
}

// Joins the spans that overlap or touch.
fn joined(take spans: List<Span>) -> List<Span> {
  spans.sort_by(span => span.first)
  var runs = List<Span>()
  for span in spans {
    if runs.last() is some(run) and span.first <= run.last + 1 {
      runs[runs.size - 1].last = max(run.last, span.last)
    } else {
      runs.push(span)
    }
  }

  runs
}

pub fn Absences.is_empty(self) -> Bool { @breaks.is_empty() and @times_away.is_empty() }

pub fn Absences.is_break(self, day: Int) -> Bool { @breaks.any(span => span.has(day)) }

// The times away whose run-ups include a day. Each starts more than twice as far off as the one
// before it, so there are only ever a few.
pub fn Absences.coming_up(self, day: Size) -> List<Span> {
  claim every due_day: Int { covers(result, due_day) == @is_run_up(day, due_day) }

  @times_away.filter(span => 0 < span.first - day <= span.last - span.first + 1)
}

// Both days are counted from today, and `coming_up` is for `day`. A simulation asks this of every
// card, so it uses `&`, which needs no branch.
pub fn is_wanted_early(due_day: Int, interval_days: u16, day: Size, coming_up: [Span]) -> Bool {
  claim result == (2 * (due_day - day) <= interval_days and covers(coming_up, due_day))

  is_half_over = due_day <= day + interval_days / 2
  is_half_over & coming_up.any(span => span.has(due_day))
}

// The terms that the claims use.

pub spec fn covers(spans: [Span], day: Int) -> Bool {
  any span in spans { span.first <= day <= span.last }
}

// The card falls due in a time away whose run-up has this day, and at most half its interval is
// left.
pub spec fn Absences.wants(self, day: Int, due_day: Int, stability: Stability) -> Bool {
  2 * (due_day - day) <= interval(stability) and @is_run_up(day, due_day)
}

// The first day is in the run-up to a time away that includes the second.
spec fn Absences.is_run_up(self, day: Int, due_day: Int) -> Bool {
  any span in @times_away {
    day < span.first <= due_day <= span.last and span.first - day <= span.last - span.first + 1
  }
}
