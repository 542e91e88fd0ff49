// Lemmas for the times away.

part of absences

// The timetable repeats, so if one turn of it has no riding, no day has.
proof fn one_turn_is_enough(first: Int, rides: Rides) {
  spec size = rides.timetable.size

  require first >= 1, are_days_off(first, first + size, rides)

  claim never_rides(rides)

  prove every at in 0..size { is_rideless(rides.timetable[at]) } by {
    turn = (first - 1) / size + Int(at < (first - 1) % size)
    prove (turn * size + at) % size == at and first <= turn * size + at + 1 < first + size
  }
}

// It's the break with the timetable's days off on either side, as far as they go.
spec fn is_widened(wide: Span, span: Span, rides: Rides) -> Bool {
  wide.first <= span.first <= span.last <= wide.last
    and are_days_off(wide.first, span.first, rides)
    and are_days_off(span.last + 1, wide.last + 1, rides)
    and not is_day_off(wide.first - 1, rides)
    and if wide.last == endless { never_rides(rides) } else { not is_day_off(wide.last + 1, rides) }
}

// The runs have just the spans' days. Each has the whole of a span that it starts with, and ends
// where one does.
spec fn are_joined(runs: [Span], spans: [Span]) -> Bool {
  (every day: Int { covers(runs, day) == covers(spans, day) })
    and (every run in runs {
      any span in spans { run.first == span.first and span.last <= run.last }
    })
    and (every run in runs {
      any span in spans { run.last == span.last }
    })
    and every j in 0..runs.size {
      every i in 0..j { runs[i].last + 1 < runs[j].first }
    }
}

proof fn runs_are_times_away(runs: [Span], widened: [Span], breaks: [Span], rides: Rides) {
  require widened.size == breaks.size,
    every at, wide in widened { is_widened(wide, breaks[at], rides) }
  require are_joined(runs, widened)
  claim every run in runs { is_time_away(run, breaks, rides) }
  claim every day: Int { covers(runs, day) or not covers(breaks, day) }

  prove every day: Int { covers(widened, day) or not covers(breaks, day) }
  prove every span in breaks { covers(breaks, span.first) }

  // No two runs touch, so the riding days on either side of one aren't in a break.
  prove every run in runs {
    not covers(runs, run.first - 1) and not covers(runs, run.last + 1)
  }
}
