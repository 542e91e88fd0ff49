// Averages the trials at one pace into a forecast, and finds its peak.
// Today is day 0, and tomorrow is day 1.

import ./absences { Absences }
import ./counted_days { CountedDays, are_counted, can_peak, is_in_peak }
import ./meaning { Course, Outcome, sum_of_futures }
import ./options { Options, Positive }
import ./rides { Rides }
import ./simulation { Future, Simulation, sum_too_large }
import ./trials { trials_at_once }

// What to expect at one pace. Each number is a mean over the trials, rounded up.
pub data Forecast {
  // The most new cards that she adds in a day.
  pace: Size,
  // The new cards that she starts, in all.
  new_cards: Int,
  // Days when she starts new cards, and has room for all that the pace allows.
  full_days: Int,
  // Days when she has room for only some of them.
  short_days: Int,
  // The due cards that are left at the end of each day, from tomorrow on, as seconds of work.
  backlog_seconds: List<Int>,
  // The largest of those on a day that counts, which is one with at least half of her usual riding.
  // Cards pile up over a weekend at any pace. A forecast with her breaks leaves out their days too.
  peak_backlog_seconds: Int,
}

pub fn forecast_at(
  simulation: Simulation,
  rides: Rides,
  pace: Size,
  options: Options,
  counted: CountedDays,
  away: Absences = Absences {},
) -> Forecast {
  proved require simulation.days == options.days and are_counted(counted, rides)
  claim result.is_at(pace, simulation.course, rides, options, away)

  var total = Future.zero(options.days), done: Size = 0
  while done < options.trials {
    decreases options.trials - done

    count = min(trials_at_once, options.trials - done)
    futures = simulation.run_trials(rides, pace, done, count, away) catch _ { sum_too_large() }
    for at, future in futures {
      invariant sum_of_futures(simulation.course, rides, pace, options.days, done + at, away)
        .matches(total)

      total.add(future)
    }

    done += count
  }

  mean_of(total, options.trials, pace, counted, away)
}

pub fn mean_of(
  total: Future,
  trials: Positive,
  pace: Size,
  counted: CountedDays,
  away: Absences = Absences {},
) -> Forecast {
  claim result.pace == pace
  claim every rides: Rides {
    if are_counted(counted, rides) { result.has_its_peak(rides, away) }
  }

  claim result.is_mean_of(
    Outcome {
      backlog_seconds: total.backlog_seconds,
      new_cards: total.new_cards,
      full_days: total.full_days,
      short_days: total.short_days,
    },
    trials,
  )

  backlog_seconds = total.backlog_seconds.map(seconds => seconds.ceil_div(trials))
  Forecast {
    pace,
    new_cards: total.new_cards.ceil_div(trials),
    full_days: total.full_days.ceil_div(trials),
    short_days: total.short_days.ceil_div(trials),
    peak_backlog_seconds: peak_of(backlog_seconds, counted, away),
    backlog_seconds,
  }
}

fn peak_of(backlog_seconds: [Int], counted: CountedDays, away: Absences) -> Int {
  claim every rides: Rides {
    if are_counted(counted, rides) { is_peak(result, backlog_seconds, rides, away) }
  }

  var peak = 0
  for day in 1..=backlog_seconds.size {
    if is_in_peak(day, counted, away) { peak = max(peak, backlog_seconds[day - 1]) }
  }

  peak
}

// The terms that the claims use.

// It's the mean of the futures that meaning.stet gives for this pace.
internal spec fn Forecast.is_at(
  self,
  pace: Int,
  course: Course,
  rides: Rides,
  options: Options,
  away: Absences,
) -> Bool {
  @pace == pace
    and @has_its_peak(rides, away)
    and @is_mean_of(
      sum_of_futures(course, rides, @pace, options.days, options.trials, away),
      options.trials,
    )
}

spec fn Forecast.is_mean_of(self, total: Outcome, trials: Positive) -> Bool {
  @new_cards == total.new_cards.ceil_div(trials)
    and @full_days == total.full_days.ceil_div(trials)
    and @short_days == total.short_days.ceil_div(trials)
    and @backlog_seconds == total.backlog_seconds.map(seconds => seconds.ceil_div(trials))
}

internal spec fn Forecast.has_its_peak(self, rides: Rides, away: Absences) -> Bool {
  is_peak(@peak_backlog_seconds, @backlog_seconds, rides, away)
}

// A forecast's list of backlogs starts tomorrow, as the timetable does.
pub spec fn left_after(day: Int, backlog: [Int]) -> Int {
  require 1 <= day <= backlog.size

  backlog[day - 1]
}

spec fn is_peak(peak: Int, backlog: [Int], rides: Rides, away: Absences) -> Bool {
  peak >= 0
    and (every day in 1..=backlog.size {
      left_after(day, backlog) <= peak or not can_peak(day, rides, away)
    })
    and (peak == 0 or any day in 1..=backlog.size {
      can_peak(day, rides, away) and left_after(day, backlog) == peak
    })
}
