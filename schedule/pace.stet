// Searches the rates of adding new cards for the fastest that she can manage.

import ./absences { Absences }
import ./counted_days {
  CountedDays, any_day_counts, counts, days_that_count, has_day_that_counts, longest_day,
}
import ./forecast { Forecast, forecast_at, left_after, mean_of }
import ./meaning { Course, course_of }
import ./options { Options }
import ./progress { Progress }
import ./rides { Rides }
import ./simulation { Simulation }
import ./start { Start }
import ./trials { Trials, max_trials }

// Half of a very short day is only a card or two, which a weekend leaves at any pace but 0.
const min_default_limit = 300

pub data Outlook {
  // The most new cards to add in a day.
  pace: Size,
  backlog_limit_seconds: Size,
  // One for each pace that was tried, from 0 up.
  forecasts: List<Forecast>,
}

// Tries faster and faster paces, and stops at the first that's too fast. If her backlog is over the
// limit even with no new cards, or none of the days ahead counts, the pace is 0.
pub fn outlook(progress: Progress, rides: Rides, options: Options) -> Outlook {
  claim result.keeps_to_the_limits(options, rides)
    and result.is_the_fastest(options, rides, progress.unseen_cards().size + progress.started_today)
  claim has_true_forecasts(result, progress, rides, options)

  limit = options.backlog_limit_seconds else max(longest_day(rides) / 2, min_default_limit)

  // A pace is judged on the days that count, so without one, any pace would pass.
  fastest = if any_day_counts(options.days, rides) {
    min(options.max_pace, progress.unseen_count() + progress.started_today)
  } else {
    0
  }

  forecasts = forecasts_up_to(fastest, limit, progress, rides, options)

  var pace: Size = 0
  for tried, forecast in forecasts {
    // This is why no pace up to the chosen one is over the limit.
    invariant every earlier in forecasts[..tried] { can_be_kept(earlier, limit) }
    invariant pace == max(0, tried - 1)

    if not is_manageable(forecast, limit) { break }
    pace = tried
  }

  Outlook { pace, backlog_limit_seconds: limit, forecasts }
}

// What to expect at the chosen pace, with no rides in her breaks and early reviews ahead of them.
pub fn forecast_with_breaks(
  ahead: Outlook,
  progress: Progress,
  rides: Rides,
  options: Options,
  away: Absences,
) -> Forecast {
  proved require ahead.pace < ahead.forecasts.size
    and has_true_forecasts(ahead, progress, rides, options)
  claim is_true_with_breaks(result, ahead, progress, rides, options, away)

  if away.is_empty() { return ahead.forecasts[ahead.pace] }
  simulation = Simulation(progress, options.days)
  forecast_at(simulation, rides, ahead.pace, options, days_that_count(rides), away)
}

// Returns a forecast for each pace from 0, up to the first that isn't manageable.
fn forecasts_up_to(
  fastest: Size,
  limit: Size,
  progress: Progress,
  rides: Rides,
  options: Options,
) -> List<Forecast> {
  claim go_up_to(result, fastest, limit)
    and are_forecasts(result, course_of(progress), rides, options, limit)
  claim same as plain_forecasts_up_to

  if options.trials > max_trials {
    return plain_forecasts_up_to(fastest, limit, progress, rides, options)
  }

  start = Start.of(progress, options.days)
    else return plain_forecasts_up_to(fastest, limit, progress, rides, options)

  forecasts = fast_forecasts(Trials(start, rides, options.trials, fastest), limit, options)
  forecasts
}

fn fast_forecasts(trials: Trials, limit: Size, options: Options) -> List<Forecast> {
  proved require trials.count == options.trials and trials.start.days() == options.days + 1
  claim go_up_to(result, trials.fastest, limit)
    and are_forecasts(result, trials.start.course, trials.rides, options, limit)

  counted = days_that_count(trials.rides)
  var forecasts = List<Forecast>()
  while forecasts.size <= trials.fastest {
    invariant forecasts.size <= trials.fastest + 1
      and are_forecasts(forecasts, trials.start.course, trials.rides, options, limit)
    invariant every forecast in forecasts { can_be_kept(forecast, limit) }
    decreases trials.fastest + 1 - forecasts.size

    // However bad a guess is, it wastes no more than this range.
    slowest = forecasts.size
    last = guess_last_pace(trials, slowest, min(trials.fastest, slowest + 63), limit, counted)
    for at, total in trials.totals(slowest, last - slowest + 1) {
      invariant forecasts.size == slowest + at
        and are_forecasts(forecasts, trials.start.course, trials.rides, options, limit)
      invariant every forecast in forecasts { can_be_kept(forecast, limit) }

      forecast = mean_of(total, options.trials, slowest + at, counted)
      forecasts.push(forecast)
      if not is_manageable(forecast, limit) { return forecasts }
    }
  }

  forecasts
}

// Paces are simulated together, so any beyond the first that's too fast are wasted. This guesses
// which that is from one trial. A bad guess only costs time.
fn guess_last_pace(
  trials: Trials,
  slowest: Size,
  fastest: Size,
  limit: Size,
  counted: CountedDays,
) -> Size {
  require slowest <= fastest
  proved require fastest <= trials.fastest
  claim slowest <= result <= fastest

  // After an earlier guess that fell short, the answer is usually one of the next two.
  var low = min(slowest + 1, fastest), high = fastest, pace = low
  var runner = trials.runner()
  while low < high {
    invariant slowest <= low <= pace <= high <= fastest and (pace < high or low == high)
    decreases high - low

    if is_manageable(mean_of(trials.sample(edit runner, pace), 1, pace, counted), limit) {
      low = pace + 1
    } else {
      high = pace
    }

    pace = (low + high) / 2
  }

  low
}

fn plain_forecasts_up_to(
  fastest: Size,
  limit: Size,
  progress: Progress,
  rides: Rides,
  options: Options,
) -> List<Forecast> {
  claim go_up_to(result, fastest, limit)
    and are_forecasts(result, course_of(progress), rides, options, limit)

  simulation = Simulation(progress, options.days)
  counted = days_that_count(rides)
  var forecasts = List<Forecast>()
  for pace in 0..fastest + 1 {
    invariant forecasts.size == pace
      and are_forecasts(forecasts, course_of(progress), rides, options, limit)
    invariant every forecast in forecasts { can_be_kept(forecast, limit) }

    forecasts.push(forecast_at(simulation, rides, pace, options, counted))
    if not is_manageable(forecasts[pace], limit) { break }
  }

  forecasts
}

// New cards stop whenever she's behind, so someone who rides every day has a small backlog at any
// pace. A pace is therefore also too fast if she'd fall short of it more often than she'd reach it.
fn is_manageable(forecast: Forecast, backlog_limit_seconds: Size) -> Bool {
  claim result == can_be_kept(forecast, backlog_limit_seconds)

  forecast.peak_backlog_seconds <= backlog_limit_seconds
    and (forecast.pace == 0
      or (forecast.new_cards > 0 and forecast.short_days <= forecast.full_days))
}

// The terms that the claims use.

// The chosen pace and each slower one has a forecast. Unless the pace is 0, they can all be kept,
// and none leaves more than the limit after any day that counts, of which there's at least one.
pub spec fn Outlook.keeps_to_the_limits(self, options: Options, rides: Rides) -> Bool {
  is_limit(@backlog_limit_seconds, options, rides)
    and @pace <= options.max_pace
    and @pace < @forecasts.size
    and (every at, forecast in @forecasts {
      forecast.pace == at and forecast.has_its_peak(rides, Absences {})
    })
    and (@pace == 0 or has_day_that_counts(options.days, rides))
    and if @pace > 0 {
      every forecast in @forecasts[..@pace + 1] {
        can_be_kept(forecast, @backlog_limit_seconds)
          and stays_within(@backlog_limit_seconds, forecast.backlog_seconds, rides)
      }
    }
}

// She's only held to this pace by the caller's maximum, the deck's end, having no day ahead
// that counts, or a forecast that can't be kept, at this pace or the next.
pub spec fn Outlook.is_the_fastest(
  self,
  options: Options,
  rides: Rides,
  unseen_this_morning: Int,
) -> Bool {
  most = if has_day_that_counts(options.days, rides) { options.max_pace } else { 0 }
  @pace <= unseen_this_morning
    and (@pace == min(most, unseen_this_morning) or any forecast in @forecasts {
      forecast.pace <= @pace + 1 and not can_be_kept(forecast, @backlog_limit_seconds)
    })
}

// Each forecast is the mean of the futures that meaning.stet describes.
pub spec fn has_true_forecasts(
  ahead: Outlook,
  progress: Progress,
  rides: Rides,
  options: Options,
) -> Bool {
  are_forecasts(ahead.forecasts, course_of(progress), rides, options, ahead.backlog_limit_seconds)
}

// So is the one with her breaks, which is at the chosen pace. With none, it's that pace's own.
pub spec fn is_true_with_breaks(
  forecast: Forecast,
  ahead: Outlook,
  progress: Progress,
  rides: Rides,
  options: Options,
  away: Absences,
) -> Bool {
  forecast.is_at(ahead.pace, course_of(progress), rides, options, away)
    and if away.is_empty() { ahead.forecasts.get(ahead.pace) == forecast }
}

spec fn is_limit(limit: Int, options: Options, rides: Rides) -> Bool {
  if options.backlog_limit_seconds is some(given) { return limit == given }
  limit >= 300
    and (every day in rides.timetable { day.sum() / 2 <= limit })
    and (limit == 300 or any day in rides.timetable { day.sum() / 2 == limit })
}

spec fn can_be_kept(forecast: Forecast, limit: Int) -> Bool {
  forecast.peak_backlog_seconds <= limit
    and if forecast.pace > 0 {
      forecast.new_cards > 0 and forecast.full_days >= forecast.short_days
    }
}

// There's one for each pace from 0, and they only stop short of `fastest` at one that's too fast.
spec fn go_up_to(forecasts: [Forecast], fastest: Int, limit: Int) -> Bool {
  1 <= forecasts.size <= fastest + 1
    and (every pace, forecast in forecasts { forecast.pace == pace })
    and (forecasts.size == fastest + 1 or not can_be_kept(forecasts[forecasts.size - 1], limit))
}

// Each is the one for its pace, and all but the last can be kept.
spec fn are_forecasts(
  forecasts: [Forecast],
  course: Course,
  rides: Rides,
  options: Options,
  limit: Int,
) -> Bool {
  every pace, forecast in forecasts {
    forecast.is_at(pace, course, rides, options, Absences {})
      and (pace == forecasts.size - 1 or can_be_kept(forecast, limit))
  }
}

spec fn stays_within(limit: Int, backlog: [Int], rides: Rides) -> Bool {
  every day in 1..=backlog.size {
    if counts(day, rides) { left_after(day, backlog) <= limit }
  }
}
