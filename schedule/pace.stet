// Forecasts each rate of adding new cards, and picks the fastest that she can manage.

import ./absences { Absences }
import ./counted_days {
  CountedDays, are_counted, can_peak, counts, days_that_count, has_day_that_counts, longest_day,
}
import ./meaning { Course, Outcome, Run, course_of, total_grows, sum_of_futures }
import ./progress { Progress }
import ./rides { Rides }
import ./simulation { Future, Simulation, sum_too_large }
import ./start { Start }
import ./trials { Trials, max_trials, trials_at_once }

pub type Positive = Size where it >= 1

// Half of a very short day is only a card or two, which a weekend leaves at any pace but 0.
const min_default_limit = 300

pub data Options {
  // How many days after today a forecast covers.
  days: Positive = 120,
  // How many runs of luck a forecast averages.
  trials: Positive = 8,
  // The fastest pace to consider, in new cards a day.
  max_pace: Size = 50,
  // The largest backlog that's manageable. By default it's half of her longest day's riding, or
  // 300 seconds if that's more.
  backlog_limit_seconds: Size? = none,
}

// What to expect at one pace. Each number is a mean over the trials, rounded up.
pub data Forecast {
  // The most new cards that she adds in a day.
  pace: Size,
  // The new cards that she starts, in all.
  new_cards: Int,
  // Days when she starts new cards, and has room for all that the pace allows.
  full_days: Int,
  // Days when she has room for only some of them.
  short_days: Int,
  // The due cards that are left at the end of each day, from tomorrow on, as seconds of work.
  backlog_seconds: List<Int>,
  // The largest of those on a day that counts, which is one with at least half of her usual riding.
  // Cards pile up over a weekend at any pace. A forecast with her breaks leaves out their days too.
  peak_backlog_seconds: Int,
}

pub data Outlook {
  // The most new cards to add in a day.
  pace: Size,
  backlog_limit_seconds: Size,
  // One for each pace that was tried, from 0 up.
  forecasts: List<Forecast>,
}

// Tries faster and faster paces, and stops at the first that's too fast. If her backlog is over the
// limit even with no new cards, or none of the days ahead counts, the pace is 0.
pub fn outlook(progress: Progress, rides: Rides, options: Options) -> Outlook {
  claim result.keeps_to(options, rides)
    and result.is_the_fastest(options, rides, progress.unseen_cards().size + progress.started_today)
  claim has_true_forecasts(result, progress, rides, options)

  limit = options.backlog_limit_seconds else max(longest_day(rides) / 2, min_default_limit)

  // A pace is judged on the days that count, so without one, any pace would pass.
  fastest = if days_that_count(rides).first_items(options.days).has(true) {
    min(options.max_pace, progress.unseen_count() + progress.started_today)
  } else {
    0
  }

  forecasts = forecasts_up_to(fastest, limit, progress, rides, options)

  var pace: Size = 0
  for tried, forecast in forecasts {
    // This is why no pace up to the chosen one is over the limit.
    invariant every earlier in forecasts[..tried] { earlier.can_be_kept(limit) }
    invariant pace == max(0, tried - 1)

    if not forecast.is_manageable(limit) { break }
    pace = tried
  }

  Outlook { pace, backlog_limit_seconds: limit, forecasts }
}

// What to expect at the chosen pace, with no rides in her breaks and early reviews ahead of them.
pub fn forecast_with_breaks(
  ahead: Outlook,
  progress: Progress,
  rides: Rides,
  options: Options,
  away: Absences,
) -> Forecast {
  proved require ahead.pace < ahead.forecasts.size
    and has_true_forecasts(ahead, progress, rides, options)
  claim is_true_with_breaks(result, ahead, progress, rides, options, away)

  if away.is_empty() { return ahead.forecasts[ahead.pace] }
  simulation = Simulation(progress, options.days)
  forecast_at(simulation, rides, ahead.pace, options, days_that_count(rides), away)
}

// Returns a forecast for each pace from 0, up to the first that isn't manageable.
fn forecasts_up_to(
  fastest: Size,
  limit: Size,
  progress: Progress,
  rides: Rides,
  options: Options,
) -> List<Forecast> {
  claim go_up_to(result, fastest, limit)
    and are_forecasts(result, course_of(progress), rides, options, limit)
  claim same as plain_forecasts_up_to

  if options.trials > max_trials {
    return plain_forecasts_up_to(fastest, limit, progress, rides, options)
  }

  start = Start.of(progress, options.days)
    else return plain_forecasts_up_to(fastest, limit, progress, rides, options)

  forecasts = fast_forecasts(Trials(start, rides, options.trials, fastest), limit, options)
  forecasts
}

fn fast_forecasts(trials: Trials, limit: Size, options: Options) -> List<Forecast> {
  proved require trials.count == options.trials and trials.start.days() == options.days + 1
  claim go_up_to(result, trials.fastest, limit)
    and are_forecasts(result, trials.start.course, trials.rides, options, limit)

  counted = days_that_count(trials.rides)
  var forecasts = List<Forecast>()
  while forecasts.size <= trials.fastest {
    invariant forecasts.size <= trials.fastest + 1
      and are_forecasts(forecasts, trials.start.course, trials.rides, options, limit)
    invariant every forecast in forecasts { forecast.can_be_kept(limit) }
    decreases trials.fastest + 1 - forecasts.size

    // However bad a guess is, it wastes no more than this range.
    slowest = forecasts.size
    last = guess_last_pace(trials, slowest, min(trials.fastest, slowest + 63), limit, counted)
    for at, total in trials.totals(slowest, last - slowest + 1) {
      invariant forecasts.size == slowest + at
        and are_forecasts(forecasts, trials.start.course, trials.rides, options, limit)
      invariant every forecast in forecasts { forecast.can_be_kept(limit) }

      forecast = mean_of(total, options.trials, slowest + at, counted)
      forecasts.push(forecast)
      if not forecast.is_manageable(limit) { return forecasts }
    }
  }

  forecasts
}

// Paces are simulated together, so any beyond the first that's too fast are wasted. This guesses
// which that is from one trial. A bad guess only costs time.
fn guess_last_pace(
  trials: Trials,
  slowest: Size,
  fastest: Size,
  limit: Size,
  counted: CountedDays,
) -> Size {
  require slowest <= fastest
  proved require fastest <= trials.fastest
  claim slowest <= result <= fastest

  // After an earlier guess that fell short, the answer is usually one of the next two.
  var low = min(slowest + 1, fastest), high = fastest, pace = low
  var runner = trials.runner()
  while low < high {
    invariant slowest <= low <= pace <= high <= fastest and (pace < high or low == high)
    decreases high - low

    if mean_of(trials.sample(edit runner, pace), 1, pace, counted).is_manageable(limit) {
      low = pace + 1
    } else {
      high = pace
    }

    pace = (low + high) / 2
  }

  low
}

fn plain_forecasts_up_to(
  fastest: Size,
  limit: Size,
  progress: Progress,
  rides: Rides,
  options: Options,
) -> List<Forecast> {
  claim go_up_to(result, fastest, limit)
    and are_forecasts(result, course_of(progress), rides, options, limit)

  simulation = Simulation(progress, options.days)
  counted = days_that_count(rides)
  var forecasts = List<Forecast>()
  for pace in 0..fastest + 1 {
    invariant forecasts.size == pace
      and are_forecasts(forecasts, course_of(progress), rides, options, limit)
    invariant every forecast in forecasts { forecast.can_be_kept(limit) }

    forecasts.push(forecast_at(simulation, rides, pace, options, counted))
    if not forecasts[pace].is_manageable(limit) { break }
  }

  forecasts
}

// New cards stop whenever she's behind, so someone who rides every day has a small backlog at any
// pace. A pace is therefore also too fast if she'd fall short of it more often than she'd reach it.
fn Forecast.is_manageable(self, backlog_limit_seconds: Size) -> Bool {
  claim result == @can_be_kept(backlog_limit_seconds)

  @peak_backlog_seconds <= backlog_limit_seconds
    and (@pace == 0 or (@new_cards > 0 and @short_days <= @full_days))
}

fn forecast_at(
  simulation: Simulation,
  rides: Rides,
  pace: Size,
  options: Options,
  counted: CountedDays,
  away: Absences = Absences {},
) -> Forecast {
  proved require simulation.days == options.days and are_counted(counted, rides)
  claim result.is_at(pace, simulation.course, rides, options, away)

  var total = Future.zero(options.days), done: Size = 0
  while done < options.trials {
    decreases options.trials - done

    count = min(trials_at_once, options.trials - done)
    futures = simulation.run_trials(rides, pace, done, count, away) catch _ { sum_too_large() }
    for at, future in futures {
      invariant sum_of_futures(simulation.course, rides, pace, options.days, done + at, away)
        .matches(total)

      total.add(future)
    }

    done += count
  }

  mean_of(total, options.trials, pace, counted, away)
}

fn mean_of(
  total: Future,
  trials: Positive,
  pace: Size,
  counted: CountedDays,
  away: Absences = Absences {},
) -> Forecast {
  claim result.pace == pace
  claim every rides: Rides {
    if are_counted(counted, rides) { result.has_its_peak(rides, away) }
  }

  claim result.is_mean_of(
    Outcome {
      backlog_seconds: total.backlog_seconds,
      new_cards: total.new_cards,
      full_days: total.full_days,
      short_days: total.short_days,
    },
    trials,
  )

  backlog_seconds = total.backlog_seconds.map(seconds => seconds.ceil_div(trials))
  Forecast {
    pace,
    new_cards: total.new_cards.ceil_div(trials),
    full_days: total.full_days.ceil_div(trials),
    short_days: total.short_days.ceil_div(trials),
    peak_backlog_seconds: peak_of(backlog_seconds, counted, away),
    backlog_seconds,
  }
}

fn peak_of(backlog_seconds: [Int], counted: CountedDays, away: Absences) -> Int {
  claim every rides: Rides {
    if are_counted(counted, rides) { is_peak(result, backlog_seconds, rides, away) }
  }

  var peak = 0
  for day, seconds in backlog_seconds {
    if counted[day % counted.size] and not away.is_break(day + 1) { peak = max(peak, seconds) }
  }

  peak
}

// The terms that the claims use.

// The chosen pace and each slower one has a forecast. Unless the pace is 0, they can all be kept,
// and none leaves more than the limit after any day that counts, of which there's at least one.
pub spec fn Outlook.keeps_to(self, options: Options, rides: Rides) -> Bool {
  is_limit(@backlog_limit_seconds, options, rides)
    and @pace <= options.max_pace
    and @pace < @forecasts.size
    and (every at, forecast in @forecasts {
      forecast.pace == at and forecast.has_its_peak(rides, Absences {})
    })
    and (@pace == 0 or has_day_that_counts(options.days, rides))
    and if @pace > 0 {
      every forecast in @forecasts[..@pace + 1] {
        forecast.can_be_kept(@backlog_limit_seconds)
          and stays_within(@backlog_limit_seconds, forecast.backlog_seconds, rides)
      }
    }
}

// She's only held to this pace by the caller's maximum, the deck's end, having no day ahead
// that counts, or a forecast that can't be kept, at this pace or the next.
pub spec fn Outlook.is_the_fastest(
  self,
  options: Options,
  rides: Rides,
  unseen_this_morning: Int,
) -> Bool {
  most = if has_day_that_counts(options.days, rides) { options.max_pace } else { 0 }
  @pace <= unseen_this_morning
    and (@pace == min(most, unseen_this_morning) or any forecast in @forecasts {
      forecast.pace <= @pace + 1 and not forecast.can_be_kept(@backlog_limit_seconds)
    })
}

// Each forecast is the mean of the futures that meaning.stet describes.
pub spec fn has_true_forecasts(
  ahead: Outlook,
  progress: Progress,
  rides: Rides,
  options: Options,
) -> Bool {
  are_forecasts(ahead.forecasts, course_of(progress), rides, options, ahead.backlog_limit_seconds)
}

// So is the one with her breaks, which is at the chosen pace. With none, it's that pace's own.
pub spec fn is_true_with_breaks(
  forecast: Forecast,
  ahead: Outlook,
  progress: Progress,
  rides: Rides,
  options: Options,
  away: Absences,
) -> Bool {
  forecast.is_at(ahead.pace, course_of(progress), rides, options, away)
    and if away.is_empty() { ahead.forecasts.get(ahead.pace) == forecast }
}

spec fn is_limit(limit: Int, options: Options, rides: Rides) -> Bool {
  if options.backlog_limit_seconds is some(given) { return limit == given }
  limit >= 300
    and (every day in rides.timetable { day.sum() / 2 <= limit })
    and (limit == 300 or any day in rides.timetable { day.sum() / 2 == limit })
}

spec fn Forecast.can_be_kept(self, limit: Int) -> Bool {
  @peak_backlog_seconds <= limit and if @pace > 0 { @new_cards > 0 and @full_days >= @short_days }
}

// There's one for each pace from 0, and they only stop short of `fastest` at one that's too fast.
spec fn go_up_to(forecasts: [Forecast], fastest: Int, limit: Int) -> Bool {
  1 <= forecasts.size <= fastest + 1
    and (every pace, forecast in forecasts { forecast.pace == pace })
    and (forecasts.size == fastest + 1 or not forecasts[forecasts.size - 1].can_be_kept(limit))
}

// Each is the one for its pace, and all but the last can be kept.
spec fn are_forecasts(
  forecasts: [Forecast],
  course: Course,
  rides: Rides,
  options: Options,
  limit: Int,
) -> Bool {
  every pace, forecast in forecasts {
    forecast.is_at(pace, course, rides, options, Absences {})
      and (pace == forecasts.size - 1 or forecast.can_be_kept(limit))
  }
}

// It's the mean of the futures that meaning.stet gives for this pace.
spec fn Forecast.is_at(
  self,
  pace: Int,
  course: Course,
  rides: Rides,
  options: Options,
  away: Absences,
) -> Bool {
  @pace == pace
    and @has_its_peak(rides, away)
    and @is_mean_of(
      sum_of_futures(course, rides, @pace, options.days, options.trials, away),
      options.trials,
    )
}

spec fn Forecast.is_mean_of(self, total: Outcome, trials: Positive) -> Bool {
  @new_cards == total.new_cards.ceil_div(trials)
    and @full_days == total.full_days.ceil_div(trials)
    and @short_days == total.short_days.ceil_div(trials)
    and @backlog_seconds == total.backlog_seconds.map(seconds => seconds.ceil_div(trials))
}

spec fn Forecast.has_its_peak(self, rides: Rides, away: Absences) -> Bool {
  is_peak(@peak_backlog_seconds, @backlog_seconds, rides, away)
}

// A backlog starts tomorrow, as the timetable does.
spec fn is_peak(peak: Int, backlog: [Int], rides: Rides, away: Absences) -> Bool {
  peak >= 0
    and (every day, seconds in backlog { seconds <= peak or not can_peak(day, rides, away) })
    and (peak == 0
      or any day, seconds in backlog { can_peak(day, rides, away) and seconds == peak })
}

spec fn stays_within(limit: Int, backlog: [Int], rides: Rides) -> Bool {
  every day, seconds in backlog {
    if counts(day, rides) { seconds <= limit }
  }
}
