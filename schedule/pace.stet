// Forecasts each rate of adding new cards, and picks the fastest that she can manage.

import ./progress { Progress }
import ./simulation { Future, Rides, Simulation }
import ./start { Start }
import ./trials { Trials }

pub type Positive = Size where it >= 1

pub data Options {
  // How many days after today a forecast covers.
  days: Positive = 120,
  // How many runs of luck a forecast averages.
  trials: Positive = 8,
  // The fastest pace to consider, in new cards a day.
  max_pace: Size = 50,
  // The largest backlog that's manageable. By default it's half of her longest day's riding.
  backlog_limit_seconds: Size? = none,
}

// What to expect at one pace. Each number is a mean over the trials, rounded up.
pub data Forecast {
  // The most new cards that she adds in a day.
  pace: Size,
  // The new cards that she starts, in all.
  new_cards: Int,
  // Days when she starts new cards, and has room for all that the pace allows.
  full_days: Int,
  // Days when she has room for only some of them.
  short_days: Int,
  // The due cards that are left at the end of each day, from tomorrow on, as seconds of work.
  backlog_seconds: List<Int>,
  // The largest of those on a day with a ride. Cards pile up over a weekend at any pace.
  peak_backlog_seconds: Int,
}

pub data Outlook {
  // The most new cards to add in a day.
  pace: Size,
  backlog_limit_seconds: Size,
  // One for each pace that was tried, from 0 up.
  forecasts: List<Forecast>,
}

// Tries faster and faster paces, and stops at the first that's too fast. If her backlog is over the
// limit even with no new cards, the pace is 0.
pub fn outlook(progress: Progress, rides: Rides, options: Options) -> Outlook {
  claim result.keeps_to(options)

  limit = options.backlog_limit_seconds else { longest_day(rides) / 2 }
  fastest = min(options.max_pace, progress.unseen_count() + progress.started_today)
  forecasts = forecasts_up_to(fastest, limit, progress, rides, options)

  var pace: Size = 0
  for tried, forecast in forecasts {
    // This is why no pace up to the chosen one is over the limit.
    invariant every earlier in forecasts[..tried] { earlier.peak_backlog_seconds <= limit }

    if not forecast.is_manageable(limit) { break }
    pace = tried
  }

  Outlook { pace, backlog_limit_seconds: limit, forecasts }
}

// Returns a forecast for each pace from 0, up to the first that isn't manageable.
fn forecasts_up_to(
  fastest: Size,
  limit: Size,
  progress: Progress,
  rides: Rides,
  options: Options,
) -> List<Forecast> {
  claim 1 <= result.size <= fastest + 1
  claim every pace, forecast in result { forecast.pace == pace }
  tested claim same as plain_forecasts_up_to

  start = Start.of(progress, options.days)
    else return plain_forecasts_up_to(fastest, limit, progress, rides, options)

  trials = Trials(start, rides, options.trials, fastest)
  var forecasts = List<Forecast>()
  while forecasts.size <= fastest {
    // However bad a guess is, it wastes no more than this range.
    slowest = forecasts.size
    last = guess_last_pace(trials, slowest, min(fastest, slowest + 63), limit, rides)
    totals = trials.totals(slowest, last - slowest + 1)
    for pace in slowest..=last {
      forecast = mean_of(totals[pace - slowest], options.trials, pace, rides)
      forecasts.push(forecast)
      if not forecast.is_manageable(limit) { return forecasts }
    }
  }

  forecasts
}

// Paces are simulated together, so any beyond the first that's too fast are wasted. This guesses
// which that is from one trial. A bad guess only costs time.
fn guess_last_pace(
  trials: Trials,
  slowest: Size,
  fastest: Size,
  limit: Size,
  rides: Rides,
) -> Size {
  require slowest <= fastest
  claim slowest <= result <= fastest

  // After an earlier guess that fell short, the answer is usually one of the next two.
  var low = min(slowest + 1, fastest), high = fastest, pace = low
  var runner = trials.runner()
  while low < high {
    invariant slowest <= low <= pace <= high <= fastest and (pace < high or low == high)
    decreases high - low

    if mean_of(trials.sample(edit runner, pace), 1, pace, rides).is_manageable(limit) {
      low = pace + 1
    } else {
      high = pace
    }

    pace = (low + high) / 2
  }

  low
}

fn plain_forecasts_up_to(
  fastest: Size,
  limit: Size,
  progress: Progress,
  rides: Rides,
  options: Options,
) -> List<Forecast> {
  claim 1 <= result.size <= fastest + 1
  claim every pace, forecast in result { forecast.pace == pace }

  simulation = Simulation(progress, options.days)
  var forecasts = List<Forecast>()
  for pace in 0..fastest + 1 {
    forecasts.push(forecast_at(simulation, rides, pace, options))
    if not forecasts[pace].is_manageable(limit) { break }
  }

  forecasts
}

fn longest_day(rides: Rides) -> Size {
  rides.timetable.map(day => day.sum()).max() else panic("a timetable has a day")
}

// New cards stop whenever she's behind, so someone who rides every day has a small backlog at any
// pace. A pace is therefore also too fast if she'd fall short of it more often than she'd reach it.
fn Forecast.is_manageable(self, backlog_limit_seconds: Size) -> Bool {
  @peak_backlog_seconds <= backlog_limit_seconds
    and (@pace == 0 or (@new_cards > 0 and @short_days <= @full_days))
}

fn forecast_at(simulation: Simulation, rides: Rides, pace: Size, options: Options) -> Forecast {
  var total = Future.zero(options.days)
  for trial in 0..options.trials { total.add(simulation.run(rides, pace, trial)) }
  mean_of(total, options.trials, pace, rides)
}

fn mean_of(total: Future, trials: Positive, pace: Size, rides: Rides) -> Forecast {
  backlog_seconds = total.backlog_seconds.map(seconds => seconds.ceil_div(trials))
  Forecast {
    pace,
    new_cards: total.new_cards.ceil_div(trials),
    full_days: total.full_days.ceil_div(trials),
    short_days: total.short_days.ceil_div(trials),
    peak_backlog_seconds: peak_on_riding_days(backlog_seconds, rides),
    backlog_seconds,
  }
}

fn peak_on_riding_days(backlog_seconds: [Int], rides: Rides) -> Int {
  var peak = 0
  for day, seconds in backlog_seconds {
    if rides.on(day + 1).any(ride => ride > 0) { peak = max(peak, seconds) }
  }

  peak
}

// The chosen pace and each slower one has a forecast, and unless the pace is 0, none of their peaks
// is over the limit.
pub spec fn Outlook.keeps_to(self, options: Options) -> Bool {
  @pace <= options.max_pace
    and @pace < @forecasts.size
    and (options.backlog_limit_seconds is none
      or options.backlog_limit_seconds == @backlog_limit_seconds)
    and every at in 0..@pace + 1 {
      @forecasts[at].pace == at
        and (@pace == 0 or @forecasts[at].peak_backlog_seconds <= @backlog_limit_seconds)
    }
}
