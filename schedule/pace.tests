import ../memory/grouping { history_of }
import ../memory/history { Review }
import ../memory/model { Model }
import ./rides { Timetable }
import ./session { Card, Seconds }
import ./situations { any_progress, any_rides }

const brief = Options { days: 40, trials: 2 }
const weekdays: Timetable = [[300], [300], [300], [300], [], [], [300]]

fn outlook_for(
  deck_size: Size,
  timetable: Timetable,
  options: Options,
  log: [Review] = [],
) -> Outlook {
  deck = List.filled_by(deck_size, id => Card { id })
  outlook(
    Progress(deck, history_of(log), Model {}, 100),
    Rides { today: [300], timetable },
    options,
  )
}

test "a tighter backlog limit gives a slower pace, and the next pace up would break it" {
  usual = outlook_for(500, weekdays, brief)
  tight = outlook_for(500, weekdays, Options { ..brief, backlog_limit_seconds: 0 })
  expect usual.backlog_limit_seconds == 300
  expect 0 < tight.pace < usual.pace
  expect tight.forecasts[tight.pace].peak_backlog_seconds == 0
  expect tight.forecasts[tight.pace + 1].peak_backlog_seconds > 0

  // The weekend's pile is in the forecast, though it isn't held against the pace.
  expect tight.forecasts[tight.pace].backlog_seconds.any(seconds => seconds > 0)
}

fn default_limit(rides: [Seconds]) -> Size {
  outlook_for(0, [[60], rides], brief).backlog_limit_seconds
}

test default_limit {
  []             => 300
  [601]          => 300
  [301, 301]     => 301
  [1_200, 1_200] => 1_200
}

test "a daily rider isn't given a pace that she has no time for" {
  result = outlook_for(500, [[300]], brief)
  expect 0 < result.pace < 10  // Ten new cards would fill the ride, with no time for reviews.
  too_fast = result.forecasts[result.pace + 1]
  expect too_fast.short_days > too_fast.full_days
}

test "one very short ride in the week doesn't hold back the other days" {
  expect outlook_for(500, [[300], [60], [300], [300], [300]], brief).pace >= 4
}

type ShortRide = Int where 0 <= it < 300

// It can still slow her, by being a day when she falls short of the pace.
test "a short ride on a day off doesn't put her pace over the backlog limit" (
  seconds: ShortRide,
  is_sunday: Bool,
) {
  usual: Timetable = [[600], [600], [600], [600], [], [], [600]]
  var longer = usual
  longer[if is_sunday { 5 } else { 4 }].push(seconds)
  (before, after) = (outlook_for(800, usual, brief), outlook_for(800, longer, brief))
  for forecast in after.forecasts.first_items(before.pace + 1) {
    expect forecast.peak_backlog_seconds <= after.backlog_limit_seconds
  }
}

// Whether a day counts, in the words of README.md. Tomorrow is day 1.
fn slow_counts(day: Int, timetable: Timetable) -> Bool {
  riding = timetable.map(rides => rides.sum()).filter(seconds => seconds > 0).sorted()
  if riding.is_empty() { return false }
  usual = max(riding[(riding.size - 1) / 2], riding[riding.size / 2])
  F64(timetable[(day - 1) % timetable.size].sum()) >= F64(usual) / 2.0
}

// With so few lengths, days often tie, or are within a second of half the usual one.
type TinyRide = Int where 0 <= it <= 5

test "only the days that count give a peak, and without one the pace is 0" (
  week: List<List<TinyRide>>,
  days: u8,
) {
  timetable: Timetable = week.map(rides => rides.first_items(2).map(ride => Seconds(ride))) + [[1]]
  options = Options { days: 1 + days % 12, trials: 1, max_pace: 1, backlog_limit_seconds: 1_000 }

  // No card fits a ride after today, and one more falls due each day.
  log = List.filled_by(12, card => Review { card, day: i32(card + 88), recalled: true })
  deck = List.filled_by(20, id => Card { id, review_seconds: 11 })
  progress = Progress(deck, history_of(log), Model { known_stability: 13.0 }, 100)
  result = outlook(progress, Rides { today: [300], timetable }, options)

  counted = List.filled_by(options.days, at => at + 1).filter(day => slow_counts(day, timetable))
  expect (result.pace > 0) == not counted.is_empty()
  for forecast in result.forecasts {
    peak = counted.map(day => forecast.backlog_seconds[day - 1]).max() else 0
    expect forecast.peak_backlog_seconds == peak
  }
}

expect outlook_for(500, [[60]], brief).pace == 1

test "the pace stops at the deck's end, and at the caller's maximum" {
  expect outlook_for(0, [[3_000]], brief).pace == 0
  expect outlook_for(3, [[3_000]], brief).pace == 3
  expect outlook_for(500, [[3_000]], Options { ..brief, max_pace: 2 }).pace == 2
}

test "when she's far behind the pace is 0, and the forecast shows the backlog draining" {
  log = List.filled_by(100, card => Review { card, day: 0, recalled: true })
  result = outlook_for(500, [[300]], brief, log)
  expect result.pace == 0 and result.forecasts.size == 1
  expect result.forecasts[0].peak_backlog_seconds >= 400
  expect result.forecasts[0].backlog_seconds.last() == 0
}

test "she's only given a pace if its forecast has a day when she can review" (
  long_rides: List<Bool>,
  days: u8,
) {
  timetable = long_rides.map(is_long => List.filled(1, Seconds(if is_long { 600 } else { 0 })))
  options = Options { days: 1 + days % 10, trials: 1, max_pace: 2 }
  result = outlook_for(50, timetable + [[]], options)
  expect (result.pace > 0) == long_rides.first_items(options.days).has(true)
}

test "the fast forecasts are the plain ones" (deck_size: u8, limit: u8, seed: u16) {
  progress = any_progress(Model {}, deck_size / 2, seed)
  options = Options { days: 12, trials: 1 + seed % 3 }
  expect forecasts_up_to(6, limit, progress, any_rides(seed), options)
    == plain_forecasts_up_to(6, limit, progress, any_rides(seed), options)
}

test "a deck that's too large for the fast simulation still gets its forecasts" {
  deck = List.filled_by(1_100, id => Card { id, review_seconds: if id == 0 { 86_400 } else { 10 } })
  progress = Progress(deck, history_of([]), Model {}, 0)
  options = Options { days: 20, trials: 1, max_pace: 2 }
  expect Start.of(progress, options.days) is none
  expect outlook(progress, Rides { today: [], timetable: [[86_400, 600]] }, options).pace == 2
}

test "the fast forecasts are the plain ones with more trials, or more paces, than are run at once" {
  set_time_limit(120s)
  (trials, fastest) = each((19, 3), (1, 70))
  deck = List.filled_by(150, id => Card { id, review_seconds: 1 + id % 3, learning_seconds: 1 })
  progress = Progress(deck, history_of([]), Model {}, 0)
  rides = Rides { today: [200], timetable: [[200], []] }
  options = Options { days: 3, trials }
  forecasts = forecasts_up_to(fastest, 500, progress, rides, options)
  expect forecasts.size == fastest + 1
  expect forecasts == plain_forecasts_up_to(fastest, 500, progress, rides, options)
}
