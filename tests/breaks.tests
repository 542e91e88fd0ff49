// Early reviews ahead of her breaks, and the forecast that allows for them.

import forecaster {
  Card, Day, Forecast, Model, Options, Rides, Seconds, Stability, Timetable, plan, plan_with,
}

import ../memory/learners { right }
import ./helpers {
  FewIds, NearToday, away, breaks_of, brief, commute, daily, day_ten, deck_of, ids, listed,
  mixed_deck, review_of,
}

fn is_early(known_stability: Stability, days_since: Day) -> Bool {
  log = [right(0, -days_since)]
  made =
    plan_with(Model { known_stability }, deck_of(1), log, 0, daily([60]), brief, [], [away(1, 9)])
  not made.sessions[0].early_reviews.is_empty()
}

type PastHalfMonth = Int where -15 <= it <= 0

test "a card that falls due in a break is early once half of its interval has passed" {
  expect listed(day_ten(6, breaks: [away(11, 13)])) == "[1] [3, 2] [5, 6] 90"
  expect listed(day_ten(6)) == "[1] [] [5, 6] 70"
  expect day_ten(6, breaks: [away(11, 13)]).outlook.pace == 2
}

// The interval is a whole number of days, and its half isn't rounded.
test is_early {
  1.0, 0 => false
  2.0, 1 => true
  3.0, 1 => false
  4.4, 2 => true
  4.6, 2 => false
  4.6, 3 => true
}

test "early reviews come after the due cards, and before the new ones" {
  breaks = [away(11, 13)]
  expect listed(day_ten(6, [20, 40], breaks: breaks)) == "[1] [3] [] 20; [] [2] [5] 40"

  left_out = day_ten(6, [55], slow: Card { id: 2, review_seconds: 50 }, breaks: breaks)
  expect listed(left_out) == "[1] [3] [] 20" and left_out.waiting == []

  behind = day_ten(6, [55], slow: Card { id: 1, review_seconds: 60 }, breaks: breaks)
  expect listed(behind) == "[] [] [] 0" and ids(behind.waiting) == [1]
}

test "a run-up is as long as its time away" {
  expect listed(day_ten(6, breaks: [away(12, 12)])) == "[1] [] [5, 6] 70"
  expect listed(day_ten(6, breaks: [away(12, 13)])) == "[1] [2] [5, 6] 80"
  expect day_ten(6, breaks: [away(13, 13), away(12, 12)]) == day_ten(6, breaks: [away(12, 13)])
}

test "a time away takes in the days off around a break" {
  from_thursday: Timetable = [[600], [], [], [600], [600], [600], [600]]
  expect ids(day_ten(6, timetable: from_thursday, breaks: [away(14, 14)]).sessions[0].early_reviews)
    == [2]
  expect day_ten(6, timetable: from_thursday).sessions[0].early_reviews == []

  for_good = day_ten(6, timetable: [[]], breaks: [away(20, 20)])
  expect for_good.outlook.pace == 0 and listed(for_good) == "[1] [3, 2] [] 30"
}

test "a card that she has reviewed today doesn't come back early" {
  later = [1, 3].map(card => right(card, 10))
  expect listed(day_ten(6, later: later, breaks: [away(11, 30)])) == "[] [2] [5, 6] 70"
}

test "a break may be in the past or last for ages" {
  expect day_ten(6, breaks: [away(1, 10)]) == day_ten(6)
  expect day_ten(6, breaks: [away(5, 2_000_000_000)]).sessions
    == day_ten(6, breaks: [away(11, 13)]).sessions
}

test "breaks change neither the due cards nor the pace" (
  past: List<(FewIds, PastHalfMonth, Bool)>,
  rooms: List<u8>,
  trips: List<(NearToday, NearToday)>,
) {
  deck = mixed_deck()
  log = past.map(drawn => review_of(drawn))
  rides = Rides {
    today: rooms.first_items(3).map(seconds => Seconds(seconds)),
    timetable: [[90], []],
  }

  breaks = breaks_of(trips)
  usual = plan_with(Model {}, deck, log, 0, rides, brief)
  made = plan_with(Model {}, deck, log, 0, rides, brief, breaks: breaks)
  expect made.sessions.map(ride => ride.reviews) == usual.sessions.map(ride => ride.reviews)
  expect made.waiting == usual.waiting and made.outlook == usual.outlook
}

test "the forecast with her breaks has no rides in them, and no peak there" {
  made = day_ten(6, [], options: Options { days: 4 }, breaks: [away(11, 13)])
  expect ids(made.waiting) == [1]
  expect made.forecast_with_breaks.backlog_seconds == [20, 30, 40, 0]
  expect made.forecast_with_breaks
    is Forecast { pace: 2, new_cards: 2, peak_backlog_seconds: 0, .. }
  expect made.outlook.forecasts[2].backlog_seconds == [0, 0, 0, 0]
}

test "with no break ahead, or only one that's far off, it's the chosen pace's forecast" {
  breaks = List.filled_by(100, at => away(Day(-at), 10)) + List.filled(each(0, 1), away(900, 901))
  made = plan(deck_of(200), [], 10, commute(0, [300]), Options { days: 20, trials: 11 }, [], breaks)
  expect made.forecast_with_breaks == made.outlook.forecasts[made.outlook.pace]
}

test "a commuter who reviews ahead of two weeks off has caught up on her third day back" {
  set_time_limit(120s)
  made = plan(deck_of(6_000), [], 0, commute(0, [1_200, 1_200]), breaks: [away(63, 74)])
  expect made.outlook.pace == 49
  expect made.outlook.forecasts[49] is Forecast { new_cards: 2_734, peak_backlog_seconds: 833, .. }

  forecast = made.forecast_with_breaks
  expect forecast is Forecast { pace: 49, new_cards: 2_426, full_days: 31, short_days: 27, .. }
  expect forecast.backlog_seconds[75..79] == [3_874, 1_803, 218, 0]
  expect forecast.peak_backlog_seconds == 1_803
}
