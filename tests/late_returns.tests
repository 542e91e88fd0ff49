// The breaks that she isn't back from when the forecast ends.

import forecaster { Break, Day, Options, Plan, Positive, Rides, Seconds, plan, plan_with }

import ./helpers { NearToday, away, breaks_of, brief, commute, daily, deck_of, model_a }

// A beginner's plan for day 0.
fn before_breaks(breaks: [Break], days: Positive = 120, rides: Rides = commute(0)) -> Plan {
  plan(deck_of(4_000), [], 0, rides, Options { days }, breaks: breaks)
}

// Whether a break from day 35 on is listed, and the peak with it.
fn holiday_until(last_day: Day, days: Positive) -> (Bool, Int) {
  made = before_breaks([away(35, last_day)], days)
  (
    made.breaks_beyond_forecast == [away(35, last_day)],
    made.forecast_with_breaks.peak_backlog_seconds,
  )
}

fn beyond_with_saturday(saturday: [Seconds]) -> List<Break> {
  before_breaks([away(35, 116)], 118, commute(0, saturday: saturday)).breaks_beyond_forecast
}

type DayKind = off | short | usual

test "she's told of a holiday that the forecast doesn't see her back from" {
  set_time_limit(120s)
  expect holiday_until(116, 120) == (false, 3_428)
  expect holiday_until(119, 120) == (false, 3_428)
  expect holiday_until(120, 120) == (true, 155)
  expect holiday_until(123, 120) == (true, 155)
  expect holiday_until(123, 150) == (false, 3_349)
}

test "she's only back on a day that counts" {
  set_time_limit(120s)
  expect beyond_with_saturday([]) == [away(35, 116)]
  expect beyond_with_saturday([60]) == [away(35, 116)]
  expect beyond_with_saturday([600]) == []
}

test "a break is beyond the forecast if another takes up the rest of it, but not if it's over" {
  set_time_limit(120s)
  breaks = [away(200, 210), away(-9, 0), away(10, 12), away(61, 130), away(35, 60)]
  expect before_breaks(breaks).breaks_beyond_forecast
    == [away(200, 210), away(61, 130), away(35, 60)]
  expect before_breaks([]).breaks_beyond_forecast == []

  no_rides = Rides { ..commute(0), timetable: [[]] }
  expect before_breaks([away(-9, 0), away(0, 1)], rides: no_rides).breaks_beyond_forecast
    == [away(0, 1)]
}

test "a forecast that runs past the calendar's end sees her back from any break" {
  (today, breaks) = (Day.max_value() - 5, [away(Day.min_value(), Day.max_value())])
  expect plan([], [], today, daily([60]), brief, [], breaks).breaks_beyond_forecast == []
  expect plan([], [], today - 5, daily([60]), brief, [], breaks).breaks_beyond_forecast == breaks
}

test "the breaks beyond the forecast are those that going through its days finds no return from" (
  trips: List<(NearToday, NearToday)>,
  kinds: List<DayKind>,
  today: NearToday,
) {
  // Usual days are the most, so they count and short ones don't.
  var timetable = kinds.first_items(4).map(kind => match kind {
    :off => List<Seconds>()
    :short => [60]
    :usual => [600]
  })

  timetable.grow_by(timetable.count(day => day == [60]), [600])
  if timetable.is_empty() { timetable.push([]) }
  breaks = breaks_of(trips.first_items(4), today)
  given = breaks + breaks.first_items(1)
  days = each(1, 5, 12)
  made = plan_with(
    model_a,
    [],
    [],
    Day(today),
    Rides { today: [], timetable },
    Options { days },
    breaks: given,
  )

  var back = List<Int>()
  for ahead in 1..=days {
    is_break = given.any(trip => trip.first_day <= today + ahead <= trip.last_day)
    if timetable[(ahead - 1) % timetable.size] == [600] and not is_break {
      back.push(today + ahead)
    }
  }

  expect made.breaks_beyond_forecast
    == given.filter(trip => trip.last_day > today and back.all(day => day <= trip.last_day))
}
