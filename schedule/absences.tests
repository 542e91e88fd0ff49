import ./session { Seconds }

// Today is Thursday.
const weekdays = Rides { today: [], timetable: [[600], [], [], [600], [600], [600], [600]] }

fn days(first_day: Day, last_day: Day) -> Break { Break { first_day, last_day } }
fn ends(spans: [Span]) -> List<(Int, Int)> { spans.map(span => (Int(span.first), Int(span.last))) }

fn times_away(breaks: [Break]) -> List<(Int, Int)> {
  ends(Absences(breaks, 0, weekdays).times_away)
}

test times_away {
  []                                      => []
  [days(-9, 0)]                           => []
  [days(-9, 1)]                           => [(1, 3)]
  [days(2, 2)]                            => [(2, 3)]
  [days(4, 8)]                            => [(2, 10)]
  [days(4, 4), days(1, 1)]                => [(1, 4)]
  [days(6, 6), days(4, 4)]                => [(2, 4), (6, 6)]
  [days(5, 20), days(6, 7), days(12, 13)] => [(5, 20)]
}

test "with no riding, a time away starts tomorrow and never ends" {
  rides = Rides { today: [600], timetable: [[], [0]] }
  expect ends(Absences([days(900, 900)], 0, rides).times_away) == [(1, endless)]
  expect Absences([days(0, 0)], 0, rides) == Absences {}
}

test "a break can be as long as the calendar" {
  (first, last) = (Day.min_value(), Day.max_value())
  expect ends(Absences([days(first, last)], first, weekdays).times_away) == [(1, (1 << 32) - 1)]
  expect Absences([days(first, last)], last, weekdays) == Absences {}
}

fn coming_up(day: Size) -> List<(Int, Int)> {
  ends(Absences([days(6, 6), days(12, 18)], 0, weekdays).coming_up(day))
}

test coming_up {
  4  => []
  5  => [(6, 6), (12, 18)]
  6  => [(12, 18)]
  11 => [(12, 18)]
  12 => []
}

type NearToday = Int where -5 <= it <= 40
type Few = Int where 0 <= it <= 6

test "the times away are those that going through the days finds" (
  given: List<(NearToday, Few)>,
  week: List<Bool>,
  riding_day: u8,
) {
  var timetable = week.first_items(8).map(is_riding => List.filled(1, Seconds(Int(is_riding))))
  timetable.insert(riding_day % (timetable.size + 1), [0, 1])
  breaks = given.first_items(6).map(((first, more)) => days(Day(first), Day(first + more)))
  away = Absences(breaks, 0, Rides { today: [], timetable })

  var expected = List<(Int, Int)>(), last_ride = 0, has_break = false
  for day in 1..60 {
    is_break = breaks.any(each => each.first_day <= day <= each.last_day)
    expect away.is_break(day) == is_break
    if is_break {
      has_break = true
    } else if timetable[(day - 1) % timetable.size].sum() > 0 {
      if has_break { expected.push((last_ride + 1, day - 1)) }
      (last_ride, has_break) = (day, false)
    }
  }

  expect ends(away.times_away) == expected and not away.is_break(0)
}
