// The pace that a plan gives her. schedule/pace.tests has the search itself.

import forecaster { Card, CardId, Forecast, Model, Options, Rides, Seconds, plan, plan_with }

import ../memory/learners { right }
import ./helpers { commute, daily, deck_of, ids, listed, model_a }

// The forecast at the pace that a beginner gets, with 40 minutes each weekday.
fn beginners_forecast(sunday: [Seconds]) -> Forecast {
  ahead = plan(deck_of(6_000), [], 0, commute(0, [1_200, 1_200], sunday: sunday)).outlook
  ahead.forecasts[ahead.pace]
}

// A beginner's pace and new cards, with one ride each weekday.
fn start_long_cards(ride: Seconds) -> (Int, List<CardId>) {
  deck = deck_of(1_000, first_id: 1)
    .map(card => Card { ..card, review_seconds: 120, learning_seconds: 240 })
  first = plan_with(model_a, deck, [], 0, commute(0, [ride]))
  (first.outlook.pace, ids(first.sessions[0].new_cards))
}

type UpToAMinute = Int where 1 <= it <= 60

test "one more minute of riding doesn't halve her pace" {
  set_time_limit(120s)
  expect beginners_forecast([]).pace == 49
  expect beginners_forecast([60])
    is Forecast { pace: 48, new_cards: 2_733, peak_backlog_seconds: 722, .. }
}

test "a day counts once it's half of her usual day" {
  set_time_limit(120s)
  expect beginners_forecast([1_199]) is Forecast { pace: 42, peak_backlog_seconds: 270, .. }
  expect beginners_forecast([1_200]) is Forecast { pace: 42, peak_backlog_seconds: 1_040, .. }
}

test "the pace is 0 if no day in the forecast counts" {
  rides = Rides { today: [2_400], timetable: [[60], [2_400], [2_400]] }
  expect plan(deck_of(100), [], 0, rides, Options { days: 1 }).outlook.pace == 0
  expect plan(deck_of(100), [], 0, rides, Options { days: 2 }).outlook.pace == 50
}

test "with no ride ahead, today's isn't filled with new cards that she can't review" {
  week_off = Rides { today: [1_800], timetable: List.filled(7, List<Seconds>()) }
  last = plan(deck_of(500), [], 0, week_off)
  expect last.outlook.pace == 0 and last.sessions[0].new_cards == []
}

test "one busy day, weeks ahead, makes the pace 0 unless the app raises the limit" {
  set_time_limit(120s)
  (model, deck) = (Model { ..model_a, known_stability: 20.0 }, deck_of(1_000, first_id: 1))
  log = deck[..200].map(card => right(card.id, 0))
  held = plan_with(model, deck, log, 1, commute(1), Options { max_pace: 5 }, picks: [500])
  expect held.outlook.pace == 0 and held.outlook.backlog_limit_seconds == 600
  expect held.outlook.forecasts[0].peak_backlog_seconds == 800
  expect listed(held) == "[] [] [] 0; [] [] [] 0" and ids(held.left_out_picks) == [500]

  raised = Options { max_pace: 5, backlog_limit_seconds: 2_000 }
  freed = plan_with(model, deck, log, 1, commute(1), raised, picks: [500])
  expect freed.outlook.pace == 5 and ids(freed.sessions[0].new_cards) == [500, 201, 202, 203, 204]
}

test "near the deck's end, the pace can be more than her rides hold" {
  first = plan_with(model_a, deck_of(19, first_id: 1), [], 0, daily([300]))
  expect first.outlook.pace == 19 and first.sessions[0].new_cards == deck_of(10, first_id: 1)
}

test "a beginner with two minutes a day gets a card, unless the app's own limit rules it out" {
  deck = List.filled_by(500, id => Card { id, review_seconds: 30, learning_seconds: 60 })
  first = plan(deck, [], 0, commute(0, [120]))
  expect first.outlook.pace == 1 and ids(first.sessions[0].new_cards) == [0]
  expect first.outlook.backlog_limit_seconds == 300

  tight = plan(deck, [], 0, commute(0, [120]), Options { backlog_limit_seconds: 60 })
  expect tight.outlook.pace == 0 and tight.sessions[0].new_cards == []
  expect tight.outlook.backlog_limit_seconds == 60
}

test "a beginner on any weekday ride that holds a new card gets one" (
  learning_seconds: UpToAMinute,
  to_spare: u8,
) {
  review_seconds = learning_seconds / 2
  deck = List.filled_by(200, id => Card { id, review_seconds, learning_seconds })
  first = plan(deck, [], 0, commute(0, [learning_seconds + to_spare]), Options { max_pace: 1 })
  expect ids(first.sessions[0].new_cards) == [0]
}

test "a beginner with very long cards can get none, where a shorter ride would give her one" {
  expect start_long_cards(420) is (1, [1])
  expect start_long_cards(600) is (0, [])
  expect start_long_cards(900) is (1, [1])
}
