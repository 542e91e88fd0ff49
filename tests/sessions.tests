// Today's list: the cards in each session, and those that wait.

import forecaster { Card, DatedModel, Model, Options, Rides, Seconds, plan, plan_with }

import ../memory/learners { right, wrong }
import ./helpers {
  FewIds, PastMonth, a_from, away, b_from, brief, commute, daily, deck_of, ids, listed, mixed_deck,
  model_b, models_of, review_of,
}
import ./slow_list { slow_due_day }

test "a beginner's first day has only new cards, up to the pace" {
  first = plan(deck_of(50), [], 0, daily([70, 600]), brief)
  expect first.outlook.pace == 3 and first.model == Model {} and first.waiting == []
  expect first.sessions.map(ride => ids(ride.new_cards)) == [[0, 1], [2]]
}

test "a new card doesn't go in an earlier ride than the one before it" {
  deck = [Card { id: 0, learning_seconds: 50 }, Card { id: 1, learning_seconds: 30 }]
  first = plan(deck, [], 0, daily([40, 600]), brief)
  expect first.sessions.map(ride => ids(ride.new_cards)) == [[], [0, 1]]
}

test "planning again after the morning ride repeats nothing, and keeps to the pace" {
  log = [wrong(0, 0), wrong(1, 0), wrong(0, 1), wrong(2, 1)]
  evening = plan(deck_of(50), log, 1, Rides { today: [600], timetable: [[600, 600]] }, brief)
  expect ids(evening.sessions[0].reviews) == [1] and ids(evening.sessions[0].new_cards) == [3, 4]
}

test "with no rides at all, the due cards wait" {
  made = plan(deck_of(5), [right(3, 0)], 9, daily([]), brief)
  expect made.sessions == [] and ids(made.waiting) == [3] and made.outlook.pace == 0
}

expect plan([], [], 0, daily([60]), brief).sessions.map(ride => ride.seconds) == [0]

test "the first and last days of the calendar work" {
  log = [right(0, i32.min_value()), right(1, i32.max_value())]
  expect ids(plan(deck_of(2), log, i32.max_value(), daily([60]), brief).sessions[0].reviews) == [0]
}

test "one plan takes a list of models, breaks and picks together" {
  log = [right(1, 6), right(2, 8), right(3, 9), right(4, 9), wrong(4, 9)]
  (models, breaks) = ([a_from(0), b_from(9)], [away(11, 11), away(125, 140)])
  (rides, options) = (Rides { ..commute(10), today: [40, 60] }, Options { max_pace: 3 })
  made =
    plan_with(model_b, deck_of(9, first_id: 1), log, 10, rides, options, models, breaks, [9, 2, 9])
  expect listed(made) == "[1] [] [9] 40; [4] [3, 2] [5] 60"
  expect made.waiting == [] and made.left_out_picks == []
  expect made.outlook.pace == 3 and made.models == models
  expect made.breaks_beyond_forecast == [away(125, 140)]
}

test "any valid input gets a plan" (
  model: Model,
  times: List<(u8, u8)>,
  past: List<(FewIds, PastMonth, Bool)>,
  today: List<Seconds>,
  other_days: List<List<Seconds>>,
) {
  deck = List.filled_by(times.size, id => Card {
    id,
    review_seconds: times[id].0,
    learning_seconds: times[id].1,
  })

  log = past.map(drawn => review_of(drawn))
  var timetable = copy other_days
  timetable.push([255])
  made = plan_with(model, deck, log, 0, Rides { today, timetable }, brief)

  // A card is new exactly if the log doesn't have it, and none comes back on the day it was seen.
  for ride in made.sessions {
    expect ride.new_cards.all(card => not log.any(review => review.card == card.id))
    expect ride.reviews.all(card => log.any(review => review.card == card.id))
    expect ride.reviews.all(
      card => not log.any(review => review.card == card.id and review.day == 0)
    )
  }
}

test "the longest overdue cards get the first places, whatever the order of the ids and the log" (
  past: List<(FewIds, PastMonth, Bool)>,
  rooms: List<u8>,
  changes: List<(PastMonth, Model)>,
) {
  deck = mixed_deck()
  log = past.map(drawn => review_of(drawn))
  today = rooms.first_items(3).map(seconds => Seconds(seconds / 2))
  earlier = models_of(changes)
  made = plan_with(Model {}, deck, log, 0, Rides { today, timetable: [[255]] }, brief, earlier)

  models = earlier + [DatedModel { model: Model {}, from_day: 0 }]
  due = deck.filter(card => (slow_due_day(card.id, log, models) else 1) <= 0)
  var left = copy today, reviews = today.map(_ => List<Card>()), waiting = List<Card>()
  for card in due.sorted_by(card => slow_due_day(card.id, log, models) else 1) {
    if left.find_where(seconds => seconds >= card.review_seconds) is some(ride) {
      left[ride] -= card.review_seconds
      reviews[ride].push(card)
    } else {
      waiting.push(card)
    }
  }

  expect made.sessions.map(ride => ride.reviews) == reviews and made.waiting == waiting
}
