// The inputs that planning refuses, and what a refusal names.

import forecaster { Card, DatedModel, Options, Problem, Review, plan, plan_with }

import ../memory/learners { right }
import ./helpers { a_from, away, brief, commute, daily, day_ten, deck_of, model_a }

test "input that can't be planned for is refused" {
  rides = daily([60])
  expect plan(deck_of(3) + [Card { id: 1 }], [], 0, rides) fails :duplicate_card(1)
  expect plan([], [right(7, 1)], 0, rides) fails :review_after_today(7)
  expect plan([Card { id: 4, review_seconds: 61 }], [], 0, rides) fails :card_too_long(4)

  // The time to learn a card only matters while it's new.
  slow = [Card { id: 4, review_seconds: 60, learning_seconds: 61 }]
  expect plan(slow, [], 0, rides) fails :card_too_long(4)
  expect plan(slow, [right(4, 0)], 0, rides) succeeds
}

test "a break that ends before it starts is refused, even in the past" {
  expect day_ten(6, breaks: [away(13, 12)]) fails :backward_break(0)
  expect plan([], [], 10, daily([60]), breaks: [away(11, 11), away(3, 2)]) fails :backward_break(1)
  expect "{Problem.backward_break(1)}".starts_with("breaks[1] ")
}

test "the first duplicate and the first late review are the ones that are named" {
  rides = daily([60])
  expect plan([5, 2, 9, 2, 5].map(id => Card { id }), [], 0, rides) fails :duplicate_card(2)
  expect plan([1, 2, 2, 3].map(id => Card { id }), [], 0, rides) fails :duplicate_card(2)
  expect plan([3, 2, 1].map(id => Card { id }), [], 0, rides, brief) succeeds
  late = [8, 3].map(card => right(card, 1))
  expect plan([], late, 0, rides) fails :review_after_today(8)
}

test "of several problems, the refusal is the first in a fixed order" {
  var deck: List<Card> = [Card { id: 1 }, Card { id: 2, review_seconds: 601 }, Card { id: 1 }]
  var log: List<Review> = [right(9, 1)], models: List<DatedModel> = [a_from(1)]
  (rides, options, breaks) = (commute(0), Options {}, [away(5, 4)])
  expect plan_with(model_a, deck, log, 0, rides, options, models, breaks) fails :duplicate_card(1)

  deck.truncate(2)
  expect plan_with(model_a, deck, log, 0, rides, options, models, breaks) fails :review_after_today(
    9
  )

  log[0].day = 0
  expect plan_with(model_a, deck, log, 0, rides, options, models, breaks) fails :misdated_model(0)

  models[0].from_day = 0
  expect plan_with(model_a, deck, log, 0, rides, options, models, breaks) fails :card_too_long(2)

  deck[1].review_seconds = 600
  expect plan_with(model_a, deck, log, 0, rides, options, models, breaks) fails :backward_break(0)
  expect plan_with(model_a, deck, log, 0, rides, options, models, [away(4, 5)]) succeeds
}

test "a problem names its card" {
  problem =
    each(Problem.duplicate_card(42), Problem.review_after_today(42), Problem.card_too_long(42))
  expect "{problem}".starts_with("card 42 ")
}
