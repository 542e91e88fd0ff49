import ./learners { right, wrong }

expect plain_history_of([]) == History {}

test "an unsorted log becomes a trail for each card" {
  expect plain_history_of([wrong(9, 18), right(-2, 3), wrong(9, 10), right(9, 11)]) == History {
    trails: [
      Trail { card: -2, start: 0, end: 0, last_day: 3, first_recalled: true },
      Trail { card: 9, start: 0, end: 2, last_day: 18, first_recalled: false },
    ],
    steps: [Step(1, true), Step(7, false)],
  }
}

expect Step(7, false).gap() == 7.0 and not Step(7, false).recalled() and Step(1, true).recalled()

test "a card's reviews on one day count as one, which is a lapse if any of them is" {
  expect plain_history_of([wrong(1, 5), right(1, 5), right(1, 6), wrong(1, 6)])
    == plain_history_of([wrong(1, 5), wrong(1, 6)])
  expect plain_history_of([right(1, 5), wrong(1, 5), right(1, 6), right(1, 6)])
    == plain_history_of([wrong(1, 5), right(1, 6)])
}

test "the widest gap doesn't overflow" {
  past = plain_history_of([right(1, i32.max_value()), right(1, i32.min_value())])
  expect past.steps.map(step => (step.gap(), step.recalled())) == [(F32(1 << 32), true)]
}

test "a trail's stability follows its reviews" {
  past = plain_history_of([right(1, 0), right(1, 4), right(1, 14), wrong(1, 40)])

  // It goes from 4 to 10, 25 and 3.5.
  expect past.stability(past.trails[0], Model {}).is_near(3.5, 1e-4)
}

test "a card's trail is found, whatever the other ids are" (cards: List<i8>, far: Int, wanted: i8) {
  ids = cards.map(card => Int(card)) + [far]
  past = plain_history_of(ids.map(card => right(card, 0)))
  card = each(Int(wanted), far, Int.min_value(), Int.max_value())
  expect past.trail_of(card) == past.trails.first_where(trail => trail.card == card)
}

expect History {}.trail_of(0) is none
