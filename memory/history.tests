fn right(card: CardId, day: Day) -> Review { Review { card, day, recalled: true } }
fn wrong(card: CardId, day: Day) -> Review { Review { card, day, recalled: false } }

expect trails_of([]) == []

test "an unsorted log becomes a trail for each card" {
  steps: List<Step> = [Step { gap: 1.0, recalled: true }, Step { gap: 7.0, recalled: false }]
  expect trails_of([wrong(9, 18), right(-2, 3), wrong(9, 10), right(9, 11)]) == [
    Trail { card: -2, first_recalled: true, steps: [], last_day: 3 },
    Trail { card: 9, first_recalled: false, steps, last_day: 18 },
  ]
}

test "only a card's first review on each day counts" {
  expect trails_of([wrong(1, 5), right(1, 5), right(1, 6), wrong(1, 6)])
    == trails_of([wrong(1, 5), right(1, 6)])
}

test "the widest gap doesn't overflow" {
  trails = trails_of([right(1, i32.max_value()), right(1, i32.min_value())])
  expect trails[0].steps == [Step { gap: F32(1 << 32), recalled: true }]
}

test "a trail's stability follows its reviews" {
  trails = trails_of([right(1, 0), right(1, 4), right(1, 14), wrong(1, 40)])
  expect trails[0].stability(Model {}).is_near(3.5, 1e-4)  // It goes from 4 to 10, 25 and 3.5.
}
