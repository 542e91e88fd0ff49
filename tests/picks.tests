// The cards that she picks to learn today.

import forecaster { Card, CardId, Day, Options, Plan, Review, Rides, Seconds, plan, plan_with }
import random

import ../memory/learners { right }
import ./helpers { away, brief, commute, daily, day_ten, deck_of, ids, listed, model_a }
import ./slow_list { SlowRide, slow_picks }

fn with_left_out(made: Plan) -> Text { "{listed(made)}, without {ids(made.left_out_picks)}" }

test "picks come before the deck's next new cards, and change no forecast" {
  usual = day_ten(9)
  expect with_left_out(usual) == "[1] [] [5, 6, 7] 100, without []" and usual.outlook.pace == 3
  expect with_left_out(day_ten(9, picks: [9, 7])) == "[1] [] [9, 7, 5] 100, without []"
  expect with_left_out(day_ten(9, picks: [9, 5])) == "[1] [] [9, 5, 6] 100, without []"
  for made in [day_ten(9, picks: [9, 7]), day_ten(9, picks: [9, 5])] {
    expect made.outlook == usual.outlook and made.forecast_with_breaks == usual.forecast_with_breaks
  }
}

test "a pick gets the first ride, ahead of a due card" {
  expect with_left_out(day_ten(9, [30, 100], picks: [9]))
    == "[] [] [9] 30; [1] [] [5, 6] 70, without []"
}

test "picks beyond the pace are left out" {
  expect with_left_out(day_ten(9, picks: [9, 8, 7, 6])) == "[1] [] [9, 8, 7] 100, without [6]"

  no_rides = day_ten(9, timetable: [[]], picks: [9])
  expect with_left_out(no_rides) == "[1] [] [] 10, without [9]" and no_rides.outlook.pace == 0
}

test "a pick that she has seen, that isn't in the deck or that's repeated is ignored" {
  expect with_left_out(day_ten(9, picks: [2, 99, 1, 8, 8])) == "[1] [] [8, 5, 6] 100, without []"
}

test "a pick that fits nowhere holds back no other card" {
  made = day_ten(9, [40, 60], slow: Card { id: 5, learning_seconds: 70 }, picks: [5, 9, 8])
  expect with_left_out(made) == "[1] [] [9] 40; [] [] [8, 6] 60, without [5]"
}

test "an early review that's left out holds back no pick" {
  breaks = [away(11, 13)]
  expect with_left_out(day_ten(9, [50], breaks: breaks, picks: [9])) == "[1] [3] [9] 50, without []"
  expect with_left_out(day_ten(9, [50], breaks: breaks)) == "[1] [3, 2] [] 30, without []"

  // It still holds back the deck's cards.
  made = day_ten(9, [90], slow: Card { id: 2, review_seconds: 41 }, breaks: breaks, picks: [9])
  expect with_left_out(made) == "[1] [3] [9] 50, without []"
}

test "the same picks can be passed all day, and those that she has started count against the pace" {
  later = [1, 9, 8].map(card => Review { card, day: 10, recalled: card == 1 })
  expect with_left_out(day_ten(9, later: later, picks: [9, 8, 7, 6])) == "[] [] [7] 30, without [6]"
}

test "a pick is left out if a due card would have to wait" {
  tight = day_ten(9, [60], picks: [9, 8])
  expect with_left_out(tight) == "[1] [] [9] 40, without [8]" and tight.waiting == []

  behind = day_ten(9, [50], slow: Card { id: 1, review_seconds: 60 }, picks: [9])
  expect with_left_out(behind) == "[] [] [] 0, without [9]" and ids(behind.waiting) == [1]
}

test "cards aren't rearranged to make room for a due card or a pick" {
  deck = [Card { id: 1 }, Card { id: 2, review_seconds: 20 }, Card { id: 3 }]
  log = [right(1, 0), right(2, 0)]
  tight = plan_with(model_a, deck, log, 9, Rides { ..commute(9), today: [20, 10] }, picks: [3])
  expect with_left_out(tight) == "[1] [] [] 10; [] [] [] 0, without [3]"
  expect ids(tight.waiting) == [2]

  roomy = plan_with(model_a, deck, log, 9, Rides { ..commute(9), today: [50, 10] }, picks: [3])
  expect with_left_out(roomy) == "[1, 2] [] [] 30; [] [] [] 0, without [3]"
  expect roomy.waiting == []
}

test "a plan that fits its own model takes picks too, and refuses what it would without them" {
  first = plan(deck_of(50), [], 0, daily([30, 600]), brief, picks: [40])
  expect with_left_out(first) == "[] [] [40] 30; [] [] [0, 1] 60, without []"

  slow = [Card { id: 4, learning_seconds: 61 }]
  expect plan(slow, [], 0, daily([60]), picks: [4]) fails :card_too_long(4)
}

// The test draws its own days, since generated lists seldom make the rides just tight enough.
test "today's list with picks is a slow version's, and keeps the rules" {
  set_time_limit(120s)
  var rng = random.new(1), clashes = 0
  for _ in 0..600 {
    var deck = List.filled_by(14, id => Card {
      id,
      review_seconds: 5 * rng.between(0, 6),
      learning_seconds: 5 * rng.between(0, 10),
    })

    rng.shuffle(edit deck)
    log = List.filled_by(rng.below(10), _ => Review {
      card: rng.below(16),
      day: Day(rng.between(4, 10)),
      recalled: rng.chance(0.8),
    })

    today = List.filled_by(rng.below(4), _ => Seconds(5 * rng.below(18)))
    picks = List.filled_by(rng.below(8), _ => CardId(rng.below(16)))
    breaks = List.filled(rng.below(2), away(11, 13))
    options = Options { days: 2, trials: 1, max_pace: rng.between(1, 6) }
    (rides, roomy) = (Rides { today, timetable: [[600]] }, daily([9_000]))
    made = plan_with(model_a, deck, log, 10, rides, options, [], breaks, picks)
    usual = plan_with(model_a, deck, log, 10, rides, options, [], breaks)
    expect made.outlook == usual.outlook and made.forecast_with_breaks == usual.forecast_with_breaks

    unseen = deck.filter(card => not log.any(review => review.card == card.id))
    picked = Set.of(picks).keys().flat_map(id => unseen.filter(card => card.id == id))
    started = Set.of(log.map(review => review.card))
      .count(id => log.all(review => review.card != id or review.day == 10))
    quota = usual.outlook.pace - started

    // A ride with room for everything shows the due and the wanted cards, in order.
    every_card = plan_with(model_a, deck, log, 10, roomy, options, [], breaks).sessions[0]
    due = every_card.reviews
    var slow = slow_picks(today, picked, quota, []).with_due(due)
    if slow.waiting != [] and slow.new_count() > 0 {
      slow = slow_picks(today, picked, quota, due).with_due(due)
      clashes += 1
    }

    slow.fill_spare_time(
      every_card.early_reviews,
      unseen.filter(card => not picked.has(card)),
      quota,
    )
    expect made.waiting == slow.waiting and made.left_out_picks == slow.left_out
    expect slow.rides == made.sessions.map(ride => SlowRide {
      left: ride.ride_seconds - ride.seconds,
      reviews: ride.reviews,
      early: ride.early_reviews,
      new_cards: ride.new_cards,
    })

    learned = made.sessions.flat_map(ride => ride.new_cards)
    expect picked.all(card => (learned + made.left_out_picks).count(each => each == card) == 1)
    expect learned.size <= max(0, quota)
    expect made.waiting == [] or (learned == [] and made.waiting == usual.waiting)
  }

  expect clashes > 50
}
