// How the log is read: in any order, with a card's reviews on one day as one.

import forecaster { Candidate, Day, Model, Review, fit_among, plan, plan_with }
import random

import ../memory/learners { right, wrong }
import ./helpers { FewIds, brief, commute, daily, deck_of, ids, model_a, model_b, next_due_day }

type PastWeek = Int where -6 <= it <= 0

test "a day with a lapse is a lapse, wherever its successes are" {
  expect next_due_day([right(1, 0), right(1, 4), wrong(1, 4)]) == 5
  expect next_due_day([right(1, 0), wrong(1, 4), right(1, 4)]) == 5
  expect next_due_day([right(1, 0), right(1, 4), wrong(1, 4), right(1, 4)]) == 5
  expect next_due_day([right(1, 0), right(1, 4), right(1, 4)]) == 14
}

test "a card's first day is a lapse if it has one, and the card is only started once" {
  log = [right(1, 0), wrong(1, 0)]
  expect next_due_day(log) == 1

  made = plan_with(model_a, deck_of(50), log, 0, commute(0), brief)
  expect made.outlook.pace == 3 and ids(made.sessions[0].new_cards) == [0, 2]
}

test "a log that's newest first doesn't hide the lapses that she had a second look at" {
  set_time_limit(120s)
  deck = deck_of(100, first_id: 1)
  var log = deck.map(card => right(card.id, 0))
  for card in deck {
    if card.id <= 30 { log.push(wrong(card.id, 4)) }
    log.push(right(card.id, 4))
  }

  made = plan(deck, log, 7, commute(7))
  expect made.model == Model { ..model_a, known_stability: 1.0 }
  expect made.sessions[0].reviews == deck[..30]
  expect plan(deck, log.reversed(), 7, commute(7)) == made

  var rng = random.new(1)
  rng.shuffle(edit log)
  expect plan(deck, log, 7, commute(7)) == made
}

test "in any order, a log gives the fit and plan of one that has each card's day once" (
  days: List<(FewIds, PastWeek, Bool, List<Bool>)>,
  seed: u8,
) {
  log = days.flat_map(
    ((card, day, first, later)) => (later.first_items(3) + [first]).map(recalled => Review {
      card,
      day: Day(day),
      recalled,
    })
  )

  var merged = List<Review>()
  for card in 0..12 {
    for day in Day(-6)..1 {
      if log.has(wrong(card, day)) {
        merged.push(wrong(card, day))
      } else if log.has(right(card, day)) {
        merged.push(right(card, day))
      }
    }
  }

  var given = copy log, rng = random.new(seed)
  rng.shuffle(edit given)
  if each(true, false) { given.sort_by(review => review.day) }

  choices = [model_a, model_b, Model { known_stability: 40.0 }].map(model => Candidate { model })
  expect fit_among(given, choices) == fit_among(merged, choices)
  expect plan_with(model_a, deck_of(20), given, 0, daily([40]), brief)
    == plan_with(model_a, deck_of(20), merged, 0, daily([40]), brief)
}
