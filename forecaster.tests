import random

import ./memory/learners { right, wrong }
import ./tests/helpers {
  FewIds, PastMonth, a_from, b_from, brief, commute, daily, deck_of, ids, model_a, model_b,
  models_of, review_of, reviewed,
}

// She knew cards 1, 2 and 3 when she first saw them, on days 10, 11 and 12. Today's model is B.
fn three_cards(
  today: Day,
  models: [DatedModel],
  later: [Review] = [],
  rides: Rides = daily([600]),
  options: Options = brief,
) -> Plan {
  log = [1, 2, 3].map(card => right(card, Day(9 + card))) + later
  plan_with(model_b, deck_of(3, first_id: 1), log, today, rides, options, models)
}

test "today's model is added to the list, unless it's the last one there" {
  expect three_cards(13, [a_from(0)]).model == model_b
  expect three_cards(13, [a_from(0)]).models == [a_from(0), b_from(13)]
  expect three_cards(13, []).models == [b_from(13)]
  expect three_cards(14, [a_from(0), b_from(13)]).models == [a_from(0), b_from(13)]
  expect three_cards(13, [a_from(12), b_from(12)]).models == [a_from(12), b_from(12)]
  expect three_cards(13, [b_from(0), a_from(13)]).models == [b_from(0), a_from(13), b_from(13)]
}

test "a fitted model is added too" {
  fitted = plan([], [], 13, daily([600]), models: [b_from(0)])
  expect fitted.models == [b_from(0), DatedModel { model: fit([]), from_day: 13 }]
}

test "a model that's dated after today, or earlier than the one before it, is refused" {
  expect three_cards(13, [a_from(14)]) fails :misdated_model(0)
  expect three_cards(13, [a_from(12), b_from(11)]) fails :misdated_model(1)
  expect plan([], [], 13, daily([600]), models: [a_from(0), b_from(14)]) fails :misdated_model(1)
  expect "{Problem.misdated_model(1)}".starts_with("models[1] ")
}

test "cards keep their due days when the model changes" {
  expect reviewed(three_cards(13, [a_from(0)])) == []
  expect reviewed(three_cards(13, [])) == [1, 2]
}

test "a card moves to the new model at its next review" {
  models = [a_from(0), b_from(13)]
  expect reviewed(three_cards(14, models)) == [1]

  // Model B replays both of its reviews, to a stability of 7.45. Model A would have given 10.
  later = [right(1, 14)]
  expect reviewed(three_cards(20, models, later)) == [2, 3]
  expect reviewed(three_cards(21, models, later)) == [2, 3, 1]
}

test "a card takes the last model that's dated by its last review, or else the first" {
  expect reviewed(three_cards(15, [a_from(11), b_from(12)])) == [1, 3, 2]
  expect reviewed(three_cards(15, [])) == [1, 2, 3]
  expect reviewed(three_cards(13, [a_from(12), b_from(12)])) == []
  expect reviewed(three_cards(14, [a_from(12), b_from(12)])) == [1, 3]
}

test "the waiting cards and the forecasts go by the due days that were kept" {
  kept = three_cards(13, [a_from(0)], rides: daily([]), options: Options { days: 3 })
  expect kept.waiting == [] and kept.outlook.forecasts[0].backlog_seconds == [10, 20, 30]
  expect kept.outlook.backlog_limit_seconds == 300

  moved = three_cards(13, [], rides: daily([]), options: Options { days: 3 })
  expect ids(moved.waiting) == [1, 2] and moved.outlook.forecasts[0].backlog_seconds == [30, 30, 30]
}

// With no rides, a card joins the backlog on its due day, and here each has its own bit of the sum.
test "no run of new models moves a card that she hasn't reviewed since" (
  past: List<(FewIds, PastMonth, Bool)>,
  changes: List<(PastMonth, Model)>,
  later_models: List<Model>,
) {
  deck = List.filled_by(12, id => Card { id, review_seconds: 1 << id })
  log = past.map(drawn => review_of(drawn))
  options = Options { days: 40, trials: 1 }
  first = plan_with(Model {}, deck, log, 0, daily([]), options, models_of(changes))
  promised = first.outlook.forecasts[0].backlog_seconds

  var models = first.models
  for at, model in later_models.first_items(5) {
    next = plan_with(model, deck, log, Day(at + 1), daily([]), options, models)
    expect next.waiting.sum(card => card.review_seconds) == promised[at]
    expect next.outlook.forecasts[0].backlog_seconds[..39 - at] == promised[at + 1..]
    models = next.models
  }
}

test "a forecast starts from the old model's stabilities, and goes on with today's model" {
  log = List.filled_by(60, card => Review { card, day: Day(card % 5), recalled: card % 3 > 0 })
  (deck, rides, options) = (deck_of(60), daily([40]), Options { days: 30, trials: 2 })
  todays = Model { ..model_b, growth: 0.4, lapse_factor: 0.15 }

  // Each card has had one review, so only the first two numbers have mattered so far.
  blend = Model { ..todays, known_stability: model_a.known_stability }
  ahead = plan_with(todays, deck, log, 5, rides, options, [a_from(0)]).outlook
  expect ahead == plan_with(blend, deck, log, 5, rides, options).outlook
  expect ahead != plan_with(model_a, deck, log, 5, rides, options).outlook
}

// The first day from the log's last on which card 1 is due, if that's within three weeks.
fn next_due_day(log: [Review], models: [DatedModel] = [a_from(0)]) -> Day? {
  fitted = (try models.last()).model
  for today in (try log.map(review => review.day).max())..21 {
    made = plan_with(fitted, [Card { id: 1 }], log, today, commute(today), Options {}, models)
    if reviewed(made) + ids(made.waiting) == [1] { return today }
  }

  none
}

test "a day with a lapse is a lapse, wherever its successes are" {
  expect next_due_day([right(1, 0), right(1, 4), wrong(1, 4)]) == 5
  expect next_due_day([right(1, 0), wrong(1, 4), right(1, 4)]) == 5
  expect next_due_day([right(1, 0), right(1, 4), wrong(1, 4), right(1, 4)]) == 5
  expect next_due_day([right(1, 0), right(1, 4), right(1, 4)]) == 14
}

test "so is a card's first day, and the card is only started once" {
  log = [right(1, 0), wrong(1, 0)]
  expect next_due_day(log) == 1

  made = plan_with(model_a, deck_of(50), log, 0, commute(0), brief)
  expect made.outlook.pace == 3 and ids(made.sessions[0].new_cards) == [0, 2]
}

test "a log that's newest first doesn't hide the lapses that she had a second look at" {
  set_time_limit(120s)
  deck = deck_of(100, first_id: 1)
  var log = deck.map(card => right(card.id, 0))
  for card in deck {
    if card.id <= 30 { log.push(wrong(card.id, 4)) }
    log.push(right(card.id, 4))
  }

  made = plan(deck, log, 7, commute(7))
  expect made.model == Model { ..model_a, known_stability: 1.0 }
  expect made.sessions[0].reviews == deck[..30]
  expect plan(deck, log.reversed(), 7, commute(7)) == made

  var rng = random.new(1)
  rng.shuffle(edit log)
  expect plan(deck, log, 7, commute(7)) == made
}

type PastWeek = Int where -6 <= it <= 0

test "in any order, a log gives the fit and plan of one that has each card's day once" (
  days: List<(FewIds, PastWeek, Bool, List<Bool>)>,
  seed: u8,
) {
  log = days.flat_map(
    ((card, day, first, later)) => (later.first_items(3) + [first]).map(recalled => Review {
      card,
      day: Day(day),
      recalled,
    })
  )

  var merged = List<Review>()
  for card in 0..12 {
    for day in Day(-6)..1 {
      if log.has(wrong(card, day)) {
        merged.push(wrong(card, day))
      } else if log.has(right(card, day)) {
        merged.push(right(card, day))
      }
    }
  }

  var given = copy log, rng = random.new(seed)
  rng.shuffle(edit given)
  if each(true, false) { given.sort_by(review => review.day) }

  choices = [model_a, model_b, Model { known_stability: 40.0 }].map(model => Candidate { model })
  expect fit_among(given, choices) == fit_among(merged, choices)
  expect plan_with(model_a, deck_of(20), given, 0, daily([40]), brief)
    == plan_with(model_a, deck_of(20), merged, 0, daily([40]), brief)
}

test "after a change of model, a success can shorten an interval, and a lapse can lengthen one" {
  strong = DatedModel { model: Model { ..model_a, known_stability: 12.0 }, from_day: 0 }
  weak = DatedModel { model: Model { ..model_a, known_stability: 1.0, growth: 0.4 }, from_day: 12 }
  expect next_due_day([right(1, 0)], [strong]) == 12
  expect next_due_day([right(1, 0), right(1, 12)], [strong, weak]) == 15

  improving = [DatedModel { ..weak, from_day: 0 }, DatedModel { ..strong, from_day: 1 }]
  expect next_due_day([right(1, 0)], improving[..1]) == 1
  expect next_due_day([right(1, 0), wrong(1, 1)], improving) == 3
}
