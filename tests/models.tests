// The list of models, which keeps each card's due day in place when the fit changes.

import forecaster {
  Card, DatedModel, Day, Model, Options, Plan, Problem, Review, Rides, fit, plan, plan_with,
}

import ../memory/learners { right, wrong }
import ./helpers {
  FewIds, PastMonth, a_from, b_from, brief, daily, deck_of, ids, model_a, model_b, models_of,
  next_due_day, review_of, reviewed,
}

// She knew cards 1, 2 and 3 when she first saw them, on days 10, 11 and 12. Today's model is B.
fn three_cards(
  today: Day,
  models: [DatedModel],
  later: [Review] = [],
  rides: Rides = daily([600]),
  options: Options = brief,
) -> Plan {
  log = [1, 2, 3].map(card => right(card, Day(9 + card))) + later
  plan_with(model_b, deck_of(3, first_id: 1), log, today, rides, options, models)
}

test "today's model is added to the list, unless it's the last one there" {
  expect three_cards(13, [a_from(0)]).model == model_b
  expect three_cards(13, [a_from(0)]).models == [a_from(0), b_from(13)]
  expect three_cards(13, []).models == [b_from(13)]
  expect three_cards(14, [a_from(0), b_from(13)]).models == [a_from(0), b_from(13)]
  expect three_cards(13, [a_from(12), b_from(12)]).models == [a_from(12), b_from(12)]
  expect three_cards(13, [b_from(0), a_from(13)]).models == [b_from(0), a_from(13), b_from(13)]
}

test "a model that the plan fits is added to the list" {
  fitted = plan([], [], 13, daily([600]), models: [b_from(0)])
  expect fitted.models == [b_from(0), DatedModel { model: fit([]), from_day: 13 }]
}

test "a model that's dated after today, or earlier than the one before it, is refused" {
  expect three_cards(13, [a_from(14)]) fails :misdated_model(0)
  expect three_cards(13, [a_from(12), b_from(11)]) fails :misdated_model(1)
  expect plan([], [], 13, daily([600]), models: [a_from(0), b_from(14)]) fails :misdated_model(1)
  expect "{Problem.misdated_model(1)}".starts_with("models[1] ")
}

test "cards keep their due days when the model changes" {
  expect reviewed(three_cards(13, [a_from(0)])) == []
  expect reviewed(three_cards(13, [])) == [1, 2]
}

test "a card moves to the new model at its next review" {
  models = [a_from(0), b_from(13)]
  expect reviewed(three_cards(14, models)) == [1]

  // Model B replays both of its reviews, to a stability of 7.45. Model A would have given 10.
  later = [right(1, 14)]
  expect reviewed(three_cards(20, models, later)) == [2, 3]
  expect reviewed(three_cards(21, models, later)) == [2, 3, 1]
}

test "a card takes the last model that's dated by its last review, or else the first" {
  expect reviewed(three_cards(15, [a_from(11), b_from(12)])) == [1, 3, 2]
  expect reviewed(three_cards(15, [])) == [1, 2, 3]
  expect reviewed(three_cards(13, [a_from(12), b_from(12)])) == []
  expect reviewed(three_cards(14, [a_from(12), b_from(12)])) == [1, 3]
}

test "after a change of model, a success can shorten an interval, and a lapse can lengthen one" {
  strong = DatedModel { model: Model { ..model_a, known_stability: 12.0 }, from_day: 0 }
  weak = DatedModel { model: Model { ..model_a, known_stability: 1.0, growth: 0.4 }, from_day: 12 }
  expect next_due_day([right(1, 0)], [strong]) == 12
  expect next_due_day([right(1, 0), right(1, 12)], [strong, weak]) == 15

  improving = [DatedModel { ..weak, from_day: 0 }, DatedModel { ..strong, from_day: 1 }]
  expect next_due_day([right(1, 0)], improving[..1]) == 1
  expect next_due_day([right(1, 0), wrong(1, 1)], improving) == 3
}

test "the waiting cards and the forecasts go by the due days that were kept" {
  kept = three_cards(13, [a_from(0)], rides: daily([]), options: Options { days: 3 })
  expect kept.waiting == [] and kept.outlook.forecasts[0].backlog_seconds == [10, 20, 30]
  expect kept.outlook.backlog_limit_seconds == 300

  moved = three_cards(13, [], rides: daily([]), options: Options { days: 3 })
  expect ids(moved.waiting) == [1, 2] and moved.outlook.forecasts[0].backlog_seconds == [30, 30, 30]
}

test "a forecast starts from the old model's stabilities, and goes on with today's model" {
  log = List.filled_by(60, card => Review { card, day: Day(card % 5), recalled: card % 3 > 0 })
  (deck, rides, options) = (deck_of(60), daily([40]), Options { days: 30, trials: 2 })
  todays = Model { ..model_b, growth: 0.4, lapse_factor: 0.15 }

  // Each card has had one review, so only the first two numbers have mattered so far.
  blend = Model { ..todays, known_stability: model_a.known_stability }
  ahead = plan_with(todays, deck, log, 5, rides, options, [a_from(0)]).outlook
  expect ahead == plan_with(blend, deck, log, 5, rides, options).outlook
  expect ahead != plan_with(model_a, deck, log, 5, rides, options).outlook
}

// With no rides, a card joins the backlog on its due day, and here each has its own bit of the sum.
test "no run of new models moves a card that she hasn't reviewed since" (
  past: List<(FewIds, PastMonth, Bool)>,
  changes: List<(PastMonth, Model)>,
  later_models: List<Model>,
) {
  deck = List.filled_by(12, id => Card { id, review_seconds: 1 << id })
  log = past.map(drawn => review_of(drawn))
  options = Options { days: 40, trials: 1 }
  first = plan_with(Model {}, deck, log, 0, daily([]), options, models_of(changes))
  promised = first.outlook.forecasts[0].backlog_seconds

  var models = first.models
  for at, model in later_models.first_items(5) {
    next = plan_with(model, deck, log, Day(at + 1), daily([]), options, models)
    expect next.waiting.sum(card => card.review_seconds) == promised[at]
    expect next.outlook.forecasts[0].backlog_seconds[..39 - at] == promised[at + 1..]
    models = next.models
  }
}
