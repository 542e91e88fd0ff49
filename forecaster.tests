import random

import ./memory/learners { right, wrong }
import ./tests/helpers {
  FewIds, NearToday, PastMonth, a_from, away, b_from, breaks_of, brief, commute, daily, day_ten,
  deck_of, ids, listed, mixed_deck, model_a, model_b, models_of, review_of, reviewed,
}

// She knew cards 1, 2 and 3 when she first saw them, on days 10, 11 and 12. Today's model is B.
fn three_cards(
  today: Day,
  models: [DatedModel],
  later: [Review] = [],
  rides: Rides = daily([600]),
  options: Options = brief,
) -> Plan {
  log = [1, 2, 3].map(card => right(card, Day(9 + card))) + later
  plan_with(model_b, deck_of(3, first_id: 1), log, today, rides, options, models)
}

test "today's model is added to the list, unless it's the last one there" {
  expect three_cards(13, [a_from(0)]).model == model_b
  expect three_cards(13, [a_from(0)]).models == [a_from(0), b_from(13)]
  expect three_cards(13, []).models == [b_from(13)]
  expect three_cards(14, [a_from(0), b_from(13)]).models == [a_from(0), b_from(13)]
  expect three_cards(13, [a_from(12), b_from(12)]).models == [a_from(12), b_from(12)]
  expect three_cards(13, [b_from(0), a_from(13)]).models == [b_from(0), a_from(13), b_from(13)]
}

test "a fitted model is added too" {
  fitted = plan([], [], 13, daily([600]), models: [b_from(0)])
  expect fitted.models == [b_from(0), DatedModel { model: fit([]), from_day: 13 }]
}

test "a model that's dated after today, or earlier than the one before it, is refused" {
  expect three_cards(13, [a_from(14)]) fails :misdated_model(0)
  expect three_cards(13, [a_from(12), b_from(11)]) fails :misdated_model(1)
  expect plan([], [], 13, daily([600]), models: [a_from(0), b_from(14)]) fails :misdated_model(1)
  expect "{Problem.misdated_model(1)}".starts_with("models[1] ")
}

test "cards keep their due days when the model changes" {
  expect reviewed(three_cards(13, [a_from(0)])) == []
  expect reviewed(three_cards(13, [])) == [1, 2]
}

test "a card moves to the new model at its next review" {
  models = [a_from(0), b_from(13)]
  expect reviewed(three_cards(14, models)) == [1]

  // Model B replays both of its reviews, to a stability of 7.45. Model A would have given 10.
  later = [right(1, 14)]
  expect reviewed(three_cards(20, models, later)) == [2, 3]
  expect reviewed(three_cards(21, models, later)) == [2, 3, 1]
}

test "a card takes the last model that's dated by its last review, or else the first" {
  expect reviewed(three_cards(15, [a_from(11), b_from(12)])) == [1, 3, 2]
  expect reviewed(three_cards(15, [])) == [1, 2, 3]
  expect reviewed(three_cards(13, [a_from(12), b_from(12)])) == []
  expect reviewed(three_cards(14, [a_from(12), b_from(12)])) == [1, 3]
}

test "the waiting cards and the forecasts go by the due days that were kept" {
  kept = three_cards(13, [a_from(0)], rides: daily([]), options: Options { days: 3 })
  expect kept.waiting == [] and kept.outlook.forecasts[0].backlog_seconds == [10, 20, 30]
  expect kept.outlook.backlog_limit_seconds == 300

  moved = three_cards(13, [], rides: daily([]), options: Options { days: 3 })
  expect ids(moved.waiting) == [1, 2] and moved.outlook.forecasts[0].backlog_seconds == [30, 30, 30]
}

// With no rides, a card joins the backlog on its due day, and here each has its own bit of the sum.
test "no run of new models moves a card that she hasn't reviewed since" (
  past: List<(FewIds, PastMonth, Bool)>,
  changes: List<(PastMonth, Model)>,
  later_models: List<Model>,
) {
  deck = List.filled_by(12, id => Card { id, review_seconds: 1 << id })
  log = past.map(drawn => review_of(drawn))
  options = Options { days: 40, trials: 1 }
  first = plan_with(Model {}, deck, log, 0, daily([]), options, models_of(changes))
  promised = first.outlook.forecasts[0].backlog_seconds

  var models = first.models
  for at, model in later_models.first_items(5) {
    next = plan_with(model, deck, log, Day(at + 1), daily([]), options, models)
    expect next.waiting.sum(card => card.review_seconds) == promised[at]
    expect next.outlook.forecasts[0].backlog_seconds[..39 - at] == promised[at + 1..]
    models = next.models
  }
}

test "a forecast starts from the old model's stabilities, and goes on with today's model" {
  log = List.filled_by(60, card => Review { card, day: Day(card % 5), recalled: card % 3 > 0 })
  (deck, rides, options) = (deck_of(60), daily([40]), Options { days: 30, trials: 2 })
  todays = Model { ..model_b, growth: 0.4, lapse_factor: 0.15 }

  // Each card has had one review, so only the first two numbers have mattered so far.
  blend = Model { ..todays, known_stability: model_a.known_stability }
  ahead = plan_with(todays, deck, log, 5, rides, options, [a_from(0)]).outlook
  expect ahead == plan_with(blend, deck, log, 5, rides, options).outlook
  expect ahead != plan_with(model_a, deck, log, 5, rides, options).outlook
}

test "a card that falls due in a break is early once half of its interval has passed" {
  expect listed(day_ten(6, breaks: [away(11, 13)])) == "[1] [3, 2] [5, 6] 90"
  expect listed(day_ten(6)) == "[1] [] [5, 6] 70"
  expect day_ten(6, breaks: [away(11, 13)]).outlook.pace == 2
}

test "early reviews come after the due cards, and before the new ones" {
  breaks = [away(11, 13)]
  expect listed(day_ten(6, [20, 40], breaks: breaks)) == "[1] [3] [] 20; [] [2] [5] 40"

  left_out = day_ten(6, [55], slow: Card { id: 2, review_seconds: 50 }, breaks: breaks)
  expect listed(left_out) == "[1] [3] [] 20" and left_out.waiting == []

  behind = day_ten(6, [55], slow: Card { id: 1, review_seconds: 60 }, breaks: breaks)
  expect listed(behind) == "[] [] [] 0" and ids(behind.waiting) == [1]
}

test "a run-up is as long as its time away" {
  expect listed(day_ten(6, breaks: [away(12, 12)])) == "[1] [] [5, 6] 70"
  expect listed(day_ten(6, breaks: [away(12, 13)])) == "[1] [2] [5, 6] 80"
  expect day_ten(6, breaks: [away(13, 13), away(12, 12)]) == day_ten(6, breaks: [away(12, 13)])
}

test "a time away takes in the days off around a break" {
  from_thursday: Timetable = [[600], [], [], [600], [600], [600], [600]]
  expect ids(day_ten(6, timetable: from_thursday, breaks: [away(14, 14)]).sessions[0].early_reviews)
    == [2]
  expect day_ten(6, timetable: from_thursday).sessions[0].early_reviews == []

  for_good = day_ten(6, timetable: [[]], breaks: [away(20, 20)])
  expect for_good.outlook.pace == 0 and listed(for_good) == "[1] [3, 2] [] 30"
}

test "a card that she has reviewed today doesn't come back early" {
  later = [1, 3].map(card => right(card, 10))
  expect listed(day_ten(6, later: later, breaks: [away(11, 30)])) == "[] [2] [5, 6] 70"
}

fn is_early(known_stability: Stability, days_since: Day) -> Bool {
  log = [right(0, -days_since)]
  made =
    plan_with(Model { known_stability }, deck_of(1), log, 0, daily([60]), brief, [], [away(1, 9)])
  not made.sessions[0].early_reviews.is_empty()
}

// The interval is a whole number of days, and its half isn't rounded.
test is_early {
  1.0, 0 => false
  2.0, 1 => true
  3.0, 1 => false
  4.4, 2 => true
  4.6, 2 => false
  4.6, 3 => true
}

type PastHalfMonth = Int where -15 <= it <= 0

test "breaks change neither the due cards nor the pace" (
  past: List<(FewIds, PastHalfMonth, Bool)>,
  rooms: List<u8>,
  trips: List<(NearToday, NearToday)>,
) {
  deck = mixed_deck()
  log = past.map(drawn => review_of(drawn))
  rides = Rides {
    today: rooms.first_items(3).map(seconds => Seconds(seconds)),
    timetable: [[90], []],
  }

  breaks = breaks_of(trips)
  usual = plan_with(Model {}, deck, log, 0, rides, brief)
  made = plan_with(Model {}, deck, log, 0, rides, brief, breaks: breaks)
  expect made.sessions.map(ride => ride.reviews) == usual.sessions.map(ride => ride.reviews)
  expect made.waiting == usual.waiting and made.outlook == usual.outlook
}

test "the forecast with her breaks has no rides in them, and no peak there" {
  made = day_ten(6, [], options: Options { days: 4 }, breaks: [away(11, 13)])
  expect ids(made.waiting) == [1]
  expect made.forecast_with_breaks.backlog_seconds == [20, 30, 40, 0]
  expect made.forecast_with_breaks
    is Forecast { pace: 2, new_cards: 2, peak_backlog_seconds: 0, .. }
  expect made.outlook.forecasts[2].backlog_seconds == [0, 0, 0, 0]
}

test "with no break ahead, or only one that's far off, it's the chosen pace's forecast" {
  breaks = List.filled_by(100, at => away(Day(-at), 10)) + List.filled(each(0, 1), away(900, 901))
  made = plan(deck_of(200), [], 10, commute(0, [300]), Options { days: 20, trials: 11 }, [], breaks)
  expect made.forecast_with_breaks == made.outlook.forecasts[made.outlook.pace]
}

test "a commuter who reviews ahead of two weeks off has caught up on her third day back" {
  set_time_limit(120s)
  made = plan(deck_of(6_000), [], 0, commute(0, [1_200, 1_200]), breaks: [away(63, 74)])
  expect made.outlook.pace == 49
  expect made.outlook.forecasts[49] is Forecast { new_cards: 2_734, peak_backlog_seconds: 833, .. }

  forecast = made.forecast_with_breaks
  expect forecast is Forecast { pace: 49, new_cards: 2_426, full_days: 31, short_days: 27, .. }
  expect forecast.backlog_seconds[75..79] == [3_874, 1_803, 218, 0]
  expect forecast.peak_backlog_seconds == 1_803
}

// The first day from the log's last on which card 1 is due, if that's within three weeks.
fn next_due_day(log: [Review], models: [DatedModel] = [a_from(0)]) -> Day? {
  fitted = (try models.last()).model
  for today in (try log.map(review => review.day).max())..21 {
    made = plan_with(fitted, [Card { id: 1 }], log, today, commute(today), Options {}, models)
    if reviewed(made) + ids(made.waiting) == [1] { return today }
  }

  none
}

test "a day with a lapse is a lapse, wherever its successes are" {
  expect next_due_day([right(1, 0), right(1, 4), wrong(1, 4)]) == 5
  expect next_due_day([right(1, 0), wrong(1, 4), right(1, 4)]) == 5
  expect next_due_day([right(1, 0), right(1, 4), wrong(1, 4), right(1, 4)]) == 5
  expect next_due_day([right(1, 0), right(1, 4), right(1, 4)]) == 14
}

test "so is a card's first day, and the card is only started once" {
  log = [right(1, 0), wrong(1, 0)]
  expect next_due_day(log) == 1

  made = plan_with(model_a, deck_of(50), log, 0, commute(0), brief)
  expect made.outlook.pace == 3 and ids(made.sessions[0].new_cards) == [0, 2]
}

test "a log that's newest first doesn't hide the lapses that she had a second look at" {
  set_time_limit(120s)
  deck = deck_of(100, first_id: 1)
  var log = deck.map(card => right(card.id, 0))
  for card in deck {
    if card.id <= 30 { log.push(wrong(card.id, 4)) }
    log.push(right(card.id, 4))
  }

  made = plan(deck, log, 7, commute(7))
  expect made.model == Model { ..model_a, known_stability: 1.0 }
  expect made.sessions[0].reviews == deck[..30]
  expect plan(deck, log.reversed(), 7, commute(7)) == made

  var rng = random.new(1)
  rng.shuffle(edit log)
  expect plan(deck, log, 7, commute(7)) == made
}

type PastWeek = Int where -6 <= it <= 0

test "in any order, a log gives the fit and plan of one that has each card's day once" (
  days: List<(FewIds, PastWeek, Bool, List<Bool>)>,
  seed: u8,
) {
  log = days.flat_map(
    ((card, day, first, later)) => (later.first_items(3) + [first]).map(recalled => Review {
      card,
      day: Day(day),
      recalled,
    })
  )

  var merged = List<Review>()
  for card in 0..12 {
    for day in Day(-6)..1 {
      if log.has(wrong(card, day)) {
        merged.push(wrong(card, day))
      } else if log.has(right(card, day)) {
        merged.push(right(card, day))
      }
    }
  }

  var given = copy log, rng = random.new(seed)
  rng.shuffle(edit given)
  if each(true, false) { given.sort_by(review => review.day) }

  choices = [model_a, model_b, Model { known_stability: 40.0 }].map(model => Candidate { model })
  expect fit_among(given, choices) == fit_among(merged, choices)
  expect plan_with(model_a, deck_of(20), given, 0, daily([40]), brief)
    == plan_with(model_a, deck_of(20), merged, 0, daily([40]), brief)
}

// A beginner's plan for day 0.
fn before_breaks(breaks: [Break], days: Positive = 120, rides: Rides = commute(0)) -> Plan {
  plan(deck_of(4_000), [], 0, rides, Options { days }, breaks: breaks)
}

// Whether a break from day 35 on is listed, and the peak with it.
fn holiday_until(last_day: Day, days: Positive) -> (Bool, Int) {
  made = before_breaks([away(35, last_day)], days)
  (
    made.breaks_beyond_forecast == [away(35, last_day)],
    made.forecast_with_breaks.peak_backlog_seconds,
  )
}

test "she's told of a holiday that the forecast doesn't see her back from" {
  set_time_limit(120s)
  expect holiday_until(116, 120) == (false, 3_428)
  expect holiday_until(119, 120) == (false, 3_428)
  expect holiday_until(120, 120) == (true, 155)
  expect holiday_until(123, 120) == (true, 155)
  expect holiday_until(123, 150) == (false, 3_349)
}

fn beyond_with_saturday(saturday: [Seconds]) -> List<Break> {
  before_breaks([away(35, 116)], 118, commute(0, saturday: saturday)).breaks_beyond_forecast
}

test "she's only back on a day that counts" {
  set_time_limit(120s)
  expect beyond_with_saturday([]) == [away(35, 116)]
  expect beyond_with_saturday([60]) == [away(35, 116)]
  expect beyond_with_saturday([600]) == []
}

test "a break is beyond the forecast if another takes up the rest of it, but not if it's over" {
  set_time_limit(120s)
  breaks = [away(200, 210), away(-9, 0), away(10, 12), away(61, 130), away(35, 60)]
  expect before_breaks(breaks).breaks_beyond_forecast
    == [away(200, 210), away(61, 130), away(35, 60)]
  expect before_breaks([]).breaks_beyond_forecast == []

  no_rides = Rides { ..commute(0), timetable: [[]] }
  expect before_breaks([away(-9, 0), away(0, 1)], rides: no_rides).breaks_beyond_forecast
    == [away(0, 1)]
}

type DayKind = off | short | usual

test "the breaks beyond the forecast are those that going through its days finds no return from" (
  trips: List<(NearToday, NearToday)>,
  kinds: List<DayKind>,
  today: NearToday,
) {
  // Usual days are the most, so they count and short ones don't.
  var timetable = kinds.first_items(4).map(kind => match kind {
    :off => List<Seconds>()
    :short => [60]
    :usual => [600]
  })

  timetable.grow_by(timetable.count(day => day == [60]), [600])
  if timetable.is_empty() { timetable.push([]) }
  breaks = breaks_of(trips.first_items(4), today)
  given = breaks + breaks.first_items(1)
  days = each(1, 5, 12)
  made = plan_with(
    model_a,
    [],
    [],
    Day(today),
    Rides { today: [], timetable },
    Options { days },
    breaks: given,
  )

  var back = List<Int>()
  for ahead in 1..=days {
    is_break = given.any(trip => trip.first_day <= today + ahead <= trip.last_day)
    if timetable[(ahead - 1) % timetable.size] == [600] and not is_break {
      back.push(today + ahead)
    }
  }

  expect made.breaks_beyond_forecast
    == given.filter(trip => trip.last_day > today and back.all(day => day <= trip.last_day))
}

test "a forecast that runs past the calendar's end sees her back from any break" {
  (today, breaks) = (Day.max_value() - 5, [away(Day.min_value(), Day.max_value())])
  expect plan([], [], today, daily([60]), brief, [], breaks).breaks_beyond_forecast == []
  expect plan([], [], today - 5, daily([60]), brief, [], breaks).breaks_beyond_forecast == breaks
}

test "after a change of model, a success can shorten an interval, and a lapse can lengthen one" {
  strong = DatedModel { model: Model { ..model_a, known_stability: 12.0 }, from_day: 0 }
  weak = DatedModel { model: Model { ..model_a, known_stability: 1.0, growth: 0.4 }, from_day: 12 }
  expect next_due_day([right(1, 0)], [strong]) == 12
  expect next_due_day([right(1, 0), right(1, 12)], [strong, weak]) == 15

  improving = [DatedModel { ..weak, from_day: 0 }, DatedModel { ..strong, from_day: 1 }]
  expect next_due_day([right(1, 0)], improving[..1]) == 1
  expect next_due_day([right(1, 0), wrong(1, 1)], improving) == 3
}

test "a break may be in the past or last for ages" {
  expect day_ten(6, breaks: [away(1, 10)]) == day_ten(6)
  expect day_ten(6, breaks: [away(5, 2_000_000_000)]).sessions
    == day_ten(6, breaks: [away(11, 13)]).sessions
}
