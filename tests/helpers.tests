// What the tests of several topics share. `right` and `wrong`, which make reviews, are in
// memory/learners.tests.

import forecaster {
  Break, Card, CardId, DatedModel, Day, Model, Options, Plan, Review, Rides, Seconds, Timetable,
  plan_with,
}

import ../memory/learners { right }

// A plan's inputs.

pub const brief = Options { days: 10, trials: 1, max_pace: 3 }

pub const model_a = Model {
  known_stability: 4.0,
  unknown_stability: 1.0,
  growth: 1.5,
  lapse_factor: 0.7,
}

pub const model_b = Model { ..model_a, known_stability: 2.0 }

pub fn a_from(from_day: Day) -> DatedModel { DatedModel { model: model_a, from_day } }
pub fn b_from(from_day: Day) -> DatedModel { DatedModel { model: model_b, from_day } }
pub fn away(first_day: Day, last_day: Day) -> Break { Break { first_day, last_day } }

pub fn deck_of(size: Size, first_id: CardId = 0) -> List<Card> {
  List.filled_by(size, at => Card { id: first_id + at })
}

// Its ids are out of order, and its cards take different times.
pub fn mixed_deck() -> List<Card> {
  [7, 2, 11, 0, 5, 9, 3, 8].map(id => Card { id, review_seconds: 20 + 5 * (id % 4) })
}

pub fn daily(take lengths: List<Seconds>) -> Rides {
  Rides { today: lengths, timetable: [lengths] }
}

// Day 0 is a Monday.
pub fn commute(
  today: Day,
  weekday: [Seconds] = [600, 600],
  saturday: [Seconds] = [],
  sunday: [Seconds] = [],
) -> Rides {
  week: Timetable = [weekday, weekday, weekday, weekday, weekday, saturday, sunday]
  Rides { today: week[today % 7], timetable: List.filled_by(7, at => week[(today + 1 + at) % 7]) }
}

// The plan for day 10, with a deck that starts at card 1. Cards 1 to 4 are due on days 10, 12, 11
// and 13, and the rest are unseen. `slow` takes the place of the card with its id.
pub fn day_ten(
  deck_size: Size,
  today: [Seconds] = [600],
  timetable: Timetable = [[600]],
  slow: Card? = none,
  later: [Review] = [],
  options: Options = Options { max_pace: 3 },
  breaks: [Break] = [],
  picks: [CardId] = [],
) -> Plan {
  var deck = deck_of(deck_size, first_id: 1)
  if slow is some(card) { deck[card.id - 1] = card }
  log = [right(1, 6), right(2, 8), right(3, 7), right(4, 9)] + later
  plan_with(model_a, deck, log, 10, Rides { today, timetable }, options, [], breaks, picks)
}

// Generated inputs. Their days are counted from today.

pub type FewIds = Int where 0 <= it < 12
pub type PastMonth = Int where -30 <= it <= 0
pub type NearToday = Int where -3 <= it <= 12

pub fn review_of(drawn: (CardId, Int, Bool)) -> Review {
  (card, day, recalled) = drawn
  Review { card, day: Day(day), recalled }
}

pub fn models_of(changes: [(PastMonth, Model)]) -> List<DatedModel> {
  changes
    .map(((day, model)) => DatedModel { model, from_day: Day(day) })
    .sorted_by(entry => entry.from_day)
}

pub fn breaks_of(ends: [(NearToday, NearToday)], today: Int = 0) -> List<Break> {
  ends.map(((a, b)) => away(Day(today + min(a, b)), Day(today + max(a, b))))
}

// Reading a plan.

pub fn ids(cards: [Card]) -> List<CardId> { cards.map(card => card.id) }
pub fn reviewed(made: Plan) -> List<CardId> { ids(made.sessions.flat_map(ride => ride.reviews)) }

// Each session's due, early and new cards, and its seconds.
pub fn listed(made: Plan) -> Text {
  made.sessions
    .map(
      ride => "{ids(ride.reviews)} {ids(ride.early_reviews)} {ids(ride.new_cards)} {ride.seconds}"
    )
    .join("; ")
}

// The first day from the log's last on which card 1 is due, if that's within three weeks.
pub fn next_due_day(log: [Review], models: [DatedModel] = [a_from(0)]) -> Day? {
  fitted = (try models.last()).model
  for today in (try log.map(review => review.day).max())..21 {
    made = plan_with(fitted, [Card { id: 1 }], log, today, commute(today), Options {}, models)
    if reviewed(made) + ids(made.waiting) == [1] { return today }
  }

  none
}
