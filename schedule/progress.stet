// Where the learner stands with each card of her deck.

import parallel

import ../memory/history { CardId, Day, History, Review, stability_after, track_of }
import ../memory/model { Model, Stability, interval }
import ../memory/timeline {
  DatedModel, Timeline, are_in_order, carries_on, model_in_use, model_on, up_to_date,
}
import ./absences { Absences, Span, is_wanted_early }
import ./picks { unpicked }
import ./session { Card, are_among, times_in }

// A day of the calendar, or of a forecast, which may run past the calendar's end.
pub type AnyDay = Int where -(1 << 33) <= it <= 1 << 57

pub data Memory { stability: Stability, last_day: AnyDay }

pub fn Memory.new(stability: Stability, last_day: AnyDay) -> Memory {
  Memory { stability, last_day }
}

pub fn Memory.due_day(self) -> Int { @last_day + interval(@stability) }

// A card that she has never seen has no memory.
pub data Standing { card: Card, memory: Memory? }
  where Day.min_value() <= (memory?.last_day else 0) <= Day.max_value()

pub fn Standing.is_due(self, today: Day) -> Bool {
  @memory is some(memory) and memory.due_day() <= today
}

fn Standing.is_wanted(self, today: Day, coming_up: [Span]) -> Bool {
  @memory is some(memory)
    and is_wanted_early(memory.due_day() - today, u16(interval(memory.stability)), 0, coming_up)
}

pub data Progress {
  today: Day,
  // Today's model, which forecasts use.
  model: Model,
  models: Timeline,
  // In the deck's order.
  standings: List<Standing>,
  // The cards that she first saw today, which count against today's pace.
  started_today: Size,
  // The chance that she gets a card right the first time that she sees it.
  first_recall: F64,
}

pub fn Progress.new(
  deck: [Card],
  history: History,
  model: Model,
  today: Day,
  earlier: [DatedModel] = [],
) -> Progress {
  claim result.cards() == deck and result.today == today and identical(result.model, model)
  claim carries_on(result.models, earlier, model, today)
  claim every standing in result.standings {
    identical(standing.memory, memory_of(standing.card.id, history, result.models))
  }

  claim result.started_today
    == history.trails.count(trail => trail.start == trail.end and trail.last_day == today)
  claim every id: CardId {
    result.times_due(id) + result.times_unseen(id) <= times_in(deck, id)
  }

  trails = history.trails
  models = up_to_date(earlier, model, today)
  Progress {
    today,
    model,
    standings: parallel.map(deck, card => Standing {
      card,
      memory: memory_of(card.id, history, models),
    }),
    models,
    started_today: trails.count(trail => trail.start == trail.end and trail.last_day == today),
    // One made-up success and one made-up lapse keep a short history from giving 0 or 1.
    first_recall: F64(trails.count(trail => trail.first_recalled) + 1) / F64(trails.size + 2),
  }
}

// A card keeps the model of its last review, so that a newer one can't move its due day.
fn memory_of(card: CardId, history: History, models: Timeline) -> Memory? {
  claim never panics
  claim terminates

  trail = try history.trail_of(card)
  Memory(history.stability(trail, model_on(trail.last_day, models)), trail.last_day)
}

// The longest overdue come first, so that no card waits forever. Ties go in the deck's order.
pub fn Progress.due(self) -> List<Card> {
  claim every id: CardId { times_in(result, id) == @times_due(id) }
  claim if @is_numbered() { @are_in_turn(result) }
  claim are_among(result, @cards())

  var due = @standings.filter(standing => standing.is_due(@today))

  // The sort is stable, so ties keep this order. An app's release needs the step.
  prove if @is_numbered() {
    every j in 0..due.size {
      every i in 0..j { due[i].card.id < due[j].card.id }
    }
  }

  due.sort_by(standing => standing.memory?.due_day() else panic("a due card has a memory"))
  prove if @is_numbered() {
    every standing in due {
      0 <= standing.card.id < @standings.size and identical(@standings[standing.card.id], standing)
    }
  }

  due.map(standing => standing.card)
}

// The cards to review ahead of a time away. The soonest due come first, and ties go in the deck's
// order.
pub fn Progress.wanted_early(self, away: Absences) -> List<Card> {
  claim every id: CardId { times_in(result, id) == times_in(@wanted_cards(away), id) }
  claim are_among(result, @cards())
  claim are_among(result, @wanted_cards(away)) and are_among(@wanted_cards(away), result)
  claim every id: CardId {
    @times_due(id) + times_in(result, id) + @times_unseen(id) <= times_in(@cards(), id)
  }

  proof @kinds_differ(away)
  coming_up = away.coming_up(0)
  if coming_up.is_empty() { return [] }
  var wanted = @standings.filter(standing => standing.is_wanted(@today, coming_up))
  prove every standing in @standings {
    standing.is_wanted(@today, coming_up) == is_wanted_today(standing.memory, @today, away)
  }

  prove identical(
    wanted,
    @standings.filter(standing => is_wanted_today(standing.memory, @today, away)),
  )
  wanted.sort_by(standing => standing.memory?.due_day() else panic("a wanted card has a memory"))
  wanted.map(standing => standing.card)
}

pub fn Progress.unseen(self) -> List<Card> {
  claim result == @unseen_cards()
  claim every id: CardId { times_in(result, id) == @times_unseen(id) }

  @standings.filter(standing => standing.memory is none).map(standing => standing.card)
}

pub fn Progress.unseen_count(self) -> Size { @standings.count(standing => standing.memory is none) }

// The unseen cards with these ids, each once, in the order given. Any other id is ignored.
pub fn Progress.picked(self, picks: [CardId]) -> List<Card> {
  spec unseen = @unseen_cards()
  proved require every id: CardId { times_in(@cards(), id) <= 1 }
  claim result == picked_among(unseen, picks)
  claim every id: CardId {
    times_in(result, id) == if picks.has(id) { @times_unseen(id) } else { 0 }
  }

  claim are_among(result, @cards()) and every card in result { picks.has(card.id) }

  prove every id: CardId {
    times_in(unseen, id) == @times_unseen(id) <= times_in(@cards(), id)
  }

  if picks.is_empty() { return [] }
  var by_id = Map.of(@unseen(), card => (card.id, card)), picked = List<Card>()
  for at, id in picks {
    invariant picked == picked_among(unseen, picks[..at])
    invariant every other: CardId {
      by_id.get(other)
        == if picks[..at].has(other) { none } else { unseen.first_where(card => card.id == other) }
    }

    if by_id.swap_remove(id) is some(card) { picked.push(card) }
  }

  picked
}

// The first `count` unseen cards that she hasn't picked.
pub fn Progress.offered(self, count: Size, picks: [CardId]) -> List<Card> {
  claim result == @next_unseen(count, picks)
  claim every id: CardId {
    times_in(result, id) <= if picks.has(id) { 0 } else { @times_unseen(id) }
  }

  claim are_among(result, @cards()) and every card in result { not picks.has(card.id) }

  skipped = Set.of(picks)
  var cards = @unseen()
  cards.retain(card => not skipped.has(card.id))
  cards.truncate(count)
  cards
}

// How many more new cards a pace allows today.
pub fn Progress.quota_today(self, pace: Size) -> Size { max(0, pace - @started_today) }

// The terms that the claims use.

// Where the log says that she stands with a card, under the model of its last review's day.
pub spec fn memory_in(reviews: [Review], card: CardId, models: [DatedModel]) -> Memory? {
  track = try track_of(reviews, card)
  model = try model_in_use(models, track.last_day)
  Memory {
    stability: stability_after(track.steps, track.first_recalled, model),
    last_day: track.last_day,
  }
}

pub spec fn Progress.follows(self, reviews: [Review]) -> Bool {
  every standing in @standings {
    identical(standing.memory, memory_in(reviews, standing.card.id, @models))
  }
}

pub proof fn memory_is_the_logs(history: History, reviews: [Review], models: Timeline) {
  require history.follows(reviews), are_in_order(models)
  claim every card: CardId {
    identical(memory_of(card, history, models), memory_in(reviews, card, models))
  }
}

pub spec fn Progress.cards(self) -> [Card] { @standings.map(standing => standing.card) }

pub spec fn Progress.unseen_cards(self) -> [Card] {
  @standings.filter(standing => standing.memory is none).map(standing => standing.card)
}

pub spec fn Progress.wanted_cards(self, away: Absences) -> [Card] {
  @standings
    .filter(standing => is_wanted_today(standing.memory, @today, away))
    .map(standing => standing.card)
}

// No card is more than one of due, wanted early and unseen.
proof fn Progress.kinds_differ(self, away: Absences) {
  claim every id: CardId {
    @times_due(id) + times_in(@wanted_cards(away), id) + @times_unseen(id) <= times_in(@cards(), id)
  }
}

pub spec fn is_wanted_today(memory: Memory?, today: Day, away: Absences) -> Bool {
  memory is some(seen)
    and away.wants(0, seen.last_day + interval(seen.stability) - today, seen.stability)
}

pub spec fn Progress.next_unseen(self, count: Size, picks: [CardId]) -> [Card] {
  others = unpicked(@unseen_cards(), picks)
  others[..min(count, others.size)]
}

// The cards that these ids name, in the order given, and without repeats.
pub spec fn picked_among(cards: [Card], picks: [CardId]) -> [Card] {
  decreases picks.size
  claim every id: CardId {
    times_in(result, id) == Int(picks.has(id) and times_in(cards, id) > 0)
  }

  claim every card in result { cards.has(card) and picks.has(card.id) }

  id = picks.last() else return []
  earlier = picks[..picks.size - 1]
  picked_among(cards, earlier)
    + if not earlier.has(id) and cards.first_where(card => card.id == id) is some(card) {
      [card]
    } else {
      []
    }
}

pub spec fn Progress.times_due(self, id: CardId) -> Int {
  @standings.count(
    standing => standing.card.id == id
      and standing.memory is some(memory)
      and memory.due_day() <= @today
  )
}

pub spec fn Progress.times_unseen(self, id: CardId) -> Int {
  @standings.count(standing => standing.card.id == id and standing.memory is none)
}

// Each card's id is its position in the deck.
pub spec fn Progress.is_numbered(self) -> Bool {
  every at, standing in @standings { standing.card.id == at }
}

pub spec fn Progress.due_day_of(self, id: CardId) -> Int {
  if @standings.get(id)?.memory is some(memory) {
    memory.last_day + interval(memory.stability)
  } else {
    0
  }
}

// The longest overdue are first, and ties are in the deck's order.
pub spec fn Progress.are_in_turn(self, cards: [Card]) -> Bool {
  every j in 0..cards.size {
    every i in 0..j {
      (first, second) = (@due_day_of(cards[i].id), @due_day_of(cards[j].id))
      first < second or (first == second and cards[i].id < cards[j].id)
    }
  }
}
