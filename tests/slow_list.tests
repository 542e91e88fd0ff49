// A slow model of today's list, which shares none of the package's scheduling code.

import forecaster { Card, CardId, DatedModel, Review, Seconds, Stability }

// The day that a card is due, from its own reviews, a day at a time.
pub fn slow_due_day(id: CardId, log: [Review], models: [DatedModel]) -> Int? {
  latest = try log.filter(review => review.card == id).map(review => review.day).max()
  var fitted = models[0].model
  for entry in models {
    if entry.from_day <= latest { fitted = entry.model }
  }

  var last_day: Int? = none, stability: Stability = 1.0
  for day in -30..=0 {
    that_day = log.filter(review => review.card == id and review.day == day)
    if that_day.is_empty() { continue }
    recalled = that_day.all(review => review.recalled)
    stability = if last_day is some(last) {
      fitted.next_stability(stability, F32(day - last), recalled)
    } else if recalled {
      fitted.known_stability
    } else {
      fitted.unknown_stability
    }

    last_day = day
  }

  (try last_day) + max(1, stability.round().to_int() else panic("it's finite"))
}

pub data SlowRide {
  left: Int,
  reviews: List<Card> = [],
  early: List<Card> = [],
  new_cards: List<Card> = [],
}

pub data SlowDay { rides: List<SlowRide>, waiting: List<Card> = [], left_out: List<Card> = [] }

fn SlowDay.first_with_room(self, seconds: Int) -> Size? {
  @rides.find_where(ride => ride.left >= seconds)
}

fn SlowDay.learn(edit self, at: Size, card: Card) {
  @rides[at].new_cards.push(card)
  @rides[at].left -= card.learning_seconds
}

pub fn SlowDay.new_count(self) -> Int { @rides.sum(ride => ride.new_cards.size) }

pub fn SlowDay.with_due(take self, due: [Card]) -> SlowDay {
  var day = self
  for card in due {
    if day.first_with_room(card.review_seconds) is some(at) {
      day.rides[at].reviews.push(card)
      day.rides[at].left -= card.review_seconds
    } else {
      day.waiting.push(card)
    }
  }

  day
}

// The picks' first choice of the rides, or with cards to spare, where they're placed again.
pub fn slow_picks(today: [Seconds], picked: [Card], quota: Int, spared: [Card]) -> SlowDay {
  var day = SlowDay { rides: today.map(left => SlowRide { left }) }
  for card in picked {
    choices = List.filled_by(today.size, at => {
      var tried = copy day
      tried.learn(at, card)
      tried
    })

    if day.new_count() < quota
        and choices.first_where(
          tried => tried.rides.all(ride => ride.left >= 0) and tried.with_due(spared).waiting == []
        ) is some(chosen) {
      day = chosen
    } else {
      day.left_out.push(card)
    }
  }

  day
}

pub fn SlowDay.fill_spare_time(edit self, wanted: [Card], next: [Card], quota: Int) {
  if @waiting != [] { return }
  for card in wanted {
    at = @first_with_room(card.review_seconds) else continue
    @rides[at].early.push(card)
    @rides[at].left -= card.review_seconds
  }

  if @rides.sum(ride => ride.early.size) < wanted.size { return }
  var at = 0
  for card in next {
    while at < @rides.size and @rides[at].left < card.learning_seconds { at += 1 }
    if at == @rides.size or @new_count() >= quota { return }
    @learn(at, card)
  }
}
