// Times a keen learner's plans, one for each riding day, with three years of reviews behind her.
// The first argument is the number of mornings. Each pair after it is a break's first and last day,
// counted from each morning. It prints a digest of the plans, to compare two builds.

import forecaster { Break, Card, Day, Model, Plan, Review, Rides, Seconds }
import random

const learner = Model {
  known_stability: 4.0,
  unknown_stability: 1.0,
  growth: 1.0,
  lapse_factor: 0.6,
}

// Day 0 is a Monday, and so is this.
const first_morning = 7 * 152

fn rides_on(day: Int) -> List<Seconds> {
  if day % 7 < 5 { [40 * 60, 40 * 60] } else { [] }
}

data Memory { stability: F64, last_day: Day }

fn Memory.due_day(self) -> Int { @last_day + @stability.round().to_int_clamped(1, 36_500) }

// A card's id is its position in `memories`, since she starts them in order.
type Student { rng: random.Rng, memories: List<Memory> = [], log: List<Review> = [] }

fn Student.learn(edit self, day: Day) {
  recalled = @rng.chance(0.35)
  stability = F64(if recalled { learner.known_stability } else { learner.unknown_stability })
  @log.push(Review { card: @memories.size, day, recalled })
  @memories.push(Memory { stability, last_day: day })
}

fn Student.review(edit self, card: Int, day: Day) {
  before = @memories[card]
  recall = 1.0 / (1.0 + F64(day - before.last_day) / (9.0 * before.stability))
  recalled = @rng.chance(recall)
  stability = if recalled {
    before.stability * (1.0 + 10.0 * F64(learner.growth) * (1.0 - recall))
  } else {
    min(before.stability, F64(learner.lapse_factor) * before.stability.sqrt())
  }

  @log.push(Review { card, day, recalled })
  @memories[card] = Memory { stability: stability.clamp(0.125, 36_500.0), last_day: day }
}

// Each riding day she reviewed what was due, as far as her time went, and started 20 cards.
fn Student.live_three_years(edit self, deck: [Card]) {
  var calendar = List.filled(first_morning, List<Int>()), due = Deque<Int>()
  for day in Day(0)..first_morning {
    for card in replace(edit calendar[day], []) { due.push_back(card) }
    var seconds = rides_on(day).sum()
    if seconds == 0 { continue }

    start = @log.size
    for _ in 0..20 {
      seconds -= deck[@memories.size].learning_seconds
      @learn(day)
    }

    while seconds >= 12 and due.pop_front() is some(card) {
      seconds -= deck[card].review_seconds
      @review(card, day)
    }

    for review in @log[start..] {
      if edit calendar.get(@memories[review.card].due_day()) is some(cards) {
        cards.push(review.card)
      }
    }
  }
}

fn digest(start: u64, plan: Plan, has_breaks: Bool) -> u64 {
  model = plan.model
  var numbers: List<Int> = [plan.outlook.pace, plan.outlook.backlog_limit_seconds]
  for x in [model.known_stability, model.unknown_stability, model.growth, model.lapse_factor] {
    numbers.push(x.bits())
  }

  for session in plan.sessions {
    for card in session.reviews + session.early_reviews + session.new_cards {
      numbers.push(card.id)
    }

    numbers.push(session.seconds)
  }

  for card in plan.waiting { numbers.push(card.id) }
  var forecasts = copy plan.outlook.forecasts
  if has_breaks { forecasts.push(plan.forecast_with_breaks) }
  for forecast in forecasts {
    numbers.extend([forecast.new_cards, forecast.full_days, forecast.short_days])
    numbers.extend(forecast.backlog_seconds)
    numbers.push(forecast.peak_backlog_seconds)
  }

  var hash = start
  for number in numbers { hash = (hash ^ u64.wrap(number)) *% 0x100_0000_01b3 }
  hash
}

fn main() -> u8 {
  numbers = Env.args().filter_map(arg => arg.to_int())
  if numbers.size != Env.args().size or numbers.size % 2 == 0 {
    Log.line("usage: mornings COUNT [FIRST LAST]...")
    return 2
  }

  mornings = numbers[0]
  var student = Student { rng: random.new(1) }
  deck = List.filled_by(20_000, id => Card {
    id,
    review_seconds: student.rng.between(5, 12),
    learning_seconds: student.rng.between(20, 40),
  })

  student.live_three_years(deck)
  Console.print("{student.log.size} reviews of {student.memories.size} cards")

  var day: Day = first_morning, hash: u64 = 0, planning = 0s, paces = List<Int>()
  while paces.size < mornings {
    timetable = List.filled_by(7, ahead => rides_on(day + 1 + ahead))
    rides = Rides { today: rides_on(day), timetable }
    if not rides.today.is_empty() {
      breaks = numbers[1..].chunks(2)
        .map(ends => Break { first_day: Day(day + ends[0]), last_day: Day(day + ends[1]) })
      start = Clock.monotonic()
      plan = forecaster.plan(deck, student.log, day, rides, breaks: breaks)
      planning += Clock.monotonic() - start

      hash = digest(hash, plan, not breaks.is_empty())
      paces.push(plan.outlook.pace)
      for session in plan.sessions {
        for card in session.reviews + session.early_reviews { student.review(card.id, day) }
        for _ in session.new_cards { student.learn(day) }
      }
    }

    day += 1
  }

  Console.print("paces {paces.first_items(20)}, digest {hash.hex(16)}")
  Log.line("{mornings} plans took {planning}")
  0
}
