// Times a keen learner's plans, one for each riding day, with three years of reviews behind her.
// The first argument is the number of mornings. Each pair after it is a break's first and last day,
// counted from each morning. It prints a digest of the plans, to compare two builds.

import forecaster { Break, Card, Day, Model, Plan }
import random

import ./student { Student, cards_of, commute }

const learner = Model {
  known_stability: 4.0,
  unknown_stability: 1.0,
  growth: 1.0,
  lapse_factor: 0.6,
}

// Day 0 is a Monday, and so is this.
const first_morning = 7 * 152

const ride = 40 * 60

// Each riding day she reviewed what was due, as far as her time went, and started 20 cards.
fn live_three_years(edit student: Student, deck: [Card]) {
  var calendar = List.filled(first_morning, List<Int>()), due = Deque<Int>()
  for day in Day(0)..first_morning {
    for card in replace(edit calendar[day], []) { due.push_back(card) }
    var seconds = commute(day, ride).today.sum()
    if seconds == 0 { continue }

    start = student.log.size
    for _ in 0..20 {
      next = deck[student.memories.size]
      seconds -= next.learning_seconds
      student.learn(next.id, day)
    }

    while seconds >= 12 and due.pop_front() is some(card) {
      seconds -= deck[card].review_seconds
      student.review(card, day)
    }

    for review in student.log[start..] {
      if edit calendar.get(student.memories[review.card].due_day()) is some(cards) {
        cards.push(review.card)
      }
    }
  }
}

fn digest(start: u64, plan: Plan, has_breaks: Bool) -> u64 {
  model = plan.model
  var numbers: List<Int> = [plan.outlook.pace, plan.outlook.backlog_limit_seconds]
  for x in [model.known_stability, model.unknown_stability, model.growth, model.lapse_factor] {
    numbers.push(x.bits())
  }

  for session in plan.sessions {
    for card in cards_of(session) { numbers.push(card.id) }
    numbers.push(session.seconds)
  }

  for card in plan.waiting { numbers.push(card.id) }
  var forecasts = copy plan.outlook.forecasts
  if has_breaks { forecasts.push(plan.forecast_with_breaks) }
  for forecast in forecasts {
    numbers.extend([forecast.new_cards, forecast.full_days, forecast.short_days])
    numbers.extend(forecast.backlog_seconds)
    numbers.push(forecast.peak_backlog_seconds)
  }

  var hash = start
  for number in numbers { hash = (hash ^ u64.wrap(number)) *% 0x100_0000_01b3 }
  hash
}

fn main() -> u8 {
  numbers = Env.args().filter_map(arg => arg.to_int())
  if numbers.size != Env.args().size or numbers.size % 2 == 0 {
    Log.line("usage: mornings COUNT [FIRST LAST]...")
    return 2
  }

  mornings = numbers[0]
  var student = Student { truth: learner, rng: random.new(1), first_recall: 0.35 }
  deck = List.filled_by(20_000, id => Card {
    id,
    review_seconds: student.rng.between(5, 12),
    learning_seconds: student.rng.between(20, 40),
  })

  live_three_years(edit student, deck)
  Console.print("{student.log.size} reviews of {student.memories.size} cards")

  var day: Day = first_morning, hash: u64 = 0, planning = 0s, paces = List<Int>()
  while paces.size < mornings {
    rides = commute(day, ride)
    if not rides.today.is_empty() {
      breaks = numbers[1..].chunks(2)
        .map(ends => Break { first_day: Day(day + ends[0]), last_day: Day(day + ends[1]) })
      start = Clock.monotonic()
      plan = forecaster.plan(deck, student.log, day, rides, breaks: breaks)
      planning += Clock.monotonic() - start

      hash = digest(hash, plan, not breaks.is_empty())
      paces.push(plan.outlook.pace)
      for session in plan.sessions {
        for card in session.reviews + session.early_reviews { student.review(card.id, day) }
        for card in session.new_cards { student.learn(card.id, day) }
      }
    }

    day += 1
  }

  Console.print("paces {paces.first_items(20)}, digest {hash.hex(16)}")
  Log.line("{mornings} plans took {planning}")
  0
}
