// A made-up commuter follows her plan for ten weeks, and then we print the next day's. It's
// the week before her holiday.

import forecaster { Break, Card, DatedModel, Day, Plan, Review, Rides, Seconds }
import random

// Day 0 is a Monday. She rides 12 minutes to work and 8 back, and stays at home on weekends.
fn rides_on(day: Int) -> List<Seconds> {
  if day % 7 < 5 { [12 * 60, 8 * 60] } else { [] }
}

// Two working weeks, from a Monday to a Friday.
const holiday = Break { first_day: 77, last_day: 88 }

fn rides_from(today: Day) -> Rides {
  Rides {
    today: rides_on(today),
    timetable: List.filled_by(7, ahead => rides_on(today + 1 + ahead)),
  }
}

fn first_ids(cards: [Card]) -> Text {
  ids = cards.first_items(5).map(card => "#{card.id}").join(" ")
  if cards.size > 5 { "{ids} ..." } else { ids }
}

fn print_plan(plan: Plan) {
  for at, session in plan.sessions {
    Console.print("Ride {at + 1}: {session.seconds} of {session.ride_seconds} seconds")
    Console.print("  {session.reviews.size} to review {first_ids(session.reviews)}".trim_end())
    early = session.early_reviews
    Console.print("  {early.size} to review early {first_ids(early)}".trim_end())
    Console.print("  {session.new_cards.size} new {first_ids(session.new_cards)}".trim_end())
  }

  outlook = plan.outlook
  Console.print("{plan.waiting.size} due cards have to wait.")
  Console.print("Add up to {outlook.pace} new cards a day.")
  Console.print("pace  new cards  worst backlog (limit {outlook.backlog_limit_seconds} s)")
  for forecast in outlook.forecasts {
    if forecast.pace % 5 != 0 and forecast.pace != outlook.pace { continue }
    pace = "{forecast.pace}".pad_start(4)
    new_cards = "{forecast.new_cards}".pad_start(9)
    Console.print("{pace}  {new_cards}  {forecast.peak_backlog_seconds} s")
  }
}

fn print_return(plan: Plan, today: Day) {
  forecast = plan.forecast_with_breaks
  Console.print("With her holiday, she starts {forecast.new_cards} cards, and comes back to this:")

  // A forecast starts tomorrow. These days go from the Sunday after her holiday to the Friday.
  for day in holiday.last_day + 2..=holiday.last_day + 7 {
    Console.print("  {forecast.backlog_seconds[day - today - 1]} s left after day {day}")
  }
}

fn main() {
  deck = List.filled_by(3_000, id => Card { id, review_seconds: 6 + id % 5, learning_seconds: 25 })
  var reviews = List<Review>(), models = List<DatedModel>(), rng = random.new(1)
  today: Day = 72
  for day in 0..today {
    plan = forecaster.plan(deck, reviews, day, rides_from(day), models: models, breaks: [holiday])

    // A real app would store this list with her reviews. It keeps each card's due day in place.
    models = plan.models

    // A real app would show each card here, and record her answer.
    for session in plan.sessions {
      for card in session.reviews + session.early_reviews {
        reviews.push(Review { card: card.id, day, recalled: rng.chance(0.9) })
      }

      for card in session.new_cards {
        reviews.push(Review { card: card.id, day, recalled: rng.chance(0.3) })
      }
    }
  }

  plan = forecaster.plan(deck, reviews, today, rides_from(today), models: models, breaks: [holiday])
  Console.print("After {reviews.size} reviews, the best fit is {plan.model}")
  print_plan(plan)
  print_return(plan, today)
}
