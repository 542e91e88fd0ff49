import ../memory/grouping { history_of }
import ../memory/history { Day, Review }
import ../memory/learners { made_up_log }
import ../memory/model { Model }

fn deck_of(size: Size) -> List<Card> {
  List.filled_by(size, id => Card { id, review_seconds: 5 + id % 9, learning_seconds: 20 + id % 7 })
}

// The slow way to a future: keep a log, and work everything out from it again each day.
fn slow_future(deck: [Card], past: [Review], today: Day, rides: Rides, pace: Size) -> Future {
  first_recall = Progress(deck, history_of(past), Model {}, today).first_recall
  var log = copy past, future = Future {}
  for ahead in 0..=20 {
    day = i32(Int(today) + ahead)
    progress = Progress(deck, history_of(log), Model {}, day)
    unseen = progress.unseen()
    offered = unseen.first_items(progress.quota_today(pace))
    agenda = fill(rides.on(ahead), progress.due(), [], offered)
    for card in agenda.sessions.flat_map(session => session.reviews + session.new_cards) {
      chance = if progress.standings[card.id].memory is some(memory) {
        F64(chances(memory.stability, F32(Int(day) - memory.last_day)).recall)
      } else {
        first_recall
      }

      earlier = log[past.size..].count(review => review.card == card.id)
      log.push(Review { card: card.id, day, recalled: luck(7, card.id, earlier) < chance })
    }

    added = agenda.sessions.flat_map(session => session.new_cards).size
    future.new_cards += added
    if ahead == 0 { continue }
    future.backlog_seconds.push(agenda.waiting.sum(card => card.review_seconds))
    if added == 0 { continue }
    if added == offered.size { future.full_days += 1 } else { future.short_days += 1 }
  }

  future
}

type Pace = Int where 0 <= it <= 12

test "a simulation matches living through the days" (pace: Pace, a: u8, b: u8, seed: u8) {
  today: Day = 110
  past = made_up_log(Model {}, 25, 4, seed).filter(review => review.day <= today)
    + [Review { card: 30, day: today, recalled: false }]
  rides = Rides { today: [b], timetable: [[a, 60], [], [b], [a, b, 15]] }
  deck = deck_of(70)
  simulation = Simulation(Progress(deck, history_of(past), Model {}, today), 20)
  expect simulation.run(rides, pace, 7) == slow_future(deck, past, today, rides, pace)
}

test "the timetable starts tomorrow, and repeats" {
  rides = Rides { today: [1], timetable: [[2], [3, 4]] }
  expect [0, 1, 2, 3].map(ahead => rides.on(ahead).sum()) == [1, 2, 7, 2]
}

test "luck is spread evenly along each of its arguments" {
  axis = each(0..3)
  var tenths = [0; 10]
  for n in 0..5_000 {
    draw = luck(
      if axis == 0 { n } else { 1 },
      if axis == 1 { n } else { 1 },
      if axis == 2 { n } else { 1 },
    )
    tenths[(draw * 10.0).to_int() else panic("luck is finite")] += 1
  }

  expect tenths.all(count => 420 < count < 580)
}
