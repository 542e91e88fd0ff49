import ../memory/grouping { history_of }
import ../memory/history { Day, Review }
import ../memory/learners { made_up_log }
import ../memory/model { Model }
import ./absences { Break }

fn deck_of(size: Size) -> List<Card> {
  List.filled_by(size, id => Card { id, review_seconds: 5 + id % 9, learning_seconds: 20 + id % 7 })
}

// The cards that are wanted early, in the words of README.md. The times away count from `today`.
fn slow_wanted(progress: Progress, today: Day, away: Absences) -> List<Card> {
  var wanted = List<(Int, Card)>()
  for standing in progress.standings {
    memory = standing.memory else continue
    if F64(progress.today - memory.last_day) < F64(interval(memory.stability)) / 2.0 { continue }
    for span in away.times_away {
      (leaves, returns) = (today + span.first, today + span.last + 1)
      is_run_up = leaves - (returns - leaves) <= progress.today < leaves
      if is_run_up and leaves <= memory.due_day() < returns {
        wanted.push((memory.due_day(), standing.card))
      }
    }
  }

  wanted.sorted_by(entry => entry.0).map(entry => entry.1)
}

// The slow way to a future: keep a log, and work everything out from it again each day.
fn slow_future(
  deck: [Card],
  past: [Review],
  today: Day,
  rides: Rides,
  pace: Size,
  breaks: [Break] = [],
) -> Future {
  away = Absences(breaks, today, rides)
  first_recall = Progress(deck, history_of(past), Model {}, today).first_recall
  var log = copy past, future = Future {}
  for ahead in 0..=20 {
    day = i32(Int(today) + ahead)
    progress = Progress(deck, history_of(log), Model {}, day)
    unseen = progress.unseen()
    offered = unseen.first_items(progress.quota_today(pace))
    is_break = ahead > 0 and breaks.any(given => given.first_day <= day <= given.last_day)
    early = slow_wanted(progress, today, away)
    agenda = fill(if is_break { [] } else { rides.on(ahead) }, progress.due(), early, offered)
    for card in agenda.sessions.flat_map(
      ride => ride.reviews + ride.early_reviews + ride.new_cards
    ) {
      chance = if progress.standings[card.id].memory is some(memory) {
        F64(chances(memory.stability, F32(Int(day) - memory.last_day)).recall)
      } else {
        first_recall
      }

      earlier = log[past.size..].count(review => review.card == card.id)
      log.push(Review { card: card.id, day, recalled: luck(7, card.id, earlier) < chance })
    }

    added = agenda.sessions.flat_map(session => session.new_cards).size
    future.new_cards += added
    if ahead == 0 { continue }
    future.backlog_seconds.push(agenda.waiting.sum(card => card.review_seconds))
    if added == 0 { continue }
    if added == offered.size { future.full_days += 1 } else { future.short_days += 1 }
  }

  future
}

type Pace = Int where 0 <= it <= 12

test "a simulation matches living through the days" (pace: Pace, a: u8, b: u8, seed: u8) {
  today: Day = 110
  past = made_up_log(Model {}, 25, 4, seed).filter(review => review.day <= today)
    + [Review { card: 30, day: today, recalled: false }]
  rides = Rides { today: [b], timetable: [[a, 60], [], [b], [a, b, 15]] }
  deck = deck_of(70)
  simulation = Simulation(Progress(deck, history_of(past), Model {}, today), 20)
  expect simulation.run(rides, pace, 7) == slow_future(deck, past, today, rides, pace)
}

type NearToday = Int where -2 <= it <= 30

// A break may go on past the forecast's end, or only start after it.
test "a simulation with breaks matches living through the days" (
  pace: Pace,
  a: u8,
  b: u8,
  seed: u8,
  trips: List<(NearToday, u8)>,
) {
  today: Day = 110
  past = made_up_log(Model {}, 25, 4, seed).filter(review => review.day <= today)
  rides = Rides { today: [b], timetable: [[a, 60], [], [b], [a, b, 15]] }
  breaks = trips.first_items(3).map(((ahead, length)) => Break {
    first_day: Day(today + ahead),
    last_day: Day(today + ahead + [0, 1, 2, 4, 7, 12, 500][length % 7]),
  })

  deck = deck_of(70)
  (progress, away) =
    (Progress(deck, history_of(past), Model {}, today), Absences(breaks, today, rides))
  expect progress.wanted_early(away) == slow_wanted(progress, today, away)
  expect Simulation(progress, 20).run(rides, pace, 7, away)
    == slow_future(deck, past, today, rides, pace, breaks)
}

test "a card that lapses early, and falls due on the same day as before, is only due once" {
  // Its stability falls from 4 to 2, with two days to go.
  log = [Review { card: 0, day: -2, recalled: true }]
  progress = Progress([Card { id: 0 }], history_of(log), Model { lapse_factor: 1.0 }, 0)
  unlucky = List.filled_by(200, trial => luck(trial, 0, 0)).find_where(draw => draw > 0.96)
    else panic("one in 25 is")
  rides = Rides { today: [60], timetable: [[60]] }
  away = Absences([Break { first_day: 1, last_day: 3 }], 0, rides)
  expect Simulation(progress, 3).run(rides, 0, unlucky, away).backlog_seconds == [0, 10, 10]
}

test "luck is spread evenly along each of its arguments" {
  axis = each(0..3)
  var tenths = [0; 10]
  for n in 0..5_000 {
    draw = luck(
      if axis == 0 { n } else { 1 },
      if axis == 1 { n } else { 1 },
      if axis == 2 { n } else { 1 },
    )
    tenths[(draw * 10.0).to_int() else panic("luck is finite")] += 1
  }

  expect tenths.all(count => 420 < count < 580)
}
