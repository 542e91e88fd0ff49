import ../memory/model { Model, max_stability }
import ./baseline { baselines_of }
import ./calendar { max_days }
import ../memory/timeline { up_to_date }
import ./progress { Memory, Progress, Standing }
import ./session { Card }
import ./simulation { Simulation }
import ./situations { any_progress, any_rides }
import ./start { ReviewLimit }

// One runner plays them all, so that a future can't leave anything behind for the next.
fn expect_plain_futures(
  progress: Progress,
  rides: Rides,
  days: Size,
  paces: [Size],
  baseline_reviews: ReviewLimit? = none,
) {
  var start = Start.of(progress, days) else panic("the fast simulation should take this")
  start.baseline_reviews = baseline_reviews else start.baseline_reviews
  plain = Simulation(progress, days)
  var runner = Runner(start, rides, 1)
  for trial, baseline in baselines_of(start, rides, 0, 2, paces.max() else 0) {
    for pace in paces {
      expect runner.run(pace, baseline) == plain.run(rides, pace, trial)
    }
  }
}

test "any future is the plain simulation's" (deck_size: u8, days: u8, pace: u8, seed: u16) {
  progress = any_progress(Model {}, deck_size, seed)
  expect_plain_futures(progress, any_rides(seed), days % 32, [pace % 20, pace % 7])
}

test "a future with any model is the plain simulation's" (model: Model, seed: u16) {
  expect_plain_futures(any_progress(model, 60, seed), any_rides(seed), 15, [5])
}

test "a future whose baseline stops early is the plain simulation's" (
  baseline_reviews: u8,
  seed: u16,
) {
  progress = any_progress(Model {}, 80, seed)
  expect_plain_futures(progress, any_rides(seed), 20, [3], ReviewLimit(baseline_reviews))
}

fn one_card(seconds: Int, memory: Memory) -> Progress {
  standings: List<Standing> = [Standing { card: Card { id: 0, review_seconds: seconds }, memory }]
  Progress {
    today: 0,
    model: Model {},
    models: up_to_date([], Model {}, 0),
    standings,
    started_today: 0,
    first_recall: 0.5,
  }
}

test "a card can be reviewed every day, until its count is full" {
  var progress = one_card(15, Memory(0.125, -1))
  progress.model.growth = 0.0
  days = each(0, 1, 6, 7, 8)
  expect_plain_futures(progress, Rides { today: [15], timetable: [[7, 15]] }, days, [0])
}

test "a card can be as late as an F32 counts, and a later one is left to the plain simulation" {
  latest = Memory(max_stability, 10 - max_days - 36_500)
  expect_plain_futures(one_card(10, latest), Rides { today: [], timetable: [[10]] }, 10, [0])
  expect Start.of(one_card(10, latest), 11) is none
}

test "a tag has 32 bits" {
  expect Layout.of(1 << 17, 121, 255) == Layout { count_shift: 8, card_shift: 15 }
  expect Layout.of((1 << 17) + 1, 121, 255) is none
  expect Layout.of(1 << 17, 128, 255) is none and Layout.of(1 << 17, 121, 256) is none
}
