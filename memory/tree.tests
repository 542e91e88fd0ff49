import ./grouping { history_of }
import ./history { Day, Review }

// Few gaps, so that many trails begin alike.
fn history_with(trails: [List<(Bool, Bool)>]) -> History {
  var log = List<Review>()
  for card, steps in trails {
    var day: Day = 0
    log.push(Review { card, day, recalled: true })
    for (is_long, recalled) in steps.first_items(6) {
      day += if is_long { 5 } else { 1 }
      log.push(Review { card, day, recalled })
    }
  }

  history_of(log)
}

test "each beginning of a trail is replayed once, and counted for all its cards" (
  trails: List<List<(Bool, Bool)>>,
) {
  history = history_with(trails)
  var expected = Map<List<u32>, Int>()
  for trail in history.trails {
    keys = history.steps_of(trail).map(step => step.key())
    for size in 1..=keys.size { expected.increment(keys[..size]) }
  }

  // Here a card's memory is just the steps that it has had.
  var found = Map<List<u32>, Int>(), memories = List.filled(8, List<u32>())
  for branch in branches_of(history, history.trails) {
    memories[branch.to] = memories[branch.from]
    for step in branch.steps {
      memories[branch.to].push(step.key())
      expect not found.has(memories[branch.to])
      found[memories[branch.to]] = branch.cards
    }
  }

  expect found == expected
}
