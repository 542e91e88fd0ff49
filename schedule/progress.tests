import ../memory/grouping { history_of }
import ../memory/history { Review }

// To a typical learner, a new card is due after 4 days if she knew it, and after 1 if she didn't.
fn progress_on(today: Day) -> Progress {
  log = [
    Review { card: 1, day: 2, recalled: true },
    Review { card: 2, day: 2, recalled: false },
    Review { card: 3, day: 2, recalled: true },
    Review { card: 99, day: 2, recalled: false },  // This one has left the deck.
  ]

  Progress([5, 3, 2, 1, 4].map(id => Card { id }), history_of(log), Model {}, today)
}

fn due_on(today: Day) -> List<CardId> { progress_on(today).due().map(card => card.id) }

test due_on {
  2 => []
  3 => [2]
  5 => [2]
  6 => [2, 3, 1]
}

expect progress_on(6).unseen().map(card => card.id) == [5, 4]
expect progress_on(6).first_recall == 0.5

test "cards that were started earlier today count against the pace" {
  expect progress_on(2).quota_today(6) == 2 and progress_on(2).quota_today(3) == 0
  expect progress_on(3).quota_today(6) == 6
}

test "her chance of knowing a new card goes by first reviews alone" {
  log = [
    Review { card: 1, day: 2, recalled: true },
    Review { card: 2, day: 2, recalled: true },
    Review { card: 3, day: 2, recalled: true },
    Review { card: 3, day: 3, recalled: false },
  ]

  expect Progress([], history_of(log), Model {}, 3).first_recall == 0.8
  expect Progress([], history_of([]), Model {}, 3).first_recall == 0.5
}
