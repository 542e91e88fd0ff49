type FewCards = Int where 0 <= it < 6
type FewDays = Int where -5 <= it <= 5

test "any log is grouped as sorting would" (entries: List<(FewCards, FewDays, Bool)>) {
  // The ids are next to each other, have gaps, are far apart, or span more than an Int.
  ids = each(
    [3, 4, 5, 6, 7, 8],
    [9, -2, 0, 5, 1, 7],
    [1 << 40, 5, -9_000, 77, 1 << 20, 0],
    [Int.max_value(), Int.min_value(), 0, 1, -1, 2],
  )

  var log =
    entries.map(((card, day, recalled)) => Review { card: ids[card], day: Day(day), recalled })
  if each(true, false) { log.sort_by(review => review.day) }
  expect history_of(log) == plain_history_of(log)
}

test "a log with the widest gap is grouped as sorting would" {
  log = [
    Review { card: 1, day: i32.min_value(), recalled: false },
    Review { card: 1, day: i32.max_value(), recalled: false },
  ]

  expect history_of(log) == plain_history_of(log)
}
