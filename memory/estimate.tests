import ./candidates { standard_candidates }
import ./grouping { history_of }
import ./history { Day, Review }
import ./learners { made_up_log }
import ./model { Model }
import ./plain

// Checks every 61st candidate, which has each value of each of the four numbers.
fn expect_close(log: [Review], first: Int) {
  history = history_of(log)
  (estimated, candidates) = (estimates(history), standard_candidates())
  for at in first..candidates.size by 61 {
    exact = plain.likelihood(history, candidates[at])
    log2 = F64(exact.fraction).log2() - F64(40 * exact.rescales)
    estimate = estimated.log2_likelihood(at) + F64(candidates[at].weight).log2()
    expect (estimate - log2).abs() <= max_error(history)
  }
}

test "estimates are within their error" {
  log = made_up_log(Model {}, 40, 10, 1)
  expect max_error(history_of(log)) < 0.01
  expect_close(log, each(0, 30))
}

test "estimates are within their error on any log" (days: List<(Bool, Day, Bool)>, first: u8) {
  log = days.first_items(20)
    .map(((card, day, recalled)) => Review { card: Int(card), day, recalled })
  expect_close(log, first)
}

test "estimates are within their error on long runs of the least likely outcomes, and at the ceiling" {
  gap = each(1, 20_000_000)
  lapse_every = each(1, 2, 1_000)
  log = List.filled_by(100, at => Review {
    card: 0,
    day: i32(at * gap),
    recalled: at % lapse_every != 0,
  })

  expect_close(log, 0)
}

test "estimates are within their error on the widest gaps" {
  recalled = each(true, false)
  log = List.filled_by(40, at => Review {
    card: at / 2,
    day: if at % 2 == 0 { i32.min_value() } else { i32.max_value() },
    recalled,
  })

  expect_close(log, 0)
}

test "estimates are within their error on a log of similar cards that's shared out in parts" {
  set_time_limit(120s)
  var log = List<Review>()
  for card in 0..700 {
    for turn in 0..3 + card % 4 {
      day = i32(turn * turn + turn * (card % 3))
      log.push(Review { card, day, recalled: (card / 12 + turn) % 7 > 1 })
    }
  }

  expect parts_of(history_of(log)).size > 8
  expect_close(log, 0)
}
