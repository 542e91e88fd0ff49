// Why walking along a log finds each card's track, if the card's reviews are in order of day.

part of history

// Takes a card's reviews in the order that they're listed.
pub spec fn walk(reviews: [Review], card: CardId) -> Track? {
  claim (result is none) == every review in reviews { review.card != card }
  claim if result is some(track) {
    (every review in reviews { review.card != card or review.day <= track.last_day })
      and (any review in reviews { review.card == card and review.day == track.last_day })
      and track.steps.size < reviews.size
      and track.first_day <= track.last_day
      and (track.steps.size == 0) == (track.first_day == track.last_day)
  }

  last = reviews.last() else return none
  earlier = walk(reviews[..reviews.size - 1], card)
  if last.card == card { after_listed(earlier, last) } else { earlier }
}

// A lapse on a day that the track already ends with turns that day's review into one.
pub spec fn after_listed(track: Track?, review: Review) -> Track? {
  if track is some(own) and review.day == own.last_day and not review.recalled {
    last = own.steps.last() else return Track { ..own, first_recalled: false }
    Track { ..own, steps: own.steps.with_item_at(own.steps.size - 1, last.as_lapse()) }
  } else {
    after_review(track, review)
  }
}

pub proof fn walk_on(reviews: [Review], at: Int, card: CardId) {
  require 0 <= at < reviews.size
  claim identical(
    walk(reviews[..at + 1], card),
    if card == reviews[at].card {
      after_listed(walk(reviews[..at], card), reviews[at])
    } else {
      walk(reviews[..at], card)
    },
  )
}

pub spec fn hold_walks(trails: [Trail], steps: [Step], reviews: [Review]) -> Bool {
  (every trail in trails { holds(trail, steps, walk(reviews, trail.card)) })
    and every card: CardId { walk(reviews, card) is none or has_trail(trails, card) }
}

// Each card's reviews are in order of day.
pub spec fn is_in_order(reviews: [Review]) -> Bool {
  every j in 0..reviews.size {
    every i in 0..j {
      reviews[i].card != reviews[j].card or reviews[i].day <= reviews[j].day
    }
  }
}

pub spec fn have_same_reviews(a: [Review], b: [Review]) -> Bool {
  (every review in a { b.has(review) }) and every review in b { a.has(review) }
}

// A card's track doesn't depend on the order of the log.
pub proof fn order_is_ignored(a: [Review], b: [Review]) {
  require have_same_reviews(a, b)
  claim every card: CardId { identical(track_of(a, card), track_of(b, card)) } by {
    tracks_agree(a, b, card, Day.max_value() + 1)
  }
}

pub proof fn walks_are_tracks(sorted: [Review], reviews: [Review]) {
  require is_in_order(sorted), have_same_reviews(sorted, reviews)
  claim every card: CardId { identical(walk(sorted, card), track_of(reviews, card)) } by {
    walk_is_track(sorted, card, Day.max_value() + 1)
    tracks_agree(sorted, reviews, card, Day.max_value() + 1)
  }
}

// Only the card's own reviews before the end matter, and not their order.
proof fn tracks_agree(a: [Review], b: [Review], card: CardId, end: Int) {
  require every review in a { review.card != card or review.day >= end or b.has(review) }
  require every review in b { review.card != card or review.day >= end or a.has(review) }
  decreases end - Day.min_value()
  claim identical(track_before(a, card, end), track_before(b, card, end))

  prove review_on(a, card, end - 1) == review_on(b, card, end - 1)

  if end > Day.min_value() { tracks_agree(a, b, card, end - 1) }
}

// Days with no review change nothing.
proof fn quiet_days(reviews: [Review], card: CardId, from: Int, end: Int) {
  require Day.min_value() <= from <= end
  require every review in reviews { review.card != card or not (from <= review.day < end) }
  decreases end - from
  claim identical(track_before(reviews, card, end), track_before(reviews, card, from))

  if from < end { quiet_days(reviews, card, from, end - 1) }
}

proof fn walk_is_track(reviews: [Review], card: CardId, end: Int) {
  require is_in_order(reviews), Day.min_value() <= end
  require every review in reviews { review.card != card or review.day < end }
  decreases reviews.size
  claim identical(walk(reviews, card), track_before(reviews, card, end))

  if reviews.size == 0 { return }

  rest = reviews[..reviews.size - 1]
  last = reviews[reviews.size - 1]
  if last.card == card {
    walk_is_track(rest, card, last.day + 1)
    tracks_agree(reviews, rest, card, last.day)
    one_more_on_its_day(reviews, rest, last)
    quiet_days(reviews, card, last.day + 1, end)
  } else {
    walk_is_track(rest, card, end)
    tracks_agree(reviews, rest, card, end)
  }
}

proof fn one_more_on_its_day(reviews: [Review], rest: [Review], last: Review) {
  spec (card, day) = (last.card, last.day)
  spec earlier = track_before(rest, card, day)

  require reviews == rest + [last], identical(track_before(reviews, card, day), earlier)

  claim identical(
    track_before(reviews, card, day + 1),
    after_listed(track_before(rest, card, day + 1), last),
  )

  if review_on(rest, card, day) is some(first) {
    prove review_on(reviews, card, day) == if last.recalled { first } else { last }
  }
}

// A log has only one history.
pub proof fn histories_agree(a: History, b: History, reviews: [Review]) {
  require a.follows(reviews), b.follows(reviews)
  claim identical(a, b)

  first_trails_agree(a, b, reviews, min(a.trails.size, b.trails.size))
}

proof fn first_trails_agree(a: History, b: History, reviews: [Review], count: Int) {
  require a.follows(reviews), b.follows(reviews), 0 <= count <= min(a.trails.size, b.trails.size)
  decreases count
  claim every at in 0..count { a.trails[at] == b.trails[at] }
  claim identical(a.steps[..start_of(a.trails, count)], b.steps[..start_of(b.trails, count)])

  if count == 0 { return }
  first_trails_agree(a, b, reviews, count - 1)
}

// A track only grows.
pub proof fn walk_grows(reviews: [Review], at: Int, card: CardId) {
  require 0 <= at <= reviews.size
  decreases reviews.size - at
  claim if walk(reviews[..at], card) is some(part) {
    walk(reviews, card) is some(whole)
      and part.steps.size <= whole.steps.size
      and part.first_day == whole.first_day
  }

  if at < reviews.size { walk_grows(reviews, at + 1, card) }
}
