// Turns a log of reviews into one trail for each card, which is what a replay reads. A review has
// no time of day, so a card's reviews on one day count as one. It's a lapse if any of them is.

part proofs/history

import ./model { Gap, Model, Stability }

pub type CardId = Int

// A date in the learner's own calendar, counted in days from any date that the app likes.
pub type Day = i32

pub data Review { card: CardId, day: Day, recalled: Bool }

// A review that isn't a card's first. It's kept as the number of days since the one before, which
// is negated for a lapse.
pub type Step { signed_gap: F32 } where 1.0 <= signed_gap.abs() <= 4_294_967_296.0

Step is Equal

pub inline fn Step.new(gap: Int, recalled: Bool) -> Step {
  require 1 <= gap < 1 << 32
  claim result.recalled() == recalled and result.gap() == F32(gap)

  Step { signed_gap: if recalled { F32(gap) } else { -F32(gap) } }
}

pub inline fn Step.gap(self) -> Gap { @signed_gap.abs() }
pub inline fn Step.recalled(self) -> Bool { @signed_gap > 0.0 }
pub inline fn Step.as_lapse(self) -> Step { Step { signed_gap: -@gap() } }

// Steps have the same key only if they're equal, and no key is 0.
pub inline fn Step.key(self) -> u32 { @signed_gap.bits() }

// A card's steps run from `start` up to `end` in the history's list.
pub data Trail { card: CardId, start: Size, end: Size, last_day: Day, first_recalled: Bool }

// The trails are in order of card, so that how the log interleaves cards can't change a fit.
pub type History { pub readonly trails: List<Trail> = [], pub readonly steps: List<Step> = [] }
  claim are_laid_out(@trails, @steps.size)

History is Equal

pub fn History.new(take trails: List<Trail>, take steps: List<Step>) -> History {
  proved require are_laid_out(trails, steps.size)

  History { trails, steps }
}

pub inline fn History.steps_of(self, trail: Trail) -> [Step] {
  proved require trail.start <= trail.end <= @steps.size

  @steps[trail.start..trail.end]
}

pub fn History.trail_of(self, card: CardId) -> Trail? {
  claim if result is some(trail) {
    trail.card == card and @trails.has(trail)
  } else {
    every trail in @trails { trail.card != card }
  }

  // If she has seen a run of ids with no gaps, the card is this far along.
  first = try @trails.first()
  if card.checked_sub(first.card) is some(at)
      and @trails.get(at) is some(trail)
      and trail.card == card {
    return trail
  }

  if card > @trails[@trails.size - 1].card { return none }
  found = @trails[@trails.partition_point(other => other.card < card)]
  if found.card == card { found } else { none }
}

// The card's stability after its last review.
pub fn History.stability(self, trail: Trail, model: Model) -> Stability {
  require trail.start <= trail.end <= @steps.size
  claim identical(result, stability_after(@steps_of(trail), trail.first_recalled, model))

  var stability = model.first_stability(trail.first_recalled)
  steps = @steps_of(trail)
  for step in steps {
    stability = model.next_stability(stability, step.gap(), step.recalled())
  }

  stability
}

// The plain way, by sorting. grouping.stet has the fast one.
pub fn plain_history_of(reviews: [Review]) -> History {
  claim result.follows(reviews)

  // The second sort is stable, so each card's reviews stay in order of day.
  var sorted = copy reviews
  sorted.sort_by_int(review => Int(review.day))
  sorted.sort_by_int(review => review.card)
  prove have_same_reviews(sorted, reviews)

  var trails = List<Trail>(), steps = List<Step>()
  for at, review in sorted {
    invariant are_laid_out(trails, steps.size) and trails.size <= at and steps.size <= at
    invariant hold_walks(trails, steps, sorted[..at])
    invariant every i in 0..trails.size - 1 { trails[i].end <= trails[trails.size - 1].start }

    // The last trail is the one that the review before this went into.
    invariant if at > 0 {
      trails.size > 0
        and trails[trails.size - 1].card == sorted[at - 1].card
        and trails[trails.size - 1].last_day == sorted[at - 1].day
    }

    if edit trails.last() is some(trail) and trail.card == review.card {
      if review.day != trail.last_day {
        steps.push(Step(Int(review.day) - Int(trail.last_day), review.recalled))
        trail.end = steps.size
        trail.last_day = review.day
      } else if not review.recalled {
        if trail.start == trail.end {
          trail.first_recalled = false
        } else {
          steps[trail.end - 1] = steps[trail.end - 1].as_lapse()
        }
      }
    } else {
      trails.push(Trail {
        card: review.card,
        start: steps.size,
        end: steps.size,
        last_day: review.day,
        first_recalled: review.recalled,
      })
    }
  }

  proof walks_are_tracks(sorted, reviews)
  History { trails, steps }
}

// The terms that the claims use.

// What a log says about one card.
pub spec data Track { first_day: Day, last_day: Day, first_recalled: Bool, steps: List<Step> }

// Goes through the calendar a day at a time, and takes one review of the card on each. So this
// doesn't depend on any sorting or grouping. A card that she has never seen has no track.
pub spec fn track_of(reviews: [Review], card: CardId) -> Track? {
  opaque

  claim is_span_of(result, reviews, card, Day.max_value() + 1)

  track_before(reviews, card, Day.max_value() + 1)
}

spec fn track_before(reviews: [Review], card: CardId, day: Int) -> Track? {
  decreases day - Day.min_value()
  claim is_span_of(result, reviews, card, day)

  if day <= Day.min_value() { return none }
  earlier = track_before(reviews, card, day - 1)
  if review_on(reviews, card, day - 1) is some(review) {
    after_review(earlier, review)
  } else {
    earlier
  }
}

// A track runs from the card's first day to its last, of those before `end`.
pub spec fn is_span_of(track: Track?, reviews: [Review], card: CardId, end: Int) -> Bool {
  own = track else return every review in reviews { review.card != card or review.day >= end }
  own.first_day <= own.last_day < end
    and (own.steps.size == 0) == (own.first_day == own.last_day)
    and (any review in reviews { review.card == card and review.day == own.last_day })
    and (any review in reviews { review.card == card and review.day == own.first_day })
    and every review in reviews {
      if review.card == card and review.day < end { own.first_day <= review.day <= own.last_day }
    }
}

pub spec fn stability_after(steps: [Step], first_recalled: Bool, model: Model) -> Stability {
  last = steps.last() else return model.first_stability(first_recalled)
  before = stability_after(steps[..steps.size - 1], first_recalled, model)
  model.next_stability(before, last.gap(), last.recalled())
}

// The review that counts for a day is a lapse, if the card had one.
spec fn review_on(reviews: [Review], card: CardId, day: Int) -> Review? {
  reviews.first_where(review => review.card == card and review.day == day and not review.recalled)
    else reviews.first_where(review => review.card == card and review.day == day)
}

pub spec fn after_review(track: Track?, review: Review) -> Track? {
  Review { day, recalled, .. } = review
  before = track
    else return Track { first_day: day, last_day: day, first_recalled: recalled, steps: [] }
  if day <= before.last_day { return before }
  Track { ..before, last_day: day, steps: before.steps + [Step(day - before.last_day, recalled)] }
}

// Each card that has a track has a trail that holds it, and no other card has a trail.
pub spec fn History.follows(self, reviews: [Review]) -> Bool {
  (every trail in @trails { holds(trail, @steps, track_of(reviews, trail.card)) })
    and every card: CardId { track_of(reviews, card) is none or has_trail(@trails, card) }
}

pub spec fn has_trail(trails: [Trail], card: CardId) -> Bool {
  any trail in trails { trail.card == card }
}

pub spec fn holds(trail: Trail, steps: [Step], track: Track?) -> Bool {
  track is some(own)
    and trail.first_recalled == own.first_recalled
    and trail.last_day == own.last_day
    and trail.start <= trail.end <= steps.size
    and identical(steps[trail.start..trail.end], own.steps)
}

// The trails are in order of card, and their steps follow each other with no gaps.
pub spec fn are_laid_out(trails: [Trail], steps: Int) -> Bool {
  (every j in 0..trails.size {
    every i in 0..j { trails[i].card < trails[j].card }
  })
    and (every at, trail in trails {
      trail.start == start_of(trails, at) and trail.start <= trail.end <= steps
    })
    and steps == start_of(trails, trails.size)
}

pub spec fn start_of(trails: [Trail], at: Int) -> Int {
  if 0 < at <= trails.size { trails[at - 1].end } else { 0 }
}
