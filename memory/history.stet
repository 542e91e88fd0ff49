// Turns a log of reviews into one trail for each card, which is what a replay reads.

import ./model { Model, Stability }

pub type CardId = Int

// A date in the learner's own calendar, counted in days from any date that the app likes.
pub type Day = i32

pub data Review { card: CardId, day: Day, recalled: Bool }

// A review that isn't a card's first. It's kept as the number of days since the one before, which
// is negated for a lapse.
pub type Step { signed_gap: F32 } where 1.0 <= signed_gap.abs() <= 4_294_967_296.0

Step is Equal

pub inline fn Step.new(gap: Int, recalled: Bool) -> Step {
  Step { signed_gap: F32(if recalled { gap } else { -gap }) }
}

pub inline fn Step.gap(self) -> F32 { @signed_gap.abs() }
pub inline fn Step.recalled(self) -> Bool { @signed_gap > 0.0 }

// Steps have the same key only if they're equal, and no key is 0.
pub inline fn Step.key(self) -> u32 { @signed_gap.bits() }

// A card's steps run from `start` up to `end` in the history's list.
pub data Trail { card: CardId, start: Size, end: Size, last_day: Day, first_recalled: Bool }

// The trails are in order of card, so that how the log interleaves cards can't change a fit.
pub data History { trails: List<Trail> = [], steps: List<Step> = [] }

pub inline fn History.steps_of(self, trail: Trail) -> [Step] { @steps[trail.start..trail.end] }

pub fn History.trail_of(self, card: CardId) -> Trail? {
  // If she has seen a run of ids with no gaps, the card is this far along.
  first = try @trails.first()
  if card.checked_sub(first.card) is some(at)
      and @trails.get(at) is some(trail)
      and trail.card == card {
    return trail
  }

  if card > @trails[@trails.size - 1].card { return none }
  found = @trails[@trails.partition_point(other => other.card < card)]
  if found.card == card { found } else { none }
}

// The card's stability after its last review.
pub fn History.stability(self, trail: Trail, model: Model) -> Stability {
  var stability = model.first_stability(trail.first_recalled)
  for step in @steps_of(trail) {
    stability = model.next_stability(stability, step.gap(), step.recalled())
  }

  stability
}

// The plain way, by sorting. grouping.stet has the fast one.
pub fn plain_history_of(reviews: [Review]) -> History {
  // The sorts are stable, so a card's reviews on one day stay in the order that they were given.
  var sorted = copy reviews
  sorted.sort_by_int(review => Int(review.day))
  sorted.sort_by_int(review => review.card)

  var trails = List<Trail>(), steps = List<Step>()
  for review in sorted {
    if edit trails.last() is some(trail) and trail.card == review.card {
      // A second try on the same day says little about what she'll remember tomorrow.
      if review.day == trail.last_day { continue }
      steps.push(Step(Int(review.day) - Int(trail.last_day), review.recalled))
      trail.end = steps.size
      trail.last_day = review.day
    } else {
      trails.push(Trail {
        card: review.card,
        start: steps.size,
        end: steps.size,
        last_day: review.day,
        first_recalled: review.recalled,
      })
    }
  }

  History { trails, steps }
}
