// Turns a log of reviews into one trail for each card, which is what a replay reads.

import ./model { Model, Stability }

pub type CardId = Int

// A date in the learner's own calendar, counted in days from any date that the app likes.
pub type Day = i32

pub data Review { card: CardId, day: Day, recalled: Bool }

// The number of days between two different Days.
pub type Gap = F32 where 1.0 <= it <= 4_294_967_296.0

// A review that isn't a card's first, with the gap since the one before.
pub data Step { gap: Gap, recalled: Bool }

pub data Trail { card: CardId, first_recalled: Bool, steps: List<Step>, last_day: Day }

// Returns the trails in order of card, so that how the log interleaves cards can't change a fit.
pub fn trails_of(reviews: [Review]) -> List<Trail> {
  // The sorts are stable, so a card's reviews on one day stay in the order that they were given.
  var sorted = copy reviews
  sorted.sort_by_int(review => Int(review.day))
  sorted.sort_by_int(review => review.card)

  var trails = List<Trail>()
  for review in sorted {
    if edit trails.last() is some(trail) and trail.card == review.card {
      trail.add(review)
    } else {
      trails.push(Trail {
        card: review.card,
        first_recalled: review.recalled,
        steps: [],
        last_day: review.day,
      })
    }
  }

  trails
}

fn Trail.add(edit self, review: Review) {
  // A second try on the same day says little about what she'll remember tomorrow.
  if review.day == @last_day { return }
  @steps.push(Step { gap: F32(Int(review.day) - Int(@last_day)), recalled: review.recalled })
  @last_day = review.day
}

// The card's stability after its last review.
pub fn Trail.stability(self, model: Model) -> Stability {
  var stability = model.first_stability(@first_recalled)
  for step in @steps {
    stability = model.next_stability(stability, step.gap, step.recalled)
  }

  stability
}
