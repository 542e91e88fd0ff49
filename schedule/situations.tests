// Made-up situations, for comparing the fast simulation with the plain one.

import random

import ../memory/model { Model, Stability }
import ../memory/timeline { up_to_date }
import ./progress { Memory, Progress, Standing }
import ./rides { Rides }
import ./session { Card, Seconds }

// Seen and unseen cards are mixed, some take no time, and some are long overdue.
pub fn any_progress(model: Model, deck_size: Size, seed: Int) -> Progress {
  var rng = random.new(seed)
  (shortest, spread) = (rng.below(6), 1 + rng.below(30))
  (seen, idle_days) = (rng.float(), 1 + rng.below(1 << rng.below(10)))
  standings = List.filled_by(deck_size, at => Standing {
    card: Card {
      id: 1_000 - 7 * at,
      review_seconds: shortest + rng.below(spread),
      learning_seconds: rng.below(45),
    },
    memory: if rng.chance(seen) {
      Memory(Stability(F32(1 + rng.below(200)) / 8.0), -50 - rng.below(idle_days))
    } else {
      none
    },
  })

  Progress {
    today: -50,
    model,
    models: up_to_date([], model, -50),
    standings,
    started_today: rng.below(4),
    first_recall: rng.float(),
  }
}

// Some days have no ride, and some rides have no room.
pub fn any_rides(seed: Int) -> Rides {
  var rng = random.new(seed)
  longest = 1 << rng.between(4, 10)
  Rides {
    today: any_day(edit rng, longest),
    timetable: List.filled_by(1 + rng.below(7), _ => any_day(edit rng, longest)),
  }
}

fn any_day(edit rng: random.Rng, longest: Int) -> List<Seconds> {
  List.filled_by(rng.below(4), _ => if rng.chance(0.1) { 0 } else { rng.below(longest) })
}
