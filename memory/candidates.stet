// The models that a fit chooses among.

import ./model { Factor, Model, Stability }

// A replay starts its likelihood at the weight, and needs that to be at least 2^-40.
pub type Weight = F32 where 1e-12 <= it <= 1.0

// The weight says how plausible the model is before any review has been seen. Without it, a
// beginner's first five successes would pick the most optimistic model of all.
pub data Candidate { model: Model, weight: Weight = 1.0 }

// Each list has the typical learner's value at this position.
const typical = 3
pub const known_stabilities: [Stability; 8] = [0.5, 1.0, 2.0, 4.0, 7.0, 12.0, 20.0, 40.0]
pub const unknown_stabilities: [Stability; 8] = [0.125, 0.25, 0.5, 1.0, 1.5, 2.5, 4.0, 7.0]
pub const growths: [Factor; 8] = [0.4, 0.7, 1.1, 1.5, 2.0, 2.7, 3.6, 5.0]
pub const lapse_factors: [Factor; 8] = [0.15, 0.3, 0.5, 0.7, 1.0, 1.4, 2.0, 3.0]

// Returns 4,096 models, whose weights fall off like a bell curve around the typical learner's.
// estimate.stet relies on their order.
pub fn standard_candidates() -> List<Candidate> {
  var candidates = List<Candidate>()
  for a, known_stability in known_stabilities {
    for b, unknown_stability in unknown_stabilities {
      for c, growth in growths {
        for d, lapse_factor in lapse_factors {
          distance_squared = [a, b, c, d].sum(at => (at - typical) * (at - typical))
          candidates.push(Candidate {
            model: Model { known_stability, unknown_stability, growth, lapse_factor },
            weight: Weight.of(F32(1).ldexp(-distance_squared).sqrt())
              else panic("it's at least 2^-32"),
          })
        }
      }
    }
  }

  candidates
}
