// A forgetting model: how a card's memory fades, and how each review changes it.
//
// The formulas use only arithmetic and square roots, which round the same way in a vector lane as
// in scalar code.

pub const min_stability: F32 = 0.125

// A century. Without a ceiling, a long run of successes would overflow.
pub const max_stability: F32 = 36_500.0

// The number of days after a review at which the chance of recall has fallen to 90%.
pub type Stability = F32 where min_stability <= it <= max_stability

pub type Factor = F32 where 0.0 <= it <= max_stability

// A number of days since a card's last review. The limit is beyond any calendar or forecast.
pub type Gap = F32 where 0.0 <= it <= 1e18

// The defaults describe a typical learner.
pub data Model {
  // The stability of a card that she got right the first time that she saw it.
  known_stability: Stability = 4.0,
  // The stability of a card that she got wrong the first time.
  unknown_stability: Stability = 1.0,
  // A success on the day that a card is due multiplies its stability by about 1 + growth.
  growth: Factor = 1.5,
  // A lapse leaves this times the square root of the stability.
  lapse_factor: Factor = 0.7,
}

pub data Chances { recall: F32, lapse: F32 }

// The chances of each outcome, `gap` days after a card's last review. Neither is worked out as one
// minus the other, which would round a tiny chance to zero.
pub fn chances(stability: Stability, gap: Gap) -> Chances {
  claim 0.0 <= result.recall <= 1.001 and 0.0 <= result.lapse <= 1.001

  half_life = 9.0 * stability
  scale = 1.0 / (half_life + gap)
  Chances { recall: half_life * scale, lapse: gap * scale }
}

pub fn Model.first_stability(self, recalled: Bool) -> Stability {
  if recalled { @known_stability } else { @unknown_stability }
}

// The closer a card was to being forgotten, the more a success strengthens it.
pub fn Model.next_stability(self, stability: Stability, gap: Gap, recalled: Bool) -> Stability {
  // Under one model, a success never weakens a card, and a lapse never strengthens it.
  claim if recalled { result >= stability } else { result <= stability }
  claim never panics

  if recalled {
    grown = stability * (1.0 + 10.0 * @growth * chances(stability, gap).lapse)
    if grown < max_stability { grown } else { max_stability }
  } else {
    left = @lapse_factor * stability.sqrt()
    if left > stability { stability } else if left > min_stability { left } else { min_stability }
  }
}

// The number of days from a card's last review until it's due.
pub fn interval(stability: Stability) -> Int {
  claim 1 <= result <= 36_500
  claim result == 1 or F32(result) == stability.round()
  claim result > 1 or stability < 1.501
  claim never panics

  max(1, stability.round().to_int() else panic("a stability is finite"))
}
