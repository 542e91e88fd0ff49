// Merges trails that begin with the same steps, so that those steps are replayed only once. A
// learner who keeps to a schedule has many such cards.

import ./history { History, Step, Trail }

// Steps that some cards have in common. The cards' memory before them is the one that was last
// left at level `from` of a stack, and their memory afterward goes at level `to`. That's one level
// higher, unless no later branch needs the old memory.
pub data Branch { steps: [Step], cards: Size, from: Size, to: Size }

// The cards up to `end` have their first `depth` steps in common.
data Fork { end: Size, depth: Size }

// Returns each branch before those that grow from it. Level 0 starts as the memory of a card that
// has had no steps.
pub fn branches_of(history: History, trails: [Trail]) -> List<Branch> {
  require trails.size <= u32.max_value()
  proved require are_within(trails, history)
  claim every at, branch in result {
    branch.cards <= trails.size
      and branch.from <= level_before(at, result)
      and branch.to <= branch.from + 1
  }

  claim terminates

  var cards = List.filled_by(trails.size, trail => card_of(0, trail))
  sort_by_step(edit cards, 0, history, trails)

  var branches = List<Branch>(), forks: List<Fork> = [Fork { end: cards.size, depth: 0 }]
  var at: Size = 0
  while at < cards.size {
    invariant if at < cards.size {
      forks.size > 0 and forks[0].end == cards.size and at < forks[forks.size - 1].end
    }

    invariant are_nested(forks)
      and every fork in forks { fork.end <= cards.size and fork.depth <= history.steps.size }
    invariant every fork in forks {
      every i in at..fork.end { is_keyed_at(fork.depth, cards[i], trails) }
    }

    invariant forks.size <= level_before(branches.size, branches) + 1

    decreases (cards.size - at, history.steps.size - (forks.last()?.depth else 0))

    from = forks.size - 1
    fork = forks[from]
    key = key_of(cards[at])
    var end = at + 1
    while end < fork.end and key_of(cards[end]) == key { end += 1 }

    if end == fork.end { _ = forks.pop() }

    steps = history.steps_of(trails[trail_of(cards[at])])[fork.depth..]
    if key == no_step {
      at = end
    } else if end == at + 1 {
      branches.push(Branch { steps, cards: 1, from, to: forks.size })
      at = end
    } else {
      branches.push(Branch { steps: steps[..1], cards: end - at, from, to: forks.size })
      forks.push(Fork { end, depth: fork.depth + 1 })
      sort_by_step(edit cards[at..end], fork.depth + 1, history, trails)
    }
  }

  branches
}

// A card's next step and the position of its trail, in one word so that they sort quickly.
type Card = u64

const no_step: u32 = 0

inline fn card_of(key: u32, trail: Int) -> Card {
  claim key_of(result) == key and trail_of(result) == trail

  (u64(key) << 32) | u64(u32(trail))
}

inline fn key_of(card: Card) -> u32 { u32(card >> 32) }
inline fn trail_of(card: Card) -> Size { Size(card & 0xffff_ffff) }

fn sort_by_step(edit cards: [Card], depth: Size, history: History, trails: [Trail]) {
  proved require are_within(trails, history)
    and every card in cards { has_steps(depth, card, trails) }
  claim cards.size == old cards.size and every card in cards { is_keyed_at(depth, card, trails) }

  for edit card in cards {
    trail = trails[trail_of(card)]
    at = trail.start + depth
    card = card_of(if at < trail.end { history.steps[at].key() } else { no_step }, trail_of(card))
  }

  cards.sort()
}

// The terms that the claims use.

pub spec fn are_within(trails: [Trail], history: History) -> Bool {
  every trail in trails { trail.start <= trail.end <= history.steps.size }
}

// The highest level that a branch can grow from.
pub spec fn level_before(at: Int, branches: [Branch]) -> Int {
  if branches.get(at - 1) is some(branch) { branch.to } else { 0 }
}

spec fn are_nested(forks: [Fork]) -> Bool {
  every j in 0..forks.size {
    every i in 0..j {
      forks[i].end > forks[j].end and forks[i].depth < forks[j].depth
    }
  }
}

spec fn has_steps(count: Int, card: Card, trails: [Trail]) -> Bool {
  trails.get(trail_of(card)) is some(trail) and trail.start + count <= trail.end
}

spec fn is_keyed_at(depth: Int, card: Card, trails: [Trail]) -> Bool {
  has_steps(depth + Int(key_of(card) != no_step), card, trails)
}
