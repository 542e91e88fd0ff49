// Merges trails that begin with the same steps, so that those steps are replayed only once. A
// learner who keeps to a schedule has many such cards.

import ./history { History, Step, Trail }

// Steps that some cards have in common. The cards' memory before them is the one that was last
// left at level `from` of a stack, and their memory afterward goes at level `to`. That's one level
// higher, unless no later branch needs the old memory.
pub data Branch { steps: [Step], cards: Size, from: Size, to: Size }

// The cards up to `end` have their first `depth` steps in common.
data Fork { end: Size, depth: Size }

// Returns each branch before those that grow from it. Level 0 starts as the memory of a card that
// has had no steps.
pub fn branches_of(history: History, trails: [Trail]) -> List<Branch> {
  require trails.size <= u32.max_value()
  proved require are_within(trails, history)
  claim every at, branch in result {
    branch.cards <= trails.size
      and branch.from <= level_before(at, result)
      and branch.to <= branch.from + 1
  }

  claim terminates

  var keys = List.filled_by(trails.size, trail => key_of(0, trail))
  sort_by_step(edit keys, 0, history, trails)

  var branches = List<Branch>(), forks: List<Fork> = [Fork { end: keys.size, depth: 0 }]
  var at: Size = 0
  while at < keys.size {
    invariant if at < keys.size {
      forks.size > 0 and forks[0].end == keys.size and at < forks[forks.size - 1].end
    }

    invariant are_nested(forks)
      and every fork in forks { fork.end <= keys.size and fork.depth <= history.steps.size }
    invariant every fork in forks {
      every i in at..fork.end { is_keyed_at(fork.depth, keys[i], trails) }
    }

    invariant forks.size <= level_before(branches.size, branches) + 1

    decreases (keys.size - at, history.steps.size - (forks.last()?.depth else 0))

    from = forks.size - 1
    fork = forks[from]
    next_step = next_step_of(keys[at])
    var end = at + 1
    while end < fork.end and next_step_of(keys[end]) == next_step { end += 1 }

    if end == fork.end { _ = forks.pop() }

    steps = history.steps_of(trails[trail_of(keys[at])])[fork.depth..]
    if next_step == no_step {
      at = end
    } else if end == at + 1 {
      branches.push(Branch { steps, cards: 1, from, to: forks.size })
      at = end
    } else {
      branches.push(Branch { steps: steps[..1], cards: end - at, from, to: forks.size })
      forks.push(Fork { end, depth: fork.depth + 1 })
      sort_by_step(edit keys[at..end], fork.depth + 1, history, trails)
    }
  }

  branches
}

// A card's next step and the position of its trail, in one word so that they sort quickly.
type SortKey = u64

const no_step: u32 = 0

inline fn key_of(next_step: u32, trail: Int) -> SortKey {
  claim next_step_of(result) == next_step and trail_of(result) == trail

  (u64(next_step) << 32) | u64(u32(trail))
}

inline fn next_step_of(key: SortKey) -> u32 { u32(key >> 32) }
inline fn trail_of(key: SortKey) -> Size { Size(key & 0xffff_ffff) }

fn sort_by_step(edit keys: [SortKey], depth: Size, history: History, trails: [Trail]) {
  proved require are_within(trails, history) and every key in keys { has_steps(depth, key, trails) }
  claim keys.size == old keys.size and every key in keys { is_keyed_at(depth, key, trails) }

  for edit key in keys {
    trail = trails[trail_of(key)]
    at = trail.start + depth
    key = key_of(if at < trail.end { history.steps[at].key() } else { no_step }, trail_of(key))
  }

  keys.sort()
}

// The terms that the claims use.

pub spec fn are_within(trails: [Trail], history: History) -> Bool {
  every trail in trails { trail.start <= trail.end <= history.steps.size }
}

// The highest level that a branch can grow from.
pub spec fn level_before(at: Int, branches: [Branch]) -> Int {
  if branches.get(at - 1) is some(branch) { branch.to } else { 0 }
}

spec fn are_nested(forks: [Fork]) -> Bool {
  every j in 0..forks.size {
    every i in 0..j {
      forks[i].end > forks[j].end and forks[i].depth < forks[j].depth
    }
  }
}

spec fn has_steps(count: Int, key: SortKey, trails: [Trail]) -> Bool {
  trails.get(trail_of(key)) is some(trail) and trail.start + count <= trail.end
}

spec fn is_keyed_at(depth: Int, key: SortKey, trails: [Trail]) -> Bool {
  has_steps(depth + Int(next_step_of(key) != no_step), key, trails)
}
