// Why the shortcuts that Chains takes give the same answers as following parent links.

part of chains

proof fn depth_is_stored(chains: Chains, at: Int) {
  decreases at
  claim if 0 <= at < chains.slots.size { chains.slots[at].depth == chains.depth_of(at) }

  if chains.parent(at) is some(parent) { depth_is_stored(chains, parent) }
}

proof fn follow_ends_at_root(chains: Chains, at: Int, steps: Int) {
  decreases at
  claim (chains.follow(at, steps) is not none) == (0 <= steps <= chains.depth_of(at))

  if chains.parent(at) is some(parent) { follow_ends_at_root(chains, parent, steps - 1) }
}

// Steps that stay within a chain can be taken all at once.
proof fn follow_chain(chains: Chains, at: Int, skipped: Int, steps: Int) {
  require 0 <= at < chains.slots.size, 0 <= skipped <= steps, skipped <= at - chains.slots[at].top

  claim chains.follow(at, steps) == chains.follow(at - skipped, steps - skipped)
  claim chains.slots[at - skipped].top == chains.slots[at].top
  claim chains.slots[at - skipped].exit == chains.slots[at].exit

  if skipped > 0 { follow_chain(chains, at - 1, skipped - 1, steps - 1) }
}

// The first position on the way up from `at` that doesn't come after `limit`.
spec fn Chains.nearest_up_to(self, at: Int, limit: Int) -> Int? {
  decreases at

  if at <= limit { at } else { @nearest_up_to(try @parent(at), limit) }
}

proof fn skip_chain(chains: Chains, at: Int, limit: Int) {
  require 0 <= at < chains.slots.size

  spec slot = chains.slots[at]

  claim chains.nearest_up_to(at, limit)
    == if slot.top <= limit {
      min(at, limit)
    } else if slot.exit == slot.top {
      none
    } else {
      chains.nearest_up_to(slot.exit, limit)
    }

  if slot.top < at { skip_chain(chains, at - 1, limit) }
}

pub proof fn above_is_transitive(chains: Chains, top: Int, middle: Int, bottom: Int) {
  decreases bottom
  claim if chains.is_above(top, middle) and chains.is_above(middle, bottom) {
    chains.is_above(top, bottom)
  }

  if chains.parent(bottom) is some(parent) { above_is_transitive(chains, top, middle, parent) }
}

// Whatever comes between a node and one of its descendants is its descendant too.
pub proof fn between_is_below(chains: Chains, top: Int, at: Int, bottom: Int) {
  decreases (max(bottom, 0), max(at, 0))
  claim if chains.is_above(top, bottom) and top <= at <= bottom { chains.is_above(top, at) }

  if chains.is_above(top, bottom) and top < at < bottom and chains.parent(bottom) is some(parent) {
    if at <= parent {
      between_is_below(chains, top, at, parent)
    } else if chains.parent(at) is some(inner) {
      between_is_below(chains, top, inner, bottom)
    }
  }
}

proof fn subtree_is_a_block(chains: Chains, top: Int, bottom: Int) {
  require chains.fork_of(top, bottom) == top, top <= bottom

  claim every at in top + 1..=bottom {
    parent_in(chains.slots, at) is some(parent) and parent >= top
  } by {
    between_is_below(chains, top, at, bottom)
  }
}

pub proof fn block_is_a_subtree(chains: Chains, top: Int, bottom: Int) {
  require top <= bottom
  require every at in top + 1..=bottom { chains.parent(at) is some(parent) and parent >= top }

  decreases bottom - top
  claim chains.is_above(top, bottom)

  if top < bottom and chains.parent(bottom) is some(parent) {
    block_is_a_subtree(chains, top, parent)
  }
}

pub proof fn fork_is_deepest(chains: Chains, at: Int, other: Int, top: Int) {
  decreases at
  claim (chains.is_above(top, at) and chains.is_above(top, other))
    == (chains.fork_of(at, other) is some(fork) and chains.is_above(top, fork))

  above_is_transitive(chains, top, at, other)
  if chains.parent(at) is some(parent) { fork_is_deepest(chains, parent, other, top) }
}

pub proof fn fork_is_symmetric(chains: Chains, a: Int, b: Int) {
  claim chains.fork_of(a, b) == chains.fork_of(b, a)
}

proof fn fork_is_nearest_up_to(chains: Chains, earlier: Int, later: Int) {
  decreases later
  require earlier <= later

  claim chains.fork_of(later, earlier) == chains.nearest_up_to(later, earlier)

  if earlier < later and chains.parent(later) is some(parent) {
    if earlier <= parent {
      fork_is_nearest_up_to(chains, earlier, parent)
    } else {
      between_is_below(chains, parent, earlier, later)
    }
  }
}

// Of three positions in order, the outer two fork where the middle one forks from one of them.
proof fn fork_of_outer_pair(chains: Chains, a: Int, b: Int, c: Int) {
  require a <= b <= c

  claim if chains.fork_of(a, c) is some(fork) {
    chains.fork_of(a, b) == fork or chains.fork_of(b, c) == fork
  }

  if chains.fork_of(a, c) is some(fork) {
    between_is_below(chains, fork, b, c)
    fork_is_deepest(chains, a, b, fork)

    // Both inner forks are above b, so the earlier of them is above all three positions.
    if chains.fork_of(a, b) is some(left) and chains.fork_of(b, c) is some(right) {
      between_is_below(chains, min(left, right), max(left, right), b)
      fork_is_deepest(chains, a, c, min(left, right))
    }
  }
}

// A list that has the chosen positions and their neighbors' forks has the fork of any two of them.
pub proof fn neighbors_are_enough(
  chains: Chains,
  chosen: [Int],
  kept: [Int],
  first: Int,
  last: Int,
) {
  require chosen.is_sorted(), 0 <= first <= last < chosen.size
  require every at in chosen { kept.has(at) }
  require every i in 1..chosen.size { chains.keeps_fork(kept, chosen[i - 1], chosen[i]) }

  claim chains.keeps_fork(kept, chosen[first], chosen[last])
  claim chains.keeps_fork(kept, chosen[last], chosen[first])

  if first < last {
    neighbors_are_enough(chains, chosen, kept, first, last - 1)
    fork_of_outer_pair(chains, chosen[first], chosen[last - 1], chosen[last])
  }
}

// Moving down from a position doesn't change its fork with another, unless it was that fork.
proof fn fork_from_below(chains: Chains, top: Int, at: Int, other: Int) {
  decreases at
  claim if chains.is_above(top, at) and not chains.is_above(top, other) {
    chains.fork_of(at, other) == chains.fork_of(top, other)
  }

  above_is_transitive(chains, top, at, other)
  if chains.parent(at) is some(parent) { fork_from_below(chains, top, parent, other) }
}

// The forks between forks add nothing, since each is also the fork of two chosen positions.
pub proof fn forks_are_closed(chains: Chains, chosen: [Int], kept: [Int], x: Int, y: Int) {
  require kept.has(x), kept.has(y)
  require any a in chosen { chains.is_above(x, a) }
  require any b in chosen { chains.is_above(y, b) }
  require every a in chosen {
    every b in chosen { chains.keeps_fork(kept, a, b) }
  }

  claim chains.keeps_fork(kept, x, y)

  if chosen.find_where(a => chains.is_above(x, a)) is some(i)
      and chosen.find_where(b => chains.is_above(y, b)) is some(j) {
    spec a = chosen[i]
    spec b = chosen[j]

    // Move each of the two down to a chosen position.
    fork_from_below(chains, x, a, b)
    fork_from_below(chains, y, b, x)
    fork_is_symmetric(chains, x, b)
  }
}

// In an ordered list, a position's ancestors are those of its fork with the one before it.
pub proof fn fork_with_previous_is_nearest(chains: Chains, kept: [Int], i: Int) {
  require is_increasing(kept), 0 <= i < kept.size

  claim every j in 0..kept.size {
    (j != i and chains.is_above(kept[j], kept[i]))
      == (i > 0
        and chains.fork_of(kept[i - 1], kept[i]) is some(fork)
        and chains.is_above(kept[j], fork))
  } by {
    if i > 0 {
      between_is_below(chains, kept[j], kept[i - 1], kept[i])
      fork_is_deepest(chains, kept[i - 1], kept[i], kept[j])
    }
  }
}
