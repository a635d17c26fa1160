// Why the shortcuts that Chains takes give the same answers as following parent links.

part of chains

proof fn depth_is_stored(chains: Chains, at: Int) {
  decreases at
  claim if 0 <= at < chains.slots.size { chains.slots[at].depth == chains.depth_of(at) }

  if chains.parent(at) is some(parent) { depth_is_stored(chains, parent) }
}

proof fn follow_ends_at_root(chains: Chains, at: Int, steps: Int) {
  decreases at
  claim (chains.follow(at, steps) is not none) == (0 <= steps <= chains.depth_of(at))

  if chains.parent(at) is some(parent) { follow_ends_at_root(chains, parent, steps - 1) }
}

// Steps that stay within a chain can be taken all at once.
proof fn follow_chain(chains: Chains, at: Int, skipped: Int, steps: Int) {
  require 0 <= at < chains.slots.size, 0 <= skipped <= steps, skipped <= at - chains.slots[at].top

  claim chains.follow(at, steps) == chains.follow(at - skipped, steps - skipped)
  claim chains.slots[at - skipped].top == chains.slots[at].top
  claim chains.slots[at - skipped].exit == chains.slots[at].exit

  prove is_linked(chains.slots, at)

  if skipped > 0 { follow_chain(chains, at - 1, skipped - 1, steps - 1) }
}

// The first position on the way up from `at` that doesn't come after `limit`.
spec fn Chains.nearest_up_to(self, at: Int, limit: Int) -> Int? {
  decreases at

  if at <= limit { at } else { @nearest_up_to(try @parent(at), limit) }
}

proof fn skip_chain(chains: Chains, at: Int, limit: Int) {
  require 0 <= at < chains.slots.size

  spec slot = chains.slots[at]

  claim chains.nearest_up_to(at, limit)
    == if slot.top <= limit {
      min(at, limit)
    } else if slot.exit == slot.top {
      none
    } else {
      chains.nearest_up_to(slot.exit, limit)
    }

  prove is_linked(chains.slots, at)
  if slot.top < at { skip_chain(chains, at - 1, limit) }
}

proof fn above_is_transitive(chains: Chains, top: Int, middle: Int, bottom: Int) {
  decreases bottom
  claim if chains.is_above(top, middle) and chains.is_above(middle, bottom) {
    chains.is_above(top, bottom)
  }

  if chains.parent(bottom) is some(parent) { above_is_transitive(chains, top, middle, parent) }
}

// Whatever comes between a node and one of its descendants is its descendant too.
proof fn between_is_below(chains: Chains, top: Int, at: Int, bottom: Int) {
  decreases (max(bottom, 0), max(at, 0))
  claim if chains.is_above(top, bottom) and top <= at <= bottom { chains.is_above(top, at) }

  if chains.is_above(top, bottom) and top < at < bottom and chains.parent(bottom) is some(parent) {
    if at <= parent {
      between_is_below(chains, top, at, parent)
    } else if chains.parent(at) is some(inner) {
      between_is_below(chains, top, inner, bottom)
    }
  }
}

proof fn subtree_is_a_run(chains: Chains, top: Int, bottom: Int) {
  require chains.fork_of(top, bottom) == top, top <= bottom

  claim every at in top + 1..=bottom {
    parent_in(chains.slots, at) is some(parent) and parent >= top
  } by {
    fork_is_deepest(chains, top, bottom, top)
    between_is_below(chains, top, at, bottom)
  }
}

pub proof fn fork_is_deepest(chains: Chains, at: Int, other: Int, top: Int) {
  decreases at
  claim (chains.is_above(top, at) and chains.is_above(top, other))
    == (chains.fork_of(at, other) is some(fork) and chains.is_above(top, fork))

  above_is_transitive(chains, top, at, other)
  if chains.parent(at) is some(parent) { fork_is_deepest(chains, parent, other, top) }
}

proof fn fork_is_symmetric(chains: Chains, a: Int, b: Int) {
  claim chains.fork_of(a, b) == chains.fork_of(b, a)

  if chains.fork_of(a, b) is some(fork) { fork_is_deepest(chains, b, a, fork) }
  if chains.fork_of(b, a) is some(fork) { fork_is_deepest(chains, a, b, fork) }
}

proof fn fork_is_nearest_up_to(chains: Chains, earlier: Int, later: Int) {
  decreases later
  require earlier <= later

  claim chains.fork_of(later, earlier) == chains.nearest_up_to(later, earlier)

  if earlier < later and chains.parent(later) is some(parent) {
    if earlier <= parent {
      fork_is_nearest_up_to(chains, earlier, parent)
    } else {
      between_is_below(chains, parent, earlier, later)
    }
  }
}
