// The index itself: a forest that's cut into chains (a heavy path decomposition).
//
// A node is known here by its position in a depth-first order. Each subtree is one *block* of
// consecutive positions. A *chain* is some consecutive positions in which each is the parent of the
// next, so moving up a chain is a subtraction. If each node's largest child comes first, then
// leaving a chain at least doubles the size of the subtree, so no climb leaves more than log2(size)
// chains.

part chains_lemmas

// Each position repeats its chain's top and exit, so that crossing a chain takes a single read.
// The exit is the top's parent, or the top itself if that's a root.
type Slot { top: u32, exit: u32, depth: u32 }

pub type Chains { slots: List<Slot> }
  claim every at in 0..@slots.size { is_linked(@slots, at) }

  // The order is depth first: nothing between a parent and its child links to before that parent.
  claim every child in 0..@slots.size {
    every other in 0..child {
      if parent_in(@slots, child) is some(parent) and parent < other {
        parent_in(@slots, other) is some(inner) and inner >= parent
      }
    }
  }

pub fn Chains.new(capacity: Size) -> Chains {
  claim result.size() == 0

  var slots = List<Slot>()
  slots.reserve_exact(capacity)
  Chains { slots }
}

pub fn Chains.size(self) -> Int { @slots.size }

// Adds the next node of a depth-first order, given its parent's position.
pub fn Chains.push(edit self, link: Int?) {
  require @can_come_next(link)

  claim @size() == (old self).size() + 1 and @parent((old self).size()) == link
  claim every other in 0..(old self).size() { @parent(other) == (old self).parent(other) }

  prove if link is some(parent) {
    every other in parent + 1..@size() {
      parent_in(@slots, other) is some(inner) and inner >= parent
    }
  } by {
    subtree_is_a_block(self, link else 0, @size() - 1)
  }

  proof depth_is_stored(self, link else 0)
  at = u32(@slots.size)
  slot = match link {
    none => Slot { top: at, exit: at, depth: 0 }
    some(parent) if parent + 1 == at => Slot { ..@slots[parent], depth: @slots[parent].depth + 1 }
    some(parent) => Slot { top: at, exit: u32(parent), depth: @slots[parent].depth + 1 }
  }

  @slots.push(slot)
}

// In a depth-first order, the next node is a root, or else its parent is at or above the last node.
pub fn Chains.can_come_next(self, link: Int?) -> Bool {
  claim result
    == (link is none or (link is some(top) and 0 <= top < @size() and @is_above(top, @size() - 1)))

  parent = link else return true
  0 <= parent < @slots.size and @common_ancestor(parent, @slots.size - 1) == parent
}

// The first position of each one's chain.
pub fn Chains.tops(self) -> List<Int> {
  claim result.size == @size() and every top in result { top >= 0 }

  @slots.map(slot => Int(slot.top))
}

pub fn Chains.depth(self, at: Int) -> Int {
  claim result == @depth_of(at)

  proof depth_is_stored(self, at)
  @slots[at].depth
}

// Returns the position that's `height` edges above another, or none if that's past the root.
pub fn Chains.ancestor(self, from: Int, height: Int) -> Int? {
  claim result == @follow(from, height)

  proof follow_ends_at_root(self, from, height)
  if not 0 <= height <= @depth(from) { return none }

  var at = from, left = height
  while left > at - @slots[at].top {
    invariant 0 <= at < @size() and 0 <= left and @follow(at, left) == @follow(from, height)
    decreases left

    proof follow_chain(self, at, at - @slots[at].top, left)
    left -= at - @slots[at].top + 1
    at = @slots[at].exit
  }

  proof follow_chain(self, at, left, left)
  at - left
}

// Returns the deepest position that's at or above both, or none if they're in separate trees.
//
// In a depth-first order, that's the later one's nearest ancestor that doesn't come after the
// earlier one. So only the later one has to climb.
pub fn Chains.common_ancestor(self, a: Int, b: Int) -> Int? {
  require 0 <= a < @size(), 0 <= b < @size()

  claim result == @fork_of(a, b)

  earlier = min(a, b)
  var at = max(a, b)
  proof fork_is_symmetric(self, a, b)
  proof fork_is_nearest_up_to(self, earlier, at)
  while @slots[at].top > earlier {
    invariant 0 <= at < @size() and @nearest_up_to(at, earlier) == @fork_of(a, b)
    decreases at

    proof skip_chain(self, at, earlier)
    slot = @slots[at]
    if slot.exit == slot.top { return none }
    at = slot.exit
  }

  proof skip_chain(self, at, earlier)
  min(at, earlier)
}

// Given positions in order, returns them and the common ancestor of every pair, in order and once
// each. It's enough to look at neighbors, since any pair's common ancestor is also that of two
// neighbors between them.
pub fn Chains.with_forks(self, chosen: [Int]) -> List<Int> {
  // A `proved require` on a `pub` function would be proved again in each user's release.
  require chosen.is_sorted()

  claim is_increasing(result) and result.size <= max(2 * chosen.size - 1, 0)
  claim every at in result { @is_fork_of(at, chosen) }
  claim every at in chosen { result.has(at) }
  claim every a in result {
    every b in result { @keeps_fork(result, a, b) }
  } by {
    forks_are_closed(self, chosen, result, a, b)
  }

  var kept = copy chosen
  for i in 1..chosen.size {
    // Each pair of neighbors adds at most one fork, which keeps the result under twice the choice.
    invariant kept.size < chosen.size + i
    invariant every at in kept { @is_fork_of(at, chosen) }
    invariant every j in 1..i { @keeps_fork(kept, chosen[j - 1], chosen[j]) }

    if @common_ancestor(chosen[i - 1], chosen[i]) is some(fork) { kept.push(fork) }
  }

  kept.sort()
  kept.dedup()
  prove every i in 0..chosen.size {
    every j in 0..chosen.size { @keeps_fork(kept, chosen[i], chosen[j]) }
  } by {
    neighbors_are_enough(self, chosen, kept, min(i, j), max(i, j))
  }

  kept
}

// The claims above are written in these terms, which follow one parent link at a time.

spec fn parent_in(slots: [Slot], at: Int) -> Int? {
  claim if result is some(parent) { 0 <= parent < at < slots.size }

  slot = try slots.get(at)
  if slot.top < at { at - 1 } else if slot.exit < at { Int(slot.exit) } else { none }
}

// Whether a slot agrees with its parent's.
spec fn is_linked(slots: [Slot], at: Int) -> Bool {
  slot = slots.get(at) else return false
  depth = if parent_in(slots, at) is some(parent) { slots[parent].depth + 1 } else { 0 }
  slot.exit <= slot.top <= at
    and slot.depth == depth
    and (slot.top == at or (slots[at - 1].top == slot.top and slots[at - 1].exit == slot.exit))
}

pub spec fn Chains.parent(self, at: Int) -> Int? { parent_in(@slots, at) }

pub spec fn Chains.depth_of(self, at: Int) -> Int {
  decreases at
  claim 0 <= result <= max(at, 0)

  if @parent(at) is some(parent) { @depth_of(parent) + 1 } else { 0 }
}

pub spec fn Chains.follow(self, at: Int, steps: Int) -> Int? {
  claim if result is some(end) { end == at or 0 <= end < at }

  if steps < 0 { none } else if steps == 0 { at } else { @follow(try @parent(at), steps - 1) }
}

// Whether `top` is `at` or one of its ancestors.
pub spec fn Chains.is_above(self, top: Int, at: Int) -> Bool {
  decreases at
  claim if result { top == at or 0 <= top < at < @slots.size }

  top == at or (@parent(at) is some(parent) and @is_above(top, parent))
}

// The first position on the way up from `at` that's also above `other`.
pub spec fn Chains.fork_of(self, at: Int, other: Int) -> Int? {
  decreases at
  claim if result is some(fork) { @is_above(fork, at) and @is_above(fork, other) }

  if @is_above(at, other) { at } else { @fork_of(try @parent(at), other) }
}

pub spec fn Chains.keeps_fork(self, kept: [Int], a: Int, b: Int) -> Bool {
  if @fork_of(a, b) is some(fork) { kept.has(fork) } else { true }
}

// A chosen position counts, as its own fork with itself.
pub spec fn Chains.is_fork_of(self, at: Int, chosen: [Int]) -> Bool {
  any a in chosen {
    any b in chosen { @fork_of(a, b) == at }
  }
}

pub spec fn is_increasing(positions: [Int]) -> Bool {
  every j in 0..positions.size {
    every i in 0..j { positions[i] < positions[j] }
  }
}
