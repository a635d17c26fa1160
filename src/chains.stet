// The index itself: a forest that's cut into chains (a heavy path decomposition).
//
// A node is known here by its position in a depth-first order. A chain is a run of positions in
// which each is the parent of the next, so moving up a chain is a subtraction. If each node's
// largest child comes first, then leaving a chain at least doubles the size of the subtree, so no
// climb leaves more than log2(size) chains.

// Each position repeats its chain's top and exit, so that crossing a chain takes a single read.
// The exit is the top's parent, or the top itself if that's a root.
type Slot { top: u32, exit: u32, depth: u32 }

pub type Chains { slots: List<Slot> }

pub fn Chains.new(capacity: Size) -> Chains {
  var slots = List<Slot>()
  slots.reserve_exact(capacity)
  Chains { slots }
}

// Adds the next node of a depth-first order, given its parent's position.
pub fn Chains.push(edit self, link: Int?) {
  at = u32(@slots.size)
  slot = match link {
    none => Slot { top: at, exit: at, depth: 0 }
    some(parent) if parent + 1 == at => Slot { ..@slots[parent], depth: @slots[parent].depth + 1 }
    some(parent) => Slot { top: at, exit: u32(parent), depth: @slots[parent].depth + 1 }
  }

  @slots.push(slot)
}

pub fn Chains.depth(self, at: Int) -> Int { @slots[at].depth }

// Returns the position that's `height` edges above another, or none if that's past the root.
pub fn Chains.ancestor(self, from: Int, height: Int) -> Int? {
  if not 0 <= height <= @depth(from) { return none }

  var at = from, left = height
  while left > at - @slots[at].top {
    left -= at - @slots[at].top + 1
    at = @slots[at].exit
  }

  at - left
}

// Returns the deepest position that's at or above both, or none if they're in separate trees.
//
// In a depth-first order, that's the later one's nearest ancestor that doesn't come after the
// earlier one. So only the later one has to climb.
pub fn Chains.common_ancestor(self, a: Int, b: Int) -> Int? {
  earlier = min(a, b)
  var at = max(a, b)
  while @slots[at].top > earlier {
    slot = @slots[at]
    if slot.exit == slot.top { return none }
    at = slot.exit
  }

  min(at, earlier)
}

// Given positions in order, returns them and the common ancestor of every pair, in order and once
// each. It's enough to look at neighbors, since any pair's common ancestor is also that of two
// neighbors between them.
pub fn Chains.with_forks(self, chosen: [Int]) -> List<Int> {
  var kept = copy chosen
  for i in 1..chosen.size {
    if @common_ancestor(chosen[i - 1], chosen[i]) is some(fork) { kept.push(fork) }
  }

  kept.sort()
  kept.dedup()
  kept
}
