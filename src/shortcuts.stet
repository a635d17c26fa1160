// The shortcuts that let a climb summarize a long stretch in a few hops.
//
// Each position has a *span*, which is the part of its own chain from some start down to itself.
// Its shortcut covers the edge above each position in that span. A span never leaves its chain, so
// no branch repeats its trunk.

part of ancestors

type Hops<Summary: Owned + Copy> {
  combiner: Combiner<Summary>,
  ways_up: List<WaysUp<Summary>?>,  // By position. A root has none.
}

// A climb leaves a node either by its own edge or by its one shortcut.
type WaysUp<Summary: Owned + Copy> { edge: Hop<Summary>, shortcut: Hop<Summary> }
type Hop<Summary: Owned + Copy> { top: u32, summary: Summary }

// Where each position's span starts.
//
// A chain's last position has the whole chain. Apart from its own last position, a span is made of
// at most two shorter spans, which split the nodes that hang from it evenly. So a position is in
// O(log n) spans, and the more hangs from it, the fewer spans lie between it and the chain's top.
// That lets a climb cross all of its chains in O(log n) hops, and not that many for each.
//
// Take a line of eight. The span of 7 starts at 0, and the subtrees at its ends have the sizes 8
// and 1, so `half` is 4. The last position with more than that is 3, which is the `middle`. That
// leaves the spans 0 to 3 and 4 to 6, which are split in turn.
//
//     position   0  1  2  3  4  5  6  7
//     size       8  7  6  5  4  3  2  1
//     spans      [--------------------]
//                [--------]  [-----]
//                [--]  |     |  |
//                |
//     start      0  0  2  0  4  5  4  0
//
// If eight leaves also hung from 2, the sizes would begin 16, 15, 14, 5. Then `half` would be 8 and
// `middle` 2, whose span would reach the top of the chain for all of those leaves.
fn span_starts(index: Chains) -> List<Int> {
  claim never panics
  claim terminates
  claim result.size == index.size()

  sizes = subtree_sizes(index)
  var starts = index.tops()
  for at in reverse 0..index.size() {
    invariant starts.size == index.size() and every start in starts { start >= 0 }

    start = starts[at]
    if start >= at { continue }

    half = (sizes[start] + sizes[at]) / 2
    middle = start + sizes[start + 1..at].partition_point(size => size > half)
    starts[middle] = start
    if middle < at - 1 { starts[at - 1] = middle + 1 }
  }

  starts
}

// The number of positions at or below each one.
fn subtree_sizes(index: Chains) -> List<Int> {
  claim result.size == index.size() and every size in result { 0 < size <= index.size() }

  var sizes = List.filled(index.size(), 1)
  for at in reverse 0..index.size() {
    invariant sizes.size == index.size()
    invariant every top, size in sizes { 0 < size <= index.size() - top }

    // A subtree is one block of positions, which ends where its last child's does.
    if index.ancestor(at, 1) is some(parent) {
      sizes[parent] = max(sizes[parent], at + sizes[at] - parent)
    }
  }

  sizes
}

// Joins an edge to the shortcuts for the rest of its span, of which there are at most two.
fn Hops.shortcut_from(self, edge: Hop<Summary>, start: Int) -> Hop<Summary> {
  claim @is_shortcut_from(edge, result)

  if edge.top < start { return edge }

  near = @ways_up[edge.top]?.shortcut else return edge
  if near.top >= start and @ways_up[near.top] is some(WaysUp { shortcut: far, .. }) {
    above = @combiner.join(far.summary, near.summary)
    return Hop { top: far.top, summary: @combiner.join(above, edge.summary) }
  }

  Hop { top: near.top, summary: @combiner.join(near.summary, edge.summary) }
}

// The longer way up from a position that doesn't pass `limit`, which is one of its ancestors.
fn Hops.longest(self, at: Int, limit: Int) -> read Hop<Summary> {
  ways = @ways_up[at] else panic("a node that's below another isn't a root")
  if ways.shortcut.top >= limit { ways.shortcut } else { ways.edge }
}
