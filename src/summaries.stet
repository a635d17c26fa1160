// Summaries of the caller's own values along a stretch, which is the path from a node down to one
// of its descendants. They're put together from the hops in src/shortcuts.stet.

part of ancestors

// A forest with a value on each edge. It summarizes a stretch in O(log n) calls of `combine`.
pub type SummarizedForest<Summary: Owned + Copy> {
  pub readonly forest: Forest,
  hops: Hops<Summary>,
}

// A caller's `combine` may panic, as a sum does if it overflows. A claim can ask whether a method
// returns, but can't ask that of a stored function.
type Combiner<Summary: Owned + Copy> { combine: fn(Summary, Summary) -> Summary }

fn Combiner.join(self, upper: Summary, lower: Summary) -> Summary {
  claim identical(result, @combine(upper, lower))

  @combine(upper, lower)
}

// A stretch was asked for between two nodes, but the first isn't at or above the second.
pub data NotAnAncestor<Node: Owned = Int> { top: Node, bottom: Node }

NotAnAncestor<Node: Owned + Copy + Shown> is Shown {
  fn text(self) -> Text {
    "node {label(@top)} isn't an ancestor of node {label(@bottom)}"
  }
}

// Puts a value on each edge, in linear time. `value_of(node)` gives the value of the edge from a
// node's parent to that node, and is called once for each node that isn't a root.
//
// `combine(upper, lower)` joins the summaries of two stretches, where the upper one ends at the top
// of the lower. It has to be associative, but needn't be commutative. Two summaries are kept for
// each node, and each edge is in O(log n) of them.
pub fn Forest.summarize<Summary: Owned + Copy, E>(
  take self,
  value_of: fn(Int) -> Summary fails E,
  take combine: fn(Summary, Summary) -> Summary,
) -> SummarizedForest<Summary> fails E {
  claim if succeeds {
    result.is_valid() and identical(result.forest, self) and identical(result.combine(), combine)
  }

  claim if succeeds {
    every node in 0..@size() {
      if @link(node) is not none and value_of(node) returns value {
        identical(result.value(node), some(value))
      }
    }
  }

  var hops = Hops<Summary> { combiner: Combiner { combine }, ways_up: [] }
  hops.ways_up.reserve_exact(@size())
  starts = span_starts(@chains)
  for at, node in @nodes {
    invariant hops.ways_up.size == at and hops.are_true(self)
    invariant every done in 0..at {
      if @chains.parent(done) is not none and value_of(@nodes[done]) returns value {
        identical(hops.value(done), some(value))
      }
    }

    ways = @chains.ancestor(at, 1).map(parent => {
      edge = Hop { top: u32(parent), summary: value_of(node) }
      WaysUp { shortcut: hops.shortcut_from(edge, starts[at]), edge }
    })

    spec before = hops
    hops.ways_up.push(ways)
    proof new_hops_are_true(self, before, hops)
  }

  SummarizedForest { forest: self, hops }
}

// Combines the values of the edges from `top` down to `bottom`, in that order. Returns none if
// they're the same node, since there's no edge between them.
pub fn SummarizedForest.stretch(self, top: Int, bottom: Int) -> Summary?
    fails UnknownNode | NotAnAncestor {
  claim succeeds == (@forest.has(bottom) and @forest.is_above(top, bottom))
  claim if succeeds and @is_valid() {
    if result is some(summary) { @summarizes(summary, top, bottom) } else { top == bottom }
  }

  // A refusal says what's really wrong.
  claim if fails UnknownNode { node } { (node == top or node == bottom) and not @forest.has(node) }
  claim if fails NotAnAncestor(pair) {
    pair.top == top and pair.bottom == bottom and @forest.has(top) and @forest.has(bottom)
  }

  if not @forest.is_ancestor(top, bottom) { fail NotAnAncestor { top, bottom } }
  if top == bottom { return none }
  some(@summary_between(@forest.position(top), @forest.position(bottom)))
}

// Builds the skeleton of some nodes, in which each edge has the summary of the stretch it replaces.
pub fn SummarizedForest.skeleton(self, chosen: [Int]) -> Skeleton<Summary> fails UnknownNode {
  claim succeeds == every node in chosen { @forest.has(node) }
  claim if succeeds { @forest.is_skeleton_of(result, chosen) }
  claim if succeeds and @is_valid() {
    every member in result.members {
      if member.edge is some(edge) { @summarizes(edge.summary, edge.parent, member.node) }
    }
  }

  @forest.skeleton_with(chosen, (top, bottom) => {
    @summary_between(@forest.position(top), @forest.position(bottom))
  })
}

// Takes positions, of which `top` has to be strictly above `bottom`.
fn SummarizedForest.summary_between(self, top: Int, bottom: Int) -> Summary {
  spec is_stretch = @is_valid() and top != bottom and @forest.chains.is_above(top, bottom)

  claim if is_stretch { @hops.summarizes_between(@forest, result, top, bottom) }

  first = @hops.longest(bottom, top)
  proof chains.between_is_below(@forest.chains, top, first.top, bottom)
  var at = first.top, summary = first.summary
  while at > top {
    invariant if is_stretch {
      @forest.chains.is_above(top, at) and @hops.summarizes_between(@forest, summary, at, bottom)
    }

    hop = @hops.longest(at, top)
    if hop.top >= at { panic("a hop leads upward") }

    spec lower = summary
    summary = @hops.combiner.join(hop.summary, summary)
    proof stretches_join(@forest, @hops, hop.summary, lower, summary, hop.top, at, bottom)
    proof chains.between_is_below(@forest.chains, top, hop.top, at)
    at = hop.top
  }

  summary
}
