// Summaries of the caller's own values along a stretch, which is the path from a node down to one
// of its descendants.

part of ancestors

// A forest with a value on each edge. It summarizes a stretch in O(log depth) calls of `combine`.
pub type SummarizedForest<Summary: Owned + Copy> {
  pub readonly forest: Forest,
  combine: fn(Summary, Summary) -> Summary,
  ways_up: List<WaysUp<Summary>?>,  // By position. A root has none.
}

// A climb leaves a node either by its own edge or by its one shortcut. The shortcuts are
// skew-binary jump pointers: down from a root, their lengths go 1, 1, 3, 1, 1, 3, 7 and so on.
type WaysUp<Summary: Owned + Copy> { edge: Hop<Summary>, shortcut: Hop<Summary> }
type Hop<Summary: Owned + Copy> { top: u32, summary: Summary }

// A stretch was asked for between two nodes, but the first isn't at or above the second.
pub data NotAnAncestor { top: Int, bottom: Int }

NotAnAncestor is Shown {
  fn text(self) -> Text { "node {@top} isn't an ancestor of node {@bottom}" }
}

// Puts a value on each edge, in linear time. `value_of(node)` gives the value of the edge from a
// node's parent to that node, and is called once for each node that isn't a root.
//
// `combine(upper, lower)` joins the summaries of two stretches, where the upper one ends at the top
// of the lower. It has to be associative, but needn't be commutative. Two summaries are kept for
// each node, so they should stay small, as a sum or a minimum does.
pub fn Forest.summarize<Summary: Owned + Copy, E>(
  take self,
  value_of: fn(Int) -> Summary fails E,
  take combine: fn(Summary, Summary) -> Summary,
) -> SummarizedForest<Summary> fails E {
  var summarized = SummarizedForest<Summary> { forest: self, combine, ways_up: [] }
  summarized.ways_up.reserve_exact(summarized.forest.size())
  for at, node in summarized.forest.nodes {
    ways = summarized.forest.chains.ancestor(at, 1).map(parent => {
      edge = Hop { top: u32(parent), summary: value_of(node) }
      WaysUp { shortcut: summarized.shortcut_from(edge), edge }
    })

    summarized.ways_up.push(ways)
  }

  summarized
}

// If the two shortcuts above an edge are equally long, the new one spans them and the edge.
// Otherwise it's just the edge.
fn SummarizedForest.shortcut_from(self, edge: Hop<Summary>) -> Hop<Summary> {
  near = @ways_up[edge.top]?.shortcut else return edge
  far = @ways_up[near.top]?.shortcut else return edge
  chains = @forest.chains
  middle = chains.depth(near.top)
  if chains.depth(edge.top) - middle != middle - chains.depth(far.top) { return edge }

  Hop { top: far.top, summary: @combine(@combine(far.summary, near.summary), edge.summary) }
}

// Combines the values of the edges from `top` down to `bottom`, in that order. Returns none if
// they're the same node, since there's no edge between them.
pub fn SummarizedForest.stretch(self, top: Int, bottom: Int) -> Summary?
    fails UnknownNode | NotAnAncestor {
  claim succeeds == (@forest.has(bottom) and @forest.is_above(top, bottom))

  if not @forest.is_ancestor(top, bottom) { fail NotAnAncestor { top, bottom } }
  if top == bottom { return none }
  some(@summary_between(@forest.position(top), @forest.position(bottom)))
}

// Builds the skeleton of some nodes, in which each edge has the summary of the stretch it replaces.
pub fn SummarizedForest.skeleton(self, chosen: [Int]) -> Skeleton<Summary> fails UnknownNode {
  claim succeeds == every node in chosen { @forest.has(node) }
  claim if succeeds { @forest.is_skeleton_of(result, chosen) }

  @forest.skeleton_with(chosen, (top, bottom) => {
    @summary_between(@forest.position(top), @forest.position(bottom))
  })
}

// Takes positions, of which `top` has to be strictly above `bottom`.
fn SummarizedForest.summary_between(self, top: Int, bottom: Int) -> Summary {
  first = @longest_hop(bottom, top)
  var at = first.top, summary = first.summary
  while at > top {
    hop = @longest_hop(at, top)
    summary = @combine(hop.summary, summary)
    at = hop.top
  }

  summary
}

// The longer way up from a position that doesn't pass `limit`, which is one of its ancestors.
fn SummarizedForest.longest_hop(self, at: Int, limit: Int) -> read Hop<Summary> {
  ways = @ways_up[at] else panic("a node that's below another isn't a root")
  if ways.shortcut.top >= limit { ways.shortcut } else { ways.edge }
}
