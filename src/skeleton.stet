// Skeletons: what's left of a forest if only some chosen nodes and the forks between them are kept.

part of ancestors

// The chosen nodes and their pairwise deepest common ancestors. It has a tree for each of the
// forest's trees that something was chosen from. Nodes keep the numbers that they have in the
// forest, but a skeleton stands alone, and can outlive it.
pub type Skeleton<Summary: Owned> {
  // Each member is followed at once by all of its descendants, so a loop meets parents before their
  // children, and a reverse loop meets children first.
  pub readonly members: List<Member<Summary>>,
  indexes: Map<Int, Int>,  // Where each node is in `members`.

  // What it was taken from. Only claims can read this, and it takes no memory.
  pub readonly original: ProofOnly<Forest>,
}
  claim is_index_of(@indexes, @members)
  claim @original.is_matched_by(@members)

// For a taxonomy, `Node` is the type of its ids.
pub data Member<Summary: Owned, Node: Owned = Int> {
  node: Node,
  is_chosen: Bool,             // If not, it's only here as a fork between chosen nodes.
  level: Int,                  // How many members are above it.
  edge: Edge<Summary, Node>?,  // The way up, or none at the top of a tree.
}

// Stands for the stretch of the forest between a member and the nearest member above it.
pub data Edge<Summary: Owned, Node: Owned = Int> {
  parent: Node,  // The node at the top of the stretch.
  length: Int,   // How many of the forest's edges it replaces.
  summary: Summary,
}

// Builds the skeleton of some nodes, which may repeat and be in any order. For k nodes out of n,
// this takes O(k log k + k log n) time. Its edges have a length, and no other summary.
pub fn Forest.skeleton(self, chosen: [Int]) -> Skeleton<()> fails UnknownNode {
  claim never panics
  claim terminates
  claim succeeds == every node in chosen { @has(node) }
  claim if succeeds { @is_skeleton_of(result, chosen) }

  picked = @positions_of(chosen)
  kept = @chains.with_forks(picked)
  var draft = Draft(kept.size)
  for i, at in kept {
    invariant draft.members.size == i
    invariant every j in 0..i { @is_member_for(draft.members[j], picked, kept, j) }

    above = if i == 0 { none } else { @chains.common_ancestor(kept[i - 1], at) }
    prove if above is some(top) { kept[..i].has(top) and kept[..i].is_sorted() }
    hook = above.map(top => {
      length = @chains.depth(at) - @chains.depth(top)
      Hook { parent_index: count_below(top, kept[..i]), length }
    })

    is_chosen = picked.get(count_below(at, picked)) == at
    draft.add(@node_at(at), is_chosen, hook)
    prove @is_member_for(draft.members[i], picked, kept, i)
  }

  proof members_form_skeleton(self, draft.members, chosen, picked, kept)
  Draft { members, indexes } = take draft
  Skeleton { members, indexes, original: proof_only(self) }
}

// The same, but calls `summary_of(top, bottom)` with the two ends of each edge for its summary. To
// combine values along the edge, use `summarize`, which doesn't have to walk the stretch.
pub fn Forest.skeleton_with<Summary: Owned, E>(
  self,
  chosen: [Int],
  summary_of: fn(Int, Int) -> Summary fails E,
) -> Skeleton<Summary> fails UnknownNode | E {
  claim if succeeds {
    every node in chosen { @has(node) }
  }

  claim if succeeds { @is_skeleton_of(result, chosen) }
  claim if succeeds {
    every member in result.members {
      if member.edge is some(edge) {
        summary_of(edge.parent, member.node) returns summary and identical(edge.summary, summary)
      }
    }
  }

  plain = @skeleton(chosen)
  spec shape = plain.members
  skeleton = with_summaries(plain, summary_of)
  proof summaries_keep_choice(self, skeleton.members, shape, chosen)
  skeleton
}

// The positions of some nodes, in order and once each.
fn Forest.positions_of(self, nodes: [Int]) -> List<Int> fails UnknownNode {
  claim succeeds == every node in nodes { @has(node) }
  claim if succeeds { result.is_sorted() and @are_positions_of(result, nodes) }
  claim if succeeds { result.size <= count_distinct(nodes) }

  var positions = nodes.map(node => @position(node))
  positions.sort()
  positions.dedup()
  proof pigeonhole(positions, at => Int(@nodes.get(at) else 0), SpecSet.of(nodes).keys())
  positions
}

// Where a position is in a sorted list, or would go.
fn count_below(at: Int, sorted: [Int]) -> Int {
  claim 0 <= result <= sorted.size
  claim if sorted.is_sorted() and sorted.has(at) { sorted.get(result) == at }

  sorted.partition_point(other => other < at)
}

// The members' nodes, in the same order.
pub fn Skeleton.nodes(self) -> List<Int> {
  claim never panics
  claim terminates
  claim result.size == @members.size and every i, member in @members { result[i] == member.node }

  @members.map(member => member.node)
}

// Where a node is in `members`, or none if it wasn't kept.
pub fn Skeleton.index_of(self, node: Int) -> Int? {
  claim never panics
  claim terminates
  claim (result is not none) == @has(node)
  claim if result is some(index) { @members.get(index)?.node == node }

  try @indexes.get(node)
}

// This and the questions below fail for a node that isn't a member.
pub fn Skeleton.member(self, node: Int) -> read Member<Summary> fails UnknownNode {
  claim never panics
  claim terminates
  claim succeeds == @has(node)
  claim if fails fault { fault.node == node }
  claim if succeeds {
    result.node == node and any member in @members { identical(result, member) }
  }

  @members[@index_of(node) else fail UnknownNode { node }]
}

// The same as the forest's answer. It follows the skeleton's edges, so its time grows with the two
// members' levels.
pub fn Skeleton.common_ancestor(self, a: Int, b: Int) -> Int? fails UnknownNode {
  claim never panics
  claim terminates
  claim succeeds == (@has(a) and @has(b))
  claim if succeeds { result == @original.fork_of(a, b) }

  (try @climb_to_fork(a, b)).top
}

// Whether `ancestor` is at or above `node`, as it is in the forest.
pub fn Skeleton.is_ancestor(self, ancestor: Int, node: Int) -> Bool fails UnknownNode {
  claim never panics
  claim terminates
  claim succeeds == (@has(ancestor) and @has(node))
  claim if succeeds { result == @original.is_above(ancestor, node) }

  @common_ancestor(ancestor, node) == ancestor
}

// The number of the forest's edges between two members, or none if they're unrelated.
pub fn Skeleton.distance(self, a: Int, b: Int) -> Int? fails UnknownNode {
  claim never panics
  claim terminates
  claim succeeds == (@has(a) and @has(b))
  claim if succeeds { result == @original.distance_of(a, b) }

  (try @climb_to_fork(a, b)).distance
}

type Junction { top: Int, distance: Int }

// Moves the lower of two members up an edge at a time, until they meet or run out of edges.
fn Skeleton.climb_to_fork(self, a: Int, b: Int) -> Junction? fails UnknownNode {
  spec forest = @original

  claim succeeds == (@has(a) and @has(b))
  claim if succeeds { (result is not none) == forest.is_related(a, b) }
  claim if succeeds and result is some(junction) {
    forest.fork_of(a, b) == junction.top and forest.distance_of(a, b) == junction.distance
  }

  // Only these two lookups can fail.
  var lower = @member(a).node, upper = @member(b).node, distance = 0
  loop {
    spec depths = forest.depth_of(lower) + forest.depth_of(upper)

    invariant @has(lower) and @has(upper) and forest.fork_of(lower, upper) == forest.fork_of(a, b)
    invariant distance + depths == forest.depth_of(a) + forest.depth_of(b)
    decreases depths

    proof fork_is_symmetric(forest, lower, upper)
    if @member(lower).level < @member(upper).level { swap(edit lower, edit upper) }
    if lower == upper { return Junction { top: upper, distance } }

    proof edge_keeps_fork(forest, @members, @member(lower), @member(upper))
    edge = try @member(lower).edge
    distance += edge.length
    lower = edge.parent
  }
}
