// Skeletons: what's left of a forest if only some chosen nodes and the forks between them are kept.

part of ancestors

// The chosen nodes and their pairwise deepest common ancestors. It has a tree for each of the
// forest's trees that something was chosen from. Nodes keep the numbers that they have in the
// forest, but a skeleton stands alone, and can outlive it.
pub type Skeleton<Summary: Owned> {
  // Each member is followed at once by all of its descendants, so a loop meets parents before their
  // children, and a reverse loop meets children first.
  pub readonly members: List<Member<Summary>>,
  indexes: Map<Int, Int>,  // Where each node is in `members`.
}

pub data Member<Summary: Owned> {
  node: Int,
  is_chosen: Bool,       // If not, it's only here as a fork between chosen nodes.
  level: Int,            // How many members are above it.
  edge: Edge<Summary>?,  // The way up, or none at the top of a tree.
}

// Stands for the stretch of the forest between a member and the nearest member above it.
pub data Edge<Summary: Owned> {
  parent: Int,  // The node at the top of the stretch.
  length: Int,  // How many of the forest's edges it replaces.
  summary: Summary,
}

// Builds the skeleton of some nodes, which may repeat and be in any order. For k nodes out of n,
// this takes O(k log k + k log n) time. Its edges have a length, and no other summary.
pub fn Forest.skeleton(self, chosen: [Int]) -> Skeleton<()> fails UnknownNode {
  claim succeeds == every node in chosen { @has(node) }
  claim if succeeds { @is_skeleton_of(result.members, chosen) }

  @skeleton_with(chosen, (_, _) => ())
}

// The same, but calls `summary_of(top, bottom)` with the two ends of each edge for its summary. To
// combine values along the edge, use `summarize`, which doesn't have to walk the stretch.
pub fn Forest.skeleton_with<Summary: Owned, E>(
  self,
  chosen: [Int],
  summary_of: fn(Int, Int) -> Summary fails E,
) -> Skeleton<Summary> fails UnknownNode | E {
  claim if succeeds {
    every node in chosen { @has(node) }
  }

  claim if succeeds { @is_skeleton_of(result.members, chosen) }

  picked = @positions_of(chosen)
  kept = @chains.with_forks(picked)

  var skeleton = Skeleton<Summary> { members: [], indexes: Map() }
  for i, at in kept {
    invariant skeleton.members.size == i
    invariant every j in 0..i { @is_member_for(skeleton.members[j], picked, kept, j) }

    node = @node_at(at)
    is_chosen = picked.get(picked.partition_point(other => other < at)) == at

    // Where a member forks from the one before it is the nearest member above it.
    above = if i == 0 { none } else { @chains.common_ancestor(kept[i - 1], at) }
    edge = above.map(top => {
      parent = @node_at(top)
      length = @chains.depth(at) - @chains.depth(top)
      Edge { parent, length, summary: summary_of(parent, node) }
    })

    skeleton.add(node, is_chosen, edge)
  }

  proof members_form_skeleton(self, skeleton.members, chosen, picked, kept)
  skeleton
}

// The positions of some nodes, in order and once each.
fn Forest.positions_of(self, nodes: [Int]) -> List<Int> fails UnknownNode {
  claim succeeds == every node in nodes { @has(node) }
  claim if succeeds { result.is_sorted() and @are_positions_of(result, nodes) }
  claim if succeeds { result.size <= count_distinct(nodes) }

  var positions = nodes.map(node => @position(node))
  positions.sort()
  positions.dedup()
  proof pigeonhole(positions, at => Int(@nodes.get(at) else 0), SpecSet.of(nodes).keys())
  positions
}

fn Skeleton.add(edit self, node: Int, is_chosen: Bool, take edge: Edge<Summary>?) {
  level = if edge is some(up) { @top_of(up).level + 1 } else { 0 }
  @indexes[node] = @members.size
  @members.push(Member { node, is_chosen, level, edge })
}

fn Skeleton.top_of(self, edge: Edge<Summary>) -> read Member<Summary> {
  @members[@index_of(edge.parent) else panic("a parent is added before its children")]
}

// The members' nodes, in the same order.
pub fn Skeleton.nodes(self) -> List<Int> { @members.map(member => member.node) }

// Where a node is in `members`, or none if it wasn't kept.
pub fn Skeleton.index_of(self, node: Int) -> Int? { try @indexes.get(node) }

// This and the questions below fail for a node that isn't a member.
pub fn Skeleton.member(self, node: Int) -> read Member<Summary> fails UnknownNode {
  @members[@index_of(node) else fail UnknownNode { node }]
}

// The same as the forest's answer. It follows the skeleton's edges, so its time grows with the two
// members' levels.
pub fn Skeleton.common_ancestor(self, a: Int, b: Int) -> Int? fails UnknownNode {
  (try @join(a, b)).top
}

// Whether `ancestor` is at or above `node`, as it is in the forest.
pub fn Skeleton.is_ancestor(self, ancestor: Int, node: Int) -> Bool fails UnknownNode {
  @common_ancestor(ancestor, node) == ancestor
}

// The number of the forest's edges between two members, or none if they're unrelated.
pub fn Skeleton.distance(self, a: Int, b: Int) -> Int? fails UnknownNode {
  (try @join(a, b)).distance
}

type Junction { top: Int, distance: Int }

// Moves the lower of two members up an edge at a time, until they meet or run out of edges.
fn Skeleton.join(self, a: Int, b: Int) -> Junction? fails UnknownNode {
  var lower = a, upper = b, distance = 0
  loop {
    if @member(lower).level < @member(upper).level { swap(edit lower, edit upper) }
    if lower == upper { return Junction { top: upper, distance } }

    edge = try @member(lower).edge
    distance += edge.length
    lower = edge.parent
  }
}
