// What the package's answers mean. These definitions follow one parent link at a time, and are only
// for claims. A definition's own claim ties it to the same definition for positions in the chains.

part of ancestors

pub spec fn Forest.has(self, node: Int) -> Bool { 0 <= node < @nodes.size }

// The parent that `Forest.new` was given for a node.
pub spec fn Forest.link(self, node: Int) -> Int? {
  claim if @has(node) {
    @same_place(result, @chains.parent(@positions[node]))
  } else {
    result is none
  }

  Int(@nodes[try @chains.parent(try @positions.get(node))])
}

// Where following some number of links from a node ends.
pub spec fn Forest.follow(self, node: Int, steps: Int) -> Int? {
  claim if @has(node) { @same_place(result, @chains.follow(@positions[node], steps)) }

  if steps < 0 { none } else if steps == 0 { node } else { @follow(try @link(node), steps - 1) }
}

pub spec fn Forest.depth_of(self, node: Int) -> Int {
  decreases @rank(node)
  claim 0 <= result <= @rank(node)
  claim if @has(node) { result == @chains.depth_of(@positions[node]) }

  if @link(node) is some(parent) { @depth_of(parent) + 1 } else { 0 }
}

// Whether `top` is `node` or one of its ancestors.
pub spec fn Forest.is_above(self, top: Int, node: Int) -> Bool {
  decreases @rank(node)
  claim if @has(node) {
    result == (@has(top) and @chains.is_above(@positions[top], @positions[node]))
  }

  top == node or (@link(node) is some(parent) and @is_above(top, parent))
}

pub spec fn Forest.is_above_all(self, top: Int, nodes: [Int]) -> Bool {
  nodes.size > 0 and every node in nodes { @is_above(top, node) }
}

// The first node on the way up from a that's also above b.
pub spec fn Forest.fork_of(self, a: Int, b: Int) -> Int? {
  decreases @rank(a)
  claim if @has(a) and @has(b) {
    @same_place(result, @chains.fork_of(@positions[a], @positions[b]))
  }

  if @is_above(a, b) { a } else { @fork_of(try @link(a), b) }
}

pub spec fn Forest.is_related(self, a: Int, b: Int) -> Bool { @fork_of(a, b) is not none }

pub spec fn Forest.distance_of(self, a: Int, b: Int) -> Int? {
  @depth_of(a) + @depth_of(b) - 2 * @depth_of(try @fork_of(a, b))
}

// A path goes up from one end to their fork, and then down to the other.
pub spec fn Forest.is_on_path(self, from: Int, to: Int, node: Int) -> Bool {
  top = @fork_of(from, to) else return false
  @is_above(top, node) and (@is_above(node, from) or @is_above(node, to))
}

// Whether a path reaches a node after exactly that many steps.
pub spec fn Forest.is_reached_after(self, from: Int, to: Int, steps: Int, node: Int) -> Bool {
  @is_on_path(from, to, node) and @distance_of(from, node) == steps
}

// The same idea without forks: a walk along the links that visits no node twice.
pub spec fn Forest.is_simple_walk(self, from: Int, to: Int, nodes: [Int]) -> Bool {
  nodes.first() == from
    and nodes.last() == to
    and nodes.all_distinct(node => node)
    and every i in 1..nodes.size { @are_adjacent(nodes[i - 1], nodes[i]) }
}

spec fn Forest.are_adjacent(self, a: Int, b: Int) -> Bool { @link(a) == b or @link(b) == a }

pub spec fn Forest.is_meeting_point(self, a: Int, b: Int, c: Int, node: Int) -> Bool {
  @is_on_path(a, b, node) and @is_on_path(b, c, node) and @is_on_path(a, c, node)
}

pub spec fn Skeleton.has(self, node: Int) -> Bool { is_member(node, @members) }

// The chosen nodes that aren't in a list, in the members' order.
pub spec fn Skeleton.chosen_except(self, dropped: [Int]) -> [Int] {
  @members
    .filter(member => member.is_chosen and not dropped.has(member.node))
    .map(member => member.node)
}

// Whether a skeleton is this forest's, for a choice. It says nothing of the edges' summaries.
pub spec fn Forest.is_skeleton_of<Summary: Owned>(
  self,
  skeleton: Skeleton<Summary>,
  chosen: [Int],
) -> Bool {
  identical(skeleton.original, self)
    and @are_members_for(skeleton.members, chosen)
    and @is_matched_by(skeleton.members)
}

// Whether the members are just the chosen nodes and their forks.
spec fn Forest.are_members_for<Summary: Owned>(
  self,
  members: [Member<Summary>],
  chosen: [Int],
) -> Bool {
  opaque

  members.size <= max(2 * count_distinct(chosen) - 1, 0)
    and @has_all_forks(members, chosen)
    and every member in members {
      @is_fork_of(member.node, chosen) and member.is_chosen == chosen.has(member.node)
    }
}

// Whether the members are arranged as they are in the forest, with no fork missing between them.
spec fn Forest.is_matched_by<Summary: Owned>(self, members: [Member<Summary>]) -> Bool {
  opaque

  nodes = members.map(member => member.node)
  members.all_distinct(member => member.node)
    and @is_depth_first(nodes)
    and @is_in_order(nodes)
    and @has_all_forks(members, nodes)
    and every member in members {
      @has(member.node)
        and @has_true_edge(member, members)
        and member.level == @count_above(member.node, nodes)
    }
}

// Each node is followed at once by all of its descendants.
spec fn Forest.is_depth_first(self, nodes: [Int]) -> Bool {
  every i, top in nodes {
    every k, bottom in nodes {
      if @is_above(top, bottom) {
        i <= k and every j in i..k { @is_above(top, nodes[j]) }
      }
    }
  }
}

// All of a forest's skeletons list their nodes in the same order, which is that of its index.
spec fn Forest.is_in_order(self, nodes: [Int]) -> Bool {
  every j in 0..nodes.size {
    @has(nodes[j]) and every i in 0..j { @rank(nodes[i]) < @rank(nodes[j]) }
  }
}

spec fn Forest.count_above(self, node: Int, nodes: [Int]) -> Int {
  nodes.count(other => @is_strictly_above(other, node))
}

spec fn count_distinct(nodes: [Int]) -> Int { SpecSet.of(nodes).size() }

// In these two, a chosen node counts as its own fork with itself.
spec fn Forest.is_fork_of(self, node: Int, chosen: [Int]) -> Bool {
  any a in chosen {
    any b in chosen { @fork_of(a, b) == node }
  }
}

spec fn Forest.has_all_forks<Summary: Owned>(
  self,
  members: [Member<Summary>],
  chosen: [Int],
) -> Bool {
  every a in chosen {
    every b in chosen {
      if @fork_of(a, b) is some(fork) { is_member(fork, members) }
    }
  }
}

// A member's edge leads to the nearest member above it, if there is one, and is as long as the
// stretch between them.
spec fn Forest.has_true_edge<Summary: Owned>(
  self,
  member: Member<Summary>,
  members: [Member<Summary>],
) -> Bool {
  edge = member.edge
    else return every other in members { not @is_strictly_above(other.node, member.node) }

  is_member(edge.parent, members)
    and edge.length == @depth_of(member.node) - @depth_of(edge.parent)
    and every other in members {
      @is_strictly_above(other.node, member.node) == @is_above(other.node, edge.parent)
    }
}

// This is true of whatever `summarize` returns. It isn't a claim on the type, since a program with
// claims of its own would then have to prove it again for each type of summary that it uses.
pub spec fn SummarizedForest.is_valid(self) -> Bool {
  @hops.ways_up.size == @forest.size() and @hops.are_true(@forest)
}

// The value that `summarize` was given for the edge above a node, or none for a root.
pub spec fn SummarizedForest.value(self, node: Int) -> Summary? { @hops.value(@forest.rank(node)) }

// The `combine` that it was given.
pub spec fn SummarizedForest.combine(self) -> fn(Summary, Summary) -> Summary {
  @hops.combiner.combine
}

// Whether a summary is made from the values of a stretch's edges: each once, in order, and nothing
// else. They may be grouped in any way, which makes no difference if `combine` is associative.
pub spec fn SummarizedForest.summarizes(self, summary: Summary, top: Int, bottom: Int) -> Bool {
  @hops.summarizes(@forest, summary, top, bottom)
}

// Whether a skeleton is one of this forest's, and that's true of each edge's summary.
pub spec fn SummarizedForest.summarizes_edges(self, skeleton: Skeleton<Summary>) -> Bool {
  identical(skeleton.original, @forest) and every member in skeleton.members {
    if member.edge is some(edge) { @summarizes(edge.summary, edge.parent, member.node) }
  }
}

spec fn Hops.summarizes(self, forest: Forest, summary: Summary, top: Int, bottom: Int) -> Bool {
  decreases forest.rank(bottom) - forest.rank(top)

  if not forest.has(bottom) { return false }
  if forest.link(bottom) == top { return identical(@value(forest.rank(bottom)), some(summary)) }

  any middle in 0..forest.size() {
    forest.is_strictly_above(top, middle)
      and forest.is_strictly_above(middle, bottom)
      and any upper: Summary {
        any lower: Summary {
          @summarizes(forest, upper, top, middle)
            and @summarizes(forest, lower, middle, bottom)
            and @combines_to(upper, lower, summary)
        }
      }
  }
}

spec fn Hops.value(self, at: Int) -> Summary? {
  if @ways_up.get(at) is some(some(ways)) { some(ways.edge.summary) } else { none }
}

spec fn Hops.combines_to(self, upper: Summary, lower: Summary, whole: Summary) -> Bool {
  @combiner.combines_to(upper, lower, whole)
}

// Whether a summary is made from those of the edges between two members, which are given by their
// indexes: each once, in order, and nothing else. They may be grouped in any way.
spec fn Combiner.covers<Summary, Node: Owned + Equal>(
  self,
  members: [Member<Summary, Node>],
  summary: Summary,
  top: Int,
  bottom: Int,
) -> Bool {
  decreases max(bottom - top, 0)

  if not (0 <= top < bottom < members.size) { return false }
  if members[bottom].edge is some(edge)
      and edge.parent == members[top].node
      and identical(edge.summary, summary) {
    return true
  }

  any middle in top + 1..bottom {
    any upper: Summary {
      any lower: Summary {
        @covers(members, upper, top, middle)
          and @covers(members, lower, middle, bottom)
          and @combines_to(upper, lower, summary)
      }
    }
  }
}

// The same, for a skeleton's nodes.
spec fn Skeleton.covers<Summary: Owned + Copy>(
  self,
  combiner: Combiner<Summary>,
  summary: Summary,
  top: Int,
  bottom: Int,
) -> Bool {
  combiner.covers(@members, summary, @index_of(top) else -1, @index_of(bottom) else -1)
}

spec fn Combiner.combines_to(self, upper: Summary, lower: Summary, whole: Summary) -> Bool {
  @join(upper, lower) returns _ and identical(@join(upper, lower), whole)
}

// Whether a map has just the members' nodes or ids, each with an index where it's found.
spec fn is_index_of<Node: Key + Owned, Summary: Owned>(
  indexes: Map<Node, Int>,
  members: [Member<Summary, Node>],
) -> Bool {
  (every member in members { indexes.has(member.node) })
    and every node, index in indexes { 0 <= index < members.size and members[index].node == node }
}

spec fn is_member<Summary: Owned>(node: Int, members: [Member<Summary>]) -> Bool {
  any member in members { member.node == node }
}

spec fn Forest.is_strictly_above(self, top: Int, node: Int) -> Bool {
  top != node and @is_above(top, node)
}

// A number that falls with each link, which shows that no node is its own ancestor.
spec fn Forest.rank(self, node: Int) -> Int {
  if @has(node) { @positions[node] } else { 0 }
}

// Whether a node is at a position, or both are none.
spec fn Forest.same_place(self, node: Int?, position: Int?) -> Bool {
  if node is some(number) {
    @has(number) and position == Int(@positions[number])
  } else {
    position is none
  }
}
