// Why a skeleton holds all that's needed to build a smaller one.

part of ancestors

spec fn Forest.ranks(self, nodes: [Int]) -> [Int] { nodes.map(node => @rank(node)) }

// What `Skeleton.with_forks` returns.
spec fn Forest.adds_forks(self, kept: [Int], chosen: [Int]) -> Bool {
  @is_in_order(kept)
    and kept.size <= max(2 * chosen.size - 1, 0)
    and (every node in chosen { kept.has(node) })
    and (every node in kept { @is_fork_of(node, chosen) })
    and every i in 1..chosen.size { @keeps_fork(kept, chosen[i - 1], chosen[i]) }
}

spec fn Forest.keeps_fork(self, kept: [Int], a: Int, b: Int) -> Bool {
  if @fork_of(a, b) is some(fork) { kept.has(fork) } else { true }
}

proof fn members_are_in_order<Summary: Owned>(forest: Forest, members: [Member<Summary>]) {
  require forest.is_matched_by(members)

  claim forest.is_in_order(members.map(member => member.node))
}

proof fn forks_of_members_are_members<Summary: Owned>(
  forest: Forest,
  members: [Member<Summary>],
  a: Int,
  b: Int,
) {
  require forest.is_matched_by(members)

  claim if is_member(a, members) and is_member(b, members) and forest.fork_of(a, b) is some(fork) {
    is_member(fork, members)
  }
}

// This gives what `members_form_skeleton` needs to know of the positions.
proof fn neighbors_give_all_forks(forest: Forest, chosen: [Int], kept: [Int]) {
  spec picked = forest.ranks(chosen)
  spec positions = forest.ranks(kept)

  require forest.is_in_order(chosen), forest.adds_forks(kept, chosen)
  require chosen.size <= Size.max_items()

  claim forest.are_positions_of(picked, chosen) and chains.is_increasing(positions)
  claim positions.size <= max(2 * count_distinct(chosen) - 1, 0)
  claim every at in positions { forest.chains.is_fork_of(at, picked) }
  claim every at in picked { positions.has(at) }
  claim every a in positions {
    every b in positions { forest.chains.keeps_fork(positions, a, b) }
  } by {
    chains.forks_are_closed(forest.chains, picked, positions, a, b)
  }

  prove every at in picked { positions.has(at) }
  prove every i in 1..picked.size {
    forest.chains.keeps_fork(positions, picked[i - 1], picked[i])
  } by {
    prove forest.keeps_fork(kept, chosen[i - 1], chosen[i])
  }

  prove every i in 0..picked.size {
    every j in 0..picked.size { forest.chains.keeps_fork(positions, picked[i], picked[j]) }
  } by {
    chains.neighbors_are_enough(forest.chains, picked, positions, min(i, j), max(i, j))
  }
}

proof fn fork_is_earlier(forest: Forest, kept: [Int], i: Int) {
  spec positions = forest.ranks(kept)

  require forest.is_in_order(kept), 0 <= i < kept.size
  require i == 0 or forest.chains.keeps_fork(positions, positions[i - 1], positions[i])

  claim if i > 0 and forest.fork_of(kept[i - 1], kept[i]) is some(fork) {
    kept[..i].has(fork) and forest.fork_of(fork, kept[i]) == fork
  }
}

// Where a kept node forks from the one before it is an earlier one, which is above it.
proof fn forks_come_first(forest: Forest, chosen: [Int], kept: [Int]) {
  require forest.is_in_order(chosen), forest.adds_forks(kept, chosen)
  require chosen.size <= Size.max_items()

  claim every i in 1..kept.size {
    if forest.fork_of(kept[i - 1], kept[i]) is some(fork) {
      kept[..i].has(fork) and forest.fork_of(fork, kept[i]) == fork
    }
  } by {
    neighbors_give_all_forks(forest, chosen, kept)
    fork_is_earlier(forest, kept, i)
  }
}

// The same as `is_member_for`, in nodes and not positions.
spec fn Forest.is_member_in_nodes(
  self,
  member: Member<()>,
  chosen: [Int],
  kept: [Int],
  i: Int,
) -> Bool {
  node = kept.get(i) else return false
  above = if i == 0 { none } else { @fork_of(kept[i - 1], node) }
  member.node == node and member.is_chosen == chosen.has(node) and match member.edge {
    some(edge) => edge.parent == above and edge.length == @depth_of(node) - @depth_of(edge.parent)
    none => above is none
  }
}

// The same as `members_form_skeleton`, in nodes. This keeps the proof of `Skeleton.dropping` short,
// since a user's program may have to find it again for each type of summary.
proof fn nodes_form_skeleton(forest: Forest, members: [Member<()>], chosen: [Int], kept: [Int]) {
  spec picked = forest.ranks(chosen)
  spec positions = forest.ranks(kept)

  require forest.is_in_order(chosen), forest.adds_forks(kept, chosen)
  require chosen.size <= Size.max_items(), members.size == kept.size
  require every i in 0..kept.size { forest.is_member_in_nodes(members[i], chosen, kept, i) }
  require every member in members { is_one_level_down(member, members) }

  claim forest.are_members_for(members, chosen) and forest.is_matched_by(members)

  prove every i in 0..kept.size { forest.is_member_for(members[i], picked, positions, i) }
  neighbors_give_all_forks(forest, chosen, kept)
  members_form_skeleton(forest, members, chosen, picked, positions)
}

// Whether the edge of the member at one index leads to the member at an earlier one.
spec fn is_step_down<Summary: Owned, Node: Owned + Equal>(
  upper: Int,
  lower: Int,
  members: [Member<Summary, Node>],
) -> Bool {
  0 <= upper < lower < members.size
    and members[lower].edge is some(edge)
    and edge.parent == members[upper].node
}

spec fn is_way_down<Summary: Owned, Node: Owned + Equal>(
  way: [Int],
  members: [Member<Summary, Node>],
) -> Bool {
  way.size > 1 and every i in 1..way.size { is_step_down(way[i - 1], way[i], members) }
}

// A climb toward a member above doesn't stop short of it, or pass it.
proof fn edge_leads_to_top<Summary: Owned>(
  forest: Forest,
  members: [Member<Summary>],
  top: Int,
  at: Int,
) {
  require forest.is_matched_by(members), 0 <= at < members.size

  claim if members[at].edge is some(edge) {
    is_member(edge.parent, members)
      and every i, member in members { member.node != edge.parent or i < at }
  }

  claim if is_member(top, members) and forest.is_strictly_above(top, members[at].node) {
    members[at].edge is some(edge) and forest.is_above(top, edge.parent)
  }
}

// Whether some pieces follow one another from the start of a way, and end after `end` steps.
spec fn Combiner.are_pieces_to<Summary, Node: Owned + Equal>(
  self,
  pieces: [Piece<Summary>],
  end: Int,
  members: [Member<Summary, Node>],
  way: [Int],
) -> Bool {
  (pieces.first()?.top else end) == 0 and every i, piece in pieces {
    bottom = pieces.get(i + 1)?.top else end
    0 <= piece.top < bottom < way.size
      and @covers(members, piece.summary, way[piece.top], way[bottom])
  }
}

proof fn pieces_join<Summary: Owned + Copy, Node: Owned + Equal>(
  combiner: Combiner<Summary>,
  members: [Member<Summary, Node>],
  way: [Int],
  upper: Summary,
  lower: Summary,
  whole: Summary,
  top: Int,
  middle: Int,
  bottom: Int,
) {
  claim if 0 <= top < middle < bottom < way.size
      and combiner.covers(members, upper, way[top], way[middle])
      and combiner.covers(members, lower, way[middle], way[bottom])
      and combiner.combines_to(upper, lower, whole) {
    combiner.covers(members, whole, way[top], way[bottom])
  }
}

// A forest has only one skeleton for a choice, however that's listed.
pub proof fn skeleton_is_unique(
  forest: Forest,
  a: Skeleton<()>,
  b: Skeleton<()>,
  chosen: [Int],
  others: [Int],
) {
  require forest.is_skeleton_of(a, chosen), forest.is_skeleton_of(b, others)
  require every node: Int { chosen.has(node) == others.has(node) }

  claim a.members == b.members

  spec first = a.members.map(member => member.node)
  spec second = b.members.map(member => member.node)

  // Two lists of the same nodes, in the same order, are equal.
  members_are_in_order(forest, a.members)
  members_are_in_order(forest, b.members)
  prove every node in first { second.has(node) }
  prove every node in second { first.has(node) }
  order_is_unique(forest, first, second)
  prove every i in 0..first.size { a.members[i] == b.members[i] } by {
    edge_is_unique(forest, a.members, b.members, i)
  }
}

proof fn order_is_unique(forest: Forest, first: [Int], second: [Int]) {
  require forest.is_in_order(first), forest.is_in_order(second)
  require every node in first { second.has(node) }
  require every node in second { first.has(node) }

  claim first == second

  if first.size > 0 and second.size > 0 {
    order_is_unique(forest, first[..first.size - 1], second[..second.size - 1])
  }
}

proof fn edge_is_unique(forest: Forest, a: [Member<()>], b: [Member<()>], i: Int) {
  require forest.is_matched_by(a), forest.is_matched_by(b), a.size == b.size, 0 <= i < a.size
  require every j in 0..a.size { a[j].node == b[j].node }

  claim a[i].edge == b[i].edge

  prove forest.has_true_edge(a[i], a) and forest.has_true_edge(b[i], b)
}

// After a drop, the nodes that are chosen are those that were, and weren't dropped.
pub proof fn choice_after_drop<Summary: Owned>(
  forest: Forest,
  skeleton: Skeleton<Summary>,
  chosen: [Int],
  dropped: [Int],
) {
  require forest.is_skeleton_of(skeleton, chosen)

  claim every node in chosen { skeleton.has(node) }

  claim every node: Int {
    skeleton.chosen_except(dropped).has(node) == (chosen.has(node) and not dropped.has(node))
  }
}

// Summaries that cover their own edges' stretches, once joined, cover the whole stretch.
proof fn joined_edges_summarize<Summary: Owned + Copy>(
  summarized: SummarizedForest<Summary>,
  skeleton: Skeleton<Summary>,
  summary: Summary,
  top: Int,
  bottom: Int,
) {
  spec forest = summarized.forest
  spec combiner = summarized.hops.combiner
  spec members = skeleton.members

  require summarized.summarizes_edges(skeleton)

  decreases max(bottom - top, 0)

  claim if combiner.covers(members, summary, top, bottom) {
    0 <= top < bottom < members.size
      and summarized.hops.summarizes_between(
        forest,
        summary,
        forest.rank(members[top].node),
        forest.rank(members[bottom].node),
      )
  }

  if 0 <= top < bottom < members.size {
    prove forest.has_true_edge(members[bottom], members)
    prove every middle in top + 1..bottom {
      every upper: Summary {
        every lower: Summary {
          if combiner.covers(members, upper, top, middle)
              and combiner.covers(members, lower, middle, bottom)
              and combiner.combines_to(upper, lower, summary) {
            summarized.hops.summarizes_between(
              forest,
              summary,
              forest.rank(members[top].node),
              forest.rank(members[bottom].node),
            )
          }
        }
      }
    } by {
      joined_edges_summarize(summarized, skeleton, upper, top, middle)
      joined_edges_summarize(summarized, skeleton, lower, middle, bottom)
      stretches_join(
        forest,
        summarized.hops,
        upper,
        lower,
        summary,
        forest.rank(members[top].node),
        forest.rank(members[middle].node),
        forest.rank(members[bottom].node),
      )
    }
  }
}

// The same, for every pair of members.
pub proof fn joins_are_stretches<Summary: Owned + Copy>(
  summarized: SummarizedForest<Summary>,
  skeleton: Skeleton<Summary>,
) {
  require summarized.summarizes_edges(skeleton)

  claim every top in 0..skeleton.members.size {
    every bottom in 0..skeleton.members.size {
      every summary: Summary {
        if summarized.hops.combiner.covers(skeleton.members, summary, top, bottom) {
          summarized.summarizes(summary, skeleton.members[top].node, skeleton.members[bottom].node)
        }
      }
    }
  } by {
    joined_edges_summarize(summarized, skeleton, summary, top, bottom)
  }
}
