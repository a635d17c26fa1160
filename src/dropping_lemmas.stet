// Why a skeleton holds all that's needed to build a smaller one.

part of ancestors

spec fn Forest.ranks(self, nodes: [Int]) -> [Int] { nodes.map(node => @rank(node)) }

// What `Skeleton.with_forks` returns.
spec fn Forest.adds_forks(self, kept: [Int], chosen: [Int]) -> Bool {
  @is_in_order(kept)
    and kept.size <= max(2 * chosen.size - 1, 0)
    and (every node in chosen { kept.has(node) })
    and (every node in kept { @is_fork_of(node, chosen) })
    and every i in 1..chosen.size { @keeps_fork(kept, chosen[i - 1], chosen[i]) }
}

spec fn Forest.keeps_fork(self, kept: [Int], a: Int, b: Int) -> Bool {
  if @fork_of(a, b) is some(fork) { kept.has(fork) } else { true }
}

proof fn members_are_in_order<Summary: Owned>(forest: Forest, members: [Member<Summary>]) {
  require forest.is_matched_by(members)

  claim forest.is_in_order(members.map(member => member.node))
}

proof fn forks_of_members_are_members<Summary: Owned>(
  forest: Forest,
  members: [Member<Summary>],
  a: Int,
  b: Int,
) {
  require forest.is_matched_by(members)

  claim if is_member(a, members) and is_member(b, members) and forest.fork_of(a, b) is some(fork) {
    is_member(fork, members)
  }
}

// This gives what `members_form_skeleton` needs to know of the positions.
proof fn neighbors_give_all_forks(forest: Forest, chosen: [Int], kept: [Int]) {
  spec picked = forest.ranks(chosen)
  spec positions = forest.ranks(kept)

  require forest.is_in_order(chosen), forest.adds_forks(kept, chosen)

  claim forest.are_positions_of(picked, chosen) and chains.is_increasing(positions)
  claim positions.size <= max(2 * count_distinct(chosen) - 1, 0)
  claim every at in positions { forest.chains.is_fork_of(at, picked) }
  claim every at in picked { positions.has(at) }
  claim every a in positions {
    every b in positions { forest.chains.keeps_fork(positions, a, b) }
  } by {
    chains.forks_are_closed(forest.chains, picked, positions, a, b)
  }

  pigeonhole(chosen, node => node, SpecSet.of(chosen).keys())
  prove picked.is_sorted()
  prove every at in picked { positions.has(at) }
  prove every at in positions { forest.chains.is_fork_of(at, picked) }
  prove every i in 1..picked.size {
    forest.chains.keeps_fork(positions, picked[i - 1], picked[i])
  } by {
    prove forest.keeps_fork(kept, chosen[i - 1], chosen[i])
  }

  prove every i in 0..picked.size {
    every j in 0..picked.size { forest.chains.keeps_fork(positions, picked[i], picked[j]) }
  } by {
    chains.neighbors_are_enough(forest.chains, picked, positions, min(i, j), max(i, j))
  }
}

proof fn fork_is_earlier(forest: Forest, kept: [Int], i: Int) {
  spec positions = forest.ranks(kept)

  require forest.is_in_order(kept), 0 <= i < kept.size
  require i == 0 or forest.chains.keeps_fork(positions, positions[i - 1], positions[i])

  claim if i > 0 and forest.fork_of(kept[i - 1], kept[i]) is some(fork) {
    kept[..i].has(fork) and forest.fork_of(fork, kept[i]) == fork
  }
}

// Whether the edge of the member at one index leads to the member at an earlier one.
spec fn is_step_down<Summary: Owned, Node: Owned + Equal>(
  upper: Int,
  lower: Int,
  members: [Member<Summary, Node>],
) -> Bool {
  0 <= upper < lower < members.size
    and members[lower].edge is some(edge)
    and edge.parent == members[upper].node
}

spec fn is_way_down<Summary: Owned, Node: Owned + Equal>(
  way: [Int],
  members: [Member<Summary, Node>],
) -> Bool {
  way.size > 1 and every i in 1..way.size { is_step_down(way[i - 1], way[i], members) }
}

// A climb toward a member above doesn't stop short of it, or pass it.
proof fn edge_leads_to_top<Summary: Owned>(
  forest: Forest,
  members: [Member<Summary>],
  top: Int,
  at: Int,
) {
  require forest.is_matched_by(members), 0 <= at < members.size

  claim if members[at].edge is some(edge) {
    is_member(edge.parent, members)
      and every i, member in members { member.node != edge.parent or i < at }
  }

  claim if is_member(top, members) and forest.is_strictly_above(top, members[at].node) {
    members[at].edge is some(edge) and forest.is_above(top, edge.parent)
  }

  prove forest.has_true_edge(members[at], members)

  members_are_in_order(forest, members)
}

// Whether some runs follow one another from the start of a way, and end after `end` steps.
spec fn Combiner.are_runs_to<Summary, Node: Owned + Equal>(
  self,
  runs: [Run<Summary>],
  end: Int,
  members: [Member<Summary, Node>],
  way: [Int],
) -> Bool {
  (runs.first()?.top else end) == 0 and every i, run in runs {
    bottom = runs.get(i + 1)?.top else end
    0 <= run.top < bottom < way.size and @covers(members, run.summary, way[run.top], way[bottom])
  }
}

proof fn runs_join<Summary: Owned + Copy, Node: Owned + Equal>(
  combiner: Combiner<Summary>,
  members: [Member<Summary, Node>],
  way: [Int],
  upper: Summary,
  lower: Summary,
  whole: Summary,
  top: Int,
  middle: Int,
  bottom: Int,
) {
  claim if 0 <= top < middle < bottom < way.size
      and combiner.covers(members, upper, way[top], way[middle])
      and combiner.covers(members, lower, way[middle], way[bottom])
      and combiner.combines_to(upper, lower, whole) {
    combiner.covers(members, whole, way[top], way[bottom])
  }
}
