// Carries what's proved of a skeleton's positions over to its nodes.

part of ancestors

spec fn Forest.are_positions_of(self, picked: [Int], chosen: [Int]) -> Bool {
  (every node in chosen { @has(node) and picked.has(@positions[node]) }) and every at in picked {
    any node in chosen { @same_place(node, at) }
  }
}

// What `skeleton_with` makes of the position `kept[i]`.
spec fn Forest.is_member_for<Summary: Owned>(
  self,
  member: Member<Summary>,
  picked: [Int],
  kept: [Int],
  i: Int,
) -> Bool {
  at = kept.get(i) else return false
  above = if i == 0 { none } else { @chains.fork_of(kept[i - 1], at) }
  @same_place(member.node, at) and member.is_chosen == picked.has(at) and match member.edge {
    some(edge) => @same_place(edge.parent, above)
      and edge.length == @depth_of(member.node) - @depth_of(edge.parent)
    none => above is none
  }
}

proof fn members_form_skeleton<Summary: Owned>(
  forest: Forest,
  members: [Member<Summary>],
  chosen: [Int],
  picked: [Int],
  kept: [Int],
) {
  require forest.are_positions_of(picked, chosen)
  require chains.is_increasing(kept), kept.size <= max(2 * count_distinct(chosen) - 1, 0)
  require every at in kept { forest.chains.is_fork_of(at, picked) }
  require every at in picked { kept.has(at) }
  require every a in kept {
    every b in kept { forest.chains.keeps_fork(kept, a, b) }
  }

  require members.size == kept.size
  require every i in 0..kept.size { forest.is_member_for(members[i], picked, kept, i) }

  claim forest.is_skeleton_of(members, chosen)

  prove every i in 0..kept.size { forest.same_place(members[i].node, kept[i]) }
  prove members.all_distinct(member => member.node)
  prove forest.has_all_forks(members, chosen) by {
    prove every a in chosen {
      every b in chosen {
        if forest.fork_of(a, b) is some(fork) { is_member(fork, members) }
      }
    } by {
      fork_is_member(forest, members, kept, a, b)
    }
  }

  prove every member in members { forest.is_fork_of(member.node, chosen) }
  prove every member in members { member.is_chosen == chosen.has(member.node) }
  prove every i in 0..members.size { forest.has_true_edge(members[i], members) } by {
    edge_is_true(forest, members, picked, kept, i)
  }
}

proof fn fork_is_member<Summary: Owned>(
  forest: Forest,
  members: [Member<Summary>],
  kept: [Int],
  a: Int,
  b: Int,
) {
  require members.size == kept.size, forest.has(a), forest.has(b)
  require every i in 0..kept.size { forest.same_place(members[i].node, kept[i]) }
  require forest.chains.keeps_fork(kept, forest.positions[a], forest.positions[b])

  claim if forest.fork_of(a, b) is some(fork) { is_member(fork, members) }
}

proof fn edge_is_true<Summary: Owned>(
  forest: Forest,
  members: [Member<Summary>],
  picked: [Int],
  kept: [Int],
  i: Int,
) {
  require members.size == kept.size, 0 <= i < kept.size, chains.is_increasing(kept)
  require every j in 0..kept.size { forest.same_place(members[j].node, kept[j]) }
  require forest.is_member_for(members[i], picked, kept, i)
  require i == 0 or forest.chains.keeps_fork(kept, kept[i - 1], kept[i])

  claim forest.has_true_edge(members[i], members)

  chains.fork_with_previous_is_nearest(forest.chains, kept, i)
}
