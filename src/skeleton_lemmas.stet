// Carries what's proved of a skeleton's positions over to its nodes.

part of ancestors

spec fn Forest.are_positions_of(self, picked: [Int], chosen: [Int]) -> Bool {
  (every node in chosen { @has(node) and picked.has(@positions[node]) }) and every at in picked {
    any node in chosen { @same_place(node, at) }
  }
}

spec fn is_one_level_down(member: Member<()>, members: [Member<()>]) -> Bool {
  edge = member.edge else return member.level == 0
  any parent in members {
    parent.node == edge.parent and member.level == parent.level + 1
  }
}

// What a skeleton's member for the position `kept[i]` has to be, apart from its level.
spec fn Forest.is_member_for(self, member: Member<()>, picked: [Int], kept: [Int], i: Int) -> Bool {
  at = kept.get(i) else return false
  above = if i == 0 { none } else { @chains.fork_of(kept[i - 1], at) }
  @same_place(member.node, at) and member.is_chosen == picked.has(at) and match member.edge {
    some(edge) => @same_place(edge.parent, above)
      and edge.length == @depth_of(member.node) - @depth_of(edge.parent)
    none => above is none
  }
}

proof fn edge_is_a_stretch(forest: Forest, members: [Member<()>], i: Int) {
  require forest.is_matched_by(members), 0 <= i < members.size

  claim if members[i].edge is some(edge) {
    forest.has(members[i].node) and forest.is_strictly_above(edge.parent, members[i].node)
  }
}

proof fn members_form_skeleton(
  forest: Forest,
  members: [Member<()>],
  chosen: [Int],
  picked: [Int],
  kept: [Int],
) {
  require forest.are_positions_of(picked, chosen)
  require chains.is_increasing(kept), kept.size <= max(2 * count_distinct(chosen) - 1, 0)
  require every at in kept { forest.chains.is_fork_of(at, picked) }
  require every at in picked { kept.has(at) }
  require every a in kept {
    every b in kept { forest.chains.keeps_fork(kept, a, b) }
  }

  require members.size == kept.size
  require every i in 0..kept.size { forest.is_member_for(members[i], picked, kept, i) }

  require every member in members { is_one_level_down(member, members) }

  claim forest.are_members_for(members, chosen) and forest.is_matched_by(members)

  spec nodes = members.map(member => member.node)
  prove every i in 0..kept.size { forest.same_place(members[i].node, kept[i]) }
  prove members.all_distinct(member => member.node)
  forks_are_members(forest, members, kept, chosen)
  forks_are_members(forest, members, kept, nodes)
  positions_are_depth_first(forest, nodes, kept)
  prove every member in members { forest.is_fork_of(member.node, chosen) }
  prove every member in members { member.is_chosen == chosen.has(member.node) }
  prove every i in 0..members.size { forest.has_true_edge(members[i], members) } by {
    edge_is_true(forest, members, picked, kept, i)
  }

  prove every i in 0..members.size {
    members[i].level == forest.count_above(members[i].node, nodes)
  } by {
    level_counts_ancestors(forest, members, i)
  }
}

proof fn forks_are_members(forest: Forest, members: [Member<()>], kept: [Int], nodes: [Int]) {
  require members.size == kept.size
  require every i in 0..kept.size { forest.same_place(members[i].node, kept[i]) }
  require every node in nodes { forest.has(node) and kept.has(forest.rank(node)) }
  require every a in kept {
    every b in kept { forest.chains.keeps_fork(kept, a, b) }
  }

  claim every a in nodes {
    every b in nodes {
      if forest.fork_of(a, b) is some(fork) { is_member(fork, members) }
    }
  } by {
    fork_is_member(forest, members, kept, a, b)
  }
}

proof fn fork_is_member(forest: Forest, members: [Member<()>], kept: [Int], a: Int, b: Int) {
  require members.size == kept.size, forest.has(a), forest.has(b)
  require every i in 0..kept.size { forest.same_place(members[i].node, kept[i]) }
  require forest.chains.keeps_fork(kept, forest.positions[a], forest.positions[b])

  claim if forest.fork_of(a, b) is some(fork) { is_member(fork, members) }
}

proof fn edge_is_true(forest: Forest, members: [Member<()>], picked: [Int], kept: [Int], i: Int) {
  require members.size == kept.size, 0 <= i < kept.size, chains.is_increasing(kept)
  require every j in 0..kept.size { forest.same_place(members[j].node, kept[j]) }
  require forest.is_member_for(members[i], picked, kept, i)
  require i == 0 or forest.chains.keeps_fork(kept, kept[i - 1], kept[i])

  claim forest.has_true_edge(members[i], members)

  chains.fork_with_previous_is_nearest(forest.chains, kept, i)
}

proof fn positions_are_depth_first(forest: Forest, nodes: [Int], kept: [Int]) {
  require nodes.size == kept.size, chains.is_increasing(kept)
  require every i in 0..kept.size { forest.same_place(nodes[i], kept[i]) }

  claim forest.is_depth_first(nodes)

  prove every i in 0..nodes.size {
    every k in 0..nodes.size {
      every j in i..k {
        if forest.is_above(nodes[i], nodes[k]) { forest.is_above(nodes[i], nodes[j]) }
      }
    }
  } by {
    chains.between_is_below(forest.chains, kept[i], kept[j], kept[k])
  }
}

proof fn level_counts_ancestors(forest: Forest, members: [Member<()>], i: Int) {
  spec nodes = members.map(member => member.node)

  require 0 <= i < members.size, members.all_distinct(member => member.node)
  require every member in members {
    forest.has(member.node)
      and forest.has_true_edge(member, members)
      and is_one_level_down(member, members)
  }

  decreases forest.rank(members[i].node)

  claim members[i].level == forest.count_above(members[i].node, nodes)

  if members[i].edge is some(edge)
      and members.find_where(member => member.node == edge.parent) is some(parent) {
    level_counts_ancestors(forest, members, parent)
    count_differs_at(
      nodes,
      parent,
      other => forest.is_strictly_above(other, members[i].node),
      other => forest.is_strictly_above(other, edge.parent),
    )
  }
}

proof fn ancestor_has_fewer_above(forest: Forest, nodes: [Int], top: Int, bottom: Int) {
  require forest.has(bottom), forest.is_strictly_above(top, bottom)

  claim forest.count_above(top, nodes) + Int(nodes.has(top)) <= forest.count_above(bottom, nodes)

  if nodes.last() is some(last) {
    ancestor_has_fewer_above(forest, nodes[..nodes.size - 1], top, bottom)
    above_is_transitive(forest, last, top, bottom)
  }
}

// Of two members, the one with the greater level isn't above the other. So their fork is a member
// that's above it, and its edge can't go past that.
proof fn edge_keeps_fork<Summary: Owned>(
  forest: Forest,
  members: [Member<Summary>],
  lower: Member<Summary>,
  upper: Member<Summary>,
) {
  require forest.is_matched_by(members), lower.node != upper.node, lower.level >= upper.level
  require any member in members { identical(lower, member) }
  require any member in members { identical(upper, member) }

  claim match lower.edge {
    some(edge) => is_member(edge.parent, members)
      and edge.length > 0
      and edge.length == forest.depth_of(lower.node) - forest.depth_of(edge.parent)
      and forest.fork_of(edge.parent, upper.node) == forest.fork_of(lower.node, upper.node)
    none => not forest.is_related(lower.node, upper.node)
  }

  spec nodes = members.map(member => member.node)
  prove forest.has(lower.node) and forest.has(upper.node) and forest.has_true_edge(lower, members)
  if forest.is_above(lower.node, upper.node) {
    ancestor_has_fewer_above(forest, nodes, lower.node, upper.node)
  }

  prove if forest.fork_of(lower.node, upper.node) is some(fork) { is_member(fork, members) }
  if lower.edge is some(edge) {
    fork_from_above(forest, edge.parent, lower.node, upper.node)
    ancestor_is_shallower(forest, edge.parent, lower.node)
  }
}

// Whether two members differ only in their summaries.
spec fn has_same_shape<Summary: Owned>(member: Member<Summary>, plain: Member<()>) -> Bool {
  member.node == plain.node
    and member.is_chosen == plain.is_chosen
    and member.level == plain.level
    and member.edge?.parent == plain.edge?.parent
    and member.edge?.length == plain.edge?.length
}

spec fn have_same_shape<Summary: Owned>(members: [Member<Summary>], plain: [Member<()>]) -> Bool {
  members.size == plain.size and every i in 0..plain.size { has_same_shape(members[i], plain[i]) }
}

// A user's program may prove these two again for its own types, so the steps are spelled out.
proof fn summaries_keep_shape<Summary: Owned>(
  forest: Forest,
  members: [Member<Summary>],
  plain: [Member<()>],
) {
  require forest.is_matched_by(plain), have_same_shape(members, plain)

  claim forest.is_matched_by(members)

  prove members.map(member => member.node) == plain.map(member => member.node)
  prove every node: Int { is_member(node, members) == is_member(node, plain) }

  // An edge is true or not by its parent and its length alone.
  prove forest.is_matched_by(members) by {
    unfold forest.is_matched_by(plain)
    prove every i in 0..plain.size { forest.has_true_edge(members[i], members) } by {
      prove forest.has_true_edge(plain[i], plain)
    }

    unfold forest.is_matched_by(members)
  }
}

proof fn summaries_keep_choice<Summary: Owned>(
  forest: Forest,
  members: [Member<Summary>],
  plain: [Member<()>],
  chosen: [Int],
) {
  require forest.are_members_for(plain, chosen), have_same_shape(members, plain)

  claim forest.are_members_for(members, chosen)

  prove every node: Int { is_member(node, members) == is_member(node, plain) }
  prove forest.are_members_for(members, chosen) by {
    unfold forest.are_members_for(plain, chosen)
    unfold forest.are_members_for(members, chosen)
  }
}
