// Smaller skeletons, made from a skeleton alone by taking some nodes out of its choice.

part of ancestors

// The skeleton of the chosen nodes that aren't in a list, which may repeat and be in any order. So
// a member that's not chosen, or no longer is, stays only if it's a fork between those that remain.
// Its edges have a length, and no other summary. This fails for the first node that isn't a member,
// and takes time that's linear in the members and the list.
pub fn Skeleton.dropping(self, dropped: [Int]) -> Skeleton<()> fails UnknownNode {
  spec forest = @original

  claim never panics
  claim terminates
  claim succeeds == every node in dropped { @has(node) }
  claim if fails fault { dropped.first_where(node => not @has(node)) == fault.node }
  claim if succeeds { forest.is_skeleton_of(result, @chosen_except(dropped)) }
  claim if succeeds {
    every member in result.members { @has(member.node) }
  }

  chosen = @still_chosen(dropped)
  kept = @with_forks(chosen)
  proof forks_come_first(forest, chosen, kept)

  var draft = Draft(kept.size)
  is_chosen = Set.of(chosen)
  for i, node in kept {
    invariant draft.members.size == i and every j in 0..i { draft.members[j].node == kept[j] }
    invariant every j in 0..i { forest.is_member_in_nodes(draft.members[j], chosen, kept, j) }

    above = if i == 0 { none } else { @common_ancestor(kept[i - 1], node) }
    prove if above is some(parent) { draft.indexes.has(parent) }
    hook = above.map(parent => {
      length = @distance(parent, node) else panic("a node is related to its ancestor")
      Hook { parent_index: draft.indexes[parent], length }
    })

    prove if hook is some(up) { draft.members.get(up.parent_index)?.node == above }
    draft.add(node, is_chosen.has(node), hook)

    // This halves the time of the proof, which a user's release may have to find again.
    prove forest.is_member_in_nodes(draft.members[i], chosen, kept, i)
  }

  proof nodes_form_skeleton(forest, draft.members, chosen, kept)
  Draft { members, indexes } = take draft
  Skeleton { members, indexes, original: @original }
}

// The same, but keeps the edges' summaries. Where edges become one, `combine(upper, lower)` joins
// theirs. As for `summarize`, it has to be associative, but needn't be commutative.
pub fn Skeleton.dropping_with<Summary: Owned + Copy>(
  self,
  dropped: [Int],
  take combine: fn(Summary, Summary) -> Summary,
) -> Skeleton<Summary> fails UnknownNode {
  claim succeeds == every node in dropped { @has(node) }
  claim if fails fault { dropped.first_where(node => not @has(node)) == fault.node }
  claim if succeeds { @original.is_skeleton_of(result, @chosen_except(dropped)) }
  claim if succeeds {
    every member in result.members {
      if member.edge is some(edge) {
        @covers(Combiner { combine }, edge.summary, edge.parent, member.node)
      }
    }
  }

  combiner = Combiner { combine }
  plain = @dropping(dropped)
  spec shape = plain.members
  smaller = with_summaries(plain, (top, bottom) => {
    combiner.join_edges(@members, @way_down(top, bottom))
  })

  proof summaries_keep_choice(@original, smaller.members, shape, @chosen_except(dropped))
  smaller
}

// The chosen nodes that aren't dropped, in the members' order.
fn Skeleton.still_chosen(self, dropped: [Int]) -> List<Int> fails UnknownNode {
  claim succeeds == every node in dropped { @has(node) }
  claim if fails fault { dropped.first_where(node => not @has(node)) == fault.node }
  claim if succeeds {
    result == @chosen_except(dropped) and @original.is_in_order(result)
  }

  claim if succeeds {
    every node in result { @has(node) }
  }

  proof members_are_in_order(@original, @members)
  gone = Set.of(dropped.map(node => @member(node).node))
  @members.filter_map(member => {
    if member.is_chosen and not gone.has(member.node) { member.node } else { none }
  })
}

// Given some members in order, returns them and their forks. `Chains.with_forks` does the same job,
// but needs the index, and sorts its answer. A drop has to take linear time, so this picks its
// answer out of the members. They're depth first, so the walks between neighbors cross each edge at
// most twice in all.
fn Skeleton.with_forks(self, chosen: [Int]) -> List<Int> fails UnknownNode {
  spec forest = @original
  spec are_members = every node in chosen { @has(node) }

  claim if are_members { succeeds and forest.adds_forks(result, chosen) }
  claim if succeeds {
    every node in result { @has(node) }
  }

  proof members_are_in_order(forest, @members)
  var kept = Set.of(chosen)
  for i in 1..chosen.size {
    invariant kept.size < chosen.size + i
    invariant every node in chosen { kept.has(node) }
    invariant every node in kept { forest.is_fork_of(node, chosen) }
    invariant every j in 1..i {
      if forest.fork_of(chosen[j - 1], chosen[j]) is some(fork) { kept.has(fork) and @has(fork) }
    }

    proof forks_of_members_are_members(forest, @members, chosen[i - 1], chosen[i])
    if @common_ancestor(chosen[i - 1], chosen[i]) is some(fork) { kept.add(fork) }
  }

  nodes = @nodes().filter(node => kept.has(node))
  prove every node: Int { nodes.has(node) == (@has(node) and kept.has(node)) }
  proof pigeonhole(nodes, node => node, kept.keys())
  nodes
}

// The indexes of the members from `top` down to `bottom`, including both.
fn Skeleton.way_down(self, top: Int, bottom: Int) -> List<Int> {
  claim top == bottom or is_way_down(result, @members)
  claim result.first() == @index_of(top) and result.last() == @index_of(bottom)

  var at = @indexes[bottom], way: List<Int> = [at]
  while @members[at].node != top {
    invariant 0 <= at < @members.size
    invariant if @has(top) and @original.is_above(top, bottom) {
      @original.is_above(top, @members[at].node)
    }

    invariant way.first() == @indexes[bottom] and way.last() == at
    invariant every i in 1..way.size { is_step_down(way[i], way[i - 1], @members) }
    decreases at

    proof edge_leads_to_top(@original, @members, top, at)
    at = @indexes[@members[at].edge?.parent else panic("the top is above the bottom")]
    way.push(at)
  }

  way.reverse()
  way
}

// The summary of some edges in a row, which start `top` steps along a way.
type Piece<Summary: Owned> { top: Int, summary: Summary }

// Joins the summaries along a way down. Pieces of the same length are joined first, since adding
// one edge at a time would take quadratic time for a summary that grows, such as text.
fn Combiner.join_edges<Summary, Node: Owned + Equal>(
  self,
  members: [Member<Summary, Node>],
  way: [Int],
) -> Summary {
  spec is_way = is_way_down(way, members)

  claim if is_way { @covers(members, result, way[0], way[way.size - 1]) }

  var pieces = List<Piece<Summary>>()
  for bottom in 1..way.size {
    invariant if is_way { @are_pieces_to(pieces, bottom - 1, members, way) }
    invariant if is_way and bottom == way.size { pieces.size == 1 }

    edge = members[way[bottom]].edge else panic("a member that's below another has an edge")
    var top = bottom - 1, summary = edge.summary
    while pieces.last() is some(upper)
        and (bottom == way.size - 1 or top - upper.top == bottom - top) {
      invariant if is_way {
        0 <= top < bottom and @are_pieces_to(pieces, top, members, way)
      }

      invariant if is_way { @covers(members, summary, way[top], way[bottom]) }

      spec lower = summary
      summary = @join(upper.summary, summary)
      proof pieces_join(self, members, way, upper.summary, lower, summary, upper.top, top, bottom)
      top = upper.top
      _ = pieces.pop()
    }

    pieces.push(Piece { top, summary })
  }

  (pieces.pop() else panic("a way has an edge")).summary
}
