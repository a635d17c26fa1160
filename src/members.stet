// How a skeleton's members are made, whether from a forest or from a larger skeleton.

part of ancestors

// A plain skeleton's members so far, and where each node is among them. They're added depth first,
// so the nearest member above a new one is where it forks from the one before.
//
// Each caller has a loop of its own to find that fork. `Forest.skeleton` asks the index, and stays
// in positions, which is faster. `Skeleton.dropping` has no index, and walks its own edges. With
// one loop, and closures for the difference, `Forest.skeleton` wasn't proved never to panic.
type Draft { members: List<Member<()>>, indexes: Map<Int, Int> }
  claim is_index_of(@indexes, @members)
  claim every member in @members {
    is_one_level_down(member, @members) and member.level < @members.size
  }

// Which of a draft's members a new one hangs from, and by how many of the forest's edges.
type Hook { parent_index: Int, length: Int }

fn Draft.new(capacity: Size) -> Draft {
  var members = List<Member<()>>()
  members.reserve_exact(capacity)
  Draft { members, indexes: Map() }
}

// A member with no hook is at the top of a tree.
fn Draft.add(edit self, node: Int, is_chosen: Bool, hook: Hook?) {
  // Without these, a user's proof that a drop never panics takes twice as long.
  claim @members.size == (old @members).size + 1
  claim every i, member in old @members { @members[i] == member }
  claim @members.last() is some(added)
    and added.node == node
    and added.is_chosen == is_chosen
    and match hook {
      some(up) => added.edge is some(edge)
        and edge.length == up.length
        and edge.parent == (old @members).get(up.parent_index)?.node
      none => added.edge is none
    }

  edge = hook.map(up => {
    Edge { parent: @members[up.parent_index].node, length: up.length, summary: () }
  })

  level = if hook is some(up) { @members[up.parent_index].level + 1 } else { 0 }
  @indexes[node] = @members.size
  @members.push(Member { node, is_chosen, level, edge })
}

// A plain skeleton's members, with the summary for its two nodes on each edge. Each node is
// replaced by `name_of(node)`, which for a taxonomy is its id.
fn summarized_members<Node: Owned, Summary: Owned, E>(
  plain: Skeleton<()>,
  name_of: fn(Int) -> Node,
  summary_of: fn(Int, Int) -> Summary fails E,
) -> List<Member<Summary, Node>> fails E {
  var members = List<Member<Summary, Node>>()
  members.reserve_exact(plain.members.size)
  for i, member in plain.members {
    invariant members.size == i

    proof edge_is_a_stretch(plain.original, plain.members, i)
    edge = member.edge.map(up => {
      summary = summary_of(up.parent, member.node)
      Edge { parent: name_of(up.parent), length: up.length, summary }
    })

    node = name_of(member.node)
    members.push(Member { node, is_chosen: member.is_chosen, level: member.level, edge })
  }

  members
}

// The same skeleton, with the summary for its two nodes on each edge.
fn with_summaries<Summary: Owned, E>(
  take plain: Skeleton<()>,
  summary_of: fn(Int, Int) -> Summary fails E,
) -> Skeleton<Summary> fails E {
  members = summarized_members(plain, node => node, summary_of)
  proof summaries_keep_shape(plain.original, members, plain.members)
  Skeleton { indexes, original, .. } = take plain
  Skeleton { members, indexes, original }
}
