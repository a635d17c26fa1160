// Checks that parent links form a forest, and chooses the order in which the index keeps its nodes.
// Nothing here recurses, since a tree may be a million nodes deep.

part order_lemmas, sizes_lemmas, layout_lemmas

// The index stores node numbers in 32 bits, which halves its memory.
pub const max_nodes = 0xffff_ffff

pub type InvalidForest = unknown_parent(node: Int, parent: Int) | cycle(node: Int) | too_many_nodes

pub InvalidForest is Shown {
  fn text(self) -> Text {
    match self {
      :unknown_parent(node, parent) => "node {node} has the parent {parent}, which doesn't exist"
      :cycle(node) => "the parent links from node {node} lead back to it"
      :too_many_nodes => "a forest can have at most {max_nodes.with_commas()} nodes"
    }
  }
}

// What's known of the subtree under one node. It's one record so that a visit to a parent costs one
// cache miss.
type Subtree { size: u32 = 1, unmeasured_children: u32 = 0, largest_child_size: u32 = 0 }

// Lists the nodes so that each is followed at once by all of its descendants. A node's first child
// is the one with the largest subtree. Ties, the other children and the roots go by node number.
pub fn largest_first(parents: [Int?]) -> List<u32> fails InvalidForest {
  claim succeeds == is_forest(parents)
  claim if fails fault { is_first_fault(parents, fault) }
  claim if succeeds {
    has_each_node_once(parents, result) and is_depth_first(parents, result)
  }

  check_links(parents)

  var subtrees = List.filled(parents.size, Subtree {})
  children_first = measure(parents, edit subtrees)

  // Going down, each node's offset from its parent becomes its position in the whole order.
  var positions = offsets_from_parents(parents, subtrees), order = List.filled(parents.size, u32(0))
  spec offsets = positions
  spec places = places_for(parents, subtrees, offsets)
  proof places_are_depth_first(parents, subtrees, offsets, places)
  for left, node in reverse children_first {
    invariant every turn, other in children_first {
      if turn < left {
        positions[other] == offsets[other]
      } else {
        positions[other] == places[other] and order[places[other]] == other
      }
    }

    proof parent_comes_later(parents, children_first, left)
    if parents[node] is some(parent) { positions[node] += positions[parent] }
    order[positions[node]] = node
  }

  proof pigeonhole_in_range(children_first, node => Int(node), 0, parents.size)
  proof places_give_order(parents, places, order)
  order
}

fn check_links(parents: [Int?]) fails InvalidForest {
  claim succeeds == has_known_links(parents)
  claim if fails fault { is_first_fault(parents, fault) }

  if parents.size > max_nodes { fail :too_many_nodes }
  for node, link in parents {
    if link is some(parent) and not 0 <= parent < parents.size {
      fail :unknown_parent(node, parent)
    }
  }
}

// Fills in the subtrees from the leaves up, and returns the nodes in the order they were finished.
fn measure(parents: [Int?], edit subtrees: [Subtree]) -> List<u32> fails InvalidForest {
  proved require has_known_links(parents), subtrees.size == parents.size
  proved require every subtree in subtrees { subtree == Subtree {} }

  claim succeeds == is_forest(parents)
  claim if fails fault { is_first_fault(parents, fault) }
  claim if succeeds {
    result.size == parents.size and is_children_first(parents, result)
  }

  claim if succeeds { are_sizes(parents, subtrees) }

  for child, link in parents {
    invariant every node, subtree in subtrees {
      subtree.unmeasured_children
        == range_list(0, child).count(other => is_child(parents, other, node))
    }

    if link is some(parent) { subtrees[parent].unmeasured_children += 1 }
  }

  var finished = List<u32>()
  finished.reserve(parents.size)
  for node, subtree in subtrees {
    invariant finished.all_distinct(leaf => leaf) and every leaf in finished { leaf < node }
    invariant every other in 0..node {
      is_listed(other, finished) == (subtrees[other].unmeasured_children == 0)
    }

    if subtree.unmeasured_children == 0 { finished.push(u32(node)) }
  }

  proof leaves_are_finished(parents, subtrees, finished)
  proof sizes_start_at_one(parents, subtrees, finished[..0])
  var next = 0
  while next < finished.size {
    // A node is finished once all of its children have been added to it.
    invariant is_progress(parents, subtrees, finished, next)

    // Its size counts just itself and the children that have been added.
    invariant are_sizes_so_far(parents, subtrees, finished[..next])
    decreases parents.size - next

    spec (earlier_subtrees, earlier_finished) = (subtrees, finished)
    proof parent_is_waiting(parents, subtrees, finished, next)
    node = finished[next]
    next += 1
    if parents[node] is some(parent) {
      size = subtrees[node].size
      edit above = subtrees[parent]
      above.size += size
      above.largest_child_size = max(above.largest_child_size, size)
      above.unmeasured_children -= 1
      if above.unmeasured_children == 0 { finished.push(u32(parent)) }
    }

    proof step_keeps_progress(
      parents,
      earlier_subtrees,
      earlier_finished,
      subtrees,
      finished,
      next - 1,
    )

    proof step_keeps_sizes(parents, earlier_subtrees, subtrees, earlier_finished[..next - 1], node)
  }

  // Whatever hangs from a cycle has been finished, so only the cycle's own nodes are still waiting.
  proof only_cycles_wait(parents, subtrees, finished)
  if subtrees.find_where(subtree => subtree.unmeasured_children > 0) is some(node) {
    fail :cycle(node)
  }

  proof all_are_measured(parents, subtrees, finished)
  finished
}

// The room that's left for a node's children. The first `reserved` positions after the node are
// kept for its largest child, and the others start at `next_offset`.
type Room { reserved: u32, next_offset: u32 }

// Returns how far after its parent each node comes, or for a root, how far from the start.
fn offsets_from_parents(parents: [Int?], subtrees: [Subtree]) -> List<u32> {
  proved require has_known_links(parents), are_sizes(parents, subtrees)

  claim are_offsets(parents, subtrees, result)

  var rooms = subtrees.map(subtree => {
    Room { reserved: subtree.largest_child_size, next_offset: 1 + subtree.largest_child_size }
  })

  var room_for_roots = Room { reserved: 0, next_offset: 0 }
  var offsets = List<u32>()
  offsets.reserve_exact(parents.size)
  for node, link in parents {
    invariant offsets.size == node and are_rooms(parents, subtrees, offsets, rooms, room_for_roots)

    spec (earlier_rooms, earlier_room_for_roots) = (rooms, room_for_roots)
    edit room = if link is some(parent) { rooms[parent] } else { room_for_roots }
    offset = room.place(subtrees[node].size)

    proof placing_keeps_room(
      parents, subtrees, offsets, offset, none, earlier_room_for_roots, room_for_roots,
    )
    prove every parent in 0..parents.size {
      is_room(parents, subtrees, offsets + [offset], parent, rooms[parent])
    } by {
      placing_keeps_room(
        parents,
        subtrees,
        offsets,
        offset,
        parent,
        earlier_rooms[parent],
        rooms[parent],
      )
    }

    offsets.push(offset)
  }

  proof full_rooms_give_offsets(parents, subtrees, offsets, rooms, room_for_roots)
  offsets
}

// Finds room for a subtree, and returns its offset.
fn Room.place(edit self, size: u32) -> u32 {
  if size == @reserved {
    @reserved = 0
    return 1
  }

  @next_offset += size
  @next_offset - size
}

// The claims above are written in these terms.

pub spec fn is_forest(parents: [Int?]) -> Bool {
  has_known_links(parents) and every node in 0..parents.size { not is_on_cycle(parents, node) }
}

// Whether a fault is real, and is the one that should be reported if there are several.
pub spec fn is_first_fault(parents: [Int?], fault: InvalidForest) -> Bool {
  match fault {
    :too_many_nodes => parents.size > max_nodes
    :unknown_parent(node, parent) => is_child(parents, node, parent)
      and has_unknown_parent(parents, node)
      and every lower in 0..node { not has_unknown_parent(parents, lower) }
    :cycle(node) => has_known_links(parents)
      and is_on_cycle(parents, node)
      and every lower in 0..node { not is_on_cycle(parents, lower) }
  }
}

pub spec fn has_each_node_once(parents: [Int?], order: [u32]) -> Bool {
  order.size == parents.size
    and order.all_distinct(node => node)
    and (every node in order { node < parents.size })
    and every node in 0..parents.size { is_listed(node, order) }
}

// A parent comes before its child, and nothing between them links to before that parent.
pub spec fn is_depth_first(parents: [Int?], order: [u32]) -> Bool {
  every at, child in order {
    every top, parent in order {
      if is_child(parents, child, Int(parent)) {
        top < at and every other in top + 1..at {
          any inner in top..other { is_child(parents, order[other], Int(order[inner])) }
        }
      }
    }
  }
}

spec fn has_known_links(parents: [Int?]) -> Bool {
  parents.size <= max_nodes
    and every node in 0..parents.size { not has_unknown_parent(parents, node) }
}

spec fn has_unknown_parent(parents: [Int?], node: Int) -> Bool {
  parent_of(parents, node) is some(parent) and not 0 <= parent < parents.size
}

// A cycle can't have more links than there are nodes.
pub spec fn is_on_cycle(parents: [Int?], node: Int) -> Bool {
  any steps in 1..=parents.size { follow(parents, node, steps) == node }
}

pub spec fn follow(parents: [Int?], node: Int, steps: Int) -> Int? {
  if steps <= 0 { node } else { follow(parents, try parent_of(parents, node), steps - 1) }
}

spec fn parent_of(parents: [Int?], node: Int) -> Int? {
  if 0 <= node < parents.size { parents[node] } else { none }
}

// The roots count as the children of none.
spec fn is_child(parents: [Int?], node: Int, parent: Int?) -> Bool {
  0 <= node < parents.size and parents[node] == parent
}
