// Checks that parent links form a forest, and chooses the order in which the index keeps its nodes.
// Nothing here recurses, since a tree may be a million nodes deep.

// The index stores node numbers in 32 bits, which halves its memory.
pub const max_nodes = 0xffff_ffff

pub type InvalidForest = unknown_parent(node: Int, parent: Int) | cycle(node: Int) | too_many_nodes

pub InvalidForest is Shown {
  fn text(self) -> Text {
    match self {
      :unknown_parent(node, parent) => "node {node} has the parent {parent}, which doesn't exist"
      :cycle(node) => "the parent links from node {node} lead back to it"
      :too_many_nodes => "a forest can have at most {max_nodes.with_commas()} nodes"
    }
  }
}

// What's known of the subtree under one node. It's one record so that a visit to a parent costs one
// cache miss.
type Subtree { size: u32 = 1, unmeasured_children: u32 = 0, largest_child_size: u32 = 0 }

// Lists the nodes so that each is followed at once by all of its descendants. A node's first child
// is the one with the largest subtree. Ties, the other children and the roots go by node number.
pub fn largest_first(parents: [Int?]) -> List<u32> fails InvalidForest {
  check_links(parents)

  var subtrees = List.filled(parents.size, Subtree {})
  children_first = measure(parents, edit subtrees)

  // Going down, each node's offset from its parent becomes its position in the whole order.
  var positions = offsets_from_parents(parents, subtrees), order = List.filled(parents.size, u32(0))
  for node in reverse children_first {
    if parents[node] is some(parent) { positions[node] += positions[parent] }
    order[positions[node]] = node
  }

  order
}

fn check_links(parents: [Int?]) fails InvalidForest {
  if parents.size > max_nodes { fail :too_many_nodes }
  for node, link in parents {
    if link is some(parent) and not 0 <= parent < parents.size {
      fail :unknown_parent(node, parent)
    }
  }
}

// Fills in the subtrees from the leaves up, and returns the nodes in the order they were finished.
fn measure(parents: [Int?], edit subtrees: [Subtree]) -> List<u32> fails InvalidForest {
  for link in parents {
    if link is some(parent) { subtrees[parent].unmeasured_children += 1 }
  }

  var finished = List<u32>()
  finished.reserve(parents.size)
  for node, subtree in subtrees {
    if subtree.unmeasured_children == 0 { finished.push(u32(node)) }
  }

  var next = 0
  while next < finished.size {
    node = finished[next]
    next += 1
    parent = parents[node] else continue
    size = subtrees[node].size
    edit above = subtrees[parent]
    above.size += size
    above.largest_child_size = max(above.largest_child_size, size)
    above.unmeasured_children -= 1
    if above.unmeasured_children == 0 { finished.push(u32(parent)) }
  }

  // Whatever hangs from a cycle has been finished, so only the cycle's own nodes are still waiting.
  if subtrees.find_where(subtree => subtree.unmeasured_children > 0) is some(node) {
    fail :cycle(node)
  }

  finished
}

// The room that's left for a node's children. The first `reserved` positions after the node are
// kept for its largest child, and the others start at `next_offset`.
type Room { reserved: u32, next_offset: u32 }

// Returns how far after its parent each node comes, or for a root, how far from the start.
fn offsets_from_parents(parents: [Int?], subtrees: [Subtree]) -> List<u32> {
  var rooms = subtrees.map(subtree => {
    Room { reserved: subtree.largest_child_size, next_offset: 1 + subtree.largest_child_size }
  })

  var room_for_roots = Room { reserved: 0, next_offset: 0 }
  List.filled_by(parents.size, node => {
    edit room = if parents[node] is some(parent) { rooms[parent] } else { room_for_roots }
    room.place(subtrees[node].size)
  })
}

// Finds room for a subtree, and returns its offset.
fn Room.place(edit self, size: u32) -> u32 {
  if size == @reserved {
    @reserved = 0
    return 1
  }

  @next_offset += size
  @next_offset - size
}
