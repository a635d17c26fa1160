// Why the order is depth first, and has each node once. Each subtree gets a block of positions
// that's inside its parent's, and apart from its siblings'.

part of order

// Whether a child's subtree lies within a range of offsets, and is apart from its siblings' that
// have lower numbers.
spec fn is_placed(
  parents: [Int?],
  subtrees: [Subtree],
  offsets: [u32],
  child: Int,
  from: Int,
  to: Int,
) -> Bool {
  offset = offsets.get(child) else return false
  end = offset + size_of(subtrees, child)
  from <= offset and end <= to and every other in 0..child {
    if is_child(parents, other, parent_of(parents, child)) {
      end <= offsets[other] or offsets[other] + size_of(subtrees, other) <= offset
    }
  }
}

// A parent takes the first position of its own block.
spec fn first_offset(parent: Int?) -> Int { Int(parent is not none) }

spec fn are_offsets(parents: [Int?], subtrees: [Subtree], offsets: [u32]) -> Bool {
  offsets.size == parents.size and every child, parent in parents {
    is_placed(parents, subtrees, offsets, child, first_offset(parent), size_of(subtrees, parent))
  }
}

// A room has just enough space for the children that are still to come, and none of it is in use.
spec fn is_room(
  parents: [Int?],
  subtrees: [Subtree],
  offsets: [u32],
  parent: Int?,
  room: Room,
) -> Bool {
  used_from = first_offset(parent) + room.reserved
  free = room.reserved + size_of(subtrees, parent) - room.next_offset
  used_from <= room.next_offset
    and free == size_of_children(parents, subtrees, parent, offsets.size)
    and (room.reserved == 0
      or (parent is not none and any child in offsets.size..parents.size {
        is_child(parents, child, parent) and size_of(subtrees, child) == room.reserved
      }))
    and every child in 0..offsets.size {
      if is_child(parents, child, parent) {
        is_placed(parents, subtrees, offsets, child, used_from, room.next_offset)
      }
    }
}

spec fn are_rooms(
  parents: [Int?],
  subtrees: [Subtree],
  offsets: [u32],
  rooms: [Room],
  for_roots: Room,
) -> Bool {
  rooms.size == parents.size
    and is_room(parents, subtrees, offsets, none, for_roots)
    and every parent, room in rooms { is_room(parents, subtrees, offsets, parent, room) }
}

proof fn placing_keeps_room(
  parents: [Int?],
  subtrees: [Subtree],
  offsets: [u32],
  offset: u32,
  parent: Int?,
  before: Room,
  after: Room,
) {
  spec size = size_of(subtrees, offsets.size)

  require is_room(parents, subtrees, offsets, parent, before), offsets.size < parents.size, size > 0
  require if not is_child(parents, offsets.size, parent) {
    after == before
  } else if size == before.reserved {
    offset == 1 and after == Room { ..before, reserved: 0 }
  } else {
    offset == before.next_offset
      and after.reserved == before.reserved
      and after.next_offset == offset + size
  }

  claim is_room(parents, subtrees, offsets + [offset], parent, after)
}

proof fn full_rooms_give_offsets(
  parents: [Int?],
  subtrees: [Subtree],
  offsets: [u32],
  rooms: [Room],
  for_roots: Room,
) {
  require has_known_links(parents), offsets.size == parents.size
  require are_rooms(parents, subtrees, offsets, rooms, for_roots)

  claim are_offsets(parents, subtrees, offsets)
}

// A node's place in the order is the sum of the offsets on the way down to it.
spec fn place_of(parents: [Int?], subtrees: [Subtree], offsets: [u32], node: Int) -> Int {
  decreases max_nodes - size_of(subtrees, node)
  claim result >= 0

  offset = Int(offsets.get(node) else 0)
  if parent_of(parents, node) is some(parent)
      and size_of(subtrees, parent) > size_of(subtrees, node) {
    place_of(parents, subtrees, offsets, parent) + offset
  } else {
    offset
  }
}

spec fn places_for(parents: [Int?], subtrees: [Subtree], offsets: [u32]) -> [Int] {
  opaque

  range_list(0, parents.size).map(node => place_of(parents, subtrees, offsets, node))
}

proof fn block_is_in_range(parents: [Int?], subtrees: [Subtree], offsets: [u32], node: Int) {
  require has_known_links(parents),
    are_offsets(parents, subtrees, offsets),
    0 <= node < parents.size

  decreases max_nodes - size_of(subtrees, node)
  claim place_of(parents, subtrees, offsets, node) + size_of(subtrees, node) <= subtrees.size

  if parents[node] is some(parent) { block_is_in_range(parents, subtrees, offsets, parent) }
}

spec fn are_sums_of_offsets(parents: [Int?], offsets: [u32], places: [Int]) -> Bool {
  places.size == parents.size and offsets.size == parents.size and every node, link in parents {
    0 <= places[node] < parents.size and match link {
      some(parent) => 0 <= parent < parents.size and places[node] == places[parent] + offsets[node]
      none => places[node] == offsets[node]
    }
  }
}

// Whether a node has a parent that's before it, and isn't before `top`.
spec fn links_within(parents: [Int?], places: [Int], top: Int, node: Int) -> Bool {
  parent = parent_of(parents, node) else return false
  (some(top_place), some(parent_place), some(place)) =
    (places.get(top), places.get(parent), places.get(node)) else return false
  top_place <= parent_place < place
}

// Any other node in a node's block has its parent there too.
proof fn block_is_closed(
  parents: [Int?],
  subtrees: [Subtree],
  offsets: [u32],
  places: [Int],
  top: Int,
  node: Int,
) {
  require are_offsets(parents, subtrees, offsets), are_sums_of_offsets(parents, offsets, places)
  require every other in 0..parents.size { size_of(subtrees, other) > 0 }
  require 0 <= top < parents.size, 0 <= node < parents.size

  decreases places[top] + places[node]
  claim if node != top and places[top] <= places[node] < places[top] + size_of(subtrees, top) {
    links_within(parents, places, top, node)
  }

  if parents[node] is some(parent) {
    block_is_closed(parents, subtrees, offsets, places, parent, top)
  }

  if parents[top] is some(above) {
    block_is_closed(parents, subtrees, offsets, places, above, node)
    if parents[node] is some(parent) {
      block_is_closed(parents, subtrees, offsets, places, above, parent)
    }
  }
}

spec fn are_depth_first_places(parents: [Int?], places: [Int]) -> Bool {
  opaque

  places.size == parents.size and every child in 0..parents.size {
    every parent in 0..parents.size {
      if is_child(parents, child, parent) {
        places[parent] < places[child] and every other in 0..parents.size {
          if places[parent] < places[other] < places[child] {
            links_within(parents, places, parent, other)
          }
        }
      }
    }
  }
}

proof fn places_are_depth_first(
  parents: [Int?],
  subtrees: [Subtree],
  offsets: [u32],
  places: [Int],
) {
  require has_known_links(parents),
    are_sizes(parents, subtrees),
    are_offsets(parents, subtrees, offsets)
  require places == places_for(parents, subtrees, offsets)

  claim are_sums_of_offsets(parents, offsets, places)
  claim places.all_distinct(place => place) and are_depth_first_places(parents, places)

  prove every node in 0..parents.size { places[node] < parents.size } by {
    block_is_in_range(parents, subtrees, offsets, node)
  }

  prove every top in 0..parents.size {
    every node in 0..parents.size {
      if node != top and places[top] <= places[node] < places[top] + size_of(subtrees, top) {
        links_within(parents, places, top, node)
      }
    }
  } by {
    block_is_closed(parents, subtrees, offsets, places, top, node)
  }
}

proof fn parent_comes_later(parents: [Int?], nodes: [u32], at: Int) {
  require has_known_links(parents), is_children_first(parents, nodes)
  require nodes.size == parents.size, 0 <= at < nodes.size

  claim if parents[nodes[at]] is some(parent) {
    any later in at + 1..nodes.size { nodes[later] == parent }
  }

  pigeonhole_in_range(nodes, node => Int(node), 0, parents.size)
}

proof fn places_give_order(parents: [Int?], places: [Int], order: [u32]) {
  require places.size == parents.size, order.size == parents.size
  require places.all_distinct(place => place), are_depth_first_places(parents, places)
  require every node, place in places { 0 <= place < order.size and order[place] == node }

  claim has_each_node_once(parents, order) and is_depth_first(parents, order)

  pigeonhole_in_range(places, place => place, 0, parents.size)
  prove every at, node in order { node < parents.size and places[node] == at }
}
