// Why `measure` finds the size of each subtree, and why no size overflows.

part of order

// The size of a node's subtree, or with none, of the whole forest.
spec fn size_of(subtrees: [Subtree], top: Int?) -> Int {
  node = top else return subtrees.size
  if 0 <= node < subtrees.size { subtrees[node].size } else { 0 }
}

// The total size of a parent's children, leaving out any that are numbered below `from`.
spec fn size_of_children(parents: [Int?], subtrees: [Subtree], parent: Int?, from: Int) -> Int {
  decreases parents.size - from
  claim result >= 0
  claim every child in from..parents.size {
    if is_child(parents, child, parent) { size_of(subtrees, child) <= result }
  }

  if from >= parents.size { return 0 }

  rest = size_of_children(parents, subtrees, parent, from + 1)
  rest + size_if(is_child(parents, from, parent), subtrees, from)
}

spec fn size_if(is_counted: Bool, subtrees: [Subtree], node: Int) -> Int {
  if is_counted { size_of(subtrees, node) } else { 0 }
}

spec fn are_sizes(parents: [Int?], subtrees: [Subtree]) -> Bool {
  subtrees.size == parents.size
    and size_of_children(parents, subtrees, none, 0) == parents.size
    and every node, subtree in subtrees {
      subtree.size == 1 + size_of_children(parents, subtrees, node, 0)
        and (subtree.largest_child_size == 0 or any child in 0..parents.size {
          is_child(parents, child, node) and subtrees[child].size == subtree.largest_child_size
        })
    }
}

// What a child has added to a node's size so far.
spec fn added_to(
  parents: [Int?],
  subtrees: [Subtree],
  measured: [u32],
  node: Int,
  child: Int,
) -> Int {
  size_if(is_child(parents, child, node) and is_listed(child, measured), subtrees, child)
}

// A node's size, unless it has been added to a parent's.
spec fn held_by(parents: [Int?], subtrees: [Subtree], measured: [u32], node: Int) -> Int {
  size_if(is_child(parents, node, none) or not is_listed(node, measured), subtrees, node)
}

spec fn is_size_so_far(parents: [Int?], subtrees: [Subtree], measured: [u32], node: Int) -> Bool {
  subtree = subtrees.get(node) else return false
  nodes = range_list(0, parents.size)
  subtree.size == 1 + nodes.sum(child => added_to(parents, subtrees, measured, node, child))
    and (subtree.largest_child_size == 0 or any child in measured {
      is_child(parents, child, node) and size_of(subtrees, Int(child)) == subtree.largest_child_size
    })
}

spec fn total_held(parents: [Int?], subtrees: [Subtree], measured: [u32]) -> Int {
  range_list(0, parents.size).sum(node => held_by(parents, subtrees, measured, node))
}

spec fn are_sizes_so_far(parents: [Int?], subtrees: [Subtree], measured: [u32]) -> Bool {
  opaque

  total_held(parents, subtrees, measured) == parents.size
    and every node in 0..parents.size { is_size_so_far(parents, subtrees, measured, node) }
}

proof fn sizes_start_at_one(parents: [Int?], subtrees: [Subtree], measured: [u32]) {
  require subtrees.size == parents.size, measured.size == 0
  require every subtree in subtrees { subtree.size == 1 and subtree.largest_child_size == 0 }

  claim are_sizes_so_far(parents, subtrees, measured)

  spec nodes = range_list(0, parents.size)
  sum_bounds(nodes, node => held_by(parents, subtrees, measured, node), 1, 1)
}

proof fn node_gives_up_size(parents: [Int?], subtrees: [Subtree], measured: [u32], node: u32) {
  require node < parents.size, not is_listed(node, measured)

  claim total_held(parents, subtrees, measured + [node])
    == total_held(parents, subtrees, measured) - size_if(parents[node] is not none, subtrees, node)

  sum_differs_at(
    range_list(0, parents.size),
    node,
    other => held_by(parents, subtrees, measured, other),
    other => held_by(parents, subtrees, measured + [node], other),
  )
}

proof fn held_is_within_total(parents: [Int?], subtrees: [Subtree], measured: [u32], node: Int) {
  require 0 <= node < parents.size

  claim held_by(parents, subtrees, measured, node) <= total_held(parents, subtrees, measured)

  sum_without(
    range_list(0, parents.size),
    node,
    other => held_by(parents, subtrees, measured, other),
  )
}

proof fn parent_is_waiting(parents: [Int?], subtrees: [Subtree], finished: [u32], next: Int) {
  require has_known_links(parents), is_progress(parents, subtrees, finished, next)
  require next < finished.size, are_sizes_so_far(parents, subtrees, finished[..next])

  claim not is_listed(finished[next], finished[..next])
  claim if parents[finished[next]] is some(parent) {
    0 <= parent < parents.size
      and not is_listed(parent, finished)
      and subtrees[parent].unmeasured_children > 0
      and subtrees[parent].size + subtrees[finished[next]].size <= parents.size
  }

  spec node = finished[next]
  if parents[node] is some(parent) {
    one_more_is_measured(parents, finished, next, parent)
    node_gives_up_size(parents, subtrees, finished[..next], node)
    held_is_within_total(parents, subtrees, finished[..next] + [node], parent)
  }
}

proof fn step_keeps_sizes(
  parents: [Int?],
  before: [Subtree],
  after: [Subtree],
  measured: [u32],
  node: u32,
) {
  require has_known_links(parents), before.size == parents.size, after.size == parents.size
  require are_sizes_so_far(parents, before, measured),
    node < parents.size,
    not is_listed(node, measured)
  require if parents[node] is some(parent) { parent != node and not is_listed(parent, measured) }
  require every other, subtree in after {
    added = size_if(is_child(parents, node, other), before, node)
    subtree.size == before[other].size + added
      and subtree.largest_child_size == max(Int(before[other].largest_child_size), added)
  }

  claim are_sizes_so_far(parents, after, measured + [node])

  spec nodes = range_list(0, parents.size)
  prove total_held(parents, after, measured + [node]) == parents.size by {
    unfold are_sizes_so_far(parents, before, measured)
    node_gives_up_size(parents, before, measured, node)
    sum_differs_at(
      nodes,
      parents[node] else 0,
      other => held_by(parents, before, measured + [node], other),
      other => held_by(parents, after, measured + [node], other),
    )
  }

  prove every other in 0..parents.size {
    is_size_so_far(parents, after, measured + [node], other)
  } by {
    prove is_size_so_far(parents, before, measured, other)
    sum_differs_at(
      nodes,
      node,
      child => added_to(parents, before, measured, other, child),
      child => added_to(parents, after, measured + [node], other, child),
    )
  }

  unfold are_sizes_so_far(parents, after, measured + [node])
}

proof fn size_of_children_is_a_sum(parents: [Int?], subtrees: [Subtree], parent: Int?, from: Int) {
  decreases parents.size - from
  claim size_of_children(parents, subtrees, parent, from) == range_list(from, parents.size)
    .sum(child => size_if(is_child(parents, child, parent), subtrees, child))

  if from < parents.size {
    size_of_children_is_a_sum(parents, subtrees, parent, from + 1)
  }
}

proof fn all_are_measured(parents: [Int?], subtrees: [Subtree], finished: [u32]) {
  require is_progress(parents, subtrees, finished, finished.size),
    are_sizes_so_far(parents, subtrees, finished)
  require every subtree in subtrees { subtree.unmeasured_children == 0 }

  claim finished.size == parents.size and is_children_first(parents, finished)
  claim are_sizes(parents, subtrees)

  spec nodes = range_list(0, parents.size)
  prove every node in 0..parents.size { is_listed(node, finished) }
  pigeonhole(nodes, node => node, finished.map(node => Int(node)))

  prove every node, subtree in subtrees {
    subtree.size == 1 + size_of_children(parents, subtrees, node, 0)
  } by {
    prove is_size_so_far(parents, subtrees, finished, node)
    size_of_children_is_a_sum(parents, subtrees, node, 0)
  }
}
