// Why `measure` finishes every node that isn't on a cycle, and no other.

part of order

spec fn is_listed(node: Int, nodes: [u32]) -> Bool {
  any other in nodes { other == node }
}

spec fn count_unmeasured(parents: [Int?], measured: [u32], node: Int) -> Int {
  range_list(0, parents.size)
    .count(child => is_child(parents, child, node) and not is_listed(child, measured))
}

// No node is listed twice, and each comes after all of its children.
spec fn is_children_first(parents: [Int?], nodes: [u32]) -> Bool {
  nodes.all_distinct(node => node) and every at, node in nodes {
    node < parents.size and every child in 0..parents.size {
      if is_child(parents, child, Int(node)) { is_listed(child, nodes[..at]) }
    }
  }
}

// What's true once the first `next` of the finished nodes have been added to their parents.
spec fn is_progress(parents: [Int?], subtrees: [Subtree], finished: [u32], next: Int) -> Bool {
  opaque

  claim if result {
    0 <= next <= finished.size <= parents.size
      and subtrees.size == parents.size
      and every node in finished { node < parents.size }
  }

  0 <= next <= finished.size <= parents.size
    and subtrees.size == parents.size
    and is_children_first(parents, finished)
    and every node, subtree in subtrees {
      subtree.unmeasured_children == count_unmeasured(parents, finished[..next], node)
        and is_listed(node, finished) == (subtree.unmeasured_children == 0)
    }
}

proof fn none_are_unmeasured(parents: [Int?], measured: [u32], node: Int) {
  claim (count_unmeasured(parents, measured, node) == 0) == every child in 0..parents.size {
    if is_child(parents, child, node) { is_listed(child, measured) }
  }
}

proof fn leaves_are_finished(parents: [Int?], subtrees: [Subtree], leaves: [u32]) {
  require subtrees.size == parents.size, leaves.all_distinct(leaf => leaf)
  require every leaf in leaves { leaf < parents.size }
  require every node, subtree in subtrees {
    subtree.unmeasured_children
        == range_list(0, parents.size).count(other => is_child(parents, other, node))
      and is_listed(node, leaves) == (subtree.unmeasured_children == 0)
  }

  claim is_progress(parents, subtrees, leaves, 0)

  pigeonhole_in_range(leaves, leaf => Int(leaf), 0, parents.size)
  prove every node, subtree in subtrees {
    subtree.unmeasured_children == count_unmeasured(parents, leaves[..0], node)
  }

  prove every leaf in leaves {
    every child in 0..parents.size { not is_child(parents, child, Int(leaf)) }
  } by {
    none_are_unmeasured(parents, leaves[..0], leaf)
  }
}

proof fn one_more_is_measured(parents: [Int?], finished: [u32], next: Int, node: Int) {
  require 0 <= next < finished.size, is_children_first(parents, finished)

  claim count_unmeasured(parents, finished[..next + 1], node)
    == count_unmeasured(parents, finished[..next], node)
      - Int(is_child(parents, finished[next], node))

  count_differs_at(
    range_list(0, parents.size),
    finished[next],
    child => is_child(parents, child, node) and not is_listed(child, finished[..next]),
    child => is_child(parents, child, node) and not is_listed(child, finished[..next + 1]),
  )
}

proof fn step_keeps_progress(
  parents: [Int?],
  subtrees: [Subtree],
  finished: [u32],
  new_subtrees: [Subtree],
  new_finished: [u32],
  next: Int,
) {
  require has_known_links(parents), is_progress(parents, subtrees, finished, next)
  require next < finished.size, new_subtrees.size == subtrees.size
  require every node, subtree in new_subtrees {
    subtree.unmeasured_children
      == subtrees[node].unmeasured_children - Int(is_child(parents, finished[next], node))
  }

  require if parent_of(parents, finished[next]) is some(parent)
      and new_subtrees[parent].unmeasured_children == 0 {
    new_finished == finished + [u32(parent)]
  } else {
    new_finished == finished
  }

  claim is_progress(parents, new_subtrees, new_finished, next + 1)

  unfold is_progress(parents, subtrees, finished, next)
  prove new_finished[..next + 1] == finished[..next + 1]
  prove every node, subtree in new_subtrees {
    subtree.unmeasured_children == count_unmeasured(parents, finished[..next + 1], node)
  } by {
    one_more_is_measured(parents, finished, next, node)
  }

  prove every node, subtree in new_subtrees {
    is_listed(node, new_finished) == (subtree.unmeasured_children == 0)
  }

  pigeonhole_in_range(new_finished, node => Int(node), 0, parents.size)
}

proof fn descendant_comes_first(parents: [Int?], nodes: [u32], at: Int, node: Int, steps: Int) {
  require is_children_first(parents, nodes), 0 <= at < nodes.size

  claim if steps > 0 and follow(parents, node, steps) == Int(nodes[at]) {
    is_listed(node, nodes[..at])
  }

  if steps > 1 and parent_of(parents, node) is some(parent) {
    descendant_comes_first(parents, nodes, at, parent, steps - 1)
  }
}

// Each node that isn't finished is waiting for a child that isn't either.
spec fn is_stuck(parents: [Int?], finished: [u32]) -> Bool {
  every node in 0..parents.size {
    is_listed(node, finished) or any child in 0..parents.size {
      is_child(parents, child, node) and not is_listed(child, finished)
    }
  }
}

// Where going down through such children ends.
spec fn descend(parents: [Int?], finished: [u32], node: Int, steps: Int) -> Int {
  claim if is_stuck(parents, finished)
      and 0 <= node < parents.size
      and not is_listed(node, finished) {
    0 <= result < parents.size
      and not is_listed(result, finished)
      and follow(parents, result, steps) == node
  }

  if steps <= 0 { return node }

  above = descend(parents, finished, node, steps - 1)
  range_list(0, parents.size)
      .find_where(child => is_child(parents, child, above) and not is_listed(child, finished))
    else node
}

// A descent that never ends has to repeat a node, and so has gone round a cycle.
proof fn stuck_node_is_on_cycle(parents: [Int?], finished: [u32], node: Int) {
  require is_stuck(parents, finished), 0 <= node < parents.size, not is_listed(node, finished)

  claim is_on_cycle(parents, node)

  if not is_on_cycle(parents, node) {
    prove every far in 0..=parents.size {
      every near in 0..far {
        descend(parents, finished, node, near) != descend(parents, finished, node, far)
      }
    }

    pigeonhole_in_range(
      range_list(0, parents.size + 1),
      steps => descend(parents, finished, node, steps),
      0,
      parents.size,
    )
  }
}

proof fn only_cycles_wait(parents: [Int?], subtrees: [Subtree], finished: [u32]) {
  require is_progress(parents, subtrees, finished, finished.size)

  claim every node, subtree in subtrees {
    (subtree.unmeasured_children > 0) == is_on_cycle(parents, node)
  }

  prove every node in 0..parents.size {
    if not is_listed(node, finished) { is_on_cycle(parents, node) }
  } by {
    stuck_node_is_on_cycle(parents, finished, node)
  }

  prove every at in 0..finished.size {
    every steps in 1..=parents.size { follow(parents, finished[at], steps) != Int(finished[at]) }
  } by {
    descendant_comes_first(parents, finished, at, finished[at], steps)
  }
}

proof fn follow_in_two(parents: [Int?], node: Int, first: Int, second: Int) {
  require first >= 0, second >= 0

  claim follow(parents, node, first + second)
    == if follow(parents, node, first) is some(middle) {
      follow(parents, middle, second)
    } else {
      none
    }

  if first > 0 and parent_of(parents, node) is some(parent) {
    follow_in_two(parents, parent, first - 1, second)
  }
}

// A way back that's longer than the list repeats a node, and so can be cut short.
pub proof fn any_return_is_a_cycle(parents: [Int?], node: Int, steps: Int) {
  require steps > 0, follow(parents, node, steps) == node
  decreases steps

  claim is_on_cycle(parents, node)

  if steps > parents.size and not is_on_cycle(parents, node) {
    prove every done in 0..=parents.size {
      follow(parents, node, done) is some(at) and 0 <= at < parents.size
    } by {
      follow_in_two(parents, node, done, steps - done)
    }

    prove every far in 0..=parents.size {
      every near in 0..far { follow(parents, node, near) != follow(parents, node, far) }
    } by {
      follow_in_two(parents, node, far, steps - far)
      follow_in_two(parents, node, near, steps - far)
      any_return_is_a_cycle(parents, node, steps - far + near)
    }

    pigeonhole_in_range(
      range_list(0, parents.size + 1),
      done => follow(parents, node, done) else 0,
      0,
      parents.size,
    )
  }
}
