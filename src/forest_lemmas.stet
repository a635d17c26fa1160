// Facts about ancestry, stated for nodes and not for positions.

part of ancestors

// Whether an index that's being built has the links of the nodes that it holds.
spec fn has_links_so_far(index: Chains, parents: [Int?], nodes: [u32], positions: [u32]) -> Bool {
  index.size() <= nodes.size and every done in 0..index.size() {
    nodes[done] < parents.size and match parents[nodes[done]] {
      some(parent) => 0 <= parent < positions.size and index.parent(done) == Int(positions[parent])
      none => index.parent(done) is none
    }
  }
}

// A depth-first order passes the test in `Chains.push`.
proof fn parent_is_above_previous(parents: [Int?], nodes: [u32], positions: [u32], index: Chains) {
  spec at = index.size()

  require order.is_forest(parents),
    order.has_each_node_once(parents, nodes),
    order.is_depth_first(parents, nodes)
  require positions.size == nodes.size, every i, node in nodes { positions[node] == i }
  require every node, i in positions { i < nodes.size and nodes[i] == node }
  require at < nodes.size, has_links_so_far(index, parents, nodes, positions)

  claim if parents[nodes[at]] is some(parent) {
    0 <= parent < positions.size
      and positions[parent] < at
      and index.is_above(positions[parent], at - 1)
  }

  if parents[nodes[at]] is some(parent) {
    spec top = Int(positions[parent])
    chains.block_is_a_subtree(index, top, at - 1)
  }
}

proof fn above_is_transitive(forest: Forest, top: Int, middle: Int, bottom: Int) {
  decreases forest.rank(bottom)
  claim if forest.is_above(top, middle) and forest.is_above(middle, bottom) {
    forest.is_above(top, bottom)
  }

  if forest.link(bottom) is some(parent) { above_is_transitive(forest, top, middle, parent) }
}

proof fn ancestors_are_in_line(forest: Forest, a: Int, b: Int, bottom: Int) {
  decreases forest.rank(bottom)
  claim if forest.is_above(a, bottom) and forest.is_above(b, bottom) {
    forest.is_above(a, b) or forest.is_above(b, a)
  }

  if forest.link(bottom) is some(parent) { ancestors_are_in_line(forest, a, b, parent) }
}

proof fn follow_finds_ancestors(forest: Forest, node: Int, steps: Int, top: Int) {
  decreases forest.rank(node)
  claim (forest.follow(node, steps) == top)
    == (forest.is_above(top, node) and steps == forest.depth_of(node) - forest.depth_of(top))

  if forest.link(node) is some(parent) { follow_finds_ancestors(forest, parent, steps - 1, top) }
}

proof fn follow_ends_at_root(forest: Forest, node: Int, steps: Int) {
  decreases forest.rank(node)
  claim (forest.follow(node, steps) is not none) == (0 <= steps <= forest.depth_of(node))

  if forest.link(node) is some(parent) { follow_ends_at_root(forest, parent, steps - 1) }
}

proof fn follow_one_more(forest: Forest, node: Int, steps: Int) {
  decreases forest.rank(node)
  claim if forest.follow(node, steps) is some(end) {
    forest.follow(node, steps + 1) == forest.link(end)
  }

  if forest.link(node) is some(parent) { follow_one_more(forest, parent, steps - 1) }
}

proof fn ancestor_is_shallower(forest: Forest, top: Int, node: Int) {
  claim if forest.is_strictly_above(top, node) { forest.depth_of(top) < forest.depth_of(node) }
}

proof fn fork_is_deepest(forest: Forest, a: Int, b: Int, top: Int) {
  require forest.has(a), forest.has(b)

  claim (forest.is_above(top, a) and forest.is_above(top, b))
    == (forest.fork_of(a, b) is some(fork) and forest.is_above(top, fork))

  chains.fork_is_deepest(forest.chains, forest.rank(a), forest.rank(b), forest.rank(top))
}

proof fn fork_is_symmetric(forest: Forest, a: Int, b: Int) {
  require forest.has(a), forest.has(b)

  claim forest.fork_of(a, b) == forest.fork_of(b, a)

  chains.fork_is_symmetric(forest.chains, forest.rank(a), forest.rank(b))
}

// Moving up from a node doesn't change its fork with another, unless the move passes that fork.
proof fn fork_from_above(forest: Forest, top: Int, node: Int, other: Int) {
  require forest.has(node), forest.has(other), forest.is_above(top, node)
  require if forest.fork_of(node, other) is some(fork) { forest.is_above(fork, top) }

  claim forest.fork_of(top, other) == forest.fork_of(node, other)
}

proof fn related_is_transitive(forest: Forest, a: Int, b: Int, c: Int) {
  require forest.has(a), forest.has(b), forest.has(c)

  claim if forest.is_related(a, b) { forest.is_related(a, c) == forest.is_related(b, c) }

  if forest.fork_of(a, b) is some(ab) {
    fork_is_deepest(forest, a, c, ab)
    if forest.fork_of(a, c) is some(ac) { ancestors_are_in_line(forest, ab, ac, a) }

    if forest.fork_of(b, c) is some(bc) { ancestors_are_in_line(forest, ab, bc, b) }
  }
}

proof fn outermost_are_enough(forest: Forest, nodes: [Int], first: Int, last: Int) {
  require nodes.has(first), nodes.has(last), forest.has(first), forest.has(last)
  require every node in nodes {
    forest.has(node) and forest.rank(first) <= forest.rank(node) <= forest.rank(last)
  }

  claim every top in 0..forest.size() {
    forest.is_above_all(top, nodes)
      == (forest.fork_of(first, last) is some(fork) and forest.is_above(top, fork))
  } by {
    fork_is_deepest(forest, first, last, top)
    if forest.is_above(top, first) and forest.is_above(top, last) {
      prove every node in nodes { forest.is_above(top, node) } by {
        chains.between_is_below(
          forest.chains,
          forest.rank(top),
          forest.rank(node),
          forest.rank(last),
        )
      }
    }
  }
}
