// Why the answers about paths are right.
//
// A node is known by which nodes are above it. So these lemmas turn a question about paths into one
// about a few Bools, which is asked of each possible ancestor by itself.

part of ancestors

// Whatever is above both ends is above the node, and whatever is above neither isn't.
spec fn Forest.is_between(self, from: Int, to: Int, node: Int) -> Bool {
  every top in 0..@size() {
    @is_above(top, node) == @is_above(top, from) or @is_above(top, node) == @is_above(top, to)
  }
}

proof fn on_path_is_between(forest: Forest, from: Int, to: Int, node: Int) {
  require forest.has(from), forest.has(to)

  claim forest.is_on_path(from, to, node)
    == (forest.has(node) and forest.is_related(from, to) and forest.is_between(from, to, node))

  if forest.fork_of(from, to) is some(fork) and forest.is_on_path(from, to, node) {
    prove every top in 0..forest.size() {
      forest.is_above(top, node) == forest.is_above(top, from)
        or forest.is_above(top, node) == forest.is_above(top, to)
    } by {
      fork_is_deepest(forest, from, to, top)
      above_is_transitive(forest, top, fork, node)
      above_is_transitive(forest, top, node, from)
      above_is_transitive(forest, top, node, to)
    }
  }
}

// A node's ancestors are those that at least two of a, b and c have.
spec fn Forest.is_median(self, a: Int, b: Int, c: Int, node: Int) -> Bool {
  every top in 0..@size() {
    @is_above(top, node) == is_majority(@is_above(top, a), @is_above(top, b), @is_above(top, c))
  }
}

spec fn is_majority(a: Bool, b: Bool, c: Bool) -> Bool { (a and b) or (b and c) or (a and c) }

spec fn Forest.later_of(self, a: Int, b: Int) -> Int {
  if @rank(a) < @rank(b) { b } else { a }
}

// What `meeting_point` works out.
spec fn Forest.lowest_fork(self, a: Int, b: Int, c: Int) -> Int? {
  @later_of(try @fork_of(a, b), @later_of(try @fork_of(b, c), try @fork_of(a, c)))
}

proof fn lowest_fork_is_median(forest: Forest, a: Int, b: Int, c: Int, lowest: Int) {
  require forest.has(a), forest.has(b), forest.has(c), forest.lowest_fork(a, b, c) == lowest

  claim forest.has(lowest) and forest.is_median(a, b, c, lowest)

  if forest.fork_of(a, b) is some(ab)
      and forest.fork_of(b, c) is some(bc)
      and forest.fork_of(a, c) is some(ac) {
    prove forest.is_above(ab, lowest)
        and forest.is_above(bc, lowest)
        and forest.is_above(ac, lowest) by {
      ancestors_are_in_line(forest, ab, ac, a)
      ancestors_are_in_line(forest, ab, bc, b)
      ancestors_are_in_line(forest, ac, bc, c)
    }

    prove every top in 0..forest.size() {
      forest.is_above(top, lowest)
        == is_majority(forest.is_above(top, a), forest.is_above(top, b), forest.is_above(top, c))
    } by {
      fork_is_deepest(forest, a, b, top)
      fork_is_deepest(forest, b, c, top)
      fork_is_deepest(forest, a, c, top)
      above_is_transitive(forest, top, ab, lowest)
      above_is_transitive(forest, top, bc, lowest)
      above_is_transitive(forest, top, ac, lowest)
    }
  }
}

proof fn paths_meet_at_lowest_fork(forest: Forest, a: Int, b: Int, c: Int, node: Int) {
  require forest.has(a), forest.has(b), forest.has(c)

  claim forest.is_meeting_point(a, b, c, node) == (forest.lowest_fork(a, b, c) == node)

  if forest.lowest_fork(a, b, c) is some(lowest) {
    lowest_fork_is_median(forest, a, b, c, lowest)
    on_path_is_between(forest, a, b, node)
    on_path_is_between(forest, a, c, node)
    if forest.is_meeting_point(a, b, c, node) {
      prove forest.is_above(node, lowest) and forest.is_above(lowest, node)
    }
  }
}

proof fn node_on_path_meets_its_ends(forest: Forest, from: Int, to: Int, node: Int) {
  claim if forest.has(from) and forest.has(to) and forest.is_on_path(from, to, node) {
    forest.is_meeting_point(from, to, node, node)
  } by {
    fork_is_deepest(forest, from, node, forest.fork_of(from, to) else 0)
  }
}

// Two paths share what's between the nodes where the second one's ends join the first, or nothing.
proof fn shared_part(
  forest: Forest,
  a: Int,
  b: Int,
  c: Int,
  d: Int,
  near_c: Int,
  near_d: Int,
  node: Int,
) {
  require forest.has(a), forest.has(b), forest.has(c), forest.has(d)
  require forest.is_meeting_point(a, b, c, near_c), forest.is_meeting_point(a, b, d, near_d)

  claim (forest.is_on_path(a, b, node) and forest.is_on_path(c, d, node))
    == (forest.is_on_path(c, d, near_c) and forest.is_on_path(near_c, near_d, node))

  prove forest.is_related(near_c, near_d) by {
    fork_is_deepest(forest, near_c, near_d, forest.fork_of(a, b) else 0)
  }

  // Each meeting point has the ancestors that most of its three nodes have.
  prove forest.is_median(a, b, c, near_c) and forest.is_median(a, b, d, near_d) by {
    paths_meet_at_lowest_fork(forest, a, b, c, near_c)
    paths_meet_at_lowest_fork(forest, a, b, d, near_d)
    lowest_fork_is_median(forest, a, b, c, near_c)
    lowest_fork_is_median(forest, a, b, d, near_d)
  }

  prove (forest.is_between(a, b, node) and forest.is_between(c, d, node))
    == (forest.is_between(c, d, near_c) and forest.is_between(near_c, near_d, node))

  // That is the claim, once each of its four paths is put in the same terms.
  on_path_is_between(forest, near_c, near_d, node)
  on_path_is_between(forest, a, b, node)
  on_path_is_between(forest, c, d, node)
  on_path_is_between(forest, c, d, near_c)
}

proof fn fork_with_node_on_path(forest: Forest, from: Int, to: Int, node: Int) {
  require forest.has(from), forest.has(to), forest.is_on_path(from, to, node)

  claim forest.fork_of(from, node)
    == if forest.is_above(node, from) { node } else { forest.fork_of(from, to) }

  if forest.fork_of(from, node) is some(fork) { above_is_transitive(forest, fork, node, to) }
}

proof fn one_is_reached_first(forest: Forest, from: Int, to: Int, a: Int, b: Int) {
  require forest.has(from), forest.has(to)
  require forest.is_on_path(from, to, a), forest.is_on_path(from, to, b)

  claim forest.is_on_path(from, b, a) or forest.is_on_path(from, a, b)

  fork_with_node_on_path(forest, from, to, a)
  ancestors_are_in_line(forest, a, b, from)
  ancestors_are_in_line(forest, a, b, to)
}

// What `node_on_path` works out.
spec fn Forest.step_along(self, from: Int, to: Int, steps: Int) -> Int? {
  top = try @fork_of(from, to)
  rise = @depth_of(from) - @depth_of(top)
  length = rise + @depth_of(to) - @depth_of(top)
  if steps <= rise { @follow(from, steps) } else { @follow(to, length - steps) }
}

proof fn steps_are_distances(forest: Forest, from: Int, to: Int, steps: Int, node: Int) {
  require forest.has(from), forest.has(to)

  claim (forest.step_along(from, to, steps) == node)
    == forest.is_reached_after(from, to, steps, node)

  if forest.fork_of(from, to) is some(top) and forest.distance_of(from, to) is some(length) {
    follow_finds_ancestors(forest, from, steps, node)
    ancestors_are_in_line(forest, top, node, from)
    ancestor_is_shallower(forest, top, node)
    ancestor_is_shallower(forest, node, top)
    fork_is_deepest(forest, from, to, node)
    if forest.is_on_path(from, to, node) { fork_with_node_on_path(forest, from, to, node) }
  }
}

// The climbs from a path's two ends meet at their fork.
proof fn climbs_meet(forest: Forest, from: Int, to: Int, top: Int) {
  require forest.has(from), forest.has(to), forest.fork_of(from, to) == top

  claim forest.follow(from, forest.depth_of(from) - forest.depth_of(top)) == top
  claim forest.follow(to, forest.depth_of(to) - forest.depth_of(top)) == top
  claim forest.depth_of(top) <= min(forest.depth_of(from), forest.depth_of(to))
}

proof fn steps_are_adjacent(forest: Forest, from: Int, to: Int, steps: Int) {
  require forest.has(from), forest.has(to)

  claim if forest.step_along(from, to, steps - 1) is some(a)
      and forest.step_along(from, to, steps) is some(b) {
    forest.are_adjacent(a, b)
  }

  if forest.fork_of(from, to) is some(top) and forest.distance_of(from, to) is some(length) {
    climbs_meet(forest, from, to, top)
    follow_one_more(forest, from, steps - 1)

    // Past the fork, a step is one of the climb from `to`, taken backward.
    follow_one_more(forest, to, length - steps)
  }
}

proof fn steps_form_path(forest: Forest, from: Int, to: Int, nodes: [Int]) {
  require forest.has(from), forest.has(to), forest.distance_of(from, to) == nodes.size - 1
  require every steps, node in nodes { forest.step_along(from, to, steps) == node }

  claim forest.is_simple_walk(from, to, nodes)
  claim every steps, node in nodes { forest.is_reached_after(from, to, steps, node) }

  climbs_meet(forest, from, to, forest.fork_of(from, to) else 0)
  prove every steps, node in nodes { forest.is_reached_after(from, to, steps, node) } by {
    steps_are_distances(forest, from, to, steps, node)
  }

  prove every i in 1..nodes.size { forest.are_adjacent(nodes[i - 1], nodes[i]) } by {
    steps_are_adjacent(forest, from, to, i)
  }
}
