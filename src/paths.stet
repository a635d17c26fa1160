// Questions about paths. A path is named by its two ends, and includes both.

part of ancestors

// What two paths have in common. For a taxonomy, `Node` is the type of its ids.
pub type Overlap<Node: Owned = Int> =
  // They share the path between these nodes, which are in the order that the first path reaches
  // them. If the paths only touch, the two are the same node.
  | along(from: Node, to: Node)
  // They're in the same tree, but share no node.
  | apart
  // Their four ends aren't all in the same tree.
  | unrelated

// Without this, other packages couldn't print one that holds text.
Overlap<Node: Owned + Copy + Shown> is Shown {
  fn text(self) -> Text {
    match self {
      :along(from, to) => "along({label(from)}, {label(to)})"
      :apart => "apart"
      :unrelated => "unrelated"
    }
  }
}

// The nodes on the way from one node to another, or none if the two are unrelated.
pub fn Forest.path(self, from: Int, to: Int) -> List<Int>? fails UnknownNode {
  claim never panics
  claim terminates
  claim succeeds == (@has(from) and @has(to))
  claim if succeeds { (result is not none) == @is_related(from, to) }
  claim if succeeds and result is some(nodes) {
    @is_simple_walk(from, to, nodes)
      and every steps, node in nodes { @is_reached_after(from, to, steps, node) }
  }

  top = try @common_ancestor(from, to)
  proof climbs_meet(self, from, to, top)
  nodes = @climb(from, top) + [top] + @climb(to, top).reversed()
  proof steps_form_path(self, from, to, nodes)
  nodes
}

// The nodes from `bottom` up to its ancestor `top`, which is left out.
fn Forest.climb(self, bottom: Int, top: Int) -> List<Int> fails UnknownNode {
  claim succeeds == (@has(bottom) and @has(top))
  claim if succeeds {
    result.size == max(@depth_of(bottom) - @depth_of(top), 0)
      and every steps, node in result { @follow(bottom, steps) == node }
  }

  var nodes = List<Int>(), at = @position(bottom)
  for steps in 0..@depth(bottom) - @depth(top) {
    invariant nodes.size == steps and @same_place(@follow(bottom, steps), at)
    invariant every done, node in nodes { @follow(bottom, done) == node }

    proof follow_one_more(self, bottom, steps)
    proof follow_ends_at_root(self, bottom, steps + 1)
    nodes.push(@node_at(at))
    at = @chains.ancestor(at, 1) else panic("a node that's below another has a parent")
  }

  nodes
}

// The node that's `steps` edges along a path, found without listing the path. Returns none if the
// ends are unrelated, or if `steps` is negative or goes past the end.
pub fn Forest.node_on_path(self, from: Int, to: Int, steps: Int) -> Int? fails UnknownNode {
  claim never panics
  claim terminates
  claim succeeds == (@has(from) and @has(to))
  claim if succeeds {
    every node: Int { (result == node) == @is_reached_after(from, to, steps, node) }
  } by {
    steps_are_distances(self, from, to, steps, node)
  }

  top = try @common_ancestor(from, to)
  proof climbs_meet(self, from, to, top)
  rise = @depth(from) - @depth(top)
  length = rise + @depth(to) - @depth(top)
  if steps <= rise { @ancestor(from, steps) } else { @ancestor(to, length - steps) }
}

// Whether there's a path between `from` and `to`, and `node` is on it.
pub fn Forest.path_has(self, from: Int, to: Int, node: Int) -> Bool fails UnknownNode {
  claim never panics
  claim terminates
  claim succeeds == (@has(from) and @has(to) and @has(node))
  claim if succeeds { result == @is_on_path(from, to, node) }

  proof node_on_path_meets_its_ends(self, from, to, node)
  @meeting_point(from, to, node) == node
}

// The one node that's on all three paths between a, b and c. It's also where c joins the path from
// a to b, and what the common ancestor of a and b would be if c were the root. Returns none unless
// all three are in the same tree.
pub fn Forest.meeting_point(self, a: Int, b: Int, c: Int) -> Int? fails UnknownNode {
  claim never panics
  claim terminates
  claim succeeds == (@has(a) and @has(b) and @has(c))
  claim if succeeds {
    (result is not none) == (@is_related(a, b) and @is_related(a, c))
  } by {
    related_is_transitive(self, a, b, c)
  }

  claim if succeeds {
    every node: Int { (result == node) == @is_meeting_point(a, b, c, node) }
  } by {
    paths_meet_at_lowest_fork(self, a, b, c, node)
  }

  (x, y, z) = (@position(a), @position(b), @position(c))
  xy = try @chains.common_ancestor(x, y)
  yz = try @chains.common_ancestor(y, z)
  xz = try @chains.common_ancestor(x, z)

  // Two of these are the same node, and the answer is the third, which is at or below them.
  @node_at(max(xy, max(yz, xz)))
}

// Finds what two paths share. Each is given as its two ends.
pub fn Forest.overlap(self, first: (Int, Int), second: (Int, Int)) -> Overlap fails UnknownNode {
  claim never panics
  claim terminates
  claim succeeds == (@has(first.0) and @has(first.1) and @has(second.0) and @has(second.1))
  claim if succeeds {
    (result is not :unrelated)
      == (@is_related(first.0, first.1)
        and @is_related(first.0, second.0)
        and @is_related(first.0, second.1))
  }

  // The answer has just the nodes that are on both paths.
  claim if succeeds and result is not :unrelated {
    every node: Int {
      (@is_on_path(first.0, first.1, node) and @is_on_path(second.0, second.1, node))
        == (result is :along(from, to) and @is_on_path(from, to, node))
    }
  }

  // The first path reaches both of its ends, and in that order.
  claim if succeeds and result is :along(from, to) {
    @is_on_path(first.0, first.1, to) and @is_on_path(first.0, to, from)
  }

  (a, b) = first
  (c, d) = second

  // These are the nodes of the first path that are nearest to each end of the second.
  (some(near_c), some(near_d)) =
    (@meeting_point(a, b, c), @meeting_point(a, b, d)) else return :unrelated

  prove every node: Int {
    (@is_on_path(a, b, node) and @is_on_path(c, d, node))
      == (@is_on_path(c, d, near_c) and @is_on_path(near_c, near_d, node))
  } by {
    shared_part(self, a, b, c, d, near_c, near_d, node)
  }

  proof fork_is_symmetric(self, near_c, near_d)
  proof one_is_reached_first(self, a, b, near_c, near_d)
  if not @path_has(c, d, near_c) { return :apart }
  if @path_has(a, near_d, near_c) { :along(near_c, near_d) } else { :along(near_d, near_c) }
}
