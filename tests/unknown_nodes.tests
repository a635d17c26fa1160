// Which node a refusal names, wherever it's passed. The other nodes are from both trees, so it's
// refused even if they're unrelated.
import ancestors { Forest, UnknownNode }
import ./combiners { add }
import ./samples { two_trees }

type Node = Int where 0 <= it < two_trees.size

fn expect_names<Answer: Owned>(unknown: Int, question: fn() -> Answer fails UnknownNode) {
  expect question() fails UnknownNode { node } and node == unknown
}

const nodes = List.filled_by(two_trees.size, node => node)

// Neither the forest's size nor a number's low 32 bits can pass for all of these.
const outside: List<Int> = [-1, 11, 12, 1 << 32, Int.min_value(), Int.max_value()]

test "a question about one node names it if it doesn't exist" (drawn: Int) {
  forest = Forest(two_trees)
  for unknown in outside {
    expect_names(unknown, () => forest.depth(unknown))
    expect_names(unknown, () => forest.parent(unknown))
    expect_names(unknown, () => forest.root(unknown))
    for steps in [drawn, -1, 0] {
      expect_names(unknown, () => forest.ancestor(unknown, steps))
      expect_names(unknown, () => forest.ancestor_at_depth(unknown, steps))
    }
  }
}

test "a question about two nodes names the one that doesn't exist" (steps: Int) {
  forest = Forest(two_trees)
  summarized = forest.summarize(_ => 1, add)
  for unknown in outside {
    pairs = nodes.flat_map(known => [(unknown, known), (known, unknown)])
    for (a, b) in pairs + [(unknown, unknown)] {
      expect_names(unknown, () => forest.common_ancestor(a, b))
      expect_names(unknown, () => forest.is_ancestor(a, b))
      expect_names(unknown, () => forest.are_related(a, b))
      expect_names(unknown, () => forest.distance(a, b))
      expect_names(unknown, () => forest.path(a, b))
      expect_names(unknown, () => forest.node_on_path(a, b, steps))
      expect_names(unknown, () => forest.node_on_path(a, b, 0))
      expect_names(unknown, () => forest.common_ancestor_of_all([0, 9, a, b]))
      expect summarized.stretch(a, b) fails UnknownNode { node } and node == unknown
    }
  }
}

test "a question about more nodes names the one that doesn't exist" {
  (x, y) = (each(nodes), each(nodes))
  forest = Forest(two_trees)
  summarized = forest.summarize(_ => 1, add)
  for unknown in outside {
    for (a, b, c) in [(unknown, x, y), (x, unknown, y), (x, y, unknown)] {
      expect_names(unknown, () => forest.path_has(a, b, c))
      expect_names(unknown, () => forest.meeting_point(a, b, c))
      expect_names(unknown, () => forest.common_ancestor_of_all([a, b, c]))
      expect_names(unknown, () => forest.skeleton([a, b, c]))
      expect_names(unknown, () => forest.skeleton_with([a, b, c], add))
      expect_names(unknown, () => summarized.skeleton([a, b, c]))
      for z in nodes {
        expect_names(unknown, () => forest.overlap((a, b), (c, z)))
        expect_names(unknown, () => forest.overlap((z, a), (b, c)))
      }
    }
  }
}

test "a skeleton names the node that it didn't keep" (kept: Node, other: Node) {
  skeleton = Forest(two_trees).skeleton([kept, other])
  for unknown in (nodes + outside).filter(node => not skeleton.nodes().has(node)) {
    expect_names(unknown, () => skeleton.member(unknown).node)
    for (a, b) in [(unknown, kept), (kept, unknown)] {
      expect_names(unknown, () => skeleton.common_ancestor(a, b))
      expect_names(unknown, () => skeleton.is_ancestor(a, b))
      expect_names(unknown, () => skeleton.distance(a, b))
    }
  }
}

test "a skeleton that holds neither node names the first" {
  skeleton = Forest(two_trees).skeleton([6, 4])
  expect skeleton.distance(3, 0) fails UnknownNode { node: 3 }
  expect skeleton.common_ancestor(0, 3) fails UnknownNode { node: 0 }
  expect skeleton.is_ancestor(11, 3) fails UnknownNode { node: 11 }
}
