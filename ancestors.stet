// Indexes a fixed tree, or several, for ancestor and path questions, and extracts the small
// skeleton that connects any chosen nodes.

pub module

part src/meaning, src/paths, src/skeleton, src/members, src/summaries, src/shortcuts, src/dropping
part src/taxonomy, src/taxonomy_meaning, src/taxonomy_skeleton, src/taxonomy_summaries
part src/taxonomy_dropping
part src/forest_lemmas, src/paths_lemmas, src/skeleton_lemmas, src/summaries_lemmas
part src/dropping_lemmas, src/taxonomy_lemmas

import ./src/chains { Chains }
import ./src/directory { Directory }
import ./src/labels { label, labels }
import ./src/order
import ./src/source { Source }

// Why a list of parents was refused: `:unknown_parent(node, parent)`, `:cycle(node)` or
// `:too_many_nodes`.
pub type InvalidForest = order.InvalidForest

// Every question fails with this if it's given a number that isn't one of its nodes.
pub data UnknownNode { node: Int }

UnknownNode is Shown {
  fn text(self) -> Text { "there's no node {@node}" }
}

// Any number of rooted trees, whose nodes are numbered from 0. It can't be changed once it's built.
pub type Forest {
  chains: Chains,
  nodes: List<u32>,      // The node at each position of the chains.
  positions: List<u32>,  // The position of each node.
} where is_undone_by(nodes, positions) and is_undone_by(positions, nodes)
  claim @chains.size() == @nodes.size and @positions.size == @nodes.size
  claim @nodes.size <= order.max_nodes

fn is_undone_by(forward: [u32], back: [u32]) -> Bool {
  every i, target in forward { target < back.size and back[target] == i }
}

// Indexes the forest in which `parents[n]` is the parent of node n, or none if n is a root. A
// parent may come before or after its children. This takes linear time.
pub fn Forest.new(parents: [Int?]) -> Forest fails InvalidForest {
  claim never panics
  claim terminates
  claim succeeds == order.is_forest(parents)
  claim if fails fault { order.is_first_fault(parents, fault) }
  claim if succeeds { result.size() == parents.size }
  claim if succeeds {
    every node, parent in parents { result.link(node) == parent }
  }

  nodes = order.largest_first(parents)
  var positions = List.filled(nodes.size, u32(0))
  for at, node in nodes { positions[node] = u32(at) }

  prove is_undone_by(positions, nodes)
  var chains = Chains.new(nodes.size)
  for at, node in nodes {
    invariant chains.size() == at
    invariant has_links_so_far(chains, parents, nodes, positions)

    proof parent_is_above_previous(parents, nodes, positions, chains)

    // allow(slow-guard): it takes O(log n) time, and with it no answer has to trust the order.
    chains.push(parents[node].map(parent => Int(positions[parent])))
  }

  Forest { chains, nodes, positions }
}

// The number of nodes, in all of the trees.
pub fn Forest.size(self) -> Int { @nodes.size }

// The number of edges between a node and its root.
pub fn Forest.depth(self, node: Int) -> Int fails UnknownNode {
  claim never panics
  claim terminates
  claim succeeds == @has(node)
  claim if succeeds { result == @depth_of(node) }

  @chains.depth(@position(node))
}

// Returns none for a root.
pub fn Forest.parent(self, node: Int) -> Int? fails UnknownNode {
  claim never panics
  claim terminates
  claim succeeds == @has(node)
  claim if succeeds { result == @link(node) }

  @ancestor(node, 1)
}

// The root of the tree that a node is in.
pub fn Forest.root(self, node: Int) -> Int fails UnknownNode {
  claim never panics
  claim terminates
  claim succeeds == @has(node)
  claim if succeeds { result == @follow(node, @depth_of(node)) }

  @ancestor_at_depth(node, 0) else panic("every node has a root")
}

// The ancestor that's `height` edges above a node, so 0 gives the node and 1 its parent. Returns
// none if the height is negative, or goes past the root.
pub fn Forest.ancestor(self, node: Int, height: Int) -> Int? fails UnknownNode {
  claim never panics
  claim terminates
  claim succeeds == @has(node)
  claim if succeeds { result == @follow(node, height) }

  @node_at(try @chains.ancestor(@position(node), height))
}

// The ancestor that's `depth` edges below the root. Returns none if the depth is negative, or the
// node isn't that deep.
pub fn Forest.ancestor_at_depth(self, node: Int, depth: Int) -> Int? fails UnknownNode {
  claim never panics
  claim terminates
  claim succeeds == @has(node)
  claim if succeeds {
    result == if depth < 0 { none } else { @follow(node, @depth_of(node) - depth) }
  }

  own_depth = @depth(node)
  if depth < 0 { none } else { @ancestor(node, own_depth - depth) }
}

// The deepest node that's at or above both a and b. Returns none if they're unrelated, which is to
// say in separate trees.
pub fn Forest.common_ancestor(self, a: Int, b: Int) -> Int? fails UnknownNode {
  claim never panics
  claim terminates
  claim succeeds == (@has(a) and @has(b))
  claim if succeeds { result == @fork_of(a, b) }

  // No shared ancestor is missed, and none is deeper than the answer.
  claim if succeeds {
    every top in 0..@size() {
      (@is_above(top, a) and @is_above(top, b)) == (result is some(fork) and @is_above(top, fork))
    }
  } by {
    fork_is_deepest(self, a, b, top)
  }

  @node_at(try @chains.common_ancestor(@position(a), @position(b)))
}

// The deepest node that's at or above all of the given ones. Returns none if any two of them are
// unrelated, or if the list is empty.
pub fn Forest.common_ancestor_of_all(self, nodes: [Int]) -> Int? fails UnknownNode {
  claim never panics
  claim terminates
  claim succeeds == every node in nodes { @has(node) }
  claim if succeeds and result is some(fork) { @has(fork) }

  // No shared ancestor is missed, and none is deeper than the answer.
  claim if succeeds {
    every top in 0..@size() {
      @is_above_all(top, nodes) == (result is some(fork) and @is_above(top, fork))
    }
  }

  // A subtree is one block of positions, so if it holds the first and the last, it holds them all.
  positions = nodes.map(node => @position(node))
  (first, last) = (try positions.min(), try positions.max())
  proof outermost_are_enough(self, nodes, @nodes[first], @nodes[last])
  @node_at(try @chains.common_ancestor(first, last))
}

// Whether `ancestor` is at or above `node`. A node counts as its own ancestor.
pub fn Forest.is_ancestor(self, ancestor: Int, node: Int) -> Bool fails UnknownNode {
  claim never panics
  claim terminates
  claim succeeds == (@has(ancestor) and @has(node))
  claim if succeeds { result == @is_above(ancestor, node) }

  @common_ancestor(ancestor, node) == ancestor
}

// Whether two nodes are in the same tree.
pub fn Forest.are_related(self, a: Int, b: Int) -> Bool fails UnknownNode {
  claim never panics
  claim terminates
  claim succeeds == (@has(a) and @has(b))
  claim if succeeds { result == @is_related(a, b) }

  @common_ancestor(a, b) is not none
}

// The number of edges between two nodes, or none if they're unrelated.
pub fn Forest.distance(self, a: Int, b: Int) -> Int? fails UnknownNode {
  claim never panics
  claim terminates
  claim succeeds == (@has(a) and @has(b))
  claim if succeeds { result == @distance_of(a, b) }

  top = try @chains.common_ancestor(@position(a), @position(b))
  @depth(a) + @depth(b) - 2 * @chains.depth(top)
}

// Each node number that a caller gives us is checked here.
fn Forest.position(self, node: Int) -> Int fails UnknownNode {
  claim if fails fault { fault.node == node }

  Int(@positions.get(node) else fail UnknownNode { node })
}

fn Forest.node_at(self, at: Int) -> Int { @nodes[at] }
