// Facts about ancestry, stated for nodes and not for positions.

part of ancestors

proof fn outermost_are_enough(forest: Forest, nodes: [Int], first: Int, last: Int) {
  require nodes.has(first), nodes.has(last), forest.has(first), forest.has(last)
  require every node in nodes {
    forest.has(node) and forest.rank(first) <= forest.rank(node) <= forest.rank(last)
  }

  claim every top in 0..forest.size() {
    forest.is_above_all(top, nodes)
      == (forest.fork_of(first, last) is some(fork) and forest.is_above(top, fork))
  } by {
    chains.fork_is_deepest(forest.chains, forest.rank(first), forest.rank(last), forest.rank(top))
    if forest.is_above(top, first) and forest.is_above(top, last) {
      prove every node in nodes { forest.is_above(top, node) } by {
        chains.between_is_below(
          forest.chains,
          forest.rank(top),
          forest.rank(node),
          forest.rank(last),
        )
      }
    }
  }
}
