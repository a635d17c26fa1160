// Forests for the other tests to ask about.
import random

//         0          9
//       /   \        |
//      1     2       10
//     / \    |
//    3   4   5
//    |      / \
//    6     7   8
pub const two_trees: List<Int?> = [none, 0, 0, 1, 1, 2, 3, 5, 5, none, 9]

// A single line of nodes, numbered from the top.
pub fn line(size: Size) -> List<Int?> {
  List<Int?>.filled_by(size, node => if node == 0 { none } else { node - 1 })
}

pub type Shape = bushy | stringy | line | star | binary | caterpillar | scattered

// A forest of the given shape, whose nodes are numbered at random.
pub fn forest(shape: Shape, size: Size, seed: Int) -> List<Int?> {
  var rng = random.new(seed), numbers = List.filled_by(size, node => node)
  rng.shuffle(edit numbers)

  var parents = List<Int?>.filled(size, none)
  for node in 1..size {
    parent = match shape {
      :bushy => rng.below(node)
      :stringy => node - 1 - rng.below(min(node, 3))
      :line => node - 1
      :star => 0
      :binary => (node - 1) / 2
      :caterpillar => (node - 1) / 2 * 2
      :scattered => if rng.chance(0.2) { continue } else { rng.below(node) }
    }

    parents[numbers[node]] = numbers[parent]
  }

  parents
}

// Every list of `size` links in which each is none or a node. Many of them have cycles.
pub fn all_links(size: Size) -> List<List<Int?>> {
  List.filled_by((size + 1).pow(size), code => {
    List<Int?>.filled_by(size, node => {
      digit = code / (size + 1).pow(node) % (size + 1)
      if digit == size { none } else { digit }
    })
  })
}

pub fn is_on_cycle(parents: [Int?], node: Int) -> Bool {
  var at = node
  for _ in 0..parents.size {
    at = parents[at] else return false
    if at == node { return true }
  }

  false
}

pub fn has_cycle(parents: [Int?]) -> Bool {
  parents.size.any_below(node => is_on_cycle(parents, node))
}

// Every forest of a size, with every way of numbering it.
pub fn all_forests(size: Size) -> List<List<Int?>> {
  all_links(size).filter(parents => not has_cycle(parents))
}

// Some nodes of a forest, chosen at random. They may repeat.
pub fn pick(edit rng: random.Rng, parents: [Int?], count: Size) -> List<Int> {
  List.filled_by(count, _ => rng.below(parents.size))
}
