import ancestors { Forest, UnknownNode }
import random
import ./model
import ./samples { Shape, two_trees }

test "the common ancestor is the deepest one" {
  forest = Forest(two_trees)
  expect forest.common_ancestor(6, 4) == 1 and forest.distance(6, 4) == 3
  expect forest.common_ancestor(6, 8) == 0 and forest.distance(6, 8) == 6
  expect forest.common_ancestor(2, 7) == 2 and forest.distance(2, 7) == 2
  expect forest.common_ancestor_of_all([6, 4, 3]) == 1
  expect forest.common_ancestor_of_all([]) is none
}

test "a node is its own ancestor" {
  forest = Forest(two_trees)
  expect forest.is_ancestor(4, 4) and forest.common_ancestor(4, 4) == 4
  expect forest.distance(4, 4) == 0
}

test "nodes in separate trees are unrelated" {
  forest = Forest(two_trees)
  expect not forest.are_related(6, 10) and not forest.is_ancestor(0, 10)
  expect forest.common_ancestor(6, 10) is none and forest.distance(0, 9) is none
  expect forest.common_ancestor_of_all([6, 10, 4]) is none
}

fn check_pair(forest: Forest, parents: [Int?], a: Int, b: Int) {
  expected = model.common_ancestor(parents, [a, b])
  expect forest.common_ancestor(a, b) == expected
  expect forest.are_related(a, b) == (expected is not none)
  expect forest.is_ancestor(a, b) == model.lineage(parents, b).has(a)
  expect forest.distance(a, b) == model.distance(parents, a, b)
}

test "every pair in every small forest matches the model" {
  for parents in samples.all_forests(each(1..=5)) {
    forest = Forest(parents)
    for a in 0..parents.size {
      for b in 0..parents.size { check_pair(forest, parents, a, b) }
    }
  }
}

test "pairs and groups in larger forests match the model" (shape: Shape, size: u8, seed: Int) {
  parents = samples.forest(shape, Int(size) + 1, seed)
  forest = Forest(parents)
  var rng = random.new(seed)
  for _ in 0..30 {
    nodes = samples.pick(edit rng, parents, 4)
    check_pair(forest, parents, nodes[0], nodes[1])
    group = nodes[..rng.between(1, 4)]
    expect forest.common_ancestor_of_all(group) == model.common_ancestor(parents, group)
  }
}

test "every node of a large group counts, wherever it's listed" {
  forest = Forest(two_trees)
  for at in 0..300 {
    var group = List.filled_by(300, i => 7 + i % 2)
    group[at] = 6
    expect forest.common_ancestor_of_all(group) == 0
    group[at] = 10
    expect forest.common_ancestor_of_all(group) is none
    group[at] = 11
    expect forest.common_ancestor_of_all(group) fails UnknownNode { node: 11 }
  }
}

// Dozens of nodes from all over a tree would nearly always give its root.
test "groups of dozens from one subtree match the model" (shape: Shape, size: u8, seed: Int) {
  parents = samples.forest(shape, Int(size) + 1, seed)
  var rng = random.new(seed)
  lineage = model.lineage(parents, rng.below(parents.size))
  top = lineage[rng.below(lineage.size)]
  subtree = [top] + model.outline(parents, top)
  group = List.filled_by(48, _ => subtree[rng.below(subtree.size)])
  expect Forest(parents).common_ancestor_of_all(group) == model.common_ancestor(parents, group)
}
