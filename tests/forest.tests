import ancestors { Forest, UnknownNode }
import ./model
import ./samples { Shape, two_trees }

test "an ancestor is found by its height or by its depth" {
  forest = Forest(two_trees)
  expect forest.size() == 11 and forest.depth(6) == 3
  expect forest.ancestor(6, 0) == 6 and forest.ancestor(6, 2) == 1 and forest.ancestor(6, 3) == 0
  expect forest.ancestor_at_depth(7, 1) == 2
  expect forest.parent(10) == 9 and forest.parent(9) is none
  expect forest.root(8) == 0 and forest.root(10) == 9
}

test "there's no ancestor above the root or below the node" {
  forest = Forest(two_trees)
  steps = each(4, -1, Int.min_value(), Int.max_value())
  expect forest.ancestor(6, steps) is none and forest.ancestor_at_depth(6, steps) is none
}

test "a forest may be empty" {
  forest = Forest([])
  expect forest.size() == 0
  expect forest.root(0) fails UnknownNode { node: 0 }
  expect "{UnknownNode { node: 0 }}" == "there's no node 0"
}

test "any few links are either kept as they are, or refused for a real cycle" {
  for parents in samples.all_links(each(0..=5)) {
    forest = Forest(parents) catch :cycle(node) {
      expect samples.is_on_cycle(parents, node)
      continue
    }

    expect not samples.has_cycle(parents)
    for node, parent in parents { expect forest.parent(node) == parent }
  }
}

test "ancestors match the parent links" (shape: Shape, size: u8, seed: Int) {
  parents = samples.forest(shape, size, seed)
  forest = Forest(parents)
  for node in 0..parents.size {
    lineage = model.lineage(parents, node)
    expect forest.depth(node) == lineage.size - 1 and forest.root(node) == lineage.last()
    for steps in -1..=lineage.size {
      expect forest.ancestor(node, steps) == lineage.get(steps)
      expect forest.ancestor_at_depth(node, steps) == lineage.get(lineage.size - 1 - steps)
    }
  }
}
