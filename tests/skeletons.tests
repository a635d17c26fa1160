import ancestors { Forest, Skeleton, UnknownNode }
import random
import ./model
import ./samples { Shape, two_trees }

test "a skeleton keeps the chosen nodes and the forks between them" {
  skeleton = Forest(two_trees).skeleton([8, 6, 4])
  expect skeleton.nodes() == [0, 1, 6, 4, 8]
  expect skeleton.member(6).is_chosen and not skeleton.member(1).is_chosen
  expect skeleton.member(8).edge is some(edge) and edge.parent == 0 and edge.length == 3
  expect skeleton.distance(6, 8) == 6 and skeleton.is_ancestor(1, 6)
}

test "the root is left out unless it's chosen or a fork" {
  forest = Forest(two_trees)
  expect forest.skeleton([7, 8]).nodes() == [5, 7, 8]
  expect forest.skeleton([7]).nodes() == [7]
  expect forest.skeleton([]).members.is_empty()
}

test "the order of a choice and its repeats make no difference" {
  forest = Forest(two_trees)
  expect forest.skeleton([4, 8, 4, 6, 8]).members == forest.skeleton([8, 6, 4]).members
}

test "nodes from separate trees stay unrelated" {
  skeleton = Forest(two_trees).skeleton([10, 7, 8])
  expect skeleton.nodes() == [5, 7, 8, 10] and skeleton.member(10).edge is none
  expect skeleton.distance(7, 10) is none and skeleton.common_ancestor(10, 5) is none
}

test "a node that doesn't exist can't be chosen" {
  expect Forest(two_trees).skeleton([3, 11]) fails UnknownNode { node: 11 }
}

test "a skeleton refuses questions about a node that it left out" {
  skeleton = Forest(two_trees).skeleton([6, 4])
  (a, b) = each((3, 6), (6, 3), (3, 3))
  expect skeleton.index_of(3) is none
  expect skeleton.member(3) fails UnknownNode { node: 3 }
  expect skeleton.distance(a, b) fails UnknownNode { node: 3 }
  expect skeleton.is_ancestor(a, b) fails UnknownNode { node: 3 }
}

fn check_members(skeleton: Skeleton<()>, parents: [Int?], chosen: [Int]) {
  expected = model.skeleton_nodes(parents, chosen)
  expect skeleton.nodes().sorted() == expected.keys().sorted()
  expect chosen.is_empty() or skeleton.members.size < 2 * Set.of(chosen).size

  for index, member in skeleton.members {
    lineage = model.lineage(parents, member.node)
    above = lineage[1..].filter(node => expected.has(node))
    expect skeleton.index_of(member.node) == index
    expect member.is_chosen == chosen.has(member.node) and member.level == above.size
    expect member.edge?.parent == above.first()

    if member.edge is some(edge) {
      expect lineage[edge.length] == edge.parent

      // The order is depth first.
      expect model.lineage(parents, skeleton.members[index - 1].node).has(edge.parent)
    }
  }
}

fn check_pair(skeleton: Skeleton<()>, parents: [Int?], a: Int, b: Int) {
  expect skeleton.is_ancestor(a, b) == model.lineage(parents, b).has(a)
  expect skeleton.distance(a, b) == model.distance(parents, a, b)
  expect skeleton.common_ancestor(a, b) == model.common_ancestor(parents, [a, b])
}

fn check_skeleton(forest: Forest, parents: [Int?], chosen: [Int]) {
  skeleton = forest.skeleton(chosen)
  check_members(skeleton, parents, chosen)
  for a in skeleton.nodes() {
    for b in skeleton.nodes() { check_pair(skeleton, parents, a, b) }
  }
}

test "every choice from every small forest matches the model" {
  size = each(1..=4)
  nodes = List.filled_by(size, node => node)
  for parents in samples.all_forests(size) {
    forest = Forest(parents)
    for bits in 0..1 << size {
      check_skeleton(forest, parents, nodes.filter(node => ((bits >> node) & 1) == 1))
    }
  }
}

test "skeletons of larger forests match the model" (shape: Shape, size: u8, seed: Int) {
  parents = samples.forest(shape, Int(size) + 1, seed)
  var rng = random.new(seed)
  count = rng.below(16)
  check_skeleton(Forest(parents), parents, samples.pick(edit rng, parents, count))
}

test "skeletons of dozens of nodes match the model" {
  parents = samples.forest(each(Shape.all), 200, 1)
  var rng = random.new(2)
  chosen = samples.pick(edit rng, parents, each(24, 60, 120))
  skeleton = Forest(parents).skeleton(chosen)
  check_members(skeleton, parents, chosen)

  nodes = skeleton.nodes()
  for node in nodes {
    check_pair(skeleton, parents, node, nodes[rng.below(nodes.size)])
  }
}

test "a skeleton may be hundreds of levels deep" {
  // Two lines hang from node 0, one of odd nodes and one of even. Half of each is chosen.
  parents = List<Int?>.filled_by(1201, node => if node == 0 { none } else { max(node - 2, 0) })
  chosen = List.filled_by(1200, node => node + 1).filter(node => (node + 1) / 2 % 2 == 0)
  skeleton = Forest(parents).skeleton(chosen)
  expect skeleton.member(1199).level == 300 and skeleton.member(1200).level == 300
  for node in skeleton.nodes() { check_pair(skeleton, parents, node, 1100) }
}

test "members go depth first, with the largest branch first" (shape: Shape, size: u8, seed: Int) {
  parents = samples.forest(shape, Int(size) + 1, seed)
  var rng = random.new(seed)
  nodes = Forest(parents).skeleton(samples.pick(edit rng, parents, 48)).nodes()
  expect nodes == model.outline(parents, none).filter(node => nodes.has(node))
}
