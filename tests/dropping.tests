import ancestors { Forest, Skeleton, UnknownNode }
import random
import ./model
import ./samples { Shape, two_trees }

const line: List<Int?> = [none, 0, 1, 2, 3, 4]

test "what hung from a dropped node hangs from the member above it" {
  skeleton = Forest(line).skeleton([0, 2, 3, 5])
  smaller = skeleton.dropping([3, 2, 3])
  expect smaller.nodes() == [0, 5] and smaller.member(5).level == 1
  expect smaller.member(5).edge is some(edge) and edge.parent == 0 and edge.length == 5
  expect smaller.index_of(3) is none and smaller.member(3) fails UnknownNode { node: 3 }
  expect smaller.dropping([0]).member(5).edge is none
  expect skeleton.nodes() == [0, 2, 3, 5] and skeleton.member(5).level == 3
}

test "nothing may be dropped, or everything" {
  skeleton = Forest(line).skeleton([0, 2, 3, 5])
  expect skeleton.dropping([]).members == skeleton.members
  expect skeleton.dropping([0, 2, 3, 5]).members.is_empty()
  expect Forest(line).skeleton([]).dropping([]).members.is_empty()
}

test "a drop is refused for the first node that isn't a member" {
  skeleton = Forest(line).skeleton([0, 2, 3, 5])
  expect skeleton.dropping([2, 4, 1]) fails UnknownNode { node: 4 }
  expect skeleton.dropping([-1, 4]) fails UnknownNode { node: -1 }
  expect skeleton.dropping([2]).dropping([2]) fails UnknownNode { node: 2 }
}

test "a fork stays for as long as it's between chosen nodes" {
  skeleton = Forest([none, 0, 0, 0]).skeleton([1, 2, 3])
  expect skeleton.dropping([2]).nodes() == [0, 1, 3]
  expect skeleton.dropping([2, 3]).nodes() == [1]
  expect skeleton.dropping([0]).members == skeleton.members

  smaller = Forest(two_trees).skeleton([6, 4, 8]).dropping([4])
  expect smaller.nodes() == [0, 6, 8] and smaller.member(6).edge?.length == 3
}

test "a dropped node stays as a fork if those that remain need it" {
  smaller = Forest(two_trees).skeleton([5, 7, 8]).dropping([5])
  expect smaller.nodes() == [5, 7, 8] and not smaller.member(5).is_chosen
  expect smaller.common_ancestor(7, 8) == 5 and smaller.distance(7, 8) == 2
  expect smaller.dropping([7]).nodes() == [8]
}

fn check_drop(parents: [Int?], chosen: [Int], dropped: [Int]) {
  forest = Forest(parents)
  remaining = chosen.filter(node => not dropped.has(node))
  smaller = forest.skeleton(chosen).dropping(dropped)
  expect smaller.nodes().sorted() == model.skeleton_nodes(parents, remaining).keys().sorted()
  expect smaller.members == forest.skeleton(remaining).members
  for index, node in smaller.nodes() {
    other = smaller.members[index / 2].node
    expect smaller.index_of(node) == index
    expect smaller.distance(node, other) == model.distance(parents, node, other)
  }
}

fn subsets(nodes: [Int]) -> List<List<Int>> {
  var all: List<List<Int>> = [[]]
  for node in nodes { all = all + all.map(subset => subset + [node]) }
  all
}

test "every drop from every small skeleton gives the skeleton of what's still chosen" {
  size = each(1..=4)
  for parents in samples.all_forests(size) {
    for chosen in subsets(List.filled_by(size, node => node)) {
      for dropped in subsets(model.skeleton_nodes(parents, chosen).keys()) {
        check_drop(parents, chosen, dropped)
      }
    }
  }
}

test "so do drops from larger skeletons" (shape: Shape, size: u8, seed: Int) {
  parents = samples.forest(shape, Int(size) + 1, seed)
  var rng = random.new(seed)
  count = 1 + rng.below(40)
  chosen = samples.pick(edit rng, parents, count)
  nodes = model.skeleton_nodes(parents, chosen).keys()
  dropped = List.filled_by(rng.below(2 * nodes.size), _ => nodes[rng.below(nodes.size)])
  check_drop(parents, chosen, dropped)
}
