import ancestors { Forest, UnknownNode }
import random
import ./combiners { add, alone, end_to_end, first_known, joined }
import ./model
import ./samples { Shape, two_trees }

const line = samples.line(6)

test "what hung from a dropped node hangs from the member above it" {
  skeleton = Forest(line).skeleton([0, 2, 3, 5])
  smaller = skeleton.dropping([3, 2, 3])
  expect smaller.nodes() == [0, 5] and smaller.member(5).level == 1
  expect smaller.member(5).edge is some(edge) and edge.parent == 0 and edge.length == 5
  expect smaller.index_of(3) is none and smaller.member(3) fails UnknownNode { node: 3 }
  expect smaller.dropping([0]).member(5).edge is none
  expect skeleton.nodes() == [0, 2, 3, 5] and skeleton.member(5).level == 3
}

test "nothing may be dropped, or everything" {
  skeleton = Forest(line).skeleton([0, 2, 3, 5])
  expect skeleton.dropping([]).members == skeleton.members
  expect skeleton.dropping([0, 2, 3, 5]).members.is_empty()
  expect Forest(line).skeleton([]).dropping([]).members.is_empty()
}

test "a drop is refused for the first node that isn't a member" {
  skeleton = Forest(line).skeleton([0, 2, 3, 5])
  expect skeleton.dropping([2, 4, 1]) fails UnknownNode { node: 4 }
  expect skeleton.dropping([-1, 4]) fails UnknownNode { node: -1 }
  expect skeleton.dropping([2]).dropping([2]) fails UnknownNode { node: 2 }
}

test "a fork stays for as long as it's between chosen nodes" {
  skeleton = Forest([none, 0, 0, 0]).skeleton([1, 2, 3])
  expect skeleton.dropping([2]).nodes() == [0, 1, 3]
  expect skeleton.dropping([2, 3]).nodes() == [1]
  expect skeleton.dropping([0]).members == skeleton.members

  smaller = Forest(two_trees).skeleton([6, 4, 8]).dropping([4])
  expect smaller.nodes() == [0, 6, 8] and smaller.member(6).edge?.length == 3
}

test "a dropped node stays as a fork if those that remain need it" {
  smaller = Forest(two_trees).skeleton([5, 7, 8]).dropping([5])
  expect smaller.nodes() == [5, 7, 8] and not smaller.member(5).is_chosen
  expect smaller.common_ancestor(7, 8) == 5 and smaller.distance(7, 8) == 2
  expect smaller.dropping([7]).nodes() == [8]
}

test "a fork that wasn't chosen can be listed only while it's a member" {
  skeleton = Forest(two_trees).skeleton([6, 4, 8])
  expect not skeleton.member(1).is_chosen
  expect skeleton.dropping([1, 4]).nodes() == [0, 6, 8]
  expect skeleton.dropping([1]).dropping([4]).nodes() == [0, 6, 8]
  expect skeleton.dropping([4]).dropping([1]) fails UnknownNode { node: 1 }
}

fn check_drop(parents: [Int?], chosen: [Int], dropped: [Int]) {
  forest = Forest(parents)
  remaining = chosen.filter(node => not dropped.has(node))
  smaller = forest.skeleton(chosen).dropping(dropped)
  expect smaller.nodes().sorted() == model.skeleton_nodes(parents, remaining).keys().sorted()
  expect smaller.members == forest.skeleton(remaining).members
  for index, node in smaller.nodes() {
    other = smaller.members[index / 2].node
    expect smaller.index_of(node) == index
    expect smaller.distance(node, other) == model.distance(parents, node, other)
  }
}

fn subsets(nodes: [Int]) -> List<List<Int>> {
  var all: List<List<Int>> = [[]]
  for node in nodes { all = all + all.map(subset => subset + [node]) }
  all
}

test "every drop from every small skeleton gives the skeleton of what's still chosen" {
  size = each(1..=4)
  for parents in samples.all_forests(size) {
    for chosen in subsets(List.filled_by(size, node => node)) {
      for dropped in subsets(model.skeleton_nodes(parents, chosen).keys()) {
        check_drop(parents, chosen, dropped)
      }
    }
  }
}

test "so do drops from larger skeletons" (shape: Shape, size: u8, seed: Int) {
  parents = samples.forest(shape, Int(size) + 1, seed)
  var rng = random.new(seed)
  count = 1 + rng.below(40)
  chosen = samples.pick(edit rng, parents, count)
  nodes = model.skeleton_nodes(parents, chosen).keys()
  dropped = List.filled_by(rng.below(2 * nodes.size), _ => nodes[rng.below(nodes.size)])
  check_drop(parents, chosen, dropped)
}

test "summaries are joined, upper first" {
  skeleton = Forest(line).summarize(node => "{node}", end_to_end).skeleton([0, 2, 3, 5])
  smaller = skeleton.dropping_with([3, 2], end_to_end)
  expect smaller.nodes() == [0, 5]
  expect smaller.member(5).edge is some(edge)
    and edge.parent == 0
    and edge.length == 5
    and edge.summary == "12345"
  expect skeleton.dropping_with([0, 2, 3, 5], end_to_end).members.is_empty()
  expect skeleton.dropping_with([2, 4, 1], end_to_end) fails UnknownNode { node: 4 }
  expect skeleton.member(5).edge?.summary == "45"
}

test "one drop can remove a tree, keep a fork and join edges" {
  summarized = Forest(two_trees).summarize(node => "{node}", end_to_end)
  smaller = summarized.skeleton([0, 2, 5, 7, 8, 9, 10]).dropping_with([10, 5, 9, 2], end_to_end)
  expect smaller.nodes() == [0, 5, 7, 8]
  expect not smaller.member(5).is_chosen and smaller.member(5).level == 1
  expect smaller.member(5).edge is some(edge)
    and edge.parent == 0
    and edge.length == 2
    and edge.summary == "25"

  smallest = smaller.dropping_with([7], end_to_end)
  expect smallest.nodes() == [0, 8] and smallest.member(8).edge?.summary == "258"
}

test "a joined edge has each of its edges once, in order, however many there are" {
  length = each(1..=70)
  nodes = List.filled_by(length + 1, node => node)
  parents = samples.line(nodes.size)
  skeleton = Forest(parents).skeleton_with(nodes, (_, bottom) => alone(bottom))
  expect skeleton.dropping_with(nodes[1..length], joined).member(length).edge?.summary == nodes[1..]
}

test "edges that leave the skeleton aren't joined, so their sum can't overflow" {
  skeleton = Forest(line).skeleton_with([0, 1, 2, 3, 4, 5], (_, _) => Int.max_value())
  smaller = skeleton.dropping_with([0, 1, 4, 5], add)
  expect smaller.nodes() == [2, 3] and smaller.member(3).edge?.summary == Int.max_value()
}

fn if_three(node: Int) -> Int? {
  if node == 3 { node } else { none }
}

test "a joined summary may itself be optional" {
  skeleton = Forest(line).skeleton_with([0, 1, 2, 3], (_, bottom) => if_three(bottom))
  expect skeleton.dropping_with([1, 2], first_known).member(3).edge is some(edge)
    and edge.summary == 3
  expect skeleton.dropping_with([1], first_known).member(2).edge is some(edge)
    and edge.summary is none
}

test "dropping at once or in turn gives the model's summaries" (shape: Shape, size: u8, seed: Int) {
  parents = samples.forest(shape, Int(size) + 1, seed)
  var rng = random.new(seed)
  chosen = Set.of(samples.pick(edit rng, parents, 40)).keys()
  var dropped = copy chosen[..rng.below(chosen.size + 1)]
  skeleton = Forest(parents).summarize(alone, joined).skeleton(chosen)
  at_once = skeleton.dropping_with(dropped, joined)

  expect at_once.nodes() == Forest(parents).skeleton(chosen[dropped.size..]).nodes()
  for member in at_once.members {
    if member.edge is some(edge) {
      expect model.path(parents, edge.parent, member.node) == [edge.parent] + edge.summary
      expect edge.length == edge.summary.size
    }
  }

  rng.shuffle(edit dropped)
  var in_turn = copy skeleton
  for node in dropped { in_turn = in_turn.dropping_with([node], joined) }
  expect in_turn.members == at_once.members
}
