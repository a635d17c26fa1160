import ancestors { Forest, NotAnAncestor, UnknownNode }
import random
import ./combiners { add, alone, first_known, joined }
import ./model
import ./samples { Shape, two_trees }

test "a stretch covers the edges below its top, in order" {
  summarized = Forest(two_trees).summarize(alone, joined)
  expect summarized.stretch(0, 8) == [2, 5, 8] and summarized.stretch(2, 5) == [5]
  expect summarized.stretch(5, 5) is none
}

test "a stretch has to run from a node down to its descendant" {
  summarized = Forest(two_trees).summarize(_ => 1, add)
  given = each(6, 4, 9)
  expect summarized.stretch(given, 3) fails NotAnAncestor { top, bottom: 3 } and top == given
  expect summarized.stretch(each(0, 11), 11) fails UnknownNode { node: 11 }
  expect "{NotAnAncestor { top: 6, bottom: 3 }}" == "node 6 isn't an ancestor of node 3"
}

test "each edge is asked for its value once, and a root isn't asked" {
  var asked = List<Int>()
  _ = Forest(two_trees).summarize(node => {
    asked.push(node)
    1
  }, add)

  expect asked.sorted() == [1, 2, 3, 4, 5, 6, 7, 8, 10]
}

data NoValue { node: Int }

test "the caller's own failure to find a value is passed on" {
  forest = Forest(two_trees)
  expect forest.summarize(
    node => if node == 5 { fail NoValue { node } } else { 1 },
    add,
  ) fails NoValue { node: 5 }
}

fn if_odd(node: Int) -> Int? {
  if node % 2 == 1 { node } else { none }
}

test "a summary may itself be optional" {
  summarized = Forest(two_trees).summarize(if_odd, first_known)
  expect summarized.stretch(0, 7) is some(some(5))
  expect summarized.stretch(0, 2) is some(none)
  expect summarized.stretch(2, 2) is none
}

test "stretches match the model" (shape: Shape, size: u8, seed: Int) {
  parents = samples.forest(shape, Int(size) + 1, seed)
  summarized = Forest(parents).summarize(alone, joined)
  var rng = random.new(seed)
  for bottom in samples.pick(edit rng, parents, 8) {
    lineage = model.lineage(parents, bottom)
    for height in 1..lineage.size {
      expect summarized.stretch(lineage[height], bottom) == lineage[..height].reversed()
    }
  }
}

test "a skeleton's edge has the total of the edges that it replaces" {
  skeleton = Forest(two_trees).summarize(node => 10 * node, add).skeleton([8, 6, 4])
  expect skeleton.nodes() == [0, 1, 6, 4, 8]
  expect skeleton.members.map(member => member.edge?.summary) == [none, 10, 90, 40, 150]
}

test "a summary can be made from an edge's two ends" {
  skeleton = Forest(two_trees).skeleton_with([6, 4], (top, bottom) => "{top} to {bottom}")
  expect skeleton.members.filter_map(member => member.edge?.summary) == ["1 to 6", "1 to 4"]
}

test "each edge of a skeleton is asked for its summary once" (shape: Shape, size: u8, seed: Int) {
  parents = samples.forest(shape, Int(size) + 1, seed)
  var rng = random.new(seed), asked = List<(Int, Int)>()
  skeleton = Forest(parents).skeleton_with(samples.pick(edit rng, parents, 24), (top, bottom) => {
    asked.push((top, bottom))
    asked.size - 1
  })

  expect asked.size == skeleton.members.count(member => member.edge is not none)
  for member in skeleton.members {
    if member.edge is some(edge) { expect asked[edge.summary] == (edge.parent, member.node) }
  }
}

test "the caller's own failure to summarize an edge is passed on" {
  failing = each(1, 6, 4, 8)
  expect Forest(two_trees).skeleton_with([8, 6, 4], (_, bottom) => if bottom == failing {
    fail NoValue { node: bottom }
  } else {
    1
  }) fails NoValue { node } and node == failing
}

fn check_summaries(parents: [Int?], chosen: [Int]) {
  skeleton = Forest(parents).summarize(alone, joined).skeleton(chosen)
  kept = model.skeleton_nodes(parents, chosen)
  expect Set.of(skeleton.nodes()) == kept
  for member in skeleton.members {
    lineage = model.lineage(parents, member.node)
    length = lineage.find_where(node => node != member.node and kept.has(node))
    expect member.edge?.summary == length.map(edges => lineage[..edges].reversed())
  }
}

test "each edge of a skeleton summarizes just its own stretch" (shape: Shape, size: u8, seed: Int) {
  parents = samples.forest(shape, Int(size) + 1, seed)
  var rng = random.new(seed)
  check_summaries(parents, samples.pick(edit rng, parents, 8))
}

test "a skeleton of dozens of nodes has the right summaries" {
  parents = samples.forest(each(Shape.all), 300, 1)
  var rng = random.new(2)
  check_summaries(parents, samples.pick(edit rng, parents, 60))
}
