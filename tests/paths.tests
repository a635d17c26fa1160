import ancestors { Forest }
import random
import ./model
import ./samples { Shape, two_trees }

test "a path goes up to the common ancestor, and then down" {
  forest = Forest(two_trees)
  expect forest.path(6, 4) == [6, 3, 1, 4] and forest.path(5, 5) == [5]
  expect forest.node_on_path(6, 8, 4) == 2
  expect forest.node_on_path(6, 8, each(-1, 7, Int.min_value(), Int.max_value())) is none
  expect forest.path_has(6, 4, 1) and not forest.path_has(6, 4, 0)
}

test "three nodes meet at one point" {
  forest = Forest(two_trees)
  expect forest.meeting_point(6, 4, 8) == 1 and forest.meeting_point(7, 0, 8) == 5
  expect forest.meeting_point(6, 6, 8) == 6
}

test "an overlap runs the way that the first path does" {
  forest = Forest(two_trees)
  expect forest.overlap((6, 7), (8, 4)) == :along(1, 5)
  expect forest.overlap((7, 6), (8, 4)) == :along(5, 1)
}

test "paths that touch overlap, and neighboring ones don't" {
  forest = Forest(two_trees)
  expect forest.overlap((6, 4), (1, 2)) == :along(1, 1)
  expect forest.overlap((6, 4), (0, 2)) == :apart
}

test "no path crosses between trees" {
  forest = Forest(two_trees)
  expect forest.path(6, 10) is none and forest.node_on_path(6, 10, 0) is none
  expect not forest.path_has(6, 10, 6) and forest.meeting_point(6, 4, 10) is none
  expect forest.overlap((6, 4), each((9, 10), (1, 10))) == :unrelated
}

fn check_path(forest: Forest, parents: [Int?], a: Int, b: Int) {
  expected = model.path(parents, a, b)
  expect forest.path(a, b) == expected

  nodes = expected else []
  for steps in -1..=nodes.size { expect forest.node_on_path(a, b, steps) == nodes.get(steps) }
  for node in 0..parents.size { expect forest.path_has(a, b, node) == nodes.has(node) }
}

fn check_meeting(forest: Forest, parents: [Int?], a: Int, b: Int, c: Int) {
  found = forest.meeting_point(a, b, c).map(node => [node].list())
  expect found == model.meeting_points(parents, a, b, c)
}

fn check_overlap(forest: Forest, parents: [Int?], a: Int, b: Int, c: Int, d: Int) {
  found = forest.overlap((a, b), (c, d))
  match model.overlap(parents, a, b, c, d) {
    none => expect found == :unrelated
    some([]) => expect found == :apart
    some(nodes) => expect found == :along(nodes[0], nodes[nodes.size - 1])
  }
}

test "all paths in every small forest match the model" {
  size = each(1..=4)
  for parents in samples.all_forests(size) {
    forest = Forest(parents)
    for a in 0..size {
      for b in 0..size {
        check_path(forest, parents, a, b)
        for c in 0..size {
          check_meeting(forest, parents, a, b, c)
          for d in 0..size { check_overlap(forest, parents, a, b, c, d) }
        }
      }
    }
  }
}

test "paths in larger forests match the model" (shape: Shape, size: u8, seed: Int) {
  parents = samples.forest(shape, Int(size) + 1, seed)
  forest = Forest(parents)
  var rng = random.new(seed)
  for _ in 0..10 {
    [a, b, c, d] = samples.pick(edit rng, parents, 4) else panic("four nodes were picked")
    check_path(forest, parents, a, b)
    check_meeting(forest, parents, a, b, c)
    check_overlap(forest, parents, a, b, c, d)
  }
}
