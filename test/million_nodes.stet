// Indexes a million nodes in each shape, and compares answers and a skeleton with the model's.
import ancestors { Forest }
import random
import ../tests/combiners { add }
import ../tests/model
import ../tests/samples { Shape }
import ./support/checks { confirm }

const size = 1_000_000

fn check_pair(forest: Forest, parents: [Int?], a: Int, b: Int) {
  confirm(forest.common_ancestor(a, b) == model.common_ancestor(parents, [a, b]), "common ancestor")

  path = model.path(parents, a, b)
  confirm(forest.path(a, b) == path, "path")
  confirm(forest.distance(a, b) == path.map(nodes => nodes.size - 1), "distance")
  for steps, node in path else [] {
    confirm(forest.node_on_path(a, b, steps) == node, "path's node")
  }
}

// The model's pairs would take too long here. A node is the common ancestor of two others exactly
// if two of its children lead to them, so this looks for where the climbs from the chosen nodes
// join.
fn chosen_and_forks(parents: [Int?], chosen: [Int]) -> Set<Int> {
  var kept = Set.of(chosen), is_visited = List.filled(parents.size, false)
  for start in chosen {
    lineage = model.lineage(parents, start)
    if lineage.first_where(node => is_visited[node]) is some(fork) { kept.add(fork) }
    for node in lineage { is_visited[node] = true }
  }

  kept
}

fn check_skeleton(forest: Forest, parents: [Int?], chosen: [Int]) {
  skeleton = forest.summarize(node => node, add).skeleton(chosen)
  kept = chosen_and_forks(parents, chosen)
  confirm(skeleton.nodes().sorted() == kept.keys().sorted(), "skeleton's nodes")

  for member in skeleton.members {
    lineage = model.lineage(parents, member.node)
    length = lineage.find_where(node => node != member.node and kept.has(node))
    expected = length.map(edges => (lineage[edges], edges, lineage[..edges].sum()))
    confirm(member.edge.map(edge => (edge.parent, edge.length, edge.summary)) == expected, "edge")
  }
}

fn check_choosing_everything(forest: Forest, parents: [Int?], a: Int, b: Int) {
  skeleton = forest.skeleton(List.filled_by(size, node => node))
  members = skeleton.members
  confirm(members.size == size, "whole skeleton's size")
  confirm(members.all(member => member.edge?.parent == parents[member.node]), "whole skeleton")
  confirm(members.all(member => member.level == forest.depth(member.node)), "levels")
  confirm(skeleton.distance(a, b) == model.distance(parents, a, b), "skeleton's distance")
}

fn main() {
  var rng = random.new(1)
  for shape in Shape.all {
    Console.print("checking {shape.name}")
    parents = samples.forest(shape, size, 2)
    forest = Forest(parents)
    chosen = samples.pick(edit rng, parents, 24)
    check_pair(forest, parents, chosen[0], chosen[1])
    check_skeleton(forest, parents, chosen)
    check_choosing_everything(forest, parents, chosen[0], chosen[1])
  }
}
