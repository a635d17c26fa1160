// The slow, plain answers that the package is compared with. They follow parent links one at a
// time, and call nothing in the package.

// A node, its parent, and so on up to its root.
pub fn lineage(parents: [Int?], node: Int) -> List<Int> {
  var nodes: List<Int> = [node], at = node
  while parents[at] is some(parent) {
    nodes.push(parent)
    at = parent
  }

  nodes
}

pub fn common_ancestor(parents: [Int?], nodes: [Int]) -> Int? {
  // Going down from their roots, the lineages agree until they part.
  descents = nodes.map(node => lineage(parents, node).reversed())
  var deepest: Int? = none
  for depth, node in try descents.first() {
    if descents.all(descent => descent.get(depth) == node) { deepest = node }
  }

  deepest
}

// The nodes on the way from one node to another, including both.
pub fn path(parents: [Int?], from: Int, to: Int) -> List<Int>? {
  top = try common_ancestor(parents, [from, to])
  up = lineage(parents, from)
  down = lineage(parents, to).reversed()
  up[..try up.find(top)] + down[(try down.find(top))..]
}

pub fn distance(parents: [Int?], a: Int, b: Int) -> Int? { (try path(parents, a, b)).size - 1 }

// The nodes that are on all three paths between three nodes.
pub fn meeting_points(parents: [Int?], a: Int, b: Int, c: Int) -> List<Int>? {
  (ab, bc, ac) = (try path(parents, a, b), try path(parents, b, c), try path(parents, a, c))
  ab.filter(node => bc.has(node) and ac.has(node))
}

// The nodes of the path from a to b that are also on the path from c to d. Returns none unless all
// four are in one tree.
pub fn overlap(parents: [Int?], a: Int, b: Int, c: Int, d: Int) -> List<Int>? {
  if common_ancestor(parents, [a, b, c, d]) is none { return none }
  second = try path(parents, c, d)
  (try path(parents, a, b)).filter(node => second.has(node))
}

// The chosen nodes, and the common ancestor of every pair of them.
pub fn skeleton_nodes(parents: [Int?], chosen: [Int]) -> Set<Int> {
  var nodes = Set.of(chosen)
  for i, a in chosen {
    for b in chosen[..i] {
      if common_ancestor(parents, [a, b]) is some(fork) { nodes.add(fork) }
    }
  }

  nodes
}

// The nodes below a parent, or with none the whole forest, in the order that a skeleton lists them.
pub fn outline(parents: [Int?], parent: Int?) -> List<Int> {
  var branches = List<List<Int>>()
  for node, link in parents {
    // allow(may-not-terminate): it only goes down, and the tests give it small forests.
    if link == parent { branches.push([node] + outline(parents, node)) }
  }

  if parent is not none {
    most = branches.map(branch => branch.size).max()
    if branches.find_where(branch => branch.size == most) is some(index) {
      largest = branches.remove(index)
      branches.insert(0, largest)
    }
  }

  branches.flat_map(branch => branch)
}
