// The slow, plain answers that the package is compared with. They follow parent links one at a
// time, and call nothing in the package.

// A node, its parent, and so on up to its root.
pub fn lineage(parents: [Int?], node: Int) -> List<Int> {
  var nodes: List<Int> = [node], at = node
  while parents[at] is some(parent) {
    nodes.push(parent)
    at = parent
  }

  nodes
}
