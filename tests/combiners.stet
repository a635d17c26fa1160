// The values and the `combine` functions that the tests and scripts make summaries from.

pub fn add(upper: Int, lower: Int) -> Int { upper + lower }
pub fn end_to_end(upper: Text, lower: Text) -> Text { upper + lower }
pub fn first_known(upper: Int?, lower: Int?) -> Int? { upper else lower }

// With these two, a summary lists its edges by their lower ends, so it shows any edge that's lost,
// repeated or out of order.
pub fn alone<Node: Owned + Copy>(node: Node) -> List<Node> { [node] }

pub fn joined<Node: Owned + Copy>(upper: List<Node>, lower: List<Node>) -> List<Node> {
  upper + lower
}
