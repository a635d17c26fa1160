// Drops nodes from skeletons of a million members.
import ancestors { Forest }
import ../tests/combiners { add, end_to_end }
import ../tests/samples { Shape }
import ./support/checks { confirm, timed }

const size = 1_000_000

// Each drop takes a second or so. One that took quadratic time would take many minutes.
const time_limit = 30s

fn check_line(nodes: [Int]) {
  line = Forest(samples.line(size))
  (inner, last) = (nodes[1..size - 1], size - 1)

  summed = line.summarize(_ => 1, add).skeleton(nodes)
  ends = timed("a line of sums", time_limit, () => summed.dropping_with(inner, add))
  confirm(ends.nodes() == [0, last], "the line's ends")
  edge = ends.member(last).edge.map(up => (up.parent, up.length, up.summary))
  confirm(edge == (0, 999_999, 999_999), "the line's edge")

  labeled = line.skeleton_with(nodes, (_, bottom) => "{bottom}")
  joined = timed("a line of texts", time_limit, () => labeled.dropping_with(inner, end_to_end))
  text = nodes[1..].map(node => "{node}").join("")
  confirm(joined.member(last).edge?.summary == text, "the line's text")
}

fn check_shape(shape: Shape, nodes: [Int]) {
  summarized = Forest(samples.forest(shape, size, 2)).summarize(node => node, add)
  whole = summarized.skeleton(nodes)
  for count in [1, size / 2, size - 100] {
    what = "{count} from {shape.name}"
    smaller = timed(what, time_limit, () => whole.dropping_with(nodes[..count], add))
    confirm(smaller.members == summarized.skeleton(nodes[count..]).members, what)
  }
}

fn main() {
  nodes = List.filled_by(size, node => node)
  check_line(nodes)
  for shape in Shape.all { check_shape(shape, nodes) }
}
