// What summaries cost, in memory and in calls of `combine`. tests/summaries.tests has their
// answers.
import ../tests/combiners { alone, joined }
import ../tests/samples { Shape }

test "spans split the nodes that hang from them evenly" {
  line = samples.line(8)
  expect span_starts(Forest(line).chains) == [0, 0, 2, 0, 4, 5, 4, 0]

  leafy = line + List<Int?>.filled(8, 2)
  expect span_starts(Forest(leafy).chains)[..8] == [0, 1, 0, 3, 3, 5, 3, 0]
}

// The number of bits in a size, which is just over its logarithm.
fn bits(size: Int) -> Int { size.to_radix(2, 0).size }

type ScionSize = Int where 0 <= it <= 8

// A forest of some shape, with many copies of a small one hanging from its deepest node.
fn grafted(stock: Shape, size: u8, scion: Shape, scion_size: Size, seed: Int) -> List<Int?> {
  var parents = samples.forest(stock, Int(size) + 1, seed)
  forest = Forest(parents)
  deepest = List.filled_by(parents.size, node => forest.depth(node)).find_max_by(depth => depth)
  for _ in 0..100 {
    start = parents.size
    for link in samples.forest(scion, scion_size, seed) {
      parents.push(link.map(parent => start + parent) else deepest)
    }
  }

  parents
}

// This bounds their memory even if some edges' values are far larger than others.
test "each edge is in O(log n) of the summaries that are kept" (
  stock: Shape,
  size: u8,
  scion: Shape,
  scion_size: ScionSize,
  seed: Int,
) {
  parents = grafted(stock, size, scion, scion_size, seed)
  var counts = List.filled(parents.size, 0)
  for kept in Forest(parents).summarize(alone, joined).hops.ways_up {
    ways = kept else continue
    for node in ways.edge.summary + ways.shortcut.summary { counts[node] += 1 }
  }

  expect counts.all(count => count <= bits(parents.size) + 2)
}

// This isn't associative, on purpose. It measures how deeply the calls of `combine` are nested,
// which grows by one with each hop of a climb.
fn nesting(upper: Int, lower: Int) -> Int { max(upper, lower) + 1 }

test "a long stretch is summarized in a few hops, and not an edge at a time" {
  bit_count = 12
  parents = samples.line(1 << bit_count)
  summarized = Forest(parents).summarize(_ => 0, nesting)

  // A shortcut nests two calls for each doubling of its length. After it, a climb takes at most two
  // hops for each halving.
  limit = 4 * bit_count
  last = parents.size - 1
  for node in 1..last {
    expect summarized.stretch(0, node) is some(levels) and levels <= limit
    expect summarized.stretch(node, last) is some(levels) and levels <= limit
  }
}

// Each line is a third as long as the one before, and hangs from just above its middle. So each is
// a side branch, and a climb from the last has a long way to go in every line.
fn staircase(line_count: Int) -> List<Int?> {
  var parents = List<Int?>(), hook: Int? = none
  for step in reverse 0..line_count {
    (start, size) = (parents.size, 3.pow(step))
    for i in 0..size {
      parents.push(if i == 0 { hook } else { start + i - 1 })
    }

    hook = start + max(size / 2 - step, 0)
  }

  parents
}

test "a stretch across many branches takes O(log n) hops in all, and not that many for each" {
  (parents, bit_count) = (staircase(10), 15)
  summarized = Forest(parents).summarize(_ => 0, nesting)
  for node in 1..parents.size {
    expect summarized.stretch(0, node) is some(levels) and levels <= 2 * bit_count
  }
}
