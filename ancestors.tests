// What summaries cost, which a caller can't see from their answers.
import ./tests/combiners { alone, joined }
import ./tests/samples { Shape }

// The number of bits in a size, which is just over its logarithm.
fn bits(size: Int) -> Int { size.to_radix(2, 0).size }

type ScionSize = Int where 0 <= it <= 8

// A forest of some shape, with many copies of a small one hanging from its deepest node.
fn grafted(stock: Shape, size: u8, scion: Shape, scion_size: Size, seed: Int) -> List<Int?> {
  var parents = samples.forest(stock, Int(size) + 1, seed)
  forest = Forest(parents)
  deepest = List.filled_by(parents.size, node => forest.depth(node)).find_max_by(depth => depth)
  for _ in 0..100 {
    start = parents.size
    for link in samples.forest(scion, scion_size, seed) {
      parents.push(link.map(parent => start + parent) else deepest)
    }
  }

  parents
}

// This bounds their memory even if some edges' values are far larger than others.
test "each edge is in O(log n) of the summaries that are kept" (
  stock: Shape,
  size: u8,
  scion: Shape,
  scion_size: ScionSize,
  seed: Int,
) {
  parents = grafted(stock, size, scion, scion_size, seed)
  var counts = List.filled(parents.size, 0)
  for kept in Forest(parents).summarize(alone, joined).hops.ways_up {
    ways = kept else continue
    for node in ways.edge.summary + ways.shortcut.summary { counts[node] += 1 }
  }

  expect counts.all(count => count <= bits(parents.size) + 2)
}
