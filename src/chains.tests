import ./order
import ../tests/samples { Shape }

fn chains_of(parents: [Int?]) -> Chains {
  nodes = order.largest_first(parents)
  var built = Chains.new(nodes.size)
  for node in nodes {
    built.push(parents[node].map(parent => nodes.find(u32(parent)) else panic("it's listed")))
  }

  built
}

fn Chains.exits_above(self, from: Int) -> Int {
  var slot = @slots[from], exits = 0
  while slot.exit != slot.top {
    slot = @slots[slot.exit]
    exits += 1
  }

  exits
}

// The answers are right however the forest is cut. This is what makes them take O(log n) time.
test "no climb leaves more than log2(size) chains" (shape: Shape, size: u8, seed: Int) {
  built = chains_of(samples.forest(shape, size, seed))
  for at in 0..built.size() {
    expect 2.checked_pow(built.exits_above(at)) is some(least) and least <= size
  }
}
