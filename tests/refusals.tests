import ancestors { Forest, InvalidForest }
import random
import ./samples { Shape }

test "of several nodes with an unknown parent, the lowest is named" {
  expect Forest([none, 7, 0, -1, 9]) fails :unknown_parent(1, 7)
}

test "of several nodes on cycles, the lowest is named, and not one that hangs from a cycle" {
  expect Forest([5, none, 4, 5, 2, 3]) fails :cycle(2)
}

test "an unknown parent is reported before a cycle" {
  expect Forest([1, 0, 3]) fails :unknown_parent(2, 3)
}

// The fault that README.md says is reported.
fn first_fault(parents: [Int?]) -> InvalidForest? {
  for node, link in parents {
    if link is some(parent) and parents.get(parent) is none { return :unknown_parent(node, parent) }
  }

  for node in 0..parents.size {
    if samples.is_on_cycle(parents, node) { return :cycle(node) }
  }

  none
}

fn refusal(parents: [Int?]) -> InvalidForest? {
  _ = Forest(parents) catch fault { return fault }
  none
}

test "any few links are refused for their first fault, or else accepted" {
  // Without its last node, a list may have links to a node that doesn't exist.
  size = each(0..=4)
  for links in samples.all_links(size + 1) {
    expect refusal(links[..size]) == first_fault(links[..size])
  }
}

test "a damaged forest is refused for its first fault" (shape: Shape, size: u8, seed: Int) {
  var parents = samples.forest(shape, Int(size) + 1, seed), rng = random.new(seed)

  // The faults pile up: first links that may close cycles, and then links to nowhere.
  for node in samples.pick(edit rng, parents, 4) {
    parents[node] = rng.below(parents.size)
    expect refusal(parents) == first_fault(parents)
  }

  for unknown in [parents.size, -1, 1 << 32] {
    parents[rng.below(parents.size)] = unknown
    expect refusal(parents) == first_fault(parents)
  }
}
