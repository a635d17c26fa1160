// What the package's answers mean. These definitions follow one parent link at a time, and are only
// for claims. Each one's own claim ties it to the same definition for positions in the chains.

part of ancestors

pub spec fn Forest.has(self, node: Int) -> Bool { 0 <= node < @nodes.size }

// The parent that `Forest.new` was given for a node.
pub spec fn Forest.link(self, node: Int) -> Int? {
  claim if @has(node) {
    @same_place(result, @chains.parent(@positions[node]))
  } else {
    result is none
  }

  Int(@nodes[try @chains.parent(try @positions.get(node))])
}

// Where following some number of links from a node ends.
pub spec fn Forest.follow(self, node: Int, steps: Int) -> Int? {
  claim if @has(node) { @same_place(result, @chains.follow(@positions[node], steps)) }

  if steps < 0 { none } else if steps == 0 { node } else { @follow(try @link(node), steps - 1) }
}

pub spec fn Forest.depth_of(self, node: Int) -> Int {
  decreases @rank(node)
  claim if @has(node) { result == @chains.depth_of(@positions[node]) }

  if @link(node) is some(parent) { @depth_of(parent) + 1 } else { 0 }
}

// Whether `top` is `node` or one of its ancestors.
pub spec fn Forest.is_above(self, top: Int, node: Int) -> Bool {
  decreases @rank(node)
  claim if @has(node) {
    result == (@has(top) and @chains.is_above(@positions[top], @positions[node]))
  }

  top == node or (@link(node) is some(parent) and @is_above(top, parent))
}

// The first node on the way up from a that's also above b.
pub spec fn Forest.fork_of(self, a: Int, b: Int) -> Int? {
  decreases @rank(a)
  claim if @has(a) and @has(b) {
    @same_place(result, @chains.fork_of(@positions[a], @positions[b]))
  }

  if @is_above(a, b) { a } else { @fork_of(try @link(a), b) }
}

// A number that falls with each link, which shows that no node is its own ancestor.
spec fn Forest.rank(self, node: Int) -> Int {
  if @has(node) { @positions[node] } else { 0 }
}

// Whether a node is at a position, or both are none.
spec fn Forest.same_place(self, node: Int?, position: Int?) -> Bool {
  if node is some(number) {
    @has(number) and position == Int(@positions[number])
  } else {
    position is none
  }
}
