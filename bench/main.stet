// Times the package on a million nodes in each shape. They're numbered at random, which is the
// worst case for the processor's cache.
import ancestors { Forest }
import random
import ../tests/combiners { add }
import ../tests/samples { Shape }

const size = 1_000_000
const choice_size = 50

// Prints the mean time of a call. The answers' total is printed so that the work can't be dropped.
fn time_calls<E>(name: Str, count: Int, call: fn(Int) -> Int fails E) fails E {
  start = Clock.monotonic()
  var total = 0
  for i in 0..count { total += call(i) }
  nanoseconds = (Clock.monotonic() - start).micros() * 1000 / count
  Console.print("  {name.pad_end(16)}{nanoseconds.with_commas().pad_start(12)} ns  ({total})")
}

fn main() {
  var rng = random.new(1)
  for shape in Shape.all {
    Console.print(shape.name)
    parents = samples.forest(shape, size, 2)
    nodes = samples.pick(edit rng, parents, size)
    time_calls("index", 3, _ => Forest(parents).size())

    forest = Forest(parents)
    time_calls("common ancestor", size / 2, i => {
      forest.common_ancestor(nodes[2 * i], nodes[2 * i + 1]) else 0
    })

    time_calls("ancestor", size, i => forest.ancestor(nodes[i], forest.depth(nodes[i]) / 2) else 0)
    time_calls("summarize", 3, _ => forest.summarize(node => node, add).forest.size())

    summarized = forest.summarize(node => node, add)
    time_calls("skeleton of {choice_size}", size / choice_size, i => {
      summarized.skeleton(nodes.chunk(i, choice_size)).members.size
    })
  }
}
