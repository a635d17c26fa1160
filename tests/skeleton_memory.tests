// What a taxonomy's skeleton keeps, once the taxonomy has gone.
import ancestors { NotInSkeleton, Taxonomy }
import bytes
import random
import ./combiners { add }
import ./samples { Shape }
import ./taxa { Sample }

// This counts what a value shares with others too, since it would keep that alive.
fn memory_of<Value: Owned>(value: Value) -> Int {
  bytes.memory_size(value) else panic("a skeleton can be measured")
}

// The memory of a skeleton, for each way of making one.
fn memories<Id: Key + Ordered + Copy + Owned>(taxonomy: Taxonomy<Id>, chosen: [Id]) -> List<Int> {
  plain = taxonomy.skeleton(chosen)
  summed = taxonomy.summarize(_ => 1, add).skeleton(chosen)
  [
    memory_of(plain),
    memory_of(summed),
    memory_of(taxonomy.skeleton_with(chosen, (_, _) => 1)),
    memory_of(plain.dropping(chosen[..2])),
    memory_of(summed.dropping_with(chosen[..2], add)),
  ]
}

fn check_memory<Id: Key + Ordered + Copy + Owned>(sample: Sample<Id>, seed: Int, others: [Id]) {
  var rng = random.new(seed)
  ids = samples.pick(edit rng, sample.parents, 12).map(node => sample.name(edit rng, node))
  taxonomy = Taxonomy(sample.rows, sample.aliases)

  // More entries make no difference.
  leaves = others.map(id => (id, some(sample.ids[rng.below(sample.ids.size)])))
  expect memories(Taxonomy(sample.rows + leaves, sample.aliases), ids) == memories(taxonomy, ids)

  // Nor do the members that were dropped.
  whole = taxonomy.skeleton(sample.ids)
  chosen = ids.filter_map(id => taxonomy.current_id(id))
  smaller = whole.dropping(sample.ids.filter(id => not chosen.has(id)))
  expect memory_of(smaller) == memory_of(taxonomy.skeleton(ids))
}

test "a skeleton's memory depends only on its members and the aliases" (
  shape: Shape,
  size: u8,
  seed: Int,
) {
  numbers = List.filled_by(100, i => 1000 + i)
  count = Int(size) + 1
  check_memory(taxa.sample(shape, count, seed, taxa.sparse_id), seed, numbers.map(taxa.sparse_id))
  check_memory(taxa.sample(shape, count, seed, taxa.text_id), seed, numbers.map(taxa.text_id))
}

test "a skeleton that's kept alone still knows the aliases of entries that it doesn't hold" {
  rows: List<(Int, Int?)> = [(9606, 500), (9598, 500), (500, 40), (10090, 40), (40, 1), (1, none)]
  skeleton = Taxonomy(rows, [(70, 71), (71, 9606), (72, 9598)]).skeleton([70, 10090])
  expect skeleton.nodes() == [40, 9606, 10090] and skeleton.distance(70, 10090) == 3
  expect skeleton.dropping([72, 500, 8, 9598]) fails NotInSkeleton { ids: [9598, 500, 8] }
}
