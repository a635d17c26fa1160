import ancestors { NotInSkeleton, Taxonomy, TaxonomySkeleton, UnknownIds, UnknownNode }
import random
import ./model
import ./samples { Shape }
import ./taxa { Sample, aliases, rows }

fn example() -> TaxonomySkeleton<Int, ()> {
  Taxonomy(rows, aliases).skeleton([70, 9606, 9598, 10090, -5])
}

test "a skeleton takes aliases, even after its taxonomy has gone" {
  skeleton = example()
  expect skeleton.nodes() == [-5, 40, 500, 9598, 9606, 10090]
  expect skeleton.member(41).node == 40 and skeleton.index_of(41) == 1
  expect skeleton.distance(71, 10090) == 4 and skeleton.common_ancestor(70, 41) == 40
}

test "a skeleton of text ids goes by their bytes" {
  taxonomy = Taxonomy(taxa.cat_rows, [("Felidae", "cats")])
  expect taxonomy.skeleton(["lion", "Lynx"]).nodes() == ["cats", "Lynx", "lion"]
}

test "a choice may be empty, but can't have unknown ids" {
  taxonomy = Taxonomy(rows, aliases)
  expect taxonomy.skeleton([]).members.is_empty()
  expect taxonomy.skeleton([8, 9606, 2, 8]) fails UnknownIds { ids: [8, 2] }
  expect taxonomy.skeleton_with([8, 9606, 2, 8], (_, _) => 0) fails UnknownIds { ids: [8, 2] }
}

test "a skeleton names all of the ids that it doesn't hold" {
  skeleton = example()
  (a, b) = each((9605, 2), (2, 9605), (9605, 1), (2, 2), (1, 1), (70, 2), (70, 1), (1, 41))
  missing = Set.of([a, b].filter(id => id != 70 and id != 41)).keys()
  expect skeleton.distance(a, b) fails NotInSkeleton { ids } and ids == missing
  expect skeleton.is_ancestor(a, b) fails NotInSkeleton { ids } and ids == missing
  expect skeleton.common_ancestor(a, b) fails NotInSkeleton { ids } and ids == missing
  for id in missing {
    expect skeleton.member(id) fails NotInSkeleton { ids } and ids == [id]
    expect skeleton.index_of(id) is none
  }
}

test "a skeleton refuses an alias just as it does its entry" {
  skeleton = Taxonomy(rows, aliases).skeleton([1])
  expect skeleton.member(70) fails NotInSkeleton { ids: [9606] }
  expect skeleton.distance(70, 9606) fails NotInSkeleton { ids: [9606] }
  expect skeleton.distance(71, 41) fails NotInSkeleton { ids: [9606, 40] }
}

test "a skeleton's refusal says that the ids aren't in it" {
  expect "{NotInSkeleton<Int> { ids: [9605, 2] }}" == "9605, 2 aren't in this skeleton"
  expect "{NotInSkeleton<Text> { ids: [""] }}" == `"" isn't in this skeleton`
}

test "the caller's own failure is passed on, even if it's one of a forest's" {
  taxonomy = Taxonomy(rows, aliases)
  expect taxonomy.skeleton_with([70, 1], (_, bottom) => if bottom == 9606 {
    fail UnknownNode { node: 3 }
  } else {
    0
  }) fails UnknownNode { node: 3 }
}

fn check_skeleton<Id: Key + Ordered + Copy + Owned>(sample: Sample<Id>, seed: Int) {
  var rng = random.new(seed), asked = 0
  parents = sample.parents
  chosen = samples.pick(edit rng, parents, 10)
  ids = chosen.map(node => sample.name(edit rng, node))
  taxonomy = Taxonomy(sample.rows, sample.aliases)
  skeleton = taxonomy.skeleton_with(ids, (top, bottom) => {
    asked += 1
    (top, bottom)
  })

  kept = model.skeleton_nodes(parents, chosen)
  nodes = model.outline(parents, none).filter(node => kept.has(node))
  expect skeleton.nodes() == nodes.map(node => sample.ids[node])
  expect taxonomy.skeleton(ids).nodes() == skeleton.nodes()
  expect asked == skeleton.members.count(member => member.edge is not none)

  for index, node in nodes {
    id = sample.name(edit rng, node)
    member = skeleton.member(id)
    lineage = model.lineage(parents, node)
    above = lineage[1..].filter(other => kept.has(other))
    expect skeleton.index_of(id) == index and member.node == sample.ids[node]
    expect member.is_chosen == chosen.has(node) and member.level == above.size
    expect member.edge?.parent == sample.id(above.first())
    if member.edge is some(edge) {
      expect lineage[edge.length] == above[0] and edge.summary == (edge.parent, member.node)
    }

    other = nodes[rng.below(nodes.size)]
    other_id = sample.name(edit rng, other)
    fork = model.common_ancestor(parents, [node, other])
    expect skeleton.common_ancestor(id, other_id) == sample.id(fork)
    expect skeleton.is_ancestor(other_id, id) == lineage.has(other)
    expect skeleton.distance(id, other_id) == model.distance(parents, node, other)
  }
}

test "a taxonomy's skeletons match the model" (shape: Shape, size: u8, seed: Int) {
  check_skeleton(taxa.sample(shape, Int(size) + 1, seed, taxa.sparse_id), seed)
  check_skeleton(taxa.sample(shape, Int(size) + 1, seed, taxa.text_id), seed)
}
