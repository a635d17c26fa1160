import ancestors { NotAnAncestor, Taxonomy, UnknownIds }
import random
import ./combiners { add, alone, joined }
import ./model
import ./samples { Shape }
import ./taxa { aliases, rows }

test "a skeleton's members and sums are in ids, whatever order the lists were in" {
  taxonomy = if each(false, true) {
    Taxonomy(rows.reversed(), aliases.reversed())
  } else {
    Taxonomy(rows, aliases)
  }

  skeleton = taxonomy.summarize(id => id, add).skeleton([70, 9606, 9598, 10090, -5])
  described = skeleton.members.map(member => {
    edge = member.edge.map(up => "under {up.parent}, length {up.length}, summary {up.summary}")
    "{member.node}, {if member.is_chosen { "chosen" } else { "not chosen" }}, {edge else "no edge"}"
  })

  expect described == [
    "-5, chosen, no edge",
    "40, not chosen, no edge",
    "500, not chosen, under 40, length 1, summary 500",
    "9598, chosen, under 500, length 2, summary 19194",
    "9606, chosen, under 500, length 2, summary 19211",
    "10090, chosen, under 40, length 1, summary 10090",
  ]

  expect skeleton.member(41).node == 40 and skeleton.distance(71, 10090) == 4
}

test "a stretch takes aliases, and is refused in current ids" {
  summarized = Taxonomy(rows, aliases).summarize(id => id, add)
  expect summarized.stretch(41, 70) == 500 + 9605 + 9606 and summarized.stretch(70, 9606) is none
  expect summarized.stretch(70, 41) fails NotAnAncestor { top: 9606, bottom: 40 }
  expect summarized.stretch(-5, 1) fails NotAnAncestor { top: -5, bottom: 1 }
  expect summarized.taxonomy.depth(70) == 4
  expect "{NotAnAncestor<Text> { top: "a", bottom: "" }}" == `node "a" isn't an ancestor of node ""`
}

test "each entry but a root is asked for its value once, and no alias is" {
  var asked = List<Int>()
  _ = Taxonomy(rows, aliases).summarize(id => {
    asked.push(id)
    1
  }, add)

  expect asked.sorted() == [40, 500, 9596, 9598, 9605, 9606, 10090]
}

data NoValue { id: Int }

test "the caller's own failure to find a value is passed on" {
  expect Taxonomy(rows)
    .summarize(id => if id == 500 { fail NoValue { id } } else { 1 }, add) fails NoValue { id: 500 }
}

test "a taxonomy's summaries match the model" (shape: Shape, size: u8, seed: Int) {
  sample = taxa.sample(shape, Int(size) + 1, seed, taxa.text_id)
  summarized = Taxonomy(sample.rows, sample.aliases).summarize(alone, joined)
  var rng = random.new(seed)
  chosen = samples.pick(edit rng, sample.parents, 8)
  skeleton = summarized.skeleton(chosen.map(node => sample.name(edit rng, node)))
  kept = model.skeleton_nodes(sample.parents, chosen)
  expect skeleton.members.size == kept.size

  for node in kept {
    id = sample.name(edit rng, node)
    lineage = model.lineage(sample.parents, node)
    ids = lineage.map(above => sample.ids[above])
    length = lineage.find_where(above => above != node and kept.has(above))
    expect skeleton.member(id).edge?.summary == length.map(edges => ids[..edges].reversed())

    height = rng.below(lineage.size)
    stretch = summarized.stretch(sample.name(edit rng, lineage[height]), id)
    expect (stretch else []) == ids[..height].reversed() and (stretch is none) == (height == 0)
  }
}

test "the order of the rows and aliases changes no skeleton" (shape: Shape, size: u8, seed: Int) {
  sample = taxa.sample(shape, Int(size) + 1, seed, taxa.text_id)
  var rng = random.new(seed), shuffled = copy sample
  rng.shuffle(edit shuffled.rows)
  rng.shuffle(edit shuffled.aliases)

  chosen = samples.pick(edit rng, sample.parents, 24).map(node => sample.name(edit rng, node))
  first = Taxonomy(sample.rows, sample.aliases).summarize(alone, joined)
  second = Taxonomy(shuffled.rows, shuffled.aliases).summarize(alone, joined)
  expect first.skeleton(chosen).members == second.skeleton(chosen).members
}
