import ancestors { NotInSkeleton, Taxonomy, TaxonomySkeleton }
import random
import ./combiners { add }
import ./samples { Shape }
import ./taxa { Sample, aliases, rows }

// The taxonomy has gone by the time that this returns.
fn example() -> TaxonomySkeleton<Int, Int> {
  Taxonomy(rows, aliases).summarize(id => id, add).skeleton([-5, 1, 500, 9598, 9605, 9606, 10090])
}

// Whether each member that has an edge had the same one in the example.
fn has_same_edges(smaller: TaxonomySkeleton<Int, Int>) -> Bool {
  skeleton = example()
  smaller.members.all(member => {
    member.edge is none or member.edge == skeleton.member(member.node).edge
  })
}

test "a dropped entry's edge is joined to the one below it, in a new skeleton" {
  skeleton = example()
  smaller = skeleton.dropping_with([9605], add)
  expect smaller.nodes() == [-5, 1, 40, 500, 9598, 9606, 10090] and smaller.member(9606).level == 3
  expect smaller.member(9606).edge is some(edge)
    and edge.parent == 500
    and edge.length == 2
    and edge.summary == 19211
  expect smaller.distance(70, 10090) == 4 and smaller.index_of(9605) is none
  expect smaller.member(9605) fails NotInSkeleton { ids: [9605] }

  expect skeleton.nodes() == [-5, 1, 40, 500, 9598, 9605, 9606, 10090]
  expect skeleton.member(9606).edge?.parent == 9605 and skeleton.member(9606).level == 4
}

test "what hung from a dropped top has no edge" {
  smaller = example().dropping_with([1, -5], add)
  expect smaller.nodes() == [40, 500, 9598, 9605, 9606, 10090]
  expect smaller.members.map(member => member.level) == [0, 1, 2, 2, 3, 1]
  expect smaller.members.map(member => member.edge?.parent) == [none, 40, 500, 500, 9605, 40]
  expect has_same_edges(smaller)
}

test "an alias drops its entry, at once or in turn" {
  smaller = example().dropping_with([70, 9598, 9606], add)
  expect smaller.nodes() == [-5, 1, 40, 500, 9605, 10090] and has_same_edges(smaller)
  expect smaller.members.map(member => member.edge?.parent) == [none, none, 1, 40, 500, 40]
  expect example().dropping_with([9598], add).dropping_with([71], add).members == smaller.members
}

test "a drop is refused for all of the ids that aren't members" {
  skeleton = example()
  expect skeleton.dropping_with([9596, 9605, 2, 9596], add) fails NotInSkeleton { ids: [9596, 2] }
  expect skeleton.dropping([2, 9605, 9596]) fails NotInSkeleton { ids: [2, 9596] }
  expect skeleton.dropping([9606]).dropping([70, 9596, 71]) fails NotInSkeleton {
    ids: [9606, 9596],
  }
}

test "an empty list changes nothing, and nor does a member that wasn't chosen" {
  expect example().dropping_with([], add).members == example().members
  expect example().dropping_with([41], add).members == example().members
}

test "the forks are those of the entries that are still chosen" {
  smaller = example().dropping([500, 10090])
  expect smaller.nodes() == [-5, 1, 500, 9598, 9605, 9606] and not smaller.member(500).is_chosen
  expect smaller.member(500).edge?.length == 2 and smaller.distance(9598, 70) == 4
}

// With this, a summary lists its edges by their lower ends.
fn with_slash(upper: Text, lower: Text) -> Text { "{upper}/{lower}" }

test "text ids and their aliases can be dropped, until they're refused" {
  taxonomy = Taxonomy<Text>(
    [("cats", none), ("lion", "Felidae"), ("lynx", "cats"), ("puma", "cats"), ("oak", none)],
    [("Felidae", "cats")],
  )

  skeleton = taxonomy.skeleton_with(["Felidae", "lion", "oak"], (top, bottom) => "{top}>{bottom}")
  cats = skeleton.dropping_with(["oak"], with_slash)
  expect cats.nodes() == ["cats", "lion"] and cats.member("lion").edge?.summary == "cats>lion"

  lion = cats.dropping_with(["Felidae"], with_slash)
  expect lion.nodes() == ["lion"] and lion.member("lion").edge is none
  expect lion.dropping(["Felidae", "", "cats", "oak"]) fails NotInSkeleton(refusal)
    and "{refusal}" == `"cats", "", "oak" aren't in this skeleton`
}

fn check_drop<Id: Key + Ordered + Copy + Owned + Shown>(sample: Sample<Id>, seed: Int) {
  var rng = random.new(seed)
  chosen = Set.of(samples.pick(edit rng, sample.parents, 24)).keys()
  count = rng.below(chosen.size + 1)
  ids = chosen.map(node => sample.name(edit rng, node))
  var dropped = chosen[..count].map(node => sample.name(edit rng, node))

  taxonomy = Taxonomy(sample.rows, sample.aliases)
  expect taxonomy.skeleton(ids).dropping(dropped).members == taxonomy.skeleton(ids[count..]).members

  summarized = taxonomy.summarize(id => "{id}", with_slash)
  var in_turn = summarized.skeleton(ids)
  at_once = in_turn.dropping_with(dropped + ids[..count], with_slash)
  expect at_once.members == summarized.skeleton(ids[count..]).members

  rng.shuffle(edit dropped)
  for id in dropped { in_turn = in_turn.dropping_with([id], with_slash) }
  expect in_turn.members == at_once.members
}

test "a drop gives the skeleton of what's still chosen" (shape: Shape, size: u8, seed: Int) {
  check_drop(taxa.sample(shape, Int(size) + 1, seed, taxa.sparse_id), seed)
  check_drop(taxa.sample(shape, Int(size) + 1, seed, taxa.text_id), seed)
}
