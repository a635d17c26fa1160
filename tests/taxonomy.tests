import ancestors { Overlap, Taxonomy, UnknownIds }
import random
import ./model
import ./samples { Shape }
import ./taxa { Sample, aliases, rows }

test "questions take and give the rows' own ids" {
  taxonomy = Taxonomy(rows, aliases)
  expect taxonomy.size() == 9 and taxonomy.parent(1) is none and taxonomy.parent(40) == 1
  expect taxonomy.common_ancestor(9606, 9598) == 500
  expect not taxonomy.are_related(-5, 1) and taxonomy.common_ancestor(-5, 1) is none
}

test "an alias stands for the entry at the end of its chain" {
  taxonomy = Taxonomy(rows, aliases)
  expect taxonomy.current_id(70) == 9606 and taxonomy.current_id(9606) == 9606
  expect taxonomy.current_id(2) is none
  expect taxonomy.distance(70, 9606) == 0 and taxonomy.ancestor(70, 0) == 9606
}

test "a path is given in current ids" {
  taxonomy = Taxonomy(rows, aliases)
  expect taxonomy.path(70, 10090) == [9606, 9605, 500, 40, 10090]
  expect taxonomy.overlap((70, 10090), (9598, 1)) == :along(500, 40)
  expect taxonomy.meeting_point(70, 9598, 10090) == 500
  expect taxonomy.path(-5, 1) is none and taxonomy.overlap((1, 40), (-5, -5)) == :unrelated
}

test "no rows give an empty taxonomy" {
  taxonomy = Taxonomy<Int>([])
  expect taxonomy.size() == 0 and taxonomy.common_ancestor_of_all([]) is none
  expect taxonomy.depth(0) fails UnknownIds { ids: [0] }
}

test "a number of any size can be an id" {
  (least, most) = (Int.min_value(), Int.max_value())
  taxonomy = Taxonomy<Int>([(most, least), (least, 0), (1 << 32, most), (0, none)])
  expect taxonomy.depth(1 << 32) == 3 and taxonomy.parent(most) == least
  expect Taxonomy<u64>([(1, u64.max_value()), (u64.max_value(), none)]).root(1) == u64.max_value()
}

test "text is matched exactly, and may be empty" {
  taxonomy = Taxonomy(taxa.cat_rows, [("Felidae", "cats")])
  expect taxonomy.depth("lion") == 2 and taxonomy.root("lion") == ""
  other = each("Lion", "lion ", " ")
  expect taxonomy.depth(other) fails UnknownIds { ids } and ids == [other]
}

test "a refusal names every unknown id, once each, in the order given" {
  taxonomy = Taxonomy(rows)
  expect taxonomy.common_ancestor_of_all([8, 9606, 2, 8, -5, 0]) fails UnknownIds { ids: [8, 2, 0] }
  expect "{UnknownIds<Int> { ids: [8, -2] }}" == "the taxonomy doesn't have 8, -2"
  expect "{UnknownIds<Text> { ids: ["", "[a]"] }}" == `the taxonomy doesn't have "", "[a]"`
}

fn check_entry<Id: Key + Ordered + Copy + Owned>(
  taxonomy: Taxonomy<Id>,
  sample: Sample<Id>,
  node: Int,
  id: Id,
) {
  lineage = model.lineage(sample.parents, node).map(above => sample.ids[above])
  expect taxonomy.current_id(id) == sample.ids[node] and taxonomy.depth(id) == lineage.size - 1
  expect taxonomy.parent(id) == lineage.get(1) and taxonomy.root(id) == lineage.last()
  for steps in -1..=lineage.size {
    expect taxonomy.ancestor(id, steps) == lineage.get(steps)
    expect taxonomy.ancestor_at_depth(id, steps) == lineage.get(lineage.size - 1 - steps)
  }
}

fn check_group<Id: Key + Ordered + Copy + Owned>(
  taxonomy: Taxonomy<Id>,
  sample: Sample<Id>,
  nodes: [Int],
  ids: [Id],
) {
  parents = sample.parents
  fork = model.common_ancestor(parents, nodes[..2])
  expect taxonomy.common_ancestor(ids[0], ids[1]) == sample.id(fork)
  expect taxonomy.are_related(ids[0], ids[1]) == (fork is not none)
  expect taxonomy.is_ancestor(ids[0], ids[1]) == model.lineage(parents, nodes[1]).has(nodes[0])
  expect taxonomy.distance(ids[0], ids[1]) == model.distance(parents, nodes[0], nodes[1])
  expect taxonomy.common_ancestor_of_all(ids) == sample.id(model.common_ancestor(parents, nodes))
}

fn check_paths<Id: Key + Ordered + Copy + Owned>(
  taxonomy: Taxonomy<Id>,
  sample: Sample<Id>,
  nodes: [Int],
  ids: [Id],
) {
  parents = sample.parents
  path = model.path(parents, nodes[0], nodes[1]).map(way => way.map(node => sample.ids[node]))
  expect taxonomy.path(ids[0], ids[1]) == path

  on_path = path else []
  expect taxonomy.path_has(ids[0], ids[1], ids[2]) == on_path.has(sample.ids[nodes[2]])
  for steps in -1..=on_path.size {
    expect taxonomy.node_on_path(ids[0], ids[1], steps) == on_path.get(steps)
  }

  meeting = (model.meeting_points(parents, nodes[0], nodes[1], nodes[2]) else []).first()
  expect taxonomy.meeting_point(ids[0], ids[1], ids[2]) == sample.id(meeting)

  overlap: Overlap<Id> = match model.overlap(parents, nodes[0], nodes[1], nodes[2], nodes[3]) {
    none => :unrelated
    some([]) => :apart
    some(shared) => :along(sample.ids[shared[0]], sample.ids[shared[shared.size - 1]])
  }

  expect taxonomy.overlap((ids[0], ids[1]), (ids[2], ids[3])) == overlap
}

fn check_sample<Id: Key + Ordered + Copy + Owned>(sample: Sample<Id>, seed: Int) {
  taxonomy = Taxonomy(sample.rows, sample.aliases)
  expect taxonomy.size() == sample.ids.size

  var rng = random.new(seed)
  for _ in 0..12 {
    nodes = samples.pick(edit rng, sample.parents, 4)
    ids = nodes.map(node => sample.name(edit rng, node))
    check_entry(taxonomy, sample, nodes[0], ids[0])
    check_group(taxonomy, sample, nodes, ids)
    check_paths(taxonomy, sample, nodes, ids)
  }
}

test "a taxonomy's ancestors and paths match the model" (shape: Shape, size: u8, seed: Int) {
  check_sample(taxa.sample(shape, Int(size) + 1, seed, taxa.sparse_id), seed)
  check_sample(taxa.sample(shape, Int(size) + 1, seed, taxa.text_id), seed)
}
