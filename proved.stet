// Laws that take several calls, made as a user would make them.
//
// Generic code is only proved for the types that it's given here and in src/instances.stet. These
// laws use both Int and Text ids, so keep their types if you reword them.

part src/instances

import ./ancestors { Forest, Skeleton, SummarizedForest, Taxonomy, TaxonomySkeleton }
import ./src/order
import ./src/source { Source }

// Ancestry and distances in a skeleton match the original.
pub fn skeleton_agrees_with_forest(forest: Forest, chosen: [Int], a: Int, b: Int) -> Bool {
  claim never panics
  claim terminates
  claim if succeeds { result }
  claim if chosen.has(a) and chosen.has(b) and chosen.all(node => forest.has(node)) { succeeds }

  skeleton = forest.skeleton(chosen)
  skeleton.common_ancestor(a, b) == forest.common_ancestor(a, b)
    and skeleton.is_ancestor(a, b) == forest.is_ancestor(a, b)
    and skeleton.distance(a, b) == forest.distance(a, b)
}

// A drop gives just the skeleton that the forest would, for what's still chosen.
pub fn dropping_agrees_with_forest(forest: Forest, chosen: [Int], dropped: [Int]) -> Bool {
  claim if succeeds { result }
  claim if chosen.all(node => forest.has(node)) and dropped.all(node => chosen.has(node)) {
    succeeds
  }

  skeleton = forest.skeleton(chosen)
  proof ancestors.choice_after_drop(forest, skeleton, chosen, dropped)
  smaller = skeleton.dropping(dropped)
  rest = chosen.filter(node => not dropped.has(node))
  rebuilt = forest.skeleton(rest)
  proof ancestors.skeleton_is_unique(
    forest,
    smaller,
    rebuilt,
    skeleton.chosen_except(dropped),
    rest,
  )
  smaller.members == rebuilt.members
}

// Dropping some chosen nodes and then others is the same as dropping them all, in any order.
pub fn drops_add_up(skeleton: Skeleton<()>, first: [Int], second: [Int], both: [Int]) -> Bool {
  spec forest = skeleton.original
  spec left = skeleton.chosen_except(first)

  proved require every node in first { skeleton.has(node) }
  proved require every node in second { left.has(node) }
  proved require every node: Int { both.has(node) == (first.has(node) or second.has(node)) }

  claim succeeds and result

  halfway = skeleton.dropping(first)
  proof ancestors.choice_after_drop(forest, halfway, left, second)
  (in_turn, at_once) = (halfway.dropping(second), skeleton.dropping(both))
  proof ancestors.skeleton_is_unique(
    forest,
    in_turn,
    at_once,
    halfway.chosen_except(second),
    skeleton.chosen_except(both),
  )
  in_turn.members == at_once.members
}

// If a skeleton's summaries cover their stretches of the forest, so do those after a drop.
pub fn dropping_keeps_summaries(
  summarized: SummarizedForest<u32>,
  skeleton: Skeleton<u32>,
  dropped: [Int],
  take combine: fn(u32, u32) -> u32,
) -> Skeleton<u32> {
  proved require summarized.summarizes_edges(skeleton), identical(summarized.combine(), combine)

  claim if succeeds { summarized.summarizes_edges(result) }

  proof ancestors.joins_are_stretches(summarized, skeleton)
  skeleton.dropping_with(dropped, combine)
}

// An alias has its target's entry, and a row's entry is under the one that its parent stands for.
pub fn taxonomy_keeps_its_lists(rows: [(Text, Text?)], aliases: [(Text, Text)]) -> Bool {
  claim never panics
  claim terminates
  claim succeeds and result

  taxonomy = Taxonomy(rows, aliases) catch _ { return true }
  aliases.all(((alias, target)) => {
    taxonomy.current_id(alias) is some(entry) and taxonomy.current_id(target) == entry
  })
    and rows.all(((id, written)) => {
      above = taxonomy.current_id(written else id)
      taxonomy.current_id(id) == id
        and taxonomy.parent(id) == if above == id { none } else { above }
    })
}

// Ancestry and distances in a taxonomy's skeleton match the taxonomy.
pub fn skeleton_agrees_with_taxonomy(
  taxonomy: Taxonomy<Text>,
  chosen: [Text],
  a: Text,
  b: Text,
) -> Bool {
  claim never panics
  claim terminates
  claim if succeeds { result }
  claim if chosen.has(a) and chosen.has(b) and taxonomy.has_all(chosen) { succeeds }

  skeleton = taxonomy.skeleton(chosen)
  skeleton.member(a).node == taxonomy.current_id(a)
    and skeleton.common_ancestor(a, b) == taxonomy.common_ancestor(a, b)
    and skeleton.is_ancestor(a, b) == taxonomy.is_ancestor(a, b)
    and skeleton.distance(a, b) == taxonomy.distance(a, b)
}

// An alias gives just the answers that its entry does.
pub fn alias_agrees_with_entry(
  taxonomy: Taxonomy<Int>,
  alias: Int,
  other: Int,
  steps: Int,
) -> Bool {
  claim if succeeds { result }
  claim if taxonomy.has(other) { succeeds }

  entry = taxonomy.current_id(alias) else return true
  taxonomy.current_id(entry) == entry
    and taxonomy.depth(alias) == taxonomy.depth(entry)
    and taxonomy.ancestor(alias, steps) == taxonomy.ancestor(entry, steps)
    and taxonomy.common_ancestor(alias, other) == taxonomy.common_ancestor(entry, other)
    and taxonomy.is_ancestor(alias, other) == taxonomy.is_ancestor(entry, other)
    and taxonomy.distance(alias, other) == taxonomy.distance(entry, other)
}

// If some lists are refused, so are the same lists in another order, and for the same fault.
pub fn order_keeps_refusal(a: Source<Int>, b: Source<Int>) -> Bool {
  proved require a.is_reordered_as(b), max(a.rows.size, a.aliases.size) <= order.max_nodes

  claim result

  _ = Taxonomy(a.rows, a.aliases) catch fault {
    proof source.order_keeps_refusal(a, b, fault)
    _ = Taxonomy(b.rows, b.aliases) catch other { return other == fault }
    return false
  }

  true
}

// If they're accepted, each id has the same entry and the same parent in either order.
pub fn order_keeps_links(a: Source<Int>, b: Source<Int>, id: Int) -> Bool {
  proved require a.is_reordered_as(b)

  claim succeeds and result

  first = Taxonomy(a.rows, a.aliases) catch _ { return true }
  second = Taxonomy(b.rows, b.aliases) catch _ { return true }
  proof source.order_keeps_meaning(a, b)
  entry = first.current_id(id) else return second.current_id(id) is none
  prove a.is_entry(entry) and second.current_id(id) == entry
  prove every row in a.rows { b.rows.has(row) and a.parent(row) == b.parent(row) }
  prove first.link(entry) == second.link(entry)
  second.current_id(id) == entry and first.parent(id) == second.parent(id)
}
