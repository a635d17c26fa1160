// The terms for a taxonomy's claims. `Taxonomy.new` claims that its forest has the rows' links,
// with a node for each entry. So each question only has to claim that it gives that forest's
// answer.

part of ancestors

// Whether an id is an entry or an alias.
pub spec fn Taxonomy.has(self, id: Id) -> Bool { @directory.has(id) }

pub spec fn Taxonomy.has_all(self, ids: [Id]) -> Bool {
  every id in ids { @has(id) }
}

// The parent of an id's entry.
pub spec fn Taxonomy.link(self, id: Id) -> Id? { @named(@forest.link(@node(id))) }

// These two translate between ids and nodes. An unknown id is given a number that isn't a node, and
// such a number has no id.
spec fn Taxonomy.node(self, id: Id) -> Int { @directory.find(id) else -1 }

spec fn Taxonomy.named(self, node: Int?) -> Id? { try @directory.ids.get(try node) }

spec fn Taxonomy.are_named(self, nodes: [Int], ids: [Id]) -> Bool {
  ids.size == nodes.size and every i, node in nodes { @named(node) == ids[i] }
}

// Whether a refusal names just the unknown ids of a question, once each.
spec fn Taxonomy.is_refusal_of(self, refusal: UnknownIds<Id>, given: [Id]) -> Bool {
  refusal.ids.all_distinct(id => id)
    and (every id in refusal.ids { given.has(id) and not @has(id) })
    and every id in given { @has(id) or refusal.ids.has(id) }
}

// Whether a skeleton is the forest's for a choice, with an id in place of each node. It says
// nothing of the edges' summaries.
pub spec fn Taxonomy.is_skeleton_of<Id, Summary: Owned>(
  self,
  skeleton: TaxonomySkeleton<Id, Summary>,
  chosen: [Id],
) -> Bool {
  nodes = chosen.map(id => @node(id))
  identical(skeleton.directory, @directory)
    and (every node in nodes { 0 <= node < @forest.size() })
    and @forest.is_skeleton_of(skeleton.numbered, nodes)
    and every i, member in skeleton.numbered.members {
      is_named_member(@directory.ids, member, skeleton.members[i])
    }
}

spec fn is_named_member<Id: Key + Copy + Owned, Summary: Owned>(
  ids: [Id],
  plain: Member<()>,
  member: Member<Summary, Id>,
) -> Bool {
  member.node == ids.get(plain.node)
    and member.is_chosen == plain.is_chosen
    and member.level == plain.level
    and member.edge?.parent == ids.get(plain.edge?.parent else -1)
    and member.edge?.length == plain.edge?.length
}

// Whether an id's entry is a member.
pub spec fn TaxonomySkeleton.has(self, id: Id) -> Bool {
  any member in @members { member.node == @directory.current(id) }
}

// These two are the `node` and `named` of the taxonomy that it came from, so they know every entry.
spec fn TaxonomySkeleton.taxonomy_node(self, id: Id) -> Int { @directory.find(id) else -1 }

spec fn TaxonomySkeleton.taxonomy_id(self, node: Int?) -> Id? { try @directory.ids.get(try node) }

// Whether a skeleton is the same forest's, for the chosen entries that aren't dropped. It says
// nothing of the edges' summaries.
pub spec fn TaxonomySkeleton.leaves<Id, Summary, Other: Owned>(
  self,
  smaller: TaxonomySkeleton<Id, Other>,
  dropped: [Id],
) -> Bool {
  identical(smaller.directory, @directory)
    and @numbered.original.is_skeleton_of(smaller.numbered, @nodes_left(dropped))
}

// As for a `Skeleton`.
spec fn TaxonomySkeleton.covers<Id, Summary: Owned + Copy>(
  self,
  combiner: Combiner<Summary>,
  summary: Summary,
  top: Id,
  bottom: Id,
) -> Bool {
  combiner.covers(@members, summary, @index_of(top) else -1, @index_of(bottom) else -1)
}

spec fn TaxonomySkeleton.nodes_left(self, dropped: [Id]) -> [Int] {
  @numbered.chosen_except(dropped.map(id => @taxonomy_node(id)))
}

// Whether a refusal names just the ids that aren't members, once each, and none by an alias.
spec fn TaxonomySkeleton.is_refusal_of(self, refusal: NotInSkeleton<Id>, given: [Id]) -> Bool {
  refusal.ids.all_distinct(id => id)
    and (every named in refusal.ids {
      any id in given { not @has(id) and named == (@directory.current(id) else id) }
    })
    and every id in given { @has(id) or refusal.ids.has(@directory.current(id) else id) }
}

// This is true of whatever `summarize` returns. These four are as for a `SummarizedForest`.
pub spec fn SummarizedTaxonomy.is_valid(self) -> Bool {
  @numbered.is_valid() and identical(@numbered.forest, @taxonomy.forest)
}

pub spec fn SummarizedTaxonomy.value(self, id: Id) -> Summary? {
  @numbered.value(@taxonomy.node(id))
}

pub spec fn SummarizedTaxonomy.combine(self) -> fn(Summary, Summary) -> Summary {
  @numbered.combine()
}

pub spec fn SummarizedTaxonomy.summarizes(self, summary: Summary, top: Id, bottom: Id) -> Bool {
  @numbered.summarizes(summary, @taxonomy.node(top), @taxonomy.node(bottom))
}
