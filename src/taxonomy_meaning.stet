// The terms for a taxonomy's claims. `Taxonomy.new` claims that its forest has the rows' links,
// with a node for each entry. So each question only has to claim that it gives that forest's
// answer.

part of ancestors

// Whether an id is an entry or an alias.
pub spec fn Taxonomy.has(self, id: Id) -> Bool { @directory.has(id) }

pub spec fn Taxonomy.has_all(self, ids: [Id]) -> Bool {
  every id in ids { @has(id) }
}

// The parent of an id's entry.
pub spec fn Taxonomy.link(self, id: Id) -> Id? { @named(@forest.link(@node(id))) }

// An unknown id is given a number that isn't a node.
spec fn Taxonomy.node(self, id: Id) -> Int { @directory.find(id) else -1 }

spec fn Taxonomy.named(self, node: Int?) -> Id? { try @directory.ids.get(try node) }

spec fn Taxonomy.are_named(self, nodes: [Int], ids: [Id]) -> Bool {
  ids.size == nodes.size and every i, node in nodes { @named(node) == ids[i] }
}

// Whether a refusal names just the unknown ids of a question, once each.
spec fn Taxonomy.is_refusal_of(self, refusal: UnknownIds<Id>, given: [Id]) -> Bool {
  refusal.ids.all_distinct(id => id)
    and (every id in refusal.ids { given.has(id) and not @has(id) })
    and every id in given { @has(id) or refusal.ids.has(id) }
}
