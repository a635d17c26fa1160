// Translates between a caller's ids and the node numbers of a forest.

pub type Directory<Id: Key + Ordered + Copy + Owned> {
  // Each node's id. They're in order, so whatever goes by node number also goes by id.
  pub readonly ids: List<Id>,
  nodes: Map<Id, Int>,  // The node for each of those ids, and for each alias.

  // Each alias's current id. A skeleton shares this, and nothing else that's here.
  pub readonly aliases: Frozen<Map<Id, Id>>,
} where is_consistent(ids, nodes)
  claim has_current_ids(@aliases, @ids, @nodes)

fn is_consistent<Id: Key>(ids: [Id], nodes: Map<Id, Int>) -> Bool {
  (every node, id in ids { nodes.get(id) == node })
    and every _, node in nodes { 0 <= node < ids.size }
}

spec fn has_current_ids<Id: Key + Copy>(
  aliases: Map<Id, Id>,
  ids: [Id],
  nodes: Map<Id, Int>,
) -> Bool {
  every id: Id {
    (aliases.get(id) else id) == (ids.get(nodes.get(id) else -1) else id)
  }
}

// Numbers some ids, which may repeat and be in any order.
pub fn Directory.new(take ids: List<Id>) -> Directory<Id> {
  claim result.is_in_order() and result.aliases.is_empty()
  claim every id: Id {
    result.has(id) == (old ids).has(id) and result.is_own(id) == result.has(id)
  }

  claim result.ids.size <= (old ids).size

  ids.sort()
  ids.dedup()

  var nodes = Map<Id, Int>()
  nodes.reserve(ids.size)
  for node, id in ids {
    invariant every other: Id { nodes.has(other) == ids[..node].has(other) }
    invariant is_consistent(ids[..node], nodes)

    nodes[id] = node
  }

  Directory { ids, nodes, aliases: Frozen.of(Map()) }
}

// Gives a directory its aliases, which are other names for its nodes. This is done only once.
pub fn Directory.with_aliases(take self, aliases: [(Id, Int)]) -> Directory<Id> {
  spec are_distinct = aliases.all_distinct(pair => pair.0)

  require @aliases.is_empty()
  require every pair in aliases { not @has(pair.0) and 0 <= pair.1 < @ids.size }

  claim never panics
  claim result.ids == @ids
  claim if are_distinct {
    every pair in aliases { result.find(pair.0) == pair.1 }
  }

  claim every id: Id {
    result.find(id) == @find(id) or any pair in aliases { pair.0 == id }
  }

  Directory { ids, nodes: own, .. } = take self
  spec before = own
  var nodes = own, current_ids = Map<Id, Id>()
  for done, (alias, node) in aliases {
    invariant every id: Id {
      nodes.get(id) == before.get(id) or any i in 0..done { aliases[i].0 == id }
    }

    invariant if are_distinct {
      every i in 0..done { nodes.get(aliases[i].0) == aliases[i].1 }
    }

    invariant has_current_ids(current_ids, ids, nodes)

    nodes[alias] = node
    current_ids[alias] = ids[node]
  }

  Directory { ids, nodes, aliases: Frozen.of(current_ids) }
}

pub spec fn Directory.is_in_order(self) -> Bool {
  every high, id in @ids {
    every low in 0..high { @ids[low] < id }
  }
}

// Whether an id is one of `ids`, and not an alias.
pub spec fn Directory.is_own(self, id: Id) -> Bool { @current(id) == id }

pub fn Directory.has(self, id: Id) -> Bool { @nodes.has(id) }

pub fn Directory.find(self, id: Id) -> Int? { try @nodes.get(id) }

pub fn Directory.current(self, id: Id) -> Id? { @ids[try @find(id)] }

// The node for an id that's known to be here.
pub fn Directory.node(self, id: Id) -> Int { @nodes[id] }
