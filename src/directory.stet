// Translates between a caller's ids and the node numbers of a forest.

pub type Directory<Id: Key + Ordered + Copy + Owned> {
  // Each node's id. They're in order, so whatever goes by node number also goes by id.
  pub readonly ids: List<Id>,
  nodes: Map<Id, Int>,  // The node for each of those ids, and for each alias.
}

// Numbers some ids, which may repeat and be in any order.
pub fn Directory.new(take ids: List<Id>) -> Directory<Id> {
  ids.sort()
  ids.dedup()

  var nodes = Map<Id, Int>()
  nodes.reserve(ids.size)
  for node, id in ids { nodes[id] = node }

  Directory { ids, nodes }
}

pub fn Directory.add_alias(edit self, alias: Id, node: Int) { @nodes[alias] = node }

pub fn Directory.has(self, id: Id) -> Bool { @nodes.has(id) }

pub fn Directory.find(self, id: Id) -> Int? { try @nodes.get(id) }

pub fn Directory.current(self, id: Id) -> Id? { @ids[try @find(id)] }

// The node for an id that's known to be here.
pub fn Directory.node(self, id: Id) -> Int { @nodes[id] }

// Shows an id as a list would, so text is quoted, and can be seen even if it's empty.
pub fn label<Id: Shown + Copy>(id: Id) -> Text { labels([id]) }

pub fn labels<Id: Shown>(ids: [Id]) -> Text { "{ids}".trim_prefix("[").trim_suffix("]") }
