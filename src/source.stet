// Checks a taxonomy's rows, and turns them into a numbered forest.

import ../ancestors { Forest }
import ./directory { Directory, label }
import ./order

// If several of these apply, the first is reported, for the lowest id that has it.
pub type InvalidTaxonomy<Id: Owned> =
  | unknown_parent(id: Id, parent: Id)
  | rows_disagree(id: Id)
  | cycle(id: Id)
  | too_many_ids

pub InvalidTaxonomy<Id: Owned + Copy + Shown> is Shown {
  fn text(self) -> Text {
    match self {
      :unknown_parent(id, parent) => "{label(id)} has the unknown parent {label(parent)}"
      :rows_disagree(id) => "the rows of {label(id)} disagree about its parent"
      :cycle(id) => "the parent links from {label(id)} lead back to it"
      :too_many_ids => "a taxonomy can have at most {order.max_nodes.with_commas()} entries"
    }
  }
}

// The forest that the rows describe, given a directory of their ids.
pub fn index<Id: Key + Ordered + Copy + Owned>(rows: [(Id, Id?)], entries: Directory<Id>) -> Forest
    fails InvalidTaxonomy<Id> {
  orphans = rows.filter_map(((id, link)) => {
    if link is some(parent) and not entries.has(parent) { (id, parent) } else { none }
  })

  if orphans.min() is some((id, parent)) { fail :unknown_parent(id, parent) }

  // One row is kept for each entry, and any other has to mean the same.
  links = rows.map(row => numbered(row, entries))
  var parents = List<Int?>.filled(entries.ids.size, none)
  for (node, parent) in links { parents[node] = parent }

  disputed = links.filter(((node, parent)) => parents[node] != parent).map(link => link.0)
  if disputed.min() is some(node) { fail :rows_disagree(entries.ids[node]) }

  Forest(parents) catch fault {
    match fault {
      :cycle(node) => fail :cycle(entries.ids[node])
      :too_many_nodes => fail :too_many_ids
      :unknown_parent(_, _) => panic("a directory only gives out its own nodes")
    }
  }
}

// A row's node and its parent's. An entry that's its own parent is a root.
fn numbered<Id: Key + Ordered + Copy + Owned>(
  row: (Id, Id?),
  entries: Directory<Id>,
) -> (Int, Int?) {
  node = entries.node(row.0)
  parent = if row.1 is some(id) { entries.node(id) } else { node }
  (node, if parent == node { none } else { parent })
}
