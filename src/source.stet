// Checks a taxonomy's rows and aliases, and turns them into a numbered forest.

import ../ancestors { Forest }
import ./directory { Directory, label }
import ./order

// If several of these apply, the first is reported, for the lowest id that has it.
pub type InvalidTaxonomy<Id: Owned> =
  | alias_has_row(alias: Id)
  | two_targets(alias: Id)
  | unknown_target(alias: Id, target: Id)
  | alias_loop(alias: Id)
  | unknown_parent(id: Id, parent: Id)
  | rows_disagree(id: Id)
  | cycle(id: Id)
  | too_many_ids

pub InvalidTaxonomy<Id: Owned + Copy + Shown> is Shown {
  fn text(self) -> Text {
    match self {
      :alias_has_row(alias) => "the alias {label(alias)} also has a row"
      :two_targets(alias) => "the alias {label(alias)} has two different targets"
      :unknown_target(alias, id) => "the alias {label(alias)} has the unknown target {label(id)}"
      :alias_loop(alias) => "the targets from the alias {label(alias)} lead back to it"
      :unknown_parent(id, parent) => "{label(id)} has the unknown parent {label(parent)}"
      :rows_disagree(id) => "the rows of {label(id)} disagree about its parent"
      :cycle(id) => "the parent links from {label(id)} lead back to it"
      :too_many_ids => "there are more than {order.max_nodes.with_commas()} entries or aliases"
    }
  }
}

// Numbers the entries, and gives each alias the node of the entry at the end of its chain.
pub fn directory_of<Id: Key + Ordered + Copy + Owned>(
  rows: [(Id, Id?)],
  aliases: [(Id, Id)],
) -> Directory<Id> fails InvalidTaxonomy<Id> {
  entries = Directory(rows.map(row => row.0))
  targets = targets_of(aliases, entries)

  // The aliases form a forest of their own, whose roots are those that lead straight to an entry.
  retired = Directory(targets.keys())
  links = retired.ids.map(alias => retired.find(targets[alias]))
  chains = index(links, retired, alias => :alias_loop(alias))
  ends = retired.ids.map(alias => {
    last = chains.root(retired.node(alias)) catch _ { panic("each alias has a node") }
    (alias, entries.node(targets[retired.ids[last]]))
  })

  entries.with_aliases(ends)
}

// Each alias's own target.
fn targets_of<Id: Key + Ordered + Copy + Owned>(
  aliases: [(Id, Id)],
  entries: Directory<Id>,
) -> Map<Id, Id> fails InvalidTaxonomy<Id> {
  if aliases.filter(pair => entries.has(pair.0)).min() is some((alias, _)) {
    fail :alias_has_row(alias)
  }

  // One target is kept for each alias, and any other has to be the same.
  targets = Map.of_pairs(aliases)
  if aliases.filter(pair => targets[pair.0] != pair.1).min() is some((alias, _)) {
    fail :two_targets(alias)
  }

  strays = aliases.filter(pair => not entries.has(pair.1) and not targets.has(pair.1))
  if strays.min() is some((alias, target)) { fail :unknown_target(alias, target) }
  targets
}

// The forest that the rows describe, given their directory.
pub fn forest_of<Id: Key + Ordered + Copy + Owned>(
  rows: [(Id, Id?)],
  entries: Directory<Id>,
) -> Forest fails InvalidTaxonomy<Id> {
  orphans = rows.filter_map(((id, link)) => {
    if link is some(parent) and not entries.has(parent) { (id, parent) } else { none }
  })

  if orphans.min() is some((id, parent)) { fail :unknown_parent(id, parent) }

  // One row is kept for each entry, and any other has to mean the same.
  links = rows.map(row => numbered(row, entries))
  var parents = List<Int?>.filled(entries.ids.size, none)
  for (node, parent) in links { parents[node] = parent }

  disputed = links.filter(((node, parent)) => parents[node] != parent).map(link => link.0)
  if disputed.min() is some(node) { fail :rows_disagree(entries.ids[node]) }

  index(parents, entries, id => :cycle(id))
}

// A row's node and its parent's. An entry that's its own parent is a root.
fn numbered<Id: Key + Ordered + Copy + Owned>(
  row: (Id, Id?),
  entries: Directory<Id>,
) -> (Int, Int?) {
  node = entries.node(row.0)
  parent = if row.1 is some(id) { entries.node(id) } else { node }
  (node, if parent == node { none } else { parent })
}

// Indexes links between a directory's nodes, or fails with `on_cycle` of the lowest id on a cycle.
fn index<Id: Key + Ordered + Copy + Owned>(
  links: [Int?],
  names: Directory<Id>,
  on_cycle: fn(Id) -> InvalidTaxonomy<Id>,
) -> Forest fails InvalidTaxonomy<Id> {
  Forest(links) catch fault {
    match fault {
      :cycle(node) => fail on_cycle(names.ids[node])
      :too_many_nodes => fail :too_many_ids
      :unknown_parent(_, _) => panic("a directory only gives out its own nodes")
    }
  }
}
