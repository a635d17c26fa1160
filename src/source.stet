// Checks a taxonomy's rows and aliases, and turns them into a numbered forest.
//
// Three directories are used here. `entries` has just the rows' own ids, `retired` has just the
// aliases, and `names` has the entries and leads each alias to its entry's node.
//
// A stage's claims hold if it `is_ready`, which the stages before it ensure. A `proved require`
// would be proved again in each user's project, and could stop their release.

part source_meaning, source_lemmas, reorder_lemmas

import ../ancestors { Forest }
import ./directory { Directory }
import ./labels { label }
import ./order

// If several of these apply, the first is reported, for the lowest id that has it.
pub type InvalidTaxonomy<Id: Owned> =
  | alias_has_row(alias: Id)
  | two_targets(alias: Id)
  | unknown_target(alias: Id, target: Id)
  | alias_loop(alias: Id)
  | unknown_parent(id: Id, parent: Id)
  | rows_disagree(id: Id)
  | cycle(id: Id)
  | too_many_ids

pub InvalidTaxonomy<Id: Owned + Copy + Shown> is Shown {
  fn text(self) -> Text {
    match self {
      :alias_has_row(alias) => "the alias {label(alias)} also has a row"
      :two_targets(alias) => "the alias {label(alias)} has two different targets"
      :unknown_target(alias, id) => "the alias {label(alias)} has the unknown target {label(id)}"
      :alias_loop(alias) => "the targets from the alias {label(alias)} lead back to it"
      :unknown_parent(id, parent) => "{label(id)} has the unknown parent {label(parent)}"
      :rows_disagree(id) => "the rows of {label(id)} disagree about its parent"
      :cycle(id) => "the parent links from {label(id)} lead back to it"
      :too_many_ids => "there are more than {order.max_nodes.with_commas()} entries or aliases"
    }
  }
}

// The two lists that a caller gave.
pub data Source<Id: Key + Ordered + Copy + Owned> { rows: [(Id, Id?)], aliases: [(Id, Id)] }

// Numbers the entries, and gives each alias the node of the entry at the end of its chain.
pub fn Source.directory(self) -> Directory<Id> fails InvalidTaxonomy<Id> {
  claim if fails fault { @is_right_refusal(fault) }
  claim if succeeds { @is_sound_up_to(:alias_loop) and @is_numbered_by(result) }
  claim if succeeds {
    every pair in @aliases { @current(pair.0) == @current(pair.1) }
  }

  entries = Directory(@rows.map(row => row.0))
  prove every id: Id { entries.has(id) == @is_entry(id) }
  ends = @chain_ends(@targets(entries))
  proof aliases_agree_with_targets(self)
  spec own = entries
  names = entries.with_aliases(ends.map(((alias, entry)) => (alias, entries.node(entry))))
  prove every end in ends { names.current(end.0) == end.1 }
  prove every id: Id {
    if not @is_alias(id) { names.find(id) == own.find(id) and @current(id) == id }
  }

  prove every id: Id {
    if @is_alias(id) { names.current(id) == @current(id) and @current(id) != id }
  }

  names
}

// Each alias's own target.
fn Source.targets(self, entries: Directory<Id>) -> Map<Id, Id> fails InvalidTaxonomy<Id> {
  spec is_ready = every id: Id { entries.has(id) == @is_entry(id) }

  claim if is_ready and fails fault { @is_right_refusal(fault) }
  claim if is_ready and succeeds { @is_sound_up_to(:unknown_target) }
  claim if succeeds {
    every id: Id { result.get(id) == next(@aliases, id) }
  }

  claim if succeeds {
    every pair in @aliases { result.get(pair.0) == pair.1 }
  }

  claim if is_ready and succeeds {
    every pair in @aliases { not @is_entry(pair.0) and @is_known(pair.1) }
  }

  if @aliases.filter(pair => entries.has(pair.0)).min() is some((alias, _)) {
    fail :alias_has_row(alias)
  }

  // One target is kept for each alias, and any other has to be the same.
  targets = Map.of_pairs(@aliases)
  if @aliases.filter(pair => targets[pair.0] != pair.1).min() is some((alias, _)) {
    fail :two_targets(alias)
  }

  strays = @aliases.filter(pair => not entries.has(pair.1) and not targets.has(pair.1))
  if strays.min() is some((alias, target)) { fail :unknown_target(alias, target) }
  targets
}

// Lists each alias once, with the entry at the end of its chain.
fn Source.chain_ends(self, targets: Map<Id, Id>) -> List<(Id, Id)> fails InvalidTaxonomy<Id> {
  spec is_ready = @is_sound_up_to(:unknown_target)
    and (every id: Id { targets.get(id) == next(@aliases, id) })
    and every pair in @aliases { @is_known(pair.1) }

  require every pair in @aliases { targets.has(pair.0) }

  claim never panics
  claim if is_ready and fails fault { @is_right_refusal(fault) }
  claim if is_ready and succeeds {
    @is_sound_up_to(:alias_loop) and result.all_distinct(end => end.0)
  }

  claim if is_ready and succeeds {
    every end in result {
      @is_alias(end.0) and @current(end.0) == end.1 and @is_entry(end.1)
    }
  }

  claim if succeeds {
    every pair in @aliases {
      any end in result { end.0 == pair.0 }
    }
  }

  // The aliases form a forest of their own, whose roots are those that lead straight to an entry.
  retired = Directory(@aliases.map(pair => pair.0))
  prove every id: Id { retired.has(id) == @is_alias(id) }
  links = retired.ids.map(alias => retired.find(targets[alias]))
  proof if is_ready { lowest_loop_is_first(self, retired, links) }
  alias_forest = index(links, retired, alias => :alias_loop(alias))

  prove every node, alias in retired.ids {
    if is_ready {
      alias_forest.follow(node, alias_forest.depth_of(node)) is some(root)
        and alias_forest.has(root)
        and targets.get(retired.ids[root]) == @current(alias)
        and not @is_alias(@current(alias))
    }
  } by {
    chain_ends_at_root(@aliases, retired, links, alias_forest, node, @aliases.size)
  }

  retired.ids.map(alias => {
    last = alias_forest.root(retired.node(alias)) catch _ { panic("each alias has a node") }
    (alias, targets[retired.ids[last]])
  })
}

// The forest that the rows describe, given their directory.
pub fn Source.forest(self, names: Directory<Id>) -> Forest fails InvalidTaxonomy<Id> {
  spec is_ready = @is_sound_up_to(:alias_loop) and @is_numbered_by(names)

  claim if succeeds { result.size() == names.ids.size }
  claim if is_ready and fails fault { @is_right_refusal(fault) }
  claim if is_ready and succeeds { @is_sound() }
  claim if is_ready and succeeds {
    every row in @rows {
      names.find(row.0) is some(node) and @is_link_for(row, names, result.link(node))
    }
  }

  parents = @parents(names)
  prove if is_ready { are_numbered(@links(), names, parents) }
  proof if is_ready { cycles_match(@links(), names, parents) }
  index(parents, names, id => :cycle(id))
}

// Each node's parent.
fn Source.parents(self, names: Directory<Id>) -> List<Int?> fails InvalidTaxonomy<Id> {
  spec is_ready = @is_sound_up_to(:alias_loop) and @is_numbered_by(names)

  claim if succeeds { are_links_of(result, names) }
  claim if is_ready and fails fault { @is_right_refusal(fault) }
  claim if is_ready and succeeds { @is_sound_up_to(:rows_disagree) }
  claim if is_ready and succeeds {
    every row in @rows {
      names.find(row.0) is some(node) and @is_link_for(row, names, result[node])
    }
  }

  @check_parents_are_known(names)

  // One row is kept for each entry, and any other has to mean the same.
  links = @rows.map(row => numbered(row, names))
  prove if is_ready { @are_numbered_rows(links, names) }
  parents = one_parent_each(links, names.ids.size)
  proof if is_ready { disputes_are_faults(self, names, links, parents) }
  if lowest_disputed(links, parents) is some(node) { fail :rows_disagree(names.ids[node]) }
  parents
}

fn Source.check_parents_are_known(self, names: Directory<Id>) fails InvalidTaxonomy<Id> {
  spec is_ready = @is_sound_up_to(:alias_loop) and @is_numbered_by(names)

  claim if is_ready and fails fault { @is_right_refusal(fault) }
  claim if is_ready and succeeds { @is_sound_up_to(:unknown_parent) }
  claim if succeeds {
    every row in @rows {
      if row.1 is some(parent) { names.has(parent) }
    }
  }

  orphans = @rows.filter_map(((id, link)) => {
    if link is some(parent) and not names.has(parent) { (id, parent) } else { none }
  })

  if orphans.min() is some((id, parent)) { fail :unknown_parent(id, parent) }
}

// Gives each node the parent from one of its links.
fn one_parent_each(links: [(Int, Int?)], size: Size) -> List<Int?> {
  claim result.size == size and are_taken_from(links, result)

  var parents = List<Int?>.filled(size, none)
  for (node, parent) in links { parents[node] = parent }
  parents
}

// The lowest node that has a link to some other parent than the one that it was given.
fn lowest_disputed(links: [(Int, Int?)], parents: [Int?]) -> Int? {
  claim if result is some(node) { is_disputed(node, links, parents) }
  claim every link in links {
    if parents.get(link.0) != some(link.1) { result is some(node) and node <= link.0 }
  }

  links.filter(((node, parent)) => parents[node] != parent).map(link => link.0).min()
}

// A row's node and its parent's. An entry that's its own parent is a root.
fn numbered<Id: Key + Ordered + Copy + Owned>(row: (Id, Id?), names: Directory<Id>) -> (Int, Int?) {
  node = names.node(row.0)
  parent = if row.1 is some(id) { names.node(id) } else { node }
  (node, if parent == node { none } else { parent })
}

// Whether each of a directory's nodes has a link, which is none or leads to one of them.
fn are_links_of<Id: Key + Ordered + Copy + Owned>(links: [Int?], numbering: Directory<Id>) -> Bool {
  links.size == numbering.ids.size and links.all(link => 0 <= (link else 0) < links.size)
}

// Indexes links between a directory's nodes, or fails with `on_cycle` of the lowest id on a cycle.
fn index<Id: Key + Ordered + Copy + Owned>(
  links: [Int?],
  numbering: Directory<Id>,
  on_cycle: fn(Id) -> InvalidTaxonomy<Id>,
) -> Forest fails InvalidTaxonomy<Id> {
  require are_links_of(links, numbering)

  claim never panics

  Forest(links) catch fault {
    match fault {
      :cycle(node) => fail on_cycle(numbering.ids[node])
      :too_many_nodes => fail :too_many_ids
      :unknown_parent(_, _) => panic("a directory only gives out its own nodes")
    }
  }
}
