// What rows and aliases mean. These definitions read the two lists as they were given, and are only
// for claims.

part of source

pub spec fn Source.is_entry(self, id: Id) -> Bool {
  any row in @rows { row.0 == id }
}

pub spec fn Source.is_alias(self, id: Id) -> Bool {
  any pair in @aliases { pair.0 == id }
}

pub spec fn Source.is_known(self, id: Id) -> Bool { @is_entry(id) or @is_alias(id) }

// Where an id's chain of targets ends. Unless it loops, it can't have more links than the list.
pub spec fn Source.current(self, id: Id) -> Id { chain_end(@aliases, id, @aliases.size) }

// The parent that a row means, or none if it makes its entry a root.
pub spec fn Source.parent(self, row: (Id, Id?)) -> Id? {
  parent = @current(try row.1)
  if parent == row.0 { none } else { parent }
}

// Each entry that isn't a root, with its parent.
spec fn Source.links(self) -> [(Id, Id)] {
  claim every link in result {
    any row in @rows { row.0 == link.0 and @parent(row) == link.1 }
  }

  claim every row in @rows {
    if @parent(row) is some(parent) { result.has((row.0, parent)) }
  }

  @rows.filter_map(row => @parent(row).map(parent => (row.0, parent)))
}

// Whether the data really has a fault. `:too_many_ids` is a limit of ours, and never counts as one.
pub spec fn Source.has_fault(self, fault: InvalidTaxonomy<Id>) -> Bool {
  match fault {
    :alias_has_row(alias) => @is_alias(alias) and @is_entry(alias)
    :two_targets(alias) => any a in @aliases {
      any b in @aliases { a.0 == alias and b.0 == alias and a.1 != b.1 }
    }
    :unknown_target(alias, target) => @aliases.has((alias, target)) and not @is_known(target)
    :alias_loop(alias) => leads_back(@aliases, alias)
    :unknown_parent(id, parent) => not @is_known(parent)
      and any row in @rows { row.0 == id and row.1 == parent }
    :rows_disagree(id) => any a in @rows {
      any b in @rows { a.0 == id and b.0 == id and @parent(a) != @parent(b) }
    }
    :cycle(id) => leads_back(@links(), id)
    :too_many_ids => false
  }
}

pub spec fn Source.is_sound(self) -> Bool { @is_sound_up_to(:cycle) }

// Whether the data has no fault of one kind, or of any kind that's checked before it.
spec fn Source.is_sound_up_to(self, last: FaultKind) -> Bool {
  opaque

  every fault: InvalidTaxonomy<Id> {
    if Int(kind(fault)) <= Int(last) { not @has_fault(fault) }
  }
}

// Whether a fault is real, and no other is of an earlier kind, or of its kind with lower ids.
pub spec fn Source.is_right_refusal(self, fault: InvalidTaxonomy<Id>) -> Bool {
  opaque

  if fault is :too_many_ids { return max(@rows.size, @aliases.size) > order.max_nodes }

  @has_fault(fault) and every other: InvalidTaxonomy<Id> {
    if @has_fault(other) { not comes_before(other, fault) }
  }
}

// The kinds of fault, in the order that they're checked.
type FaultKind =
  | alias_has_row
  | two_targets
  | unknown_target
  | alias_loop
  | unknown_parent
  | rows_disagree
  | cycle
  | too_many_ids

spec fn kind<Id: Owned>(fault: InvalidTaxonomy<Id>) -> FaultKind {
  match fault {
    :alias_has_row(_) => :alias_has_row
    :two_targets(_) => :two_targets
    :unknown_target(_, _) => :unknown_target
    :alias_loop(_) => :alias_loop
    :unknown_parent(_, _) => :unknown_parent
    :rows_disagree(_) => :rows_disagree
    :cycle(_) => :cycle
    :too_many_ids => :too_many_ids
  }
}

spec fn comes_before<Id: Ordered + Copy + Owned>(
  a: InvalidTaxonomy<Id>,
  b: InvalidTaxonomy<Id>,
) -> Bool {
  match (a, b) {
    (:alias_has_row(x), :alias_has_row(y)) => x < y
    (:two_targets(x), :two_targets(y)) => x < y
    (:unknown_target(x, p), :unknown_target(y, q)) => x < y or (x == y and p < q)
    (:alias_loop(x), :alias_loop(y)) => x < y
    (:unknown_parent(x, p), :unknown_parent(y, q)) => x < y or (x == y and p < q)
    (:rows_disagree(x), :rows_disagree(y)) => x < y
    (:cycle(x), :cycle(y)) => x < y
    else => Int(kind(a)) < Int(kind(b))
  }
}

// Whether a directory numbers just the entries, in order, and takes each alias to its chain's end.
pub spec fn Source.is_numbered_by(self, names: Directory<Id>) -> Bool {
  names.is_in_order()
    and names.ids.size <= @rows.size
    and (every id: Id { names.is_own(id) == @is_entry(id) })
    and every id: Id {
      if @is_known(id) { names.current(id) == @current(id) } else { not names.has(id) }
    }
}

// Whether a link leads to the node of the parent that a row means.
pub spec fn Source.is_link_for(self, row: (Id, Id?), names: Directory<Id>, link: Int?) -> Bool {
  if link is some(node) {
    0 <= node < names.ids.size and @parent(row) == names.ids[node]
  } else {
    @parent(row) is none
  }
}

// Whether two sources have the same rows and the same aliases, in any order.
pub spec fn Source.is_reordered_as(self, other: Source<Id>) -> Bool {
  is_permutation(@rows, other.rows) and is_permutation(@aliases, other.aliases)
}

// The rest follow a list of links, each from one id to another.

// If an id has several links, this takes the lowest, so that their order doesn't matter.
spec fn next<Id: Ordered + Copy>(links: [(Id, Id)], id: Id) -> Id? {
  opaque

  claim if result is some(target) {
    links.has((id, target)) and every link in links { link.0 != id or target <= link.1 }
  } else {
    every link in links { link.0 != id }
  }

  links.filter(link => link.0 == id).min()?.1
}

spec fn follow<Id: Ordered + Copy>(links: [(Id, Id)], id: Id, steps: Int) -> Id? {
  if steps <= 0 { id } else { follow(links, try next(links, id), steps - 1) }
}

spec fn leads_back<Id: Ordered + Copy>(links: [(Id, Id)], id: Id) -> Bool {
  any steps: Int { steps > 0 and follow(links, id, steps) == id }
}

spec fn chain_end<Id: Ordered + Copy>(links: [(Id, Id)], id: Id, limit: Int) -> Id {
  if limit > 0 and next(links, id) is some(target) {
    chain_end(links, target, limit - 1)
  } else {
    id
  }
}
