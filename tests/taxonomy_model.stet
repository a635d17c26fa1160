// What rows and aliases mean, worked out by hand from the rules in README.md. Like the other
// model, this calls nothing in the package.

pub type Fault<Id: Owned> =
  | alias_has_row(Id)
  | two_targets(Id)
  | unknown_target(Id, Id)
  | alias_loop(Id)
  | unknown_parent(Id, Id)
  | rows_disagree(Id)
  | cycle(Id)

pub data Source<Id: Ordered + Copy + Owned> { rows: List<(Id, Id?)>, aliases: List<(Id, Id)> }

fn Source.is_entry(self, id: Id) -> Bool { @rows.any(row => row.0 == id) }

fn Source.targets(self, id: Id) -> List<Id> {
  @aliases.filter(pair => pair.0 == id).map(pair => pair.1)
}

fn Source.is_known(self, id: Id) -> Bool { @is_entry(id) or not @targets(id).is_empty() }

// The entry at the end of an id's chain, if there is one.
pub fn Source.current(self, id: Id) -> Id? {
  var at = copy id
  for _ in 0..=@aliases.size {
    if @is_entry(at) { return at }
    at = try @targets(at).first()
  }

  none
}

// The parents of an entry's rows, as they're written.
fn Source.written_parents(self, id: Id) -> List<Id?> {
  @rows.filter(row => row.0 == id).map(row => row.1)
}

// The parents that they mean, with none for a row that makes it a root.
fn Source.parents(self, id: Id) -> List<Id?> {
  @written_parents(id).map(written => {
    parent = @current(try written)
    if parent == id { none } else { parent }
  })
}

pub fn Source.parent(self, id: Id) -> Id? { try @parents(try @current(id)).first() }

fn leads_back<Id: Equal + Copy + Owned>(id: Id, limit: Int, next: fn(Id) -> Id?) -> Bool {
  var at = copy id
  for _ in 0..limit {
    at = next(at) else return false
    if at == id { return true }
  }

  false
}

pub fn Source.first_fault(self) -> Fault<Id>? {
  retired = @aliases.map(pair => pair.0).sorted()
  entries = @rows.map(row => row.0).sorted()
  for id in retired {
    if @is_entry(id) { return :alias_has_row(id) }
  }

  for id in retired {
    if @targets(id).min() != @targets(id).max() { return :two_targets(id) }
  }

  for id in retired {
    if not @is_known(@targets(id)[0]) { return :unknown_target(id, @targets(id)[0]) }
  }

  for id in retired {
    if leads_back(id, retired.size, at => @targets(at).min()) { return :alias_loop(id) }
  }

  for id in entries {
    for parent in @written_parents(id).filter_map(written => written).sorted() {
      if not @is_known(parent) { return :unknown_parent(id, parent) }
    }
  }

  for id in entries {
    if @parents(id).any(parent => parent != @parent(id)) { return :rows_disagree(id) }
  }

  for id in entries {
    if leads_back(id, entries.size, at => @parent(at)) { return :cycle(id) }
  }

  none
}
