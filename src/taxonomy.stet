// A forest that's known by the caller's own ids. Each question means what it does for a `Forest`,
// which answers it. An alias is accepted wherever its entry is, and is never in an answer.

part of ancestors

// Why a taxonomy's rows and aliases were refused: `:alias_has_row(alias)`, `:two_targets(alias)`,
// `:unknown_target(alias, target)`, `:alias_loop(alias)`, `:unknown_parent(id, parent)`,
// `:rows_disagree(id)`, `:cycle(id)` or `:too_many_ids`.
pub type InvalidTaxonomy<Id: Owned> = source.InvalidTaxonomy<Id>

// A question fails with this if any of its ids are unknown. It has all of them, once each, in the
// order that they were given.
pub data UnknownIds<Id: Owned> { ids: List<Id> }

UnknownIds<Id: Owned + Shown> is Shown {
  fn text(self) -> Text { "the taxonomy doesn't have {labels(@ids)}" }
}

// Any number of rooted trees, whose ids are whole numbers or text. It can't be changed once it's
// built.
pub type Taxonomy<Id: Key + Ordered + Copy + Owned> {
  directory: Frozen<Directory<Id>>,  // Its copies share this, as when it's summarized.
  forest: Forest,
} where directory.ids.size == forest.size()

// Indexes rows of an id and its parent's id. An entry with no parent, or that's its own parent, is
// a root. Each alias is a retired id and its target, which may be an alias too. Both lists may be
// in any order, and have repeats. This takes O(n log n) time.
pub fn Taxonomy.new(rows: [(Id, Id?)], aliases: [(Id, Id)] = []) -> Taxonomy<Id>
    fails InvalidTaxonomy<Id> {
  spec given = Source { rows, aliases }

  claim never panics
  claim terminates
  claim if max(rows.size, aliases.size) <= order.max_nodes { succeeds == given.is_sound() }
  claim if fails fault { given.is_right_refusal(fault) }
  claim if succeeds { given.is_numbered_by(result.directory) }
  claim if succeeds {
    every row in rows { result.link(row.0) == given.parent(row) }
  }

  claim if succeeds {
    every pair in aliases { result.current_id(pair.0) == result.current_id(pair.1) }
  }

  lists = Source { rows, aliases }
  directory = lists.directory()
  forest = lists.forest(directory)
  Taxonomy { directory: Frozen.of(directory), forest }
}

// The number of entries, in all of the trees. Aliases aren't counted.
pub fn Taxonomy.size(self) -> Int { @forest.size() }

// The id of the entry that an alias stands for, or an entry's own. Returns none for an unknown id.
pub fn Taxonomy.current_id(self, id: Id) -> Id? {
  claim never panics
  claim terminates
  claim result == @named(@node(id))

  @directory.current(id)
}

// The number of edges between an entry and its root.
pub fn Taxonomy.depth(self, id: Id) -> Int fails UnknownIds<Id> {
  claim never panics
  claim terminates
  claim succeeds == @has_all([id])
  claim if fails refusal { @is_refusal_of(refusal, [id]) }
  claim if succeeds { result == @forest.depth_of(@node(id)) }

  @ask([id], nodes => @forest.depth(nodes[0]))
}

// Returns none for a root.
pub fn Taxonomy.parent(self, id: Id) -> Id? fails UnknownIds<Id> {
  claim never panics
  claim terminates
  claim succeeds == @has_all([id])
  claim if fails refusal { @is_refusal_of(refusal, [id]) }
  claim if succeeds { result == @link(id) }

  @ancestor(id, 1)
}

// The root of the tree that an entry is in.
pub fn Taxonomy.root(self, id: Id) -> Id fails UnknownIds<Id> {
  claim never panics
  claim terminates
  claim succeeds == @has_all([id])
  claim if fails refusal { @is_refusal_of(refusal, [id]) }
  claim if succeeds { result == @named(@forest.root(@node(id))) }

  @id_of(@ask([id], nodes => @forest.root(nodes[0])))
}

// The ancestor that's `height` edges above an entry, if there is one.
pub fn Taxonomy.ancestor(self, id: Id, height: Int) -> Id? fails UnknownIds<Id> {
  claim never panics
  claim terminates
  claim succeeds == @has_all([id])
  claim if fails refusal { @is_refusal_of(refusal, [id]) }
  claim if succeeds { result == @named(@forest.follow(@node(id), height)) }

  @id_of(try @ask([id], nodes => @forest.ancestor(nodes[0], height)))
}

// The ancestor that's `depth` edges below the root, if there is one.
pub fn Taxonomy.ancestor_at_depth(self, id: Id, depth: Int) -> Id? fails UnknownIds<Id> {
  claim never panics
  claim terminates
  claim succeeds == @has_all([id])
  claim if fails refusal { @is_refusal_of(refusal, [id]) }
  claim if succeeds {
    result == @named(@forest.ancestor_at_depth(@node(id), depth))
  }

  @id_of(try @ask([id], nodes => @forest.ancestor_at_depth(nodes[0], depth)))
}

// The deepest entry that's at or above both a and b, or none if they're unrelated.
pub fn Taxonomy.common_ancestor(self, a: Id, b: Id) -> Id? fails UnknownIds<Id> {
  claim never panics
  claim terminates
  claim succeeds == @has_all([a, b])
  claim if fails refusal { @is_refusal_of(refusal, [a, b]) }
  claim if succeeds { result == @named(@forest.fork_of(@node(a), @node(b))) }

  @id_of(try @ask([a, b], nodes => @forest.common_ancestor(nodes[0], nodes[1])))
}

// The same for any number of entries. Returns none if the list is empty.
pub fn Taxonomy.common_ancestor_of_all(self, ids: [Id]) -> Id? fails UnknownIds<Id> {
  claim never panics
  claim terminates
  claim succeeds == @has_all(ids)
  claim if fails refusal { @is_refusal_of(refusal, ids) }
  claim if succeeds {
    result == @named(@forest.common_ancestor_of_all(ids.map(id => @node(id))))
  }

  @id_of(try @ask(ids, nodes => @forest.common_ancestor_of_all(nodes)))
}

// Whether `ancestor` is at or above `id`. An entry counts as its own ancestor.
pub fn Taxonomy.is_ancestor(self, ancestor: Id, id: Id) -> Bool fails UnknownIds<Id> {
  claim never panics
  claim terminates
  claim succeeds == @has_all([ancestor, id])
  claim if fails refusal { @is_refusal_of(refusal, [ancestor, id]) }
  claim if succeeds { result == @forest.is_above(@node(ancestor), @node(id)) }

  @ask([ancestor, id], nodes => @forest.is_ancestor(nodes[0], nodes[1]))
}

// Whether two entries are in the same tree.
pub fn Taxonomy.are_related(self, a: Id, b: Id) -> Bool fails UnknownIds<Id> {
  claim never panics
  claim terminates
  claim succeeds == @has_all([a, b])
  claim if fails refusal { @is_refusal_of(refusal, [a, b]) }
  claim if succeeds { result == @forest.is_related(@node(a), @node(b)) }

  @ask([a, b], nodes => @forest.are_related(nodes[0], nodes[1]))
}

// The number of edges between two entries, or none if they're unrelated.
pub fn Taxonomy.distance(self, a: Id, b: Id) -> Int? fails UnknownIds<Id> {
  claim never panics
  claim terminates
  claim succeeds == @has_all([a, b])
  claim if fails refusal { @is_refusal_of(refusal, [a, b]) }
  claim if succeeds { result == @forest.distance_of(@node(a), @node(b)) }

  @ask([a, b], nodes => @forest.distance(nodes[0], nodes[1]))
}

// The entries on the way from one to another, including both, or none if the two are unrelated.
pub fn Taxonomy.path(self, from: Id, to: Id) -> List<Id>? fails UnknownIds<Id> {
  claim never panics
  claim terminates
  claim succeeds == @has_all([from, to])
  claim if fails refusal { @is_refusal_of(refusal, [from, to]) }
  claim if succeeds {
    match @forest.path(@node(from), @node(to)) {
      some(nodes) => result is some(ids) and @are_named(nodes, ids)
      none => result is none
    }
  }

  path = try @ask([from, to], nodes => @forest.path(nodes[0], nodes[1]))
  path.map(node => @id_of(node))
}

// The entry that's `steps` edges along a path, if there is one.
pub fn Taxonomy.node_on_path(self, from: Id, to: Id, steps: Int) -> Id? fails UnknownIds<Id> {
  claim never panics
  claim terminates
  claim succeeds == @has_all([from, to])
  claim if fails refusal { @is_refusal_of(refusal, [from, to]) }
  claim if succeeds {
    result == @named(@forest.node_on_path(@node(from), @node(to), steps))
  }

  @id_of(try @ask([from, to], nodes => @forest.node_on_path(nodes[0], nodes[1], steps)))
}

// Whether there's a path between `from` and `to`, and `id` is on it.
pub fn Taxonomy.path_has(self, from: Id, to: Id, id: Id) -> Bool fails UnknownIds<Id> {
  claim never panics
  claim terminates
  claim succeeds == @has_all([from, to, id])
  claim if fails refusal { @is_refusal_of(refusal, [from, to, id]) }
  claim if succeeds {
    result == @forest.is_on_path(@node(from), @node(to), @node(id))
  }

  @ask([from, to, id], nodes => @forest.path_has(nodes[0], nodes[1], nodes[2]))
}

// The one entry that's on all three paths between a, b and c, or none unless they're in one tree.
pub fn Taxonomy.meeting_point(self, a: Id, b: Id, c: Id) -> Id? fails UnknownIds<Id> {
  claim never panics
  claim terminates
  claim succeeds == @has_all([a, b, c])
  claim if fails refusal { @is_refusal_of(refusal, [a, b, c]) }
  claim if succeeds {
    result == @named(@forest.meeting_point(@node(a), @node(b), @node(c)))
  }

  @id_of(try @ask([a, b, c], nodes => @forest.meeting_point(nodes[0], nodes[1], nodes[2])))
}

// Finds what two paths share. Each is given as its two ends.
pub fn Taxonomy.overlap(self, first: (Id, Id), second: (Id, Id)) -> Overlap<Id>
    fails UnknownIds<Id> {
  claim never panics
  claim terminates
  claim succeeds == @has_all([first.0, first.1, second.0, second.1])
  claim if fails refusal {
    @is_refusal_of(refusal, [first.0, first.1, second.0, second.1])
  }

  claim if succeeds {
    match @forest.overlap((@node(first.0), @node(first.1)), (@node(second.0), @node(second.1))) {
      :along(from, to) =>
        result is :along(start, end) and start == @named(from) and end == @named(to)
      :apart => result is :apart
      :unrelated => result is :unrelated
    }
  }

  ends = [first.0, first.1, second.0, second.1]
  match @ask(ends, nodes => @forest.overlap((nodes[0], nodes[1]), (nodes[2], nodes[3]))) {
    :along(from, to) => :along(@id_of(from), @id_of(to))
    :apart => :apart
    :unrelated => :unrelated
  }
}

// Asks a question about the nodes for some ids.
fn Taxonomy.ask<Id, Answer: Owned>(
  self,
  ids: [Id],
  question: fn([Int]) -> Answer fails UnknownNode,
) -> Answer fails UnknownIds<Id> {
  nodes = @nodes_of(ids)
  question(nodes) catch _ { panic("the forest has each node in its directory") }
}

// Each id that a caller gives us is checked here.
fn Taxonomy.nodes_of(self, ids: [Id]) -> List<Int> fails UnknownIds<Id> {
  claim succeeds == @has_all(ids)
  claim if fails refusal { @is_refusal_of(refusal, ids) }
  claim if succeeds { result == ids.map(id => @node(id)) }

  ids.map(id => @directory.find(id) else fail @refusal(ids))
}

fn Taxonomy.refusal(self, ids: [Id]) -> UnknownIds<Id> {
  claim @is_refusal_of(result, ids)

  UnknownIds { ids: Set.of(ids.filter(id => not @directory.has(id))).keys() }
}

fn Taxonomy.id_of(self, node: Int) -> Id { @directory.ids[node] }
