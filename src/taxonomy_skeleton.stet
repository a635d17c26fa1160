// A taxonomy's skeletons, which are its forest's with ids in place of node numbers.

part of ancestors

// The chosen entries and their pairwise deepest common ancestors. It can outlive its taxonomy, and
// then keeps nothing of it but the aliases and their current ids.
pub type TaxonomySkeleton<Id: Key + Ordered + Copy + Owned, Summary: Owned> {
  // Each member is followed at once by all of its descendants.
  pub readonly members: List<Member<Summary, Id>>,
  numbered: Skeleton<()>,        // The same members, in the same order.
  indexes: Map<Id, Int>,         // Where each id is in `members`.
  aliases: Frozen<Map<Id, Id>>,  // It shares these with the taxonomy, so as not to copy them.

  // The taxonomy's. Only claims can read this, and it takes no memory.
  directory: ProofOnly<Frozen<Directory<Id>>>,
} where members.size == numbered.members.size
  claim is_index_of(@indexes, @members) and identical(@aliases, @directory.aliases)
  claim every i, plain in @numbered.members { is_named_member(@directory.ids, plain, @members[i]) }

// A skeleton's question fails with this if any of its ids aren't members, whether or not the
// taxonomy has them. It has all of them, once each, in the order that they were given. An alias is
// named by its entry's id.
pub data NotInSkeleton<Id: Owned> { ids: List<Id> }

NotInSkeleton<Id: Owned + Shown> is Shown {
  fn text(self) -> Text {
    "{labels(@ids)} {if @ids.size == 1 { "isn't" } else { "aren't" }} in this skeleton"
  }
}

// Builds the skeleton of some entries, which may repeat and be in any order. Its edges have a
// length, and no other summary.
pub fn Taxonomy.skeleton(self, chosen: [Id]) -> TaxonomySkeleton<Id, ()> fails UnknownIds<Id> {
  claim never panics
  claim terminates
  claim succeeds == @has_all(chosen)
  claim if fails refusal { @is_refusal_of(refusal, chosen) }
  claim if succeeds { @is_skeleton_of(result, chosen) }
  claim if succeeds {
    every id in chosen { result.has(id) }
  } by {
    choice_is_kept(self, result, chosen)
  }

  @skeleton_by_nodes(chosen, (_, _) => ())
}

// The same, but calls `summary_of(top, bottom)` with the two ends of each edge for its summary.
pub fn Taxonomy.skeleton_with<Id, Summary: Owned, E>(
  self,
  chosen: [Id],
  summary_of: fn(Id, Id) -> Summary fails E,
) -> TaxonomySkeleton<Id, Summary> fails UnknownIds<Id> | E {
  claim if succeeds { @has_all(chosen) and @is_skeleton_of(result, chosen) }
  claim if succeeds {
    every member in result.members {
      if member.edge is some(edge) {
        summary_of(edge.parent, member.node) returns summary and identical(edge.summary, summary)
      }
    }
  }

  @skeleton_by_nodes(chosen, (top, bottom) => summary_of(@id_of(top), @id_of(bottom)))
}

// The same again, but `summary_of` is given node numbers.
fn Taxonomy.skeleton_by_nodes<Id, Summary: Owned, E>(
  self,
  chosen: [Id],
  summary_of: fn(Int, Int) -> Summary fails E,
) -> TaxonomySkeleton<Id, Summary> fails UnknownIds<Id> | E {
  claim if succeeds { @has_all(chosen) and @is_skeleton_of(result, chosen) }
  claim if succeeds {
    every member in result.members {
      if member.edge is some(edge) {
        summary_of(@node(edge.parent), @node(member.node)) returns summary
          and identical(edge.summary, summary)
      }
    }
  }

  numbered = @ask(chosen, nodes => @forest.skeleton(nodes))
  (members, indexes) = members_in_ids(numbered, node => @id_of(node), summary_of)
  aliases = @directory.aliases
  TaxonomySkeleton { members, numbered, indexes, aliases, directory: proof_only(@directory) }
}

// A numbered skeleton's members with their ids and summaries, and where each id is among them.
//
// This can't return the whole skeleton, whose claims tie its ids and aliases to one directory. Only
// the caller knows that they agree, and a `proved require` could stop a user's release.
fn members_in_ids<Id: Key + Copy + Owned, Summary: Owned, E>(
  numbered: Skeleton<()>,
  id_of: fn(Int) -> Id,
  summary_of: fn(Int, Int) -> Summary fails E,
) -> (List<Member<Summary, Id>>, Map<Id, Int>) fails E {
  members = summarized_members(numbered, id_of, summary_of)
  indexes = indexes_of(members)
  (members, indexes)
}

fn indexes_of<Id: Key + Copy + Owned, Summary: Owned>(
  members: [Member<Summary, Id>],
) -> Map<Id, Int> {
  claim is_index_of(result, members)

  var indexes = Map<Id, Int>()
  indexes.reserve(members.size)
  for i, member in members {
    // This saves each user's release from having to find it for their own ids.
    invariant is_index_of(indexes, members[..i])

    indexes[member.node] = i
  }

  indexes
}

// The members' ids, in the same order.
pub fn TaxonomySkeleton.nodes(self) -> List<Id> {
  claim never panics
  claim terminates
  claim result.size == @members.size and every i, member in @members { result[i] == member.node }

  @members.map(member => member.node)
}

// Where an id's entry is in `members`, or none if it's unknown or wasn't kept.
pub fn TaxonomySkeleton.index_of(self, id: Id) -> Int? {
  claim never panics
  claim terminates
  claim (result is not none) == @has(id)
  claim if result is some(index) { @members.get(index)?.node == @directory.current(id) }
  claim result == @numbered.index_of(@taxonomy_node(id))

  try @indexes.get(@current(id))
}

// This and the questions below fail for an id whose entry isn't a member.
pub fn TaxonomySkeleton.member(self, id: Id) -> read Member<Summary, Id> fails NotInSkeleton<Id> {
  claim never panics
  claim terminates
  claim succeeds == @has(id)
  claim if fails refusal { @is_refusal_of(refusal, [id]) }
  claim if succeeds {
    result.node == @directory.current(id) and any member in @members { identical(result, member) }
  }

  @members[@index_of(id) else fail @refusal([id])]
}

// The same as the taxonomy's answer. It follows the skeleton's edges, so its time grows with the
// two members' levels.
pub fn TaxonomySkeleton.common_ancestor(self, a: Id, b: Id) -> Id? fails NotInSkeleton<Id> {
  claim never panics
  claim terminates
  claim succeeds == (@has(a) and @has(b))
  claim if fails refusal { @is_refusal_of(refusal, [a, b]) }
  claim if succeeds {
    result == @taxonomy_id(@numbered.original.fork_of(@taxonomy_node(a), @taxonomy_node(b)))
  }

  @member_id(try @ask(a, b, (x, y) => @numbered.common_ancestor(x, y)))
}

// Whether `ancestor` is at or above `id`, as it is in the taxonomy.
pub fn TaxonomySkeleton.is_ancestor(self, ancestor: Id, id: Id) -> Bool fails NotInSkeleton<Id> {
  claim never panics
  claim terminates
  claim succeeds == (@has(ancestor) and @has(id))
  claim if fails refusal { @is_refusal_of(refusal, [ancestor, id]) }
  claim if succeeds {
    result == @numbered.original.is_above(@taxonomy_node(ancestor), @taxonomy_node(id))
  }

  @ask(ancestor, id, (x, y) => @numbered.is_ancestor(x, y))
}

// The number of the taxonomy's edges between two members, or none if they're unrelated.
pub fn TaxonomySkeleton.distance(self, a: Id, b: Id) -> Int? fails NotInSkeleton<Id> {
  claim never panics
  claim terminates
  claim succeeds == (@has(a) and @has(b))
  claim if fails refusal { @is_refusal_of(refusal, [a, b]) }
  claim if succeeds {
    result == @numbered.original.distance_of(@taxonomy_node(a), @taxonomy_node(b))
  }

  @ask(a, b, (x, y) => @numbered.distance(x, y))
}

// Asks the numbered skeleton a question about the nodes for two ids.
fn TaxonomySkeleton.ask<Id, Summary, Answer: Owned>(
  self,
  a: Id,
  b: Id,
  question: fn(Int, Int) -> Answer fails UnknownNode,
) -> Answer fails NotInSkeleton<Id> {
  (some(x), some(y)) = (@member_node(a), @member_node(b)) else fail @refusal([a, b])
  question(x, y) catch _ { fail @refusal([a, b]) }
}

fn TaxonomySkeleton.refusal(self, ids: [Id]) -> NotInSkeleton<Id> {
  claim @is_refusal_of(result, ids)

  missing = ids.filter(id => @index_of(id) is none).map(id => @current(id))
  NotInSkeleton { ids: Set.of(missing).keys() }
}

// The current id for an alias. Any other id stands for itself.
fn TaxonomySkeleton.current(self, id: Id) -> Id {
  claim result == (@directory.current(id) else id)

  @aliases.get(id) else id
}

// These two translate just the members, which are all that a skeleton keeps. Its claims can also
// speak of any other entry, by `taxonomy_node` and `taxonomy_id`.
fn TaxonomySkeleton.member_node(self, id: Id) -> Int? {
  claim result == if @has(id) { @taxonomy_node(id) } else { none }

  @numbered.members[try @index_of(id)].node
}

fn TaxonomySkeleton.member_id(self, node: Int) -> Id {
  claim result == @taxonomy_id(node)

  @members[@numbered.indexes[node]].node
}
