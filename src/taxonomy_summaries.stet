// Summaries of the caller's own values along a taxonomy's stretches.

part of ancestors

// A taxonomy with a value on each edge.
pub type SummarizedTaxonomy<Id: Key + Ordered + Copy + Owned, Summary: Owned + Copy> {
  pub readonly taxonomy: Taxonomy<Id>,
  numbered: SummarizedForest<Summary>,
}

// Puts a value on each edge, as `Forest.summarize` does. `value_of(id)` gives the value of the edge
// above an entry, and is called once for each entry that isn't a root, with its current id.
pub fn Taxonomy.summarize<Id, Summary: Owned + Copy, E>(
  take self,
  value_of: fn(Id) -> Summary fails E,
  take combine: fn(Summary, Summary) -> Summary,
) -> SummarizedTaxonomy<Id, Summary> fails E {
  numbered = @forest.summarize(node => value_of(@id_of(node)), combine)
  SummarizedTaxonomy { taxonomy: self, numbered }
}

// Combines the values of the edges from `top` down to `bottom`, in that order. Returns none if
// they're the same entry. A `NotAnAncestor` has their current ids.
pub fn SummarizedTaxonomy.stretch(self, top: Id, bottom: Id) -> Summary?
    fails UnknownIds<Id> | NotAnAncestor<Id> {
  ends = @taxonomy.nodes_of([top, bottom])
  @numbered.stretch(ends[0], ends[1]) catch _ {
    fail NotAnAncestor { top: @taxonomy.id_of(ends[0]), bottom: @taxonomy.id_of(ends[1]) }
  }
}

// Builds the skeleton of some entries, in which each edge has the summary of the stretch that it
// replaces.
pub fn SummarizedTaxonomy.skeleton(self, chosen: [Id]) -> TaxonomySkeleton<Id, Summary>
    fails UnknownIds<Id> {
  @taxonomy.skeleton_by_nodes(chosen, (top, bottom) => {
    summary = @numbered.stretch(top, bottom) catch _ { panic("an edge is a stretch") }
    summary else panic("an edge has two different ends")
  })
}
