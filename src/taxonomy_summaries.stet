// Summaries of the caller's own values along a taxonomy's stretches.

part of ancestors

// A taxonomy with a value on each edge.
pub type SummarizedTaxonomy<Id: Key + Ordered + Copy + Owned, Summary: Owned + Copy> {
  pub readonly taxonomy: Taxonomy<Id>,
  numbered: SummarizedForest<Summary>,
}

// Puts a value on each edge, as `Forest.summarize` does. `value_of(id)` gives the value of the edge
// above an entry, and is called once for each entry that isn't a root, with its current id.
pub fn Taxonomy.summarize<Id, Summary: Owned + Copy, E>(
  take self,
  value_of: fn(Id) -> Summary fails E,
  take combine: fn(Summary, Summary) -> Summary,
) -> SummarizedTaxonomy<Id, Summary> fails E {
  claim if succeeds {
    result.is_valid() and identical(result.taxonomy, self) and identical(result.combine(), combine)
  }

  claim if succeeds {
    every id in @directory.ids {
      if @link(id) is not none and value_of(id) returns value {
        identical(result.value(id), some(value))
      }
    }
  }

  numbered = @forest.summarize(node => value_of(@id_of(node)), combine)
  SummarizedTaxonomy { taxonomy: self, numbered }
}

// Combines the values of the edges from `top` down to `bottom`, in that order. Returns none if
// they're the same entry. A `NotAnAncestor` has their current ids.
pub fn SummarizedTaxonomy.stretch(self, top: Id, bottom: Id) -> Summary?
    fails UnknownIds<Id> | NotAnAncestor<Id> {
  claim if @is_valid() {
    succeeds == (@taxonomy.has_all([top, bottom]) and @taxonomy.is_ancestor(top, bottom))
  }

  claim if succeeds and @is_valid() {
    if result is some(summary) {
      @summarizes(summary, top, bottom)
    } else {
      @taxonomy.current_id(top) == @taxonomy.current_id(bottom)
    }
  }

  // A refusal says what's really wrong.
  claim if fails UnknownIds(refusal) {
    not refusal.ids.is_empty() and @taxonomy.is_refusal_of(refusal, [top, bottom])
  }

  claim if fails NotAnAncestor(pair) {
    pair.top == @taxonomy.current_id(top) and pair.bottom == @taxonomy.current_id(bottom)
  }

  ends = @taxonomy.nodes_of([top, bottom])
  @numbered.stretch(ends[0], ends[1]) catch _ {
    fail NotAnAncestor { top: @taxonomy.id_of(ends[0]), bottom: @taxonomy.id_of(ends[1]) }
  }
}

// Builds the skeleton of some entries, in which each edge has the summary of the stretch that it
// replaces.
pub fn SummarizedTaxonomy.skeleton(self, chosen: [Id]) -> TaxonomySkeleton<Id, Summary>
    fails UnknownIds<Id> {
  claim succeeds == @taxonomy.has_all(chosen)
  claim if fails refusal { @taxonomy.is_refusal_of(refusal, chosen) }
  claim if succeeds { @taxonomy.is_skeleton_of(result, chosen) }
  claim if succeeds and @is_valid() {
    every member in result.members {
      if member.edge is some(edge) { @summarizes(edge.summary, edge.parent, member.node) }
    }
  }

  @taxonomy.skeleton_by_nodes(chosen, (top, bottom) => {
    summary = @numbered.stretch(top, bottom) catch _ { panic("an edge is a stretch") }
    summary else panic("an edge has two different ends")
  })
}
