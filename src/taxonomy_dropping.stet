// Dropping entries from a taxonomy's skeleton, which needs only the ids that the skeleton keeps.

part of ancestors

// The skeleton of the chosen entries that aren't in a list, as for `Skeleton.dropping`. Its edges
// have a length, and no other summary. This fails for all of the ids that aren't members.
pub fn TaxonomySkeleton.dropping(self, dropped: [Id]) -> TaxonomySkeleton<Id, ()>
    fails NotInSkeleton<Id> {
  claim never panics
  claim terminates
  claim succeeds == every id in dropped { @has(id) }
  claim if fails refusal { @is_refusal_of(refusal, dropped) }
  claim if succeeds { @leaves(result, dropped) }

  @without(dropped, (_, _) => ())
}

// The same, but keeps the edges' summaries, and joins them as `Skeleton.dropping_with` does.
pub fn TaxonomySkeleton.dropping_with<Id, Summary: Owned + Copy>(
  self,
  dropped: [Id],
  take combine: fn(Summary, Summary) -> Summary,
) -> TaxonomySkeleton<Id, Summary> fails NotInSkeleton<Id> {
  claim succeeds == every id in dropped { @has(id) }
  claim if fails refusal { @is_refusal_of(refusal, dropped) }
  claim if succeeds { @leaves(result, dropped) }
  claim if succeeds {
    every member in result.members {
      if member.edge is some(edge) {
        @covers(Combiner { combine }, edge.summary, edge.parent, member.node)
      }
    }
  }

  combiner = Combiner { combine }
  @without(dropped, (top, bottom) => {
    way = @numbered.way_down(top, bottom)
    proof ids_keep_way(self, way)
    summary = combiner.join_edges(@members, way)

    // This makes the proof much quicker.
    prove top == bottom or @covers(combiner, summary, @directory.ids[top], @directory.ids[bottom])
    summary
  })
}

// The smaller skeleton, in which each edge has the summary for its two node numbers.
fn TaxonomySkeleton.without<Id, Summary, Other: Owned>(
  self,
  dropped: [Id],
  summary_of: fn(Int, Int) -> Other,
) -> TaxonomySkeleton<Id, Other> fails NotInSkeleton<Id> {
  numbered = @numbered_without(dropped)
  (members, indexes) = members_in_ids(numbered, node => @member_id(node), summary_of)

  // Here the ids came from the old members and not the directory, so this makes the proof quicker.
  prove every i, plain in numbered.members { is_named_member(@directory.ids, plain, members[i]) }
  TaxonomySkeleton { members, numbered, indexes, aliases: @aliases, directory: @directory }
}

fn TaxonomySkeleton.numbered_without(self, dropped: [Id]) -> Skeleton<()> fails NotInSkeleton<Id> {
  claim succeeds == every id in dropped { @has(id) }
  claim if fails refusal { @is_refusal_of(refusal, dropped) }
  claim if succeeds {
    @numbered.original.is_skeleton_of(result, @nodes_left(dropped))
  }

  claim if succeeds {
    every member in result.members { @numbered.has(member.node) }
  }

  nodes = dropped.map(id => @member_node(id) else fail @refusal(dropped))
  prove nodes == dropped.map(id => @taxonomy_node(id))
  @numbered.dropping(nodes) catch _ { fail @refusal(dropped) }
}
