// Facts about a forest's skeletons, restated for ids.

part of ancestors

proof fn choice_is_kept<Id: Key + Ordered + Copy + Owned, Summary: Owned>(
  taxonomy: Taxonomy<Id>,
  skeleton: TaxonomySkeleton<Id, Summary>,
  chosen: [Id],
) {
  require taxonomy.is_skeleton_of(skeleton, chosen)

  claim every i, id in chosen { skeleton.has(id) } by {
    prove chosen.map(other => taxonomy.node(other))[i] == taxonomy.node(id)
    prove taxonomy.forest.fork_of(taxonomy.node(id), taxonomy.node(id)) == taxonomy.node(id)
  }
}

proof fn ids_keep_way<Id: Key + Ordered + Copy + Owned, Summary: Owned>(
  skeleton: TaxonomySkeleton<Id, Summary>,
  way: [Int],
) {
  claim if is_way_down(way, skeleton.numbered.members) { is_way_down(way, skeleton.members) }
}
