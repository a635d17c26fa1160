// Why following links between ids is the same as following them between their nodes.

part of source

// Whether `numbered` has the same links, apart from those that lead out of the directory.
spec fn are_numbered<Id: Key + Ordered + Copy + Owned>(
  links: [(Id, Id)],
  numbering: Directory<Id>,
  numbered: [Int?],
) -> Bool {
  numbered.size == numbering.ids.size
    and (every link in links { numbering.is_own(link.0) })
    and every node, id in numbering.ids {
      if next(links, id) is some(target) and numbering.is_own(target) {
        numbered[node] == numbering.find(target)
      } else {
        numbered[node] is none
      }
    }
}

proof fn follow_matches<Id: Key + Ordered + Copy + Owned>(
  links: [(Id, Id)],
  numbering: Directory<Id>,
  numbered: [Int?],
  node: Int,
  steps: Int,
  end: Int,
) {
  require are_numbered(links, numbering, numbered),
    0 <= node < numbered.size,
    0 <= end < numbered.size

  claim (follow(links, numbering.ids[node], steps) == numbering.ids[end])
    == (order.follow(numbered, node, steps) == end)

  if steps > 0 and numbered[node] is some(parent) {
    follow_matches(links, numbering, numbered, parent, steps - 1, end)
  }
}

proof fn cycles_match<Id: Key + Ordered + Copy + Owned>(
  links: [(Id, Id)],
  numbering: Directory<Id>,
  numbered: [Int?],
) {
  require are_numbered(links, numbering, numbered)

  claim every id: Id {
    if leads_back(links, id) { numbering.is_own(id) }
  }

  claim every node, id in numbering.ids {
    leads_back(links, id) == order.is_on_cycle(numbered, node)
  } by {
    prove every steps: Int {
      (follow(links, id, steps) == id) == (order.follow(numbered, node, steps) == node)
    } by {
      follow_matches(links, numbering, numbered, node, steps, node)
    }

    prove every steps: Int {
      if steps > 0 and order.follow(numbered, node, steps) == node {
        order.is_on_cycle(numbered, node)
      }
    } by {
      order.any_return_is_a_cycle(numbered, node, steps)
    }
  }
}

// In the forest of the aliases, each is the child of its target.
proof fn chain_ends_at_root<Id: Key + Ordered + Copy + Owned>(
  links: [(Id, Id)],
  numbering: Directory<Id>,
  numbered: [Int?],
  alias_forest: Forest,
  node: Int,
  limit: Int,
) {
  require are_numbered(links, numbering, numbered), alias_forest.size() == numbered.size
  require every other, link in numbered { alias_forest.link(other) == link }
  require every id in numbering.ids { next(links, id) is not none }
  require alias_forest.has(node), limit > alias_forest.depth_of(node)
  decreases limit

  claim alias_forest.follow(node, alias_forest.depth_of(node)) is some(root)
    and alias_forest.has(root)
    and next(links, numbering.ids[root]) == chain_end(links, numbering.ids[node], limit)
    and not numbering.is_own(chain_end(links, numbering.ids[node], limit))

  if alias_forest.link(node) is some(parent) {
    chain_ends_at_root(links, numbering, numbered, alias_forest, parent, limit - 1)
  }
}

proof fn chain_stays_ended<Id: Ordered + Copy>(links: [(Id, Id)], id: Id, limit: Int) {
  require limit >= 0

  claim if next(links, chain_end(links, id, limit)) is none {
    chain_end(links, id, limit + 1) == chain_end(links, id, limit)
  }

  if limit > 0 and next(links, id) is some(target) { chain_stays_ended(links, target, limit - 1) }
}

proof fn aliases_agree_with_targets<Id: Key + Ordered + Copy + Owned>(given: Source<Id>) {
  require every pair in given.aliases { next(given.aliases, pair.0) == pair.1 }
  require every pair in given.aliases { not given.is_alias(given.current(pair.0)) }

  claim every pair in given.aliases { given.current(pair.0) == given.current(pair.1) } by {
    chain_stays_ended(given.aliases, pair.1, given.aliases.size - 1)
  }
}

proof fn lowest_loop_is_first<Id: Key + Ordered + Copy + Owned>(
  given: Source<Id>,
  retired: Directory<Id>,
  links: [Int?],
) {
  require given.is_sound_up_to(:unknown_target),
    retired.is_in_order(),
    are_numbered(given.aliases, retired, links)

  claim if order.is_forest(links) { given.is_sound_up_to(:alias_loop) }
  claim every node, alias in retired.ids {
    if order.is_first_fault(links, :cycle(node)) { given.is_right_refusal(:alias_loop(alias)) }
  }

  cycles_match(given.aliases, retired, links)
}

// Whether each link is its row's node, and that of the parent that the row means.
spec fn Source.are_numbered_rows(self, links: [(Int, Int?)], names: Directory<Id>) -> Bool {
  links.size == @rows.size and every i, row in @rows {
    names.find(row.0) == links[i].0
      and names.ids.get(links[i].0) == row.0
      and @is_link_for(row, names, links[i].1)
  }
}

// Whether each node that has links has the parent from one of them, and no other node has a parent.
spec fn are_taken_from(links: [(Int, Int?)], parents: [Int?]) -> Bool {
  (every link in links {
    any kept in links { kept.0 == link.0 and parents.get(link.0) == some(kept.1) }
  })
    and every parent in parents {
      parent is none or any link in links { link.1 == parent }
    }
}

spec fn is_disputed(node: Int, links: [(Int, Int?)], parents: [Int?]) -> Bool {
  any link in links { link.0 == node and parents.get(node) != some(link.1) }
}

// An entry's rows disagree exactly if one of them differs from the one that was kept.
proof fn disputes_are_faults<Id: Key + Ordered + Copy + Owned>(
  given: Source<Id>,
  names: Directory<Id>,
  links: [(Int, Int?)],
  parents: [Int?],
) {
  require given.are_numbered_rows(links, names), are_taken_from(links, parents)

  claim every node, id in names.ids {
    if is_disputed(node, links, parents) { given.has_fault(:rows_disagree(id)) }
  }

  claim every id: Id {
    if given.has_fault(:rows_disagree(id)) {
      names.find(id) is some(node) and is_disputed(node, links, parents)
    }
  }

  // Any two rows that give one node different parents disagree.
  prove every i, row in given.rows {
    every j in 0..links.size {
      if links[i].0 == links[j].0 and links[i].1 != links[j].1 {
        given.has_fault(:rows_disagree(row.0))
      }
    }
  }
}
