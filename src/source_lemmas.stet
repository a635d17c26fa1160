// Why following links between ids is the same as following them between their nodes.

part of source

// Whether `numbered` has the same links, apart from those that lead out of the directory.
spec fn are_numbered<Id: Key + Ordered + Copy + Owned>(
  links: [(Id, Id)],
  names: Directory<Id>,
  numbered: [Int?],
) -> Bool {
  numbered.size == names.ids.size
    and (every link in links { names.is_own(link.0) })
    and every node, id in names.ids {
      if next(links, id) is some(target) and names.is_own(target) {
        numbered[node] == names.find(target)
      } else {
        numbered[node] is none
      }
    }
}

proof fn follow_matches<Id: Key + Ordered + Copy + Owned>(
  links: [(Id, Id)],
  names: Directory<Id>,
  numbered: [Int?],
  node: Int,
  steps: Int,
  end: Int,
) {
  require are_numbered(links, names, numbered), 0 <= node < numbered.size, 0 <= end < numbered.size

  claim (follow(links, names.ids[node], steps) == names.ids[end])
    == (order.follow(numbered, node, steps) == end)

  if steps > 0 and numbered[node] is some(parent) {
    follow_matches(links, names, numbered, parent, steps - 1, end)
  }
}

proof fn cycles_match<Id: Key + Ordered + Copy + Owned>(
  links: [(Id, Id)],
  names: Directory<Id>,
  numbered: [Int?],
) {
  require are_numbered(links, names, numbered)

  claim every id: Id {
    if leads_back(links, id) { names.is_own(id) }
  }

  claim every node, id in names.ids {
    leads_back(links, id) == order.is_on_cycle(numbered, node)
  } by {
    prove every steps: Int {
      (follow(links, id, steps) == id) == (order.follow(numbered, node, steps) == node)
    } by {
      follow_matches(links, names, numbered, node, steps, node)
    }

    prove every steps: Int {
      if steps > 0 and order.follow(numbered, node, steps) == node {
        order.is_on_cycle(numbered, node)
      }
    } by {
      order.any_return_is_a_cycle(numbered, node, steps)
    }
  }
}

// In the forest of the aliases, each is the child of its target.
proof fn chain_ends_at_root<Id: Key + Ordered + Copy + Owned>(
  links: [(Id, Id)],
  names: Directory<Id>,
  numbered: [Int?],
  chains: Forest,
  node: Int,
  limit: Int,
) {
  require are_numbered(links, names, numbered), chains.size() == numbered.size
  require every other, link in numbered { chains.link(other) == link }
  require every id in names.ids { next(links, id) is not none }
  require chains.has(node), limit > chains.depth_of(node)
  decreases limit

  claim chains.follow(node, chains.depth_of(node)) is some(root)
    and chains.has(root)
    and next(links, names.ids[root]) == chain_end(links, names.ids[node], limit)
    and not names.is_own(chain_end(links, names.ids[node], limit))

  if chains.link(node) is some(parent) {
    chain_ends_at_root(links, names, numbered, chains, parent, limit - 1)
  }
}

proof fn chain_stays_ended<Id: Ordered + Copy>(links: [(Id, Id)], id: Id, limit: Int) {
  require limit >= 0

  claim if next(links, chain_end(links, id, limit)) is none {
    chain_end(links, id, limit + 1) == chain_end(links, id, limit)
  }

  if limit > 0 and next(links, id) is some(target) { chain_stays_ended(links, target, limit - 1) }
}

proof fn aliases_agree_with_targets<Id: Key + Ordered + Copy + Owned>(given: Source<Id>) {
  require every pair in given.aliases { next(given.aliases, pair.0) == pair.1 }
  require every pair in given.aliases { not given.is_alias(given.current(pair.0)) }

  claim every pair in given.aliases { given.current(pair.0) == given.current(pair.1) } by {
    chain_stays_ended(given.aliases, pair.1, given.aliases.size - 1)
  }
}

proof fn lowest_loop_is_first<Id: Key + Ordered + Copy + Owned>(
  given: Source<Id>,
  retired: Directory<Id>,
  links: [Int?],
) {
  require given.is_sound_up_to(3),
    retired.is_in_order(),
    are_numbered(given.aliases, retired, links)

  claim if order.is_forest(links) { given.is_sound_up_to(4) }
  claim every node, alias in retired.ids {
    if order.is_first_fault(links, :cycle(node)) { given.is_right_refusal(:alias_loop(alias)) }
  }

  cycles_match(given.aliases, retired, links)
}
