// Why the order of the rows and aliases doesn't change what they mean.

part of source

spec fn have_same_links<Id: Ordered + Copy>(a: [(Id, Id)], b: [(Id, Id)]) -> Bool {
  (every link in a { b.has(link) }) and every link in b { a.has(link) }
}

proof fn same_links_lead_alike<Id: Ordered + Copy>(
  a: [(Id, Id)],
  b: [(Id, Id)],
  id: Id,
  steps: Int,
) {
  require have_same_links(a, b)

  claim follow(a, id, steps) == follow(b, id, steps)
  claim chain_end(a, id, steps) == chain_end(b, id, steps)

  prove next(a, id) == next(b, id)

  if steps > 0 and next(a, id) is some(target) { same_links_lead_alike(a, b, target, steps - 1) }
}

proof fn same_links_loop_alike<Id: Ordered + Copy>(a: [(Id, Id)], b: [(Id, Id)], id: Id) {
  require have_same_links(a, b)

  claim leads_back(a, id) == leads_back(b, id)

  prove every steps: Int { follow(a, id, steps) == follow(b, id, steps) } by {
    same_links_lead_alike(a, b, id, steps)
  }
}

pub proof fn order_keeps_meaning<Id: Key + Ordered + Copy + Owned>(a: Source<Id>, b: Source<Id>) {
  require a.is_reordered_as(b)

  claim a.rows.size == b.rows.size and a.aliases.size == b.aliases.size
  claim every id: Id {
    a.is_entry(id) == b.is_entry(id) and a.is_alias(id) == b.is_alias(id)
  }

  claim every id: Id { a.current(id) == b.current(id) } by {
    same_links_lead_alike(a.aliases, b.aliases, id, a.aliases.size)
  }
}

proof fn order_keeps_fault<Id: Key + Ordered + Copy + Owned>(
  a: Source<Id>,
  b: Source<Id>,
  fault: InvalidTaxonomy<Id>,
) {
  require a.is_reordered_as(b)

  claim if a.has_fault(fault) { b.has_fault(fault) }

  order_keeps_meaning(a, b)
  prove have_same_links(a.links(), b.links())

  // Only these two kinds take an induction.
  if fault is :alias_loop(id) { same_links_loop_alike(a.aliases, b.aliases, id) }
  if fault is :cycle(id) { same_links_loop_alike(a.links(), b.links(), id) }
}

pub proof fn order_keeps_refusal<Id: Key + Ordered + Copy + Owned>(
  a: Source<Id>,
  b: Source<Id>,
  fault: InvalidTaxonomy<Id>,
) {
  require a.is_reordered_as(b),
    max(a.rows.size, a.aliases.size) <= order.max_nodes,
    a.is_right_refusal(fault)

  claim not b.is_sound()
  claim every other: InvalidTaxonomy<Id> {
    if b.is_right_refusal(other) { other == fault }
  } by {
    order_keeps_fault(b, a, other)
  }
}
