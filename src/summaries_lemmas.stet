// Why each hop's summary covers just the stretch that it spans.

part of ancestors

// The same as `summarizes`, for positions, and only if they're the ends of a stretch.
spec fn Hops.summarizes_between(
  self,
  forest: Forest,
  summary: Summary,
  top: Int,
  bottom: Int,
) -> Bool {
  0 <= top < bottom < forest.size()
    and forest.chains.is_above(top, bottom)
    and @summarizes(forest, summary, forest.nodes[top], forest.nodes[bottom])
}

spec fn Hops.are_true(self, forest: Forest) -> Bool {
  every at in 0..@ways_up.size { @are_true_at(forest, at) }
}

spec fn Hops.are_true_at(self, forest: Forest, at: Int) -> Bool {
  some(some(ways)) = @ways_up.get(at) else return forest.chains.parent(at) is none
  forest.chains.parent(at) == Int(ways.edge.top)
    and @summarizes_between(forest, ways.edge.summary, ways.edge.top, at)
    and @summarizes_between(forest, ways.shortcut.summary, ways.shortcut.top, at)
}

// What `shortcut_from` may return. Which of the three it chooses only matters for speed.
spec fn Hops.is_shortcut_from(self, edge: Hop<Summary>, shortcut: Hop<Summary>) -> Bool {
  if identical(shortcut, edge) { return true }

  some(some(WaysUp { shortcut: near, .. })) = @ways_up.get(edge.top) else return false
  if shortcut.top == near.top and @combines_to(near.summary, edge.summary, shortcut.summary) {
    return true
  }

  some(some(WaysUp { shortcut: far, .. })) = @ways_up.get(near.top) else return false
  shortcut.top == far.top
    and @combiner.join(far.summary, near.summary) returns _
    and @combines_to(@combiner.join(far.summary, near.summary), edge.summary, shortcut.summary)
}

proof fn stretches_join<Summary: Owned + Copy>(
  forest: Forest,
  hops: Hops<Summary>,
  upper: Summary,
  lower: Summary,
  whole: Summary,
  top: Int,
  middle: Int,
  bottom: Int,
) {
  claim if hops.summarizes_between(forest, upper, top, middle)
      and hops.summarizes_between(forest, lower, middle, bottom)
      and hops.combines_to(upper, lower, whole) {
    hops.summarizes_between(forest, whole, top, bottom)
  }

  chains.above_is_transitive(forest.chains, top, middle, bottom)
}

spec fn Hops.is_one_more_than(self, before: Hops<Summary>) -> Bool {
  identical(@combiner, before.combiner)
    and @ways_up.size == before.ways_up.size + 1
    and every at, ways in before.ways_up { identical(@ways_up[at], ways) }
}

proof fn summary_stays_true<Summary: Owned + Copy>(
  forest: Forest,
  before: Hops<Summary>,
  hops: Hops<Summary>,
  summary: Summary,
  top: Int,
  bottom: Int,
) {
  require hops.is_one_more_than(before)

  decreases forest.rank(bottom) - forest.rank(top)
  claim if before.summarizes(forest, summary, top, bottom) {
    hops.summarizes(forest, summary, top, bottom)
  }

  prove every middle in 0..forest.size() {
    every part: Summary {
      if forest.has(bottom)
          and forest.is_strictly_above(top, middle)
          and forest.is_strictly_above(middle, bottom) {
        (not before.summarizes(forest, part, top, middle)
            or hops.summarizes(forest, part, top, middle))
          and (not before.summarizes(forest, part, middle, bottom)
            or hops.summarizes(forest, part, middle, bottom))
      }
    }
  } by {
    summary_stays_true(forest, before, hops, part, top, middle)
    summary_stays_true(forest, before, hops, part, middle, bottom)
  }
}

proof fn new_hops_are_true<Summary: Owned + Copy>(
  forest: Forest,
  before: Hops<Summary>,
  hops: Hops<Summary>,
) {
  spec at = before.ways_up.size

  require before.are_true(forest), hops.is_one_more_than(before), at < forest.size()
  require match hops.ways_up[at] {
    some(ways) => forest.chains.parent(at) == Int(ways.edge.top)
      and before.is_shortcut_from(ways.edge, ways.shortcut)
    none => forest.chains.parent(at) is none
  }

  claim hops.are_true(forest)

  // Both of an earlier position's hops stay true.
  prove every done in 0..at { hops.are_true_at(forest, done) } by {
    prove before.are_true_at(forest, done)
    if before.ways_up[done] is some(WaysUp { edge, shortcut }) {
      summary_stays_true(
        forest,
        before,
        hops,
        edge.summary,
        forest.nodes[edge.top],
        forest.nodes[done],
      )
      summary_stays_true(
        forest,
        before,
        hops,
        shortcut.summary,
        forest.nodes[shortcut.top],
        forest.nodes[done],
      )
    }
  }

  // A new shortcut is the new edge, or joins one or two earlier shortcuts to it.
  if hops.ways_up[at] is some(WaysUp { edge, shortcut }) {
    prove hops.summarizes_between(forest, edge.summary, edge.top, at)
    if not identical(shortcut, edge)
        and before.ways_up.get(edge.top) is some(some(WaysUp { shortcut: near, .. })) {
      spec whole = shortcut.summary
      prove hops.are_true_at(forest, edge.top)
      if shortcut.top == near.top and hops.combines_to(near.summary, edge.summary, whole) {
        stretches_join(forest, hops, near.summary, edge.summary, whole, near.top, edge.top, at)
      } else if before.ways_up.get(near.top) is some(some(WaysUp { shortcut: far, .. })) {
        prove hops.are_true_at(forest, near.top)
        spec both = hops.combiner.join(far.summary, near.summary)
        stretches_join(forest, hops, far.summary, near.summary, both, far.top, near.top, edge.top)
        stretches_join(forest, hops, both, edge.summary, whole, far.top, edge.top, at)
      }
    }
  }

  // So the new position's hops are true too.
  prove hops.are_true_at(forest, at)
}
