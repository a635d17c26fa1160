// Which ids a taxonomy's refusal names, wherever they're passed.
import ancestors { Taxonomy, UnknownIds }
import ./combiners { add }
import ./taxa { aliases, rows }

// The unknown ones are also node numbers, which mustn't pass for ids.
const unknown: List<Int> = [8, 2, 0]
const known: List<Int> = [70, -5]

fn expect_names<Answer: Owned>(given: [Int], question: fn() -> Answer fails UnknownIds<Int>) {
  var expected = List<Int>()
  for id in given {
    if unknown.has(id) and not expected.has(id) { expected.push(id) }
  }

  if expected.is_empty() {
    expect question() succeeds
  } else {
    expect question() fails UnknownIds { ids } and ids == expected
  }
}

test "a question about one or two ids names each that's unknown" {
  taxonomy = Taxonomy(rows, aliases)
  (a, b, steps) = (each(unknown + known), each(unknown + known), each(-1, 0, 1))
  expect_names([a], () => taxonomy.depth(a))
  expect_names([a], () => taxonomy.parent(a))
  expect_names([a], () => taxonomy.root(a))
  expect_names([a], () => taxonomy.ancestor(a, steps))
  expect_names([a], () => taxonomy.ancestor_at_depth(a, steps))
  expect_names([a, b], () => taxonomy.common_ancestor(a, b))
  expect_names([a, b], () => taxonomy.is_ancestor(a, b))
  expect_names([a, b], () => taxonomy.are_related(a, b))
  expect_names([a, b], () => taxonomy.distance(a, b))
  expect_names([a, b], () => taxonomy.path(a, b))
  expect_names([a, b], () => taxonomy.node_on_path(a, b, steps))
}

test "a question about more ids names each that's unknown" {
  taxonomy = Taxonomy(rows, aliases)
  summarized = taxonomy.summarize(_ => 1, add)
  (a, b) = (each(unknown + known), each(unknown + known))
  for c in unknown + known {
    expect_names([a, b, c], () => taxonomy.path_has(a, b, c))
    expect_names([a, b, c], () => taxonomy.meeting_point(a, b, c))
    expect_names([a, b, c], () => taxonomy.common_ancestor_of_all([a, b, c]))
    expect_names([a, b, c], () => taxonomy.skeleton([a, b, c]))
    expect_names([a, b, c], () => taxonomy.skeleton_with([a, b, c], add))
    expect_names([a, b, c], () => summarized.skeleton([a, b, c]))
    for d in unknown + known {
      expect_names([a, b, c, d], () => taxonomy.overlap((a, b), (c, d)))
    }
  }
}

test "a stretch names each end that's unknown" {
  summarized = Taxonomy(rows, aliases).summarize(_ => 1, add)
  expect summarized.stretch(8, 2) fails UnknownIds { ids: [8, 2] }
  (top, bottom) = each((8, 70), (70, 8), (8, 8))
  expect summarized.stretch(top, bottom) fails UnknownIds { ids: [8] }
}
