import ancestors { InvalidTaxonomy, Taxonomy }
import ./taxa { rows }

test "rows that say the same count once" {
  taxonomy = Taxonomy(rows + [(10090, 40), (1, none), (-5, -5)])
  expect taxonomy.size() == 9 and taxonomy.parent(10090) == 40 and taxonomy.parent(-5) is none
}

test "of the entries whose rows disagree, the lowest is named" {
  expect Taxonomy(rows + [(10090, 500), (40, none)]) fails :rows_disagree(40)
}

test "an unknown parent comes first, and the lowest is named" {
  expect Taxonomy(
    rows + [(10090, 500), (40, none), (20000, 4), (20000, 3), (20001, 2)]
  ) fails :unknown_parent(20000, 3)
}

test "of the entries on a cycle, the lowest is named, and not one that hangs from it" {
  expect Taxonomy<Int>([(1, 8), (8, 7), (7, 8)]) fails :cycle(7)
}

test "a refusal is worded in the caller's ids" {
  expect "{InvalidTaxonomy<Text>.unknown_parent("lion", "")}" == `"lion" has the unknown parent ""`
  expect "{InvalidTaxonomy<Int>.rows_disagree(40)}" == "the rows of 40 disagree about its parent"
  expect "{InvalidTaxonomy<Int>.cycle(-7)}" == "the parent links from -7 lead back to it"
}
