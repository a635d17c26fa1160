import ancestors { InvalidTaxonomy, Taxonomy }
import random
import ./samples { Shape }
import ./taxa { aliases, rows }
import ./taxonomy_model { Fault, Source }

test "rows and aliases that say the same count once" {
  taxonomy = Taxonomy(rows + [(10090, 41), (1, none), (-5, -5)], aliases + [(41, 40)])
  expect taxonomy.size() == 9 and taxonomy.parent(10090) == 40 and taxonomy.parent(-5) is none
}

test "of the entries whose rows disagree, the lowest is named" {
  expect Taxonomy(rows + [(10090, 500), (40, none)], aliases) fails :rows_disagree(40)
}

test "an unknown parent comes first, and the lowest is named" {
  extra: List<(Int, Int?)> = [(10090, 500), (40, none), (20000, 4), (20000, 3), (20001, 2)]
  expect Taxonomy(rows + extra, aliases) fails :unknown_parent(20000, 3)
}

test "of the entries on a cycle, the lowest is named, and not one that hangs from it" {
  expect Taxonomy<Int>([(1, 8), (8, 7), (7, 8)]) fails :cycle(7)
}

test "an alias can make an entry its own parent, or close a cycle" {
  expect Taxonomy<Int>([(5, 6)], [(6, 5)]).parent(5) is none
  expect Taxonomy<Int>([(1, 7), (7, 8), (8, 6)], [(6, 7)]) fails :cycle(7)
}

test "each kind of bad alias comes before the next" {
  var bad: List<(Int, Int)> = [(2, 4), (4, 3), (3, 4)]
  expect Taxonomy(rows, bad) fails :alias_loop(3)
  bad += [(8, 9), (9, 99)]
  expect Taxonomy(rows, bad) fails :unknown_target(9, 99)
  bad += [(12, 1), (12, 40)]
  expect Taxonomy(rows, bad) fails :two_targets(12)
  bad += [(500, 40)]
  expect Taxonomy(rows, bad) fails :alias_has_row(500)
}

test "an alias can be a loop by itself, and its targets are compared as written" {
  expect Taxonomy(rows + [(2, 99)], [(3, 3)]) fails :alias_loop(3)
  expect Taxonomy(rows, aliases + [(70, 9606)]) fails :two_targets(70)
}

test "the lowest text is the lowest by its bytes" {
  // Some of these pairs would be the other way round by length, by case or in UTF-16.
  (low, high) = each(("", "a"), ("Z", "a"), ("aa", "b"), ("z", "é"), ("\u{ffff}", "\u{10000}"))
  expect Taxonomy<Text>([(high, low), (low, high)]) fails :cycle(id) and id == low
}

test "a refusal is worded in the caller's ids" {
  faults: List<InvalidTaxonomy<Text>> = [
    :alias_has_row("a"),
    :two_targets("a"),
    :unknown_target("a", "b"),
    :alias_loop("a"),
    :unknown_parent("a", ""),
    :rows_disagree("a"),
    :cycle("a"),
    :too_many_ids,
  ]

  expect faults.map(fault => "{fault}") == [
    `the alias "a" also has a row`,
    `the alias "a" has two different targets`,
    `the alias "a" has the unknown target "b"`,
    `the targets from the alias "a" lead back to it`,
    `"a" has the unknown parent ""`,
    `the rows of "a" disagree about its parent`,
    `the parent links from "a" lead back to it`,
    "there are more than 4,294,967,295 entries or aliases",
  ]
}

fn in_model_terms<Id: Owned + Copy>(fault: InvalidTaxonomy<Id>) -> Fault<Id> {
  match fault {
    :alias_has_row(alias) => :alias_has_row(alias)
    :two_targets(alias) => :two_targets(alias)
    :unknown_target(alias, target) => :unknown_target(alias, target)
    :alias_loop(alias) => :alias_loop(alias)
    :unknown_parent(id, parent) => :unknown_parent(id, parent)
    :rows_disagree(id) => :rows_disagree(id)
    :cycle(id) => :cycle(id)
    :too_many_ids => panic("these samples are small")
  }
}

fn check_source<Id: Key + Ordered + Copy + Owned>(source: Source<Id>, ids: [Id]) {
  taxonomy = Taxonomy(source.rows, source.aliases) catch fault {
    expect in_model_terms(fault) == source.first_fault()
    return
  }

  expect source.first_fault() is none
  for id in ids {
    expect taxonomy.current_id(id) == source.current(id)
    if source.current(id) is not none { expect taxonomy.parent(id) == source.parent(id) }
  }
}

test "any three rows and aliases over three ids are taken or refused as the model says" {
  // A line is a row if its code is under 12, and an alias otherwise. Every order is tried.
  first = each(0..21)
  for code in 0..21 * 21 {
    var source = Source<Int> { rows: [], aliases: [] }
    for line in [first, code / 21, code % 21] {
      if line < 12 {
        source.rows.push((line % 3, if line < 9 { line / 3 } else { none }))
      } else {
        source.aliases.push((line % 3, line / 3 - 4))
      }
    }

    check_source(source, [0, 1, 2])
  }
}

// The faults pile up, from the last kind to the first, so that each kind has its turn.
fn check_damage<Id: Key + Ordered + Copy + Owned>(
  shape: Shape,
  size: Size,
  seed: Int,
  id_for: fn(Int) -> Id,
) {
  sample = taxa.sample(shape, size, seed, id_for)
  var source = Source { rows: sample.rows, aliases: sample.aliases }, rng = random.new(seed)
  known = sample.names.flatten()
  for step in 0..14 {
    entry = sample.ids[rng.below(size)]
    alias = sample.aliases[rng.below(sample.aliases.size)].0
    other = known[rng.below(known.size)]
    unknown = id_for(1000 + rng.below(3))
    match step / 2 {
      0 => source.rows = source.rows.map(row => if row.0 == entry { (entry, other) } else { row })
      1 => source.rows.push((entry, other))
      2 => source.rows.push((entry, unknown))
      3 | 4 => {
        target = if step < 8 { sample.aliases[rng.below(sample.aliases.size)].0 } else { unknown }
        source.aliases.retain(pair => pair.0 != alias)
        source.aliases.push((alias, target))
      }
      5 => source.aliases.push((alias, other))
      else => source.aliases.push((entry, other))
    }

    rng.shuffle(edit source.rows)
    rng.shuffle(edit source.aliases)
    check_source(source, known + [unknown])
  }
}

test "a damaged taxonomy is refused for its first fault" (shape: Shape, size: u8, seed: Int) {
  check_damage(shape, Int(size) % 16 + 1, seed, taxa.sparse_id)
  check_damage(shape, Int(size) % 16 + 1, seed, taxa.text_id)
}
