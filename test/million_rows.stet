// Indexes or refuses a million rows with 100,000 aliases in one chain, and then asks about them.
import ancestors { Taxonomy }
import random
import ../tests/combiners { add }
import ./support/checks { Mismatch, confirm, timed }

const size = 1_000_000
const alias_count = 100_000

// Each job takes a second or so. One that kept scanning or copying would take many minutes.
const time_limit = 60s

fn refusal<Id: Key + Ordered + Copy + Owned + Shown>(
  rows: [(Id, Id?)],
  aliases: [(Id, Id)],
) -> Text {
  _ = Taxonomy(rows, aliases) catch fault { return "{fault}" }
  "accepted"
}

// The entries 0, 1000, 2000 and so on form one line, and the aliases lead to its lowest.
fn check_line<Id: Key + Ordered + Copy + Owned + Shown>(id: fn(Int) -> Id, first_in_loop: Str) {
  var rows = List<(Id, Id?)>.filled_by(size, i => (id(1000 * i), id(1000 * max(i - 1, 0))))
  var aliases = List.filled_by(alias_count - 1, j => (id(-j - 2), id(-j - 1))), rng = random.new(1)
  rng.shuffle(edit rows)
  rng.shuffle(edit aliases)

  (oldest, lowest) = (id(-alias_count), id(999_999_000))
  taxonomy = timed("index", time_limit, () => Taxonomy(rows, aliases + [(id(-1), lowest)]))
  confirm(taxonomy.size() == size and taxonomy.depth(oldest) == 999_999, "depth")
  confirm(taxonomy.path(oldest, id(0))?.size == size, "path")

  skeleton = taxonomy.skeleton([oldest, id(5000)])
  confirm(skeleton.nodes() == [id(5000), lowest], "skeleton's members")
  confirm(skeleton.member(oldest).edge?.length == 999_994, "skeleton's edge")

  check_speed(taxonomy, id)
  looped = timed("refuse a loop", time_limit, () => refusal(rows, aliases + [(id(-1), oldest)]))
  confirm(looped == "the targets from the alias {first_in_loop} lead back to it", looped)

  // With the root under the oldest alias, every entry is on one cycle.
  rows = rows.map(row => if row.0 == id(0) { (id(0), oldest) } else { row })
  cyclic = timed("refuse a cycle", time_limit, () => refusal(rows, aliases + [(id(-1), lowest)]))
  confirm(cyclic.starts_with("the parent links from"), cyclic)
}

fn check_speed<Id: Key + Ordered + Copy + Owned>(taxonomy: Taxonomy<Id>, id: fn(Int) -> Id) {
  summarized = timed("summarize", time_limit, () => taxonomy.summarize(_ => 1, add))
  timed("build and question 100,000 skeletons", time_limit, () => {
    for i in 1..=alias_count {
      (top, alias) = (id(1000 * i), id(-i))
      length = size - 1 - i
      confirm(taxonomy.skeleton([alias, top]).distance(top, alias) == length, "distance")
      confirm(summarized.skeleton([alias, top]).member(alias).edge?.summary == length, "summary")
    }
  })

  everything = List.filled_by(size, i => id(1000 * i))
  whole = timed("choose every entry", time_limit, () => summarized.skeleton(everything))
  confirm(whole.nodes() == everything, "whole skeleton")

  ends =
    timed("drop all but two", time_limit, () => whole.dropping_with(everything[1..size - 1], add))
  confirm(ends.nodes() == [id(0), everything[size - 1]], "members after a drop")
  confirm(ends.member(id(-1)).edge?.summary == size - 1, "summary after a drop")
  rest = timed("drop one", time_limit, () => whole.dropping_with([id(-1)], add))
  confirm(rest.nodes() == everything[..size - 1], "members after dropping an alias")
  timed("drop from a small skeleton 100,000 times", time_limit, () => {
    for i in 1..=alias_count {
      confirm(ends.dropping([id(-i)]).members.size == 1, "small drop")
    }
  })

  strangers = List.filled_by(size, i => id(1000 * i + 1))
  named = timed(
    "name a million unknown ids",
    time_limit,
    () => unknown_among(taxonomy, strangers + strangers),
  )
  confirm(named == strangers, "unknown ids")
}

fn unknown_among<Id: Key + Ordered + Copy + Owned>(taxonomy: Taxonomy<Id>, ids: [Id]) -> List<Id> {
  _ = taxonomy.skeleton(ids) catch refused { return refused.ids }
  []
}

fn main() {
  Console.print("numbers")
  check_line(number => number, "-100000")
  Console.print("numbers that only differ in their high bits")
  check_line(number => number * (1 << 32), "{-alias_count * (1 << 32)}")
  Console.print("text")
  check_line(number => "urn:example:taxonomy:{number}", `"urn:example:taxonomy:-1"`) catch fault {
    fail Mismatch { what: "{fault}" }
  }
}
