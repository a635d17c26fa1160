#!/bin/sh
# A program with no claims or `must` lines is released without proving any of the package's claims.
# A proof might not be found for the program's own types, and its user couldn't mend that.
. test/support/user.sh

copy_helpers tests/combiners.stet
release_prints '18 18 18 18 18 18 18 18 18 18' <<'END'
import local/ancestors { Overlap, Taxonomy, UnknownIds }
import ./combiners { add }

type Name = Text where 1 <= it.size <= 320
type Ascii = Text where it.is_ascii()
type Filled = Text where it.size > 0
type Lower = Text where it == it.lower_ascii() and not it.contains("..")
type Code = distinct Text
type Even = Int where it % 2 == 0

fn prints_like_a_refusal<Id: Copy + Owned + Shown>(from: Id, to: Id) -> Bool {
  overlap: Overlap<Id> = :along(from, to)
  ids = "{UnknownIds<Id> { ids: [from, to] }}".trim_prefix("the taxonomy doesn't have ")
  "{overlap}" == "along({ids})"
}

// Makes every call, and counts the answers that are right.
fn use_all<Id: Key + Ordered + Copy + Owned + Shown>(top: Id, a: Id, b: Id, alias: Id) -> Int {
  {
    taxonomy = Taxonomy<Id>([(top, none), (a, alias), (b, top)], [(alias, top)])
    summarized = taxonomy.summarize(_ => 10, add)
    skeleton = summarized.skeleton([a, b])
    answers = [
      taxonomy.size() == 3 and taxonomy.current_id(alias) == top,
      taxonomy.depth(a) == 1 and taxonomy.parent(a) == top and taxonomy.root(a) == top,
      taxonomy.ancestor(a, 1) == top and taxonomy.ancestor_at_depth(a, 0) == top,
      taxonomy.common_ancestor(a, b) == top and taxonomy.common_ancestor_of_all([a, b]) == top,
      taxonomy.is_ancestor(top, a) and taxonomy.are_related(a, b),
      taxonomy.distance(a, b) == 2 and taxonomy.path(a, b)?.size == 3,
      taxonomy.node_on_path(a, b, 1) == top and taxonomy.path_has(a, b, top),
      taxonomy.meeting_point(a, b, top) == top,
      taxonomy.overlap((a, b), (top, b)) == :along(top, b),
      prints_like_a_refusal(top, b),
      taxonomy.skeleton([a, b]).nodes() == skeleton.nodes(),
      taxonomy.skeleton_with([a, b], (_, _) => 10).members == skeleton.members,
      summarized.stretch(top, a) == 10,
      skeleton.index_of(alias) == 0 and skeleton.member(alias).node == top,
      skeleton.common_ancestor(a, b) == top and skeleton.is_ancestor(top, a),
      skeleton.distance(a, b) == 2,
      skeleton.dropping([a]).members.size == 1,
      skeleton.dropping_with([a], add).members.size == 1,
    ]

    answers.count(is_right => is_right)
  } catch _ { 0 }
}

fn main() {
  counts = [
    use_all<Text>("", "a", "[\"b\"]\n", "old"),
    use_all<Name>("t", "a", "b", "old"),
    use_all<Ascii>("t", "a", "b", "old"),
    use_all<Filled>("t", "a", "b", "old"),
    use_all<Lower>("t", "a", "b", "old"),
    use_all<Code>("t", "a", "b", "old"),
    use_all<Int>(2, 4, 6, 8),
    use_all<u8>(2, 4, 6, 8),
    use_all<u32>(2, 4, 6, 8),
    use_all<Even>(2, 4, 6, 8),
  ]

  Console.print(counts.map(count => "{count}").join(" "))
}
END

if ! stet prove --json 2> /dev/null | grep -q '"all_claims":\[\]'; then
  echo "The release had to prove some of the package's claims:"
  stet prove -v
  exit 1
fi
