#!/bin/sh
# A program that forbids panics is released, whichever plain calls it makes and whatever its ids
# are. Each release proves much of the package again, so run this by hand, from the package's top.
. test/support/user.sh

# Takes the ids' type, and then the ids for cats, lion, lynx, puma, oak and Felidae.
check_ids() {
  echo "$1"
  release_prints '13' <<END
must not panic

import local/ancestors { Taxonomy }

type Id = $1

const cats: Id = $2
const lion: Id = $3
const lynx: Id = $4
const puma: Id = $5
const oak: Id = $6
const felidae: Id = $7

fn main() {
  rows: List<(Id, Id?)> = [(cats, none), (lion, felidae), (lynx, cats), (puma, cats), (oak, none)]
  taxonomy = Taxonomy<Id>(rows, [(felidae, cats)])
  smaller = taxonomy.skeleton([lion, lynx, puma]).dropping([puma])
  answers = [
    taxonomy.size() == 5 and taxonomy.current_id(felidae) == cats,
    taxonomy.depth(lion) == 1 and taxonomy.parent(lion) == cats and taxonomy.root(oak) == oak,
    taxonomy.ancestor(lion, 1) == cats and taxonomy.ancestor_at_depth(lion, 0) == cats,
    taxonomy.common_ancestor(lion, lynx) == cats,
    taxonomy.common_ancestor_of_all([lion, lynx, puma]) == cats,
    taxonomy.is_ancestor(cats, lion) and not taxonomy.are_related(lion, oak),
    taxonomy.distance(lion, lynx) == 2 and taxonomy.path(lion, lynx) == [lion, cats, lynx],
    taxonomy.node_on_path(lion, lynx, 1) == cats and taxonomy.path_has(lion, lynx, cats),
    taxonomy.meeting_point(lion, lynx, puma) == cats,
    taxonomy.overlap((lion, lynx), (felidae, lynx)) == :along(cats, lynx),
    smaller.nodes() == [cats, lion, lynx] and smaller.distance(lion, lynx) == 2,
    smaller.index_of(puma) is none and smaller.member(felidae).node == cats,
    smaller.common_ancestor(lion, lynx) == cats and smaller.is_ancestor(cats, lion),
  ]

  Console.print("{answers.count(is_right => is_right)}")
}
END
}

for type in Text 'Text where 1 <= it.size <= 320' 'Text where it.is_ascii()' 'distinct Text'; do
  check_ids "$type" '"cats"' '"lion"' '"lynx"' '"puma"' '"oak"' '"Felidae"'
done

for type in Int u32 'Int where it % 2 == 0'; do
  check_ids "$type" 2 4 6 8 10 12
done
