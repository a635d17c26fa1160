#!/bin/sh
# Overlaps and numbered members print in a user's project, where a package's types that hold text
# don't by default.
. test/support/user.sh

release_prints 'along("cats", "lynx") apart unrelated' <<END
import local/ancestors { Taxonomy }

fn main() {
  taxonomy = Taxonomy<Text>($cats, $cat_aliases)
  along = taxonomy.overlap(("lion", "lynx"), ("Felidae", "lynx"))
  apart = taxonomy.overlap(("lion", "lion"), ("lynx", "lynx"))
  unrelated = taxonomy.overlap(("lion", "lynx"), ("oak", "oak"))
  Console.print("{along} {apart} {unrelated}")
}
END

release_prints 'along(1, 3)' <<'END'
import local/ancestors { Taxonomy }

fn main() {
  Console.print("{Taxonomy<Int>([(1, none), (2, 1), (3, 1)]).overlap((2, 3), (1, 3))}")
}
END

release_prints 'along(1, 5)
Member { node: 0, is_chosen: false, level: 0, edge: none }
Member { node: 8, is_chosen: true, level: 1, edge: some(Edge { parent: 0, length: 3, summary: () }) }' <<'END'
import local/ancestors { Forest }

fn main() {
  forest = Forest([none, 0, 0, 1, 1, 2, 3, 5, 5, none, 9])
  skeleton = forest.skeleton([6, 4, 8])
  Console.print("{forest.overlap((6, 7), (8, 4))}")
  Console.print("{skeleton.member(0)}")
  Console.print("{skeleton.member(8)}")
}
END
