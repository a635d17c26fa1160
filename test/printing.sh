#!/bin/sh
# An overlap prints in a user's project, where a package's types that hold text don't by default.
. test/support/user.sh

release_prints 'along("cats", "lynx") apart unrelated' <<END
import local/ancestors { Taxonomy }

fn main() {
  taxonomy = Taxonomy<Text>($cats, $cat_aliases)
  along = taxonomy.overlap(("lion", "lynx"), ("Felidae", "lynx"))
  apart = taxonomy.overlap(("lion", "lion"), ("lynx", "lynx"))
  unrelated = taxonomy.overlap(("lion", "lynx"), ("oak", "oak"))
  Console.print("{along} {apart} {unrelated}")
}
END

release_prints 'along(1, 3)' <<'END'
import local/ancestors { Taxonomy }

fn main() {
  Console.print("{Taxonomy<Int>([(1, none), (2, 1), (3, 1)]).overlap((2, 3), (1, 3))}")
}
END
