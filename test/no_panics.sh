#!/bin/sh
# A program that forbids panics is released if it builds a taxonomy. slow/no_panics.sh has the
# programs that take longer to prove.
. test/support/user.sh

release_prints '2' <<'END'
must not panic

import local/ancestors { Taxonomy }

fn main() {
  taxonomy = Taxonomy<Int>([(1, none), (2, 1)])
  Console.print("{taxonomy.size()}")
}
END
