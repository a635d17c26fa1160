#!/bin/sh
# A forest can be a constant in a user's project.
. test/support/user.sh

release_prints '0 3' <<'END'
import local/ancestors { Forest }

const forest = Forest([none, 0, 0, 1])

fn main() {
  Console.print("{forest.common_ancestor(3, 2) else -1} {forest.distance(3, 2) else -1}")
}
END
