#!/bin/sh
# Joins the nodes' numbers as text, for a million nodes, and checks the memory that it takes. It's a
# user's project, since a program in this one would need `summarize` proved for Text too.
. test/support/user.sh

copy_helpers tests/combiners.stet test/support/checks.stet test/support/memory.stet
release_prints '' <<'END'
import local/ancestors { Forest }
import ./checks { confirm }
import ./combiners { end_to_end }
import ./memory

const megabyte_limit = 400

// A line of nodes, with short lines hanging from its last.
fn broom(line_size: Size, twig_count: Size, twig_size: Size) -> List<Int?> {
  List<Int?>.filled_by(line_size + twig_count * twig_size, node => {
    if node == 0 { return none }
    if node >= line_size and (node - line_size) % twig_size == 0 { line_size - 1 } else { node - 1 }
  })
}

fn check(what: Str, parents: [Int?], bottom: Size, text_size: Size) {
  summarized = Forest(parents).summarize(node => "{node}", end_to_end)
  text = summarized.stretch(0, bottom) else ""
  expected = List.filled_by(bottom, i => "{i + 1}").join("")
  confirm(text == expected and text.size == text_size, "the stretch of {what}")

  peak = memory.peak()
  confirm(peak < megabyte_limit, "{peak} MB for {what}")
}

fn main() {
  check("leaves under 1,023 nodes", broom(1023, 1_000_000, 1), 1023, 2985)
  check("leaves under 2,047 nodes", broom(2047, 1_000_000, 1), 2047, 7081)
  check("twigs under 1,022 nodes", broom(1022, 500_000, 2), 1023, 2985)
  check("a single line", broom(1_000_000, 0, 1), 1023, 2985)
}
END
