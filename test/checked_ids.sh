#!/bin/sh
# A program is released whichever check its ids have.
. test/support/user.sh

copy_helpers tests/combiners.stet
for check in '1 <= it.size <= 320' '1 <= it.size <= 99' 'it.is_ascii()'; do
  echo "Text where $check"
  release_prints '5 ["cats", "lion", "lynx"] 10' <<END
import local/ancestors { Taxonomy }
import ./combiners { add }

type Name = Text where $check

fn main() {
  taxonomy = Taxonomy<Name>($cats, $cat_aliases)
  skeleton = taxonomy.summarize(_ => 10, add).skeleton(["lion", "lynx", "puma"])
  smaller = skeleton.dropping_with(["puma"], add)
  Console.print("{taxonomy.size()} {smaller.nodes()} {smaller.member("lion").edge?.summary else 0}")
}
END
done
