#!/bin/sh
# The README's program that summarizes under `must not panic` is released, with plain and checked
# ids. Each release takes minutes, so run this by hand, from the package's top.
. test/support/user.sh

for type in Text 'Text where 1 <= it.size <= 320' 'Text where it.is_ascii()'; do
  echo "$type"
  sed -n '/^must not panic$/,/^```$/p' "$package/README.md" |
    sed -e '$d' -e "s/^type Name = Text$/type Name = $type/" > "$scratch/example.stet"

  release_prints '4' < "$scratch/example.stet"
done
