#!/bin/sh
# The README's first program prints just what the README says.
. test/support/user.sh

# Prints the README's first block of code in the given language.
first_block() {
  awk -v fence="\`\`\`$1" '$0 == fence { inside = 1; next } inside && /^```/ { exit } inside' \
    "$package/README.md"
}

first_block stet > "$scratch/example.stet"
release_prints "$(first_block text)" < "$scratch/example.stet"
