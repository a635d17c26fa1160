# Helpers for scripts that try the package from a user's own project. They start at the package's
# top, and this leaves them in a new project that has added it.
set -eu

package=$PWD
scratch=$(mktemp -d)
trap 'rm -rf "$scratch"' EXIT

quietly() {
  "$@" > "$scratch/log" 2>&1 || { cat "$scratch/log"; exit 1; }
}

# Copies some of the package's test helpers into the project, for its program to import.
copy_helpers() {
  for helper in "$@"; do cp "$package/$helper" src/; done
}

# Releases the program on standard input, and checks that it prints the given text.
release_prints() {
  cat > src/main.stet
  quietly stet release
  printed=$(out/main)
  if [ "$printed" != "$1" ]; then
    printf 'It should print:\n%s\nBut it prints:\n%s\n' "$1" "$printed"
    exit 1
  fi
}

cats='[("cats", none), ("lion", "Felidae"), ("lynx", "cats"), ("puma", "cats"), ("oak", none)]'
cat_aliases='[("Felidae", "cats")]'

quietly stet new "$scratch/user" tool empty
cd "$scratch/user"
quietly stet add "$package" local/ancestors
