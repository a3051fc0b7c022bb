#!/bin/sh
# Adds the package to a new project as README.md says, and releases each of README.md's examples
# there. The released program has to print what README.md shows.
set -eu

package=$PWD
project=$(mktemp -d)
trap 'rm -rf "$project"' EXIT
cd "$project"

# Prints README.md's nth block of a language.
block() {
  awk -v fence='```'"$1" -v wanted="$2" '
    /^```/ { is_inside = ($0 == fence && ++seen == wanted); next }
    is_inside
  ' "$package/README.md"
}

stet new . tool empty
stet add "$package" local/escrow

# This fails if there are no examples.
examples=$(grep -c '^```stet$' "$package/README.md")
for example in $(seq "$examples"); do
  block stet "$example" > src/main.stet
  stet release
  out/main > printed
  block text "$example" | diff - printed
done
