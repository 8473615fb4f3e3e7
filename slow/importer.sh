#!/bin/sh
# Adds the package to a new project, as a user would. It has to come with no warning about guards,
# and every program in the README has to print what's shown after it, and pass `stet prove` there.
set -eu

package=$(cd "$(dirname "$0")/.." && pwd)
project=$(mktemp -d)
trap 'rm -rf "$project"' EXIT
cd "$project"

stet new . tool empty > /dev/null
stet add "$package" local/oddones > added.txt 2>&1 || { cat added.txt; exit 1; }
if grep -i 'unproved\|not proved' added.txt; then exit 1; fi

# Prints the README's nth block of code in a language.
block() {
  awk -v opening='```'"$1" -v nth="$2" '
    $0 == "```" { inside = 0 }
    inside { print }
    $0 == opening { inside = ++seen == nth }
  ' "$package/README.md"
}

rm -f src/main.tests
for example in $(seq "$(grep -c '^```stet$' "$package/README.md")"); do
  block stet "$example" > src/main.stet
  stet run src/main.stet > listed.txt
  block text "$example" | diff - listed.txt
  stet prove
done
