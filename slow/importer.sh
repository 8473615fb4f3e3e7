#!/bin/sh
# Adds the package to a new project, as a user would. It has to come with no warning about guards,
# and the README's example has to run, and pass `stet prove` there.
set -eu

package=$(cd "$(dirname "$0")/.." && pwd)
project=$(mktemp -d)
trap 'rm -rf "$project"' EXIT
cd "$project"

stet new . tool empty > /dev/null
stet add "$package" local/oddones > added.txt 2>&1 || { cat added.txt; exit 1; }
if grep -i 'unproved\|not proved' added.txt; then exit 1; fi

rm -f src/main.tests
sed -n '/^```stet$/,/^```$/p' "$package/README.md" | grep -v '^```' > src/main.stet
test "$(stet run src/main.stet)" = 'd | log: "debug" -> "info"'
stet prove
