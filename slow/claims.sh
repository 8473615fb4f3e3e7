#!/bin/sh
# A user's own claims about code that calls the package have to be proved, so that it's released.
set -eu

package=$(cd "$(dirname "$0")/.." && pwd)
project=$(mktemp -d)
trap 'rm -rf "$project"' EXIT
cd "$project"

stet new . tool empty > /dev/null
stet add "$package" local/oddones > added.txt 2>&1 || { cat added.txt; exit 1; }
rm -f added.txt src/main.tests

# Proves and releases the program that's on standard input.
release() {
  cat > src/main.stet
  stet prove
  stet prove --thorough
  stet release
}

release <<'END'
import local/oddones { Record }

fn count(copies: [Record]) -> Int {
  claim never panics

  report = oddones.compare(copies) catch _ { return 0 }
  report.groups.size
}

fn main() { Console.print("{count([])}") }
END

release <<'END'
import local/oddones { Record }

fn count(copies: [Record]) -> Int {
  claim result == 0 or result == copies.size

  report = oddones.compare(copies) catch _ { return 0 }
  report.comparisons.size
}

fn main() { Console.print("{count([])}") }
END
