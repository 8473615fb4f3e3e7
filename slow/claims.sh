#!/bin/sh
# A user's own claims about code that calls the package have to be proved, so that it's released.
set -eu

package=$(cd "$(dirname "$0")/.." && pwd)
project=$(mktemp -d)
trap 'rm -rf "$project"' EXIT
cd "$project"

stet new . tool empty > /dev/null
stet add "$package" local/oddones > added.txt 2>&1 || { cat added.txt; exit 1; }
rm -f added.txt src/main.tests

# Proves and releases the program that's on standard input.
release() {
  cat > src/main.stet
  stet prove
  stet prove --thorough
  stet release
}

release <<'END'
import local/oddones { Record }

fn count(copies: [Record]) -> Int {
  claim never panics

  report = oddones.compare(copies) catch _ { return 0 }
  report.groups.size
}

fn main() { Console.print("{count([])}") }
END

release <<'END'
import local/oddones { Record }

fn count(copies: [Record]) -> Int {
  claim result == 0 or result == copies.size

  report = oddones.compare(copies) catch _ { return 0 }
  report.comparisons.size
}

fn main() { Console.print("{count([])}") }
END

# This one makes every call, with any arguments, and relies on each part of the report.
release <<'END'
import json
import local/oddones { Declaration, Fields, Group, Options, Record }

fn use_all(copies: [Record], options: Options, declarations: [Declaration]) -> List<Text> {
  claim never panics
  claim terminates

  report = oddones.compare(copies, options, declarations) catch e { return ["{e}"] }
  var lines = List<Text>()
  for comparison in report.comparisons {
    var fields = comparison.rebuild(report.baseline)
    for group in report.groups {
      group.patch.apply(edit fields) catch e { lines.push("{e}") }
      for correction in group.patch.corrections { lines.push("{correction}") }
    }

    for path, _ in report.baseline.fields(comparison.labels) {
      if report.baseline.usual_value(path) is some(value) { lines.push("{value}") }
    }
  }

  lines
}

fn is_sound(copies: [Record], options: Options, declarations: [Declaration], path: Str) -> Bool {
  claim result

  report = oddones.compare(copies, options, declarations) catch _ { return true }
  first = copies.first() else return true
  rebuilt: Fields = report.comparisons[0].rebuild(report.baseline)
  rebuilt == first.fields
    and report.groups.all(group => group.names.size > 0)
    and (not report.baseline.findings.has(path) or copies.any(each => each.fields.has(path)))
    and (declarations.size > 0 or report.slips.is_empty())
}

fn resaved(group: Group) -> Group? {
  claim result == group

  json.try_decode<Group>(json.encode(group))
}

fn main() {
  Console.print("{use_all([], Options {}, [])} {is_sound([], Options {}, [], "")}")
  for group in oddones.compare([]).groups { Console.print("{resaved(group) is none}") }
}
END

# This one relies on the rules about what a patch may do, which need the package's lemmas.
release <<'END'
import local/oddones {
  Cohort, Options, Record, Report, has_precedent, is_meant_to_differ, is_spared, spares_vouched,
}

fn checked(copies: [Record], options: Options) -> Report {
  claim if succeeds {
    every path: Text {
      spares_vouched(path, copies, result.groups, options) and every cohort: Cohort {
        is_spared(cohort, path, copies, result.groups, options)
          and has_precedent(cohort, path, copies, result.baseline, result.groups, options)
      }
    }
  }

  claim if succeeds {
    every group in result.groups {
      every correction in group.patch.corrections {
        not is_meant_to_differ(correction.path, copies, options)
          and (correction.usual is :present(_) or not options.keep_extra_fields)
      }
    }
  }

  oddones.compare(copies, options)
}

fn applies(copies: [Record], options: Options) -> Bool {
  claim result

  report = oddones.compare(copies, options) catch _ { return true }
  record = copies.first() else return true
  group = report.groups.first() else return true
  if not group.names.has(record.name) { return true }
  var fields = copy record.fields
  group.patch.apply(edit fields) catch _ { return false }
  true
}

fn main() { Console.print("{checked([], Options {}).groups.size} {applies([], Options {})}") }
END
