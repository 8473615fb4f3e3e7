#!/bin/sh
# A user's own claims about code that calls the package have to be proved, so that it's released.
set -eu

package=$(cd "$(dirname "$0")/.." && pwd)
project=$(mktemp -d)
trap 'rm -rf "$project"' EXIT
cd "$project"

stet new . tool empty > /dev/null
stet add "$package" local/oddones > added.txt 2>&1 || { cat added.txt; exit 1; }
rm -f added.txt src/main.tests

# Proves and releases the program that's on standard input.
release() {
  cat > src/main.stet
  stet prove
  stet prove --thorough
  stet release
}

release <<'END'
import local/oddones { Record }

fn count(copies: [Record]) -> Int {
  claim never panics

  report = oddones.compare(copies) catch _ { return 0 }
  report.groups.size
}

fn main() { Console.print("{count([])}") }
END

release <<'END'
import local/oddones { Record }

fn count(copies: [Record]) -> Int {
  claim result == 0 or result == copies.size

  report = oddones.compare(copies) catch _ { return 0 }
  report.comparisons.size
}

fn main() { Console.print("{count([])}") }
END

# This one makes every call, with any arguments, and relies on each part of the report.
release <<'END'
import json
import local/oddones { Declaration, Fields, Group, Options, Record }

fn use_all(copies: [Record], options: Options, declarations: [Declaration]) -> List<Text> {
  claim never panics
  claim terminates

  report = oddones.compare(copies, options, declarations) catch e { return ["{e}"] }
  var lines = List<Text>()
  for comparison in report.comparisons {
    var fields = comparison.rebuild(report.baseline)
    for group in report.groups {
      group.patch.apply(edit fields) catch e { lines.push("{e}") }
      for correction in group.patch.corrections { lines.push("{correction}") }
    }

    for path, _ in report.baseline.fields(comparison.labels) {
      if report.baseline.usual_value(path) is some(value) { lines.push("{value}") }
    }
  }

  lines
}

fn is_sound(copies: [Record], options: Options, declarations: [Declaration], path: Str) -> Bool {
  claim result

  report = oddones.compare(copies, options, declarations) catch _ { return true }
  first = copies.first() else return true
  rebuilt: Fields = report.comparisons[0].rebuild(report.baseline)
  rebuilt == first.fields
    and report.groups.all(group => group.names.size > 0)
    and (not report.baseline.findings.has(path) or copies.any(each => each.fields.has(path)))
    and (declarations.size > 0 or report.slips.is_empty())
}

fn resaved(group: Group) -> Group? {
  claim result == group

  json.try_decode<Group>(json.encode(group))
}

fn main() {
  Console.print("{use_all([], Options {}, [])} {is_sound([], Options {}, [], "")}")
  for group in oddones.compare([]).groups { Console.print("{resaved(group) is none}") }
}
END

# This one relies on the rules about what a patch may do, which need the package's lemmas.
release <<'END'
import local/oddones {
  Cohort, Options, Record, Report, has_precedent, is_meant_to_differ, is_spared, spares_vouched,
}

fn checked(copies: [Record], options: Options) -> Report {
  claim if succeeds {
    every path: Text {
      spares_vouched(path, copies, result.groups, options) and every cohort: Cohort {
        is_spared(cohort, path, copies, result.groups, options)
          and has_precedent(cohort, path, copies, result.baseline, result.groups, options)
      }
    }
  }

  claim if succeeds {
    every group in result.groups {
      every correction in group.patch.corrections {
        not is_meant_to_differ(correction.path, copies, options)
          and (correction.usual is :present(_) or not options.keep_extra_fields)
      }
    }
  }

  oddones.compare(copies, options)
}

fn applies(copies: [Record], options: Options) -> Bool {
  claim result

  report = oddones.compare(copies, options) catch _ { return true }
  record = copies.first() else return true
  group = report.groups.first() else return true
  if not group.names.has(record.name) { return true }
  var fields = copy record.fields
  group.patch.apply(edit fields) catch _ { return false }
  true
}

fn main() { Console.print("{checked([], Options {}).groups.size} {applies([], Options {})}") }
END

# This one names the rest of the terms that a caller can use, so that none is lost or renamed.
release <<'END'
import local/oddones {
  Correction, Declaration, Options, Record, Report, explains_fully, follows_peers,
  has_distinct_names, has_support, is_given, is_needed, is_patch_for, is_patched, suits,
}

fn checked(copies: [Record], options: Options) -> Report {
  claim succeeds == has_distinct_names(copies)
  claim if succeeds {
    result.comparisons.size == copies.size and every at, record in copies {
      result.comparisons[at].describes(record, result.baseline, options)
        and result.comparisons[at].has_reasons_from(result.baseline, options)
    }
  }

  claim if succeeds {
    every group in result.groups {
      every record in copies {
        group.names.has(record.name) == is_patch_for(group.patch, record, result.baseline, options)
      }
    }
  }

  claim if succeeds {
    every group in result.groups {
      every name in group.names {
        any record in copies {
          record.name == name and every correction in group.patch.corrections {
            has_support(correction, record, copies, options.majority)
          }
        }
      }
    }
  }

  oddones.compare(copies, options)
}

fn declared(copies: [Record], options: Options, labels: List<Text>) -> Report {
  claim if succeeds {
    every record in copies { follows_peers(record, "", labels, copies, result.groups, options) }
  }

  oddones.compare(copies, options, [Declaration { pattern: "", kind: :same_by(labels) }])
}

pub spec fn names_the_rest(report: Report, record: Record, correction: Correction) -> Bool {
  is_needed(correction, record, report.baseline, Options {})
    and is_patched(record, "", report.groups)
    and is_given(record, "", :missing, report.groups)
    and explains_fully("", "", [record], 2)
    and report.baseline.lists_peers([record], 2)
    and every group in report.groups { suits(group.patch, record, report.baseline) }
    and every each in report.comparisons {
      correction.is_recorded_in(each) and each.recorded_value(report.baseline, "") is :missing
    }
    and every _, finding in report.baseline.findings {
      every cohort in finding.apart { cohort.includes(record.labels) }
        and if finding.norm is :declared_unique(sharing) { sharing.is_of([record], "") }
        and every rival in finding.rivals {
          rival.backs(record.labels, :missing)
            and if finding.norm is :by_label(rule) { rival.is_part_of(rule) }
        }
    }
}

fn main() {
  Console.print("{checked([], Options {}).groups.size} {declared([], Options {}, []).groups.size}")
}
END
