// Tries drawn fleets for what must never happen to an operator, however the rules are worded.

import oddones { Correction, Declaration, Kind, Options, Record, Report, Value }
import random
import ./fleets {
  draw_declarations, draw_fleet, draw_fleet_with_overrides, draw_fleet_with_rivals, draw_options,
  paths_of,
}
import ./helpers { expect_rebuilt, same }

// The copies, after each has had its group's patch.
fn patched(copies: [Record], report: Report) -> List<Record> {
  var after = copy copies
  for group in report.groups {
    for edit record in after {
      if group.names.has(record.name) { group.patch.apply(edit record.fields) }
    }
  }

  after
}

test "patches never change a path on more than half of a cohort" (seed: u64) {
  var rng = random.new(seed)
  copies = draw_fleet(edit rng)
  options = draw_options(edit rng)
  after = patched(copies, oddones.compare(copies, options))
  paths = paths_of(copies)
  for (label, value) in Set.of(copies.flat_map(record => record.labels.into_list())) {
    peers =
      List.filled_by(copies.size, at => at).filter(at => copies[at].labels.get(label) == value)
    if peers.size < options.min_cohort_size { continue }
    for path in paths {
      changed = peers.count(at => after[at].fields.get(path) != copies[at].fields.get(path))
      expect changed <= peers.size - changed
    }
  }
}

test "patches never change a value that the majority of all the copies hold" (seed: u64) {
  var rng = random.new(seed)
  copies = draw_fleet(edit rng)
  options = draw_options(edit rng)
  after = patched(copies, oddones.compare(copies, options))
  for path in paths_of(copies) {
    for at, record in copies {
      value = record.fields.get(path)
      if after[at].fields.get(path) == value { continue }
      holders = copies.count(other => other.fields.get(path) == value)
      expect holders * 100 < copies.size * options.majority or holders * 2 <= copies.size
    }
  }
}

test "patches never change a value that's usual by one of the labels, taken alone" (seed: u64) {
  var rng = random.new(seed)
  copies = draw_fleet_with_rivals(edit rng)
  options = draw_options(edit rng)
  after = patched(copies, oddones.compare(copies, options))
  for label in Set.of(copies.flat_map(record => record.labels.keys())) {
    alone = copies.map(record => Record {
      ..record,
      labels: record.labels.filter((name, _) => name == label),
    })

    for path, finding in oddones.compare(alone, options).baseline.findings {
      :by_label(rule) = finding.norm else continue
      for at, record in copies {
        usual = rule.usual.get(record.labels.get(label) else continue) else continue
        held: Value = if record.fields.get(path) is some(text) { :present(text) } else { :missing }
        if held == usual { expect after[at].fields.get(path) == record.fields.get(path) }
      }
    }
  }
}

test "a patched field has a value that at least two copies had, and no deviation is left" (
  seed: u64,
) {
  var rng = random.new(seed)
  copies = draw_fleet(edit rng)
  report = oddones.compare(copies, draw_options(edit rng))
  paths = paths_of(copies)
  for at, record in patched(copies, report) {
    for path in paths {
      value = record.fields.get(path)
      if report.comparisons[at].differences.get(path)?.reason is some(:deviates_from(_)) {
        expect copies.count(other => other.fields.get(path) == value) >= 2
        expect value == report.baseline.fields(record.labels).get(path)
      } else {
        expect value == copies[at].fields.get(path)
      }
    }
  }
}

test "the order of the copies, their fields and their labels changes nothing" (seed: u64) {
  var rng = random.new(seed)
  copies = draw_fleet(edit rng)
  options = draw_options(edit rng)
  var shuffled = copies.map(record => Record {
    name: record.name,
    labels: Map.of_pairs(record.labels.into_list().reversed()),
    fields: Map.of_pairs(record.fields.into_list().reversed()),
  })

  rng.shuffle(edit shuffled)
  for declarations in [List<Declaration>(), draw_declarations(copies, edit rng)] {
    first = oddones.compare(copies, options, declarations)
    second = oddones.compare(shuffled, options, declarations)

    // Unlike `==`, the printed form shows the order of each map.
    expect "{first.baseline}" == "{second.baseline}"
    expect first.groups == second.groups and first.slips == second.slips
    expect first.comparisons.all(comparison => second.comparisons.has(comparison))
  }
}

test "any records at all are rebuilt exactly" (drawn: List<Record>) {
  copies = List.filled_by(drawn.size, at => Record { ..drawn[at], name: "m{at}" })
  expect_rebuilt(copies, oddones.compare(copies))
}

test "any records at all are rebuilt exactly, whatever is declared" (
  drawn: List<Record>,
  declarations: List<Declaration>,
  otherwise: Kind,
) {
  copies = List.filled_by(drawn.size, at => Record { ..drawn[at], name: "m{at}" })
  report = oddones.compare(
    copies,
    declarations: declarations + [Declaration { pattern: "*", kind: otherwise }],
  )
  expect_rebuilt(copies, report)
}

// Drawn declarations, which only match paths that begin with "a".
fn draw_under_a(copies: [Record], edit rng: random.Rng) -> List<Declaration> {
  draw_declarations(copies, edit rng)
    .map(each => Declaration { ..each, pattern: "a*{each.pattern}" })
}

// Each patched copy's corrections that pass a test.
fn corrections_where(
  report: Report,
  passes: fn(Correction) -> Bool,
) -> Map<Text, List<Correction>> {
  var by_name = Map<Text, List<Correction>>()
  for group in report.groups {
    corrections = group.patch.corrections.filter(passes)
    if corrections.is_empty() { continue }
    for name in group.names { by_name[name] = corrections }
  }

  by_name
}

fn is_elsewhere(correction: Correction) -> Bool { not correction.path.starts_with("a") }

test "declarations change nothing at the paths that they don't match" (seed: u64) {
  var rng = random.new(seed)
  copies = draw_fleet(edit rng)
  options = draw_options(edit rng)
  plain = oddones.compare(copies, options)
  declared = oddones.compare(copies, options, draw_under_a(copies, edit rng))
  for path in paths_of(copies).filter(path => not path.starts_with("a")) {
    expect "{declared.baseline.findings[path]}" == "{plain.baseline.findings[path]}"
    for at, comparison in declared.comparisons {
      expect comparison.differences.get(path) == plain.comparisons[at].differences.get(path)
    }
  }

  expect corrections_where(declared, is_elsewhere) == corrections_where(plain, is_elsewhere)
}

test "where every path is declared, one round of patches leaves nothing to patch" (seed: u64) {
  var rng = random.new(seed)
  copies = draw_fleet_with_overrides(edit rng)
  options = draw_options(edit rng)
  declarations = draw_declarations(copies, edit rng) + [same("*", [])]
  after = patched(copies, oddones.compare(copies, options, declarations))
  expect oddones.compare(after, options, declarations).groups.is_empty()
}

test "where all the copies agree, a declaration is a slip just if it checks none of them" (
  seed: u64,
) {
  var rng = random.new(seed)
  var copies = draw_fleet(edit rng)
  options = draw_options(edit rng)
  for edit record in copies { record.fields = Map.of_pairs([("root", "no")]) }

  for drawn in draw_declarations(copies, edit rng) {
    if drawn.kind is not :same_by(_) { continue }
    report = oddones.compare(copies, options, [Declaration { ..drawn, pattern: "root" }])
    is_checked = copies.any(record => report.baseline.fields(record.labels).has("root"))
    expect report.slips.is_empty() == is_checked
  }
}

fn writes_a_value(correction: Correction) -> Bool { correction.usual is :present(_) }

test "keeping extra fields only spares them from removal, and they outlast the patches" (
  seed: u64,
) {
  var rng = random.new(seed)
  copies = draw_fleet_with_overrides(edit rng)
  options = draw_options(edit rng)
  declarations = if rng.chance(0.5) { draw_declarations(copies, edit rng) } else { [] }
  off = oddones.compare(copies, Options { ..options, keep_extra_fields: false }, declarations)
  on = oddones.compare(copies, Options { ..options, keep_extra_fields: true }, declarations)
  expect "{on.baseline}" == "{off.baseline}" and on.slips == off.slips
  expect corrections_where(on, writes_a_value) == corrections_where(off, writes_a_value)

  // Putting the kept fields back is all that it takes to get from one outcome to the other.
  var restored = patched(copies, off)
  for at, comparison in on.comparisons {
    for path, difference in comparison.differences {
      if difference.reason is :kept_extra {
        expect not restored[at].fields.has(path)
        restored[at].fields[path] = copies[at].fields[path]
      } else {
        expect difference == off.comparisons[at].differences[path]
      }
    }
  }

  expect patched(copies, on) == restored
}
