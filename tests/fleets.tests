// Draws fleets. Wholly random ones would seldom have a majority or follow a label, so each path is
// given a pattern, and then some noise.

import oddones { Declaration, Kind, Options, Record }
import random { Rng }

// Names, labels, paths and values all come from these. They're alike in ways that a comparison
// might overlook: case, spaces, composed and decomposed accents, a NUL, or a long common start.
pub const texts: List<Text> = [
  "",
  " ",
  "1",
  "01",
  "1.0",
  "a",
  "A",
  "a ",
  "a\n",
  "a\u{0}",
  "a.b",
  "missing",
  "\"\"",
  "\u{e9}",
  "e\u{301}",
  "\u{c9}",
  "\u{df}",
  "ss",
  "東京",
  "\u{ff21}",
  "\u{1f600}",
  "\u{fffd}",
  "a text that is too long to be kept inline, 1",
  "a text that is too long to be kept inline, 2",
]

// Half of the fleets are small, since that's where ties and bare majorities are common.
const size_ranges = [(0, 12), (0, 24), (0, 24), (0, 24), (25, 60), (25, 60), (61, 256), (257, 450)]

pub fn draw_fleet(edit rng: Rng) -> List<Record> {
  (fewest, most) = size_ranges[rng.below(size_ranges.size)]
  var copies = List.filled_by(rng.between(fewest, most), at => {
    Record { name: "{texts[at % texts.size]}#{at / texts.size}", fields: Map() }
  })

  rng.shuffle(edit copies)
  labels = rng.sample(texts, rng.between(1, 4))
  for label in labels { draw_label(edit copies, label, edit rng) }

  paths = rng.sample(texts, rng.between(1, texts.size))
  for path in paths {
    draw_path(edit copies, path, labels[rng.below(labels.size)], edit rng)
  }

  if rng.chance(0.5) { draw_special_role(edit copies, labels, paths, edit rng) }
  for _ in 0..rng.below(4) { draw_shared_mistake(edit copies, paths, edit rng) }

  copies
}

// Returns a few texts, after a none that stands for a missing field or label.
fn draw_choices(count: Size, edit rng: Rng) -> List<Text?> {
  var choices: List<Text?> = [none]
  for text in rng.sample(texts, count) { choices.push(text) }

  choices
}

fn draw_label(edit copies: [Record], label: Str, edit rng: Rng) {
  choices = draw_choices(if rng.chance(0.25) { 16 } else { 4 }, edit rng)
  kinds = rng.between(1, choices.size - 1)
  for edit record in copies {
    pick = if rng.below(12) == 0 { rng.below(choices.size) } else { rng.between(1, kinds) }
    if choices[pick] is some(value) { record.labels[label] = value }
  }
}

type Pattern = constant | by_label | unique_everywhere | unique_in_cohort

fn draw_path(edit copies: [Record], path: Str, label: Str, edit rng: Rng) {
  pattern = Pattern.all[rng.below(Pattern.all.size)]
  choices = draw_choices(4, edit rng)
  common = choices[rng.below(choices.size)]
  noise_percent = [0, 0, 1, 5, 15, 50][rng.below(6)]
  var by_label = Map<Text?, Text?>()
  for edit record in copies {
    kind: Text? = record.labels.get(label)
    if not by_label.has(kind) { by_label[kind] = choices[rng.below(choices.size)] }
    var value: Text? = match pattern {
      :constant => common
      :by_label => by_label[kind]
      :unique_everywhere => record.name
      :unique_in_cohort => if by_label.position(kind) == 1 { record.name } else { common }
    }

    if rng.below(100) < noise_percent { value = choices[rng.below(choices.size)] }
    if value is some(text) { record.fields[path] = text }
  }
}

// Gives a few copies a label of their own, and their own value at some paths, whatever label those
// follow. Some of them lose their other labels, and so may have no usual value.
fn draw_special_role(edit copies: [Record], labels: [Text], paths: [Text], edit rng: Rng) {
  special = rng.sample(paths, rng.between(1, paths.size))
  for edit record in copies {
    if rng.below(20) != 0 { continue }
    for label in labels {
      if rng.chance(0.5) { record.labels.swap_remove(label) }
    }

    record.labels["role"] = "special"
    for path in special { record.fields[path] = "special" }
  }
}

// Gives a few copies the same wrong value at some paths, so that a group can have several copies
// and a long patch.
fn draw_shared_mistake(edit copies: [Record], paths: [Text], edit rng: Rng) {
  mistaken = rng.sample(paths, rng.between(1, paths.size))
  value = texts[rng.below(texts.size)]
  for edit record in copies {
    if rng.below(12) != 0 { continue }
    for path in mistaken { record.fields[path] = value }
  }
}

// A fleet in which one cohort of each label overrides some paths, and a few of its copies missed
// that. Only a declaration gets those patched.
pub fn draw_fleet_with_overrides(edit rng: Rng) -> List<Record> {
  var copies = draw_fleet(edit rng)
  if copies.is_empty() { return copies }

  paths = paths_of(copies)
  for label, value in copy copies[0].labels {
    overridden = rng.sample(paths, paths.size / 4)
    for edit record in copies {
      if record.labels.get(label) != value or rng.below(10) == 0 { continue }
      for path in overridden { record.fields[path] = "override" }
    }
  }

  // A few copies also have an extra tool, at paths that the rest lack.
  unused = rng.sample(texts, 6).filter(path => not paths.has(path))
  if not unused.is_empty() { draw_shared_mistake(edit copies, unused, edit rng) }
  copies
}

// A fleet in which each label has three lookalikes that differ on a few copies, so that several
// labels explain a path.
pub fn draw_fleet_with_rivals(edit rng: Rng) -> List<Record> {
  var copies = draw_fleet(edit rng)
  if copies.is_empty() { return copies }

  // Those few may make a cohort, which can then be set apart.
  marks_moves = rng.chance(0.3)
  for label in copies[0].labels.keys() {
    for lookalike in ["!{label}", "{label}+", "~{label}"] {
      for at in 0..copies.size {
        source = if rng.below(25) == 0 { rng.below(copies.size) } else { at }
        if copies[source].labels.get(label) is some(value) { copies[at].labels[lookalike] = value }
        if marks_moves and source != at { copies[at].labels["moved"] = lookalike }
      }
    }

    // Otherwise the original would nearly always win.
    if rng.chance(0.5) {
      for edit record in copies { record.labels.swap_remove(label) }
    }
  }

  copies
}

pub fn draw_options(edit rng: Rng) -> Options {
  Options {
    majority: [50, 66, 75, 75, 90, 100, rng.between(50, 100)][rng.below(7)],
    min_cohort_size: [2, 2, 3, 3, rng.between(2, 30)][rng.below(5)],
    keep_extra_fields: rng.chance(0.3),
  }
}

pub fn draw_declarations(copies: [Record], edit rng: Rng) -> List<Declaration> {
  labels = Set.of(copies.flat_map(record => record.labels.keys())).keys()
  List.filled_by(rng.between(1, 6), _ => Declaration {
    pattern: draw_pattern(edit rng),
    kind: draw_kind(labels, edit rng),
  })
}

// A list of labels may be empty, have repeats, or name one that no copy has.
fn draw_kind(labels: [Text], edit rng: Rng) -> Kind {
  match rng.below(4) {
    0 => :ignore
    1 => :unique
    else => :same_by(List.filled_by(rng.below(4), _ => {
      if labels.is_empty() or rng.chance(0.1) {
        texts[rng.below(texts.size)]
      } else {
        labels[rng.below(labels.size)]
      }
    }))
  }
}

// A lone star, or one of the texts with stars in place of some characters or beside them.
fn draw_pattern(edit rng: Rng) -> Text {
  if rng.chance(0.15) { return "*" }

  var pattern = ""
  for char in texts[rng.below(texts.size)].chars {
    roll = rng.below(8)
    if roll < 2 { pattern.push('*') }
    if roll > 0 { pattern.push_char(char) }
  }

  if rng.chance(0.3) { pattern.push('*') }
  pattern
}

// Every path that one of the copies has, in byte order.
pub fn paths_of(copies: [Record]) -> List<Text> {
  Set.of(copies.flat_map(record => record.fields.keys())).keys().sorted()
}

// The other tests can only notice a mistake in a case that's drawn.
test "the drawn fleets reach the rarer cases" {
  var reached = Set<Text>(), patch_sizes = Set<Int>()
  for seed in 0..100 {
    var rng = random.new(u64(seed))
    copies = draw_fleet(edit rng)
    report = oddones.compare(copies, draw_options(edit rng))
    if copies.size > 256 { reached.add("hundreds of copies") }
    for path, finding in report.baseline.findings {
      reached.add(match finding.norm {
        :usual(value) => if value is :missing { "usually missing" } else { "usual" }
        :by_label(rule) => if rule.exceptions == 0 { "by label" } else { "by label, mostly" }
        :unique_everywhere => "unique"
        :contested => "contested"
        :declared_same(_) | :declared_unique(_) => panic("nothing was declared")
      })

      if not path.bytes.is_ascii() { reached.add("a path that isn't ASCII") }
      if Set.of(finding.apart.map(cohort => cohort.label)).size > 1 {
        reached.add("two labels set cohorts apart")
      }

      for cohort in finding.apart {
        members = copies.filter(record => record.labels.get(cohort.label) == cohort.value)
        unjudged = members.count(record => finding.norm.usual_value(record.labels) is none)
        if unjudged * 2 >= members.size { reached.add("apart, though half has no usual value") }
      }
    }

    for comparison in report.comparisons {
      for path, difference in comparison.differences {
        if difference.reason is :kept_extra {
          if difference.value == :present("") { reached.add("kept, though empty") }
          if report.baseline.findings[path].norm is :by_label(_) { reached.add("kept by label") }
        }

        if difference.reason is :holds_majority_value(_, _) {
          reached.add(
            if difference.value is :missing {
              "lacks what most lack"
            } else {
              "holds what most hold"
            }
          )
        }
      }
    }

    for group in report.groups {
      patch_sizes.add(group.patch.corrections.size)
      if group.names.size > 2 and group.patch.corrections.size > 2 { reached.add("a large group") }
    }
  }

  expect reached.keys().sorted() == [
    "a large group",
    "a path that isn't ASCII",
    "apart, though half has no usual value",
    "by label",
    "by label, mostly",
    "contested",
    "holds what most hold",
    "hundreds of copies",
    "kept by label",
    "kept, though empty",
    "lacks what most lack",
    "two labels set cohorts apart",
    "unique",
    "usual",
    "usually missing",
  ]

  for size in 1..=10 { expect patch_sizes.has(size) }
}

test "the drawn lookalikes reach the rarer cases" {
  var reached = Set<Text>()
  for seed in 0..100 {
    var rng = random.new(u64(seed))
    copies = draw_fleet_with_rivals(edit rng)
    report = oddones.compare(copies, draw_options(edit rng))
    for comparison in report.comparisons {
      for path, difference in comparison.differences {
        rivals = report.baseline.findings[path].rivals
        backers = rivals.count(rival => rival.backs(comparison.labels, difference.value))
        if backers == 0 { continue }
        match difference.reason {
          :usual_by(_) => {
            reached.add(if backers == 1 { "by one label" } else { "by several labels" })
            if difference.value is :missing { reached.add("usually missing") }
            if report.baseline.usual_value(path, comparison.labels) == :missing {
              reached.add("not extra")
            }
          }
          :set_apart_by(_) => reached.add("set apart too")
          :holds_majority_value(_, _) => reached.add("holds what most hold too")
          else => {}
        }
      }
    }
  }

  expect reached.keys().sorted() == [
    "by one label",
    "by several labels",
    "holds what most hold too",
    "not extra",
    "set apart too",
    "usually missing",
  ]
}

test "the drawn declarations reach the rarer cases" {
  var reached = Set<Text>()
  for seed in 0..100 {
    var rng = random.new(u64(seed))
    copies = draw_fleet_with_overrides(edit rng)
    options = draw_options(edit rng)
    report = oddones.compare(copies, options, draw_declarations(copies, edit rng))
    reached.add(if report.slips.is_empty() { "no slips" } else { "slips" })
    for _, finding in report.baseline.findings {
      if finding.norm is :declared_unique(sharing)
          and sharing.shared.size > 1
          and sharing.lacking.size > 1 {
        reached.add("shared and lacking")
      }
    }

    for comparison in report.comparisons {
      ignored = comparison.differences.count((_, difference) => difference.reason == :ignored)
      if 1 < ignored < comparison.differences.size { reached.add("ignored among other paths") }
    }

    for correction in report.groups.flat_map(group => group.patch.corrections) {
      finding = report.baseline.findings[correction.path]
      :declared_same(rule) = finding.norm else continue
      reached.add("patched by {min(rule.labels.size, 2)} labels")
      if finding.majority_value == correction.found { reached.add("the fleet's value is patched") }
      if options.keep_extra_fields and correction.usual is :missing {
        reached.add("removed, though extra fields are kept")
      }
    }
  }

  expect reached.keys().sorted() == [
    "ignored among other paths",
    "no slips",
    "patched by 0 labels",
    "patched by 1 labels",
    "patched by 2 labels",
    "removed, though extra fields are kept",
    "shared and lacking",
    "slips",
    "the fleet's value is patched",
  ]
}
