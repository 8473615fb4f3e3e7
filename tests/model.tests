// Checks the package against a slow, plain model of its rules, which calls none of its code.

import oddones { Correction, Norm, Options, Record, Value }
import random
import ./fleets { draw_fleet, draw_options, label_names, paths }

data Model { copies: List<Record>, options: Options }

fn held(record: Record, path: Str) -> Value {
  if record.fields.has(path) { :present(record.fields[path]) } else { :missing }
}

fn holders(among: [Record], path: Str, value: Value) -> Int {
  among.count(record => held(record, path) == value)
}

fn Model.is_enough(self, count: Int, total: Int) -> Bool {
  count >= max((total * @options.majority).ceil_div(100), total / 2 + 1)
}

fn Model.prevailing(self, among: [Record], path: Str) -> Value? {
  values = among.map(record => held(record, path))
  values.first_where(value => @is_enough(holders(among, path, value), among.size))
}

// The copies in this one's cohort, which are none if it isn't in one.
fn Model.peers(self, record: Record, label: Str) -> List<Record> {
  value = record.labels.get(label) else return []
  peers = @copies.filter(other => other.labels.get(label) == value)
  if peers.size >= @options.min_cohort_size { peers } else { [] }
}

// Returns how well a label explains a path, where less is better, or none if it doesn't.
fn Model.rank(self, label: Str, path: Str) -> (Int, Int)? {
  covered = @copies.filter(record => not @peers(record, label).is_empty())
  matching =
    covered.filter(record => @prevailing(@peers(record, label), path) == held(record, path))
  commonest = try covered.map(record => holders(covered, path, held(record, path))).max()
  if not @is_enough(covered.size, @copies.size) { return none }
  if not @is_enough(matching.size - commonest, covered.size - commonest) { return none }
  (@copies.size - matching.size, Set.of(matching.map(record => record.labels[label])).size)
}

fn Model.explaining_label(self, path: Str) -> Text? {
  best = try label_names.filter_map(label => @rank(label, path)).min()
  label_names.first_where(label => @rank(label, path) == best)
}

fn Model.describe(self, path: Str) -> Text {
  if @explaining_label(path) is some(label) and @rank(label, path) is some((exceptions, _)) {
    return "by {label} but for {exceptions}"
  }

  if @prevailing(@copies, path) is some(value) { return "usual {value}" }
  is_unique = @copies.all(record => {
    record.fields.has(path) and holders(@copies, path, held(record, path)) == 1
  })

  if is_unique { "unique" } else { "contested" }
}

// Each copy's corrections, by its name.
fn Model.patches(self) -> Map<Text, List<Correction>> {
  var patches = Map<Text, List<Correction>>()
  for path in paths {
    explaining = @explaining_label(path)
    var departures = Map<Text, Correction>()
    for record in @copies {
      voters = if explaining is some(label) { @peers(record, label) } else { @copies }
      if @prevailing(voters, path) is some(usual) and usual != held(record, path) {
        departures[record.name] = Correction { path, found: held(record, path), usual }
      }
    }

    for record in @copies {
      correction = departures.get(record.name) else continue
      is_apart = label_names.any(label => {
        peers = @peers(record, label)
        @is_enough(peers.count(peer => departures.has(peer.name)), peers.size)
      })

      if not is_apart { patches.get_or_insert(record.name, []).push(correction) }
    }
  }

  patches
}

fn describe(norm: Norm) -> Text {
  match norm {
    :usual(value) => "usual {value}"
    :by_label(rule) => "by {rule.label} but for {rule.exceptions}"
    :unique_everywhere => "unique"
    :contested => "contested"
  }
}

test "the findings and the groups agree with the model" (seed: u64) {
  var rng = random.new(seed)
  copies = draw_fleet(edit rng)
  options = draw_options(edit rng)
  model = Model { copies, options }
  report = oddones.compare(copies, options)

  expect report.baseline.findings.keys()
    == paths.filter(path => copies.any(record => record.fields.has(path)))

  for path, finding in report.baseline.findings {
    expect describe(finding.norm) == model.describe(path)
    expect finding.counts.values().sum() == copies.size
    for value, count in finding.counts { expect count == holders(copies, path, value) }
  }

  var patches = Map<Text, List<Correction>>()
  for group in report.groups {
    expect report.groups.count(other => other.patch == group.patch) == 1
    expect not group.names.is_empty()
    for name in group.names { expect patches.put(name, group.patch.corrections) is none }
  }

  expect patches == model.patches()
}
