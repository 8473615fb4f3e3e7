// Works out what is usual at each path.

import ./cohorts {
  Cohort, CohortSize, Division, Standing, are_divisions_of, cohort_of, cohorts_apart,
  count_by_position, divide,
}
import ./declarations { Declaration, Kind, find_declaration, kind_of }
import ./label_rules { Column, LabelRule, best_rule, find_rules, two_repeated_values }
import ./peers {
  PeerKey, PeerRule, has_enough_peers, is_usual_among, peer_key, peer_rule, peer_sets, peers_of,
}
import ./quoting { sort_key }
import ./records { Fields, Labels, Record, Value, is_ascending, is_held, value_at }
import ./rivals { Rival, find_rivals }
import ./sharing { Sharing, find_sharing }
import ./votes { Majority, Tally, prevails, tally, usual_value }

pub data Options {
  // The percentage of copies that have to hold a value for it to be usual.
  majority: Majority = 75,
  // How many copies have to share a label's value before it can explain anything.
  min_cohort_size: CohortSize = 2,
  // Whether a copy keeps a field where its usual value is missing. At a path that's declared the
  // same, its patch removes the field either way.
  keep_extra_fields: Bool = false,
}

// What the copies hold at a path, taken together.
pub type Norm =
  // This value reaches the majority of all the copies. It may be `:missing`.
  | usual(Value)
  // The value depends on a label, so each cohort has its own usual value.
  | by_label(LabelRule)
  // Every copy has a value of its own, as with a host name.
  | unique_everywhere
  // No value reaches the majority, and no label explains that.
  | contested
  // The path is declared the same by some labels, so each set of peers has its own usual value.
  | declared_same(PeerRule)
  // The path is declared unique, so no value is usual, however many hold it.
  | declared_unique(Sharing)

// What was found at one path.
pub data Finding {
  norm: Norm,
  // How many copies hold each value, with the commonest first.
  counts: Tally,
  // The value that reaches the majority of all the copies, if one does, even where the path follows
  // a label. A copy that holds it is only corrected at a path that's declared the same.
  majority_value: Value?,
  // The cohorts in which more than half of the copies that have a usual value don't hold it, as
  // when only the databases have a replica id. Their label accounts for that, so they aren't
  // corrected. There are none at a declared path.
  apart: List<Cohort>,
  // The other labels that explain the path, in byte order, if by those a copy that lacks its usual
  // value is right. It isn't corrected. There are none at a declared path.
  rivals: List<Rival> = [],
}

pub data Baseline {
  // A finding for each path that any copy has, unless it's ignored, in the order of the paths.
  findings: Map<Text, Finding>,
  // These say what's usual at a path that has no finding.
  declarations: List<Declaration> = [],
  // The sets of peers that are large enough, for each list of labels that a declaration gives. A
  // path that no copy has is usually missing for them.
  peers: Map<List<Text>, Set<PeerKey>> = Map(),
}

pub fn Norm.usual_value(self, labels: Labels) -> Value? {
  // The other claims are worded by this function, so a slip here would change them too.
  claim if self is :usual(value) { result == value }
  claim if self is :unique_everywhere | :contested | :declared_unique(_) { result is none }
  claim if self is :declared_same(rule) { result == rule.usual_value(labels) }
  claim if self is :by_label(rule) {
    if labels.get(rule.label) is some(own) { result == rule.usual.get(own) } else { result is none }
  }

  match self {
    :usual(value) => value
    :by_label(rule) => rule.usual.get(try labels.get(rule.label))
    :declared_same(rule) => rule.usual_value(labels)
    :unique_everywhere | :contested | :declared_unique(_) => none
  }
}

// Returns the value that a copy with these labels should hold at a path, or none if none is usual.
pub fn Baseline.usual_value(self, path: Str, labels: Labels = Map()) -> Value? {
  claim if @findings.has(path) {
    result == @findings[path].norm.usual_value(labels)
  } else if kind_of(@declarations, path) is none {
    result == :missing
  } else {
    result is none or (result == :missing and kind_of(@declarations, path) is some(:same_by(_)))
  }

  if @findings.get(path) is some(finding) { return finding.norm.usual_value(labels) }
  at = find_declaration(@declarations, path) else return :missing
  match @declarations[at].kind {
    :ignore | :unique => none
    :same_by(declared) => {
      sets = try @peers.get(declared)
      if sets.has(try peer_key(declared, labels)) { :missing } else { none }
    }
  }
}

// Returns the fields that are usual for a copy with these labels. With no labels, those are the
// ones that are usual for all copies.
pub fn Baseline.fields(self, labels: Labels = Map()) -> Fields {
  claim every path: Text {
    value_at(result, path) == (@usual_value(path, labels) else :missing)
  }

  var fields = Fields()
  for path, finding in @findings {
    if finding.norm.usual_value(labels) is some(:present(text)) { fields[path] = text }
  }

  fields
}

// Whether these labels, which a declaration gave, make any set of peers that's large enough.
internal fn Baseline.has_peers_by(self, declared: [Text]) -> Bool {
  @peers.get(declared) is some(sets) and not sets.is_empty()
}

pub fn derive_baseline(
  records: [Record],
  options: Options,
  declarations: [Declaration] = [],
) -> Baseline {
  claim every path: Text {
    result.findings.has(path) == (is_held(records, path) and kind_of(declarations, path) != :ignore)
  }

  claim every path, finding in result.findings {
    if kind_of(declarations, path) is none { is_borne_out(finding.norm, records, path, options) }
  }

  claim every path, finding in result.findings {
    if kind_of(declarations, path) is none {
      follows_best_label(finding.norm, records, path, options)
    }
  }

  claim every path, finding in result.findings { is_counted(finding, records, path) }
  claim every path, finding in result.findings { names_majority(finding, records, path, options) }
  claim every path, finding in result.findings {
    if kind_of(declarations, path) is none {
      lists_apart(finding, records, path, options)
    } else {
      finding.apart.is_empty()
    }
  }

  claim every path, finding in result.findings {
    if kind_of(declarations, path) is none {
      lists_rivals(finding, records, path, options)
    } else {
      finding.rivals.is_empty()
    }
  }

  claim every path, finding in result.findings {
    if kind_of(declarations, path) is some(kind) {
      is_as_declared(finding.norm, kind, records, path, options)
    }
  }

  claim every path, finding in result.findings {
    if kind_of(declarations, path) is none {
      is_undeclared_finding(finding, records, path, options)
    }
  }

  claim every path, finding in result.findings {
    if kind_of(declarations, path) is some(kind) {
      is_declared_finding(finding, kind, records, path, options)
    }
  }

  claim is_ascending(result.findings.keys())
  claim result.declarations == declarations
  claim result.lists_peers(records, options.min_cohort_size)

  divisions = divide(records, options.min_cohort_size)
  var findings = Map<Text, Finding>()
  paths = all_paths(records)
  for done, path in paths {
    invariant is_ascending(findings.keys())
    invariant every known, _ in findings { paths[..done].has(known) }

    findings[path] = if find_declaration(declarations, path) is some(at) {
      match declarations[at].kind {
        :ignore => continue
        :same_by(labels) => {
          rule = peer_rule(labels, records, path, options.min_cohort_size, options.majority)
          declared_finding(:declared_same(rule), records, path, options)
        }
        :unique =>
          declared_finding(:declared_unique(find_sharing(records, path)), records, path, options)
      }
    } else {
      undeclared_finding(records, divisions, path, options)
    }
  }

  var peers = Map<List<Text>, Set<PeerKey>>()
  for declaration in declarations {
    if declaration.kind is :same_by(labels) {
      peers[labels] = peer_sets(labels, records, options.min_cohort_size)
    }
  }

  Baseline { findings, declarations, peers }
}

pub fn all_paths(records: [Record]) -> List<Text> {
  claim every record in records {
    every path, _ in record.fields { result.has(path) }
  }

  claim every path in result { is_held(records, path) }
  claim is_ascending(result)

  var paths = Set<Text>()
  for at, record in records {
    invariant every done in records[..at] {
      every path, _ in done.fields { paths.has(path) }
    }

    invariant every known in paths { is_held(records, known) }

    spec before = paths
    for path, _ in record.fields {
      invariant every known in before { paths.has(known) }
      invariant every known in paths { is_held(records, known) }
      invariant every known, _ in record.fields { _rest.has(known) or paths.has(known) }

      paths.add(path)
    }
  }

  paths.keys().sorted()
}

fn undeclared_finding(
  records: [Record],
  divisions: [Division],
  path: Str,
  options: Options,
) -> Finding {
  proved require are_divisions_of(divisions, records, options.min_cohort_size)

  claim is_borne_out(result.norm, records, path, options)
  claim follows_best_label(result.norm, records, path, options)
  claim is_counted(result, records, path)
  claim names_majority(result, records, path, options)
  claim lists_apart(result, records, path, options)
  claim lists_rivals(result, records, path, options)

  values = records.map(record => value_at(record.fields, path))
  counts = tally(values)
  majority_value = usual_value(counts, records.size, options.majority)

  // Two values can't both have a majority.
  prove every value: Value {
    (majority_value == value) == prevails(value, records, path, options.majority)
  } by {
    prove (counts.get(value) else 0)
      == records.count(record => value_at(record.fields, path) == value)
  }

  prove (counts.size == records.size and not counts.has(:missing)) == is_unique(records, path) by {
    prove every at, record in records { values[at] == value_at(record.fields, path) }
    prove counts.has(:missing) == values.has(:missing)
  }

  // A label is tried first, or a large region's value would be forced on a small one. It takes two
  // repeated values for cohorts to differ, which spares most paths the search.
  may_follow_label = counts.count((_, count) => count >= 2) >= 2
  spec column = column_at(records, path, options)
  prove every label: Text {
    if column.is_explained_by(label) { may_follow_label }
  } by {
    two_repeated_values(column, label, counts)
  }

  rules = if may_follow_label {
    find_rules(divisions, values, options.majority, proof_only(column))
  } else {
    []
  }

  norm: Norm = if best_rule(rules, proof_only(column)) is some(rule) {
    :by_label(rule)
  } else if majority_value is some(value) {
    :usual(value)
  } else if counts.size == records.size and not counts.has(:missing) {
    :unique_everywhere
  } else {
    :contested
  }

  standings = List.filled_by(records.size, at => {
    usual = norm.usual_value(records[at].labels) else return Standing.unjudged
    if values[at] == usual { :conforms } else { :departs }
  })

  apart = set_apart(records, divisions, standings, norm, path, options)
  rivals = find_rivals(rules, records, values, standings)
  Finding { norm, counts: commonest_first(counts), majority_value, apart, rivals }
}

// At a declared path, no cohort is set apart and no label is a rival.
fn declared_finding(take norm: Norm, records: [Record], path: Str, options: Options) -> Finding {
  claim identical(result.norm, old norm) and result.apart.is_empty() and result.rivals.is_empty()
  claim is_counted(result, records, path)
  claim names_majority(result, records, path, options)

  counts = tally(records.map(record => value_at(record.fields, path)))
  majority_value = usual_value(counts, records.size, options.majority)
  prove every value: Value {
    (majority_value == value) == prevails(value, records, path, options.majority)
  } by {
    prove (counts.get(value) else 0)
      == records.count(record => value_at(record.fields, path) == value)
  }

  Finding { norm, counts: commonest_first(counts), majority_value, apart: [] }
}

fn set_apart(
  records: [Record],
  divisions: [Division],
  standings: [Standing],
  norm: Norm,
  path: Str,
  options: Options,
) -> List<Cohort> {
  proved require are_divisions_of(divisions, records, options.min_cohort_size)
  proved require are_standings_of(standings, norm, records, path)

  claim every cohort: Cohort {
    result.has(cohort) == is_apart(cohort, norm, records, path, options)
  }

  apart = cohorts_apart(divisions, standings, options.min_cohort_size)
  prove every cohort: Cohort {
    apart.has(cohort) == is_apart(cohort, norm, records, path, options)
  } by {
    count_by_position(
      records,
      cohort.label,
      cohort.value,
      at => standings.get(at) == :departs,
      record => departs_from(norm, record, path),
    )

    count_by_position(
      records,
      cohort.label,
      cohort.value,
      at => standings.get(at) != :unjudged,
      record => norm.usual_value(record.labels) is not none,
    )

    prove every division in divisions {
      if division.label == cohort.label {
        division.sets_apart(cohort, standings, options.min_cohort_size)
          == is_apart(cohort, norm, records, path, options)
      }
    } by {
      if division.label == cohort.label and division.cohorts.get(cohort.value) is some(members) {
        own = cohort_of(records, cohort.label, cohort.value)
        prove members.count(at => standings.get(at) == :departs)
          == own.count(record => departs_from(norm, record, path))
        prove members.count(at => standings.get(at) != :unjudged)
          == own.count(record => norm.usual_value(record.labels) is not none)
      }
    }
  }

  apart
}

fn commonest_first(take counts: Tally) -> Tally {
  claim every value: Value { result.get(value) == (old counts).get(value) }

  Map.of_pairs(counts.into_list().sorted_by(((value, count)) => (-count, tie_key(value))))
}

// A text's key begins with a quote, so `:missing` comes last.
fn tie_key(value: Value) -> Text {
  if value is :present(text) { sort_key(text) } else { "missing" }
}

pub spec fn Baseline.lists_peers(self, records: [Record], min_size: Int) -> Bool {
  every declaration in @declarations {
    if declaration.kind is :same_by(labels) {
      @has_peers_by(labels) == has_enough_peers(labels, records, min_size)
    }
  }
}

// Whether the copies alone bear a norm out. It's counted afresh from the records, and not from a
// tally.
pub spec fn is_borne_out(norm: Norm, records: [Record], path: Str, options: Options) -> Bool {
  match norm {
    :usual(value) => prevails(value, records, path, options.majority)
    :by_label(rule) => every label_value, value in rule.usual {
      cohort = cohort_of(records, rule.label, label_value)
      cohort.size >= options.min_cohort_size and prevails(value, cohort, path, options.majority)
    }
    :unique_everywhere | :contested => {
      (norm is :unique_everywhere) == is_unique(records, path)
        and every value: Value { not prevails(value, records, path, options.majority) }
    }
    :declared_same(_) | :declared_unique(_) => false
  }
}

// Whether this is just what's found with no declarations, down to its ties and its order. A
// caller's proof doesn't suppose that code returns, so this and the next function ask that of each
// call.
pub spec fn is_undeclared_finding(
  finding: Finding,
  records: [Record],
  path: Str,
  options: Options,
) -> Bool {
  is_divided = divide(records, options.min_cohort_size) returns _
  if not is_divided { return false }

  divisions = divide(records, options.min_cohort_size)
  undeclared_finding(records, divisions, path, options) returns _
    and identical(finding, undeclared_finding(records, divisions, path, options))
}

// Whether this is just what's found at a path of this kind, down to its order.
pub spec fn is_declared_finding(
  finding: Finding,
  kind: Kind,
  records: [Record],
  path: Str,
  options: Options,
) -> Bool {
  (min_size, majority) = (options.min_cohort_size, options.majority)
  norm: Norm = match kind {
    :same_by(labels) if peer_rule(labels, records, path, min_size, majority) returns _ =>
      :declared_same(peer_rule(labels, records, path, min_size, majority))
    :unique if find_sharing(records, path) returns _ =>
      :declared_unique(find_sharing(records, path))
    else => return false
  }

  declared_finding(norm, records, path, options) returns _
    and identical(finding, declared_finding(norm, records, path, options))
}

pub spec fn is_as_declared(
  norm: Norm,
  kind: Kind,
  records: [Record],
  path: Str,
  options: Options,
) -> Bool {
  match kind {
    :ignore => false
    :same_by(declared) => is_same_by(norm, declared, records, path, options)
    :unique => norm is :declared_unique(sharing) and sharing.is_of(records, path)
  }
}

// Whether the norm gives each set of peers its usual value, if it has one, and no other labels any.
pub spec fn is_same_by(
  norm: Norm,
  declared: [Text],
  records: [Record],
  path: Str,
  options: Options,
) -> Bool {
  norm is :declared_same(_) and every own: Labels {
    peers = peers_of(records, declared, own)
    every value: Value {
      (norm.usual_value(own) == value)
        == is_usual_among(peers, value, path, options.min_cohort_size, options.majority)
    }
  }
}

// Whether the path follows the label that explains it best, or no label explains it.
pub spec fn follows_best_label(norm: Norm, records: [Record], path: Str, options: Options) -> Bool {
  column = column_at(records, path, options)
  if norm is :by_label(rule) { column.is_best(rule) } else { column.is_unexplained() }
}

pub spec fn column_at(records: [Record], path: Str, options: Options) -> Column {
  Column { records, path, min_size: options.min_cohort_size, majority: options.majority }
}

// Whether every copy has the path, and no two have the same value there.
pub spec fn is_unique(records: [Record], path: Str) -> Bool {
  every i, record in records {
    record.fields.has(path)
      and every j in 0..i { records[j].fields.get(path) != record.fields.get(path) }
  }
}

// Whether the counts list just the values that are held, each with its number of holders.
pub spec fn is_counted(finding: Finding, records: [Record], path: Str) -> Bool {
  every value: Value {
    holders = records.count(record => value_at(record.fields, path) == value)
    if finding.counts.get(value) is some(count) {
      count == holders and count > 0
    } else {
      holders == 0
    }
  }
}

pub spec fn names_majority(
  finding: Finding,
  records: [Record],
  path: Str,
  options: Options,
) -> Bool {
  every value: Value {
    (finding.majority_value == value) == prevails(value, records, path, options.majority)
  }
}

pub spec fn lists_apart(finding: Finding, records: [Record], path: Str, options: Options) -> Bool {
  every cohort: Cohort {
    finding.apart.has(cohort) == is_apart(cohort, finding.norm, records, path, options)
  }
}

pub spec fn is_apart(
  cohort: Cohort,
  norm: Norm,
  records: [Record],
  path: Str,
  options: Options,
) -> Bool {
  members = cohort_of(records, cohort.label, cohort.value)
  departing = members.count(record => departs_from(norm, record, path))
  judged = members.count(record => norm.usual_value(record.labels) is not none)
  members.size >= options.min_cohort_size and departing * 2 > max(judged, options.min_cohort_size)
}

// Whether the rivals only give the usual values of labels that explain the path, and back a copy
// that departs from the norm by just the labels that vouch for it.
pub spec fn lists_rivals(finding: Finding, records: [Record], path: Str, options: Options) -> Bool {
  column = column_at(records, path, options)
  every rival in finding.rivals {
    column.is_explained_by(rival.label)
      and every own, value in rival.usual { column.is_usual(rival.label, own, value) }
  }
    and every record in records {
      every label: Text {
        if departs_from(finding.norm, record, path) {
          column.vouches_for(label, record) == any rival in finding.rivals {
            rival.label == label and rival.backs(record.labels, value_at(record.fields, path))
          }
        }
      }
    }
}

spec fn are_standings_of(standings: [Standing], norm: Norm, records: [Record], path: Str) -> Bool {
  standings.size == records.size and every at, record in records {
    (standings[at] == :departs) == departs_from(norm, record, path)
      and (standings[at] == :unjudged) == (norm.usual_value(record.labels) is none)
  }
}

pub spec fn departs_from(norm: Norm, record: Record, path: Str) -> Bool {
  norm.usual_value(record.labels) is some(usual) and value_at(record.fields, path) != usual
}
