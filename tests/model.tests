// Checks the package against a slow, plain model of its rules, which calls none of its code.

import oddones {
  Cohort, Correction, Declaration, Difference, Group, Kind, LabelRule, Norm, Options, Patch,
  PeerRule, Reason, Record, Rival, Sharing, Value,
}
import random
import ./fleets {
  draw_declarations, draw_fleet, draw_fleet_with_overrides, draw_fleet_with_rivals, draw_options,
  texts,
}

// The copies are frozen so that lists of them are cheap to make.
data Model { copies: List<Frozen<Record>>, options: Options, declarations: List<Declaration> }

fn held(record: Record, path: Str) -> Value {
  if record.fields.has(path) { :present(record.fields[path]) } else { :missing }
}

fn counts(among: [Frozen<Record>], path: Str) -> Map<Value, Int> {
  var counted = Map<Value, Int>()
  for record in among { counted.increment(held(record, path)) }

  counted
}

fn in_order(items: [Text]) -> List<Text> { Set.of(items).keys().sorted() }

fn Model.paths(self) -> List<Text> { in_order(@copies.flat_map(record => record.fields.keys())) }
fn Model.labels(self) -> List<Text> { in_order(@copies.flat_map(record => record.labels.keys())) }

fn fits(pattern: [u8], path: [u8]) -> Bool {
  if pattern.is_empty() { return path.is_empty() }
  if pattern[0] != '*' {
    return path.first() == pattern[0] and fits(pattern[1..], path[1..])
  }

  fits(pattern[1..], path) or (not path.is_empty() and fits(pattern, path[1..]))
}

fn Model.kind(self, path: Str) -> Kind? {
  @declarations.first_where(declaration => fits(declaration.pattern, path))?.kind
}

fn Model.is_enough(self, count: Int, total: Int) -> Bool {
  count >= max((total * @options.majority).ceil_div(100), total / 2 + 1)
}

fn Model.prevailing(self, among: [Frozen<Record>], path: Str) -> Value? {
  (value, count) = try counts(among, path).into_list().max_by(((_, count)) => count)
  if @is_enough(count, among.size) { value } else { none }
}

fn is_in(record: Record, cohort: Cohort) -> Bool { record.labels.get(cohort.label) == cohort.value }

fn Model.members(self, cohort: Cohort) -> List<Frozen<Record>> {
  @copies.filter(record => is_in(record, cohort))
}

fn Model.cohorts(self, label: Str) -> List<Cohort> {
  in_order(@copies.filter_map(record => record.labels.get(label)))
    .map(value => Cohort { label, value })
    .filter(cohort => @members(cohort).size >= @options.min_cohort_size)
}

// Returns none if the label doesn't explain the path.
fn Model.rule(self, label: Str, path: Str) -> LabelRule? {
  var usual = Map<Text, Value>(), covered = List<Frozen<Record>>()
  for cohort in @cohorts(label) {
    members = @members(cohort)
    if @prevailing(members, path) is some(value) { usual[cohort.value] = value }
    covered.append(members)
  }

  backed = covered.count(record => usual.get(record.labels[label]) == held(record, path))
  commonest = try counts(covered, path).values().max()
  if not @is_enough(covered.size, @copies.size) { return none }
  if not @is_enough(backed - commonest, covered.size - commonest) { return none }
  LabelRule { label, usual, exceptions: @copies.size - backed }
}

fn Model.rules(self, path: Str) -> List<LabelRule> {
  if @kind(path) is none { @labels().filter_map(label => @rule(label, path)) } else { [] }
}

fn Model.holders(self, value: Value, path: Str) -> List<Text> {
  in_order(@copies.filter(record => held(record, path) == value).map(record => record.name))
}

fn Model.sharing(self, path: Str) -> Sharing {
  counted = counts(@copies, path)
  values = in_order(@copies.filter_map(record => record.fields.get(path)))
  repeated = values.filter(text => counted[:present(text)] > 1)
  Sharing {
    shared: Map.of(repeated, text => (text, @holders(:present(text), path))),
    lacking: @holders(:missing, path),
  }
}

fn has_values(record: Record, labels: [Text], values: [Text]) -> Bool {
  for at, label in labels {
    if record.labels.get(label) != values[at] { return false }
  }

  true
}

// The values that enough copies have for these labels.
fn Model.peer_sets(self, labels: [Text]) -> List<List<Text>> {
  labelled = @copies.filter(record => labels.all(label => record.labels.has(label)))
  sets = Set.of(labelled.map(record => labels.map(label => copy record.labels[label])))
  sets.keys().sorted().filter(values => {
    @copies.count(record => has_values(record, labels, values)) >= @options.min_cohort_size
  })
}

fn Model.peer_rule(self, declared: [Text], path: Str) -> PeerRule {
  labels = in_order(declared)
  var usual = Map<List<Text>, Value>()
  for values in @peer_sets(labels) {
    peers = @copies.filter(record => has_values(record, labels, values))
    if @prevailing(peers, path) is some(value) { usual[values] = value }
  }

  PeerRule { labels, usual }
}

// An ignored path has no finding, and is given a norm by which no value is usual.
fn Model.norm(self, path: Str) -> Norm {
  if @kind(path) == :ignore { return :contested }
  if @kind(path) is some(:same_by(labels)) { return :declared_same(@peer_rule(labels, path)) }
  if @kind(path) == :unique { return :declared_unique(@sharing(path)) }
  ranked = @rules(path).sorted_by(rule => (rule.exceptions, rule.usual.size, rule.label[..]))
  if ranked.first() is some(best) { return :by_label(best) }
  if @prevailing(@copies, path) is some(value) { return :usual(value) }
  is_unique = counts(@copies, path).all((value, count) => value != :missing and count == 1)
  if is_unique { :unique_everywhere } else { :contested }
}

// The value that's usual for this copy.
fn expected(norm: Norm, record: Record) -> Value? {
  if norm is :usual(value) { return value }
  if norm is :declared_same(same) {
    for values, value in same.usual {
      if has_values(record, same.labels, values) { return value }
    }
  }

  :by_label(rule) = norm else return none
  rule.usual.get(try record.labels.get(rule.label))
}

fn Model.apart(self, norm: Norm, path: Str) -> List<Cohort> {
  if @kind(path) is not none { return [] }
  @labels().flat_map(label => @cohorts(label)).filter(cohort => {
    judged = @members(cohort).filter(record => expected(norm, record) is not none)
    departing = judged.count(record => expected(norm, record) != held(record, path))
    departing > judged.size / 2 and departing > @options.min_cohort_size / 2
  })
}

fn backs(rule: LabelRule, record: Record, path: Str) -> Bool {
  record.labels.has(rule.label) and rule.usual.get(record.labels[rule.label]) == held(record, path)
}

fn Model.rivals(self, norm: Norm, path: Str) -> List<Rival> {
  departing = @copies.filter(record => {
    expected(norm, record) is some(usual) and usual != held(record, path)
  })

  @rules(path).filter_map(rule => {
    backed = departing.filter(record => backs(rule, record, path))
    if backed.is_empty() { return none }
    usual = rule.usual.filter((own, _) => backed.any(record => record.labels[rule.label] == own))
    Rival { label: rule.label, usual }
  })
}

// What all the copies show at a path. `overall` has the majority of them.
data Verdict {
  path: Text,
  kind: Kind?,
  norm: Norm,
  overall: Value?,
  apart: List<Cohort>,
  rules: List<LabelRule>,
}

fn Model.verdict(self, path: Str) -> Verdict {
  (kind, norm, overall) = (@kind(path), @norm(path), @prevailing(@copies, path))
  Verdict { path, kind, norm, overall, apart: @apart(norm, path), rules: @rules(path) }
}

// Why this copy's value has to be recorded, if it does. The first reason that applies is given.
fn Model.reason(self, record: Record, verdict: Verdict) -> Reason? {
  value = held(record, verdict.path)
  if value == (expected(verdict.norm, record) else :missing) { return none }

  if verdict.kind == :ignore { return :ignored }
  if verdict.kind == :unique { return :declared_unique }
  if verdict.norm is :unique_everywhere { return :unique_everywhere }
  usual = expected(verdict.norm, record) else return :no_majority
  if verdict.kind is some(:same_by(_)) { return :deviates_from(usual) }

  apart = verdict.apart.filter(cohort => is_in(record, cohort))
  if apart.map(cohort => cohort.label).min() is some(label) { return :set_apart_by(label) }

  if verdict.overall == value {
    :by_label(rule) = verdict.norm else panic("only a label can make another value usual")
    return :holds_majority_value(label: rule.label, usual)
  }

  backers = verdict.rules.filter(rule => backs(rule, record, verdict.path))
  if backers.map(rule => rule.label).min() is some(label) { return :usual_by(label) }

  if @options.keep_extra_fields and usual == :missing { return :kept_extra }
  :deviates_from(usual)
}

// A copy's differences, in the order of their paths.
type Differences = List<(Text, Difference)>

fn Model.differences(self) -> List<Differences> {
  verdicts = @paths().map(path => @verdict(path))
  @copies.map(record => verdicts.filter_map(verdict => {
    reason = try @reason(record, verdict)
    (verdict.path, Difference { value: held(record, verdict.path), reason })
  }))
}

fn corrections(differences: Differences) -> List<Correction> {
  differences.filter_map(((path, difference)) => {
    :deviates_from(usual) = difference.reason else return none
    Correction { path, found: difference.value, usual }
  })
}

// `differences` has each copy's.
fn Model.groups(self, differences: [Differences]) -> List<Group> {
  var groups = List<Group>()
  for at in List.filled_by(@copies.size, at => at).sorted_by(at => @copies[at].name[..]) {
    patch = Patch { corrections: corrections(differences[at]) }
    if edit groups.first_where(group => group.patch == patch) is some(group) {
      group.names.push(@copies[at].name)
    } else if not patch.corrections.is_empty() {
      groups.push(Group { names: [@copies[at].name], patch })
    }
  }

  // The sort is stable, so groups of one size stay in the order of their first names.
  groups.sorted_by(group => -group.names.size)
}

fn Model.slips(self) -> List<Declaration> {
  var slips = List<Declaration>(), unmatched = @paths()
  for declaration in @declarations {
    is_used = unmatched.any(path => fits(declaration.pattern, path))
    unmatched.retain(path => not fits(declaration.pattern, path))
    has_typo = declaration.kind is :same_by(labels) and @peer_sets(labels).is_empty()
    if has_typo or not is_used { slips.push(declaration) }
  }

  slips
}

// Compares every part of the report. `==` ignores a map's order, so maps are compared as lists.
fn expect_agreement(copies: [Record], options: Options, declarations: [Declaration] = []) {
  model = Model { copies: copies.map(record => Frozen.of(record)), options, declarations }
  report = oddones.compare(copies, options, declarations)

  expect report.baseline.findings.keys()
    == model.paths().filter(path => model.kind(path) != :ignore)
  for path, finding in report.baseline.findings {
    norm = model.norm(path)
    expect finding.norm == norm
    if finding.norm is :by_label(rule) { expect rule.usual.keys().is_sorted() }
    if finding.norm is :declared_same(rule) { expect rule.usual.keys().is_sorted() }
    if finding.norm is :declared_unique(sharing) { expect sharing.shared.keys().is_sorted() }
    expect finding.majority_value == model.prevailing(model.copies, path)
    expect finding.apart == model.apart(norm, path)
    expect finding.rivals == model.rivals(norm, path)
    expect finding.rivals.all(rival => rival.usual.keys().is_sorted())
    expect finding.counts.size == counts(model.copies, path).size
    for value, count in counts(model.copies, path) { expect finding.counts.get(value) == count }

    expect finding.counts.values().reversed().is_sorted()
  }

  // These include paths that no copy has.
  for path in texts {
    norm = model.norm(path)
    for record in copies {
      expect report.baseline.usual_value(path, record.labels) == expected(norm, record)
    }
  }

  differences = model.differences()
  expect report.comparisons.size == copies.size
  for at, comparison in report.comparisons {
    expect comparison.name == copies[at].name and comparison.labels == copies[at].labels
    expect comparison.differences.into_list() == differences[at]
  }

  expect report.groups == model.groups(differences)
  expect report.slips == model.slips()
}

test "the whole report agrees with the model" (seed: u64) {
  set_time_limit(120s)
  var rng = random.new(seed)
  copies = draw_fleet(edit rng)
  expect_agreement(copies, draw_options(edit rng))
}

test "the whole report agrees with the model, where several labels explain a path" (seed: u64) {
  set_time_limit(120s)
  var rng = random.new(seed)
  copies = draw_fleet_with_rivals(edit rng)
  expect_agreement(copies, draw_options(edit rng))
}

test "the whole report agrees with the model, given declarations" (seed: u64) {
  set_time_limit(120s)
  var rng = random.new(seed)
  copies = draw_fleet_with_overrides(edit rng)
  expect_agreement(copies, draw_options(edit rng), draw_declarations(copies, edit rng))
}
