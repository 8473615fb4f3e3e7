// Tests whether a label explains the copies' values at a path.
//
// - A label *explains* a path if its cohorts account for the differences there. Several may.
// - The path *follows* the one of those that has the fewest exceptions.
// - A label *backs* a copy that holds its cohort's usual value by that label.
// - It *vouches for* that copy if it also explains the path.

part proofs/label_rules

import ./cohorts { CohortSize, Division, are_divisions_of, cohort_of, count_by_position, positions }
import ./records { Labels, Record, Value, value_at }
import ./votes { Majority, Tally, is_majority, prevails, reaches, tally, usual_value }

// Says how the value at a path follows a label.
pub data LabelRule {
  label: Text,
  // The usual value for each value of the label. A cohort with no majority has no entry.
  usual: Map<Text, Value>,
  // How many copies the rule doesn't account for. It's 0 if the label explains the path fully.
  exceptions: Size,
}

internal spec fn LabelRule.backs(self, labels: Labels, value: Value) -> Bool {
  labels.get(@label) is some(own) and @usual.get(own) == value
}

// Returns a rule for each label that explains the path, in the order of the labels. `values` has
// each copy's value there.
internal fn find_rules(
  divisions: [Division],
  values: [Value],
  majority: Majority,
  column: ProofOnly<Column>,
) -> List<LabelRule> {
  proved require column.is_given_as(values, majority)
  proved require are_divisions_of(divisions, column.records, column.min_size)

  claim column.has_rules(result)

  // A caller's proof can't follow this as a `filter_map`.
  var rules = List<LabelRule>()
  for division in divisions {
    if explain(division, values, majority, column) is some(rule) { rules.push(rule) }
  }

  prove every label: Text {
    if column.is_explained_by(label) {
      any rule in rules { rule.label == label }
    }
  } by {
    prove any record in column.records { column.covers(label, record) }
  }

  rules
}

// Returns the rule that accounts for the most copies. A tie goes to the simpler rule, so that a
// region is preferred to the zones inside it, and then to the first label.
pub fn best_rule(rules: [LabelRule], column: ProofOnly<Column>) -> LabelRule? {
  claim if column.has_rules(rules) {
    if result is some(rule) { column.is_best(rule) } else { column.is_unexplained() }
  }

  rules.min_by(rule => (rule.exceptions, rule.usual.size))
}

fn explain(
  division: Division,
  values: [Value],
  majority: Majority,
  column: ProofOnly<Column>,
) -> LabelRule? {
  proved require column.is_given_as(values, majority)
  proved require division.is_of(column.records, column.min_size)

  claim (result is not none) == column.is_explained_by(division.label)
  claim if result is some(rule) { rule.label == division.label and column.bears_out(rule) }

  var usual = Map<Text, Value>(), pooled = Tally(), covered = 0, backed = 0
  spec var done = SpecSet<Text>()
  for label_value, members in division.cohorts {
    invariant every known: Text {
      done.has(known) == (division.cohorts.has(known) and not _rest.has(known))
    }

    invariant column.is_summed(division.label, done, usual, pooled, covered, backed)

    counts = tally(members.map(at => values[at]))
    proof tally_of_cohort(column, division.label, label_value, values, counts)
    proof count_one_more(column, division.label, done, label_value)
    if usual_value(counts, members.size, majority) is some(value) {
      proof with_majority(column, division.label, label_value, value)
      backed += counts[value]
      usual[label_value] = value
    } else {
      proof without_majority(column, division.label, label_value)
    }

    covered += members.size
    spec before = pooled
    for value, count in counts {
      invariant every held: Value {
        (pooled.get(held) else 0)
          == (before.get(held) else 0) + if _rest.has(held) { 0 } else { counts.get(held) else 0 }
      }

      pooled.get_or_insert(value, 0) += count
    }

    spec done = done.with_key(label_value)
  }

  proof count_all(column, division, done)

  // A few copies' labels can't speak for the rest.
  if not reaches(covered, values.size, majority) { return none }

  prove any record in column.records { column.covers(division.label, record) }
  prove every record in column.records {
    if column.covers(division.label, record) { pooled.has(value_at(record.fields, column.path)) }
  } by {
    prove column.holders(division.label, value_at(record.fields, column.path)) > 0
  }

  // One value accounts for this many copies with no help. The label has to account for a majority
  // of the others, or small cohorts that happen to agree would pass for an explanation.
  commonest = try pooled.values().max()
  proof commonest_decides(column, division.label, pooled, commonest)
  if backed <= commonest or not reaches(backed - commonest, covered - commonest, majority) {
    return none
  }

  LabelRule { label: division.label, usual, exceptions: values.size - backed }
}

// The copies at one path. The claims count these afresh, with no tallies or positions.
pub data Column { records: List<Record>, path: Text, min_size: CohortSize, majority: Majority }

// Whether these are the right rules for just the labels that explain the path.
pub spec fn Column.has_rules(self, rules: [LabelRule]) -> Bool {
  every rule in rules { @is_explained_by(rule.label) and @bears_out(rule) } and every label: Text {
    if @is_explained_by(label) {
      any rule in rules { rule.label == label }
    }
  }
}

// Whether the rule is right, and no label that explains the path has fewer exceptions.
pub spec fn Column.is_best(self, rule: LabelRule) -> Bool {
  @is_explained_by(rule.label) and @bears_out(rule) and every label: Text {
    if @is_explained_by(label) { @backed(label) <= @backed(rule.label) }
  }
}

pub spec fn Column.is_unexplained(self) -> Bool {
  every label: Text { not @is_explained_by(label) }
}

// Whether a label's cohorts cover a majority of the copies, and whichever one value is taken as
// given, their usual values account for a majority of the rest.
pub spec fn Column.is_explained_by(self, label: Str) -> Bool {
  is_majority(@covered(label), @records.size, @majority) and every value: Value {
    holders = @holders(label, value)
    is_majority(@backed(label) - holders, @covered(label) - holders, @majority)
  }
}

// Whether the rule lists every cohort's usual value and no others, and counts its exceptions.
pub spec fn Column.bears_out(self, rule: LabelRule) -> Bool {
  rule.exceptions == @records.size - @backed(rule.label) and every label_value: Text {
    every value: Value {
      (rule.usual.get(label_value) == value) == @is_usual(rule.label, label_value, value)
    }
  }
}

pub spec fn Column.is_usual(self, label: Str, label_value: Str, value: Value) -> Bool {
  cohort = cohort_of(@records, label, label_value)
  cohort.size >= @min_size and prevails(value, cohort, @path, @majority)
}

// Whether the copy is in one of the label's cohorts.
pub spec fn Column.covers(self, label: Str, record: Record) -> Bool {
  record.labels.get(label) is some(own) and cohort_of(@records, label, own).size >= @min_size
}

// Whether the copy holds its cohort's usual value.
pub spec fn Column.backs(self, label: Str, record: Record) -> Bool {
  record.labels.get(label) is some(own) and @is_usual(label, own, value_at(record.fields, @path))
}

pub spec fn Column.vouches_for(self, label: Str, record: Record) -> Bool {
  @is_explained_by(label) and @backs(label, record)
}

pub spec fn Column.covered(self, label: Str) -> Int {
  @records.count(record => @covers(label, record))
}

pub spec fn Column.backed(self, label: Str) -> Int {
  @records.count(record => @backs(label, record))
}

// How many of the copies that the label covers hold this value.
pub spec fn Column.holders(self, label: Str, value: Value) -> Int {
  @records.count(record => @covers(label, record) and value_at(record.fields, @path) == value)
}

spec fn Column.is_given_as(self, values: [Value], majority: Int) -> Bool {
  @majority == majority
    and values.size == @records.size
    and every at, record in @records { values[at] == value_at(record.fields, @path) }
}
