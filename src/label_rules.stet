// Tests whether a label explains the copies' values at a path.

import ./cohorts { Division }
import ./records { Value }
import ./votes { Majority, Tally, is_majority, reaches, tally, usual_value }

// Says how the value at a path follows a label.
pub data LabelRule {
  label: Text,
  // The usual value for each value of the label. A cohort with no majority has no entry.
  usual: Map<Text, Value>,
  // How many copies the rule doesn't account for. It's 0 if the label explains the path fully.
  exceptions: Size,
}

// Returns the rule that accounts for the most copies, if any label explains the path. `values` has
// each copy's value there. A tie goes to the simpler rule, so that a region is preferred to the
// zones inside it, and then to the first label.
pub fn best_rule(divisions: [Division], values: [Value], majority: Majority) -> LabelRule? {
  claim if result is some(rule) {
    any division in divisions { backs(division, rule, values, majority) }
  }

  rules = divisions.filter_map(division => explain(division, values, majority))
  rules.min_by(rule => (rule.exceptions, rule.usual.size))
}

fn explain(division: Division, values: [Value], majority: Majority) -> LabelRule? {
  claim if result is some(rule) { backs(division, rule, values, majority) }

  var usual = Map<Text, Value>(), pooled = Tally(), covered = 0, matched = 0
  for label_value, members in division.cohorts {
    counts = tally(members.map(at => values[at]))
    if usual_value(counts, members.size, majority) is some(value) {
      matched += counts[value]
      usual[label_value] = value
    }

    covered += members.size
    for value, count in counts { pooled.get_or_insert(value, 0) += count }
  }

  // A few copies' labels can't speak for the rest.
  if not reaches(covered, values.size, majority) { return none }

  // One value accounts for this many copies with no help. The label has to account for a majority
  // of the others, or small cohorts that happen to agree would pass for an explanation.
  commonest = try pooled.values().max()
  if matched <= commonest or not reaches(matched - commonest, covered - commonest, majority) {
    return none
  }

  LabelRule { label: division.label, usual, exceptions: values.size - matched }
}

// Whether each value that a rule calls usual reaches the majority of its cohort.
pub spec fn backs(division: Division, rule: LabelRule, values: [Value], majority: Int) -> Bool {
  rule.label == division.label and every label_value, value in rule.usual {
    division.cohorts.get(label_value) is some(members)
      and is_majority(members.count(at => values.get(at) == value), members.size, majority)
  }
}
