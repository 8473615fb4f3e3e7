// Derives the baseline, by working out a finding for each path.

part proofs/deriving

import ./baselines { Baseline }
import ./cohorts {
  Cohort, CohortSize, Division, Standing, are_divisions_of, cohort_of, cohorts_apart,
  count_by_position, divide,
}
import ./declarations { Declaration, Kind, find_declaration, kind_of }
import ./finding_specs {
  column_at, departs_from, follows_best_label, is_apart, is_as_declared, is_borne_out, is_counted,
  is_same_by, lists_apart, lists_rivals, names_majority,
}
import ./findings { Finding, Norm }
import ./label_rules { best_rule, find_rules, two_repeated_values }
import ./options { Options }
import ./peers {
  PeerDivision, PeerKey, divide_peers, has_enough_peers, peer_rule, peer_sets, rule_by_records,
}
import ./polls { take_poll }
import ./records { Record, all_paths, is_ascending, is_held, value_at }
import ./rivals { find_rivals }
import ./sharing { find_sharing }

pub fn derive_baseline(
  records: [Record],
  options: Options,
  declarations: [Declaration] = [],
) -> Baseline {
  claim every path: Text {
    result.findings.has(path) == (is_held(records, path) and kind_of(declarations, path) != :ignore)
  }

  claim every path, finding in result.findings {
    if kind_of(declarations, path) is none { is_borne_out(finding.norm, records, path, options) }
  }

  claim every path, finding in result.findings {
    if kind_of(declarations, path) is none {
      follows_best_label(finding.norm, records, path, options)
    }
  }

  claim every path, finding in result.findings { is_counted(finding, records, path) }
  claim every path, finding in result.findings { names_majority(finding, records, path, options) }
  claim every path, finding in result.findings {
    if kind_of(declarations, path) is none {
      lists_apart(finding, records, path, options)
    } else {
      finding.apart.is_empty()
    }
  }

  claim every path, finding in result.findings {
    if kind_of(declarations, path) is none {
      lists_rivals(finding, records, path, options)
    } else {
      finding.rivals.is_empty()
    }
  }

  claim every path, finding in result.findings {
    if kind_of(declarations, path) is some(kind) {
      is_as_declared(finding.norm, kind, records, path, options)
    }
  }

  claim every path, finding in result.findings {
    if kind_of(declarations, path) is none {
      is_undeclared_finding(finding, records, path, options)
    }
  }

  claim every path, finding in result.findings {
    if kind_of(declarations, path) is some(kind) {
      is_declared_finding(finding, kind, records, path, options)
    }
  }

  claim is_ascending(result.findings.keys())
  claim result.declarations == declarations
  claim result.lists_peers(records, options.min_cohort_size)

  divisions = divide(records, options.min_cohort_size)
  var peer_divisions = Map<List<Text>, PeerDivision>()
  var findings = Map<Text, Finding>()
  paths = all_paths(records)
  for done, path in paths {
    invariant is_ascending(findings.keys())
    invariant every known, _ in findings { paths[..done].has(known) }
    invariant every labels, division in peer_divisions {
      division.declared == labels
        and division.is_of(records, options.min_cohort_size)
        and divide_peers(labels, records, options.min_cohort_size) returns _
        and identical(division, divide_peers(labels, records, options.min_cohort_size))
    }

    findings[path] = if find_declaration(declarations, path) is some(at) {
      match declarations[at].kind {
        :ignore => continue
        :same_by(labels) => {
          // The copies are divided once for each list of labels, when a path first needs it.
          edit division = peer_divisions.get_or_insert_by(labels, () => {
            divide_peers(labels, records, options.min_cohort_size)
          })

          declared_same_finding(records, division, path, options)
        }
        :unique => declared_unique_finding(records, path, options)
      }
    } else {
      undeclared_finding(records, divisions, path, options)
    }
  }

  peers = peer_keys(declarations, records, options.min_cohort_size)
  Baseline { findings, declarations, peers }
}

// Returns the keys of the sets of peers, in order, for each list of labels that's declared.
fn peer_keys(
  declarations: [Declaration],
  records: [Record],
  min_size: CohortSize,
) -> Map<List<Text>, Set<PeerKey>> {
  claim every declaration in declarations {
    if declaration.kind is :same_by(labels) { result.has(labels) }
  }

  claim every labels, keys in result {
    keys.is_empty() == not has_enough_peers(labels, records, min_size)
  }

  var by_labels = Map<List<Text>, Set<PeerKey>>()
  for declaration in declarations {
    if declaration.kind is :same_by(labels) and not by_labels.has(labels) {
      by_labels[labels] = Set.of(peer_sets(labels, records, min_size).keys().sorted())
    }
  }

  by_labels
}

fn undeclared_finding(
  records: [Record],
  divisions: [Division],
  path: Str,
  options: Options,
) -> Finding {
  proved require are_divisions_of(divisions, records, options.min_cohort_size)

  claim is_borne_out(result.norm, records, path, options)
  claim follows_best_label(result.norm, records, path, options)
  claim is_counted(result, records, path)
  claim names_majority(result, records, path, options)
  claim lists_apart(result, records, path, options)
  claim lists_rivals(result, records, path, options)

  poll = take_poll(records, path, options.majority)

  // A label is tried first, or a large region's value would be forced on a small one. It takes two
  // repeated values for cohorts to differ, which spares most paths the search.
  may_follow_label = poll.counts.count((_, count) => count >= 2) >= 2
  spec column = column_at(records, path, options)
  prove every label: Text {
    if column.is_explained_by(label) { may_follow_label }
  } by {
    two_repeated_values(column, label, poll.counts)
  }

  rules = if may_follow_label {
    find_rules(divisions, poll.values, options.majority, proof_only(column))
  } else {
    []
  }

  norm: Norm = if best_rule(rules, proof_only(column)) is some(rule) {
    :by_label(rule)
  } else if poll.majority_value is some(value) {
    :usual(value)
  } else if poll.is_unique {
    :unique_everywhere
  } else {
    :contested
  }

  standings = List.filled_by(records.size, at => {
    usual = norm.usual_value(records[at].labels) else return Standing.unjudged
    if poll.values[at] == usual { :conforms } else { :departs }
  })

  apart = cohorts_apart(divisions, standings, options.min_cohort_size)
  proof apart_by_records(apart, records, divisions, standings, norm, path, options)
  rivals = find_rivals(rules, records, poll.values, standings)
  Finding { norm, counts: poll.counts, majority_value: poll.majority_value, apart, rivals }
}

// At a declared path, no cohort is set apart and no label is a rival.
fn declared_same_finding(
  records: [Record],
  division: PeerDivision,
  path: Str,
  options: Options,
) -> Finding {
  proved require division.is_of(records, options.min_cohort_size)

  claim is_same_by(result.norm, division.declared, records, path, options)
  claim is_counted(result, records, path) and names_majority(result, records, path, options)
  claim result.apart.is_empty() and result.rivals.is_empty()

  poll = take_poll(records, path, options.majority)
  rule = peer_rule(division, poll.values, options.majority)
  proof rule_by_records(
    rule, division, records, poll.values, path, options.min_cohort_size, options.majority,
  )

  norm: Norm = :declared_same(rule)
  Finding { norm, counts: poll.counts, majority_value: poll.majority_value, apart: [] }
}

fn declared_unique_finding(records: [Record], path: Str, options: Options) -> Finding {
  claim is_as_declared(result.norm, :unique, records, path, options)
  claim is_counted(result, records, path) and names_majority(result, records, path, options)
  claim result.apart.is_empty() and result.rivals.is_empty()

  norm: Norm = :declared_unique(find_sharing(records, path))
  poll = take_poll(records, path, options.majority)
  Finding { norm, counts: poll.counts, majority_value: poll.majority_value, apart: [] }
}

// Whether this is just what's found with no declarations, down to its ties and its order. A
// caller's proof doesn't suppose that code returns, so this and the next function ask that of each
// call.
pub spec fn is_undeclared_finding(
  finding: Finding,
  records: [Record],
  path: Str,
  options: Options,
) -> Bool {
  is_divided = divide(records, options.min_cohort_size) returns _
  if not is_divided { return false }

  divisions = divide(records, options.min_cohort_size)
  undeclared_finding(records, divisions, path, options) returns _
    and identical(finding, undeclared_finding(records, divisions, path, options))
}

// Whether this is just what's found at a path of this kind, down to its order.
pub spec fn is_declared_finding(
  finding: Finding,
  kind: Kind,
  records: [Record],
  path: Str,
  options: Options,
) -> Bool {
  match kind {
    :same_by(labels) if divide_peers(labels, records, options.min_cohort_size) returns _ => {
      division = divide_peers(labels, records, options.min_cohort_size)
      declared_same_finding(records, division, path, options) returns _
        and identical(finding, declared_same_finding(records, division, path, options))
    }
    :unique if declared_unique_finding(records, path, options) returns _ =>
      identical(finding, declared_unique_finding(records, path, options))
    else => false
  }
}
