// The lemmas behind the claims of `compare`.

part of oddones

// Whether each group has exactly the copies that need its patch, and each copy that needs one is in
// a group.
spec fn are_groups_for(
  groups: [Group],
  copies: [Record],
  baseline: Baseline,
  options: Options,
) -> Bool {
  every group in groups {
    every record in copies {
      group.names.has(record.name) == is_patch_for(group.patch, record, baseline, options)
    }
  }
    and every record in copies {
      every correction: Correction {
        if is_needed(correction, record, baseline, options) {
          any group in groups { group.names.has(record.name) }
        }
      }
    }
}

// The groups are made from the comparisons. This restates them by the copies themselves.
proof fn groups_are_exact(
  groups: [Group],
  comparisons: [Comparison],
  copies: [Record],
  baseline: Baseline,
  options: Options,
) {
  require has_distinct_names(copies), is_grouping(groups, comparisons)
  require comparisons.size == copies.size
  require every at, record in copies { comparisons[at].describes(record, baseline, options) }

  claim are_groups_for(groups, copies, baseline, options)

  claim every group in groups {
    every name in group.names {
      any record in copies { record.name == name and suits(group.patch, record, baseline) }
    }
  }

  claim every at, group in groups {
    every earlier in groups[..at] {
      every name in group.names { not earlier.names.has(name) }
    }
  }

  prove every group in groups {
    every at, record in copies {
      if is_patch_for(group.patch, record, baseline, options) {
        group.patch.corrections == deviations_of(comparisons[at])
      }
    }
  } by {
    same_corrections(group.patch.corrections, deviations_of(comparisons[at]))
  }
}

proof fn same_corrections(a: [Correction], b: [Correction]) {
  require is_in_order(a), is_in_order(b)
  require every correction: Correction { a.has(correction) == b.has(correction) }

  claim a == b
}

// Draws the rules about patches at undeclared paths from the findings there.
proof fn undeclared_paths_are_safe(
  copies: [Record],
  groups: [Group],
  baseline: Baseline,
  options: Options,
  declarations: [Declaration],
) {
  require copies.size <= Size.max_items(), are_groups_for(groups, copies, baseline, options)
  require every path, finding in baseline.findings {
    if kind_of(declarations, path) is none {
      is_borne_out(finding.norm, copies, path, options)
        and follows_best_label(finding.norm, copies, path, options)
        and lists_apart(finding, copies, path, options)
        and lists_rivals(finding, copies, path, options)
    }
  }

  claim every cohort: Cohort {
    every path: Text {
      if kind_of(declarations, path) is none {
        is_spared(cohort, path, copies, groups, options)
          and has_precedent(cohort, path, copies, baseline, groups, options)
      }
    }
  } by {
    cohort_is_respected(cohort, path, copies, groups, baseline, options)
  }

  claim every path: Text {
    if kind_of(declarations, path) is none { spares_vouched(path, copies, groups, options) }
  } by {
    vouched_values_are_kept(path, copies, groups, baseline, options)
  }

  claim every record in copies {
    every correction: Correction {
      if is_needed(correction, record, baseline, options)
          and kind_of(declarations, correction.path) is none {
        not is_meant_to_differ(correction.path, copies, options)
          and has_support(correction, record, copies, options.majority)
      }
    }
  } by {
    deviation_is_unexplained(correction, record, copies, baseline, options)
    usual_has_support(correction, record, copies, baseline, options)
  }
}

// The same, for declared paths.
proof fn declared_paths_are_safe(
  copies: [Record],
  groups: [Group],
  baseline: Baseline,
  options: Options,
  declarations: [Declaration],
) {
  require copies.size <= Size.max_items(), are_groups_for(groups, copies, baseline, options)
  require every path: Text {
    baseline.findings.has(path)
      == (is_held(copies, path) and kind_of(declarations, path) != :ignore)
  }

  require every path, finding in baseline.findings {
    if kind_of(declarations, path) is some(kind) {
      is_as_declared(finding.norm, kind, copies, path, options)
        and finding.apart.is_empty()
        and finding.rivals.is_empty()
    }
  }

  claim every record in copies {
    every correction: Correction {
      if is_needed(correction, record, baseline, options)
          and kind_of(declarations, correction.path) is not none {
        not is_unique(copies, correction.path)
      }
    }
  } by {
    if kind_of(declarations, correction.path) is some(:same_by(labels)) {
      peers_usual_is_not_unique(correction, record, copies, labels, options)
    }
  }

  claim every path: Text {
    if kind_of(declarations, path) is some(:same_by(labels)) {
      every record in copies { follows_peers(record, path, labels, copies, groups, options) }
    }
  } by {
    if kind_of(declarations, path) is some(:same_by(named)) {
      peers_are_followed(path, named, copies, groups, baseline, options)
    }
  }
}

// Unless a path follows a label, its majority value is the usual one, so no copy deviates by it.
proof fn majority_is_kept(
  copies: [Record],
  groups: [Group],
  baseline: Baseline,
  options: Options,
  declarations: [Declaration],
) {
  require every path, finding in baseline.findings {
    if kind_of(declarations, path) is none {
      is_borne_out(finding.norm, copies, path, options)
        and names_majority(finding, copies, path, options)
    }
  }

  require every group in groups {
    any record in copies { is_patch_for(group.patch, record, baseline, options) }
  }

  claim every group in groups {
    every correction in group.patch.corrections {
      if kind_of(declarations, correction.path) is none {
        not prevails(correction.found, copies, correction.path, options.majority)
      }
    }
  }
}

// A patched copy departs from the norm, so a label that vouched for it would be a rival.
proof fn vouched_values_are_kept(
  path: Str,
  copies: [Record],
  groups: [Group],
  baseline: Baseline,
  options: Options,
) {
  require copies.size <= Size.max_items(), path.size <= Size.max_items()
  require if baseline.findings.get(path) is some(finding) {
    lists_rivals(finding, copies, path, options)
  }

  require are_groups_for(groups, copies, baseline, options)

  claim spares_vouched(path, copies, groups, options)

  prove every record in copies {
    if is_patched(record, path, groups) {
      baseline.findings.get(path) is some(finding)
        and departs_from(finding.norm, record, path)
        and every rival in finding.rivals {
          not rival.backs(record.labels, value_at(record.fields, path))
        }
    }
  }
}

// Each patched copy departs from the baseline, and its cohort isn't set apart. But it would be, if
// over half of it were patched, or if enough were and none of it held its usual value.
proof fn cohort_is_respected(
  cohort: Cohort,
  path: Str,
  copies: [Record],
  groups: [Group],
  baseline: Baseline,
  options: Options,
) {
  require are_groups_for(groups, copies, baseline, options)
  require if baseline.findings.get(path) is some(finding) {
    lists_apart(finding, copies, path, options)
  }

  claim is_spared(cohort, path, copies, groups, options)
  claim has_precedent(cohort, path, copies, baseline, groups, options)

  members = cohort_of(copies, cohort.label, cohort.value)
  patched = members.count(record => is_patched(record, path, groups))
  if patched > 0 {
    prove every record in members {
      if is_patched(record, path, groups) {
        baseline.findings.get(path) is some(finding)
          and departs_from(finding.norm, record, path)
          and not finding.apart.has(cohort)
      }
    }

    // One patched copy shows that the path has a finding, and that the cohort isn't apart there.
    prove any record in members { is_patched(record, path, groups) }
    if baseline.findings.get(path) is some(finding) {
      departing = members.count(record => departs_from(finding.norm, record, path))
      judged = members.count(record => finding.norm.usual_value(record.labels) is not none)
      prove departing >= patched
      prove not is_apart(cohort, finding.norm, copies, path, options)
      prove if not has_precedent(cohort, path, copies, baseline, groups, options) {
        departing == judged
      }
    }
  }
}

proof fn usual_has_support(
  correction: Correction,
  record: Record,
  copies: [Record],
  baseline: Baseline,
  options: Options,
) {
  require is_needed(correction, record, baseline, options)
  require is_borne_out(baseline.findings[correction.path].norm, copies, correction.path, options)

  claim has_support(correction, record, copies, options.majority)
}

proof fn deviation_is_unexplained(
  correction: Correction,
  record: Record,
  copies: [Record],
  baseline: Baseline,
  options: Options,
) {
  require copies.size <= Size.max_items()
  require copies.has(record), is_needed(correction, record, baseline, options)
  require is_borne_out(baseline.findings[correction.path].norm, copies, correction.path, options)
  require follows_best_label(
    baseline.findings[correction.path].norm,
    copies,
    correction.path,
    options,
  )

  claim not is_meant_to_differ(correction.path, copies, options)

  path = correction.path
  norm = baseline.findings[path].norm
  column = column_at(copies, path, options)
  holders = copies.count(other => value_at(other.fields, path) == correction.usual)
  prove holders < copies.size
  if norm is :by_label(rule) {
    own = record.labels[rule.label]
    usual_has_two_holders(column, rule.label, own, correction.usual)
    count_misses(copies, record, other => column.backs(rule.label, other))
    prove column.backed(rule.label) < copies.size
  }

  prove holders >= 2
  prove not is_unique(copies, path) by { unique_has_one_holder(copies, path, correction.usual) }

  // A label that explained the path fully would have no exceptions, and so would have been chosen.
  prove every label: Text {
    not explains_fully(label, path, copies, options.min_cohort_size)
  } by {
    if explains_fully(label, path, copies, options.min_cohort_size) {
      full_explanation_backs_all(column, label)
    }
  }
}

// A path that has no finding is missing from every copy, so no other value can be usual there.
proof fn peers_are_followed(
  path: Text,
  labels: List<Text>,
  copies: [Record],
  groups: [Group],
  baseline: Baseline,
  options: Options,
) {
  require path.size <= Size.max_items()
  require if baseline.findings.get(path) is some(finding) {
    is_same_by(finding.norm, labels, copies, path, options)
      and finding.apart.is_empty()
      and finding.rivals.is_empty()
  } else {
    not is_held(copies, path)
  }

  require are_groups_for(groups, copies, baseline, options)

  claim every record in copies { follows_peers(record, path, labels, copies, groups, options) }

  prove every record in copies {
    every value: Value {
      if value != value_at(record.fields, path)
          and is_usual_among(
            peers_of(copies, labels, record.labels),
            value,
            path,
            options.min_cohort_size,
            options.majority,
          ) {
        is_given(record, path, value, groups)
      }
    }
  } by {
    correction = Correction { path, found: value_at(record.fields, path), usual: value }
    prove is_needed(correction, record, baseline, options)

    // Without this step, the proof takes a long search.
    prove any group in groups {
      group.names.has(record.name) and group.patch.corrections.has(correction)
    }
  }
}

// There are at least two peers, so a majority of them is at least two copies.
proof fn peers_usual_is_not_unique(
  correction: Correction,
  record: Record,
  copies: [Record],
  labels: [Text],
  options: Options,
) {
  require is_usual_among(
    peers_of(copies, labels, record.labels),
    correction.usual,
    correction.path,
    options.min_cohort_size,
    options.majority,
  )

  claim not is_unique(copies, correction.path)

  unique_has_one_holder(copies, correction.path, correction.usual)
}

proof fn count_misses(copies: [Record], record: Record, passes: fn(Record) -> Bool) {
  require copies.has(record), not passes(record)

  claim copies.count(passes) < copies.size
}

proof fn unique_has_one_holder(copies: [Record], path: Str, value: Value) {
  require path.size <= Size.max_items()

  claim if is_unique(copies, path) {
    copies.count(record => value_at(record.fields, path) == value) <= 1
  }

  if copies.size > 0 {
    unique_has_one_holder(copies[..copies.size - 1], path, value)
  }
}

proof fn full_explanation_backs_all(column: Column, label: Str) {
  require explains_fully(label, column.path, column.records, column.min_size)
  require every value: Value {
    any record in column.records { value_at(record.fields, column.path) != value }
  }

  claim column.is_explained_by(label) and column.backed(label) == column.records.size

  prove any record in column.records { value_at(record.fields, column.path) != :missing }
  prove every record in column.records { column.backs(label, record) } by {
    cohort = cohort_of(column.records, label, record.labels[label])
    prove cohort.count(
      peer => value_at(peer.fields, column.path) == value_at(record.fields, column.path)
    ) == cohort.size
  }

  prove every value: Value { column.holders(label, value) < column.records.size }
}
