// The lemmas behind the claims of `compare`.

part of oddones

proof fn usual_has_support(
  correction: Correction,
  record: Record,
  copies: [Record],
  baseline: Baseline,
  options: Options,
) {
  require is_needed(correction, record, baseline, options)
  require is_borne_out(baseline.findings[correction.path].norm, copies, correction.path, options)

  claim has_support(correction, record, copies, options.majority)
}

// The groups are made from the comparisons. This restates them by the copies themselves.
proof fn groups_are_exact(
  groups: [Group],
  comparisons: [Comparison],
  copies: [Record],
  baseline: Baseline,
  options: Options,
) {
  require has_distinct_names(copies), is_grouping(groups, comparisons)
  require comparisons.size == copies.size
  require every at, record in copies { comparisons[at].describes(record, baseline, options) }

  claim every record in copies {
    every correction: Correction {
      if is_needed(correction, record, baseline, options) {
        any group in groups { group.names.has(record.name) }
      }
    }
  }

  claim every group in groups {
    every record in copies {
      group.names.has(record.name) == is_patch_for(group.patch, record, baseline, options)
    }
  }

  claim every group in groups {
    every name in group.names {
      any record in copies { record.name == name and suits(group.patch, record, baseline) }
    }
  }

  claim every at, group in groups {
    every earlier in groups[..at] {
      every name in group.names { not earlier.names.has(name) }
    }
  }

  prove every group in groups {
    every at, record in copies {
      if is_patch_for(group.patch, record, baseline, options) {
        group.patch.corrections == deviations_of(comparisons[at])
      }
    }
  } by {
    same_corrections(group.patch.corrections, deviations_of(comparisons[at]))
  }
}

proof fn same_corrections(a: [Correction], b: [Correction]) {
  require is_in_order(a), is_in_order(b)
  require every correction: Correction { a.has(correction) == b.has(correction) }

  claim a == b
}

// Unless a path follows a label, its majority value is the usual one, so no copy deviates by it.
proof fn majority_is_kept(
  copies: [Record],
  groups: [Group],
  baseline: Baseline,
  options: Options,
  declarations: [Declaration],
) {
  require every path, finding in baseline.findings {
    if kind_of(declarations, path) is none {
      is_borne_out(finding.norm, copies, path, options)
        and names_majority(finding, copies, path, options)
    }
  }

  require every group in groups {
    any record in copies { is_patch_for(group.patch, record, baseline, options) }
  }

  claim every group in groups {
    every correction in group.patch.corrections {
      if kind_of(declarations, correction.path) is none {
        not prevails(correction.found, copies, correction.path, options.majority)
      }
    }
  }
}

// A patched copy departs from the norm, so a label that vouched for it would be a rival.
proof fn vouched_values_are_kept(
  path: Str,
  copies: [Record],
  groups: [Group],
  baseline: Baseline,
  options: Options,
) {
  require copies.size <= Size.max_items(), path.size <= Size.max_items()
  require if baseline.findings.get(path) is some(finding) {
    lists_rivals(finding, copies, path, options)
  }

  require every group in groups {
    every record in copies {
      group.names.has(record.name) == is_patch_for(group.patch, record, baseline, options)
    }
  }

  claim spares_vouched(path, copies, groups, options)

  prove every record in copies {
    if is_patched(record, path, groups) {
      baseline.findings.get(path) is some(finding)
        and departs_from(finding.norm, record, path)
        and every rival in finding.rivals {
          not rival.backs(record.labels, value_at(record.fields, path))
        }
    }
  }
}

// If over half of a cohort were patched, as many would depart from the baseline, and set it apart.
proof fn cohort_is_spared(
  cohort: Cohort,
  path: Str,
  copies: [Record],
  groups: [Group],
  baseline: Baseline,
  options: Options,
) {
  require if baseline.findings.get(path) is some(finding) {
    lists_apart(finding, copies, path, options)
  }

  require every group in groups {
    every record in copies {
      group.names.has(record.name) == is_patch_for(group.patch, record, baseline, options)
    }
  }

  claim is_spared(cohort, path, copies, groups, options)

  members = cohort_of(copies, cohort.label, cohort.value)
  if not is_spared(cohort, path, copies, groups, options) {
    prove every record in members {
      if is_patched(record, path, groups) {
        baseline.findings.get(path) is some(finding)
          and departs_from(finding.norm, record, path)
          and not finding.apart.has(cohort)
      }
    }

    // One patched copy shows that the path has a finding, and that the cohort isn't apart there.
    prove any record in members { is_patched(record, path, groups) }
    if baseline.findings.get(path) is some(finding) {
      departing = members.count(record => departs_from(finding.norm, record, path))

      // Each patched copy departs, so over half of the cohort does.
      prove departing >= members.count(record => is_patched(record, path, groups))

      // That contradicts the above.
      prove finding.apart.has(cohort)
    }
  }
}

// If none of a cohort conformed, all of it that has a usual value would depart from that. Those
// include the patched ones, so there would be enough to set it apart.
proof fn cohort_has_precedent(
  cohort: Cohort,
  path: Str,
  copies: [Record],
  groups: [Group],
  baseline: Baseline,
  options: Options,
) {
  require if baseline.findings.get(path) is some(finding) {
    lists_apart(finding, copies, path, options)
  }

  require every group in groups {
    every record in copies {
      group.names.has(record.name) == is_patch_for(group.patch, record, baseline, options)
    }
  }

  claim has_precedent(cohort, path, copies, baseline, groups, options)

  members = cohort_of(copies, cohort.label, cohort.value)
  if not has_precedent(cohort, path, copies, baseline, groups, options) {
    prove every record in members {
      if is_patched(record, path, groups) {
        baseline.findings.get(path) is some(finding)
          and departs_from(finding.norm, record, path)
          and not finding.apart.has(cohort)
      }
    }

    prove any record in members { is_patched(record, path, groups) }
    if baseline.findings.get(path) is some(finding) {
      departing = members.count(record => departs_from(finding.norm, record, path))
      prove departing >= members.count(record => is_patched(record, path, groups))
      prove departing
        == members.count(record => finding.norm.usual_value(record.labels) is not none)
      prove finding.apart.has(cohort)
    }
  }
}

proof fn deviation_is_unexplained(
  correction: Correction,
  record: Record,
  copies: [Record],
  baseline: Baseline,
  options: Options,
) {
  require copies.size <= Size.max_items()
  require copies.has(record), is_needed(correction, record, baseline, options)
  require is_borne_out(baseline.findings[correction.path].norm, copies, correction.path, options)
  require follows_best_label(
    baseline.findings[correction.path].norm,
    copies,
    correction.path,
    options,
  )

  claim not is_meant_to_differ(correction.path, copies, options)

  path = correction.path
  norm = baseline.findings[path].norm
  column = column_at(copies, path, options)
  holders = copies.count(other => value_at(other.fields, path) == correction.usual)
  prove holders < copies.size
  if norm is :by_label(rule) {
    own = record.labels[rule.label]
    usual_has_two_holders(column, rule.label, own, correction.usual)
    count_misses(copies, record, other => column.backs(rule.label, other))
    prove column.backed(rule.label) < copies.size
  }

  prove holders >= 2
  prove not is_unique(copies, path) by { unique_has_one_holder(copies, path, correction.usual) }

  // A label that explained the path fully would have no exceptions, and so would have been chosen.
  prove every label: Text {
    not explains_fully(label, path, copies, options.min_cohort_size)
  } by {
    if explains_fully(label, path, copies, options.min_cohort_size) {
      full_explanation_backs_all(column, label)
    }
  }
}

// A path that has no finding is missing from every copy, so no other value can be usual there.
proof fn peers_are_followed(
  path: Text,
  labels: List<Text>,
  copies: [Record],
  groups: [Group],
  baseline: Baseline,
  options: Options,
) {
  require path.size <= Size.max_items()
  require if baseline.findings.get(path) is some(finding) {
    is_same_by(finding.norm, labels, copies, path, options)
      and finding.apart.is_empty()
      and finding.rivals.is_empty()
  } else {
    not is_held(copies, path)
  }

  require every group in groups {
    every record in copies {
      group.names.has(record.name) == is_patch_for(group.patch, record, baseline, options)
    }
  }

  require every record in copies {
    every correction: Correction {
      if is_needed(correction, record, baseline, options) {
        any group in groups { group.names.has(record.name) }
      }
    }
  }

  claim every record in copies { follows_peers(record, path, labels, copies, groups, options) }

  prove every record in copies {
    every value: Value {
      if value != value_at(record.fields, path)
          and is_usual_among(
            peers_of(copies, labels, record.labels),
            value,
            path,
            options.min_cohort_size,
            options.majority,
          ) {
        is_given(record, path, value, groups)
      }
    }
  } by {
    prove is_needed(
      Correction { path, found: value_at(record.fields, path), usual: value },
      record,
      baseline,
      options,
    )
  }
}

// There are at least two peers, so a majority of them is at least two copies.
proof fn peers_usual_is_not_unique(
  correction: Correction,
  record: Record,
  copies: [Record],
  labels: [Text],
  options: Options,
) {
  require is_usual_among(
    peers_of(copies, labels, record.labels),
    correction.usual,
    correction.path,
    options.min_cohort_size,
    options.majority,
  )

  claim not is_unique(copies, correction.path)

  unique_has_one_holder(copies, correction.path, correction.usual)
}

proof fn count_misses(copies: [Record], record: Record, passes: fn(Record) -> Bool) {
  require copies.has(record), not passes(record)

  claim copies.count(passes) < copies.size
}

proof fn unique_has_one_holder(copies: [Record], path: Str, value: Value) {
  require path.size <= Size.max_items()

  claim if is_unique(copies, path) {
    copies.count(record => value_at(record.fields, path) == value) <= 1
  }

  if copies.size > 0 {
    unique_has_one_holder(copies[..copies.size - 1], path, value)
  }
}

proof fn full_explanation_backs_all(column: Column, label: Str) {
  require explains_fully(label, column.path, column.records, column.min_size)
  require every value: Value {
    any record in column.records { value_at(record.fields, column.path) != value }
  }

  claim column.is_explained_by(label) and column.backed(label) == column.records.size

  prove any record in column.records { value_at(record.fields, column.path) != :missing }
  prove every record in column.records { column.backs(label, record) } by {
    cohort = cohort_of(column.records, label, record.labels[label])
    prove cohort.count(
      peer => value_at(peer.fields, column.path) == value_at(record.fields, column.path)
    ) == cohort.size
  }

  prove every value: Value { column.holders(label, value) < column.records.size }
}
