// The terms in which the claims of `compare` are worded. A caller's own claims can name them too,
// so each name has to stay. Keep each apart from the code that it checks.

part of oddones

pub spec fn has_distinct_names(copies: [Record]) -> Bool {
  every i in 0..copies.size {
    every j in 0..i { copies[i].name != copies[j].name }
  }
}

pub spec fn suits(patch: Patch, record: Record, baseline: Baseline) -> Bool {
  every correction in patch.corrections {
    correction.found == value_at(record.fields, correction.path)
      and baseline.usual_value(correction.path, record.labels) == correction.usual
      and correction.found != correction.usual
  }
}

pub spec fn is_patch_for(
  patch: Patch,
  record: Record,
  baseline: Baseline,
  options: Options,
) -> Bool {
  every correction: Correction {
    patch.corrections.has(correction) == is_needed(correction, record, baseline, options)
  }
}

// Whether this is one of the copy's deviations: it lacks the value that's usual for it, none of
// its cohorts is set apart at that path, a label isn't overruling the majority of all copies or
// another label that explains the path, and it isn't an extra field that's kept.
pub spec fn is_needed(
  correction: Correction,
  record: Record,
  baseline: Baseline,
  options: Options,
) -> Bool {
  correction.found == value_at(record.fields, correction.path)
    and correction.found != correction.usual
    and baseline.findings.get(correction.path) is some(finding)
    and finding.norm.usual_value(record.labels) == correction.usual
    and every cohort in finding.apart { not cohort.includes(record.labels) }
    and not (finding.norm is :by_label(_) and finding.majority_value == correction.found)
    and every rival in finding.rivals { not rival.backs(record.labels, correction.found) }
    and if options.keep_extra_fields and correction.usual is :missing {
      finding.norm is :declared_same(_)
    }
}

// Whether the new value has the majority of all the copies, or of those that share a label with
// this one.
pub spec fn has_support(
  correction: Correction,
  record: Record,
  copies: [Record],
  majority: Int,
) -> Bool {
  prevails(correction.usual, copies, correction.path, majority)
    or any label, value in record.labels {
      prevails(correction.usual, cohort_of(copies, label, value), correction.path, majority)
    }
}

// Whether at least half of the copies that share this label's value are left alone at a path, if
// there are enough of them to be a cohort.
pub spec fn is_spared(
  cohort: Cohort,
  path: Str,
  copies: [Record],
  groups: [Group],
  options: Options,
) -> Bool {
  members = cohort_of(copies, cohort.label, cohort.value)
  members.size < options.min_cohort_size
    or members.count(record => is_patched(record, path, groups)) * 2 <= members.size
}

// Whether one of the copies that share this label's value already holds its usual value at a path,
// if enough of them to be a cohort are patched there.
pub spec fn has_precedent(
  cohort: Cohort,
  path: Str,
  copies: [Record],
  baseline: Baseline,
  groups: [Group],
  options: Options,
) -> Bool {
  members = cohort_of(copies, cohort.label, cohort.value)
  members.count(record => is_patched(record, path, groups)) < options.min_cohort_size
    or any record in members {
      baseline.usual_value(path, record.labels) == value_at(record.fields, path)
    }
}

// Whether a copy is left alone at a path if a label vouches for it there. That's any label that
// explains the path, and by which the copy holds its cohort's usual value.
pub spec fn spares_vouched(path: Str, copies: [Record], groups: [Group], options: Options) -> Bool {
  every record in copies {
    every label: Text {
      if column_at(copies, path, options).vouches_for(label, record) {
        not is_patched(record, path, groups)
      }
    }
  }
}

pub spec fn is_patched(record: Record, path: Str, groups: [Group]) -> Bool {
  any group in groups {
    group.names.has(record.name)
      and any correction in group.patch.corrections { correction.path == path }
  }
}

// Whether the copy is patched to a value at a path just if it lacks that value, and its peers by
// these labels have it as their usual one.
pub spec fn follows_peers(
  record: Record,
  path: Str,
  labels: [Text],
  copies: [Record],
  groups: [Group],
  options: Options,
) -> Bool {
  own = peers_of(copies, labels, record.labels)
  every value: Value {
    is_given(record, path, value, groups)
      == (value != value_at(record.fields, path)
        and is_usual_among(own, value, path, options.min_cohort_size, options.majority))
  }
}

// Whether the copy's patch gives it this value at a path.
pub spec fn is_given(record: Record, path: Str, value: Value, groups: [Group]) -> Bool {
  any group in groups {
    group.names.has(record.name) and any correction in group.patch.corrections {
      correction.path == path and correction.usual == value
    }
  }
}

pub spec fn is_meant_to_differ(path: Str, copies: [Record], options: Options) -> Bool {
  is_unique(copies, path)
    or any label: Text { explains_fully(label, path, copies, options.min_cohort_size) }
}

// Whether every copy is in one of the label's cohorts, and agrees with all the rest of it.
pub spec fn explains_fully(label: Str, path: Str, copies: [Record], min_size: Int) -> Bool {
  every record in copies {
    record.labels.get(label) is some(own)
      and cohort_of(copies, label, own).size >= min_size
      and every peer in cohort_of(copies, label, own) {
        value_at(peer.fields, path) == value_at(record.fields, path)
      }
  }
}
