// Says what a right finding is, for the claims. Each of these counts the copies afresh, so keep it
// apart from the code that it checks, however alike they look.

import ./cohorts { Cohort, cohort_of }
import ./declarations { Kind }
import ./findings { Finding, Norm }
import ./label_rules { Column }
import ./options { Options }
import ./peers { is_usual_among, peers_of }
import ./records { Labels, Record, Value, value_at }
import ./votes { prevails }

// Whether the copies alone bear a norm out.
pub spec fn is_borne_out(norm: Norm, records: [Record], path: Str, options: Options) -> Bool {
  match norm {
    :usual(value) => prevails(value, records, path, options.majority)
    :by_label(rule) => every label_value, value in rule.usual {
      cohort = cohort_of(records, rule.label, label_value)
      cohort.size >= options.min_cohort_size and prevails(value, cohort, path, options.majority)
    }
    :unique_everywhere | :contested => {
      (norm is :unique_everywhere) == is_unique(records, path)
        and every value: Value { not prevails(value, records, path, options.majority) }
    }
    :declared_same(_) | :declared_unique(_) => false
  }
}

pub spec fn is_as_declared(
  norm: Norm,
  kind: Kind,
  records: [Record],
  path: Str,
  options: Options,
) -> Bool {
  match kind {
    :ignore => false
    :same_by(declared) => is_same_by(norm, declared, records, path, options)
    :unique => norm is :declared_unique(sharing) and sharing.is_of(records, path)
  }
}

// Whether the norm gives each set of peers its usual value, if it has one, and no other labels any.
pub spec fn is_same_by(
  norm: Norm,
  declared: [Text],
  records: [Record],
  path: Str,
  options: Options,
) -> Bool {
  norm is :declared_same(_) and every own: Labels {
    peers = peers_of(records, declared, own)
    every value: Value {
      (norm.usual_value(own) == value)
        == is_usual_among(peers, value, path, options.min_cohort_size, options.majority)
    }
  }
}

// Whether the path follows the label that explains it best, or no label explains it.
pub spec fn follows_best_label(norm: Norm, records: [Record], path: Str, options: Options) -> Bool {
  column = column_at(records, path, options)
  if norm is :by_label(rule) { column.is_best(rule) } else { column.is_unexplained() }
}

pub spec fn column_at(records: [Record], path: Str, options: Options) -> Column {
  Column { records, path, min_size: options.min_cohort_size, majority: options.majority }
}

// Whether every copy has the path, and no two have the same value there.
pub spec fn is_unique(records: [Record], path: Str) -> Bool {
  every i, record in records {
    record.fields.has(path)
      and every j in 0..i { records[j].fields.get(path) != record.fields.get(path) }
  }
}

// Whether the counts list just the values that are held, each with its number of holders.
pub spec fn is_counted(finding: Finding, records: [Record], path: Str) -> Bool {
  every value: Value {
    holders = records.count(record => value_at(record.fields, path) == value)
    if finding.counts.get(value) is some(count) {
      count == holders and count > 0
    } else {
      holders == 0
    }
  }
}

pub spec fn names_majority(
  finding: Finding,
  records: [Record],
  path: Str,
  options: Options,
) -> Bool {
  every value: Value {
    (finding.majority_value == value) == prevails(value, records, path, options.majority)
  }
}

pub spec fn lists_apart(finding: Finding, records: [Record], path: Str, options: Options) -> Bool {
  every cohort: Cohort {
    finding.apart.has(cohort) == is_apart(cohort, finding.norm, records, path, options)
  }
}

pub spec fn is_apart(
  cohort: Cohort,
  norm: Norm,
  records: [Record],
  path: Str,
  options: Options,
) -> Bool {
  members = cohort_of(records, cohort.label, cohort.value)
  departing = members.count(record => departs_from(norm, record, path))
  judged = members.count(record => norm.usual_value(record.labels) is not none)
  members.size >= options.min_cohort_size and departing * 2 > max(judged, options.min_cohort_size)
}

// Whether the rivals only give the usual values of labels that explain the path, and back a copy
// that departs from the norm by just the labels that vouch for it.
pub spec fn lists_rivals(finding: Finding, records: [Record], path: Str, options: Options) -> Bool {
  column = column_at(records, path, options)
  every rival in finding.rivals {
    column.is_explained_by(rival.label)
      and every own, value in rival.usual { column.is_usual(rival.label, own, value) }
  }
    and every record in records {
      every label: Text {
        if departs_from(finding.norm, record, path) {
          column.vouches_for(label, record) == any rival in finding.rivals {
            rival.label == label and rival.backs(record.labels, value_at(record.fields, path))
          }
        }
      }
    }
}

pub spec fn departs_from(norm: Norm, record: Record, path: Str) -> Bool {
  norm.usual_value(record.labels) is some(usual) and value_at(record.fields, path) != usual
}
