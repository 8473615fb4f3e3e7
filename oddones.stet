// Compares many copies of a record that should be the same, when there's no master copy.
//
// `compare` derives the usual value for each path, and records how each copy differs from that.
// It groups the copies that deviate in the same way, and gives each group a patch.
//
// Its claims come first, under headings, and its work is at the end of this file. terms.stet
// defines the claims' terms, and proofs/oddones.stet has their lemmas.

pub module

// A panic here would end the caller's program, so every index and sum has to be proved.
must not panic
must terminate
must be proved

part terms, proofs/oddones

import ./src/baselines
import ./src/cohorts { cohort_of }
import ./src/comparisons { compare_with }
import ./src/declarations as declared { kind_of }
import ./src/deriving { derive_baseline, is_declared_finding, is_undeclared_finding }
import ./src/finding_specs {
  column_at, departs_from, follows_best_label, is_apart, is_as_declared, is_borne_out, is_counted,
  is_same_by, is_unique, lists_apart, lists_rivals, names_majority,
}
import ./src/findings
import ./src/groups { group_by_deviations, is_grouping }
import ./src/label_rules { Column, usual_has_two_holders }
import ./src/options
import ./src/patches { deviations_of, is_in_order }
import ./src/peers { is_usual_among, peers_of }
import ./src/quoting { quoted }
import ./src/records { is_ascending, is_held, value_at }
import ./src/rivals
import ./src/sharing
import ./src/slips { find_slips, slips_among }
import ./src/votes { prevails }

pub type Record = records.Record
pub type Fields = records.Fields
pub type Labels = records.Labels
pub type Value = records.Value
pub type Options = options.Options
pub type Majority = votes.Majority
pub type CohortSize = cohorts.CohortSize
pub type Declaration = declared.Declaration
pub type Kind = declared.Kind

pub type Baseline = baselines.Baseline
pub type Finding = findings.Finding
pub type Norm = findings.Norm
pub type Cohort = cohorts.Cohort
pub type LabelRule = label_rules.LabelRule
pub type Rival = rivals.Rival
pub type PeerRule = peers.PeerRule
pub type Sharing = sharing.Sharing
pub type Comparison = comparisons.Comparison
pub type Difference = comparisons.Difference
pub type Reason = comparisons.Reason
pub type Group = groups.Group
pub type Patch = patches.Patch
pub type Correction = patches.Correction
pub type Conflict = patches.Conflict

pub data Report {
  baseline: Baseline,
  // How each copy differs from the baseline, in the order that the copies were given.
  comparisons: List<Comparison>,
  // The copies that deviate, with the largest group first. The rest need no correction.
  groups: List<Group>,
  // The declarations that may have a typo, in the order given: no copy's path goes by them, or
  // their labels give no copy enough peers. They still apply.
  slips: List<Declaration> = [],
}

// Two copies have this name. They're refused, since a machine that's listed twice would vote twice.
pub data DuplicateName { name: Text }

DuplicateName is Shown {
  fn text(self) -> Text { "more than one copy is named {quoted(@name)}" }
}

fn check_names(copies: [Record]) fails DuplicateName {
  claim succeeds == has_distinct_names(copies)

  var names = Set<Text>()
  for record in copies {
    if not names.add(record.name) { fail DuplicateName { name: record.name } }
  }
}

// Derives the baseline, and compares each copy with it. Its time grows with the number of copies
// times the number of paths that aren't ignored. A path goes by the first declaration that matches
// it, if any does.
pub fn compare(
  copies: [Record],
  options: Options = Options {},
  declarations: [Declaration] = [],
) -> Report fails DuplicateName {
  // ## Promises about the call

  // It fails exactly when two copies have the same name.
  claim succeeds == has_distinct_names(copies)

  // Paths are listed in byte order.
  claim if succeeds {
    is_ascending(result.baseline.findings.keys())
      and every comparison in result.comparisons { is_ascending(comparison.differences.keys()) }
  }

  // ## Promises about each copy's differences

  // The baseline plus a copy's differences rebuilds that copy.
  claim if succeeds {
    result.comparisons.size == copies.size and every at, record in copies {
      result.comparisons[at].rebuild(result.baseline) == record.fields
    }
  }

  // Each of a copy's differences is recorded with the right reason, and nothing else is.
  claim if succeeds {
    result.comparisons.size == copies.size and every at, record in copies {
      result.comparisons[at].describes(record, result.baseline, options)
    }
  }

  // ## Promises about the findings

  // There's a finding for each path that a copy has, unless it's ignored, and for no other.
  claim if succeeds {
    every path: Text {
      result.baseline.findings.has(path)
        == (is_held(copies, path) and kind_of(declarations, path) != :ignore)
    }
  }

  // The counts are right.
  claim if succeeds {
    every path, finding in result.baseline.findings { is_counted(finding, copies, path) }
  }

  // A finding gives the value that has the majority of all the copies, exactly when there is one.
  claim if succeeds {
    every path, finding in result.baseline.findings {
      names_majority(finding, copies, path, options)
    }
  }

  // At an undeclared path, a value is only called usual if it reaches the majority. Where none
  // does, the path is called unique exactly when every copy has a value of its own.
  claim if succeeds {
    every path, finding in result.baseline.findings {
      if kind_of(declarations, path) is none { is_borne_out(finding.norm, copies, path, options) }
    }
  }

  // An undeclared path follows a label exactly when one explains it, and then none has fewer
  // exceptions. The rule lists every cohort's usual value.
  claim if succeeds {
    every path, finding in result.baseline.findings {
      if kind_of(declarations, path) is none {
        follows_best_label(finding.norm, copies, path, options)
      }
    }
  }

  // A cohort is set apart exactly when over half of those in it that have a usual value lack it,
  // at an undeclared path.
  claim if succeeds {
    every path, finding in result.baseline.findings {
      if kind_of(declarations, path) is none {
        lists_apart(finding, copies, path, options)
      } else {
        finding.apart.is_empty()
      }
    }
  }

  // A rival backs a copy that lacks its usual value exactly when the rival's label explains the
  // path, which is undeclared, and the copy holds its cohort's usual value by that label.
  claim if succeeds {
    every path, finding in result.baseline.findings {
      if kind_of(declarations, path) is none {
        lists_rivals(finding, copies, path, options)
      } else {
        finding.rivals.is_empty()
      }
    }
  }

  // ## Promises about the groups

  // A patch only replaces what its copies really hold, and only by the value that's usual for them.
  claim if succeeds {
    every group in result.groups {
      every name in group.names {
        any record in copies {
          record.name == name and suits(group.patch, record, result.baseline)
        }
      }
    }
  }

  // Every copy that deviates is in a group.
  claim if succeeds {
    every record in copies {
      every correction: Correction {
        if is_needed(correction, record, result.baseline, options) {
          any group in result.groups { group.names.has(record.name) }
        }
      }
    }
  }

  // A copy is in a group exactly when the patch has all of its deviations and nothing else. So
  // copies that deviate alike are never split up.
  claim if succeeds {
    every group in result.groups {
      every record in copies {
        group.names.has(record.name) == is_patch_for(group.patch, record, result.baseline, options)
      }
    }
  }

  // No group or patch is empty, and no copy or path is listed twice.
  claim if succeeds {
    every at, group in result.groups {
      group.names.size > 0
        and group.patch.corrections.size > 0
        and is_ascending(group.names)
        and is_in_order(group.patch.corrections)
        and every earlier in result.groups[..at] {
          every name in group.names { not earlier.names.has(name) }
        }
    }
  }

  // ## Promises about what a patch never does, whatever the baseline says

  // No patch writes a value that only a minority holds, at an undeclared path.
  claim if succeeds {
    every group in result.groups {
      every name in group.names {
        any record in copies {
          record.name == name and every correction in group.patch.corrections {
            if kind_of(declarations, correction.path) is none {
              has_support(correction, record, copies, options.majority)
            }
          }
        }
      }
    }
  }

  // No patch changes a value that has the majority of all the copies, at an undeclared path.
  claim if succeeds {
    every group in result.groups {
      every correction in group.patch.corrections {
        if kind_of(declarations, correction.path) is none {
          not prevails(correction.found, copies, correction.path, options.majority)
        }
      }
    }
  }

  // No patch changes a value that's usual in the copy's cohort, by any label that explains an
  // undeclared path.
  claim if succeeds {
    every path: Text {
      if kind_of(declarations, path) is none {
        spares_vouched(path, copies, result.groups, options)
      }
    }
  }

  // No undeclared path is patched on more than half of a cohort.
  claim if succeeds {
    every cohort: Cohort {
      every path: Text {
        if kind_of(declarations, path) is none {
          is_spared(cohort, path, copies, result.groups, options)
        }
      }
    }
  }

  // If none of a cohort holds its usual value at an undeclared path, too few of it are patched
  // there to make a cohort.
  claim if succeeds {
    every cohort: Cohort {
      every path: Text {
        if kind_of(declarations, path) is none {
          has_precedent(cohort, path, copies, result.baseline, result.groups, options)
        }
      }
    }
  }

  // Nothing is patched where every copy has a value of its own, or at an undeclared path that a
  // label fully explains.
  claim if succeeds {
    every group in result.groups {
      every correction in group.patch.corrections {
        not is_unique(copies, correction.path)
          and if kind_of(declarations, correction.path) is none {
            not is_meant_to_differ(correction.path, copies, options)
          }
      }
    }
  }

  // ## Promises about declarations

  // A declared path's norm is of the kind that was declared, and is true of the copies.
  claim if succeeds {
    every path, finding in result.baseline.findings {
      if kind_of(declarations, path) is some(kind) {
        is_as_declared(finding.norm, kind, copies, path, options)
      }
    }
  }

  // A path that's ignored or declared unique has no usual value.
  claim if succeeds {
    every path: Text {
      if kind_of(declarations, path) is some(:ignore | :unique) {
        every labels: Labels { result.baseline.usual_value(path, labels) is none }
      }
    }
  }

  // Whatever the baseline says, no patch touches a path that's ignored or declared unique.
  claim if succeeds {
    every group in result.groups {
      every correction in group.patch.corrections {
        kind_of(declarations, correction.path) is not some(:ignore | :unique)
      }
    }
  }

  // Whatever the baseline says, a copy is patched at a path that's declared the same exactly when
  // it lacks its peers' usual value, and to that value.
  claim if succeeds {
    every path: Text {
      if kind_of(declarations, path) is some(:same_by(labels)) {
        every record in copies {
          follows_peers(record, path, labels, copies, result.groups, options)
        }
      }
    }
  }

  // The slips are just the declarations that no path goes by, or that give no copy enough peers.
  claim if succeeds {
    result.slips == slips_among(declarations, declarations.size, copies, options.min_cohort_size)
  }

  // A declaration that gives no copy enough peers is a slip.
  claim if succeeds {
    every declaration in declarations {
      if declaration.kind is :same_by(labels) and every record in copies {
        peers_of(copies, labels, record.labels).size < options.min_cohort_size
      } {
        result.slips.has(declaration)
      }
    }
  }

  // ## Promises about extra fields

  // A field is only recorded as kept if the option is on, and it's an extra one at an undeclared
  // path.
  claim if succeeds {
    result.comparisons.size == copies.size and every at, record in copies {
      every path, difference in result.comparisons[at].differences {
        if difference.reason is :kept_extra {
          options.keep_extra_fields
            and kind_of(declarations, path) is none
            and record.fields.has(path)
            and result.baseline.usual_value(path, record.labels) == :missing
        }
      }
    }
  }

  // Whatever the baseline says, no patch removes a field at an undeclared path, if extra fields are
  // kept.
  claim if succeeds and options.keep_extra_fields {
    every group in result.groups {
      every correction in group.patch.corrections {
        if kind_of(declarations, correction.path) is none { correction.usual is :present(_) }
      }
    }
  }

  // ## Not promises: these only serve the proofs in proved.stet, which compare two calls

  // The declarations play no part in an undeclared path's finding, or in the reasons given there.
  claim if succeeds {
    every path, finding in result.baseline.findings {
      if kind_of(declarations, path) is none {
        is_undeclared_finding(finding, copies, path, options)
      }
    }
      and every comparison in result.comparisons {
        comparison.has_reasons_from(result.baseline, options)
      }
  }

  // The other declarations play no part in a declared path's finding.
  claim if succeeds {
    every path, finding in result.baseline.findings {
      if kind_of(declarations, path) is some(kind) {
        is_declared_finding(finding, kind, copies, path, options)
      }
    }
  }

  // ## The work

  check_names(copies)
  baseline = derive_baseline(copies, options, declarations)
  comparisons = copies.map(record => compare_with(baseline, record, options))
  groups = group_by_deviations(comparisons)
  slips = find_slips(baseline, copies)

  proof groups_are_exact(groups, comparisons, copies, baseline, options)
  proof undeclared_paths_are_safe(copies, groups, baseline, options, declarations)
  proof declared_paths_are_safe(copies, groups, baseline, options, declarations)
  proof majority_is_kept(copies, groups, baseline, options, declarations)
  Report { baseline, comparisons, groups, slips }
}
