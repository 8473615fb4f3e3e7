// Records how one copy differs from the baseline, and rebuilds the copy from that.

import ./baselines { Baseline }
import ./declarations { kind_of }
import ./findings { Finding }
import ./options { Options }
import ./records { Fields, Labels, Record, Value, in_order, is_ascending, set_value, value_at }

// Why a copy differs from the baseline. Only a deviation is corrected.
pub type Reason =
  // This other value is the usual one.
  | deviates_from(Value)
  // Another value is usual, but most copies that share this one's value of this label lack it too.
  | set_apart_by(Text)
  // The path follows this label, and this other value is usual in the copy's cohort. But a majority
  // of all the copies hold what this one does, so it may be the rest of the cohort that's wrong.
  | holds_majority_value(label: Text, usual: Value)
  // The path follows another label. But this one explains it too, and by this one the copy holds
  // its cohort's usual value. If several do, it's the first by name.
  | usual_by(Text)
  // Every copy has a value of its own here.
  | unique_everywhere
  // No value is usual for this copy here.
  | no_majority
  // The path is declared to be ignored.
  | ignored
  // The path is declared unique. Its finding says whether other copies share this value.
  | declared_unique
  // The copy's usual value is missing, and only `keep_extra_fields` spares this field.
  | kept_extra

// `value` is what the copy holds.
pub data Difference { value: Value, reason: Reason }

// A copy, kept as its differences from the baseline, in the order of their paths.
pub data Comparison { name: Text, labels: Labels, differences: Map<Text, Difference> }

// Returns the copy's fields, given the baseline that it was compared with.
pub fn Comparison.rebuild(self, baseline: Baseline) -> Fields {
  claim every path: Text { value_at(result, path) == @recorded_value(baseline, path) }

  var fields = baseline.fields(@labels)
  for path, difference in @differences { set_value(edit fields, path, difference.value) }

  fields
}

pub spec fn Comparison.recorded_value(self, baseline: Baseline, path: Str) -> Value {
  if @differences.get(path) is some(difference) { return difference.value }
  baseline.usual_value(path, @labels) else :missing
}

// Whether the differences are just those paths where the copy isn't as the baseline gives it, each
// with what the copy holds and the right reason.
pub spec fn Comparison.describes(
  self,
  record: Record,
  baseline: Baseline,
  options: Options,
) -> Bool {
  @name == record.name and identical(@labels, record.labels) and every path: Text {
    value = value_at(record.fields, path)
    differs = value != (baseline.usual_value(path, record.labels) else :missing)
    if @differences.get(path) is some(difference) {
      differs
        and difference.value == value
        and if baseline.findings.get(path) is some(finding) {
          is_reason(difference.reason, value, record.labels, finding, options)
        } else {
          difference.reason is :ignored
        }
    } else {
      not differs
    }
  }
}

pub spec fn is_reason(
  reason: Reason,
  held: Value,
  labels: Labels,
  finding: Finding,
  options: Options,
) -> Bool {
  usual = finding.norm.usual_value(labels)
  is_apart = any cohort in finding.apart { cohort.includes(labels) }
  holds_majority = finding.norm is :by_label(_) and finding.majority_value == held
  is_backed = any rival in finding.rivals { rival.backs(labels, held) }
  is_excused = is_apart or holds_majority or is_backed
  may_keep =
    options.keep_extra_fields and usual == :missing and finding.norm is not :declared_same(_)
  match reason {
    :deviates_from(value) => usual == value and not is_excused and not may_keep
    :kept_extra => may_keep and not is_excused
    :set_apart_by(label) => {
      usual is not none
        and any cohort in finding.apart { cohort.label == label and cohort.includes(labels) }
    }
    :holds_majority_value(label, value) => {
      usual == value
        and not is_apart
        and finding.majority_value == held
        and finding.norm is :by_label(rule)
        and rule.label == label
    }
    :usual_by(label) => {
      usual is not none
        and not is_apart
        and not holds_majority
        and any rival in finding.rivals { rival.label == label and rival.backs(labels, held) }
    }
    :unique_everywhere => finding.norm is :unique_everywhere
    :no_majority => usual is none and finding.norm is not (:unique_everywhere | :declared_unique(_))
    :ignored => false
    :declared_unique => finding.norm is :declared_unique(_)
  }
}

// Whether each reason depends only on the copy, the path's finding and the options, even where
// several are true.
pub spec fn Comparison.has_reasons_from(self, baseline: Baseline, options: Options) -> Bool {
  every path, difference in @differences {
    if baseline.findings.get(path) is some(finding) {
      reason_for(difference.value, @labels, finding, options) == difference.reason
    }
  }
}

pub fn compare_with(baseline: Baseline, record: Record, options: Options) -> Comparison {
  claim if every path, _ in record.fields {
    baseline.findings.has(path) or kind_of(baseline.declarations, path) == :ignore
  } {
    result.describes(record, baseline, options) and every path: Text {
      result.recorded_value(baseline, path) == value_at(record.fields, path)
    }
  }

  claim result.has_reasons_from(baseline, options)
  claim if is_ascending(baseline.findings.keys()) { is_ascending(result.differences.keys()) }

  var differences = Map<Text, Difference>()
  for path, finding in baseline.findings {
    invariant every known, difference in differences {
      baseline.findings.get(known) is some(found)
        and difference.value == value_at(record.fields, known)
        and difference.value != (found.norm.usual_value(record.labels) else :missing)
        and is_reason(difference.reason, difference.value, record.labels, found, options)
        and reason_for(difference.value, record.labels, found, options) == difference.reason
    }

    invariant every known, found in baseline.findings {
      _rest.has(known)
        or differences.has(known)
        or value_at(record.fields, known) == (found.norm.usual_value(record.labels) else :missing)
    }

    invariant if is_ascending(baseline.findings.keys()) {
      is_ascending(differences.keys()) and every known, _ in differences {
        every later, _ in baseline.findings { not _rest.has(later) or known < later }
      }
    }

    value = value_at(record.fields, path)
    if reason_for(value, record.labels, finding, options) is some(reason) {
      differences[path] = Difference { value, reason }
    }
  }

  if baseline.declarations.any(declaration => declaration.kind is :ignore) {
    differences = with_ignored(differences, record.fields, baseline)
  }

  Comparison { name: record.name, labels: record.labels, differences }
}

// Adds the fields that have no finding, which are the ignored ones. It goes through the copy's own
// fields, so that the paths which only other copies have cost nothing here.
fn with_ignored(
  take differences: Map<Text, Difference>,
  fields: Fields,
  baseline: Baseline,
) -> Map<Text, Difference> {
  claim every path: Text {
    result.get(path)
      == if fields.has(path) and not baseline.findings.has(path) {
        Difference { value: value_at(fields, path), reason: :ignored }
      } else {
        (old differences).get(path)
      }
  }

  claim is_ascending(result.keys())

  for path, text in fields {
    if not baseline.findings.has(path) {
      differences[path] = Difference { value: :present(text), reason: :ignored }
    }
  }

  in_order(differences)
}

// Returns none if the baseline gives the copy this value, so that there's nothing to record.
fn reason_for(value: Value, labels: Labels, finding: Finding, options: Options) -> Reason? {
  claim (result is none) == (value == (finding.norm.usual_value(labels) else :missing))
  claim if result is some(reason) { is_reason(reason, value, labels, finding, options) }

  if finding.norm.usual_value(labels) is some(usual) {
    if value == usual { return none }
    apart = finding.apart.first_where(cohort => labels.get(cohort.label) == cohort.value)
    if apart is some(cohort) { return :set_apart_by(cohort.label) }
    if finding.norm is :by_label(rule) and finding.majority_value == value {
      return :holds_majority_value(label: rule.label, usual)
    }

    if finding.rivals.first_where(rival => rival.backs(labels, value)) is some(backer) {
      return :usual_by(backer.label)
    }

    // A path that's declared the same is patched wherever a copy lacks its peers' usual value.
    if options.keep_extra_fields and usual is :missing and finding.norm is not :declared_same(_) {
      return :kept_extra
    }

    return :deviates_from(usual)
  }

  // The baseline leaves out a path that has no usual value.
  if value is :missing { return none }
  match finding.norm {
    :unique_everywhere => :unique_everywhere
    :declared_unique(_) => :declared_unique
    else => :no_majority
  }
}
