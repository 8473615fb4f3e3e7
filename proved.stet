// Rules that span several calls. Nothing runs these functions, and the prover shows that they
// return true for every input.

import json
import ./oddones {
  Baseline, Correction, Declaration, Difference, Fields, Group, Options, Patch, Record, Report,
  Value, is_given, is_needed, is_patch_for,
}
import ./src/declarations { kind_of }
import ./src/records { value_at }

// A group's patch applies to each of its copies without a conflict, and corrects it. It can then be
// applied again, which changes nothing.
pub fn a_patch_corrects_its_copies(
  copies: [Record],
  options: Options,
  declarations: [Declaration],
  copy_at: Int,
  group_at: Int,
) -> ProofOnly<Bool> {
  claim result

  report = oddones.compare(copies, options, declarations) catch _ { return proof_only(true) }
  record = copies.get(copy_at) else return proof_only(true)
  group = report.groups.get(group_at) else return proof_only(true)
  if not group.names.has(record.name) { return proof_only(true) }

  var once = copy record.fields
  group.patch.apply(edit once) catch _ { return proof_only(false) }
  prove is_patch_for(group.patch, record, report.baseline, options)
  prove every correction in group.patch.corrections {
    value_at(once, correction.path) == correction.usual
  }

  prove is_corrected(once, record, report.baseline, options)
  var twice = copy once
  group.patch.apply(edit twice) catch _ { return proof_only(false) }

  proof_only(is_corrected(once, record, report.baseline, options) and twice == once)
}

// Whether each of the copy's deviations now has its usual value, and nothing else has changed.
spec fn is_corrected(fields: Fields, record: Record, baseline: Baseline, options: Options) -> Bool {
  every correction: Correction {
    if is_needed(correction, record, baseline, options) {
      value_at(fields, correction.path) == correction.usual
    }
  }
    and every path: Text {
      value_at(fields, path) == value_at(record.fields, path) or any correction: Correction {
        correction.path == path and is_needed(correction, record, baseline, options)
      }
    }
}

// A path that no declaration matches has the same finding, differences and corrections as it has
// with no declarations at all.
pub fn an_undeclared_path_is_unaffected(
  copies: [Record],
  options: Options,
  declarations: [Declaration],
  path: Str,
  copy_at: Int,
) -> ProofOnly<Bool> {
  claim if kind_of(declarations, path) is none { result }

  plain = oddones.compare(copies, options) catch _ { return proof_only(true) }
  declared = oddones.compare(copies, options, declarations) catch _ { return proof_only(false) }
  record = copies.get(copy_at) else return proof_only(true)

  spec same_finding =
    identical(declared.baseline.findings.get(path), plain.baseline.findings.get(path))
  spec same_difference = declared.comparisons[copy_at].differences.get(path)
    == plain.comparisons[copy_at].differences.get(path)
  spec same_correction = every value: Value {
    is_given(record, path, value, declared.groups) == is_given(record, path, value, plain.groups)
  }

  prove if kind_of(declarations, path) is none { same_finding }
  prove if kind_of(declarations, path) is none { same_difference } by {
    prove declared.comparisons[copy_at].has_reasons_from(declared.baseline, options)
  }

  proof given_as_needed(record, path, plain, options)
  proof given_as_needed(record, path, declared, options)
  proof_only(same_finding and same_difference and same_correction)
}

// Once a copy's patch is applied, a field that was recorded as kept still has its value.
pub fn a_kept_field_outlasts_its_patch(
  copies: [Record],
  options: Options,
  declarations: [Declaration],
  path: Str,
  copy_at: Int,
  group_at: Int,
) -> ProofOnly<Bool> {
  claim result

  report = oddones.compare(copies, options, declarations) catch _ { return proof_only(true) }
  record = copies.get(copy_at) else return proof_only(true)
  group = report.groups.get(group_at) else return proof_only(true)
  is_kept = report.comparisons[copy_at].differences.get(path)?.reason == :kept_extra
  if not is_kept or not group.names.has(record.name) { return proof_only(true) }

  var fields = copy record.fields
  group.patch.apply(edit fields) catch _ { return proof_only(false) }
  proof_only(fields.has(path) and value_at(fields, path) == value_at(record.fields, path))
}

// Keeping extra fields turns each removal at an undeclared path into a kept field. The findings,
// and every other difference and correction, are as they are with the option off.
pub fn keeping_only_drops_removals(
  copies: [Record],
  options: Options,
  declarations: [Declaration],
  path: Str,
  copy_at: Int,
) -> ProofOnly<Bool> {
  claim result

  removing = Options { ..options, keep_extra_fields: false }
  keeping = Options { ..options, keep_extra_fields: true }
  off = oddones.compare(copies, removing, declarations) catch _ { return proof_only(true) }
  on = oddones.compare(copies, keeping, declarations) catch _ { return proof_only(false) }
  spec same_finding = identical(on.baseline.findings.get(path), off.baseline.findings.get(path))
  prove same_finding
  record = copies.get(copy_at) else return proof_only(same_finding)

  spec is_kept =
    kind_of(declarations, path) is none and is_given(record, path, :missing, off.groups)
  spec right_difference = on.comparisons[copy_at].differences.get(path)
    == if is_kept {
      Difference { value: value_at(record.fields, path), reason: :kept_extra }
    } else {
      off.comparisons[copy_at].differences.get(path)
    }

  spec right_correction = every value: Value {
    is_given(record, path, value, on.groups)
      == (is_given(record, path, value, off.groups) and not (is_kept and value is :missing))
  }

  proof given_as_needed(record, path, off, removing)
  proof given_as_needed(record, path, on, keeping)
  prove right_correction
  prove right_difference by {
    prove on.comparisons[copy_at].has_reasons_from(on.baseline, keeping)
    prove off.comparisons[copy_at].has_reasons_from(off.baseline, removing)
  }

  proof_only(same_finding and right_difference and right_correction)
}

// Any group or patch that's saved as JSON is read back equal, by either reader.
pub proof fn what_is_saved_reads_back(group: Group, patch: Patch) {
  claim json.decode<Group>(json.encode(group)) == group
  claim json.decode<Patch>(json.encode(patch)) == patch
  claim json.decode_strict<Group>(json.encode(group)) == group
  claim json.decode_strict<Patch>(json.encode(patch)) == patch
}

proof fn given_as_needed(record: Record, path: Text, report: Report, options: Options) {
  require path.size <= Size.max_items()
  require every group in report.groups {
    group.names.has(record.name) == is_patch_for(group.patch, record, report.baseline, options)
  }

  require every correction: Correction {
    if is_needed(correction, record, report.baseline, options) {
      any group in report.groups { group.names.has(record.name) }
    }
  }

  claim every usual: Value {
    correction = Correction { path, found: value_at(record.fields, path), usual }
    is_given(record, path, usual, report.groups)
      == is_needed(correction, record, report.baseline, options)
  }
}
