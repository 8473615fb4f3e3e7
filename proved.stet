// Rules that span several calls. Nothing runs these functions, and the prover shows that they
// return true for every input.

import ./oddones { Baseline, Correction, Fields, Options, Record, is_needed, is_patch_for }
import ./src/records { value_at }

// A group's patch applies to each of its copies without a conflict, and corrects it. It can then be
// applied again, which changes nothing.
pub fn a_patch_corrects_its_copies(
  copies: [Record],
  options: Options,
  copy_at: Int,
  group_at: Int,
) -> ProofOnly<Bool> {
  claim result

  report = oddones.compare(copies, options) catch _ { return proof_only(true) }
  record = copies.get(copy_at) else return proof_only(true)
  group = report.groups.get(group_at) else return proof_only(true)
  if not group.names.has(record.name) { return proof_only(true) }

  var once = copy record.fields
  group.patch.apply(edit once) catch _ { return proof_only(false) }
  prove is_patch_for(group.patch, record, report.baseline)
  prove every correction in group.patch.corrections {
    value_at(once, correction.path) == correction.usual
  }

  prove is_corrected(once, record, report.baseline)
  var twice = copy once
  group.patch.apply(edit twice) catch _ { return proof_only(false) }

  proof_only(is_corrected(once, record, report.baseline) and twice == once)
}

// Whether each of the copy's deviations now has its usual value, and nothing else has changed.
spec fn is_corrected(fields: Fields, record: Record, baseline: Baseline) -> Bool {
  every correction: Correction {
    if is_needed(correction, record, baseline) {
      value_at(fields, correction.path) == correction.usual
    }
  }
    and every path: Text {
      value_at(fields, path) == value_at(record.fields, path) or any correction: Correction {
        correction.path == path and is_needed(correction, record, baseline)
      }
    }
}
