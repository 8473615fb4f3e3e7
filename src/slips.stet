// Finds the declarations that may have a typo, so that one can't pass for a clean fleet.

import ./baselines { all_paths }
import ./declarations { Declaration, find_declaration, goes_by }
import ./records { Record, is_held }

// Returns each declaration that no copy's path goes by, or that names a label which no copy has.
pub fn find_slips(declarations: [Declaration], records: [Record]) -> List<Declaration> {
  claim result == slips_among(declarations, declarations.size, records)

  // This spares a caller with no declarations the cost of listing the paths.
  if declarations.is_empty() { return [] }

  used = Set.of(all_paths(records).filter_map(path => find_declaration(declarations, path)))
  var slips = List<Declaration>()
  for at, declaration in declarations {
    prove used.has(at) == is_used(declarations, at, records)
    if not used.has(at) or names_unknown_label(declaration, records) { slips.push(declaration) }
  }

  slips
}

fn names_unknown_label(declaration: Declaration, records: [Record]) -> Bool {
  claim result == has_unknown_label(declaration, records)

  :same_by(labels) = declaration.kind else return false
  labels.any(label => not records.any(record => record.labels.has(label)))
}

// The slips among the first `count` declarations.
pub spec fn slips_among(
  declarations: [Declaration],
  count: Int,
  records: [Record],
) -> [Declaration] {
  decreases count

  last = declarations.get(count - 1) else return []
  earlier = slips_among(declarations, count - 1, records)
  is_sound = is_used(declarations, count - 1, records) and not has_unknown_label(last, records)
  if is_sound { earlier } else { earlier + [last] }
}

pub spec fn is_used(declarations: [Declaration], at: Int, records: [Record]) -> Bool {
  any record in records {
    any path, _ in record.fields { goes_by(path, declarations, at) }
  }
}

pub spec fn has_unknown_label(declaration: Declaration, records: [Record]) -> Bool {
  declaration.kind is :same_by(labels) and any label in labels {
    every record in records { not record.labels.has(label) }
  }
}
