// Finds the declarations that may have a typo, so that one can't pass for a clean fleet.

import ./baselines { all_paths }
import ./declarations { Declaration, find_declaration }
import ./records { Record }

// Returns each declaration that no copy's path goes by, or that names a label which no copy has.
pub fn find_slips(declarations: [Declaration], records: [Record]) -> List<Declaration> {
  // This spares a caller with no declarations the cost of listing the paths.
  if declarations.is_empty() { return [] }

  used = Set.of(all_paths(records).filter_map(path => find_declaration(declarations, path)))
  var slips = List<Declaration>()
  for at, declaration in declarations {
    if not used.has(at) or names_unknown_label(declaration, records) { slips.push(declaration) }
  }

  slips
}

fn names_unknown_label(declaration: Declaration, records: [Record]) -> Bool {
  :same_by(labels) = declaration.kind else return false
  labels.any(label => not records.any(record => record.labels.has(label)))
}
