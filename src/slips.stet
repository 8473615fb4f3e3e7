// Finds the declarations that may have a typo, so that one can't pass for a clean fleet.

import ./baselines { Baseline }
import ./declarations { Declaration, find_declaration, goes_by }
import ./peers { has_enough_peers }
import ./records { Record, all_paths }

// Returns each declaration that no copy's path goes by, or whose labels give no copy enough peers.
pub fn find_slips(baseline: Baseline, records: [Record]) -> List<Declaration> {
  claim every min_size: Int {
    if baseline.lists_peers(records, min_size) {
      result == slips_among(baseline.declarations, baseline.declarations.size, records, min_size)
    }
  }

  // This spares a caller with no declarations the cost of listing the paths.
  declarations = baseline.declarations
  if declarations.is_empty() { return [] }

  used = Set.of(all_paths(records).filter_map(path => find_declaration(declarations, path)))
  var slips = List<Declaration>()
  for at, declaration in declarations {
    invariant every min_size: Int {
      if baseline.lists_peers(records, min_size) {
        slips == slips_among(declarations, at, records, min_size)
      }
    }

    prove used.has(at) == is_used(declarations, at, records)
    is_peerless =
      declaration.kind is :same_by(labels) and (baseline.peers.get(labels)?.size else 0) == 0
    if not used.has(at) or is_peerless { slips.push(declaration) }
  }

  slips
}

// The slips among the first `count` declarations.
pub spec fn slips_among(
  declarations: [Declaration],
  count: Int,
  records: [Record],
  min_size: Int,
) -> [Declaration] {
  decreases count
  claim every at, declaration in declarations {
    if at < count <= declarations.size and lacks_peers(declaration, records, min_size) {
      result.has(declaration)
    }
  }

  last = declarations.get(count - 1) else return []
  earlier = slips_among(declarations, count - 1, records, min_size)
  is_sound = is_used(declarations, count - 1, records) and not lacks_peers(last, records, min_size)
  if is_sound { earlier } else { earlier + [last] }
}

pub spec fn is_used(declarations: [Declaration], at: Int, records: [Record]) -> Bool {
  any record in records {
    any path, _ in record.fields { goes_by(path, declarations, at) }
  }
}

pub spec fn lacks_peers(declaration: Declaration, records: [Record], min_size: Int) -> Bool {
  declaration.kind is :same_by(labels) and not has_enough_peers(labels, records, min_size)
}
