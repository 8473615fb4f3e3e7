// Groups the copies that have the same deviations.

import ./comparisons { Comparison }
import ./patches { Patch, patch_for }

// The copies that deviate in exactly the same way, in the order of their names. The patch lists
// those deviations, and corrects any one of the copies.
pub data Group { names: List<Text>, patch: Patch }

// Returns the largest group first, and breaks ties by name. A copy that doesn't deviate is in none.
pub fn group_by_deviations(comparisons: [Comparison]) -> List<Group> {
  // A copy is only given its own patch.
  claim every group in result { all_need(group.names, group.patch, comparisons) }

  var names_by_patch = Map<Patch, List<Text>>()
  for comparison in comparisons {
    invariant every known, names in names_by_patch { all_need(names, known, comparisons) }

    patch = patch_for(comparison)
    if not patch.corrections.is_empty() {
      names_by_patch.get_or_insert(patch, []).push(comparison.name)
    }
  }

  var groups = names_by_patch.map((patch, names) => Group { names: names.sorted(), patch })
  groups.sort_by(group => (-group.names.size, group.names[..]))
  groups
}

// Whether each of these names is of a copy that has the deviations which the patch corrects.
pub spec fn all_need(names: [Text], patch: Patch, comparisons: [Comparison]) -> Bool {
  every name in names {
    any comparison in comparisons {
      comparison.name == name
        and every correction in patch.corrections { correction.is_recorded_in(comparison) }
    }
  }
}
