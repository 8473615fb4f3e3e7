// Groups the copies that have the same deviations.

import ./comparisons { Comparison }
import ./patches { Patch, patch_for }

// The copies that deviate in exactly the same way, in the order of their names. The patch lists
// those deviations, and corrects any one of the copies.
pub data Group { names: List<Text>, patch: Patch }

// Returns the largest group first, and breaks ties by name. A copy that doesn't deviate is in none.
pub fn group_by_deviations(comparisons: [Comparison]) -> List<Group> {
  var names_by_patch = Map<Patch, List<Text>>()
  for comparison in comparisons {
    patch = patch_for(comparison)
    if not patch.is_empty() {
      names_by_patch.get_or_insert(patch, []).push(comparison.name)
    }
  }

  var groups = names_by_patch.map((patch, names) => Group { names: names.sorted(), patch })
  groups.sort_by(group => (-group.names.size, group.names[..]))
  groups
}
