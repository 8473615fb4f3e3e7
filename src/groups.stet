// Groups the copies that have the same deviations.

import json { Json }
import ./comparisons { Comparison }
import ./patches { Patch, deviations_of, is_in_order, patch_for }
import ./records { is_ascending }

// The copies that deviate in exactly the same way, in the order of their names. The patch lists
// those deviations, and corrects any one of the copies.
pub data Group is Json { names: List<Text>, patch: Patch }

// Returns the largest group first, and breaks ties by name. A copy that doesn't deviate is in none.
pub fn group_by_deviations(comparisons: [Comparison]) -> List<Group> {
  spec is_valid = comparisons.all_distinct(comparison => comparison.name)
    and every comparison in comparisons { is_ascending(comparison.differences.keys()) }

  claim if is_valid { is_grouping(result, comparisons) }

  var names_by_patch = Map<Patch, List<Text>>()
  for at, comparison in comparisons {
    invariant if is_valid {
      every known, names in names_by_patch {
        names.all_distinct(name => name) and is_gathered(names, known, comparisons[..at])
      }
    }

    invariant every done in comparisons[..at] {
      deviations_of(done).size == 0
        or any known, _ in names_by_patch { known.corrections == deviations_of(done) }
    }

    patch = patch_for(comparison)
    if not patch.corrections.is_empty() {
      names_by_patch.get_or_insert(patch, []).push(comparison.name)
    }
  }

  var groups = names_by_patch.map((patch, names) => Group { names: names.sorted(), patch })
  groups.sort_by(group => (-group.names.size, group.names[..]))
  groups
}

// Whether there's just one group for each list of deviations that a copy has.
pub spec fn is_grouping(groups: [Group], comparisons: [Comparison]) -> Bool {
  groups.all_distinct(group => group.patch)
    and every group in groups {
      is_ascending(group.names) and is_gathered(group.names, group.patch, comparisons)
    }
    and every comparison in comparisons {
      deviations_of(comparison).size == 0
        or any group in groups { group.patch.corrections == deviations_of(comparison) }
    }
}

// Whether these are the names of all the copies that need this patch, and of no others.
pub spec fn is_gathered(names: [Text], patch: Patch, comparisons: [Comparison]) -> Bool {
  names.size > 0
    and patch.corrections.size > 0
    and is_in_order(patch.corrections)
    and every name in names {
      any comparison in comparisons { comparison.name == name }
    }
    and every comparison in comparisons {
      names.has(comparison.name) == (patch.corrections == deviations_of(comparison))
    }
}
