// What the caller can choose about a comparison.

import ./cohorts { CohortSize }
import ./votes { Majority }

pub data Options {
  // The percentage of copies that have to hold a value for it to be usual.
  majority: Majority = 75,
  // How many copies have to share a label's value before it can explain anything.
  min_cohort_size: CohortSize = 2,
  // Whether a copy keeps a field where its usual value is missing. At a path that's declared the
  // same, its patch removes the field either way.
  keep_extra_fields: Bool = false,
}
