// Shows that the cohorts which are set apart by position are those that the claims speak of.

part of deriving

spec fn are_standings_of(standings: [Standing], norm: Norm, records: [Record], path: Str) -> Bool {
  standings.size == records.size and every at, record in records {
    (standings[at] == :departs) == departs_from(norm, record, path)
      and (standings[at] == :unjudged) == (norm.usual_value(record.labels) is none)
  }
}

proof fn apart_by_records(
  apart: [Cohort],
  records: [Record],
  divisions: [Division],
  standings: [Standing],
  norm: Norm,
  path: Str,
  options: Options,
) {
  require path.size <= Size.max_items()
  require are_divisions_of(divisions, records, options.min_cohort_size)
  require are_standings_of(standings, norm, records, path)
  require every cohort: Cohort {
    apart.has(cohort) == any division in divisions {
      division.sets_apart(cohort, standings, options.min_cohort_size)
    }
  }

  claim every cohort: Cohort {
    apart.has(cohort) == is_apart(cohort, norm, records, path, options)
  } by {
    count_by_position(
      records,
      cohort.label,
      cohort.value,
      at => standings.get(at) == :departs,
      record => departs_from(norm, record, path),
    )

    count_by_position(
      records,
      cohort.label,
      cohort.value,
      at => standings.get(at) != :unjudged,
      record => norm.usual_value(record.labels) is not none,
    )

    prove every division in divisions {
      if division.label == cohort.label {
        division.sets_apart(cohort, standings, options.min_cohort_size)
          == is_apart(cohort, norm, records, path, options)
      }
    } by {
      if division.label == cohort.label and division.cohorts.get(cohort.value) is some(members) {
        own = cohort_of(records, cohort.label, cohort.value)
        prove members.count(at => standings.get(at) == :departs)
          == own.count(record => departs_from(norm, record, path))
        prove members.count(at => standings.get(at) != :unjudged)
          == own.count(record => norm.usual_value(record.labels) is not none)
      }
    }
  }
}
