// Divides the copies by each label, and finds the cohorts that depart from the baseline.

import ./records { Labels, Record, in_order }

// The fewest copies that make a cohort. It's never 1, since a label that names each copy would then
// explain every mistake.
pub type CohortSize = Int where it >= 2

// The copies, divided by one label. A cohort is the copies that have the same value for it, and is
// kept as their positions. A copy is in none if it lacks the label, or too few share its value.
pub data Division { label: Text, cohorts: Map<Text, List<Size>> }

// The copies whose label has this value.
pub data Cohort { label: Text, value: Text }

// Whether a copy holds its usual value at a path, if it has one there.
pub type Standing = conforms | departs | unjudged

// Returns a division for each label that any copy has, in the order of the labels.
pub fn divide(records: [Record], min_size: CohortSize) -> List<Division> {
  claim are_divisions_of(result, records, min_size)

  var labels = Set<Text>()
  for at, record in records {
    invariant every done in records[..at] {
      every label, _ in done.labels { labels.has(label) }
    }

    spec before = labels
    for label, _ in record.labels {
      invariant every known in before { labels.has(known) }
      invariant every known, _ in record.labels { _rest.has(known) or labels.has(known) }

      labels.add(label)
    }
  }

  labels.keys().sorted().map(label => divide_by(label, records, min_size))
}

fn divide_by(label: Str, records: [Record], min_size: CohortSize) -> Division {
  claim result.label == label and result.is_of(records, min_size)

  var cohorts = Map<Text, List<Size>>()
  for at, record in records {
    invariant every value: Text {
      if cohorts.get(value) is some(members) {
        members == positions(records[..at], label, value)
      } else {
        positions(records[..at], label, value).size == 0
      }
    }

    if record.labels.get(label) is some(value) { cohorts.get_or_insert(value, []).push(at) }
  }

  cohorts.retain((_, members) => members.size >= min_size)
  Division { label, cohorts: in_order(cohorts) }
}

// Returns the cohorts in which more than half depart from the baseline, given each copy's standing.
// It doesn't take the chosen majority, or raising that would patch more of a cohort. A copy with no
// usual value has no say. So that a stray among those can't speak for its cohort, it always takes
// more than half of `min_size`.
internal fn cohorts_apart(
  divisions: [Division],
  standings: [Standing],
  min_size: CohortSize,
) -> List<Cohort> {
  proved require every division in divisions {
    every _, members in division.cohorts {
      every at in members { at < standings.size }
    }
  }

  claim every cohort: Cohort {
    result.has(cohort)
      == any division in divisions { division.sets_apart(cohort, standings, min_size) }
  }

  var apart = List<Cohort>()
  for division in divisions {
    spec before = apart
    for value, members in division.cohorts {
      invariant every cohort: Cohort {
        apart.has(cohort)
          == (before.has(cohort)
            or (division.sets_apart(cohort, standings, min_size) and not _rest.has(cohort.value)))
      }

      own = members.map(at => standings[at])
      departing = own.count(standing => standing == :departs)
      judged = own.count(standing => standing != :unjudged)
      if departing * 2 > max(judged, min_size) {
        apart.push(Cohort { label: division.label, value })
      }
    }
  }

  apart
}

pub spec fn Division.sets_apart(
  self,
  cohort: Cohort,
  standings: [Standing],
  min_size: Int,
) -> Bool {
  members = @cohorts.get(cohort.value) else return false
  departing = members.count(at => standings.get(at) == :departs)
  judged = members.count(at => standings.get(at) != :unjudged)
  cohort.label == @label and departing * 2 > max(judged, min_size)
}

// Whether there's a right division for every label that a record has.
pub spec fn are_divisions_of(divisions: [Division], records: [Record], min_size: Int) -> Bool {
  every division in divisions { division.is_of(records, min_size) } and every record in records {
    every label, _ in record.labels {
      any division in divisions { division.label == label }
    }
  }
}

// Whether the cohorts are all those that are large enough, and each has exactly the records with
// its label's value.
pub spec fn Division.is_of(self, records: [Record], min_size: Int) -> Bool {
  every value: Text {
    if @cohorts.get(value) is some(members) {
      members.size >= min_size and members == positions(records, @label, value)
    } else {
      positions(records, @label, value).size < min_size
    }
  }
}

// The positions of the records whose label has this value.
pub spec fn positions(records: [Record], label: Str, value: Str) -> [Int] {
  claim every at in result { 0 <= at < records.size }
  claim result.size == 0 or any record in records { record.labels.get(label) == value }

  last = records.last() else return []
  earlier = positions(records[..records.size - 1], label, value)
  if last.labels.get(label) == value { earlier + [records.size - 1] } else { earlier }
}

pub spec fn Cohort.includes(self, labels: Labels) -> Bool { labels.get(@label) == @value }

pub spec fn cohort_of(records: [Record], label: Str, value: Str) -> [Record] {
  records.filter(record => record.labels.get(label) == value)
}

// A count over a cohort's positions is the same as a count over its records.
pub proof fn count_by_position(
  records: [Record],
  label: Str,
  value: Str,
  by_position: fn(Int) -> Bool,
  by_record: fn(Record) -> Bool,
) {
  require every at, record in records { by_position(at) == by_record(record) }

  claim positions(records, label, value).size == cohort_of(records, label, value).size
  claim positions(records, label, value).count(by_position)
    == cohort_of(records, label, value).count(by_record)

  if records.size > 0 {
    count_by_position(records[..records.size - 1], label, value, by_position, by_record)
  }
}
