// Works out what is usual at each path.

import ./records { Fields, Record, Value, set_value, value_at }
import ./votes { Majority, Tally, is_majority, tally, usual_value }

pub data Options { majority: Majority = 75 }

// What the copies hold at a path, taken together.
pub type Norm =
  // This value reaches the majority of all the copies. It may be `:missing`.
  | usual(Value)
  // Every copy has a value of its own, as with a host name.
  | unique_everywhere
  // No value reaches the majority.
  | contested

// `counts` says how many copies hold each value, with the commonest first.
pub data Finding { norm: Norm, counts: Tally }

// Has a finding for each path that any copy has, in the order of the paths.
pub data Baseline { findings: Map<Text, Finding> }

pub fn Norm.usual_value(self) -> Value? {
  match self {
    :usual(value) => value
    :unique_everywhere | :contested => none
  }
}

// Returns the value that a copy should hold at a path, or none if no value is usual there.
pub fn Baseline.usual_value(self, path: Str) -> Value? {
  finding = @findings.get(path) else return :missing
  finding.norm.usual_value()
}

// Returns the fields of a copy that has every usual value, and nothing else.
pub fn Baseline.fields(self) -> Fields {
  claim every path: Text { value_at(result, path) == (@usual_value(path) else :missing) }

  var fields = Fields()
  for path, finding in @findings {
    if finding.norm.usual_value() is some(:present(text)) { fields[path] = text }
  }

  fields
}

pub fn derive_baseline(records: [Record], options: Options) -> Baseline {
  claim every record in records {
    every path, _ in record.fields { result.findings.has(path) }
  }

  claim every path, finding in result.findings { is_backed(finding.norm, records, path, options) }

  var findings = Map<Text, Finding>()
  for path in all_paths(records) { findings[path] = examine(records, path, options) }

  Baseline { findings }
}

fn all_paths(records: [Record]) -> List<Text> {
  claim every record in records {
    every path, _ in record.fields { result.has(path) }
  }

  var paths = Set<Text>()
  for at, record in records {
    invariant every done in records[..at] {
      every path, _ in done.fields { paths.has(path) }
    }

    spec before = paths
    for path, _ in record.fields {
      invariant every known in before { paths.has(known) }
      invariant every known, _ in record.fields { _rest.has(known) or paths.has(known) }

      paths.add(path)
    }
  }

  paths.keys().sorted()
}

fn examine(records: [Record], path: Str, options: Options) -> Finding {
  claim is_backed(result.norm, records, path, options)

  counts = tally(records.map(record => value_at(record.fields, path)))
  norm: Norm = if usual_value(counts, records.size, options.majority) is some(value) {
    :usual(value)
  } else if counts.size == records.size and not counts.has(:missing) {
    :unique_everywhere
  } else {
    :contested
  }

  Finding { norm, counts: commonest_first(counts) }
}

fn commonest_first(take counts: Tally) -> Tally {
  Map.of_pairs(counts.into_list().sorted_by(((value, count)) => (-count, "{value}")))
}

// Whether the copies bear a norm out. It's counted afresh from the records, and not from a tally.
pub spec fn is_backed(norm: Norm, records: [Record], path: Str, options: Options) -> Bool {
  match norm {
    :usual(value) => prevails(value, records, path, options.majority)
    :unique_everywhere | :contested => {
      every value: Value { not prevails(value, records, path, options.majority) }
    }
  }
}

pub spec fn prevails(value: Value, records: [Record], path: Str, majority: Int) -> Bool {
  holders = records.count(record => value_at(record.fields, path) == value)
  is_majority(holders, records.size, majority)
}
