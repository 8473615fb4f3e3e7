// Counts what all the copies hold at a path, which every finding starts from.

import ./finding_specs { is_unique }
import ./quoting { quoted_escaping }
import ./records { Record, Value, value_at }
import ./votes { Majority, Tally, prevails, tally, usual_value }

pub data Poll {
  // Each copy's value, in the order of the copies.
  values: List<Value>,
  // How many copies hold each value, with the commonest first.
  counts: Tally,
  majority_value: Value?,
  // Whether every copy has a value of its own.
  is_unique: Bool,
}

pub fn take_poll(records: [Record], path: Str, majority: Majority) -> Poll {
  claim result.values.size == records.size
  claim every at, record in records { result.values[at] == value_at(record.fields, path) }
  claim every _, count in result.counts { count > 0 }
  claim every value: Value {
    (result.counts.get(value) else 0)
      == records.count(record => value_at(record.fields, path) == value)
  }

  claim every value: Value {
    (result.majority_value == value) == prevails(value, records, path, majority)
  }

  claim result.is_unique == is_unique(records, path)

  values = records.map(record => value_at(record.fields, path))
  counts = tally(values)
  majority_value = usual_value(counts, records.size, majority)
  all_differ = counts.size == records.size and not counts.has(:missing)

  // Two values can't both have a majority.
  prove every value: Value {
    (majority_value == value) == prevails(value, records, path, majority)
  } by {
    prove (counts.get(value) else 0)
      == records.count(record => value_at(record.fields, path) == value)
  }

  prove all_differ == is_unique(records, path) by {
    prove every at, record in records { values[at] == value_at(record.fields, path) }
    prove counts.has(:missing) == values.has(:missing)
  }

  Poll { values, counts: commonest_first(counts), majority_value, is_unique: all_differ }
}

fn commonest_first(take counts: Tally) -> Tally {
  claim every value: Value { result.get(value) == (old counts).get(value) }

  Map.of_pairs(counts.into_list().sorted_by(((value, count)) => (-count, tie_key(value))))
}

// Values with equal counts are in the byte order of their text in quotes, and `:missing` is last.
// The closing quote counts, so "a b" is before "a", which is before "a#". A character that's unsafe
// to print sorts as its escape, from the backslash on.
//
// This isn't `quoted`, which also escapes invisible characters. Those sort as themselves, so that a
// change to that list doesn't reorder a report.
fn tie_key(value: Value) -> Text {
  :present(text) = value else return "missing"
  quoted_escaping(text, char => char.is_unsafe_to_print())
}
