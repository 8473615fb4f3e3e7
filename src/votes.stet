// Counts the values that some copies hold at one path, and finds the one that has a majority.

import ./records { Record, Value, value_at }

// The percentage of copies that have to hold a value for it to be usual. It also takes more than
// half of them, so 50 asks for a simple majority, and a tie never wins.
pub type Majority = Int where 50 <= it <= 100

// How many copies hold each value.
pub type Tally = Map<Value, Size>

pub spec fn is_majority(count: Int, total: Int, majority: Int) -> Bool {
  count * 100 >= total * majority and count * 2 > total
}

pub fn reaches(count: Size, total: Size, majority: Majority) -> Bool {
  claim result == is_majority(count, total, majority)

  count * 100 >= total * majority and count > total - count
}

pub fn tally(values: [Value]) -> Tally {
  claim every value: Value {
    (result.get(value) else 0) == values.count(each => each == value)
  }

  claim every _, count in result { count > 0 }
  claim (result.size == values.size) == values.all_distinct(value => value)

  var counts = Tally()
  for at, held in values {
    invariant every value: Value {
      (counts.get(value) else 0) == values[..at].count(each => each == value)
    }

    invariant every _, count in counts { count > 0 }
    invariant counts.all((_, count) => count <= at)
    invariant counts.size <= at
    invariant (counts.size == at) == values[..at].all_distinct(value => value)

    // Written as `+= 1`, this is proved just the same, but `stet add` warns that it could panic.
    edit holders = counts.get_or_insert(held, 0)
    holders = 1 + holders
  }

  counts
}

// Returns the value that reaches the majority of `total` copies, if one does.
pub fn usual_value(counts: Tally, total: Size, majority: Majority) -> Value? {
  claim if result is some(value) { is_majority(counts.get(value) else 0, total, majority) }
  claim if result is none {
    every _, count in counts { not is_majority(count, total, majority) }
  }

  for value, count in counts {
    if reaches(count, total, majority) { return value }
  }

  none
}

pub spec fn prevails(value: Value, records: [Record], path: Str, majority: Int) -> Bool {
  holders = records.count(record => value_at(record.fields, path) == value)
  is_majority(holders, records.size, majority)
}
