// Shows that adding up a label's cohorts one by one gives the counts that the claims speak of.

part of label_rules

spec fn is_among(record: Record, label: Str, label_values: SpecSet<Text>) -> Bool {
  record.labels.get(label) is some(own) and label_values.has(own)
}

spec fn Column.covered_in(self, label: Str, done: SpecSet<Text>) -> Int {
  @records.count(record => is_among(record, label, done))
}

spec fn Column.backed_in(self, label: Str, done: SpecSet<Text>) -> Int {
  @records.count(record => is_among(record, label, done) and @backs(label, record))
}

spec fn Column.holders_in(self, label: Str, done: SpecSet<Text>, value: Value) -> Int {
  @records.count(
    record => is_among(record, label, done) and value_at(record.fields, @path) == value
  )
}

// What `explain` has worked out, once it has been through the cohorts in `done`.
spec fn Column.is_summed(
  self,
  label: Str,
  done: SpecSet<Text>,
  usual: Map<Text, Value>,
  pooled: Tally,
  covered: Int,
  backed: Int,
) -> Bool {
  covered == @covered_in(label, done)
    and backed == @backed_in(label, done)
    and every value: Value {
      (pooled.get(value) else 0) == @holders_in(label, done, value)
    }
    and every label_value: Text {
      every value: Value {
        (usual.get(label_value) == value)
          == (done.has(label_value) and @is_usual(label, label_value, value))
      }
    }
}

spec fn Column.cohort_holders(self, label: Str, label_value: Str, value: Value) -> Int {
  cohort_of(@records, label, label_value).count(record => value_at(record.fields, @path) == value)
}

spec fn Column.cohort_backed(self, label: Str, label_value: Str) -> Int {
  cohort_of(@records, label, label_value).count(record => @backs(label, record))
}

proof fn tally_of_cohort(
  column: Column,
  label: Str,
  label_value: Str,
  values: [Value],
  counts: Tally,
) {
  require column.is_given_as(values, column.majority)
  require every value: Value {
    (counts.get(value) else 0)
      == positions(column.records, label, label_value).count(at => values.get(at) == value)
  }

  claim positions(column.records, label, label_value).size
      == cohort_of(column.records, label, label_value).size by {
    count_by_position(column.records, label, label_value, _ => true, _ => true)
  }

  claim every value: Value {
    (counts.get(value) else 0) == column.cohort_holders(label, label_value, value)
  } by {
    count_by_position(
      column.records,
      label,
      label_value,
      at => values.get(at) == value,
      record => value_at(record.fields, column.path) == value,
    )
  }
}

proof fn count_one_more(column: Column, label: Str, done: SpecSet<Text>, next: Text) {
  require next.size <= Size.max_items(), not done.has(next)

  claim column.covered_in(label, done.with_key(next))
    == column.covered_in(label, done) + cohort_of(column.records, label, next).size

  claim column.backed_in(label, done.with_key(next))
      == column.backed_in(label, done) + column.cohort_backed(label, next) by {
    count_splits(column.records, label, done, next, record => column.backs(label, record))
  }

  claim every value: Value {
    column.holders_in(label, done.with_key(next), value)
      == column.holders_in(label, done, value) + column.cohort_holders(label, next, value)
  } by {
    count_splits(
      column.records,
      label,
      done,
      next,
      record => value_at(record.fields, column.path) == value,
    )
  }
}

proof fn count_splits(
  records: [Record],
  label: Str,
  done: SpecSet<Text>,
  next: Text,
  passes: fn(Record) -> Bool,
) {
  require not done.has(next)

  claim records.count(record => is_among(record, label, done.with_key(next)) and passes(record))
    == records.count(record => is_among(record, label, done) and passes(record))
      + cohort_of(records, label, next).count(passes)

  if records.size > 0 {
    count_splits(records[..records.size - 1], label, done, next, passes)
  }
}

// Two values can't both have a majority, so the copies that are backed are just this one's holders.
proof fn with_majority(column: Column, label: Str, label_value: Str, value: Value) {
  require column.is_usual(label, label_value, value)

  claim every other: Value {
    column.is_usual(label, label_value, other) == (other == value)
  }

  claim column.cohort_backed(label, label_value) == column.cohort_holders(label, label_value, value)
}

proof fn without_majority(column: Column, label: Str, label_value: Str) {
  require every value: Value { not column.is_usual(label, label_value, value) }

  claim column.cohort_backed(label, label_value) == 0
}

proof fn count_all(column: Column, division: Division, done: SpecSet<Text>) {
  require division.is_of(column.records, column.min_size)
  require every known: Text { done.has(known) == division.cohorts.has(known) }

  claim every known: Text {
    done.has(known) == (cohort_of(column.records, division.label, known).size >= column.min_size)
  }

  claim column.covered_in(division.label, done) == column.covered(division.label)
  claim column.backed_in(division.label, done) == column.backed(division.label)
  claim every value: Value {
    column.holders_in(division.label, done, value) == column.holders(division.label, value)
  }

  prove every known: Text {
    done.has(known) == (cohort_of(column.records, division.label, known).size >= column.min_size)
  } by {
    count_by_position(column.records, division.label, known, _ => true, _ => true)
  }
}

// The commonest value leaves the label least to account for, so it's the only one to try.
proof fn commonest_decides(column: Column, label: Str, pooled: Tally, commonest: Int) {
  require every value: Value { (pooled.get(value) else 0) == column.holders(label, value) }
  require every _, count in pooled { count <= commonest }
  require any _, count in pooled { count == commonest }

  claim column.backed(label) <= column.covered(label)
  claim column.is_explained_by(label)
    == (is_majority(column.covered(label), column.records.size, column.majority)
      and is_majority(
        column.backed(label) - commonest,
        column.covered(label) - commonest,
        column.majority,
      ))

  prove every value: Value { column.holders(label, value) <= commonest }
  prove every value: Value {
    (100 - column.majority) * column.holders(label, value) <= (100 - column.majority) * commonest
  }
}

// A label only explains a path if two of its cohorts have different usual values, and each of those
// has at least two holders.
pub proof fn two_repeated_values(column: Column, label: Str, counts: Tally) {
  require column.is_explained_by(label)
  require every value: Value {
    (counts.get(value) else 0)
      == column.records.count(record => value_at(record.fields, column.path) == value)
  }

  claim counts.entry_list().count(entry => entry.value >= 2) >= 2

  prove every record in column.records {
    if column.backs(label, record) {
      (counts.get(value_at(record.fields, column.path)) else 0) >= 2
    }
  } by {
    usual_has_two_holders(column, label, record.labels[label], value_at(record.fields, column.path))
  }

  one = backed_value_besides(column, label, :missing)
  other = backed_value_besides(column, label, one)
  prove one != other and counts[one] >= 2 and counts[other] >= 2
}

pub proof fn usual_has_two_holders(column: Column, label: Str, label_value: Str, value: Value) {
  require column.is_usual(label, label_value, value)

  claim column.records.count(record => value_at(record.fields, column.path) == value) >= 2
}

spec fn backed_value_besides(column: Column, label: Str, given: Value) -> Value {
  claim if column.is_explained_by(label) {
    result != given and any each in column.records {
      column.backs(label, each) and value_at(each.fields, column.path) == result
    }
  }

  record = column.records.first_where(
    each => column.backs(label, each) and value_at(each.fields, column.path) != given
  ) else return given
  value_at(record.fields, column.path)
}
