// Builds the examples that have 400 copies, and reads their reports.

import oddones { Reason, Record, Report }
import /src/samples { pairs }

pub fn name_of(n: Int) -> Text { "n{n.zero_pad(3)}" }
pub fn names(from: Int, to: Int) -> List<Text> { List.filled_by(to - from, n => name_of(from + n)) }

// Each function gives the nth copy's words, such as "role=db region=us".
pub fn machines(labels: fn(Int) -> Text, fields: fn(Int) -> Text) -> List<Record> {
  List.filled_by(400, n => Record {
    name: name_of(n),
    labels: pairs(labels(n)),
    fields: pairs(fields(n)),
  })
}

pub fn no_labels(_n: Int) -> Text { "" }

pub fn role_of(n: Int) -> Str {
  if n < 16 { "db" } else { "web" }
}

// Each group, as its names and then its corrections.
pub fn groups_of(report: Report) -> List<Text> {
  report.groups.map(group => {
    corrections = group.patch.corrections.map(correction => "{correction}")
    "{group.names.join(" ")} | {corrections.join(", ")}"
  })
}

// The names of the copies that record this reason at a path.
pub fn recorded_as(reason: Reason, path: Str, report: Report) -> List<Text> {
  report.comparisons
    .filter(each => each.differences.get(path)?.reason == reason)
    .map(each => each.name)
}

pub fn expect_rebuilt(copies: [Record], report: Report) {
  for at, record in copies {
    expect report.comparisons[at].rebuild(report.baseline) == record.fields
  }
}
