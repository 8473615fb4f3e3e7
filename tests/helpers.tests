// What the tests share, to build fleets of 400 copies, declare their paths and read a report.

import oddones { Declaration, Reason, Record, Report }
import /src/samples { pairs }

pub fn name_of(n: Int) -> Text { "n{n.zero_pad(3)}" }
pub fn names(from: Int, to: Int) -> List<Text> { List.filled_by(to - from, n => name_of(from + n)) }

// Each function gives the nth copy's words, such as "role=db region=us".
pub fn machines(labels: fn(Int) -> Text, fields: fn(Int) -> Text) -> List<Record> {
  List.filled_by(400, n => Record {
    name: name_of(n),
    labels: pairs(labels(n)),
    fields: pairs(fields(n)),
  })
}

pub fn role_of(n: Int) -> Str {
  if n < 16 { "db" } else { "web" }
}

pub fn region_of(n: Int) -> Str {
  if n < 200 { "us" } else { "eu" }
}

// These give `machines` its labels. There are 40 racks of 10.
pub fn no_labels(_n: Int) -> Text { "" }
pub fn roles(n: Int) -> Text { "role={role_of(n)}" }
pub fn regions(n: Int) -> Text { "region={region_of(n)}" }
pub fn racks(n: Int) -> Text { "rack={n / 10}" }

pub fn ignored(pattern: Str) -> Declaration { Declaration { pattern, kind: :ignore } }
pub fn unique(pattern: Str) -> Declaration { Declaration { pattern, kind: :unique } }

pub fn same(pattern: Str, labels: [Text]) -> Declaration {
  Declaration { pattern, kind: :same_by(labels) }
}

// Each group, as its names and then its corrections.
pub fn groups_of(report: Report) -> List<Text> {
  report.groups.map(group => {
    corrections = group.patch.corrections.map(correction => "{correction}")
    "{group.names.join(" ")} | {corrections.join(", ")}"
  })
}

// The names of the copies that record this reason at a path.
pub fn recorded_as(reason: Reason, path: Str, report: Report) -> List<Text> {
  report.comparisons
    .filter(each => each.differences.get(path)?.reason == reason)
    .map(each => each.name)
}

pub fn expect_rebuilt(copies: [Record], report: Report) {
  for at, record in copies {
    expect report.comparisons[at].rebuild(report.baseline) == record.fields
  }
}
