// Examples of declared paths, each on 400 copies.

import oddones { Declaration, Difference, Reason, Record, Report, Sharing }
import /src/samples { pairs }

fn name_of(n: Int) -> Text { "n{n.zero_pad(3)}" }
fn names(from: Int, to: Int) -> List<Text> { List.filled_by(to - from, n => name_of(from + n)) }

// Each function gives the nth copy's words, such as "role=db region=us".
fn machines(labels: fn(Int) -> Text, fields: fn(Int) -> Text) -> List<Record> {
  List.filled_by(400, n => Record {
    name: name_of(n),
    labels: pairs(labels(n)),
    fields: pairs(fields(n)),
  })
}

fn no_labels(_n: Int) -> Text { "" }

fn ignored(pattern: Str) -> Declaration { Declaration { pattern, kind: :ignore } }
fn unique(pattern: Str) -> Declaration { Declaration { pattern, kind: :unique } }

// Each group, as its names and then its corrections.
fn groups_of(report: Report) -> List<Text> {
  report.groups.map(group => {
    corrections = group.patch.corrections.map(correction => "{correction}")
    "{group.names.join(" ")} | {corrections.join(", ")}"
  })
}

// The names of the copies that record this reason at a path.
fn recorded_as(reason: Reason, path: Str, report: Report) -> List<Text> {
  report.comparisons
    .filter(each => each.differences.get(path)?.reason == reason)
    .map(each => each.name)
}

fn expect_rebuilt(copies: [Record], report: Report) {
  for at, record in copies {
    expect report.comparisons[at].rebuild(report.baseline) == record.fields
  }
}

test "ignored paths have no finding and no patch, and each copy records its own" {
  copies = machines(no_labels, n => {
    ver = if n < 80 { "new" } else { "old" }
    log = if n is 79 | 80 { "debug" } else { "info" }
    "ver={ver} nic.{name_of(n)}.mtu=1500 log={log}"
  })

  report = oddones.compare(copies, declarations: [ignored("nic.*.mtu"), ignored("ver")])
  expect report.baseline.findings.keys() == ["log"]
  expect groups_of(report) == [`n079 n080 | log: "debug" -> "info"`]
  expect recorded_as(:ignored, "ver", report) == names(0, 400)
  expect report.comparisons.all(each => each.differences["nic.{each.name}.mtu"].reason == :ignored)
  expect report.comparisons[79].differences.into_list() == [
    ("log", Difference { value: :present("debug"), reason: :deviates_from(:present("info")) }),
    ("nic.n079.mtu", Difference { value: :present("1500"), reason: :ignored }),
    ("ver", Difference { value: :present("new"), reason: :ignored }),
  ]

  expect_rebuilt(copies, report)
}

test "an ignored path has no usual value, whether every copy has it or none does" {
  report = oddones.compare(machines(no_labels, _ => "x.all="), declarations: [ignored("x.*")])
  expect report.baseline.usual_value(each("x.all", "x.none")) is none
  expect report.baseline.usual_value("y") == :missing
  expect report.baseline.fields().is_empty()
  expect report.comparisons[0].rebuild(report.baseline) == pairs("x.all=")
}

fn sharing_at(path: Str, report: Report) -> Sharing {
  :declared_unique(sharing) =
    report.baseline.findings[path].norm else panic("it isn't declared unique")
  sharing
}

test "a unique path lists the values that are shared, and the copies that lack it" {
  copies = machines(no_labels, n => match n {
    1 => "host=n000"
    2 | 3 => "host="
    4 | 5 => ""
    else => "host={name_of(n)}"
  })

  report = oddones.compare(copies, declarations: [unique("host")])
  expect groups_of(report) == []
  expect sharing_at("host", report).shared.into_list() == [("", names(2, 4)), ("n000", names(0, 2))]
  expect sharing_at("host", report).lacking == ["n004", "n005"]
  expect recorded_as(:declared_unique, "host", report) == names(0, 4) + names(6, 400)
  expect_rebuilt(copies, report)
}

test "no value is usual at a unique path, however many hold it" {
  copies = machines(no_labels, n => if n == 0 { "host=n000" } else { "host=localhost" })
  report = oddones.compare(copies, declarations: [unique("host"), unique("serial")])
  expect groups_of(report) == []
  expect sharing_at("host", report).shared.into_list() == [("localhost", names(1, 400))]
  expect report.baseline.usual_value(each("host", "serial")) is none

  finding = report.baseline.findings["host"]
  expect finding.majority_value == :present("localhost")
  expect finding.counts.into_list() == [(:present("localhost"), 399), (:present("n000"), 1)]
}
