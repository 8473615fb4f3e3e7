// Examples of keeping extra fields, each on 400 copies.

import oddones { Options, Record, Report }
import /src/samples { pairs }
import ./helpers {
  expect_rebuilt, groups_of, ignored, machines, name_of, names, no_labels, recorded_as, roles, same,
}

const keeping = Options { keep_extra_fields: true }

// Each kept field, after its copy's name.
fn kept_in(report: Report) -> List<Text> {
  report.comparisons.flat_map(each => each.differences.filter_map((path, difference) => {
    if difference.reason is :kept_extra { "{each.name} | {path}: {difference.value}" } else { none }
  }))
}

test "an extra field is removed by default, and kept with the option" {
  copies = machines(no_labels, n => if n == 7 { "log=info trace.level=3" } else { "log=info" })
  expect groups_of(oddones.compare(copies)) == [`n007 | trace.level: "3" -> missing`]

  report = oddones.compare(copies, keeping)
  expect groups_of(report) == []
  expect kept_in(report) == [`n007 | trace.level: "3"`]
  expect report.baseline.usual_value("trace.level") == :missing
  expect_rebuilt(copies, report)
}

test "a kept field doesn't split a group, and outlasts its patch even if it's empty" {
  copies = machines(no_labels, n => match n {
    1 => "log=debug"
    2 => "log=debug a=1"
    3 => "log=debug b="
    4 => "log=info b="
    else => "log=info"
  })

  expect groups_of(oddones.compare(copies)) == [
    `n001 | log: "debug" -> "info"`,
    `n002 | a: "1" -> missing, log: "debug" -> "info"`,
    `n003 | b: "" -> missing, log: "debug" -> "info"`,
    `n004 | b: "" -> missing`,
  ]

  report = oddones.compare(copies, keeping)
  expect groups_of(report) == [`n001 n002 n003 | log: "debug" -> "info"`]
  expect kept_in(report) == [`n002 | a: "1"`, `n003 | b: ""`, `n004 | b: ""`]

  var fields = copy copies[3].fields
  report.groups[0].patch.apply(edit fields)
  expect fields == pairs("log=info b=")
}

test "a wrong value is still corrected and a lacking field added, even to an empty value" {
  copies = machines(no_labels, n => match n {
    5 => "log=info motd=hi"
    6 => "log=info"
    7 => "motd="
    else => "log=info motd="
  })

  report = oddones.compare(copies, each(Options {}, keeping))
  expect kept_in(report) == []
  expect groups_of(report)
    == [`n005 | motd: "hi" -> ""`, `n006 | motd: missing -> ""`, `n007 | log: missing -> "info"`]
}

test "a misspelled path is kept like any other extra field" {
  copies = machines(no_labels, n => if n == 3 { "lgo=info" } else { "log=info" })
  expect groups_of(oddones.compare(copies))
    == [`n003 | lgo: "info" -> missing, log: missing -> "info"`]

  report = oddones.compare(copies, keeping)
  expect groups_of(report) == [`n003 | log: missing -> "info"`]
  expect kept_in(report) == [`n003 | lgo: "info"`]
}

fn backed_up_machines() -> List<Record> {
  machines(roles, n => match n {
    1 => "log=info backup=off"
    0 | 2..=15 | 20 => "log=info backup=on"
    else => "log=info"
  })
}

test "where a path follows a label, a field is only extra in a cohort that usually lacks it" {
  copies = backed_up_machines()
  expect groups_of(oddones.compare(copies))
    == [`n001 | backup: "off" -> "on"`, `n020 | backup: "on" -> missing`]

  report = oddones.compare(copies, keeping)
  expect report.baseline.findings["backup"].norm is :by_label(rule) and rule.label == "role"
  expect groups_of(report) == [`n001 | backup: "off" -> "on"`]
  expect kept_in(report) == [`n020 | backup: "on"`]
}

test "a field that's set apart or ignored keeps that reason" {
  copies = machines(roles, n => match n {
    0..=15 | 20 => "log=info replica={name_of(n)}"
    21 => "log=info nic.a=1500"
    else => "log=info"
  })

  report = oddones.compare(copies, keeping, [ignored("nic.*")])
  expect groups_of(report) == []
  expect recorded_as(:set_apart_by("role"), "replica", report) == names(0, 16)
  expect recorded_as(:ignored, "nic.a", report) == ["n021"]
  expect kept_in(report) == [`n020 | replica: "n020"`]
}

test "an extra field that holds the majority value keeps that reason" {
  copies = machines(roles, n => if 1 <= n < 16 { "" } else { "cache=on" })
  report = oddones.compare(copies, keeping)
  expect recorded_as(:holds_majority_value(label: "role", usual: :missing), "cache", report)
    == ["n000"]
  expect kept_in(report) == []
}

test "a field is only extra while the chosen majority lack it" {
  few = machines(no_labels, n => if n < 100 { "log=info agent=on" } else { "log=info" })
  expect groups_of(oddones.compare(few)) == [names(0, 100).join(" ") + ` | agent: "on" -> missing`]

  report = oddones.compare(few, keeping)
  expect groups_of(report) == []
  expect recorded_as(:kept_extra, "agent", report) == names(0, 100)

  more = machines(no_labels, n => if n < 101 { "log=info agent=on" } else { "log=info" })
  contested = oddones.compare(more, each(Options {}, keeping))
  expect groups_of(contested) == []
  expect recorded_as(:no_majority, "agent", contested) == names(0, 101)
}

test "an extra field is still removed at a path that's declared the same" {
  var copies = backed_up_machines()
  copies[20].fields["tool"] = "1"
  report = oddones.compare(copies, keeping, [same("backup", ["role"])])
  expect groups_of(report) == [`n001 | backup: "off" -> "on"`, `n020 | backup: "on" -> missing`]
  expect kept_in(report) == [`n020 | tool: "1"`]
}
