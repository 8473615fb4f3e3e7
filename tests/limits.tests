// Examples of the limits that README.md gives, each on 400 copies.

import oddones { Cohort, Conflict, Record }
import /src/samples { pairs }
import ./helpers { groups_of, machines, name_of, names, no_labels, recorded_as, region_of, regions }

test "a mistake that a cohort shares is patched if too few of it have a usual value" {
  var copies = machines(
    n => if n < 2 { "{regions(n)} role=db" } else { "{regions(n)} role=web" },
    n => if n < 2 { "ntp=db" } else { "ntp={region_of(n)}" },
  )

  both = oddones.compare(copies)
  expect both.baseline.findings["ntp"].apart == [Cohort { label: "role", value: "db" }]
  expect groups_of(both) == []

  copies[1].labels.swap_remove("region")
  one = oddones.compare(copies)
  expect one.baseline.findings["ntp"].apart == []
  expect recorded_as(:no_majority, "ntp", one) == ["n001"]
  expect groups_of(one) == [`n000 | ntp: "db" -> "us"`]
}

test "two different mistakes in a cohort of two excuse each other" {
  var copies = machines(
    n => "pair={n / 2}",
    n => match n {
      0 => "log=debug"
      1 => "log=trace"
      else => "log=info"
    },
  )

  report = oddones.compare(copies)
  expect recorded_as(:set_apart_by("pair"), "log", report) == ["n000", "n001"]
  expect groups_of(report) == []

  copies[1].fields["log"] = "info"
  expect groups_of(oddones.compare(copies)) == [`n000 | log: "debug" -> "info"`]
}

// n007 allows root login, and the last `unread` copies have no fields.
fn with_unread(unread: Int) -> List<Record> {
  machines(no_labels, n => {
    root = if n == 7 { "yes" } else { "no" }
    if n < 400 - unread { "host={name_of(n)} root={root}" } else { "" }
  })
}

test "a few copies that couldn't be read are given the usual fields" {
  expect groups_of(oddones.compare(with_unread(99)))
    == [names(301, 400).join(" ") + ` | root: missing -> "no"`, `n007 | root: "yes" -> "no"`]
}

test "more copies that couldn't be read leave no majority, and hide a mistake" {
  report = oddones.compare(with_unread(each(100, 299)))
  expect report.baseline.findings[each("host", "root")].norm == :contested
  expect groups_of(report) == []
}

test "a majority of copies that couldn't be read has the others' fields removed" {
  expect groups_of(oddones.compare(with_unread(300))) == names(0, 100).map(name => {
    root = if name == "n007" { "yes" } else { "no" }
    "{name} | host: \"{name}\" -> missing, root: \"{root}\" -> missing"
  })
}

test "a patch doesn't check which copy it's applied to" {
  var copies = machines(regions, n => if n is 0 | 399 { "" } else { "ntp={region_of(n)}" })
  report = oddones.compare(copies)
  expect groups_of(report) == [`n000 | ntp: missing -> "us"`, `n399 | ntp: missing -> "eu"`]

  report.groups[0].patch.apply(edit copies[399].fields)
  expect copies[399].fields == pairs("ntp=us")
  expect report.groups[1].patch.apply(edit copies[399].fields) fails Conflict { path: "ntp" }
}
