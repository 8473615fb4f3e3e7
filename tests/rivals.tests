// Examples of paths that several labels explain, each on 400 copies.

import oddones { Declaration, LabelRule, Options, Record }
import ./examples { groups_of, machines }

fn region_of(n: Int) -> Str {
  if n < 196 { "us" } else if n < 393 { "eu" } else { "ap" }
}

// n392 is the only web server outside us.
fn role_of(n: Int) -> Str {
  match n {
    196..=391 => "db"
    393..=398 => "cache"
    399 => "bastion"
    else => "web"
  }
}

// `ntp` is each copy's region, but two mistakes leave ap with no majority.
fn world() -> List<Record> {
  machines(
    n => "region={region_of(n)} role={role_of(n)}",
    n => if n >= 398 { "ntp=bad" } else { "ntp={region_of(n)}" },
  )
}

test "a copy that agrees with its region isn't patched, though the path follows its role" {
  report = oddones.compare(world())
  expect report.baseline.findings["ntp"].norm
    is :by_label(LabelRule { label: "role", exceptions: 3, .. })

  expect groups_of(report) == [`n398 | ntp: "bad" -> "ap"`]
}

test "a mistake in that region is still patched" {
  var copies = world()
  copies[200].fields["ntp"] = "bad"
  report = oddones.compare(copies)
  expect groups_of(report) == [`n200 | ntp: "bad" -> "eu"`, `n398 | ntp: "bad" -> "ap"`]
}

test "no other label spares a copy at a path that's declared the same" {
  by_role = Declaration { pattern: "ntp", kind: :same_by(["role"]) }
  expect groups_of(oddones.compare(world(), declarations: [by_role]))
    == [`n392 | ntp: "eu" -> "us"`, `n398 | ntp: "bad" -> "ap"`]
}

test "a field that's usual in a copy's region isn't extra, whether or not those are kept" {
  var copies = world()
  for edit record in copies[..196] { record.fields.swap_remove("ntp") }

  report = oddones.compare(copies, Options { keep_extra_fields: each(false, true) })
  expect groups_of(report) == [`n398 | ntp: "bad" -> "ap"`]
}

test "a rack's mistake isn't spread to the machines that agree with their region" {
  copies = machines(
    n => "region={if n < 200 { "us" } else { "eu" }} rack={n / 10}",
    n => "ntp={if n < 8 { "bad" } else if n < 200 { "us" } else { "eu" }}",
  )

  report = oddones.compare(copies)
  expect report.baseline.findings["ntp"].norm
    is :by_label(LabelRule { label: "rack", exceptions: 2, .. })

  expect groups_of(report) == []
}
