// Examples of paths that several labels explain, each on 400 copies.

import oddones { Difference, LabelRule, Options, Record, Rival, Value }
import ./helpers {
  expect_rebuilt, groups_of, machines, racks, recorded_as, region_of, regions, same,
}

fn world_region_of(n: Int) -> Str {
  if n < 196 { "us" } else if n < 393 { "eu" } else { "ap" }
}

// n392 is the only web server outside us.
fn world_role_of(n: Int) -> Str {
  match n {
    196..=391 => "db"
    393..=398 => "cache"
    399 => "bastion"
    else => "web"
  }
}

// `ntp` is each copy's region, but two mistakes leave ap with no majority.
fn world() -> List<Record> {
  machines(
    n => "region={world_region_of(n)} role={world_role_of(n)}",
    n => if n >= 398 { "ntp=bad" } else { "ntp={world_region_of(n)}" },
  )
}

test "a copy that agrees with its region isn't patched, though the path follows its role" {
  report = oddones.compare(world())
  expect report.baseline.findings["ntp"].norm
    is :by_label(LabelRule { label: "role", exceptions: 3, .. })

  expect groups_of(report) == [`n398 | ntp: "bad" -> "ap"`]
  expect report.comparisons[392].differences["ntp"]
    == Difference { value: :present("eu"), reason: :usual_by("region") }

  expect recorded_as(:no_majority, "ntp", report) == ["n399"]
  expect report.baseline.findings["ntp"].rivals
    == [Rival { label: "region", usual: Map<Text, Value>.of_pairs([("eu", :present("eu"))]) }]

  expect_rebuilt(world(), report)
}

test "a second comparison finds a mistake that the first had no usual value for" {
  var copies = world()
  first = oddones.compare(copies)
  expect groups_of(first) == [`n398 | ntp: "bad" -> "ap"`]

  first.groups[0].patch.apply(edit copies[398].fields)
  second = oddones.compare(copies)
  expect second.baseline.findings["ntp"].norm is :by_label(LabelRule { label: "region", .. })
  expect groups_of(second) == [`n399 | ntp: "bad" -> "ap"`]

  second.groups[0].patch.apply(edit copies[399].fields)
  expect groups_of(oddones.compare(copies)) == []
}

test "of several labels that spare a copy, the first by name is given" {
  var copies = world()
  for edit record in copies {
    record.labels["zone"] = copy record.labels["region"]
    record.labels["area"] = copy record.labels["region"]
  }

  expect recorded_as(:usual_by("area"), "ntp", oddones.compare(copies)) == ["n392"]
}

test "a spared difference splits no group" {
  var copies = world()
  for at, edit record in copies {
    record.fields["log"] = if at is 391 | 392 { "debug" } else { "info" }
  }

  expect groups_of(oddones.compare(copies))
    == [`n391 n392 | log: "debug" -> "info"`, `n398 | ntp: "bad" -> "ap"`]
}

test "a mistake in that region is still patched" {
  var copies = world()
  copies[200].fields["ntp"] = "bad"
  report = oddones.compare(copies)
  expect groups_of(report) == [`n200 | ntp: "bad" -> "eu"`, `n398 | ntp: "bad" -> "ap"`]
  expect recorded_as(:usual_by("region"), "ntp", report) == ["n392"]
}

test "no other label spares a copy at a path that's declared the same" {
  expect groups_of(oddones.compare(world(), declarations: [same("ntp", ["role"])]))
    == [`n392 | ntp: "eu" -> "us"`, `n398 | ntp: "bad" -> "ap"`]
}

test "a field that's usual in a copy's region isn't extra, whether or not those are kept" {
  var copies = world()
  for edit record in copies[..196] { record.fields.swap_remove("ntp") }

  report = oddones.compare(copies, Options { keep_extra_fields: each(false, true) })
  expect groups_of(report) == [`n398 | ntp: "bad" -> "ap"`]
  expect recorded_as(:usual_by("region"), "ntp", report) == ["n392"]
  expect recorded_as(:kept_extra, "ntp", report) == []
}

test "a field that a copy's region usually lacks isn't added" {
  var copies = world()
  for edit record in copies[196..393] { record.fields.swap_remove("ntp") }

  report = oddones.compare(copies)
  expect groups_of(report) == [`n398 | ntp: "bad" -> "ap"`]
  expect report.comparisons[392].differences["ntp"]
    == Difference { value: :missing, reason: :usual_by("region") }
}

test "a rack's mistake isn't spread to the machines that agree with their region" {
  copies = machines(
    n => "{regions(n)} {racks(n)}",
    n => if n < 8 { "ntp=bad" } else { "ntp={region_of(n)}" },
  )

  report = oddones.compare(copies)
  expect report.baseline.findings["ntp"].norm
    is :by_label(LabelRule { label: "rack", exceptions: 2, .. })

  expect groups_of(report) == []
  expect recorded_as(:usual_by("region"), "ntp", report) == ["n008", "n009"]
}
