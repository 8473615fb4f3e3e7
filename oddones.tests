import ./src/samples { fleet, pairs }
import ./tests/helpers { expect_rebuilt, groups_of, machines, racks }

test "each difference is recorded with its reason, and the copies can be rebuilt" {
  copies = fleet([
    (1, "", "host=a ntp=pool proxy= theme=dark"),
    (1, "", "host=b ntp=pool proxy= theme=dark"),
    (1, "", "host=c ntp=pool proxy="),
    (1, "", "host=d ntp= debug=1 theme=light"),
  ])

  report = compare(copies)
  expect report.baseline.fields() == pairs("ntp=pool proxy=")
  expect report.comparisons[2].differences.keys() == ["host"]
  expect report.comparisons[3].differences.into_list() == [
    ("debug", Difference { value: :present("1"), reason: :deviates_from(:missing) }),
    ("host", Difference { value: :present("d"), reason: :unique_everywhere }),
    ("ntp", Difference { value: :present(""), reason: :deviates_from(:present("pool")) }),
    ("proxy", Difference { value: :missing, reason: :deviates_from(:present("")) }),
    ("theme", Difference { value: :present("light"), reason: :no_majority }),
  ]

  expect_rebuilt(copies, report)
}

test "copies share a group when they deviate alike, whatever else differs" {
  report = compare(fleet([
    (1, "", "ntp=old proxy= theme=dark"),
    (1, "", "ntp=pool theme=dark"),
    (1, "", "ntp=pool theme=light"),
    (1, "", "ntp=old theme=light"),
    (1, "", "ntp=older proxy= theme=light"),
    (6, "", "ntp=pool proxy= theme=dark"),
    (6, "", "ntp=pool proxy= theme=light"),
  ]))

  expect groups_of(report) == [
    `m01 m02 | proxy: missing -> ""`,
    `m00 | ntp: "old" -> "pool"`,
    `m03 | ntp: "old" -> "pool", proxy: missing -> ""`,
    `m04 | ntp: "older" -> "pool"`,
  ]
}

test "a patch corrects the deviations, and leaves a copy's other differences alone" {
  var copies = fleet([
    (1, "", "host=a ntp=old debug=1 theme=dark"),
    (1, "", "host=b ntp=pool theme=dark"),
    (1, "", "host=c ntp=pool theme=light"),
    (1, "", "host=d ntp=pool"),
  ])

  compare(copies).groups[0].patch.apply(edit copies[0].fields)
  expect copies[0].fields == pairs("host=a ntp=pool theme=dark")
  expect compare(copies).groups.is_empty()
}

// The copy's differences, in the order of their paths.
fn differences_of(report: Report, at: Int) -> List<(Text, Difference)> {
  report.comparisons[at].differences.into_list()
}

test "a stray copy is corrected to its own region's value, unless its own has the majority" {
  copies = fleet([
    (1, "region=eu", "ntp=time.us"),
    (99, "region=eu", "ntp=time.eu"),
    (100, "region=ap", "ntp=time.ap"),
    (200, "region=us", "ntp=time.us"),
  ])

  report = compare(copies)
  expect groups_of(report) == [`m00 | ntp: "time.us" -> "time.eu"`]
  expect report.comparisons[1].differences.is_empty()
  expect report.baseline.fields(pairs("region=eu")) == pairs("ntp=time.eu")
  expect report.baseline.fields().is_empty()

  simple = compare(copies, Options { majority: 50 })
  reason = Reason.holds_majority_value(label: "region", usual: :present("time.eu"))
  expect groups_of(simple) == []
  expect differences_of(simple, 0) == [("ntp", Difference { value: :present("time.us"), reason })]
  expect simple.baseline.fields().is_empty()
}

// The first `mistaken` machines of rack 0 allow root login, and no others do.
fn with_bad_rack(mistaken: Int) -> List<Record> {
  machines(racks, n => if n < mistaken { "root=yes" } else { "root=no" })
}

test "a rack's mistake isn't spread to its healthy machines" {
  report = compare(with_bad_rack(8))
  expect groups_of(report) == []
  expect report.baseline.findings["root"].norm
    is :by_label(LabelRule { label: "rack", exceptions: 2, .. })

  expect report.baseline.usual_value("root", pairs("rack=0")) == :present("yes")
  reason = Reason.holds_majority_value(label: "rack", usual: :present("yes"))
  expect differences_of(report, each(8, 9))
    == [("root", Difference { value: :present("no"), reason })]
}

test "a database that holds the web servers' value is recorded, and another stray is corrected" {
  report = compare(fleet([
    (1, "role=db", "pool=5"),
    (1, "role=db", "pool=100"),
    (14, "role=db", "pool=500"),
    (384, "role=web", "pool=100"),
  ]))

  expect report.baseline.findings["pool"].norm
    is :by_label(LabelRule { label: "role", exceptions: 2, .. })

  expect groups_of(report) == [`m00 | pool: "5" -> "500"`]
  reason = Reason.holds_majority_value(label: "role", usual: :present("500"))
  expect differences_of(report, 1) == [("pool", Difference { value: :present("100"), reason })]
}

test "a field that most copies lack isn't added, but an empty one is corrected" {
  report = compare(fleet([
    (1, "role=db", "backup="),
    (1, "role=db", ""),
    (14, "role=db", "backup=on"),
    (384, "role=web", ""),
  ]))

  expect groups_of(report) == [`m00 | backup: "" -> "on"`]
  reason = Reason.holds_majority_value(label: "role", usual: :present("on"))
  expect differences_of(report, 1) == [("backup", Difference { value: :missing, reason })]
  expect report.comparisons[1].rebuild(report.baseline).is_empty()
}

test "holding the majority value splits no group" {
  report = compare(fleet([
    (1, "role=db", "log=debug pool=100"),
    (1, "role=db", "log=debug pool=500"),
    (14, "role=db", "log=info pool=500"),
    (84, "role=web", "log=info pool=100"),
  ]))

  expect groups_of(report) == [`m00 m01 | log: "debug" -> "info"`]
}

test "copies that hold the majority value still set their cohort apart, and that's their reason" {
  report = compare(fleet([
    (2, "role=db rack=1", "pool=100"),
    (1, "role=db rack=1", "pool=5"),
    (13, "role=db", "pool=500"),
    (84, "role=web", "pool=100"),
  ]))

  expect report.baseline.findings["pool"].apart == [Cohort { label: "rack", value: "1" }]
  expect report.comparisons[..3].all(
    each => each.differences["pool"].reason == :set_apart_by("rack")
  )
  expect groups_of(report) == []
}

test "the only database is corrected like any other copy" {
  report = compare(fleet([(1, "role=db", "pool=500"), (399, "role=web", "pool=100")]))
  expect groups_of(report) == [`m00 | pool: "500" -> "100"`]
}

test "where a path follows a label, a copy that's in no cohort isn't corrected" {
  report = compare(fleet([
    (8, "region=us", "ntp=us"),
    (2, "region=eu", "ntp=eu"),
    (1, "region=ap", "ntp=ap"),
    (1, "", "ntp=eu"),
  ]))

  expect report.groups.is_empty()
  expect report.comparisons[10..].all(each => each.differences["ntp"].reason == :no_majority)
}

test "a field that only one role has isn't removed, even if its values all differ" {
  report = compare(fleet([
    (1, "role=db", "replica=1"),
    (1, "role=db", "replica=2"),
    (1, "role=db", "replica=3"),
    (1, "role=db", ""),
    (1, "role=web", "replica=9"),
    (20, "role=web", ""),
  ]))

  expect groups_of(report) == [`m04 | replica: "9" -> missing`]
  expect report.baseline.findings["replica"].apart == [Cohort { label: "role", value: "db" }]
  expect report.comparisons[0].differences["replica"].reason == :set_apart_by("role")
}

test "most of a role keeps its value, however high the majority is" {
  copies = fleet([
    (1, "role=web", "pool=7"),
    (383, "role=web", "pool=100"),
    (14, "role=db", "pool=500"),
    (2, "role=db", "pool=100"),
  ])

  report = compare(copies, Options { majority: 90 })
  expect groups_of(report) == [`m00 | pool: "7" -> "100"`]
  expect report.baseline.findings["pool"].norm == :usual(:present("100"))
  expect report.baseline.findings["pool"].apart == [Cohort { label: "role", value: "db" }]
}

test "more than half of a cohort sets it apart, and exactly half doesn't" {
  web = (384, "role=web", "pool=100")
  nine = compare(fleet([(9, "role=db", "pool=500"), (7, "role=db", "pool=100"), web]))
  expect nine.baseline.findings["pool"].apart == [Cohort { label: "role", value: "db" }]
  expect groups_of(nine) == []

  eight = compare(fleet([(8, "role=db", "pool=500"), (8, "role=db", "pool=100"), web]))
  expect eight.baseline.findings["pool"].apart == []
  expect groups_of(eight) == [`m00 m01 m02 m03 m04 m05 m06 m07 | pool: "500" -> "100"`]
}

test "a mistake on most of a rack is recorded, and gets no patch" {
  report = compare(with_bad_rack(6))
  expect groups_of(report) == []
  expect differences_of(report, each(0..6))
    == [("root", Difference { value: :present("yes"), reason: :set_apart_by("rack") })]
}

test "most of a region keeps its value, though that's too few to make it usual there" {
  report = compare(fleet([
    (70, "region=eu", "ntp=time.eu"),
    (30, "region=eu", "ntp=time.us"),
    (100, "region=ap", "ntp=time.us"),
    (200, "region=us", "ntp=time.us"),
  ]))

  expect report.baseline.findings["ntp"].norm == :usual(:present("time.us"))
  expect report.baseline.findings["ntp"].apart == [Cohort { label: "region", value: "eu" }]
  expect groups_of(report) == []
}

test "a cohort keeps its own value on a path that follows another label" {
  report = compare(fleet([
    (20, "role=web region=us", "pool=100"),
    (10, "role=db region=us", "pool=500"),
    (2, "role=web region=ap", "pool=50"),
  ]))

  expect report.baseline.findings["pool"].norm is :by_label(LabelRule { label: "role", .. })
  expect report.comparisons[30].differences["pool"].reason == :set_apart_by("region")
  expect report.groups.is_empty()
}

test "a role keeps its own value, even if some of its copies have no usual one" {
  // The last three databases have no region, a region of their own, or one with no majority.
  report = compare(fleet([
    (40, "role=web region=us", "pool=100"),
    (40, "role=web region=eu", "pool=200"),
    (1, "role=web region=ap", "pool=300"),
    (5, "role=db region=us", "pool=500"),
    (1, "role=db", "pool=500"),
    (1, "role=db region=sa", "pool=500"),
    (1, "role=db region=ap", "pool=500"),
  ]))

  expect report.baseline.findings["pool"].norm is :by_label(LabelRule { label: "region", .. })
  expect groups_of(report) == []
  expect report.baseline.findings["pool"].apart == [Cohort { label: "role", value: "db" }]
}

test "a stray is still corrected if the rest of its cohort has no usual value" {
  regions = [(20, "region=us", "ntp=us"), (20, "region=eu", "ntp=eu"), (3, "rack=1", "ntp=us")]
  one = fleet(regions + [(1, "rack=1 region=us", "ntp=old")])
  expect groups_of(compare(one)) == [`m43 | ntp: "old" -> "us"`]

  two = fleet(regions + [(2, "rack=1 region=us", "ntp=old")])
  expect groups_of(compare(two)) == []
  expect groups_of(compare(two, Options { min_cohort_size: 3 })) == []
  expect groups_of(compare(two, Options { min_cohort_size: 4 })) == [`m43 m44 | ntp: "old" -> "us"`]
}

test "where several cohorts are set apart, each copy is given the first of its own" {
  report = compare(fleet([
    (1, "region=eu role=db", "x=1"),
    (1, "region=eu role=web", "x=2"),
    (1, "region=us role=db", "x=3"),
    (1, "region=us role=web", "x=4"),
    (20, "region=us role=web", "x=0"),
  ]))

  expect report.baseline.findings["x"].apart
    == [Cohort { label: "region", value: "eu" }, Cohort { label: "role", value: "db" }]

  expect report.comparisons[..4].map(each => each.differences["x"].reason) == [
    :set_apart_by("region"),
    :set_apart_by("region"),
    :set_apart_by("role"),
    :deviates_from(:present("0")),
  ]
}

test "the largest cohort size sets nothing apart" {
  copies = fleet([(9, "role=web", "x=1"), (2, "role=db", "x=2")])
  report = compare(copies, Options { min_cohort_size: Int.max_value() })
  expect groups_of(report) == [`m09 m10 | x: "2" -> "1"`]
}

test "a minority of a cohort is corrected, and most of one isn't" {
  report = compare(fleet([(2, "rack=1", "x=bad"), (3, "rack=1", "x=ok"), (9, "rack=2", "x=ok")]))
  expect groups_of(report) == [`m00 m01 | x: "bad" -> "ok"`]

  most = compare(fleet([(2, "rack=1", "x=bad"), (1, "rack=1", "x=ok"), (9, "rack=2", "x=ok")]))
  expect groups_of(most) == []
}

test "text that only looks the same is different, and paths are listed in byte order" {
  (composed, decomposed) = ("\u{e9}", "e\u{301}")
  report = compare(fleet([
    (1, "", "{composed}={decomposed} z=1"),
    (1, "", "{decomposed}={composed} z=1"),
    (1, "", "{composed}={composed} Z=1"),
    (9, "", "{composed}={composed} z=1"),
  ]))

  expect report.baseline.findings.keys() == ["Z", decomposed, "z", composed]
  expect groups_of(report) == [
    "m00 | {composed}: \"{decomposed}\" -> \"{composed}\"",
    "m01 | {decomposed}: \"{composed}\" -> missing, {composed}: missing -> \"{composed}\"",
    `m02 | Z: "1" -> missing, z: missing -> "1"`,
  ]
}

test "no copies give an empty report" {
  report = compare([])
  expect report.baseline.findings.is_empty() and report.comparisons.is_empty()
  expect report.groups.is_empty()
}

test "a name that's used twice is refused" {
  copies = fleet([(3, "", "x=1")])
  expect compare(copies + [copies[1]]) fails DuplicateName { name: "m01" }
}
