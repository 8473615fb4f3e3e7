// Examples of declared paths, each on 400 copies.

import oddones { Difference, Options, PeerRule, Report, Sharing }
import /src/samples { pairs }
import ./helpers {
  expect_rebuilt, groups_of, ignored, machines, name_of, names, no_labels, racks, recorded_as,
  role_of, same, unique,
}

// Each role is spread over all three regions.
fn mixed_region_of(n: Int) -> Str { ["us", "us", "eu", "ap"][n % 4] }
fn roles_and_regions(n: Int) -> Text { "role={role_of(n)} region={mixed_region_of(n)}" }

test "ignored paths have no finding and no patch, and each copy records its own" {
  copies = machines(no_labels, n => {
    ver = if n < 80 { "new" } else { "old" }
    log = if n is 79 | 80 { "debug" } else { "info" }
    "ver={ver} nic.{name_of(n)}.mtu=1500 log={log}"
  })

  report = oddones.compare(copies, declarations: [ignored("nic.*.mtu"), ignored("ver")])
  expect report.baseline.findings.keys() == ["log"]
  expect groups_of(report) == [`n079 n080 | log: "debug" -> "info"`]
  expect recorded_as(:ignored, "ver", report) == names(0, 400)
  expect report.comparisons.all(each => each.differences["nic.{each.name}.mtu"].reason == :ignored)
  expect report.comparisons[79].differences.into_list() == [
    ("log", Difference { value: :present("debug"), reason: :deviates_from(:present("info")) }),
    ("nic.n079.mtu", Difference { value: :present("1500"), reason: :ignored }),
    ("ver", Difference { value: :present("new"), reason: :ignored }),
  ]

  expect_rebuilt(copies, report)
}

test "an ignored path has no usual value, whether every copy has it or none does" {
  report = oddones.compare(machines(no_labels, _ => "x.all="), declarations: [ignored("x.*")])
  expect report.baseline.usual_value(each("x.all", "x.none")) is none
  expect report.baseline.usual_value("y") == :missing
  expect report.baseline.fields().is_empty()
  expect report.comparisons[0].rebuild(report.baseline) == pairs("x.all=")
}

fn sharing_at(path: Str, report: Report) -> Sharing {
  :declared_unique(sharing) =
    report.baseline.findings[path].norm else panic("it isn't declared unique")
  sharing
}

test "a unique path lists the values that are shared, and the copies that lack it" {
  copies = machines(no_labels, n => match n {
    1 => "host=n000"
    2 | 3 => "host="
    4 | 5 => ""
    else => "host={name_of(n)}"
  })

  report = oddones.compare(copies, declarations: [unique("host")])
  expect groups_of(report) == []
  expect sharing_at("host", report).shared.into_list() == [("", names(2, 4)), ("n000", names(0, 2))]
  expect sharing_at("host", report).lacking == ["n004", "n005"]
  expect recorded_as(:declared_unique, "host", report) == names(0, 4) + names(6, 400)
  expect_rebuilt(copies, report)
}

test "no value is usual at a unique path, however many hold it" {
  copies = machines(no_labels, n => if n == 0 { "host=n000" } else { "host=localhost" })
  report = oddones.compare(copies, declarations: [unique("host"), unique("serial")])
  expect groups_of(report) == []
  expect sharing_at("host", report).shared.into_list() == [("localhost", names(1, 400))]
  expect report.baseline.usual_value(each("host", "serial")) is none

  finding = report.baseline.findings["host"]
  expect finding.majority_value == :present("localhost")
  expect finding.counts.into_list() == [(:present("localhost"), 399), (:present("n000"), 1)]
}

fn rule_at(path: Str, report: Report) -> PeerRule {
  :declared_same(rule) =
    report.baseline.findings[path].norm else panic("it isn't declared the same")
  rule
}

test "a rack is patched at a path that must never vary, and spared at an undeclared one" {
  copies = machines(racks, n => {
    root = if n < 8 { "yes" } else { "no" }
    log = if 10 <= n < 20 { "debug" } else { "info" }
    "root={root} log={log}"
  })

  eight = names(0, 8).join(" ") + ` | root: "yes" -> "no"`
  ten = names(10, 20).join(" ") + ` | log: "debug" -> "info"`
  report = oddones.compare(copies, declarations: [same("root", [])])
  expect groups_of(report) == [eight]
  expect report.baseline.findings["log"].norm is :by_label(rule) and rule.label == "rack"
  expect report.baseline.findings["log"] == oddones.compare(copies).baseline.findings["log"]
  expect report.baseline.fields() == pairs("root=no")
  expect groups_of(oddones.compare(copies, declarations: [same("*", [])])) == [ten, eight]
}

test "a database that missed its override is patched, though it holds the fleet's value" {
  copies = machines(roles_and_regions, n => match n {
    0 => "pool=100 backup=on"
    1 => "pool=500"
    2 => "pool=500 backup="
    3..=15 => "pool=500 backup=on"
    else => "pool=100"
  })

  report = oddones.compare(copies, declarations: [same("*", ["role"])])
  expect groups_of(report) == [
    `n000 | pool: "100" -> "500"`,
    `n001 | backup: missing -> "on"`,
    `n002 | backup: "" -> "on"`,
  ]

  expect report.baseline.fields(copies[16].labels) == pairs("pool=100")
  expect_rebuilt(copies, report)
  expect groups_of(oddones.compare(copies)) == [`n002 | backup: "" -> "on"`]
}

fn upstream_report(options: Options, labels: [Text] = ["role", "region"]) -> Report {
  var copies = machines(roles_and_regions, n => {
    if n is 2 | 100 | 398 | 399 { "up=bad" } else { "up={mixed_region_of(n)}-{role_of(n)}" }
  })

  copies[398].labels.swap_remove("region")
  copies[399].labels["role"] = "bastion"
  oddones.compare(copies, options, [same("up", labels)])
}

test "peers share every declared label, in whatever order those are given" {
  report = upstream_report(Options {})
  expect rule_at("up", report).labels == ["region", "role"]
  expect rule_at("up", report).usual.map((key, value) => "{key.join(" ")} {value}") == [
    `ap db "ap-db"`,
    `ap web "ap-web"`,
    `eu db "eu-db"`,
    `eu web "eu-web"`,
    `us db "us-db"`,
    `us web "us-web"`,
  ]

  expect groups_of(report) == [`n002 | up: "bad" -> "eu-db"`, `n100 | up: "bad" -> "us-web"`]
  expect recorded_as(:no_majority, "up", report) == ["n398", "n399"]

  repeated = upstream_report(Options {}, ["region", "role", "region"])
  expect repeated.baseline.findings == report.baseline.findings
  expect repeated.comparisons == report.comparisons and repeated.groups == report.groups
}

test "peers that have no majority, or are too few, have no usual value" {
  strict = upstream_report(Options { majority: 80 })
  expect recorded_as(:no_majority, "up", strict) == [2, 6, 10, 14, 398, 399].map(name_of)
  expect groups_of(strict) == [`n100 | up: "bad" -> "us-web"`]

  large = upstream_report(Options { min_cohort_size: 5 })
  expect recorded_as(:no_majority, "up", large)
    == [2, 3, 6, 7, 10, 11, 14, 15, 398, 399].map(name_of)
  expect groups_of(large) == [`n100 | up: "bad" -> "us-web"`]
}

test "a declared path that no copy has is usually missing, where there are enough peers" {
  copies = machines(roles_and_regions, _ => "")
  report = oddones.compare(copies, Options { min_cohort_size: 17 }, [same("x", ["role"])])
  expect report.baseline.usual_value("x", pairs("role=web")) == :missing
  expect report.baseline.usual_value("x", pairs(each("role=db", "role=new", ""))) is none
}

test "a rollout is only completed once it has the chosen majority" {
  early = machines(racks, n => if n < 299 { "ver=new" } else { "ver=old" })
  report = oddones.compare(early, declarations: [same("ver", [])])
  expect groups_of(report) == []
  expect recorded_as(:no_majority, "ver", report) == names(0, 400)

  later = machines(racks, n => if n < 300 { "ver=new" } else { "ver=old" })
  expect groups_of(oddones.compare(later, declarations: [same("ver", [])]))
    == [names(300, 400).join(" ") + ` | ver: "old" -> "new"`]
}

test "a path goes by its first declaration, and the slips are listed in order" {
  copies = machines(roles_and_regions, n => {
    root = if n == 20 { "yes" } else { "no" }
    ssh_port = if n == 21 { "2222" } else { "22" }
    log = if n == 22 { "debug" } else { "info" }
    "ssh.root={root} ssh.port={ssh_port} log={log}"
  })

  var declarations = [
    same("ssh.root", []),
    ignored("ssh.*"),
    unique("shh.*"),
    same("log", ["regoin"]),
  ]
  report = oddones.compare(copies, Options {}, declarations)
  expect groups_of(report) == [`n020 | ssh.root: "yes" -> "no"`]
  expect recorded_as(:no_majority, "log", report) == names(0, 400)
  expect report.slips == declarations[2..]

  declarations.swap(0, 1)
  swapped = oddones.compare(copies, Options {}, declarations)
  expect groups_of(swapped) == []
  expect swapped.slips == declarations[1..]
}

test "a slip is listed once, as it was given, however much is wrong with it" {
  slip = same("lgo", ["rool", "regoin", "rool"])
  copies = machines(roles_and_regions, _ => "log=info")
  expect oddones.compare(copies, declarations: [slip]).slips == [slip]
  expect oddones.compare([], declarations: [ignored("*"), slip]).slips == [ignored("*"), slip]
}

test "a repeated declaration is a slip, and one that a single copy's path goes by isn't" {
  copies = machines(n => if n is 8 | 9 { "gpu=" } else { "" }, n => if n == 7 { "x=" } else { "" })
  once = same("x", ["gpu"])
  expect oddones.compare(copies, declarations: [once]).slips == []
  expect oddones.compare(copies, declarations: [once, once]).slips == [once]
}

fn one_allows_root(n: Int) -> Text {
  if n == 7 { "root=yes" } else { "root=no" }
}

test "a misspelled label is a slip, until enough copies share it" {
  typo = same("root", ["regoin"])
  one = machines(n => if n < 1 { "regoin=us" } else { "region=us" }, one_allows_root)
  report = oddones.compare(one, declarations: [typo])
  expect report.slips == [typo] and groups_of(report) == []
  expect recorded_as(:no_majority, "root", report) == names(0, 400)

  two = machines(n => if n < 2 { "regoin=us" } else { "region=us" }, one_allows_root)
  shared = oddones.compare(two, declarations: [typo])
  expect shared.slips == [] and groups_of(shared) == []

  too_few = oddones.compare(two, Options { min_cohort_size: 3 }, [typo])
  expect too_few.slips == [typo] and groups_of(too_few) == []
}

test "labels that name each copy, or that no copy has together, are a slip" {
  by_host = same("root", ["host"])
  hosts = machines(n => "host={name_of(n)}", one_allows_root)
  named = oddones.compare(hosts, declarations: [by_host])
  expect named.slips == [by_host] and groups_of(named) == []

  by_both = same("root", ["a", "b"])
  halves = machines(n => if n < 200 { "a=1" } else { "b=1" }, one_allows_root)
  split = oddones.compare(halves, declarations: [by_both])
  expect split.slips == [by_both] and groups_of(split) == []
}

test "the same by no labels is a slip for one copy, and none for peers with no majority" {
  by_none = same("root", [])
  alone = oddones.compare(machines(no_labels, one_allows_root)[..1], declarations: [by_none])
  expect alone.slips == [by_none] and groups_of(alone) == []

  halves = machines(no_labels, n => if n < 200 { "root=yes" } else { "root=no" })
  tied = oddones.compare(halves, declarations: [by_none])
  expect tied.slips == [] and groups_of(tied) == []
}

// These make 20 sets of 20 peers.
fn twenty_sets(n: Int) -> Text { "region={n % 4} role={n % 5}" }

// The first few of n000's set of peers lack the field.
fn proxy_report(lacking: Int) -> Report {
  copies = machines(twenty_sets, n => if n % 20 == 0 and n / 20 < lacking { "" } else { "proxy=" })
  oddones.compare(copies, declarations: [same("*", ["role", "region", "role"])])
}

test "an empty field is added if 15 of 20 peers have it, and not if 14 do" {
  five = proxy_report(5)
  expect rule_at("proxy", five).labels == ["region", "role"]
  expect groups_of(five) == [`n000 n020 n040 n060 n080 | proxy: missing -> ""`]

  six = proxy_report(6)
  expect groups_of(six) == [] and six.slips == []
  expect recorded_as(:no_majority, "proxy", six) == List.filled_by(14, n => name_of(120 + n * 20))
}

test "a copy that lacks a label is no peer of one whose label is empty" {
  var copies = machines(twenty_sets, n => if n < 3 { "log=debug" } else { "log=info" })
  copies[0].labels.swap_remove("role")
  copies[1].labels["role"] = ""

  report = oddones.compare(copies, declarations: [same("*", ["region", "role"])])
  expect recorded_as(:no_majority, "log", report) == ["n000", "n001"]
  expect groups_of(report) == [`n002 | log: "debug" -> "info"`]
}
