// Compares the settings of 400 made-up machines, prints what it finds, and corrects them.

import oddones { Fields, Finding, Labels, Record, Report }

// Put your own reader here. It only has to flatten a machine's settings into paths and values.
fn read_machine(number: Int) -> Record {
  name = "node-{number.zero_pad(3)}"
  region = ["us", "us", "eu", "ap"][number % 4]
  role = if number % 25 == 0 { "db" } else { "web" }
  var fields = Fields.of_pairs([
    ("host.name", name),
    ("http.proxy", ""),
    ("kernel.version", if number % 3 == 0 { "6.1" } else { "6.6" }),
    ("log.level", "info"),
    ("ntp.server", "time.{region}.example"),
    ("pool.size", if role == "db" { "500" } else { "100" }),
    ("ssh.root_login", "no"),
  ])

  if role == "db" { fields["db.replica_id"] = "{number / 25}" }

  // These are the mistakes that the comparison should find.
  if number is 17 | 18 | 203 {
    fields["log.level"] = "debug"
    fields["log.trace_file"] = "trace.log"
  }

  if number is 64 | 311 { fields.swap_remove("http.proxy") }
  if number == 42 { fields["ntp.server"] = "time.us.example" }
  if number == 399 { fields["ssh.root_login"] = "yes" }

  Record { name, labels: Labels.of_pairs([("region", region), ("role", role)]), fields }
}

fn describe(finding: Finding) -> Text {
  match finding.norm {
    :usual(value) => "usually {value}"
    :by_label(rule) => {
      cases = rule.usual.map((cohort, value) => "{cohort} {value}").join(", ")
      "by {rule.label}, with {rule.exceptions.with_noun("exception", "exceptions")}: {cases}"
    }
    :unique_everywhere => "unique to each machine"
    :contested => {
      "no majority: {finding.counts.map((value, count) => "{count} have {value}").join(", ")}"
    }
    :declared_same(rule) => "declared the same by {rule.labels}"
    :declared_unique(_) => "declared unique"
  }
}

fn print_report(report: Report) {
  Console.print("Baseline")
  for path, finding in report.baseline.findings {
    apart = finding.apart.map(cohort => ", except where {cohort.label} is {cohort.value}")
    Console.print("  {path.pad_end(16)}{describe(finding)}{apart.join("")}")
  }

  for group in report.groups {
    Console.print("\nPatch for {group.names.join(", ")}")
    for correction in group.patch.corrections { Console.print("  {correction}") }
  }
}

fn main() {
  var machines = List.filled_by(400, read_machine)
  report = oddones.compare(machines, oddones.Options { majority: 80 })
  print_report(report)

  for group in report.groups {
    for edit machine in machines {
      if group.names.has(machine.name) { group.patch.apply(edit machine.fields) }
    }
  }

  remaining = oddones.compare(machines, oddones.Options { majority: 80 }).groups.size
  Console.print("\nAfter patching, {remaining.with_noun("group deviates", "groups deviate")}.")
}
