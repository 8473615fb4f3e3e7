// Compares 400 machines that each have 3,000 ignored paths of their own.

import oddones { Correction, Declaration, Fields, Group, Patch, Record }

const machine_count = 400
const own_path_count = 3000

// It takes a minute if each copy is checked at every path. This leaves room for a busy machine.
const time_limit = 20s

fn machine(number: Int) -> Record {
  name = "n{number.zero_pad(3)}"
  var fields = Fields()
  for n in 0..own_path_count { fields["nic.{name}.{n}"] = "1500" }

  fields["log"] = if number == 7 { "debug" } else { "info" }
  Record { name, fields }
}

fn main() {
  records = List.filled_by(machine_count, machine)
  start = Clock.monotonic()
  report = oddones.compare(records, declarations: [Declaration { pattern: "nic.*", kind: :ignore }])
  elapsed = Clock.monotonic() - start
  Console.print("compared in {elapsed}")
  if elapsed > time_limit { panic("ignored paths took too long") }

  correction = Correction { path: "log", found: :present("debug"), usual: :present("info") }
  if report.groups != [Group { names: ["n007"], patch: Patch { corrections: [correction] } }] {
    panic("the groups aren't just n007's")
  }

  for at, record in records {
    if report.comparisons[at].rebuild(report.baseline) != record.fields {
      panic("a machine wasn't rebuilt exactly")
    }
  }
}
