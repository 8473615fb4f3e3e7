// Compares 400 machines that have 5,000 settings each, and checks that every planted mistake is
// found, with and without declarations, and with extra fields kept.

import oddones { Declaration, Fields, Labels, Options, Record }

const machine_count = 400
const setting_count = 5000

// Each machine also has settings whose paths no other machine has.
const own_setting_count = 50

// The settings that a machine should have. Most are the same everywhere.
fn correct_fields(machine: Int) -> Fields {
  var fields = Fields()
  for setting in 0..setting_count {
    fields["service.{setting / 50}.setting.{setting}"] = match setting % 20 {
      0 => "for region {machine % 4}"
      1 => "for role {machine % 5}"
      2 => "for machine {machine}"
      3 => "one of three {machine % 3}"
      else => "value {setting}"
    }
  }

  fields
}

fn with_own_settings(machine: Int) -> Fields {
  var fields = correct_fields(machine)
  for n in 0..own_setting_count { fields["left.over.{machine}.{n}"] = "" }

  fields
}

fn drifted_record(machine: Int) -> Record {
  var fields = with_own_settings(machine)

  // Seven machines in a row share a mistake in a common setting, and one in a region's.
  for setting in [machine / 7 * 20, machine / 7 * 20 + 4] {
    fields["service.{setting / 50}.setting.{setting}"] = "drifted"
  }

  labels = Labels.of_pairs([
    ("host", "{machine}"),
    ("rack", "{machine / 20}"),
    ("region", "{machine % 4}"),
    ("role", "{machine % 5}"),
  ])

  Record { name: machine.zero_pad(3), labels, fields }
}

fn main() {
  records = List.filled_by(machine_count, drifted_record)
  check_comparison(records, Options {}, [])
  check_comparison(records, Options { keep_extra_fields: true }, [])
  check_comparison(records, Options {}, [
    Declaration { pattern: "service.*2", kind: :unique },
    Declaration { pattern: "*", kind: :same_by(["region", "role"]) },
  ])
}

fn check_comparison(records: [Record], options: Options, declarations: [Declaration]) {
  start = Clock.monotonic()
  report = oddones.compare(records, options, declarations)
  Console.print("compared in {Clock.monotonic() - start}")

  for machine, record in records {
    if report.comparisons[machine].rebuild(report.baseline) != record.fields {
      panic("a machine wasn't rebuilt exactly")
    }

    group = report.groups.first_where(group => group.names.has(record.name))
      else panic("a drifted machine is in no group")

    var fields = copy record.fields
    group.patch.apply(edit fields)
    expected = if options.keep_extra_fields {
      with_own_settings(machine)
    } else {
      correct_fields(machine)
    }

    if fields != expected { panic("a patch didn't correct its machine") }
  }
}
