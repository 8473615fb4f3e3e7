// Compares 400 machines that have 5,000 settings each, with every path declared the same.

import oddones { Correction, Declaration, Fields, Group, Labels, Patch, Record }

const machine_count = 400
const setting_count = 5000

fn name_of(number: Int) -> Text { "n{number.zero_pad(3)}" }
fn own_path(number: Int, n: Int) -> Text { "own.{number}.{n.zero_pad(2)}" }

fn machine(number: Int, own_path_count: Size) -> Record {
  var fields = Fields()
  for n in 0..setting_count { fields["s{n}"] = "v{n}" }
  for n in 0..own_path_count { fields[own_path(number, n)] = "" }
  if number == 7 { fields["s0"] = "bad" }

  labels = Labels.of_pairs([("region", "{number % 4}"), ("role", "{number % 5}")])
  Record { name: name_of(number), labels, fields }
}

fn expected_group(number: Int, own_path_count: Size) -> Group {
  var corrections = List.filled_by(own_path_count, n => {
    Correction { path: own_path(number, n), found: :present(""), usual: :missing }
  })

  if number == 7 {
    corrections.push(Correction { path: "s0", found: :present("bad"), usual: :present("v0") })
  }

  Group { names: [name_of(number)], patch: Patch { corrections } }
}

fn main() {
  check_comparison(
    50,
    ["region", "role"],
    List.filled_by(machine_count, n => expected_group(n, 50)),
  )
  check_comparison(0, [], [expected_group(7, 0)])
}

fn check_comparison(own_path_count: Size, labels: [Text], groups: [Group]) {
  records = List.filled_by(machine_count, number => machine(number, own_path_count))
  declaration = Declaration { pattern: "*", kind: :same_by(labels) }
  start = Clock.monotonic()
  report = oddones.compare(records, declarations: [declaration])
  Console.print("compared in {Clock.monotonic() - start}")

  if report.groups != groups { panic("the groups aren't the expected ones") }
  if not report.slips.is_empty() { panic("the declaration is listed as a slip") }
}
