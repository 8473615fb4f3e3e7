// A patch can be approved now, saved as JSON, and applied later.

import json
import oddones { Conflict, Group, Patch, Record }
import ./helpers { machines, no_labels }

// n007 differs in each of the ways that missing, empty and "missing" could be confused.
fn drifted() -> List<Record> {
  machines(no_labels, n => if n == 7 { "b= log=debug" } else { "a= c=missing log=info" })
}

fn only_group() -> Group {
  groups = oddones.compare(drifted()).groups
  expect groups.size == 1
  groups[0]
}

test "a group and its patch are read back equal" {
  group = only_group()
  expect json.decode<Group>(json.encode(group)) == group
  expect json.decode<Patch>(json.encode(group.patch)) == group.patch
}

test "a patch that's read back corrects its copy" {
  var copies = drifted()
  json.decode<Group>(json.encode(only_group())).patch.apply(edit copies[7].fields)
  expect copies[7].fields == copies[0].fields
}

test "a patch that's read back changes nothing if a field has been edited since" {
  var fields = copy drifted()[7].fields
  fields["log"] = "trace"
  before = copy fields
  patch = json.decode<Group>(json.encode(only_group())).patch
  expect patch.apply(edit fields) fails Conflict { path: "log" }
  expect fields == before
}

// Users keep these files, so a later version has to read this text too.
const saved = `{"names":["n007"],"patch":{"corrections":[`
  + `{"path":"a","found":"missing","usual":{"present":""}},`
  + `{"path":"b","found":{"present":""},"usual":"missing"},`
  + `{"path":"c","found":"missing","usual":{"present":"missing"}},`
  + `{"path":"log","found":{"present":"debug"},"usual":{"present":"info"}}]}}`

test "a group is saved in this form" {
  expect json.encode(only_group()) == saved
  expect json.decode<Group>(saved) == only_group()
}

test "an invisible character is saved as it is" {
  copies = machines(no_labels, n => if n == 7 { "log=info\u{200b}" } else { "log=info" })
  groups = oddones.compare(copies).groups
  expect groups.size == 1

  text = json.encode(groups[0])
  expect text.contains("\"info\u{200b}\"") and not text.contains("\\")
  expect json.decode<Group>(text) == groups[0]
}

test "only the strict reader refuses a field that a group doesn't have" {
  noted = saved.replace(`"names"`, `"note":"ok","names"`)
  expect json.decode<Group>(noted) == only_group()
  expect json.decode_strict<Group>(noted) fails json.Error { .. }
}

test "JSON that's cut short is refused" {
  for size in 0..saved.size {
    expect json.decode<Group>(saved[..size]) fails json.Error { .. }
  }
}

test "JSON of the wrong shape is refused, and no value is taken for a missing one" {
  (part, wrong) = each(
    (`,"usual":{"present":"info"}`, ""),
    (`,"usual":"missing"`, ""),
    (`"found":"missing",`, ""),
    (`"path":"a",`, ""),
    (`"names":["n007"],`, ""),
    (`"corrections"`, `"correction"`),
    (`{"present":"info"}`, "null"),
    (`{"present":"info"}`, `"info"`),
    (`{"present":"info"}`, `"present"`),
    (`{"present":"info"}`, `{}`),
    (`{"present":"info"}`, `{"present":null}`),
    (`{"present":"info"}`, `{"present":1}`),
  )

  expect json.decode<Group>(saved.replace(part, wrong)) fails json.Error { .. }
}

test "any group at all is read back equal" (group: Group) {
  expect json.decode_strict<Group>(json.encode(group)) == group
}
