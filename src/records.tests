test "a missing field and an empty one are read, written and shown differently" {
  var fields = Fields()
  expect value_at(fields, "proxy") == :missing
  expect "{value_at(fields, "proxy")}" == "missing"

  set_value(edit fields, "proxy", :present(""))
  expect value_at(fields, "proxy") == :present("")
  expect "{value_at(fields, "proxy")}" == `""`

  set_value(edit fields, "proxy", :missing)
  expect fields.is_empty()
}

test "a value is shown on one line" {
  expect "{Value.present("say \"hi\"\nmissing")}" == `"say \"hi\"\nmissing"`
}

test "a value can't break a line or turn it around with characters that aren't ASCII" {
  expect "{Value.present("a\u{85}b\u{2028}c\u{202e}é")}" == `"a\u0085b\u2028c\u202eé"`
}
