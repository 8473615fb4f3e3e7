test "a missing field and an empty one are read and written differently" {
  var fields = Fields()
  expect value_at(fields, "proxy") == :missing

  set_value(edit fields, "proxy", :present(""))
  expect value_at(fields, "proxy") == :present("")

  set_value(edit fields, "proxy", :missing)
  expect fields.is_empty()
}
