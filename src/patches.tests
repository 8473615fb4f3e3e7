import ./samples { pairs }

const sample = Patch {
  corrections: [
    Correction { path: "debug", found: :present("1"), usual: :missing },
    Correction { path: "ntp", found: :present("old"), usual: :present("pool") },
    Correction { path: "proxy", found: :missing, usual: :present("") },
  ],
}

test "a patch removes, changes and adds fields, and can be applied again" {
  var fields = pairs("host=a debug=1 ntp=old")
  for _ in 0..2 {
    sample.apply(edit fields)
    expect fields == pairs("host=a ntp=pool proxy=")
  }
}

test "a patch leaves the fields in their order, and adds new ones last" {
  var fields = pairs("debug=1 allow=admins ntp=old deny=all")
  sample.apply(edit fields)
  expect fields.keys() == ["allow", "ntp", "deny", "proxy"]
}

test "a patch changes nothing if a field has been edited since" {
  var fields = pairs("debug=1 ntp=old proxy=squid")
  expect sample.apply(edit fields) fails Conflict { path: "proxy" }
  expect fields == pairs("debug=1 ntp=old proxy=squid")
}
