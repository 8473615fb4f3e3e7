import ./samples { fleet, pairs }

// What's found at the path "x".
fn norm_of(rows: [(Int, Str, Str)], options: Options = Options {}) -> Norm {
  derive_baseline(fleet(rows), options).findings["x"].norm
}

test "a value is usual from the chosen majority on" {
  expect norm_of([(75, "", "x=a"), (25, "", "x=b")]) == :usual(:present("a"))
  expect norm_of([(74, "", "x=a"), (26, "", "x=b")]) == :contested
  expect norm_of([(74, "", "x=a"), (26, "", "x=b")], Options { majority: 74 })
    == :usual(:present("a"))
}

test "a tie has no usual value, even by a simple majority" {
  expect norm_of([(2, "", "x=a"), (2, "", "x=b")], Options { majority: 50 }) == :contested
}

test "copies that lack a path have a vote on it" {
  expect norm_of([(9, "", ""), (1, "", "x=a")]) == :usual(:missing)
  expect norm_of([(9, "", "x="), (1, "", "")]) == :usual(:present(""))
  expect norm_of([(5, "", "x="), (5, "", "")]) == :contested
}

test "a path is unique only if every copy has a value of its own" {
  expect norm_of([(1, "", "x=a"), (1, "", "x=b"), (1, "", "x=")]) == :unique_everywhere
  expect norm_of([(1, "", "x=a"), (1, "", "x=b"), (1, "", "")]) == :contested
  expect norm_of([(1, "", "x=a"), (1, "", "x=b"), (2, "", "x=c")]) == :contested
  expect norm_of([(1, "", "x=a")]) == :usual(:present("a"))
}

test "the baseline's fields are the usual values that are present" {
  records = fleet([(2, "", "z=1 e= split=a"), (1, "", "z=1 e= split=b"), (1, "", "z=2 e= rare=1")])
  baseline = derive_baseline(records, Options {})
  expect baseline.fields() == pairs("e= z=1")
  expect baseline.findings.keys() == ["e", "rare", "split", "z"]
  expect baseline.usual_value("split") is none
  expect baseline.usual_value("unheard of") == :missing
}

test "a path's counts have the commonest value first" {
  records = fleet([(1, "", ""), (1, "", "x=b"), (1, "", "x=a"), (2, "", "x=c")])
  expect derive_baseline(records, Options {}).findings["x"].counts.into_list()
    == [(:present("c"), 2), (:present("a"), 1), (:present("b"), 1), (:missing, 1)]
}
