import ./label_rules { LabelRule }
import ./records { Value }
import ./samples { fleet, pairs }

// What's found at the path "x".
fn norm_of(rows: [(Int, Str, Str)], options: Options = Options {}) -> Norm {
  derive_baseline(fleet(rows), options).findings["x"].norm
}

test "a value is usual from the chosen majority on" {
  expect norm_of([(75, "", "x=a"), (25, "", "x=b")]) == :usual(:present("a"))
  expect norm_of([(74, "", "x=a"), (26, "", "x=b")]) == :contested
  expect norm_of([(74, "", "x=a"), (26, "", "x=b")], Options { majority: 74 })
    == :usual(:present("a"))
}

test "a tie has no usual value, even by a simple majority" {
  expect norm_of([(2, "", "x=a"), (2, "", "x=b")], Options { majority: 50 }) == :contested
}

test "copies that lack a path have a vote on it" {
  expect norm_of([(9, "", ""), (1, "", "x=a")]) == :usual(:missing)
  expect norm_of([(9, "", "x="), (1, "", "")]) == :usual(:present(""))
  expect norm_of([(5, "", "x="), (5, "", "")]) == :contested
}

test "a path is unique only if every copy has a value of its own" {
  expect norm_of([(1, "", "x=a"), (1, "", "x=b"), (1, "", "x=")]) == :unique_everywhere
  expect norm_of([(1, "", "x=a"), (1, "", "x=b"), (1, "", "")]) == :contested
  expect norm_of([(1, "", "x=a"), (1, "", "x=b"), (2, "", "x=c")]) == :contested
  expect norm_of([(1, "", "x=a")]) == :usual(:present("a"))
}

test "the baseline's fields are the usual values that are present" {
  records = fleet([(2, "", "z=1 e= split=a"), (1, "", "z=1 e= split=b"), (1, "", "z=2 e= rare=1")])
  baseline = derive_baseline(records, Options {})
  expect baseline.fields() == pairs("e= z=1")
  expect baseline.findings.keys() == ["e", "rare", "split", "z"]
  expect baseline.usual_value("split") is none
  expect baseline.usual_value("unheard of") == :missing
}

test "a path's counts have the commonest value first" {
  records = fleet([(1, "", ""), (1, "", "x=b"), (1, "", "x=a"), (2, "", "x=c")])
  expect derive_baseline(records, Options {}).findings["x"].counts.into_list()
    == [(:present("c"), 2), (:present("a"), 1), (:present("b"), 1), (:missing, 1)]
}

test "values with equal counts are ordered as quoted text, closing quote and all" {
  var records = fleet([(80, "", ""), (80, "", "x=z"), (80, "", "x=a#"), (160, "", "x=a")])
  for edit record in records[320..] { record.fields["x"] = "a b" }

  expect derive_baseline(records, Options {}).findings["x"].counts.keys()
    == [:present("a b"), :present("a"), :present("a#"), :present("z"), :missing]
}

test "values with equal counts aren't ordered by whether they can be seen" {
  records = fleet([(1, "", "x=a\u{200b}"), (1, "", "x=az"), (1, "", "x=a\u{e9}"), (1, "", "x=a")])
  expect derive_baseline(records, Options {}).findings["x"].counts.keys()
    == [:present("a"), :present("az"), :present("a\u{e9}"), :present("a\u{200b}")]
}

// The label that "x" follows and its number of exceptions, if it follows one.
fn label_of(rows: [(Int, Str, Str)], options: Options = Options {}) -> (Text, Size)? {
  :by_label(rule) = norm_of(rows, options) else return none
  (rule.label, rule.exceptions)
}

test "a label explains a path, even where one value has a majority of all the copies" {
  usual = Map<Text, Value>.of_pairs([("db", :present("a")), ("web", :missing)])
  expect norm_of([(18, "role=web", ""), (2, "role=db", "x=a")])
    == :by_label(LabelRule { label: "role", usual, exceptions: 0 })
}

test "a label has to account for a majority of the differences" {
  expect label_of([(9, "r=a", "x=1"), (1, "r=a", "x=3"), (3, "r=b", "x=2")]) == ("r", 1)
  expect label_of([(9, "r=a", "x=1"), (2, "r=a", "x=3"), (3, "r=b", "x=2")]) is none
}

test "a label explains nothing if its cohorts agree" {
  expect norm_of([(6, "r=a", "x=1"), (6, "r=b", "x=1"), (1, "r=a", "x=2"), (1, "r=b", "x=2")])
    == :usual(:present("1"))
}

test "a label explains nothing if too few copies share its values" {
  expect label_of([(1, "h=a", "x=1"), (1, "h=b", "x=1"), (1, "h=c", "x=2"), (1, "h=d", "x=2")])
    is none

  rows = [(9, "r=a", "x=1"), (2, "r=b", "x=2")]
  expect label_of(rows) == ("r", 0)
  expect label_of(rows, Options { min_cohort_size: 3 }) is none
}

test "a label explains nothing if too few copies have it" {
  expect label_of([(3, "r=a", "x=1"), (3, "r=b", "x=2"), (2, "", "x=1")]) == ("r", 2)
  expect label_of([(3, "r=a", "x=1"), (3, "r=b", "x=2"), (3, "", "x=1")]) is none
}

test "an empty label makes a cohort, and a missing one doesn't" {
  expect label_of([(4, "r=a", "x=1"), (4, "r=", "x=2")]) == ("r", 0)
  expect label_of([(4, "r=a", "x=1"), (4, "", "x=2")]) is none
}

test "the label with the fewest exceptions wins, then the simplest, then the first" {
  expect label_of([(8, "a=1 b=1", "x=1"), (8, "a=2 b=2", "x=2"), (2, "a=2 b=3", "x=3")]) == ("b", 0)
  expect label_of([(2, "a=1 b=1", "x=1"), (2, "a=2 b=1", "x=1"), (2, "a=3 b=2", "x=2")]) == ("b", 0)
  expect label_of([(2, "b=1 a=1", "x=1"), (2, "b=2 a=2", "x=2")]) == ("a", 0)
}
