import ./src/samples { fleet, pairs }

test "each difference is recorded with its reason, and the copies can be rebuilt" {
  copies = fleet([
    (1, "", "host=a ntp=pool proxy= theme=dark"),
    (1, "", "host=b ntp=pool proxy= theme=dark"),
    (1, "", "host=c ntp=pool proxy="),
    (1, "", "host=d ntp= debug=1 theme=light"),
  ])

  report = compare(copies)
  expect report.baseline.fields() == pairs("ntp=pool proxy=")
  expect report.comparisons[2].differences.keys() == ["host"]
  expect report.comparisons[3].differences.into_list() == [
    ("debug", Difference { value: :present("1"), reason: :deviates_from(:missing) }),
    ("host", Difference { value: :present("d"), reason: :unique_everywhere }),
    ("ntp", Difference { value: :present(""), reason: :deviates_from(:present("pool")) }),
    ("proxy", Difference { value: :missing, reason: :deviates_from(:present("")) }),
    ("theme", Difference { value: :present("light"), reason: :no_majority }),
  ]

  for at, record in copies {
    expect report.comparisons[at].rebuild(report.baseline) == record.fields
  }
}

test "no copies give an empty report" {
  report = compare([])
  expect report.baseline.findings.is_empty() and report.comparisons.is_empty()
}

test "a name that's used twice is refused" {
  copies = fleet([(3, "", "x=1")])
  expect compare(copies + [copies[1]]) fails DuplicateName { name: "m01" }
  expect "{DuplicateName { name: "m01" }}" == `more than one copy is named "m01"`
}
