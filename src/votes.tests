test reaches {
  300, 400, 75  => true
  299, 400, 75  => false
  201, 400, 50  => true
  200, 400, 50  => false
  2, 3, 66      => true
  2, 3, 67      => false
  400, 400, 100 => true
  399, 400, 100 => false
  1, 1, 100     => true
  0, 0, 50      => false
}

test "missing and empty fields don't pool their votes" {
  counts = tally([:missing, :present(""), :missing, :present(""), :missing])
  expect counts[:missing] == 3 and counts[:present("")] == 2
  expect usual_value(counts, 5, 60) == :missing
  expect usual_value(counts, 5, 61) is none
}
