test "a star matches any run of characters, including dots or nothing" {
  expect matches("nic.*.mtu", each("nic.n007.mtu", "nic..mtu", "nic.a.mtu.b.mtu"))
  expect matches(each("*", "**"), each("", "a.b", "*", "東京\n"))
}

test "a pattern has to match the whole path, byte for byte" {
  expect not matches("nic.*.mtu", each("nic.mtu", "nic.a.mtu2", "NIC.a.mtu", "nicXa.mtu"))
  expect not matches("log", each("", "lo", "logs", "a.log"))
  expect not matches("\u{e9}*", "e\u{301}")
  expect matches("", "") and not matches("", "a")
}

test "only a star is special, and there's no escape" {
  expect matches("a?[b]", "a?[b]") and not matches("a?", "ab") and not matches("[a]", "a")
  expect matches(`a\*`, `a\b`) and not matches(`a\*`, "a*")
}

test "the parts between stars come in order, and don't overlap" {
  expect matches("*a*b*", "bab") and not matches("*a*b*", "ba")
  expect matches("*ab*ba*", "abba") and not matches("*ab*ba*", "aba")
  expect matches("a*a*a", "aaa") and not matches("a*a*a", "aa")
}

test "many stars don't make a long search" {
  expect not matches("*a".repeat(500) + "*b", "a".repeat(100_000))
}
