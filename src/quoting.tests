import json

test quoted_unless_plain {
  "ssh.root_login" => "ssh.root_login"
  "東京"           => "東京"
  ""               => `""`
  "log level"      => `"log level"`
  `"log"`          => `"\"log\""`
  `a\nb`           => `"a\\nb"`
}

test "every character is quoted safely, and can be read back" {
  var text = ""
  for code in 0..=0x10ffff {
    if Char.of(u32(code)) is some(char) { text.push_char(char) }
  }

  expect not quoted(text).chars.any(char => char.is_unsafe_to_print())
  expect json.try_decode<Text>(quoted(text)) == text
}
