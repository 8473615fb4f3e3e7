// Every test of printing is here. Paths, values and names come from the machines, so none of them
// may change how a report reads.

import json
import oddones { Conflict, Correction, DuplicateName, Value }
import /src/quoting { quoted, quoted_unless_plain }

test "a missing field and an empty one are shown differently" {
  expect "{Value.missing}" == "missing"
  expect "{Value.present("")}" == `""`
}

test "corrections, conflicts and refused names can be printed" {
  corrections = [
    Correction { path: "debug", found: :present("1"), usual: :missing },
    Correction { path: "ntp", found: :present("old"), usual: :present("pool") },
    Correction { path: "proxy", found: :missing, usual: :present("") },
  ]

  expect corrections.map(correction => "{correction}")
    == [`debug: "1" -> missing`, `ntp: "old" -> "pool"`, `proxy: missing -> ""`]

  expect "{Conflict { path: "ntp" }}" == `"ntp" doesn't hold the value that the patch was made for`
  expect "{DuplicateName { name: "m01" }}" == `more than one copy is named "m01"`
}

test "a value is shown on one line" {
  expect "{Value.present("say \"hi\"\nmissing")}" == `"say \"hi\"\nmissing"`
}

test "a value can't break a line or turn it around with characters that aren't ASCII" {
  expect "{Value.present("a\u{85}b\u{2028}c\u{202e}é")}" == `"a\u0085b\u2028c\u202eé"`
}

test "a refused name is shown on one line" {
  expect "{DuplicateName { name: "a\nb" }}" == `more than one copy is named "a\nb"`
}

test "a path can't pass for another line of a report" {
  path = "motd\nssh.root_login"
  expect "{Correction { path, found: :present("no"), usual: :missing }}"
    == `"motd\nssh.root_login": "no" -> missing`

  expect "{Conflict { path }}"
    == `"motd\nssh.root_login" doesn't hold the value that the patch was made for`
}

test quoted_unless_plain {
  "ssh.root_login" => "ssh.root_login"
  "東京"           => "東京"
  ""               => `""`
  "log level"      => `"log level"`
  `"log"`          => `"\"log\""`
  `a\nb`           => `"a\\nb"`
}

test "every character is quoted safely, and can be read back" {
  var text = ""
  for code in 0..=0x10ffff {
    if Char.of(u32(code)) is some(char) { text.push_char(char) }
  }

  expect not quoted(text).chars.any(char => char.is_unsafe_to_print())
  expect json.try_decode<Text>(quoted(text)) == text
}

// Text that looks like a part of a report, or that a terminal would act on.
const tricky: List<Text> = [
  " ",
  ": ",
  " -> ",
  "missing",
  "\"",
  "\\",
  "\\u2028",
  "\n",
  "\r",
  "\u{1b}[2K",
  "\u{7f}",
  "\u{85}",
  "\u{9b}",
  "\u{2028}",
  "\u{202e}",
  "\u{10ffff}",
]

type Piece = tricky(u8) | other(Char)

fn text_of(pieces: [Piece]) -> Text {
  var text = ""
  for piece in pieces {
    match piece {
      :tricky(at) => text.add(tricky[Int(at) % tricky.size])
      :other(char) => text.push_char(char)
    }
  }

  text
}

// Expects the line to be safe to print, and returns what's between its fixed words.
fn shown_in(line: Str, before: Str, after: Str) -> Text {
  expect not line.chars.any(char => char.is_unsafe_to_print())
  expect line.starts_with(before) and line.ends_with(after)
  line[before.size..line.size - after.size]
}

test "any value, failed path or refused name is shown safely, and can be read back" (
  pieces: List<Piece>,
) {
  text = text_of(pieces)
  for shown in [
    shown_in("{Value.present(text)}", "", ""),
    shown_in("{DuplicateName { name: text }}", "more than one copy is named ", ""),
    shown_in(
      "{Conflict { path: text }}",
      "",
      " doesn't hold the value that the patch was made for",
    ),
  ] {
    expect json.try_decode<Text>(shown) == text
  }
}

test "any correction's path is shown safely, as one word or else in quotes" (pieces: List<Piece>) {
  path = text_of(pieces)
  correction = Correction { path, found: :missing, usual: :present("") }
  shown = shown_in("{correction}", "", `: missing -> ""`)
  if shown.starts_with("\"") {
    expect json.try_decode<Text>(shown) == path
  } else {
    expect shown == path and not path.is_empty() and not path.chars.any(char => char.is_space())
  }
}

test "a correction shows an invisible character in its value or its path" {
  stray = Correction { path: "log", found: :present("info\u{200b}"), usual: :present("info") }
  expect "{stray}" == `log: "info\u200b" -> "info"`

  marked = Correction { path: "\u{feff}log", found: :present("1"), usual: :missing }
  expect "{marked}" == `"\ufefflog": "1" -> missing`
}

test "odd spaces and tags are escaped, and other text isn't" {
  expect "{Value.present("a\u{a0}b")}" == `"a\u00a0b"`
  expect "{Value.present("\u{e0041}")}" == `"\udb40\udc41"`
  expect "{Value.present("é 東京 😀")}" == `"é 東京 😀"`
}

test "a refused name and a conflict's path show an invisible character" {
  expect "{DuplicateName { name: "n007\u{200b}" }}" == `more than one copy is named "n007\u200b"`
  expect "{Conflict { path: "\u{feff}log" }}"
    == `"\ufefflog" doesn't hold the value that the patch was made for`
}

// The invisible characters, and then the odd spaces, as the owner listed them.
const unseen = """
  00AD 034F 061C 115F-1160 17B4-17B5 180B-180F 200B-200F 202A-202E 2060-206F 3164 FE00-FE0F FEFF
  FFA0 FFF0-FFF8 1BCA0-1BCA3 1D173-1D17A E0000-E0FFF
  00A0 1680 2000-200A 202F 205F 3000
  """

fn unseen_codes() -> Set<Int> {
  var codes = Set<Int>()
  for range in unseen.words() {
    ends = range.split('-').map(digits => Int(digits.parse_digits(16) else panic("it isn't hex")))
    for code in ends[0]..=ends[ends.size - 1] { codes.add(code) }
  }

  codes
}

test "a character is escaped just if it can't be seen, is unsafe or would end the quotes" {
  codes = unseen_codes()
  for code in 0..=0x10ffff {
    char = Char.of(u32(code)) else continue
    text = "a{char}"
    shown = "{Value.present(text)}"
    is_escaped = codes.has(code) or char.is_unsafe_to_print() or char is '"' | '\\'
    if is_escaped {
      expect shown.starts_with("\"a\\") and shown.bytes.is_ascii()
      expect json.try_decode<Text>(shown) == text
    } else {
      expect shown == "\"{text}\""
    }

    path = if is_escaped or char == ' ' { shown } else { text }
    expect "{Correction { path: text, found: :present(text), usual: :missing }}"
      == "{path}: {shown} -> missing"

    expect "{Conflict { path: text }}".starts_with(shown)
    expect "{DuplicateName { name: text }}".ends_with(shown)
  }
}
