// Shows text that came from a copy, so that it can't pass for another part of a report.

import json

// Returns the text as a JSON string. It also escapes what JSON allows but a terminal would act on,
// such as a line separator or a mark that reverses the text after it.
pub fn quoted(text: Str) -> Text {
  var shown = ""
  for char in json.quote(text).chars {
    code = Int(char)
    if not char.is_unsafe_to_print() {
      shown.push_char(char)
    } else if code < 0x10000 {
      shown.add(escape(code))
    } else {
      // JSON writes these as a surrogate pair.
      shown.add(escape(0xd800 + (code - 0x10000) / 0x400))
      shown.add(escape(0xdc00 + code % 0x400))
    }
  }

  shown
}

// Leaves out the quotes if the text is one word, with nothing to escape.
pub fn quoted_unless_plain(text: Str) -> Text {
  is_plain = not text.is_empty()
    and not text.chars.any(
      char => char is '"' | '\\' or char.is_space() or char.is_unsafe_to_print()
    )

  if is_plain { text } else { quoted(text) }
}

fn escape(code: Int) -> Text { "\\u{code.hex(4)}" }
