// Shows text that came from a copy, so that it can't pass for another part of a report.

import json

// Returns the text as a JSON string. It also escapes what JSON allows but a terminal would act on,
// such as a line separator or a mark that reverses the text after it, and what a reader couldn't
// see.
pub fn quoted(text: Str) -> Text { quoted_escaping(text, needs_escape) }

// Returns the text as a JSON string, in which these characters are escaped too.
pub fn quoted_escaping(text: Str, is_escaped: fn(Char) -> Bool) -> Text {
  var shown = ""
  for char in json.quote(text).chars {
    code = Int(char)
    if not is_escaped(char) {
      shown.push_char(char)
    } else if code < 0x10000 {
      shown.add(escape(code))
    } else {
      // JSON writes these as a surrogate pair.
      shown.add(escape(0xd800 + (code - 0x10000) / 0x400))
      shown.add(escape(0xdc00 + code % 0x400))
    }
  }

  shown
}

// Leaves out the quotes if the text is one word, with nothing to escape.
pub fn quoted_unless_plain(text: Str) -> Text {
  is_plain = not text.is_empty()
    and not text.chars.any(char => char is '"' | '\\' or char.is_space() or needs_escape(char))

  if is_plain { text } else { quoted(text) }
}

fn needs_escape(char: Char) -> Bool { char.is_unsafe_to_print() or is_unseen(char) }

// Whether the character is invisible, or would pass for a plain space.
fn is_unseen(char: Char) -> Bool {
  match Int(char) {
    0xad | 0x34f | 0x61c | 0x115f..=0x1160 | 0x17b4..=0x17b5 | 0x180b..=0x180f => true
    0x200b..=0x200f | 0x202a..=0x202e | 0x2060..=0x206f | 0x3164 | 0xfe00..=0xfe0f | 0xfeff => true
    0xffa0 | 0xfff0..=0xfff8 | 0x1bca0..=0x1bca3 | 0x1d173..=0x1d17a | 0xe0000..=0xe0fff => true
    // These are the spaces.
    0xa0 | 0x1680 | 0x2000..=0x200a | 0x202f | 0x205f | 0x3000 => true
    else => false
  }
}

fn escape(code: Int) -> Text { "\\u{code.hex(4)}" }
