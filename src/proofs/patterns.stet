// Shows that placing a pattern's parts one by one agrees with matching it byte by byte.

part of patterns

// Whether these parts fit the end of the text, with a star before them.
spec fn fits_after_star(parts: [u8], text: [u8]) -> Bool {
  any skipped in 0..=text.size { fits(parts, text[skipped..]) }
}

proof fn first_part(pattern: [u8], star: Int, text: [u8]) {
  require 0 <= star < pattern.size, pattern[star] == '*', every at in 0..star { pattern[at] != '*' }

  claim fits(pattern, text)
    == (appears_at(text, pattern[..star], 0) and fits_after_star(pattern[star + 1..], text[star..]))
}

// If a later place would do, so does the earliest, since the next star takes up the slack.
proof fn middle_part(parts: [u8], star: Int, text: [u8], earliest: Int) {
  require 0 <= star < parts.size, parts[star] == '*', every at in 0..star { parts[at] != '*' }
  require appears_at(text, parts[..star], earliest)
  require every at in 0..earliest { not appears_at(text, parts[..star], at) }

  claim fits_after_star(parts, text) == fits_after_star(parts[star + 1..], text[earliest + star..])

  first_part(parts, star, text[earliest..])
  prove every at in 0..=text.size {
    if fits(parts, text[at..]) { fits_after_star(parts[star + 1..], text[earliest + star..]) }
  } by {
    first_part(parts, star, text[at..])
  }
}

proof fn absent_part(parts: [u8], star: Int, text: [u8]) {
  require 0 <= star < parts.size, parts[star] == '*', every at in 0..star { parts[at] != '*' }
  require every at in 0..=text.size { not appears_at(text, parts[..star], at) }

  claim not fits_after_star(parts, text)

  prove every at in 0..=text.size { not fits(parts, text[at..]) } by {
    first_part(parts, star, text[at..])
  }
}

proof fn last_part(last: [u8], text: [u8]) {
  require not last.has('*')

  claim fits_after_star(last, text) == appears_at(text, last, text.size - last.size)

  prove every at in 0..=text.size { fits(last, text[at..]) == (text[at..] == last) }
}
