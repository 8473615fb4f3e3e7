// Matches a path against a declaration's pattern.

part proofs/patterns

// Whether the pattern matches the whole path. `*` matches any run of bytes, and every other byte
// matches itself. The glob library doesn't suit, since it gives `?` and `\` a meaning too.
pub fn matches(pattern: [u8], path: [u8]) -> Bool {
  claim result == fits(pattern, path)

  first_star = pattern.find('*') else return path == pattern
  proof first_part(pattern, first_star, path)
  if not path.starts_with(pattern[..first_star]) { return false }

  // Each part between two stars takes its earliest place, which leaves the most for the others.
  var parts = pattern[first_star + 1..], rest = path[first_star..]
  while parts.find('*') is some(star) {
    // The answer only depends on what's left of the pattern and the path.
    invariant fits(pattern, path) == fits_after_star(parts, rest)
    decreases parts.size

    at = rest.find_bytes(parts[..star]) else {
      proof absent_part(parts, star, rest)
      return false
    }

    proof middle_part(parts, star, rest, at)
    rest = rest[at + star..]
    parts = parts[star + 1..]
  }

  proof last_part(parts, rest)
  rest.ends_with(parts)
}

// The same rule, by trying every run for each star.
pub spec fn fits(pattern: [u8], path: [u8]) -> Bool {
  decreases pattern.size

  first = pattern.first() else return path.size == 0
  if first == '*' {
    any skipped in 0..=path.size { fits(pattern[1..], path[skipped..]) }
  } else {
    path.size > 0 and path[0] == first and fits(pattern[1..], path[1..])
  }
}
