// Matches a path against a declaration's pattern.

// Whether the pattern matches the whole path. `*` matches any run of bytes, and every other byte
// matches itself. The glob library doesn't suit, since it gives `?` and `\` a meaning too.
pub fn matches(pattern: [u8], path: [u8]) -> Bool {
  first_star = pattern.find('*') else return path == pattern
  if not path.starts_with(pattern[..first_star]) { return false }

  // Each part between two stars takes its earliest place, which leaves the most for the others.
  var parts = pattern[first_star + 1..], rest = path[first_star..]
  while parts.find('*') is some(star) {
    decreases parts.size

    at = rest.find_bytes(parts[..star]) else return false
    rest = rest[at + star..]
    parts = parts[star + 1..]
  }

  rest.ends_with(parts)
}
