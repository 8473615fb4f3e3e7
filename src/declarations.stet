// What the caller knows about some paths, which the copies can't show.

import ./patterns { fits, matches }

pub type Kind =
  // The path isn't compared. Each copy only records its value.
  | ignore
  // Only these labels may affect the value. With none, it should be the same on every copy.
  | same_by(List<Text>)
  // Each copy should have a value of its own.
  | unique

// The pattern has to match a whole path. `*` matches any run of characters, and there's no escape.
pub data Declaration { pattern: Text, kind: Kind }

// Returns the position of the declaration that the path goes by, which is the first to match it.
pub fn find_declaration(declarations: [Declaration], path: Str) -> Int? {
  claim every at in 0..declarations.size { (result == at) == goes_by(path, declarations, at) }
  claim if result is some(at) {
    0 <= at < declarations.size and kind_of(declarations, path) == declarations[at].kind
  } else {
    kind_of(declarations, path) is none
  }

  declarations.find_where(declaration => matches(declaration.pattern, path))
}

// What the path is declared to be, if anything.
pub spec fn kind_of(declarations: [Declaration], path: Str) -> Kind? {
  declarations.first_where(declaration => fits(declaration.pattern, path))?.kind
}

pub spec fn goes_by(path: Str, declarations: [Declaration], at: Int) -> Bool {
  declarations.get(at) is some(declaration)
    and fits(declaration.pattern, path)
    and every earlier in declarations[..at] { not fits(earlier.pattern, path) }
}
