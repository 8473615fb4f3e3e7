// Finds the copies that have no value of their own, at a path that's declared unique.

import ./records { Record, in_order }

// Both are empty if every copy has a value of its own. Values and names are in byte order.
pub data Sharing {
  // Each value that several copies hold, with their names.
  shared: Map<Text, List<Text>>,
  // The names of the copies that lack the path.
  lacking: List<Text>,
}

pub fn find_sharing(records: [Record], path: Str) -> Sharing {
  var holders = Map<Text, List<Text>>(), lacking = List<Text>()
  for record in records {
    if record.fields.get(path) is some(text) {
      holders.get_or_insert(text, []).push(record.name)
    } else {
      lacking.push(record.name)
    }
  }

  var shared = Map<Text, List<Text>>()
  for text, names in holders {
    if names.size >= 2 { shared[text] = names.sorted() }
  }

  Sharing { shared: in_order(shared), lacking: lacking.sorted() }
}
