// Finds the copies that have no value of their own, at a path that's declared unique.

import ./records { Record, Value, in_order, is_ascending, value_at }

// Both are empty if every copy has a value of its own. Values and names are in byte order.
pub data Sharing {
  // Each value that several copies hold, with their names.
  shared: Map<Text, List<Text>>,
  // The names of the copies that lack the path.
  lacking: List<Text>,
}

pub fn find_sharing(records: [Record], path: Str) -> Sharing {
  claim result.is_of(records, path)

  var holders = Map<Text, List<Text>>(), lacking = List<Text>()
  for at, record in records {
    invariant lacking == names_holding(records[..at], path, :missing)
    invariant every known: Text {
      if holders.get(known) is some(names) {
        names == names_holding(records[..at], path, :present(known))
      } else {
        names_holding(records[..at], path, :present(known)).size == 0
      }
    }

    if record.fields.get(path) is some(text) {
      holders.get_or_insert(text, []).push(record.name)
    } else {
      lacking.push(record.name)
    }
  }

  var shared = Map<Text, List<Text>>()
  for text, names in holders {
    invariant every known: Text {
      if holders.get(known) is some(all) and all.size >= 2 and not _rest.has(known) {
        shared.get(known) is some(listed) and is_sorting_of(listed, all)
      } else {
        not shared.has(known)
      }
    }

    if names.size >= 2 { shared[text] = names.sorted() }
  }

  Sharing { shared: in_order(shared), lacking: lacking.sorted() }
}

pub spec fn Sharing.is_of(self, records: [Record], path: Str) -> Bool {
  is_sorting_of(@lacking, names_holding(records, path, :missing))
    and is_ascending(@shared.keys())
    and every text: Text {
      holders = names_holding(records, path, :present(text))
      if @shared.get(text) is some(names) {
        holders.size >= 2 and is_sorting_of(names, holders)
      } else {
        holders.size < 2
      }
    }
}

pub spec fn names_holding(records: [Record], path: Str, value: Value) -> [Text] {
  records.filter(record => value_at(record.fields, path) == value).map(record => record.name)
}

pub spec fn is_sorting_of(sorted: [Text], names: [Text]) -> Bool {
  sorted.is_sorted() and is_permutation(sorted, names)
}
