// The records that are compared, and what one of them holds at a path.

import json { Json }
import ./quoting { quoted }

// A record's values, by path. Both are compared byte for byte, and a path has no structure.
pub type Fields = Map<Text, Text>

// A record's labels, such as "region" and "role", by name.
pub type Labels = Map<Text, Text>

// One copy of the record, such as one machine's settings.
pub data Record { name: Text, labels: Labels = Map(), fields: Fields }

// What a copy holds at a path. An empty field is `:present("")`.
pub type Value = missing | present(Text)

// It's saved as `"missing"` or `{"present":text}`, and not as it's shown.
pub Value is Json

// Quotes and escapes a value that's present, so that no text can pass for a missing field or for
// another line of a report.
pub Value is Shown {
  fn text(self) -> Text {
    match self {
      :missing => "missing"
      :present(text) => quoted(text)
    }
  }
}

pub fn value_at(fields: Fields, path: Str) -> Value {
  claim (result is :missing) == not fields.has(path)
  claim if result is :present(text) { fields.get(path) == text }

  if fields.get(path) is some(text) { :present(text) } else { :missing }
}

// Sets a field, or removes it if the value is `:missing`.
pub fn set_value(edit fields: Fields, path: Str, value: Value) {
  claim value_at(fields, path) == value
  claim every other: Text {
    other == path or fields.get(other) == (old fields).get(other)
  }

  match value {
    :missing => fields.swap_remove(path)
    :present(text) => fields[path] = text
  }
}

// Returns each path that any copy has, in byte order.
pub fn all_paths(records: [Record]) -> List<Text> {
  claim every record in records {
    every path, _ in record.fields { result.has(path) }
  }

  claim every path in result { is_held(records, path) }
  claim is_ascending(result)

  var paths = Set<Text>()
  for at, record in records {
    invariant every done in records[..at] {
      every path, _ in done.fields { paths.has(path) }
    }

    invariant every known in paths { is_held(records, known) }

    spec before = paths
    for path, _ in record.fields {
      invariant every known in before { paths.has(known) }
      invariant every known in paths { is_held(records, known) }
      invariant every known, _ in record.fields { _rest.has(known) or paths.has(known) }

      paths.add(path)
    }
  }

  paths.keys().sorted()
}

// Returns the same entries, in the order of their keys.
pub fn in_order<K: Key + Ordered, V: Equal>(take map: Map<K, V>) -> Map<K, V> {
  claim every key: K { result.get(key) == (old map).get(key) }
  claim every j in 0..result.size {
    every i in 0..j { result.key_at(i) < result.key_at(j) }
  }

  var entries = map.into_list()
  entries.sort_with((a, b) => a.0 < b.0)
  prove entries.all_distinct(entry => entry.0)
  prove every j in 0..entries.size {
    every i in 0..j { entries[i].0 < entries[j].0 }
  }

  spec sorted = entries
  var ordered = Map<K, V>()
  for at, entry in take entries {
    invariant ordered.size == at
    invariant every i in 0..at {
      ordered.key_at(i) == sorted[i].0 and ordered.value_at(i) == sorted[i].1
    }

    (key, value) = take entry
    _ = ordered.put(key, value)
  }

  ordered
}

pub spec fn is_held(records: [Record], path: Str) -> Bool {
  any record in records { record.fields.has(path) }
}

// Whether these are in byte order, with none repeated.
pub spec fn is_ascending(texts: [Text]) -> Bool {
  every j in 0..texts.size {
    every i in 0..j { texts[i] < texts[j] }
  }
}
