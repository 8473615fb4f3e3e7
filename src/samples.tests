// Builds the records that tests compare.

import ./records { Record }

// Reads words such as "ntp=a proxy=" as a map.
pub fn pairs(words: Str) -> Map<Text, Text> {
  var map = Map<Text, Text>()
  for word in words.words() {
    (key, value) = word.cut('=')
    map[key] = value else panic("a sample's word has no equals sign")
  }

  map
}

// Each row is a number of copies, their labels and their fields. They're named m00, m01 and so on.
pub fn fleet(rows: [(Int, Str, Str)]) -> List<Record> {
  var records = List<Record>()
  for (count, labels, fields) in rows {
    for _ in 0..count {
      name = "m{records.size.zero_pad(2)}"
      records.push(Record { name, labels: pairs(labels), fields: pairs(fields) })
    }
  }

  records
}
