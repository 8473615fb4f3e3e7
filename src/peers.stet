// Finds what's usual among peers, at a path that's declared the same by some labels. Copies are
// peers if they have all of those labels, with equal values.

import ./cohorts { CohortSize }
import ./records { Labels, Record, Value, in_order, value_at }
import ./votes { Majority, tally, usual_value }

// Names a set of peers, by their value for each of the declared labels.
pub type PeerKey = List<Text>

pub data PeerRule {
  // The declared labels, in byte order and with none repeated.
  labels: List<Text>,
  // The usual value for each set of peers that has one, in the order of their keys.
  usual: Map<PeerKey, Value>,
}

// Returns none if one of the declared labels is lacking.
pub fn peer_key(declared: [Text], labels: Labels) -> PeerKey? {
  var key = PeerKey()
  for label in declared { key.push(try labels.get(label)) }

  key
}

// Returns the sets of peers that are large enough to have a usual value, in the order of their
// keys.
pub fn peer_sets(declared: [Text], records: [Record], min_size: CohortSize) -> Set<PeerKey> {
  keys = records.filter_map(record => peer_key(declared, record.labels))
  Set.of(keys.group_by(key => key).filter((_, peers) => peers.size >= min_size).keys().sorted())
}

pub fn peer_rule(
  declared: [Text],
  records: [Record],
  path: Str,
  min_size: CohortSize,
  majority: Majority,
) -> PeerRule {
  labels = Set.of(declared).keys().sorted()
  var held = Map<PeerKey, List<Value>>()
  for record in records {
    if peer_key(labels, record.labels) is some(key) {
      held.get_or_insert(key, []).push(value_at(record.fields, path))
    }
  }

  var usual = Map<PeerKey, Value>()
  for key, values in held {
    if values.size >= min_size
        and usual_value(tally(values), values.size, majority) is some(value) {
      usual[key] = value
    }
  }

  PeerRule { labels, usual: in_order(usual) }
}
