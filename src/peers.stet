// Finds what's usual among peers, at a path that's declared the same by some labels. Copies are
// peers if they have all of those labels, with equal values.

import ./cohorts { CohortSize }
import ./records { Labels, Record, Value, in_order, value_at }
import ./votes { Majority, is_majority, prevails, tally, usual_value }

// Names a set of peers, by their value for each of the declared labels.
pub type PeerKey = List<Text>

pub data PeerRule {
  // The declared labels, in byte order and with none repeated.
  labels: List<Text>,
  // The usual value for each set of peers that has one, in the order of their keys.
  usual: Map<PeerKey, Value>,
}

pub fn PeerRule.usual_value(self, labels: Labels) -> Value? {
  @usual.get(try peer_key(@labels, labels))
}

// Returns none if one of the declared labels is lacking.
pub fn peer_key(declared: [Text], labels: Labels) -> PeerKey? {
  claim (result is not none) == every label in declared { labels.has(label) }
  claim if result is some(key) { is_key_of(key, declared, labels) }

  var key = PeerKey()
  for label in declared { key.push(try labels.get(label)) }

  key
}

// Returns the sets of peers that are large enough to have a usual value, in no special order.
pub fn peer_sets(
  labels: [Text],
  records: [Record],
  min_size: CohortSize,
) -> Map<PeerKey, List<read Record>> {
  claim result.is_empty() == not has_enough_peers(labels, records, min_size)
  claim every key: PeerKey {
    if result.get(key) is some(peers) {
      peers.size >= min_size and identical(peers, with_key(records, labels, key))
    } else {
      with_key(records, labels, key).size < min_size
    }
  }

  var sets = Map<PeerKey, List<read Record>>()
  for at, record in records {
    invariant every key: PeerKey {
      if sets.get(key) is some(peers) {
        identical(peers, with_key(records[..at], labels, key))
      } else {
        with_key(records[..at], labels, key).size == 0
      }
    }

    if peer_key(labels, record.labels) is some(key) { sets.get_or_insert(key, []).push(record) }
  }

  sets.retain((_, peers) => peers.size >= min_size)
  prove every record in records {
    if peers_of(records, labels, record.labels).size >= min_size { not sets.is_empty() }
  } by {
    if peer_key(labels, record.labels) is some(key) {
      peers_share_key(records, labels, labels, record.labels, key)
    }
  }

  prove every key, _ in sets { has_enough_peers(labels, records, min_size) } by {
    if with_key(records, labels, key).first() is some(peer) {
      peers_share_key(records, labels, labels, peer.labels, key)
    }
  }

  sets
}

// The labels are sorted, so that a finding doesn't depend on the order in which they were declared.
pub fn peer_rule(
  declared: [Text],
  records: [Record],
  path: Str,
  min_size: CohortSize,
  majority: Majority,
) -> PeerRule {
  claim every own: Labels {
    every value: Value {
      (result.usual_value(own) == value)
        == is_usual_among(peers_of(records, declared, own), value, path, min_size, majority)
    }
  }

  labels = Set.of(declared).keys().sorted()
  rule = PeerRule { labels, usual: usual_by_key(labels, records, path, min_size, majority) }
  prove every own: Labels {
    every value: Value {
      (rule.usual_value(own) == value)
        == is_usual_among(peers_of(records, declared, own), value, path, min_size, majority)
    }
  } by {
    if peer_key(rule.labels, own) is some(key) {
      peers_share_key(records, declared, rule.labels, own, key)
    } else {
      prove peers_of(records, declared, own).size == 0
    }
  }

  rule
}

fn usual_by_key(
  labels: [Text],
  records: [Record],
  path: Str,
  min_size: CohortSize,
  majority: Majority,
) -> Map<PeerKey, Value> {
  claim every key: PeerKey {
    every value: Value {
      (result.get(key) == value)
        == is_usual_among(with_key(records, labels, key), value, path, min_size, majority)
    }
  }

  var usual = Map<PeerKey, Value>()
  sets = peer_sets(labels, records, min_size)
  for key, peers in sets {
    invariant every known: PeerKey {
      every value: Value {
        (usual.get(known) == value)
          == (not _rest.has(known)
            and is_usual_among(with_key(records, labels, known), value, path, min_size, majority))
      }
    }

    values = peers.map(peer => value_at(peer.fields, path))
    if majority_of(values, majority) is some(value) { usual[key] = value }
  }

  in_order(usual)
}

fn majority_of(values: [Value], majority: Majority) -> Value? {
  claim every value: Value {
    (result == value) == is_majority(values.count(each => each == value), values.size, majority)
  }

  usual_value(tally(values), values.size, majority)
}

// The copies that have all of the declared labels, with the same values as `own` has.
pub spec fn peers_of(records: [Record], declared: [Text], own: Labels) -> [Record] {
  records.filter(record => are_peers(declared, own, record.labels))
}

pub spec fn has_enough_peers(declared: [Text], records: [Record], min_size: Int) -> Bool {
  any record in records { peers_of(records, declared, record.labels).size >= min_size }
}

pub spec fn are_peers(declared: [Text], one: Labels, other: Labels) -> Bool {
  every label in declared { one.has(label) and one.get(label) == other.get(label) }
}

pub spec fn is_usual_among(
  peers: [Record],
  value: Value,
  path: Str,
  min_size: Int,
  majority: Int,
) -> Bool {
  peers.size >= min_size and prevails(value, peers, path, majority)
}

pub spec fn is_key_of(key: [Text], declared: [Text], labels: Labels) -> Bool {
  key.size == declared.size and every at, label in declared { labels.get(label) == key[at] }
}

spec fn with_key(records: [Record], labels: [Text], key: [Text]) -> [Record] {
  records.filter(record => is_key_of(key, labels, record.labels))
}

// `labels` are the declared ones, in any order.
proof fn peers_share_key(
  records: [Record],
  declared: [Text],
  labels: [Text],
  own: Labels,
  key: [Text],
) {
  require every label in declared { labels.has(label) }
  require every label in labels { declared.has(label) }
  require is_key_of(key, labels, own)

  claim identical(peers_of(records, declared, own), with_key(records, labels, key))

  prove every record in records {
    are_peers(declared, own, record.labels) == is_key_of(key, labels, record.labels)
  }
}
