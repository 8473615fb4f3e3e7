// Finds what's usual among peers, at a path that's declared the same by some labels. Copies are
// peers if they have all of those labels, with equal values.

part proofs/peers

import ./cohorts { CohortSize }
import ./records { Labels, Record, Value, in_order, value_at }
import ./votes { Majority, is_majority, prevails, tally, usual_value }

// Names a set of peers, by their value for each of the declared labels.
pub type PeerKey = List<Text>

// A set of peers is kept as its copies' positions.
pub type PeerSets = Map<PeerKey, List<Size>>

// The copies, divided into sets of peers by a declaration's labels. It's the same at every path.
pub type PeerDivision {
  pub readonly declared: List<Text>,
  // The declared labels, in byte order and with none repeated. The keys go by these.
  labels: List<Text>,
  sets: PeerSets,
}

pub data PeerRule {
  // The declared labels, in byte order and with none repeated.
  labels: List<Text>,
  // The usual value for each set of peers that has one, in the order of their keys.
  usual: Map<PeerKey, Value>,
}

pub fn PeerRule.usual_value(self, labels: Labels) -> Value? {
  @usual.get(try peer_key(@labels, labels))
}

// Returns none if one of the declared labels is lacking.
pub fn peer_key(declared: [Text], labels: Labels) -> PeerKey? {
  claim (result is not none) == every label in declared { labels.has(label) }
  claim if result is some(key) { is_key_of(key, declared, labels) }

  var key = PeerKey()
  for label in declared { key.push(try labels.get(label)) }

  key
}

// Returns the sets of peers that are large enough to have a usual value, in no special order.
pub fn peer_sets(labels: [Text], records: [Record], min_size: CohortSize) -> PeerSets {
  claim result.is_empty() == not has_enough_peers(labels, records, min_size)
  claim are_sets_of(result, labels, records, min_size)

  var sets = PeerSets()
  for at, record in records {
    invariant every key: PeerKey {
      if sets.get(key) is some(peers) {
        are_positions_of(peers, with_key(records[..at], labels, key), records)
      } else {
        with_key(records[..at], labels, key).size == 0
      }
    }

    // `get_or_insert` would copy each new key, which is slower where the sets are small.
    key = peer_key(labels, record.labels) else continue
    if edit sets.get(key) is some(peers) { peers.push(at) } else { _ = sets.put(key, [at]) }
  }

  sets.retain((_, peers) => peers.size >= min_size)
  prove every record in records {
    if peers_of(records, labels, record.labels).size >= min_size { not sets.is_empty() }
  } by {
    if peer_key(labels, record.labels) is some(key) {
      peers_share_key(records, labels, labels, record.labels, key)
    }
  }

  prove every key, _ in sets { has_enough_peers(labels, records, min_size) } by {
    if with_key(records, labels, key).first() is some(peer) {
      peers_share_key(records, labels, labels, peer.labels, key)
    }
  }

  sets
}

// The labels are sorted, so that a finding doesn't depend on the order in which they were declared.
pub fn divide_peers(declared: [Text], records: [Record], min_size: CohortSize) -> PeerDivision {
  claim result.declared == declared and result.is_of(records, min_size)

  labels = Set.of(declared).keys().sorted()
  sets = peer_sets(labels, records, min_size)
  PeerDivision { declared, labels, sets }
}

// `values` has what each copy holds at a path.
internal fn peer_rule(division: PeerDivision, values: [Value], majority: Majority) -> PeerRule {
  proved require every _, peers in division.sets {
    every at in peers { at < values.size }
  }

  claim division.gives(result, values, majority)

  var usual = Map<PeerKey, Value>()
  for key, peers in division.sets {
    invariant every known: PeerKey {
      every value: Value {
        (usual.get(known) == value)
          == (not _rest.has(known) and division.is_usual(known, value, values, majority))
      }
    }

    if majority_of(peers.map(at => values[at]), majority) is some(value) { usual[key] = value }
  }

  PeerRule { labels: division.labels, usual: in_order(usual) }
}

fn majority_of(values: [Value], majority: Majority) -> Value? {
  claim every value: Value {
    (result == value) == is_majority(values.count(each => each == value), values.size, majority)
  }

  usual_value(tally(values), values.size, majority)
}

// The copies that have all of the declared labels, with the same values as `own` has.
pub spec fn peers_of(records: [Record], declared: [Text], own: Labels) -> [Record] {
  records.filter(record => are_peers(declared, own, record.labels))
}

pub spec fn has_enough_peers(declared: [Text], records: [Record], min_size: Int) -> Bool {
  any record in records { peers_of(records, declared, record.labels).size >= min_size }
}

pub spec fn are_peers(declared: [Text], one: Labels, other: Labels) -> Bool {
  every label in declared { one.has(label) and one.get(label) == other.get(label) }
}

pub spec fn is_usual_among(
  peers: [Record],
  value: Value,
  path: Str,
  min_size: Int,
  majority: Int,
) -> Bool {
  peers.size >= min_size and prevails(value, peers, path, majority)
}

pub spec fn is_key_of(key: [Text], declared: [Text], labels: Labels) -> Bool {
  key.size == declared.size and every at, label in declared { labels.get(label) == key[at] }
}

spec fn with_key(records: [Record], labels: [Text], key: [Text]) -> [Record] {
  records.filter(record => is_key_of(key, labels, record.labels))
}

// `labels` are the declared ones, in any order.
proof fn peers_share_key(
  records: [Record],
  declared: [Text],
  labels: [Text],
  own: Labels,
  key: [Text],
) {
  require every label in declared { labels.has(label) }
  require every label in labels { declared.has(label) }
  require is_key_of(key, labels, own)

  claim identical(peers_of(records, declared, own), with_key(records, labels, key))

  prove every record in records {
    are_peers(declared, own, record.labels) == is_key_of(key, labels, record.labels)
  }
}
