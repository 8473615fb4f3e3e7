// Shows that a rule which is worked out by position is right for the copies themselves.

part of peers

pub spec fn PeerDivision.is_of(self, records: [Record], min_size: Int) -> Bool {
  every label in @declared { @labels.has(label) }
    and every label in @labels { @declared.has(label) }
    and are_sets_of(@sets, @labels, records, min_size)
}

spec fn are_sets_of(sets: PeerSets, labels: [Text], records: [Record], min_size: Int) -> Bool {
  every key: PeerKey {
    if sets.get(key) is some(peers) {
      peers.size >= min_size and are_positions_of(peers, with_key(records, labels, key), records)
    } else {
      with_key(records, labels, key).size < min_size
    }
  }
}

// Whether the rule has just the values that have a majority at each set's positions.
pub spec fn PeerDivision.gives(self, rule: PeerRule, values: [Value], majority: Int) -> Bool {
  rule.labels == @labels and every key: PeerKey {
    every value: Value {
      (rule.usual.get(key) == value) == @is_usual(key, value, values, majority)
    }
  }
}

spec fn PeerDivision.is_usual(
  self,
  key: PeerKey,
  value: Value,
  values: [Value],
  majority: Int,
) -> Bool {
  @sets.get(key) is some(peers)
    and is_majority(peers.count(at => values.get(at) == value), peers.size, majority)
}

spec fn are_positions_of(positions: [Size], peers: [Record], records: [Record]) -> Bool {
  positions.size == peers.size
    and every i, at in positions { at < records.size and identical(records[at], peers[i]) }
}

pub proof fn rule_by_records(
  rule: PeerRule,
  division: PeerDivision,
  records: [Record],
  values: [Value],
  path: Str,
  min_size: CohortSize,
  majority: Majority,
) {
  require path.size <= Size.max_items()
  require division.is_of(records, min_size)
  require division.gives(rule, values, majority)
  require every at, record in records { values.get(at) == value_at(record.fields, path) }

  claim every own: Labels {
    every value: Value {
      (rule.usual_value(own) == value) == is_usual_among(
        peers_of(records, division.declared, own),
        value,
        path,
        min_size,
        majority,
      )
    }
  } by {
    if peer_key(rule.labels, own) is some(key) {
      peers_share_key(records, division.declared, rule.labels, own, key)
    } else {
      prove peers_of(records, division.declared, own).size == 0
    }
  }
}
