// The findings for all the paths, and how to look up what's usual for a copy.

import ./declarations { Declaration, find_declaration, kind_of }
import ./findings { Finding }
import ./peers { PeerKey, has_enough_peers, peer_key }
import ./records { Fields, Labels, Record, Value, value_at }

pub data Baseline {
  // A finding for each path that any copy has, unless it's ignored, in the order of the paths.
  findings: Map<Text, Finding>,
  // These say what's usual at a path that has no finding.
  declarations: List<Declaration> = [],
  // The sets of peers that are large enough, for each list of labels that a declaration gives. A
  // path that no copy has is usually missing for them. Unlike a finding's, these labels are just as
  // they were given, since they're looked up by their declaration.
  peers: Map<List<Text>, Set<PeerKey>> = Map(),
}

// Returns the value that a copy with these labels should hold at a path, or none if none is usual.
pub fn Baseline.usual_value(self, path: Str, labels: Labels = Map()) -> Value? {
  claim if @findings.has(path) {
    result == @findings[path].norm.usual_value(labels)
  } else if kind_of(@declarations, path) is none {
    result == :missing
  } else {
    result is none or (result == :missing and kind_of(@declarations, path) is some(:same_by(_)))
  }

  if @findings.get(path) is some(finding) { return finding.norm.usual_value(labels) }
  at = find_declaration(@declarations, path) else return :missing
  match @declarations[at].kind {
    :ignore | :unique => none
    :same_by(declared) => {
      sets = try @peers.get(declared)
      if sets.has(try peer_key(declared, labels)) { :missing } else { none }
    }
  }
}

// Returns the fields that are usual for a copy with these labels. With no labels, those are the
// ones that are usual for all copies.
pub fn Baseline.fields(self, labels: Labels = Map()) -> Fields {
  claim every path: Text {
    value_at(result, path) == (@usual_value(path, labels) else :missing)
  }

  var fields = Fields()
  for path, finding in @findings {
    if finding.norm.usual_value(labels) is some(:present(text)) { fields[path] = text }
  }

  fields
}

// Whether it has a set of peers for just those declarations that give some copy enough.
pub spec fn Baseline.lists_peers(self, records: [Record], min_size: Int) -> Bool {
  every declaration in @declarations {
    if declaration.kind is :same_by(labels) {
      (@peers.get(labels) is some(sets) and not sets.is_empty())
        == has_enough_peers(labels, records, min_size)
    }
  }
}
