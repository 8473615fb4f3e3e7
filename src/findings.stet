// What's found at one path, and what that makes usual for a copy.

import ./cohorts { Cohort }
import ./label_rules { LabelRule }
import ./peers { PeerRule }
import ./records { Labels, Value }
import ./rivals { Rival }
import ./sharing { Sharing }
import ./votes { Tally }

// What the copies hold at a path, taken together.
pub type Norm =
  // This value reaches the majority of all the copies. It may be `:missing`.
  | usual(Value)
  // The value depends on a label, so each cohort has its own usual value.
  | by_label(LabelRule)
  // Every copy has a value of its own, as with a host name.
  | unique_everywhere
  // No value reaches the majority, and no label explains that.
  | contested
  // The path is declared the same by some labels, so each set of peers has its own usual value.
  | declared_same(PeerRule)
  // The path is declared unique, so no value is usual, however many hold it.
  | declared_unique(Sharing)

// What was found at one path.
pub data Finding {
  norm: Norm,
  // How many copies hold each value, with the commonest first.
  counts: Tally,
  // The value that reaches the majority of all the copies, if one does, even where the path follows
  // a label. A copy that holds it is only corrected at a path that's declared the same.
  majority_value: Value?,
  // The cohorts in which more than half of the copies that have a usual value don't hold it, as
  // when only the databases have a replica id. Their label accounts for that, so they aren't
  // corrected. There are none at a declared path.
  apart: List<Cohort>,
  // The other labels that explain the path, in byte order, if by those a copy that lacks its usual
  // value is right. It isn't corrected. There are none at a declared path.
  rivals: List<Rival> = [],
}

pub fn Norm.usual_value(self, labels: Labels) -> Value? {
  // The other claims are worded by this function, so a slip here would change them too.
  claim if self is :usual(value) { result == value }
  claim if self is :unique_everywhere | :contested | :declared_unique(_) { result is none }
  claim if self is :declared_same(rule) { result == rule.usual_value(labels) }
  claim if self is :by_label(rule) {
    if labels.get(rule.label) is some(own) { result == rule.usual.get(own) } else { result is none }
  }

  match self {
    :usual(value) => value
    :by_label(rule) => rule.usual.get(try labels.get(rule.label))
    :declared_same(rule) => rule.usual_value(labels)
    :unique_everywhere | :contested | :declared_unique(_) => none
  }
}
