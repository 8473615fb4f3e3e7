// Finds where the labels that explain a path disagree about a copy, though only one of them wins.

import ./cohorts { Standing }
import ./label_rules { LabelRule }
import ./records { Labels, Record, Value, in_order }

// A label that explains a path, and backs some copy that departs from the baseline.
pub data Rival {
  label: Text,
  // The usual value for each value of the label that such a copy has, in byte order. The other
  // cohorts are left out, or a finding would grow with every label that explains its path.
  usual: Map<Text, Value>,
}

// Whether this value is the usual one in the cohort of a copy with these labels. A rival only knows
// the cohorts that it lists.
pub fn Rival.backs(self, labels: Labels, value: Value) -> Bool {
  labels.get(@label) is some(own) and @usual.get(own) == value
}

// A copy that lacks its usual value at a path, and what it holds there.
data Departure { labels: read Labels, value: read Value }

// Returns the rivals in the order of the rules, given each copy's value and standing.
internal fn find_rivals(
  rules: [LabelRule],
  records: [Record],
  values: [Value],
  standings: [Standing],
) -> List<Rival> {
  require values.size == records.size, standings.size == records.size

  claim every rival in result {
    any rule in rules { rival.is_part_of(rule) }
  }

  claim every rule in rules {
    every at, record in records {
      if standings[at] == :departs and rule.backs(record.labels, values[at]) {
        any rival in result {
          rival.label == rule.label and rival.backs(record.labels, values[at])
        }
      }
    }
  }

  // This spares most paths a look at every copy.
  if rules.is_empty() { return [] }

  var departures = List<Departure>()
  for at, record in records {
    invariant every done in 0..at {
      if standings[done] == :departs {
        any departure in departures {
          identical(departure.labels, records[done].labels) and departure.value == values[done]
        }
      }
    }

    if standings[at] == :departs {
      departures.push(Departure { labels: record.labels, value: values[at] })
    }
  }

  var rivals = List<Rival>()
  for at, rule in rules {
    invariant every done in rules[..at] {
      every departure in departures {
        if done.backs(departure.labels, departure.value) {
          any rival in rivals {
            rival.label == done.label and rival.backs(departure.labels, departure.value)
          }
        }
      }
    }

    usual = backing_values(departures, rule)
    if not usual.is_empty() {
      rivals.push(Rival { label: rule.label, usual: in_order(usual) })
    }
  }

  rivals
}

// Returns those of the rule's usual values that one of these copies holds in its own cohort.
fn backing_values(departures: [Departure], rule: LabelRule) -> Map<Text, Value> {
  claim every own, value in result { rule.usual.get(own) == value }
  claim every departure in departures {
    if rule.backs(departure.labels, departure.value) {
      result.get(departure.labels[rule.label]) == departure.value
    }
  }

  var usual = Map<Text, Value>()
  for departure in departures {
    own = departure.labels.get(rule.label) else continue
    if rule.usual.get(own) == departure.value { usual[own] = departure.value }
  }

  usual
}

pub spec fn Rival.is_part_of(self, rule: LabelRule) -> Bool {
  @label == rule.label and every own, value in @usual { rule.usual.get(own) == value }
}
