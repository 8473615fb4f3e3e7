// Draws small fleets. Wholly random ones would seldom have a majority or follow a label, so each
// path is given a pattern, and then some noise.

import oddones { Options, Record }
import random { Rng }

pub const paths: List<Text> = ["", "a", "b"]
pub const label_names: List<Text> = ["rack", "region", "role"]

// The first of these stands for a missing field or label.
const choices: List<Text?> = [none, "", "1", "2", "missing"]

pub fn draw_fleet(edit rng: Rng) -> List<Record> {
  var copies = List.filled_by(rng.below(25), at => Record { name: "m{at}", fields: Map() })
  for label in label_names {
    kinds = 1 + rng.below(4)
    for edit record in copies {
      pick = if rng.below(12) == 0 { rng.below(choices.size) } else { 1 + rng.below(kinds) }
      if choices[pick] is some(value) { record.labels[label] = value }
    }
  }

  for path in paths { draw_path(edit copies, path, edit rng) }

  copies
}

type Pattern = constant | by_label | unique_everywhere | unique_in_cohort

fn draw_path(edit copies: [Record], path: Str, edit rng: Rng) {
  pattern = Pattern.all[rng.below(Pattern.all.size)]
  label = label_names[rng.below(label_names.size)]
  values = List.filled_by(choices.size, _ => choices[rng.below(choices.size)])
  noise_percent = [0, 5, 15, 50][rng.below(4)]
  for edit record in copies {
    kind = choices.find(record.labels.get(label)) else panic("labels are drawn from the choices")
    var value: Text? = match pattern {
      :constant => values[0]
      :by_label => values[kind]
      :unique_everywhere => record.name
      :unique_in_cohort => if kind == 2 { record.name } else { values[0] }
    }

    if rng.below(100) < noise_percent { value = choices[rng.below(choices.size)] }
    if value is some(text) { record.fields[path] = text }
  }
}

pub fn draw_options(edit rng: Rng) -> Options {
  Options { majority: [50, 66, 75, 75, 90, 100][rng.below(6)], min_cohort_size: 2 + rng.below(2) }
}
