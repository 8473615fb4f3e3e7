# Odd Ones Out

A Stet package that compares hundreds of supposedly identical records, such as machines' settings, when there's no master copy. It derives the usual value for each path, groups the copies by how they deviate, and gives each group a patch that corrects it.

## Use it

Add the package to your project, where DIR is this folder:

    stet add DIR local/oddones

```stet
import local/oddones { Fields, Labels, Record }

fn machine(name: Str, region: Str, ntp: Str, log: Str) -> Record {
  fields = Fields.of_pairs([("host", name), ("ntp", ntp), ("log", log)])
  Record { name, labels: Labels.of_pairs([("region", region)]), fields }
}

fn main() {
  var machines = [
    machine("a", "us", "time.us", "info"),
    machine("b", "us", "time.us", "info"),
    machine("c", "eu", "time.eu", "info"),
    machine("d", "eu", "time.eu", "debug"),
  ]

  report = oddones.compare(machines, oddones.Options { majority: 75 })
  for group in report.groups {
    for correction in group.patch.corrections {
      Console.print("{group.names.join(", ")} | {correction}")
    }

    for edit record in machines {
      if group.names.has(record.name) { group.patch.apply(edit record.fields) }
    }
  }
}
```

This prints `d | log: "debug" -> "info"`. The region explains `ntp`, and `host` is unique everywhere, so neither is corrected.

[demo/main.stet](demo/main.stet) does the same for 400 machines, and prints [a fuller report](demo/output.txt):

    stet build demo/main.stet -o tmp/demo && tmp/demo

| Name | What it is |
|-|-|
| `compare(copies, options)` | Returns a report. It fails with `DuplicateName` if two copies have the same name. |
| `report.baseline.findings[path]` | The path's `norm` (see below), the `counts` of its values, and the cohorts that are set `apart`. |
| `report.baseline.fields(labels)` | The usual fields for a copy with these labels. `usual_value(path, labels)` looks up one. |
| `report.comparisons[i].differences` | Where the i-th copy differs from the baseline, with its value and the reason. |
| `report.comparisons[i].rebuild(report.baseline)` | That copy's fields. |
| `report.groups` | The `names` of the copies that deviate alike, and their `patch`, with the largest group first. A copy that doesn't deviate is in none. |
| `patch.apply(edit fields)` | Corrects a copy. If a field holds neither the value that was found nor the usual one, it fails with `Conflict` and changes nothing. |

Paths and values are text, compared byte for byte. A `Value` is `:missing` or `:present(text)`, so a missing field is never an empty one.

## How a path is judged

`majority` is a percentage from 50 to 100, and is 75 by default. A majority is also always more than half. A *cohort* is the copies that have the same value for a label, if there are at least `min_cohort_size` of them, which is 2 by default. A path's norm is the first of these that fits:

| Norm | When | What's corrected |
|-|-|-|
| `:by_label(rule)` | A label's cohorts cover a majority of the copies, and their usual values account for a majority of the differences among those. `rule.exceptions` is 0 if the label explains the path fully. | A copy that lacks its own cohort's usual value |
| `:usual(value)` | One value, which may be `:missing`, has a majority of all the copies. | A copy that lacks it |
| `:unique_everywhere` | Every copy has the path, and no two values are the same. | Nothing |
| `:contested` | Otherwise. | Nothing |

If a majority of any cohort would be corrected at a path, its label is taken to account for that. The cohort is then listed as `apart`, and isn't corrected there. So the databases keep a replica id that no other machine has. It also means that a mistake which a whole cohort shares gets no patch, so give only labels that may rightly affect the settings, and read the findings as well as the groups.

## What's proved

- The baseline plus a copy's differences gives back exactly that copy's paths and values, with missing fields missing and empty ones empty.
- A value is only called usual if it reaches the majority, of all the copies or of a cohort. A path is only called unique or contested if no value has a majority of all the copies.
- A group's patch only replaces what each of its copies really holds, and only by the value that's usual for that copy. It never writes a value that lacks a majority, either of all the copies or of those that share a label with that one.
- Applying a patch either sets all of its paths and touches no others, or fails and changes nothing. It fails exactly when there's a conflict.
- `compare` refuses its input exactly when two copies have the same name.

The proofs cover calls that return. A few indexes and sums are checked at run time.

## What's only tested

- Which label explains a path, which cohorts are set apart, which paths are unique, and the counts.
- That every deviation gets a correction, and that copies with the same deviations share one group. These and the above are compared with a plain model, on drawn fleets.
- That no path is patched on a whole cohort, and that the order of the input doesn't change what's found.
- Size. Comparing 400 machines with 5,000 settings each, and 20,000 stray paths among them, takes about 1.5 seconds. The time grows with the number of copies times the number of paths.
