# Odd Ones Out

A Stet package that compares hundreds of supposedly identical records, such as machines' settings, when there's no master copy. It derives the usual value for each path, groups the copies by how they deviate, and gives each group a patch that corrects it.

## Use it

Add the package to your project, where DIR is this folder:

    stet add DIR local/oddones

```stet
import local/oddones { Fields, Labels, Record }

fn machine(name: Str, region: Str, ntp: Str, log: Str) -> Record {
  fields = Fields.of_pairs([("host", name), ("ntp", ntp), ("log", log)])
  Record { name, labels: Labels.of_pairs([("region", region)]), fields }
}

fn main() {
  var machines = [
    machine("a", "us", "time.us", "info"),
    machine("b", "us", "time.us", "info"),
    machine("c", "eu", "time.eu", "info"),
    machine("d", "eu", "time.eu", "debug"),
  ]

  report = oddones.compare(machines, oddones.Options { majority: 75 })
  for group in report.groups {
    for correction in group.patch.corrections {
      Console.print("{group.names.join(", ")} | {correction}")
    }

    for edit record in machines {
      if group.names.has(record.name) { group.patch.apply(edit record.fields) }
    }
  }
}
```

This prints `d | log: "debug" -> "info"`. The region explains `ntp`, and `host` is unique everywhere, so neither is corrected.

[demo/main.stet](demo/main.stet) does the same for 400 machines, and prints [a fuller report](demo/output.txt):

    stet build demo/main.stet -o tmp/demo && tmp/demo

| Name | What it is |
|-|-|
| `compare(copies, options)` | Returns a report. It fails with `DuplicateName` if two copies have the same name. |
| `report.baseline.findings[path]` | The path's `norm` (see below), the `counts` of its values, the `majority_value` of all the copies if there is one, and the cohorts that are set `apart`. |
| `report.baseline.fields(labels)` | The usual fields for a copy with these labels. `usual_value(path, labels)` looks up one. |
| `report.comparisons[i].differences` | Where the i-th copy differs from the baseline, with its value and the reason. |
| `report.comparisons[i].rebuild(report.baseline)` | That copy's fields. |
| `report.groups` | The `names` of the copies that deviate alike, and their `patch`, with the largest group first. A copy that doesn't deviate is in none. |
| `patch.apply(edit fields)` | Corrects a copy. If a field holds neither the value that was found nor the usual one, it fails with `Conflict` and changes nothing. |

Paths and values are text, compared byte for byte. A `Value` is `:missing` or `:present(text)`, so a missing field is never an empty one.

## How a path is judged

`majority` is a percentage from 50 to 100, and is 75 by default. A majority is also always more than half. It's of all the copies, or of the cohort where the path follows a label, and copies that lack the path are counted. A *cohort* is the copies that have the same value for a label, if there are at least `min_cohort_size` of them, which is 2 by default. A path's norm is the first of these that fits:

| Norm | When | What's corrected |
|-|-|-|
| `:by_label(rule)` | A label's cohorts cover a majority of the copies, and their usual values account for a majority of the differences among those. `rule.exceptions` is 0 if the label explains the path fully. | A copy that lacks its own cohort's usual value, unless it holds the majority value of all the copies |
| `:usual(value)` | One value, which may be `:missing`, has a majority of all the copies. | A copy that lacks it |
| `:unique_everywhere` | Every copy has the path, and no two values are the same. | Nothing |
| `:contested` | Otherwise. | Nothing |

A copy is never corrected where it holds the value that has the majority of all the copies, which may be `:missing`. If its cohort's usual value is another, the difference is recorded as `:holds_majority_value(label, usual)`, with the label that the path follows and the cohort's usual value.

If more than half of any cohort lacks its usual value at a path, leaving out its copies that have none there, its label is taken to account for that, whatever `majority` is. The cohort is then listed as `apart`, and isn't corrected there. So the databases keep a replica id that no other machine has.

## Limits

The copies alone can't show what was meant. Give only labels that may rightly affect the settings, and read the findings as well as the groups.

**Some mistakes get no patch.**
- A mistake that a whole cohort shares gets none, even in a cohort of two. It may become that cohort's usual value, and then it shows only in the findings.
- A mistake on 6 of a rack's 10 machines may get none, since that sets the rack apart if `rack` is a label.
- A database that holds the web servers' value may get none, since that value can have the majority of all the copies. It looks just like a healthy machine in a rack where most are wrong.

**Some patches are wrong, so read one before you apply it.**
- The only machine of a role is in no cohort for it, so it's patched like any other. So are several, if no more than half of their role differs.
- A path follows one label. So databases that share a value at a path that follows the region can still be patched, if at least half of them are in a region where that value is the usual one.
- A path that only one machine has is a deviation, and its patch removes it.
- A label may explain a path with exceptions, and those are patched to their cohort's usual value. If 8 of a rack's 10 machines share a mistake, that spreads it to the other two, unless their own value has the majority of all the copies. So raising `majority` can add such a patch.

## List the copies that were left alone

A copy that's set apart, or that holds the majority value, gets no patch at that path, so you have to judge it yourself. Its difference says why:

```stet
import local/oddones { Fields, Labels, Record, Report, Value }

fn print_left_alone(report: Report) {
  for comparison in report.comparisons {
    for path, difference in comparison.differences {
      why = match difference.reason {
        :holds_majority_value(label, usual) => "most copies agree, but its {label} has {usual}"
        :set_apart_by(label) => "its {label} is set apart"
        :deviates_from(_) | :unique_everywhere | :no_majority => continue
        :ignored | :declared_unique => continue
      }

      // A Value is printed in quotes, so that a machine's own path can't forge a line.
      Console.print("{comparison.name} | {Value.present(path)} is {difference.value}: {why}")
    }
  }
}

fn main() {
  machines = List.filled_by(400, n => Record {
    name: "m{n}",
    labels: Labels.of_pairs([("rack", "{n / 10}")]),
    fields: Fields.of_pairs([
      ("log", if 10 <= n < 16 { "debug" } else { "info" }),
      ("root", if n < 8 { "yes" } else { "no" }),
    ]),
  })

  print_left_alone(oddones.compare(machines))
}
```

This prints:

```text
m8 | "root" is "no": most copies agree, but its rack has "yes"
m9 | "root" is "no": most copies agree, but its rack has "yes"
m10 | "log" is "debug": its rack is set apart
m11 | "log" is "debug": its rack is set apart
m12 | "log" is "debug": its rack is set apart
m13 | "log" is "debug": its rack is set apart
m14 | "log" is "debug": its rack is set apart
m15 | "log" is "debug": its rack is set apart
```

Look at the rest of a listed copy's cohort too. Here m8 and m9 are the healthy ones. The eight that allow root login aren't listed, since they hold their rack's usual value.

## What's proved

These hold for any copies and options. The claims are on `compare` in [oddones.stet](oddones.stet), on `Patch.apply`, and in [proved.stet](proved.stet).

**Rebuilding**
- The baseline plus a copy's differences gives back exactly that copy's paths and values, with missing fields missing and empty ones empty.
- A difference is recorded just where the copy isn't as the baseline gives it, and its reason is true of that copy. `:set_apart_by` names the label of a cohort that the copy is in, and that is set apart at that path. `:holds_majority_value` is given just where the copy holds the majority value and not its cohort's usual one, and is in no cohort that's set apart.

**The baseline**
- A value is only called usual if it reaches the majority, of all the copies or of a cohort. A finding has a `majority_value` exactly when a value reaches the majority of all the copies, and it's that value.
- Each path gets the first norm in the table above that fits it. If it follows a label, no label that explains it has fewer exceptions, and the rule has every cohort's usual value and the right number of exceptions.
- The counts are right, and a cohort is set apart exactly when more than half of it lacks its usual value. Copies that have no usual value aren't counted, but it always takes more than half of `min_cohort_size`.

**Groups and patches**
- Every copy that deviates is in one group, and no other copy is in any. Copies share a group exactly when they have the same deviations, and its patch lists those and nothing else.
- A group's patch applies to each of its copies, as they were compared, with no conflict. It gives each deviation its usual value and changes nothing else, and applying it again changes nothing.
- No patch writes a value that lacks a majority, either of all the copies or of those that share a label with that one.
- No patch changes a value that has the majority of all the copies, whether it's present or missing.
- No path is patched on more than half of a cohort.
- No path is patched where every copy has a value of its own, or where every copy is in one of a label's cohorts and agrees with the rest of it.
- If no copy in a cohort holds its usual value at a path, fewer than `min_cohort_size` of them are patched there.
- Applying a patch either sets all of its paths and touches no others, or fails and changes nothing. It fails exactly when there's a conflict. The fields that stay keep their order, and new ones go last.

**Calls**
- `compare` refuses its input exactly when two copies have the same name.
- The paths of the findings, the differences and the patches are in byte order, and so are a group's names.
- Every call ends, and none panics, unless memory runs out. Making an `Options` whose numbers are out of range does panic, in your code, so test a number from outside with `Majority.of` or `CohortSize.of`.

A few indexes and sums are still tested at run time, though they're proved never to fail. `stet add` proves that again, which can take a minute. If your own code says `must not panic`, Stet doesn't accept that proof for a call of `compare`, but it does prove `claim never panics` on the function that makes the call.

## What's only tested

The whole report is compared with a plain model, on drawn fleets of up to 450 copies and 24 paths, whose text includes Unicode and near misses. That and the examples are the only checks of these:

- Ties. That's which label wins among those with equally few exceptions, and which label a reason names if the copy is in several cohorts that are set apart.
- The order of the groups, the counts, a rule's usual values and the cohorts that are set apart, and that no cohort is listed twice.
- That there's no finding for a path that no copy has.

These have tests of their own:

- That the order of the input doesn't change what's found.
- How values, corrections and failures are printed, including that no text can break a line or pass for another, and which name or path a failure gives.
- Size. Comparing 400 machines with 5,000 settings each, and 20,000 stray paths among them, takes about 1.5 seconds. The time grows with the number of copies times the number of different paths among them. So if each of the 400 has 3,000 paths that no other has, it takes about a minute, and it's best to leave such paths out.
