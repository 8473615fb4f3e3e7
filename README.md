# Odd Ones Out

A Stet package that compares hundreds of supposedly identical records, such as machines' settings, when there's no master copy. It derives the usual value for each path, groups the copies by how they deviate, and gives each group a patch that corrects it.

## Use it

Add the package to your project, where DIR is this folder:

    stet add DIR local/oddones

```stet
import local/oddones { Fields, Labels, Record }

fn machine(name: Str, region: Str, ntp: Str, log: Str) -> Record {
  fields = Fields.of_pairs([("host", name), ("ntp", ntp), ("log", log)])
  Record { name, labels: Labels.of_pairs([("region", region)]), fields }
}

fn main() {
  var machines = [
    machine("a", "us", "time.us", "info"),
    machine("b", "us", "time.us", "info"),
    machine("c", "eu", "time.eu", "info"),
    machine("d", "eu", "time.eu", "debug"),
  ]

  report = oddones.compare(machines, oddones.Options { majority: 75 })
  for group in report.groups {
    for correction in group.patch.corrections {
      Console.print("{group.names.join(", ")} | {correction}")
    }

    for edit record in machines {
      if group.names.has(record.name) { group.patch.apply(edit record.fields) }
    }
  }
}
```

This prints `d | log: "debug" -> "info"`. The region explains `ntp`, and `host` is unique everywhere, so neither is corrected.

[demo/main.stet](demo/main.stet) does the same for 400 machines, and prints [a fuller report](demo/output.txt):

    stet build demo/main.stet -o tmp/demo && tmp/demo

| Name | What it is |
|-|-|
| `compare(copies, options, declarations)` | Returns a report. The last two may be left out. It fails with `DuplicateName` if two copies have the same name. |
| `Options { majority, min_cohort_size, keep_extra_fields }` | [How a path is judged](#how-an-undeclared-path-is-judged), and whether to [keep extra fields](#keep-extra-fields). Each may be left out. |
| `report.baseline.findings[path]` | The path's `norm` (see below), the `counts` of its values, the `majority_value` of all the copies if there is one, the cohorts that are set `apart`, and its `rivals`, which are the other labels by which an exception is right. |
| `report.baseline.fields(labels)` | The usual fields for a copy with these labels. `usual_value(path, labels)` looks up one. |
| `report.comparisons[i].differences` | Where the i-th copy differs from the baseline, with its value and the reason. |
| `report.comparisons[i].rebuild(report.baseline)` | That copy's fields. |
| `report.groups` | The `names` of the copies that deviate alike, and their `patch`, with the largest group first. A copy that doesn't deviate is in none. |
| `report.slips` | The [declarations](#declare-what-you-know) that may have a typo. |
| `patch.apply(edit fields)` | Corrects a copy. If a field holds neither the value that was found nor the usual one, it fails with `Conflict` and changes nothing. |

Paths and values are text, compared byte for byte. A `Value` is `:missing` or `:present(text)`, so a missing field is never an empty one. A value is printed in quotes, with anything that's invisible or an odd space escaped as in JSON, such as `"info\u200b"`. So is a path that has one.

## How an undeclared path is judged

`majority` is a percentage from 50 to 100, and is 75 by default. A majority is also always more than half. It's of all the copies, or of the cohort where the path follows a label, and copies that lack the path are counted. A *cohort* is the copies that have the same value for a label, if there are at least `min_cohort_size` of them, which is 2 by default. A path's norm is the first of these that fits:

| Norm | When | What's corrected |
|-|-|-|
| `:by_label(rule)` | A label's cohorts cover a majority of the copies, and their usual values account for a majority of the differences among those. `rule.exceptions` is 0 if the label explains the path fully. | A copy that lacks its own cohort's usual value, unless it holds the majority value of all the copies, or its usual value by another label that explains the path |
| `:usual(value)` | One value, which may be `:missing`, has a majority of all the copies. | A copy that lacks it |
| `:unique_everywhere` | Every copy has the path, and no two values are the same. | Nothing |
| `:contested` | Otherwise. | Nothing |

A copy is never corrected where it holds the value that has the majority of all the copies, which may be `:missing`. If its cohort's usual value is another, the difference is recorded as `:holds_majority_value(label, usual)`, with the label that the path follows and the cohort's usual value.

A label *explains* a path if it passes the test in the table's first row. Several may, and the path follows the one with the fewest exceptions, though the copies can't show which is meant. So a copy isn't corrected where it holds its cohort's usual value by any of them, which may be `:missing`. If nothing else spares it, the difference is recorded as `:usual_by(label)`, with the first such label by name, whether or not extra fields are kept.

If more than half of any cohort lacks its usual value at a path, leaving out its copies that have none there, its label is taken to account for that, whatever `majority` is. The cohort is then listed as `apart`, and isn't corrected there. So the databases keep a replica id that no other machine has.

A correction to `:missing` removes the field. To have none of those at undeclared paths, [keep extra fields](#keep-extra-fields).

## Declare what you know

Give `compare` a list of declarations, for what the copies can't show:

```stet
import local/oddones { Declaration, Fields, Labels, Record, Value }

fn machine(name: Str, role: Str, host: Str, pool: Str, root: Str) -> Record {
  var fields = Fields.of_pairs([("host", host), ("pool", pool), ("ssh.root", root)])
  fields["nic.{name}.mtu"] = "1500"
  Record { name, labels: Labels.of_pairs([("role", role)]), fields }
}

fn main() {
  webs = List.filled_by(12, n => machine("web{n}", "web", "web{n}", "100", "no"))
  databases = [
    machine("db0", "db", "db0", "500", "yes"),
    machine("db1", "db", "db0", "500", "yes"),
    machine("db2", "db", "db2", "500", "yes"),
    machine("db3", "db", "db3", "100", "no"),
  ]

  report = oddones.compare(webs + databases, declarations: [
    Declaration { pattern: "nic.*.mtu", kind: :ignore },
    Declaration { pattern: "ssh.*", kind: :same_by([]) },
    Declaration { pattern: "pool", kind: :same_by(["role"]) },
    Declaration { pattern: "host", kind: :unique },
    Declaration { pattern: "serail", kind: :unique },
  ])

  for slip in report.slips { Console.print("check the declaration of {slip.pattern}") }

  for group in report.groups {
    for correction in group.patch.corrections {
      Console.print("{group.names.join(", ")} | {correction}")
    }
  }

  for path, finding in report.baseline.findings {
    :declared_unique(sharing) = finding.norm else continue
    for text, names in sharing.shared {
      Console.print("{names.join(", ")} | share {Value.present(text)} at {Value.present(path)}")
    }

    for name in sharing.lacking { Console.print("{name} | lacks {Value.present(path)}") }
  }
}
```

This prints:

```text
check the declaration of serail
db0, db1, db2 | ssh.root: "yes" -> "no"
db3 | pool: "100" -> "500"
db0, db1 | share "db0" at "host"
```

A pattern has to match the whole path. `*` matches any run of characters, including dots or nothing. Everything else matches itself, byte for byte, and there's no escape. A path goes only by the first declaration that matches it.

| Kind | The finding's norm | What a copy records | What's corrected |
|-|-|-|-|
| `:ignore` | There's no finding. | Its value, as `:ignored` | Nothing |
| `:same_by(labels)` | `:declared_same(rule)` | A deviation, or its value as `:no_majority` if it has no usual one | Every copy that lacks its peers' usual value |
| `:unique` | `:declared_unique(sharing)` | Its value, as `:declared_unique` | Nothing |

- An ignored or unique path has no usual value, not even `:missing`.
- Copies are *peers* if they have all of the labels, with equal values. With no labels, all the copies are. If there are at least `min_cohort_size` peers, the value that has their `majority` is usual for them, and it may be `:missing`. `rule.usual` lists those, by the peers' values for `rule.labels`, which are in byte order.
- At a path that's declared the same, no cohort is set apart, and holding the majority value of all the copies spares nobody. So a patch can change a whole role, if you leave out a label that matters.
- `sharing.shared` has each value that several copies hold, with their names, and `sharing.lacking` names the copies that lack the path. Neither makes a group.
- **Always look at `report.slips`,** or a typo can pass for a clean fleet. It lists each declaration that no copy's path goes by, perhaps because an earlier one took them all, and each that paths are the same by labels which give no set of at least `min_cohort_size` peers. Those still apply. Enough peers with no majority are no slip.

## Limits

The copies alone can't show what was meant. Give only labels that may rightly affect the settings, and read the findings as well as the groups. The first two lists are of undeclared paths, and the table below says which a declaration lifts. The option `keep_extra_fields` lifts one too.

**Some mistakes get no patch.**
- A mistake that a whole cohort shares gets none, even in a cohort of two. It may become that cohort's usual value, and then it shows only in the findings.
- A mistake on 6 of a rack's 10 machines may get none, since that sets the rack apart if `rack` is a label.
- A database that holds the web servers' value may get none, since that value can have the majority of all the copies. It looks just like a healthy machine in a rack where most are wrong.
- A mistake gets none if it's the copy's usual value by another label that explains the path. So [list those copies](#list-the-copies-that-were-left-alone) with the others that were left alone.

**Some patches are wrong, so read one before you apply it.**
- The only machine of a role is in no cohort for it, so it's patched like any other. So are several, if no more than half of their role differs.
- A path follows one label. So databases that share a value at a path that follows the region can still be patched, if at least half of them are in a region where that value is the usual one.
- A path that only one machine has, or only a few, is a deviation, and its patch removes it, unless you [keep extra fields](#keep-extra-fields).
- A label may explain a path with exceptions, and those are patched to their cohort's usual value. If 8 of a rack's 10 machines share a mistake, that spreads it to the other two, unless their own value has the majority of all the copies, or another label that explains the path makes it usual. So raising `majority` can add such a patch.

| To lift this limit | Declare the path |
|-|-|
| A mistake on all or most of a rack gets no patch, or spreads to the rest of it. | The same, by labels that leave out `rack` |
| A database that holds the web servers' value gets no patch. | The same by `role` |
| A mistake that's usual by another label gets no patch. | The same, by the label that's meant |
| The only machine of a role is patched. | The same by `role`. It then has no usual value. |
| A path follows one label. | The same by `role` and `region` |
| A path that only one machine has is removed. | Ignored. If you don't know the path, keep extra fields. |
| Nothing points at a cloned host name. | Unique |

No declaration says which value is right. So a mistake that has the majority of its peers still spreads to the rest, and so does their value to a few that rightly differ, unless a declared label tells those apart. Peers that are too few, or have no majority, get no patch.

**There are other limits too.**
- Leave out a machine that couldn't be read. Given with no fields, it votes to delete everyone else's.
- A misspelled label that enough copies share is no slip.
- A second comparison after patching may find more.
- A patch doesn't check which machine it's applied to, so go by its group's `names`.
- Labels multiply the time. With 50,000 paths that two of 400 copies have each, comparing took 0.4 seconds with no labels, and 6 with 40.

## List the copies that were left alone

At an undeclared path, a copy gets no patch if it's set apart, holds the majority value or holds its usual value by another label, so you have to judge it yourself. Its difference says why:

```stet
import local/oddones { Fields, Labels, Record, Report, Value }

fn print_left_alone(report: Report) {
  for comparison in report.comparisons {
    for path, difference in comparison.differences {
      why = match difference.reason {
        :holds_majority_value(label, usual) => "most copies agree, but its {label} has {usual}"
        :set_apart_by(label) => "its {label} is set apart"
        :usual_by(label) => "that's usual for its {label}"
        :deviates_from(_) | :unique_everywhere | :no_majority => continue
        :ignored | :declared_unique | :kept_extra => continue
      }

      // A Value is printed in quotes, so that a machine's own path can't forge a line.
      Console.print("{comparison.name} | {Value.present(path)} is {difference.value}: {why}")
    }
  }
}

fn main() {
  machines = List.filled_by(400, n => Record {
    name: "m{n}",
    labels: Labels.of_pairs([("rack", "{n / 10}"), ("region", "{n / 200}")]),
    fields: Fields.of_pairs([
      ("log", if 10 <= n < 16 { "debug" } else { "info" }),
      ("ntp", if 20 <= n < 28 { "bad" } else { "time{n / 200}" }),
      ("root", if n < 8 { "yes" } else { "no" }),
    ]),
  })

  print_left_alone(oddones.compare(machines))
}
```

This prints:

```text
m8 | "root" is "no": most copies agree, but its rack has "yes"
m9 | "root" is "no": most copies agree, but its rack has "yes"
m10 | "log" is "debug": its rack is set apart
m11 | "log" is "debug": its rack is set apart
m12 | "log" is "debug": its rack is set apart
m13 | "log" is "debug": its rack is set apart
m14 | "log" is "debug": its rack is set apart
m15 | "log" is "debug": its rack is set apart
m28 | "ntp" is "time0": that's usual for its region
m29 | "ntp" is "time0": that's usual for its region
```

Look at the rest of a listed copy's cohort too. Here m8, m9, m28 and m29 are the healthy ones. The eight others in each of their racks aren't listed, since they hold their rack's usual value.

## Keep extra fields

A field is *extra* if a copy has it, even empty, where that copy's usual value is `:missing`, as with the settings of a tool that only a few machines have. The option `keep_extra_fields` is off by default. With it on, an extra field that a patch would remove from an undeclared path is kept, and recorded as `:kept_extra`:

```stet
import local/oddones { Fields, Options, Record, Value }

fn main() {
  var machines = List.filled_by(400, n => Record {
    name: "m{n}",
    fields: Fields.of_pairs([("log", if n < 2 { "debug" } else { "info" })]),
  })

  machines[1].fields["trace.level"] = "3"
  machines[7].fields["trace.file"] = ""

  report = oddones.compare(machines, Options { keep_extra_fields: true })
  for group in report.groups {
    for correction in group.patch.corrections {
      Console.print("{group.names.join(", ")} | {correction}")
    }
  }

  for comparison in report.comparisons {
    for path, difference in comparison.differences {
      if difference.reason is :kept_extra {
        Console.print("{comparison.name} | keeps {difference.value} at {Value.present(path)}")
      }
    }
  }
}
```

This prints:

```text
m0, m1 | log: "debug" -> "info"
m1 | keeps "3" at "trace.level"
m7 | keeps "" at "trace.file"
```

- A kept field is no deviation, so it doesn't split a group, and a copy with nothing else to correct is in none.
- A wrong value is still corrected, and a field that a copy lacks is still added.
- The findings are the same as with the option off. So is the reason of a difference that gets no correction anyway, such as one that's set apart or ignored.
- **At a path that's declared the same, an extra field is still removed,** since every copy there gets its peers' usual value. So if you declare `*` the same, nothing is kept.

The option lifts one of the [limits](#limits): a path that only one machine has, or only a few, is no longer removed, and you needn't know it in advance. The other wrong patches remain where they write a value. It can't tell a tool's setting from a leftover or a misspelled path, so read the list of what was kept.

## Save a patch

A `Group` or a `Patch` can be written as JSON and read back, so you can approve it now and apply it later. The rest of a report can't.

```stet
import json
import local/oddones { Fields, Group, Record }

fn main() {
  var machines = List.filled_by(4, n => Record {
    name: "m{n}",
    fields: Fields.of_pairs(if n == 3 { [("debug", "1")] } else { [("proxy", "")] }),
  })

  saved = json.encode(oddones.compare(machines).groups[0])
  Console.print(saved)

  group = json.decode_strict<Group>(saved)
  for edit record in machines {
    if group.names.has(record.name) { group.patch.apply(edit record.fields) }
  }
}
```

This prints:

```text
{"names":["m3"],"patch":{"corrections":[{"path":"debug","found":{"present":"1"},"usual":"missing"},{"path":"proxy","found":"missing","usual":{"present":""}}]}}
```

- JSON of the wrong shape fails with `json.Error`. No part has a default, so a value that's left out is never taken for a missing one.
- Only the group says which machines a patch is for, so save that.
- The JSON leaves invisible characters as they are. To approve a patch, print its corrections.

## What's proved

These hold for any copies, options and declarations. The claims are on `compare` in [oddones.stet](oddones.stet), on `Patch.apply`, and in [proved.stet](proved.stet).

**Rebuilding**
- The baseline plus a copy's differences gives back exactly that copy's paths and values, with missing fields missing and empty ones empty.
- A difference is recorded exactly where a copy lacks its usual value, or has a field for which it has no usual value. If it has neither the field nor a usual value, nothing is recorded, even if every other copy has that field.
- Each difference's reason is true of its copy. `:set_apart_by` names the label of one of the copy's cohorts that's set apart at that path. `:holds_majority_value` is only given at an undeclared path, to a copy that's in no such cohort. `:usual_by` is only given where neither of those applies, and names a label that explains the path, by which the copy holds its cohort's usual value.

**The baseline**
- There's a finding for each path that a copy has, unless it's ignored, and for no other.
- A finding only calls a value usual if it reaches the majority, of all the copies, a cohort or a set of peers. A finding has a `majority_value` exactly when a value reaches the majority of all the copies, and it's that value.
- Each undeclared path gets the first norm in the table of norms that fits it. If it follows a label, no label that explains it has fewer exceptions, and the rule has every cohort's usual value and the right number of exceptions.
- The counts are right.
- A cohort is set apart exactly when the path is undeclared and more than half of its copies lack their usual value. Copies that have no usual value there are left out. If that leaves fewer than `min_cohort_size`, it takes more than half of that number.

**Groups and patches**
- A copy *deviates* wherever it lacks its usual value, unless one of its cohorts is set apart there, the field is kept, or the path is undeclared and it holds the majority value, or its cohort's usual value by a label that explains the path.
- Every copy that deviates is in one group, and no other copy is in any. Copies share a group exactly when they have the same deviations, and its patch lists those and nothing else.
- A group's patch applies to each of its copies, as they were compared, with no conflict. It gives each deviation its usual value and changes nothing else, and applying it again changes nothing.
- No path is patched where every copy has a value of its own.
- Applying a patch either sets all of its paths and touches no others, or fails and changes nothing. It fails exactly when there's a conflict. The fields that stay keep their order, and new ones go last.
- A group or a patch that's written as JSON is read back equal, so it does just what the original does, with missing values missing and empty ones empty.

**At undeclared paths**
- The finding, the differences and the corrections are exactly those of a comparison with no declarations.
- A patch only writes a value that has a majority, either of all the copies or of those that share a label's value with the patched copy.
- No patch changes a value that has the majority of all the copies, whether it's present or missing.
- No patch changes a value that's usual in the copy's cohort, by any label that explains the path.
- No path is patched on more than half of a cohort.
- No path is patched where every copy is in one of a label's cohorts and agrees with the rest of it.
- If no copy in a cohort holds its usual value at a path, fewer than `min_cohort_size` of them are patched there.

**Declarations**
- A path goes by the first declaration whose pattern matches all of it.
- A path that's ignored or declared unique has no usual value, and no patch touches it.
- At a path that's declared the same, the finding gives each set of peers its usual value, if it has one. A copy is patched exactly when it lacks that value, and to that value.
- A unique path's finding lists exactly the values that are shared, with their copies' names, and the copies that lack it, all in byte order.
- The slips are exactly the declarations that no copy's path goes by, or that declare paths the same by labels which give no copy enough peers, each once and in the order given.

**Extra fields**
- With `keep_extra_fields` off, no field is recorded as kept. With it on, a field is recorded as kept exactly when its path is undeclared and its copy's patch would otherwise remove it.
- Turning it on drops those removals, and adds, drops or changes no other correction. Every finding and every other difference stays the same.
- After a copy's patch is applied, each field that was recorded as kept still has its value.

**Calls**
- `compare` refuses its input exactly when two copies have the same name.
- The paths of the findings, the differences and the patches are in byte order, and so are a group's names.
- Every call ends, and none panics, unless memory runs out. Making an `Options` whose numbers are out of range does panic, in your code, so test a number from outside with `Majority.of` or `CohortSize.of`.

A few indexes and sums are still tested at run time, though they're proved never to fail. `stet add` proves that again, which can take a minute.

**Your own proofs can rely on `compare`.** Stet proves `claim never panics` on the function that calls it, and claims about the report, such as that it has a comparison for each copy. It proves what those need of the package again in your project, which can take a minute or two. It doesn't accept `must not panic` in code that calls `compare`, so write that claim instead.

## What's only tested

The whole report is compared with a plain model, on drawn fleets of up to 450 copies, 24 paths and 6 declarations, whose text includes Unicode and near misses. That and the examples are the only checks of these:

- Ties. That's which label wins among those with equally few exceptions, and which label a reason names if the copy is in several cohorts that are set apart, or several labels spare it.
- The order of the groups, the counts, a rule's usual values, the cohorts that are set apart and the rivals, and that no cohort is listed twice.
- That a finding has no rival, and a rival no usual value, that no exception agrees with.
- That a finding gives the labels that it was declared the same by, in order and without repeats.
- The usual value at a path that's declared the same, and that no copy has.

These have tests of their own:

- The default options, including that `keep_extra_fields` is off.
- That the order of the input doesn't change what's found.
- How values, corrections and failures are printed, including that no text can break a line or pass for another, which characters are escaped, and which name or path a failure gives.
- The form of the JSON, and that JSON of the wrong shape is refused with no panic.
- Size. Comparing 400 machines with 5,000 settings each, and 20,000 stray paths among them, takes about 1.5 seconds, whether or not those are kept. The time grows with the number of copies times the number of different paths among them. So if each of the 400 has 3,000 paths that no other has, it takes about a minute. Ignore those, and it takes under a second, since an ignored path costs only the copies that have it. Don't declare them unique, or each finding names the 399 that lack it.

Declarations have costs too, which were measured by hand. With every one of the 25,000 paths declared the same, that first comparison takes from 1.5 seconds, by no labels, to about 7, by two. Each path is also tried against the patterns in turn, so 200 of those ahead of the one that ignores 1.2 million paths add about 9 seconds.
