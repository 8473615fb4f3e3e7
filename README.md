# Odd Ones Out

Suppose that you have the settings of four hundred machines that should all be alike, and no master copy to check them against. This Stet package works out the usual value of each setting from the machines themselves. It groups the machines that are wrong in the same way, and gives each group a patch that corrects it.

It leaves alone the differences that look intended, such as a host name, or a time server that depends on the region. It can only judge by what most machines do, so read a patch before you apply it.

## Compare some machines and apply a patch

Add the package to your project, where DIR is this folder. That can take a minute, since Stet proves it again.

    stet add DIR local/oddones

Describe each machine as a `Record`, which this page calls a *copy*. A copy has a name, and its settings as *fields*, each of which is a *path* such as `log` with a value such as `info`. It may also have *labels*, such as its region or role, which say why it might rightly differ from the others.

```stet
import local/oddones { Fields, Labels, Record }

fn machine(name: Str, region: Str, ntp: Str, log: Str) -> Record {
  fields = Fields.of_pairs([("host", name), ("ntp", ntp), ("log", log)])
  Record { name, labels: Labels.of_pairs([("region", region)]), fields }
}

fn main() {
  var machines = [
    machine("a", "us", "time.us", "info"),
    machine("b", "us", "time.us", "info"),
    machine("c", "eu", "time.eu", "info"),
    machine("d", "eu", "time.eu", "debug"),
  ]

  report = oddones.compare(machines)
  for group in report.groups {
    for correction in group.patch.corrections {
      Console.print("{group.names.join(", ")} | {correction}")
    }

    for edit record in machines {
      if group.names.has(record.name) { group.patch.apply(edit record.fields) }
    }
  }

  Console.print("d now logs at {machines[3].fields["log"]}")
}
```

This prints:

```text
d | log: "debug" -> "info"
d now logs at info
```

Three of the four machines log at `info`, so d is corrected. The region accounts for `ntp`, and every machine has its own `host`, so those are left alone.

[demo/main.stet](demo/main.stet) does the same for 400 machines, and prints [a fuller report](demo/output.txt):

    stet build demo/main.stet -o tmp/demo && tmp/demo

## What's proved, and what's only tested

Stet proves these for every input:

- Nothing is lost. The usual values plus a copy's recorded differences give back exactly that copy's fields, and a missing field is never taken for an empty one.
- At a path that any copy has, a value is only called usual if it reaches the majority that you chose. A patch only changes a field to its usual value.
- Copies are in the same group exactly when they need the same corrections.
- A group's patch applies to each of its copies as they were compared. It makes those corrections and changes nothing else, and applying it again changes nothing.
- A group or a patch that you save as JSON is read back equal.
- Every call ends, and none panics, unless memory runs out.

The rules in the sections below, up to [Limits](#limits), are proved too, except for these parts:

- The default options are only tested, and so is the choice of a label where several fit equally well.
- How text is printed is only tested, including which name or path a failure gives.
- The form of the JSON is only tested, and so is the refusal of wrong JSON.
- It's only tested that the order of your input doesn't change what's found.
- The order of the groups is only tested. So is the order of the details that the report gives for a path, and that none of those is repeated or needless.
- You can tell the package that a path depends only on some labels. It's only tested that the report repeats those labels, and what it calls usual there if no copy has the path.

The tests also check whole reports against a plain model, on random sets of up to 450 copies. The claims that are proved are in [oddones.stet](oddones.stet), in [proved.stet](proved.stet) and on `Patch.apply`.

## How the usual values are found

`compare(copies, options, declarations)` returns a report. You can leave out the [options](#options), and the [declarations](#declare-what-you-know), which tell it what you know about some paths. The call fails with `DuplicateName` exactly when two copies have the same name. The rest of this section, and the next, say how it judges a path that you haven't declared.

Paths and values are text, and are compared byte for byte. What a copy holds at a path is a `Value`, which is `:missing` or `:present(text)`. Copies that lack a path are counted like any others, so the usual value may be `:missing`.

- A *majority* is at least 75% by default, and is always more than half.
- A *cohort* is the copies that have the same value for a label, such as all those in one region, if there are enough of them. Two are enough by default. Its usual value is the one that a majority of it hold.
- A label *explains* a path if its cohorts cover a majority of the copies, and their usual values account for a majority of the differences among those. Its *exceptions* are the copies that don't hold a usual value by that label.
- A path *follows* the label that explains it with the fewest exceptions.

Each path that any copy has gets a *finding*, and the findings together are the *baseline*. A finding's `norm` says what's usual at the path, and is the first of these that fits:

| Norm | When | A copy's usual value |
|-|-|-|
| `:by_label(rule)` | The path follows `rule.label`, with `rule.exceptions` exceptions. | Its cohort's, from `rule.usual`, if there is one |
| `:usual(value)` | A majority of all the copies hold one value. | That value |
| `:unique_everywhere` | Every copy has the path, and no two values are the same. | None |
| `:contested` | Otherwise. | None |

A cohort is *set apart* at a path if more than half of it lacks its usual value there, whatever majority you chose. That's how the databases keep a replica id that no other machine has. Copies with no usual value are left out of that count, and if too few remain to be a cohort, it takes more than half of the number that a cohort needs.

`report.baseline.findings[path]` also has the `counts` of the path's values, the `majority_value` of all the copies if there is one, and the cohorts that are set `apart`. Its `rivals` are the other labels that explain the path, where by those a copy that lacks its usual value is right. To look up what's usual for a copy, call `report.baseline.usual_value(path, labels)`, or `report.baseline.fields(labels)` for all of its fields.

## Which differences are corrected

`report.comparisons` has an entry for each copy, in the order that you gave them, and its `rebuild(report.baseline)` returns that copy's fields. Its `differences` are the paths where the copy lacks its usual value, or has a field with no usual value. Each has the copy's value, and the first of these reasons that fits. Only the last is corrected.

| Reason | Why |
|-|-|
| `:unique_everywhere` | Every copy has a value of its own. |
| `:no_majority` | No value is usual for this copy. |
| `:set_apart_by(label)` | The copy's cohort by this label is set apart. |
| `:holds_majority_value(label, usual)` | The copy's cohort has another usual value, but a majority of all the copies hold what this copy does. |
| `:usual_by(label)` | Another label explains the path too, and by that one the copy holds its cohort's usual value. If several do, the first by name is given. |
| `:kept_extra` | You chose to [keep extra fields](#keep-extra-fields), and a patch would remove this one. |
| `:deviates_from(usual)` | Nothing excuses the difference, so it's a *deviation*. |

So a path is never patched on more than half of a cohort, or where every copy is in one of a label's cohorts and agrees with the rest of it. If none of a cohort holds its usual value, too few of it are patched to make a cohort.

You have to judge for yourself the copies that a label excuses. This program lists them:

```stet
import local/oddones { Fields, Labels, Record, Report, Value }

fn print_left_alone(report: Report) {
  for comparison in report.comparisons {
    for path, difference in comparison.differences {
      why = match difference.reason {
        :holds_majority_value(label, usual) => "most copies agree, but its {label} has {usual}"
        :set_apart_by(label) => "its {label} is set apart"
        :usual_by(label) => "that's usual for its {label}"
        :deviates_from(_) | :unique_everywhere | :no_majority => continue
        :ignored | :declared_unique | :kept_extra => continue
      }

      // A Value is printed in quotes, so that a machine's own path can't forge a line.
      Console.print("{comparison.name} | {Value.present(path)} is {difference.value}: {why}")
    }
  }
}

fn main() {
  machines = List.filled_by(400, n => Record {
    name: "m{n}",
    labels: Labels.of_pairs([("rack", "{n / 10}"), ("region", "{n / 200}")]),
    fields: Fields.of_pairs([
      ("log", if 10 <= n < 16 { "debug" } else { "info" }),
      ("ntp", if 20 <= n < 28 { "bad" } else { "time{n / 200}" }),
      ("root", if n < 8 { "yes" } else { "no" }),
    ]),
  })

  print_left_alone(oddones.compare(machines))
}
```

This prints:

```text
m8 | "root" is "no": most copies agree, but its rack has "yes"
m9 | "root" is "no": most copies agree, but its rack has "yes"
m10 | "log" is "debug": its rack is set apart
m11 | "log" is "debug": its rack is set apart
m12 | "log" is "debug": its rack is set apart
m13 | "log" is "debug": its rack is set apart
m14 | "log" is "debug": its rack is set apart
m15 | "log" is "debug": its rack is set apart
m28 | "ntp" is "time0": that's usual for its region
m29 | "ntp" is "time0": that's usual for its region
```

Look at the rest of a listed copy's cohort too. Here m8, m9, m28 and m29 are the healthy ones. The eight others in each of their racks aren't listed, since they hold their rack's usual value.

## Groups and patches

`report.groups` has the largest group first. A group has the `names` of its copies, and a `patch` with a correction for each of their deviations. A copy with no deviation is in no group. A group's names are in byte order, and so are the paths of the findings, the differences and a patch.

`patch.apply(edit fields)` makes all of its corrections or none. It fails with `Conflict` exactly when a field holds neither the value that was found nor the usual one. A correction to `:missing` removes the field. The fields that stay keep their order, and new ones go last.

A value is printed in quotes, with anything that's invisible or an odd space escaped as in JSON, such as `"info\u200b"`. So is a path that has one.

### Save a patch

A `Group` or a `Patch` can be written as JSON, so you can approve it now and apply it later. The rest of a report can't. Save the group, since only that says which machines the patch is for.

```stet
import json
import local/oddones { Fields, Group, Record }

fn main() {
  var machines = List.filled_by(4, n => Record {
    name: "m{n}",
    fields: Fields.of_pairs(if n == 3 { [("debug", "1")] } else { [("proxy", "")] }),
  })

  saved = json.encode(oddones.compare(machines).groups[0])
  Console.print(saved)

  group = json.decode_strict<Group>(saved)
  for edit record in machines {
    if group.names.has(record.name) { group.patch.apply(edit record.fields) }
  }
}
```

This prints:

```text
{"names":["m3"],"patch":{"corrections":[{"path":"debug","found":{"present":"1"},"usual":"missing"},{"path":"proxy","found":"missing","usual":{"present":""}}]}}
```

JSON of the wrong shape fails with `json.Error`. No part has a default, so a value that's left out is never taken for a missing one. `json.decode_strict` also refuses a field that it doesn't know, which `json.decode` skips. The JSON leaves invisible characters as they are, so approve a patch from its printed corrections.

## Options

| Field of `Options` | Default | What it sets |
|-|-|-|
| `majority` | 75 | The percentage that makes a majority, from 50 to 100 |
| `min_cohort_size` | 2 | The fewest copies that make a cohort, from 2 up |
| `keep_extra_fields` | `false` | Whether to keep extra fields, as below |

Making an `Options` with a number that's out of range panics in your code, so test a number from outside with `Majority.of` or `CohortSize.of`.

### Keep extra fields

A field is *extra* if a copy has it, even empty, where that copy's usual value is `:missing`, as with the settings of a tool that only a few machines have. With `keep_extra_fields` on, no patch removes one at an undeclared path:

```stet
import local/oddones { Fields, Options, Record, Value }

fn main() {
  var machines = List.filled_by(400, n => Record {
    name: "m{n}",
    fields: Fields.of_pairs([("log", if n < 2 { "debug" } else { "info" })]),
  })

  machines[1].fields["trace.level"] = "3"
  machines[7].fields["trace.file"] = ""

  report = oddones.compare(machines, Options { keep_extra_fields: true })
  for group in report.groups {
    for correction in group.patch.corrections {
      Console.print("{group.names.join(", ")} | {correction}")
    }
  }

  for comparison in report.comparisons {
    for path, difference in comparison.differences {
      if difference.reason is :kept_extra {
        Console.print("{comparison.name} | keeps {difference.value} at {Value.present(path)}")
      }
    }
  }
}
```

This prints:

```text
m0, m1 | log: "debug" -> "info"
m1 | keeps "3" at "trace.level"
m7 | keeps "" at "trace.file"
```

A kept field is no deviation, so it doesn't split a group, and it still has its value after the copy's patch. The option changes no finding, and no other difference or correction.

## Declare what you know

A declaration says what the copies can't show about the paths that match its pattern. A pattern has to match the whole path. `*` matches any run of characters, including dots or nothing. Everything else matches itself, and there's no escape. A path goes only by the first declaration that matches it, and a path that none matches is judged just as if there were no declarations.

There are three kinds:

- **`:ignore`** leaves the path out of the comparison. It has no finding, no usual value and no patch, and each copy that has it records its value as `:ignored`.
- **`:unique`** says that each copy should have a value of its own. The path has no usual value and no patch, and each copy that has it records its value as `:declared_unique`. Its norm is `:declared_unique(sharing)`. `sharing.shared` has each value that several copies hold, with their names, and `sharing.lacking` names the copies that lack the path, all in byte order.
- **`:same_by(labels)`** says that only those labels may affect the value. Copies are *peers* if they have all of those labels, with equal values, so with no labels all the copies are. If there are at least `min_cohort_size` peers, the value that a majority of them hold is usual for them. The norm is `:declared_same(rule)`, and `rule.usual` lists those values by the peers' values for `rule.labels`. A copy is patched exactly when it lacks its peers' usual value. Nothing excuses it, so an extra field is removed even if you keep those. A copy whose peers have no usual value records its field as `:no_majority`.

A *slip* is a declaration that may have a typo. Either no copy's path goes by it, perhaps because an earlier one took them all, or its labels give no copy enough peers. A slip still applies. **Always look at `report.slips`,** which lists them in the order given, or a typo can pass for a clean result.

```stet
import local/oddones { Declaration, Fields, Labels, Record, Value }

fn machine(name: Str, role: Str, host: Str, pool: Str, root: Str) -> Record {
  var fields = Fields.of_pairs([("host", host), ("pool", pool), ("ssh.root", root)])
  fields["nic.{name}.mtu"] = "1500"
  Record { name, labels: Labels.of_pairs([("role", role)]), fields }
}

fn main() {
  webs = List.filled_by(12, n => machine("web{n}", "web", "web{n}", "100", "no"))
  databases = [
    machine("db0", "db", "db0", "500", "yes"),
    machine("db1", "db", "db0", "500", "yes"),
    machine("db2", "db", "db2", "500", "yes"),
    machine("db3", "db", "db3", "100", "no"),
  ]

  report = oddones.compare(webs + databases, declarations: [
    Declaration { pattern: "nic.*.mtu", kind: :ignore },
    Declaration { pattern: "ssh.*", kind: :same_by([]) },
    Declaration { pattern: "pool", kind: :same_by(["role"]) },
    Declaration { pattern: "host", kind: :unique },
    Declaration { pattern: "serail", kind: :unique },
  ])

  for slip in report.slips { Console.print("check the declaration of {slip.pattern}") }

  for group in report.groups {
    for correction in group.patch.corrections {
      Console.print("{group.names.join(", ")} | {correction}")
    }
  }

  for path, finding in report.baseline.findings {
    :declared_unique(sharing) = finding.norm else continue
    for text, names in sharing.shared {
      Console.print("{names.join(", ")} | share {Value.present(text)} at {Value.present(path)}")
    }

    for name in sharing.lacking { Console.print("{name} | lacks {Value.present(path)}") }
  }
}
```

This prints:

```text
check the declaration of serail
db0, db1, db2 | ssh.root: "yes" -> "no"
db3 | pool: "100" -> "500"
db0, db1 | share "db0" at "host"
```

## Limits

The copies alone can't show what was meant. Give only labels that may rightly affect the settings, and read the findings as well as the groups. The first two lists are about undeclared paths, and say which declaration helps.

**Some mistakes get no patch.**
- A mistake that a whole cohort shares seldom gets one, even in a cohort of two. It sets the cohort apart, or becomes its usual value and shows only in the findings. But part of the cohort can be patched if the rest has no usual value there, or has the shared value as its usual one. Say that `ntp` follows the region, and both databases have the same wrong value. If one of them has no region, the other is patched.
- Mistakes on more than half of a cohort can set it apart, even if they all differ. So 6 bad machines in a rack of 10 may get no patch, and two different mistakes in a cohort of two excuse each other. For this limit and the one above, declare the path the same by labels that leave that cohort's out.
- A database that holds the web servers' value may get none, since that value can have the majority of all the copies. Declare the path the same by `role`.
- A mistake gets none if it's usual by another label that explains the path. Declare the path the same by the label that's meant.
- Nothing points at a cloned host name, unless you declare its path unique.

**Some patches are wrong.**
- The only machine of a role is in no cohort for it, so it's patched like any other. So are several, if no more than half of their role differs. If you declare the path the same by `role`, a lone machine has no usual value.
- A path follows one label. So databases that rightly share a value at a path that follows the region can still be patched, if at least half of them are in a region where that value is the usual one. Declare the path the same by `role` and `region`.
- A path that only a few machines have is removed. Ignore it, or keep extra fields.
- If 8 of a rack's 10 machines share a mistake, it can become the rack's usual value, and spread to the other two unless something excuses them. Raising `majority` can add such a patch. Declare the path the same by labels that leave out `rack`.

**Declarations and options have limits too.**
- No declaration says which value is right. A mistake that a majority of peers hold still spreads to the rest, and so does their value to a few that rightly differ. Leave out a label that matters, and a patch can change a whole role.
- Peers that are too few, or have no majority, get no patch. Enough peers with no majority are no slip, and nor is a misspelled label that enough copies share.
- Keeping extra fields also keeps a leftover or a misspelled path, so read the list of what was kept.

**Take care with these as well.**
- Leave out a machine that couldn't be read. Given with no fields, it votes to delete everyone else's.
- A second comparison after patching may find more.
- A patch doesn't check which machine it's applied to, so go by its group's `names`.

## How long it takes

The time grows with the number of copies times the number of different paths among them. These times are for 400 copies, and were measured by hand.

- With 5,000 settings each, and 20,000 stray paths among them, comparing takes about 1.5 seconds. With every path declared the same by two labels, it takes about 6.
- If each has 3,000 paths that no other has, it takes about a minute. Ignore those, and it takes under a second. Don't declare them unique, or each finding names the 399 copies that lack it.
- Labels multiply the time. With 50,000 paths that two copies have each, it took 0.4 seconds with no labels, and 6 with 40.
- Each path is tried against the patterns in turn, so 200 of those ahead of the one that ignores 1.2 million paths add about 9 seconds.

## Use it in your own proofs

Stet can prove `claim never panics` on a function that calls `compare`, and claims about the report, such as that it has a comparison for each copy. It proves what those need of the package again in your project, which can take a minute or two. It doesn't accept `must not panic` in code that calls `compare`, so write that claim instead. A few of the package's indexes and sums are still tested at run time, though they're proved never to fail.
