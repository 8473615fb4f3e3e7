# Reviews

Each review is of the commit that it names. The bug below has since been fixed, and the owner has settled the other points. README.md says what holds today.

## 2027-01-07, of commit 2e255d2

I found one bug, in proving a caller's code. I found no wrong report, lost data or panic.

### Bug: a caller's claims about `compare` can't be proved

**Input.** Make a project with `stet new . tool empty`, add the package with `stet add DIR local/oddones`, and run `stet prove` on this src/main.stet:

```stet
import local/oddones { Record }

fn count(copies: [Record]) -> Int {
  claim never panics

  report = oddones.compare(copies) catch _ { return 0 }
  report.groups.size
}

fn main() { Console.print("{count([])}") }
```

**The right answer.** It passes. README.md says that Stet "does prove `claim never panics` on the function that makes the call", and offers that as the way around `must not panic`. The same caller passes with the package as it was at 28cce8f, which added that sentence.

**What it did.** `stet prove`, `stet prove --thorough` and `stet release` all fail, so no release is built:

```text
deps/local.oddones/src/baselines.stet:308: not proved: its proof doesn't get past `divide`, and Stet can't say why.
```

An ordinary claim fails in the same way: return `report.comparisons.size`, and claim `result == 0 or result == copies.size`. With no claim the caller is released, and `stet prove deps` and slow/importer.sh pass. It already failed at c88515a, before extra fields could be kept. I've changed README.md to say that this fails, so put its sentence back with the fix.

### For the owner to decide

These follow the rules as they're written, but could hurt a user. Each has 400 copies, and the default options unless it says otherwise.

1. **An extra field is still removed at a path that's declared the same.** With `keep_extra_fields` on and `*` declared the same, the one copy with `trace.level` = "3" is patched "3" -> missing. The ticket keeps any extra field "that a patch would remove today", and rule 11 removes it. This is the open question in NOTES.md.
2. **A misspelled label can pass for a clean fleet, if one copy has the same misspelling.** Declare `root` the same by `regoin`, which only n000 has. n007 has "yes" and the rest "no". There's no group and no slip, and all 400 are recorded as `:no_majority`. The same goes for a label that names each copy. Should a declaration be a slip if it gives no copy enough peers?
3. **A copy that has no usual value at a path, and lacks it, has no difference there.** Declare `*` the same by `role`. n020 has no `role`, and lacks `fw`, which the other 399 have as "on". It's in no group and has no differences, just like a healthy copy. Only the counts show that some copy lacks `fw`.
4. **One of two databases that agree can be patched.** `ntp` follows `region`, and both databases have "db". If both have a region, their role is set apart. If one lacks that label, the other is patched "db" -> "us". README.md's limits say that what a whole cohort shares gets no patch.
5. **Kept fields can hide a mistake.** With the option on, one copy with `ssh.root` = "yes", where no other has the path, is in no group. A copy with `lgo` in place of `log` gets `log` added, and keeps `lgo`.
6. **Paths that only one copy has are costly, whether or not they're kept.** With 3,000 on each copy, comparing took 15 s, against 0.4 s with them ignored. With 500 on each, declared unique, it took 8 s and 4.5 GB.
7. **Invisible characters aren't escaped.** A value that ends in a zero-width space prints so that its correction looks like `"info" -> "info"`.

The limits that the owner settled in earlier tickets behave as README.md says. The sharpest is that a mistake can spread: with racks of 10, `root` = "yes" on four whole racks and on 9 of a fifth, and `majority` 90, that rack's healthy machine is patched "no" -> "yes".

### What I tried

All of it went through a caller in a new project.

- 20,000 random fleets of 0 to 100 copies, in shuffled order, against a model that I wrote in Python. They had ties, missing and empty labels and values, odd text, `majority` from 50 to 100, the largest `min_cohort_size`, all three kinds of declaration, and the option on and off. Every finding, reason, group, slip and order agreed, and so did each copy once rebuilt, and once patched twice.
- About 25 fleets of 400 with known answers, for the limits in README.md, the edge between 100 and 101 extra fields, and a repeated name.
- Times. With 400 copies, each of these took under a second: 5,000 paths with 40 labels, 300 groups with large patches, and values of 200 KB. 100,000 copies in cohorts of two, with 20 paths, took 5 s.
- In a scratch clone, an endless loop in printing, another in `Patch.apply`, and a panic in printing. `stet prove` refused each.

## 2027-01-07, of commit f5aaf2d

This second review looked where the one above didn't, and found no new bug. The bug above is still open: its caller fails `stet prove` with the same message.

### For the owner to decide

These break no written rule, but could hurt a user. Each has 400 copies and the default options.

1. **Mistakes in a small region can get a healthy machine elsewhere patched to a wrong value.** `ntp` should be each copy's `region`. There are 196 us web servers, 196 eu databases, one eu web server, six ap caches and one ap bastion. One cache and the bastion have "bad". That leaves ap with no majority, so all seven count as exceptions to `region`, and `role` wins with three. The eu web server is patched "eu" -> "us", though all 197 eu machines agree, and the next comparison has no groups. With just the cache wrong, only it is patched. Declaring `ntp` the same by `region` spares the web server. Should a copy be spared if its whole cohort agrees, by another label that explains the path too?
2. **Comparing again after patching can give new patches, or undo one.** In the fleet above, replace a us web server and a database by two healthy us machines, each with a role of its own. The first round patches the eu web server "eu" -> "us", and the second "us" -> "eu". README.md doesn't say that one round may not be enough.
3. **A machine that couldn't be read still votes, if it's given with no fields.** With 100 such copies, a machine with `root` = "yes" among 299 with "no" is in no group. With 299 there are no groups at all. With 300, the other hundred's patches delete every field that they have, including their host names. It's settled that copies which lack a path are counted, but README.md could say to leave these out.
4. **A report, a baseline, a comparison or a patch can't be saved as it is.** A caller's `data Saved { report: Report }` with `Saved is json.Json` doesn't compile: "`Value` has the line `is Shown`, so it could be written as its text or as its parts". Nor does it with `bytes.Bytes`, and `oddones.Value is json.Json` is refused too. To approve a patch now and apply it later, or send it to its machines, callers have to convert it to types of their own, and keep missing apart from empty themselves. Records, options and declarations can be saved.
5. **Labels multiply the time, and README.md only names copies and paths.** With 50,000 paths, each on just two copies, comparing took 0.5 s with no labels, 7.5 s with 40 and 40 s with 150. With 600,000 such paths, it took 18 s with none and 100 s with 40.
6. **Two different mistakes in a cohort of two excuse each other.** Label the machines by failover `pair`. One pair has `log` = "debug" and "trace", and the other 398 have "info". The pair is set apart, and there are no groups. README.md's limit for a cohort of two is about a mistake that both share.
7. **A mix-up isn't always refused.** If a us machine and an eu machine both lack `ntp`, the us group's patch applies to the eu machine with no `Conflict`, and gives it the us value. And `rebuild`, given a later report's baseline, returns values that the copy didn't have when it was compared.

### What I tried

All but the last went through a caller in a new project.

- Comparing and patching until no group was left, on 2,000,000 random fleets of 4 to 33 copies, with two labels that mostly go together. All settled within three rounds, with no conflict. About 1% needed more than one round, and 11 had a patch undone.
- 2,000 random fleets read from JSON, with declarations, and text such as NUL, a byte-order mark, emoji and `__proto__`. A native build that compared them in eight tasks, a JavaScript build and a WebAssembly build gave the same reports, rebuilt copies and patched copies, byte for byte. Options that are out of range in JSON are refused, with no panic.
- A patch that adds, changes and removes a field, on all 64 ways that those fields could since have become missing, empty or one of two other values. It applied in full or changed nothing, as it should.
- A caller's `stet test` with 5,000 paths, its `stet release`, and `stet prove` under `must terminate` and under `must only panic explicitly`. All pass, and so do a caller's claims about `Patch.apply` and `rebuild`.
- Times. With 400 copies, each of these took under 3 s: a declaration for each of 5,000 paths, peers by ten labels, values of 1 MB, and a pattern with 1,000 stars against paths of 100 KB. Far beyond hundreds of copies, the time grows with their square if many cohorts are set apart: in pairs, with a quarter set apart at 100 paths, 20,000 copies took 2 s and 80,000 took 31 s.
- `stet release` of the package, in a scratch clone. It passes.
