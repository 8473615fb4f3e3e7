# Reviews

## 2027-01-07, of commit 2e255d2

I found one bug, in proving a caller's code. I found no wrong report, lost data or panic.

### Bug: a caller's claims about `compare` can't be proved

**Input.** Make a project with `stet new . tool empty`, add the package with `stet add DIR local/oddones`, and run `stet prove` on this src/main.stet:

```stet
import local/oddones { Record }

fn count(copies: [Record]) -> Int {
  claim never panics

  report = oddones.compare(copies) catch _ { return 0 }
  report.groups.size
}

fn main() { Console.print("{count([])}") }
```

**The right answer.** It passes. README.md says that Stet "does prove `claim never panics` on the function that makes the call", and offers that as the way around `must not panic`. The same caller passes with the package as it was at 28cce8f, which added that sentence.

**What it did.** `stet prove`, `stet prove --thorough` and `stet release` all fail, so no release is built:

```text
deps/local.oddones/src/baselines.stet:308: not proved: its proof doesn't get past `divide`, and Stet can't say why.
```

An ordinary claim fails in the same way: return `report.comparisons.size`, and claim `result == 0 or result == copies.size`. With no claim the caller is released, and `stet prove deps` and slow/importer.sh pass. It already failed at c88515a, before extra fields could be kept. I've changed README.md to say that this fails, so put its sentence back with the fix.

### For the owner to decide

These follow the rules as they're written, but could hurt a user. Each has 400 copies, and the default options unless it says otherwise.

1. **An extra field is still removed at a path that's declared the same.** With `keep_extra_fields` on and `*` declared the same, the one copy with `trace.level` = "3" is patched "3" -> missing. The ticket keeps any extra field "that a patch would remove today", and rule 11 removes it. This is the open question in NOTES.md.
2. **A misspelled label can pass for a clean fleet, if one copy has the same misspelling.** Declare `root` the same by `regoin`, which only n000 has. n007 has "yes" and the rest "no". There's no group and no slip, and all 400 are recorded as `:no_majority`. The same goes for a label that names each copy. Should a declaration be a slip if it gives no copy enough peers?
3. **A copy that has no usual value at a path, and lacks it, has no difference there.** Declare `*` the same by `role`. n020 has no `role`, and lacks `fw`, which the other 399 have as "on". It's in no group and has no differences, just like a healthy copy. Only the counts show that some copy lacks `fw`.
4. **One of two databases that agree can be patched.** `ntp` follows `region`, and both databases have "db". If both have a region, their role is set apart. If one lacks that label, the other is patched "db" -> "us". README.md's limits say that what a whole cohort shares gets no patch.
5. **Kept fields can hide a mistake.** With the option on, one copy with `ssh.root` = "yes", where no other has the path, is in no group. A copy with `lgo` in place of `log` gets `log` added, and keeps `lgo`.
6. **Paths that only one copy has are costly, whether or not they're kept.** With 3,000 on each copy, comparing took 15 s, against 0.4 s with them ignored. With 500 on each, declared unique, it took 8 s and 4.5 GB.
7. **Invisible characters aren't escaped.** A value that ends in a zero-width space prints so that its correction looks like `"info" -> "info"`.

The limits that the owner settled in earlier tickets behave as README.md says. The sharpest is that a mistake can spread: with racks of 10, `root` = "yes" on four whole racks and on 9 of a fifth, and `majority` 90, that rack's healthy machine is patched "no" -> "yes".

### What I tried

All of it went through a caller in a new project.

- 20,000 random fleets of 0 to 100 copies, in shuffled order, against a model that I wrote in Python. They had ties, missing and empty labels and values, odd text, `majority` from 50 to 100, the largest `min_cohort_size`, all three kinds of declaration, and the option on and off. Every finding, reason, group, slip and order agreed, and so did each copy once rebuilt, and once patched twice.
- About 25 fleets of 400 with known answers, for the limits in README.md, the edge between 100 and 101 extra fields, and a repeated name.
- Times. With 400 copies, each of these took under a second: 5,000 paths with 40 labels, 300 groups with large patches, and values of 200 KB. 100,000 copies in cohorts of two, with 20 paths, took 5 s.
- In a scratch clone, an endless loop in printing, another in `Patch.apply`, and a panic in printing. `stet prove` refused each.
