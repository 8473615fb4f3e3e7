# Notes

## Open questions
None.

## Rules that must always hold
1. The baseline plus a copy's recorded differences rebuilds that copy exactly. So a difference that gets no patch is still recorded.
2. A value is called usual only if it reaches the chosen majority.
3. A patch only changes a field to its usual value. Where there is none, no correction is proposed.
4. A missing field is never taken for an empty one, nor an empty one for a missing one.
5. At an undeclared path, what sets my region or my role apart isn't "corrected", if it's a cohort and more than half of it departs from the baseline. Nor is my host name, declared or not, if every copy has its own.
6. Copies are in the same group exactly when they have the same deviations, and the group's patch corrects each of them.
7. The order in which I list copies, fields or labels doesn't change what is found.
8. At an undeclared path, no patch changes a value that the chosen majority of all my machines hold. That value may be missing.
9. No undeclared path is patched on more than half of a cohort, whatever `majority` is.
10. No patch touches a path that I ignore or declare unique.
11. At a path declared the same, a copy is patched exactly when it lacks its peers' usual value, and to that value.
12. A path that no declaration matches gets exactly the finding, differences and corrections that it gets with no declarations.
13. A typo never passes for a clean fleet: a declaration is listed as a slip if no copy's path goes by it, or if its labels give none of my machines enough peers. Enough peers with no majority are no slip.
14. With `keep_extra_fields` off, which is the default, no field is recorded as kept, and the option costs no time.
15. Turning it on never adds a correction, and never drops or changes one that writes a value, even an empty one.
16. After a copy's patch is applied, each field that was recorded as kept still has its value.
17. At an undeclared path, no patch changes a copy's value if that's its cohort's usual one, by any label that explains the path. That value may be missing.
18. A patch that I save and read back does exactly what the original does, and missing stays distinct from empty.

## Other rules
- A copy that lacks a label is in no cohort for it, and an empty label is a value like any other. To use a flag as a label, give it to every copy, as "yes" or "no".
- Where a path follows a label, a copy has no usual value there if it's in no cohort, or if its cohort has no majority. Its value is recorded, and isn't corrected. If it has the path, the reason is `:no_majority`, even if it holds the majority value of all the copies.
- Such a copy has no say in whether its other cohorts are set apart. That takes more than half of the rest of the cohort, and if fewer than `min_cohort_size` are left, more than half of that number.
- A copy that holds the majority value of all the copies, and not its cohort's usual value, is one of the rule's exceptions, and counts as departing when cohorts are set apart. If it's in a cohort that's set apart there, that's its reason.
- A copy that another label spares is still one of the rule's exceptions, and counts as departing when cohorts are set apart. Its reason is only `:usual_by` if it would otherwise be corrected, or have its field kept.
- A path follows one label at most. The one with the fewest exceptions wins, then the one with the fewest usual values to list, then the first by name. For a value that depends on two labels, the caller can declare it the same by both.
- Differences that aren't corrected don't split a group.
- An undeclared path that few copies have is usually missing, so their patches remove it, unless their cohort is set apart or `keep_extra_fields` is on. That includes a path whose name is particular to one machine.
- A field is extra if a copy has it, even empty, where that copy's usual value is missing. With `keep_extra_fields` on, one that a patch would remove from an undeclared path is recorded as `:kept_extra`, and is no deviation. Every other difference keeps its reason.
- The findings are the same with that option on or off. So a kept field still counts as an exception to a label's rule, and as departing when cohorts are set apart.
- A single copy is its own baseline, except at declared paths, where it has no usual value, and each declaration that paths are the same is a slip. No copies give a report with no findings, in which every declaration is a slip.
- A path that no copy has gets no finding, even if a pattern spells it out. If it's undeclared, it's usually missing. If it's ignored or declared unique, it has no usual value. If it's declared the same, it's usually missing for each set of peers that's large enough, and has no usual value for other labels.
- A finding gives the labels that it was declared the same by in byte order, without repeats, and lists its sets of peers in the byte order of their values for those. A slip is listed just as it was given.
- If a declaration is given twice, no path goes by the second, so that one is a slip.
- A copy that lacks an ignored or unique path records no difference there.
- Paths, labels and a group's names are listed in byte order, and groups of the same size by their names. Comparisons are in the order that the copies were given. A rebuilt copy's fields may be in another order than the original's.
- The cohorts that are set apart are listed by label and then by value, in byte order. A copy that's in several has the first one's label as its reason.
- A patch can be applied twice.
- When a value, a correction or a failure is printed, its text is quoted as in JSON, with line breaks, control characters, direction marks, invisible characters and odd spaces escaped. src/quoting.stet lists the last two, which include an emoji's joiners and variation selectors. A correction's path has no quotes if it's one word with nothing to escape.
