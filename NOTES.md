# Notes

## Open questions
None.

## Rules that must always hold
1. The baseline plus a copy's recorded differences rebuilds that copy exactly. So a difference that gets no patch is still recorded.
2. A value is called usual only if it reaches the chosen majority, and a patch only changes a field to its usual value. Where there is none, no correction is proposed.
3. A missing field is never taken for an empty one, nor an empty one for a missing one.
4. Copies are in the same group exactly when they have the same deviations, and the group's patch corrects each of them.
5. The order in which I list copies, fields or labels doesn't change what is found.
6. No undeclared path is patched on more than half of a cohort, whatever `majority` is. If more than half of my region or my role departs from the baseline there, none of it is patched.
7. No patch changes my value at an undeclared path, even if it's missing, if the chosen majority of all the copies hold it, or if it's my cohort's usual one by any label that explains the path.
8. No patch touches a path that I ignore or declare unique, or one where every copy has a value of its own, as with a host name.
9. At a path declared the same, a copy is patched exactly when it lacks its peers' usual value, and to that value.
10. A declaration affects only the paths that it matches.
11. A typo never passes for a clean fleet: a declaration is listed as a slip if no copy's path goes by it, or if its labels give none of my machines enough peers.
12. A field is only recorded as kept if `keep_extra_fields` is on, and it still has its value after its copy's patch. The option adds no correction, and drops or changes none that writes a value, even an empty one.
13. A patch that I save and read back does exactly what the original does.

## Other rules
- A copy that lacks a label is in no cohort for it, and an empty label is a value like any other. To use a flag as a label, give it to every copy, as "yes" or "no".
- A copy that lacks its usual value is one of a label's exceptions, and counts as departing when cohorts are set apart, even if it's left alone or its field is kept.
- If labels that explain a path have equally few exceptions, it follows the one with the fewest usual values to list, and then the first by name.
- A single copy is its own baseline, except at declared paths, where it has no usual value, and each declaration that paths are the same is a slip. No copies give a report with no findings, in which every declaration is a slip.
- A path that no copy has gets no finding, even if a pattern spells it out. If it's undeclared, it's usually missing. If it's declared the same, it's usually missing for each set of peers that's large enough, and has no usual value for other labels.
- A finding gives the labels that it was declared the same by in byte order, without repeats, and lists its sets of peers in the byte order of their values for those. A slip is listed just as it was given.
- Labels are listed in byte order, and groups of the same size by their names. A rebuilt copy's fields may be in another order than the original's.
- A finding's counts have the commonest value first. Values with equal counts are in the byte order of their quoted text, closing quote included, and a missing one is last. So "a b" is before "a", which is before "a#". src/polls.stet says how escapes sort.
- The cohorts that are set apart are listed by label and then by value, in byte order. A copy that's in several has the first one's label as its reason.
- What's escaped in printed text is line breaks, control characters, direction marks, invisible characters and odd spaces. src/quoting.stet lists the last two, which include an emoji's joiners and variation selectors. A correction's path has no quotes if it's one word with nothing to escape.
