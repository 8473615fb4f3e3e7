# Notes

## Open questions
- **What if a label explains a path, but for a few copies?** SPEC.md only speaks of differences that a label "fully explains". Taken strictly, one European machine with the American time server would stop `region` from explaining the path, and the 99 that are right would be patched to the American value. So a label still counts when it accounts for the chosen majority of the differences. The baseline then says how many exceptions there are, and 0 means that the label explains the path fully. The cost is that if 8 of a rack's 10 machines have the same mistake, and `rack` is a label, the mistake can be taken for that rack's usual value.
- **A majority of which copies?** Of all of them, or for a path that follows a label, of those with the same value of that label. Copies that lack the path are counted, so it can be usual for a path to be missing.

## Rules that must always hold
1. The baseline plus a copy's recorded differences rebuilds that copy exactly.
2. A value is called usual only if it reaches the chosen majority.
3. A patch only changes a field to its usual value. Where there is none, no correction is proposed.
4. A missing field is never taken for an empty one, nor an empty one for a missing one.
5. What sets my region or my role apart isn't "corrected", and nor is my host name.
6. Copies are in the same group exactly when they have the same deviations, and the group's patch corrects each of them.
7. The order in which I list copies, fields or labels doesn't change what is found.
