# Notes

## Open questions about the spec
- **Which interval decides equivalence?** We use the one that's reported, 95% by default, so a reader can check the verdict by eye. The customary "two one-sided tests at 5%" use a 90% interval, which a caller gets with `confidence: 0.90`.
- **What if an interval leaves out zero and also lies inside the margin?** We say equivalent, since the caller has stated that so small a difference doesn't matter. The p value still shows it.
- **What is "the difference" among three or more groups?** We give the highest mean minus the lowest, and every other pair on request. Equivalence needs every pair's interval inside the margin.
- **Should analysis of variance use the pairing key?** We take it to be one-way, on independent groups. There's no repeated-measures test.

## Rules that must always hold
1. Every record is counted as used or listed as excluded with a reason, and never both.
2. Groups are called equivalent only when I stated a margin and the whole interval lies inside it.
3. A pair is two records with the same key, one from each group. No record is in two pairs, and the package never guesses between candidates.
4. Groups too small or too constant to test get an explanation, and never a verdict.
5. The p values and intervals are the textbook's, whatever the units or the order of my records.
6. A verdict never rests on a number that is infinite or NaN.
