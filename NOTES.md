# Notes

## Open questions about the spec
None.

## Rules that must always hold
1. Every record is counted as used or listed as excluded with a reason, and never both.
2. Groups are called equivalent only when I stated a margin and the whole interval lies inside it. By ratio, they're equivalent exactly when I gave a margin and the ratio's whole interval is strictly between 1 / margin and the margin.
3. A pair is two records with the same key, one from each group. No record is in two pairs, and the package never guesses between candidates.
4. Groups too small or too constant to test get an explanation, and never a verdict. For both of Welch's tests, one constant group is enough.
5. The p values and intervals are the textbook's, whatever the units or the order of my records.
6. A verdict never rests on a number that is infinite or NaN.
7. Welch's analysis never gives a verdict on groups past its limit, and the limit refuses no others. Groups are past it if there are seven or more, and 1/n² adds up to over one half, where n is a group's number of usable values.
8. Every number that `repeated` finds comes from the same subjects, each with exactly one usable record in every group. No such subject is left out, and no other is used even in part.
9. With two groups, `repeated` uses the same records as `paired`, and gives the same verdict, p and interval, apart from rounding.
10. Swapping the groups gives the reciprocal ratio and the same verdict and p, apart from rounding.
11. A comparison by difference, which is the default, has no ratio and excludes no value for its sign.
12. By ratio, there's no verdict if over a third of either group's finite values are zero or negative, and this limit refuses no others. Every finite value counts, whatever its key.
13. A printed ratio lies within its printed interval, and that interval bears out the verdict.

## Other rules
### Records
- A record gets the first reason that applies: no group, another group, no value, not finite, not positive (by ratio only), no key, an ambiguous key, and then no partner in `paired`, or an incomplete subject in `repeated`.
- A record with no usable value doesn't make its key ambiguous.
- Records that pass screening count as used even when the outcome is an explanation.

### Explanations
A call gives the first of these that applies. If it fits several groups or pairs, it names the first, in the order of the call's arguments or else of the records.

1. `:too_few_groups`, which is also what comparing a group with itself gets.
2. `:too_few_values`, `:too_few_pairs` or `:too_few_subjects`.
3. `:too_many_not_positive`.
4. `:constant_groups`, `:constant_differences`, `:constant_ratios` or `:constant_pair`.
5. `:constant_group`.
6. `:groups_too_small`.
7. `:out_of_range` or `:ratio_out_of_range`. But a group whose own standard deviation overflows comes before 4, 5 and 6, and before a later group's `:too_few_values`. Differences that overflow come before the `:constant_pair` of a later pair.

Two rules say when those apply:
- **Constant.** Values are constant if their standard deviation is at most ten machine epsilons of the largest value that they're judged beside.
  - `unpaired` and `anova` need one group that isn't constant beside the largest value of all. Welch's tests also judge each group beside its own largest value.
  - `paired` and `repeated` judge each pair of groups' differences beside the largest value of those two groups.
  - By ratio, the values are the logarithms, and their largest counts as at least 1. A logarithm near 0 still carries its value's rounding, so rules 4 and 5 would otherwise fail for values near 1.
- **Out of range.** Any result that floating point can't hold stops a verdict. By ratio, that includes a geometric SD, and an end of the ratio's interval with the groups in either order. The one exception is in `anova`: if only the interval of a pair other than `widest` overflows, it keeps its verdict, which isn't equivalent, and `pairs()` fails. `repeated` prints its pairs, so it makes no such exception.

### Numbers
- Fisher's analysis judges every pair by the spread of all the groups, so a pair of constant groups in it still gets a verdict.
- If means tie at either end, `widest` takes the smallest of the tied groups, then the one that varies most, then the first by name. Means tie only when they tie as floats, so other units can round a tie apart and change `widest`, but not the analysis's verdict.
- Cohen's d is in units of the two groups' pooled standard deviation, or all the groups' in Fisher's analysis, or the differences' in a paired test. Hedges' g is d times 1 - 3 / (4 df - 1), so it's always 0 for two pairs.
- Omega squared is reported as it comes out, even below zero.

### Printed text
- Only the printed text is rounded. Verdicts use the full numbers. An interval's end or a p value gets more digits if rounding would carry it onto or over zero, the margin or its level. So does a number that would round to infinity, or a confidence to 100%.
- The line for the two one-sided tests always ends with its bar, without rounding noise. The printed p is under the bar exactly when the verdict is equivalent, even where the margin is on the interval's end and noise puts the full p on the other side.
- `repeated` prints a pair's verdict as one word, since the first line gives the margin.
- By ratio, a comparison's `margin` is the factor that I gave, and prints in full. The ratio and both ends print to the same number of significant digits: the fewest, from four up, at which neither end rounds onto or over 1, the margin or 1 / margin. An end that's exactly on one of those stays on it.
- A group's geometric mean and SD share their own number of digits: the fewest, from four up, at which an SD over 1 doesn't round to 1. So 123456 is usually 123500, and trailing zeros are dropped. If one of the numbers that share their digits would round to infinity, the others get more digits with it.
- A group printed alone, and `difference_text()`, read as they do in the report.
