# Notes

## Open questions about the spec
None.

## Rules that must always hold
1. Every record is counted as used or listed as excluded with a reason, and never both.
2. Groups are called equivalent only when I stated a margin and the whole interval lies inside it. By ratio, they're equivalent exactly when I gave a margin and the ratio's whole interval is strictly between 1 / margin and the margin.
3. A pair is two records with the same key, one from each group. No record is in two pairs, and the package never guesses between candidates.
4. Groups too small or too constant to test get an explanation, and never a verdict.
5. The p values and intervals are the textbook's, whatever the units or the order of my records.
6. A verdict never rests on a number that is infinite or NaN.
7. Neither of Welch's tests gives a verdict if any one group is constant.
8. Welch's analysis never gives a verdict on groups past its limit, and the limit refuses no others. Groups are past it if there are seven or more, and 1/n² adds up to over one half, where n is a group's number of usable values.
9. Every number that `repeated` finds comes from the same subjects, each with exactly one usable record in every group. No such subject is left out, and no other is used even in part.
10. With two groups, `repeated` uses the same records as `paired`, and gives the same verdict, p and interval, apart from rounding.
11. Swapping the groups gives the reciprocal ratio and the same verdict and p, apart from rounding.
12. A call without `scale` compares by difference. It has no ratio, and excludes no value for its sign.
13. By ratio, there's no verdict if over a third of either group's finite values are zero or negative, and this limit refuses no others. Every finite value counts, whatever its key.
14. A printed ratio lies within its printed interval, and that interval bears out the verdict.

## Other rules
- The reported interval, 95% by default, decides equivalence, even when it leaves out zero.
- `anova` is one-way, on independent groups, and uses no pairing key. Its difference is the highest mean minus the lowest.
- The F test alone decides whether an analysis that isn't equivalent is different, even if one pair clearly differs.
- Equivalence needn't be quick for thousands of groups. Every pair's interval is worked out.
- Every group needs two usable values, even where a pooled test could do with one. A paired test needs two pairs.
- In `anova`, a group that's too small stops the whole analysis, even if all its values are missing. It's never dropped.
- Values are constant if their standard deviation is at most ten machine epsilons of the largest value in the test. An unpaired test needs one group that isn't, and a paired test needs differences that aren't.
- By ratio, the rules about constant values apply to the logarithms, and their largest counts as at least 1. A logarithm near 0 still carries its value's rounding, so rules 4 and 5 would otherwise fail for values near 1.
- Welch's t test and Welch's analysis also need each group to vary, judged by that group's own largest value. `:constant_group` names the first that doesn't, unless `:constant_groups` applies. Student's test and the paired test accept a constant group.
- `:groups_too_small` comes after the explanations for too few values and for constant groups. It comes before `:out_of_range`, unless a group's own standard deviation overflows.
- `:too_many_not_positive` comes after the explanations for too few groups, values or pairs, and before the others. If both groups are over the limit, it names the call's first.
- Fisher's analysis needs one group that isn't constant. It judges every pair by the spread of all the groups, so a pair of constant groups in it still gets a verdict.
- `repeated` drops no group either, so a group with no usable record leaves it no subjects.
- `repeated` always applies the Greenhouse-Geisser correction. Each of its pairs is a paired t test by that pair's own differences, Bonferroni-adjusted for all the pairs. Its groups, pairs and `widest` have the order and the rule for ties that `anova`'s do.
- `repeated` gives the first explanation that applies: `:too_few_groups`, `:too_few_subjects` for under two, and `:constant_pair` for the first pair whose differences are constant beside the largest value of its own two groups. `:out_of_range` may come before the third. A constant group alone is fine.
- `repeated` prints every pair for up to five groups, and only the widest gap for more. A pair's verdict is printed as one word, since the first line gives the margin.
- Means tie only when they tie as floats. Other units can round a tie apart and change `widest`, but not the analysis's verdict.
- If means tie at either end, `widest` takes the smallest of the tied groups, then the one that varies most, then the first by name.
- Results that floating point can't hold get the explanation `:out_of_range`. Comparing a group with itself gets `:too_few_groups`.
- By ratio, `:constant_ratios` and `:ratio_out_of_range` take the place of `:constant_differences` and `:out_of_range`. You also get `:ratio_out_of_range` if a geometric SD overflows, or an end of the ratio's interval does with the groups in either order.
- If only the interval of a pair other than `widest` overflows, `anova` keeps its verdict, which isn't equivalent, and `pairs()` fails with `:out_of_range`. `repeated` prints its pairs, so it gives `:out_of_range` in place of a verdict, and its `pairs()` never fails.
- A record gets the first reason that applies: no group, another group, no value, not finite, not positive (by ratio only), no key, an ambiguous key, and then no partner in `paired`, or an incomplete subject in `repeated`.
- If a key is on two usable records of one group, all the usable records with that key are excluded. A record with no usable value doesn't make its key ambiguous.
- Records that pass screening count as used even when the outcome is an explanation.
- Cohen's d is in units of the two groups' pooled standard deviation, or all the groups' in Fisher's analysis, or the differences' in a paired test. Hedges' g is d times 1 - 3 / (4 df - 1), so it's always 0 for two pairs.
- Omega squared is reported as it comes out, even below zero.
- Only the printed text is rounded. Verdicts use the full numbers. An interval's end or a p value gets more digits if rounding would carry it onto or over zero, the margin or its level. So does a number that would round to infinity, or a confidence to 100%.
- The line for the two one-sided tests always ends with its bar, which is half of 1 - confidence, without rounding noise. The printed p is under the bar exactly when the verdict is equivalent, even where the margin is on the interval's end and noise puts the full p on the other side.
- By ratio, a comparison's `margin` is the factor that I gave, and prints in full. The ratio and both ends print to the same number of significant digits: the fewest, from four up, at which neither end rounds onto or over 1, the margin or 1 / margin. An end that's exactly on one of those stays on it. A group's geometric mean and SD share their own number of digits: the fewest, from four up, at which an SD over 1 doesn't round to 1. So 123456 is usually 123500, and trailing zeros are dropped. If one number would round to infinity, the others on its line get more digits with it. A group printed alone, and `difference_text()`, read as they do in the report.
