# Reviews

None of the questions below is still open. The owner had 1, 2, 3, 5 and 7 mended, and settled the others as the package stands.

## 2027-01-07, at a22480a
**No bug found.**

### What I tried
All but the last were run from separate programs that added the package as README.md says.
- 16,000 random calls of all four tests, on both scales, against a 70-digit model that shares no code with the package. They had shuffled records, many ties, gaps, repeated keys, offsets up to 1e13 and units from 1e-200 to 1e200. Every exclusion, refusal and verdict agreed. So did the numbers of the 14,281 that got a verdict, to 7 digits or more, and 5 by ratio.
- 200,000 calls on the ends of floating point, of confidence and of the margin. None panicked, or gave a NaN or an infinity.
- Ten million records with integer, tuple and text keys, keys 2³² apart, and one key for all. Also a million groups, and groups of 2,139 sizes. None took over five seconds.
- README.md's three examples, which print what it shows.
- Three million random points of the t and F distributions, with up to 65 million degrees of freedom. All converged, and were consistent with each other.

### For the owner to decide
Each of these follows the ticket, README.md or NOTES.md, but could hurt a user. The worst is first.

1. **Should Welch's t test warn about a group of 2 or 3?** On 10,000 draws from one normal population, `unpaired` called groups of 2 and 30 different 13% of the time at 95% confidence, and groups of 3 and 30 7.6% of the time. That's the textbook's test, but README.md warns only about Welch's analysis. There, one group of 2 beside seven of 30 is inside the limit, and was called different 15% of the time.
2. **Should a verdict by ratio stand when most of one group is zero?** a = [0, 0, 0, 0, 0, 0, 98, 100, 102] and b = [97, 99, 100, 101, 103, 98, 102, 100, 100] are "equivalent within a factor of 1.25" by `unpaired`, though a's mean is a third of b's. README.md warns of it, and the text counts the six zeros. But it doesn't say that they all came from a, and a caller who reads only `verdict` sees nothing.
3. **Should the printed ratio get more digits when its interval does?** `paired` by ratio on a = [1.0003, 2.0005, 3.0008, 4.0011, 5.0013] and b = [1, 2, 3, 4, 5] prints "different" over "a / b = 1, 95% CI [1.0002, 1.0003]". With a = [12.4981, 24.9963, 37.4942, 49.9925], b = [10, 20, 30, 40] and a margin of 1.25, it prints "equivalent" over "a / b = 1.25, 95% CI [1.2498, 1.2498]". Both ratios read as outside their intervals, and against the verdict. The ticket gives extra digits only to the ends. The fields are right.
4. **Should Student's test accept a constant group?** With `variances: :equal`, thirty readings of exactly 5 against [5.1, 5.3] are different with p = 1.14e-11, though all that's known of the noise comes from two values. Against [4.9, 5.1] they're equivalent within ±0.1. NOTES.md allows it, and the text shows "SD 0".
5. **Should `:out_of_range` be worded differently by ratio?** `paired` on a = [10, 2000] and b = [50, 6], at a confidence of 0.999, says "use other units". No units can help, since it's the ratio's interval that overflows. More pairs or a lower confidence would.
6. **Does ratio have to work on values that agree to 13 digits?** Take 9192631770 plus [0, 2, 4, 1, 3] ten-thousandths, against the same plus [3, 5, 7, 4, 6]. By ratio, `unpaired` says that no group varies. Divided by 2³³, the same values are different with p = 0.0171, as they are by difference. So units can matter there, since NOTES.md judges "constant" on the logarithms.

## 2027-01-07, a second review, at 1ed8108
**No bug found.** I looked where the review above didn't, from separate programs that added the package.

### What I tried
- The printed text of 207,000 calls of all four tests, against their fields. Most had a margin on or beside an interval's end, or a level beside p. The rounding was right, and the printed intervals and p values bore out the verdicts.
- The same calls shuffled, and the t tests swapped. Shuffling changed no verdict. Swapping changed no p, and changed a verdict only by ratio, with a margin copied from the interval's end to its last digit. The ticket allows that.
- Analyses built from a known answer, from 2 groups of 500,000 to 200,000 groups of 2. F, p and the widest interval matched numerical integration to 12 digits.
- True differences exactly on the margin. With groups of 12, each of the four tests called them equivalent at most about 2.5% of the time, as it should.
- Dates, decimals, Bools, records, recursive variants and borrowed text as groups or keys, and 200 calls at once. `stet release` passed on README.md's examples, and on three programs with such types.
- 20,000 calls built as JavaScript, which printed exactly what the native build did.
- A million records in `repeated` and `paired`, shuffled or spanning 500 powers of ten. `repeated` took about as long or less.

### For the owner to decide
These follow the tickets, README.md or NOTES.md too. The worst is first.

7. **Should README.md give a higher false rate for Welch's analysis?** Its highest is 14%. In 10,000 draws from one normal population, groups of 2, 2, 2, 30, 30 and 30 were called different 21% of the time, and 11% at a confidence of 0.99. The limit doesn't apply to six groups. This goes with question 1, whose groups of 2 and 30 were also called equivalent 6.2% of the time when they differed by exactly the margin, where 2.5% is expected.
8. **Should README.md warn about values that were rounded before the call?** The line for "constant" allows only for the rounding of the values themselves, so earlier rounding is tested as if it were noise. Take net weights that are all 0.1, each worked out as in 600.1 - 600. With tares of 600, 700, 300, 200, 800 and 900 in a, and 5, 10, 20, 30, 40 and 50 in b, `unpaired` says "different", with p = 0.015. And `paired` refuses [1.1, 40.1, 7.1] against [1, 40, 7] as constant, but gives p = 2.48e-11 if they were kept as F32s. A caller who reads only `verdict` sees nothing.
9. **Should one constant pair stop all of `repeated`?** A drug level that's 0 in everyone both before the dose and after washout gives `:constant_pair`, and no F test, however clear the rise between. Simulated ratings from 1 to 5, of six subjects at five visits, got no verdict 16% of the time. The ticket asks for this, and the text names the pair.
10. **Is "cautious" a strong enough warning for few subjects in many groups?** With 3 subjects at 20 visits, one of them three SDs higher, `repeated` found it in 2 of 6,000 trials. Fisher's analysis found it in 74% of such trials.
11. **Should `repeated` be quicker for thousands of groups when there's no margin?** Five subjects at 10,000 time points, which is 50,000 records, took 160 seconds and 570 MB. Fisher's analysis of as many took 0.04 seconds. README.md says how the time grows, but NOTES.md excuses only equivalence.
