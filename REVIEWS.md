# Reviews

## 2027-01-07, at a22480a
**No bug found.**

### What I tried
All but the last were run from separate programs that added the package as README.md says.
- 16,000 random calls of all four tests, on both scales, against a 70-digit model that shares no code with the package. They had shuffled records, many ties, gaps, repeated keys, offsets up to 1e13 and units from 1e-200 to 1e200. Every exclusion, refusal and verdict agreed. So did the numbers of the 14,281 that got a verdict, to 7 digits or more, and 5 by ratio.
- 200,000 calls on the ends of floating point, of confidence and of the margin. None panicked, or gave a NaN or an infinity.
- Ten million records with integer, tuple and text keys, keys 2³² apart, and one key for all. Also a million groups, and groups of 2,139 sizes. None took over five seconds.
- README.md's three examples, which print what it shows.
- Three million random points of the t and F distributions, with up to 65 million degrees of freedom. All converged, and were consistent with each other.

### For the owner to decide
Each of these follows the ticket, README.md or NOTES.md, but could hurt a user. The worst is first.

1. **Should Welch's t test warn about a group of 2 or 3?** On 10,000 draws from one normal population, `unpaired` called groups of 2 and 30 different 13% of the time at 95% confidence, and groups of 3 and 30 7.6% of the time. That's the textbook's test, but README.md warns only about Welch's analysis. There, one group of 2 beside seven of 30 is inside the limit, and was called different 15% of the time.
2. **Should a verdict by ratio stand when most of one group is zero?** a = [0, 0, 0, 0, 0, 0, 98, 100, 102] and b = [97, 99, 100, 101, 103, 98, 102, 100, 100] are "equivalent within a factor of 1.25" by `unpaired`, though a's mean is a third of b's. README.md warns of it, and the text counts the six zeros. But it doesn't say that they all came from a, and a caller who reads only `verdict` sees nothing.
3. **Should the printed ratio get more digits when its interval does?** `paired` by ratio on a = [1.0003, 2.0005, 3.0008, 4.0011, 5.0013] and b = [1, 2, 3, 4, 5] prints "different" over "a / b = 1, 95% CI [1.0002, 1.0003]". With a = [12.4981, 24.9963, 37.4942, 49.9925], b = [10, 20, 30, 40] and a margin of 1.25, it prints "equivalent" over "a / b = 1.25, 95% CI [1.2498, 1.2498]". Both ratios read as outside their intervals, and against the verdict. The ticket gives extra digits only to the ends. The fields are right.
4. **Should Student's test accept a constant group?** With `variances: :equal`, thirty readings of exactly 5 against [5.1, 5.3] are different with p = 1.14e-11, though all that's known of the noise comes from two values. Against [4.9, 5.1] they're equivalent within ±0.1. NOTES.md allows it, and the text shows "SD 0".
5. **Should `:out_of_range` be worded differently by ratio?** `paired` on a = [10, 2000] and b = [50, 6], at a confidence of 0.999, says "use other units". No units can help, since it's the ratio's interval that overflows. More pairs or a lower confidence would.
6. **Does ratio have to work on values that agree to 13 digits?** Take 9192631770 plus [0, 2, 4, 1, 3] ten-thousandths, against the same plus [3, 5, 7, 4, 6]. By ratio, `unpaired` says that no group varies. Divided by 2³³, the same values are different with p = 0.0171, as they are by difference. So units can matter there, since NOTES.md judges "constant" on the logarithms.
