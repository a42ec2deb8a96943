# Notes

## Open questions
None.

## Rules that must always hold
1. No weight is lost or made up. The centroids add up to exactly what was received, and every answer takes in all of it.
2. The minimum and the maximum are exactly the lowest and the highest number received.
3. No percentile or share, and no bound of a percentile, a share or a count, ever falls as the percent or the value rises.
4. Neighboring centroids merge only when the size limit at their rank allows it, so the rarest values are never blurred.
5. No percentile or average, and no bound of one, is NaN or outside the range of the numbers received.
6. A call that fails leaves the digest as it was. That includes a shrink that even compression 1 can't fit.
7. A centroid calls itself exact only if all its numbers are equal.
8. A digest stays small through adds and merges, however small those are: its size grows only with the logarithm of its weight.
9. Bounds hold both the estimate and the true answer, whatever the order of adds, merges, shrinks and saves. So "met" and "missed" are never wrong. Only a true share or average may be outside them, and only by rounding in its last digits, however many the numbers are. For the tiniest floats, that's at most two steps between floats.
10. A digest that has just been shrunk has no more centroids than was asked for, and shrinking it again to the same number changes nothing.
11. The mean doesn't drift as numbers pile up, however far from zero they are, and whatever the compression. It's within 0.25% of their range, or two steps between floats if that's more, and one more step for each trip through a saved form. Only merged numbers that are all below 1e-290 in size may be rougher.

## Other rules
- 0.0 and -0.0 count as the same number.
- A number that's heavier than the size limit stays as one exact centroid, and is never split.
- Ranges have no say in which centroids merge.
- A call with two problems names the one that README.md lists first. So a NaN is refused even with a weight of 0.
- A merge keeps the compression of the digest that's merged into. It refuses a digest with a lower one, even if that's empty.
- A merge puts off its fold while what's waiting is under an eighth of the digest's centroids.
- A shrink to fewer than 2 centroids is refused, even if the digest is empty. One that has work to do merges the centroids that the digest lists, in a single pass.
- Asking a digest for a summary or its centroids doesn't change it. One that's written and read back has had its buffer folded, so its later estimates can differ from the original's.
- A centroid of weight 1 from outside is answered for as an exact one, however it's marked.
- The mean of a range with no width is the percentile there, so `top_mean(0)` is the maximum.
- A question's bounds have the same arguments, edges and refusals as its estimate.
- The value in a share, a count or a target may be infinite.
- A target is judged exactly at any weight, and 0% is always met.
