# Notes

## Open questions
None.

## Rules that must always hold
1. No weight is lost or made up: the centroids add up to exactly what was received.
2. The minimum and the maximum are exactly the lowest and the highest number received.
3. Asking for a higher percentile never gives a lower answer.
4. Neighboring centroids merge only when the size limit at their rank allows it, so the rarest values are never blurred.
5. No percentile or average, and no bound of one, is NaN or outside the range of the numbers received.
6. Input that's refused leaves the digest as it was.
7. A centroid calls itself exact only if all its numbers are equal.
8. The share below a value never falls as the value rises.
9. A digest stays small through adds and merges, however small those are: its size grows only with the logarithm of its weight. Its answers take in all that it has received.
10. The true answer, from all the numbers received, is within its bounds, whatever the order of adds, merges, shrinks and saves. Only a share or an average may miss, and only by rounding in its last digits, however small or many the numbers are. So "met" and "missed" are never wrong.
11. Every estimate is within its own bounds.
12. Neither bound of a percentile, a share or a count ever falls as the percent or the value rises.
13. A digest that has just been shrunk has no more centroids than was asked for, and the same weight.
14. Shrinking it again to the same number changes nothing.
15. The mean doesn't drift as numbers pile up, however far from zero they are, and whatever the compression. It's within 0.25% of their range, or two steps between floats if that's more, and one more step for each trip through a saved form. Only merged numbers that are all below 1e-290 in size may be rougher.
16. A shrink that even compression 1 can't fit fails, and changes nothing.

## Other rules
- A weight is a whole number, so a caller with fractions has to scale them first.
- Both tails have an average, since the worst is the top for delays and the bottom for profits.
- The size limit is twice the weight between a centroid and the nearer end, divided by the compression.
- A digest with a lower compression is refused by a merge, even if it's empty.
- Senders are trusted. A digest that passes the reader's check is believed, ranges included, and held at the size that it came in until its next fold. A caller with untrusted senders has to check who they are, and limit their size and weight.
- A centroid's range is exactly the lowest and the highest number in it. Ranges may overlap, and have no say in which centroids merge.
- A question's bounds are its answers with every centroid's numbers all at its lowest, and all at its highest, the smaller first. They have the estimate's arguments, edges and refusals. Where rounding alone would leave an average's estimate outside them, they stretch to hold it.
- The bounds of a count, which is the weight at or below a value, are exact whole numbers. The value may be infinite, but not NaN.
- A target is met if the count's lower bound reaches its percent, missed if the upper bound doesn't, and otherwise unknown. That's exact at any weight, and 0% is always met.
- A digest that was saved without ranges gives the estimates that it gave then, apart from averages that rounding used to spoil. Its blurred centroids reach from its minimum to its maximum, and keep that range through later merges and saves.
- The reader refuses a range that has only one end, leaves out its centroid's mean, reaches past the digest's minimum or maximum, or has any width though its centroid is exact or weighs 1.
- For the tiniest floats, an average's bounds miss by at most two steps between floats. So does the average itself, if nothing has merged.
- The mean of a range with no width is the percentile there, so `top_mean(0)` is the maximum.
- A number that's heavier than the size limit stays as one exact centroid, and is never split.
- Merging small digests takes at most about ten times as long as adding their numbers, even if they were saved. A merge puts off its fold while what's waiting is under an eighth of the digest's centroids.
- A merge keeps the compression of the digest that's merged into.
- A shrink to fewer than 2 centroids is refused, even if the digest is empty. Otherwise a digest that lists few enough is left just as it is, with its compression and its buffer.
- Any other shrink merges the centroids that the digest lists, once, at the highest compression that leaves few enough. The digest keeps that compression, and not the number, so it may grow again.
- Asking a digest for a summary or its centroids doesn't change it. One that's written and read back has had its buffer folded, so its later estimates and bounds can differ from the original's. If the data has a wide gap, its later bounds can be far wider.
- A centroid of weight 1 from outside is answered for as an exact one, however it's marked.
- 0.0 and -0.0 count as the same number.
