# Notes

## Open questions
- **Can a weight be a fraction?** SPEC.md says that weights add up exactly, which floats don't. So a weight is a whole number, and a caller with fractions has to scale them first.
- **Which end is "the worst"?** It's the top for delays and the bottom for profits, so there's an average for each.
- **What is the size limit?** SPEC.md gives no formula. Here it's twice the weight between a centroid and the nearer end, divided by the compression.
- **Should a digest with a lower compression merge in?** It's refused, even if it's empty, since its centroids could be over the limit. The alternative is for the result to take the lower compression, and lose detail without a word.
- **Are senders trusted?** They are. A digest that passes the reader's check is believed, and held at the size that it came in until its next fold. A caller with untrusted senders has to check who they are, and limit their size and weight.
- **Must the overall mean be exact?** It's worked out from the centroids, so for numbers that differ only in their last few digits it can be off by about 0.25% of their range. Keeping an exact sum would mend that, but would change what's saved.

## Rules that must always hold
1. No weight is lost or made up: the centroids add up to exactly what was received.
2. The minimum and the maximum are exactly the lowest and the highest number received.
3. Asking for a higher percentile never gives a lower answer.
4. Neighboring centroids merge only when the size limit at their rank allows it, so the rarest values are never blurred.
5. No percentile or average is NaN, or outside the range of the numbers received.
6. Input that's refused leaves the digest as it was.
7. A centroid calls itself exact only if all its numbers are equal.
8. The share below a value never falls as the value rises.
9. A digest stays small through adds and merges: its size grows only with the logarithm of its weight.

## Other rules
- The mean of a range with no width is the percentile there, so `top_mean(0)` is the maximum.
- A number that's heavier than the size limit stays as one exact centroid, and is never split.
- A merge keeps the compression of the digest that's merged into.
- Asking a digest for a summary or its centroids doesn't change it. One that's written and read back has had its buffer folded, so its later estimates can differ slightly from the original's.
- A centroid of weight 1 from outside is answered for as an exact one, however it's marked.
- 0.0 and -0.0 count as the same number.
