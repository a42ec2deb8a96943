# Reviews

## 2027-01-06, at 839d5dd

### Bugs, worst first

**1. Below the default compression, the mean and the median of timestamps come out far too low.**

- Input: for i from 0 to 999,999, `digest.add(1.7e15 + F64(7919 * i % 1000))`. Those are 1,000 whole numbers the size of microsecond timestamps, 1,000 times each, and a float holds each exactly.
- The right answer: above 1.7e15, the mean is 499.5 and the median 499. For such numbers NOTES.md allows the mean about 0.25% of their range, which is 2.5, and README.md reports under 0.5% for both. Neither limits that to one compression.
- What it did:

| Digest | `mean()` | `percentile(50)` | The mean is low by |
|-|-|-|-|
| `Digest.new()` | 497.5 | 494.5 | 0.2% of the range |
| `Digest.new(10)` | 479.25 | 462 | 2% |
| `Digest.new(1)` | 411.25 | 372.75 | 8.8% |
| Default, with `shrink(200)` after the first 100,000 | 488.75 | 478.75 | 1.1% |
| The same with `shrink(100)` | 475.75 | 454.5 | 2.4% |
| The same with `shrink(50)` | 449.75 | 419.75 | 5% |

With 0.0 in place of 1.7e15, every row gives a mean of 499.5 and a median from 493 to 500, so a low compression alone doesn't cost this. A shrink after the last add left the mean at 497.5. The bounds held the truth in every row.

**2. For the very tiniest floats, an average is wrong, and its bounds leave out the truth.** Few users will have such numbers.

- Input: a default digest, and for i from 0 to 999, `digest.add(5e-324 * F64(1 + i % 100))`.
- The right answer: the mean is 50.5 times 5e-324, so 50 or 51 times it once it's rounded. Rule 10 lets bounds miss only by rounding.
- What it did: `mean()` and both of `trimmed_mean_bounds(0, 100)` are 5e-324, the minimum. It's the same at a compression too high for anything to merge. With 100,000 unmerged numbers in steps of 1e-320, all three were 9% low. In steps of 1e-310 they were right to 12 digits.

### Known gaps, for the owner to decide

README.md or NOTES.md names each of these.

- **A shrink to a number that the ticket allows can fail.** The numbers 1 to 6 can't be shrunk to 3 or 2. A number that worked once can stop working: with `shrink(25)` after each 1,000 of the ticket's 400,000 numbers, 365 of the 400 shrinks failed with `:cannot_fit`.
- **A shrink can blur outliers into answers that were clear of them.** For i from 0 to 399,999, add 30,000 if 125 divides i, and otherwise `1 + 7919 * i % 200`. The 99th percentile is 200, and the digest says so, even after `shrink(100)`. After `shrink(50)` it says 7,084, and `trimmed_mean(0, 99)` goes from 100.4 to 117. The percentile's bounds show it, as 200 to 30,000. README.md warns of gaps, but under Shrinking it only says that bounds roughly double.
- **One small old digest spoils a large new one's bounds.** The first 1,000 of the ticket's numbers were saved without ranges, and the other 399,000 added after reading that. The median's bounds were 1 and 399,820, where they'd otherwise be 189,152 and 203,519.
- **A damaged digest can be believed.** Of the 2,232 ways to flip one bit in a small digest's bytes, 643 were accepted. None caused a panic. Trusting senders is settled, but that now covers digests that are kept for a year, too.

### What was tried, and held

- 1,422 random histories of adds, merges, shrinks and saves, against a model in exact fractions. They had ties, both zeros, the largest floats, far outliers, weights up to 2^50 and the edge percents. Percentiles, counts and averages were within their bounds, no verdict was wrong, and the last shrink of each matched trying every compression. Averages were allowed rounding and 1e-320, so this doesn't cover bug 2.
- For a third of those, a build from before ranges wrote JSON, bytes and a list of digests as bytes. All opened with the same estimates. That build read a new digest's JSON and refused its bytes, as README.md says.
- A saved digest cut short at every length, which was always refused. A digest merged with its own copy until it was too heavy. The edges of `to_percent`. The demo, and README.md's example through `stet add`.
- Shrinking 5,000 centroids at the highest compression took about 2 ms. Three million took 3 s, after a trip through both saved forms.

## 2027-01-06, a second review, at 2c00d29

The code is the same as in the review above. That one mostly asked whether bounds are true, so this one asked how close estimates are, how wide bounds get, and what's slow.

### Bug

**At the default compression too, the mean and the median of timestamps can be lower than is allowed.** This widens bug 1 above, whose default row was within its allowance. So it won't do just to say that the allowance is for the default.

- Input: a default digest, with no merges or shrinks. For i from 0 to 999,999, add 1.7e15 plus `i % 2 * 1000` while i is below 800,000, and 1.7e15 plus `7919 * i % 1000` after that. So two values come first, and the gap between them is filled later. A float holds each number exactly.
- The right answer: above 1.7e15, the mean is 499.9 and the median 499. NOTES.md allows the mean about 0.25% of the range, which is 2.5, and README.md reports under 0.5% for both.
- What it did: `mean()` was 494.5, which is 0.54% of the range too low, and `percentile(50)` was 459, which is 4% too low. With 0.0 in place of 1.7e15 they were 499.9 and 505.6. The bounds held the truth.
- With 20 million numbers, of which the second half filled the gap at random, the mean was 0.74% low.

### Gaps, for the owner to decide

No rule is broken in these. README.md doesn't warn of the first two, and it or NOTES.md names the rest.

- **Sending workers' digests can make bounds nearly useless, if the data has two peaks,** as cache hits and misses do. For k from 0 to 399, worker k has a default digest. For i from 0 to 999 it adds 1 if 3 divides i, and otherwise `100 + k`. They're merged in order into a default digest. The estimates stay close either way, but the bounds don't. README.md says that they typically span 4% to 10% of the distance to the nearer end, and NOTES.md that saving can change later ones "slightly".

| | The truth | Merged directly | Written and read back first |
|-|-|-|-|
| The median | 199 | 196 to 200 | 1 to 239 |
| The 75th percentile | 349 | 348 to 350 | 1 to 418 |
| The count at or below 50 | 133,600 | 131,173 to 133,611 | 130,901 to 345,027 |
| `judge(80, 50.0)` | Only 33% are | `:missed` | `:unknown` |

- **Many small merges are slow at a high compression.** Merging 86,400 digests of 10 numbers each, one for each second of a day, took 59 s at compression 10,000, where adding the same numbers took 0.2 s. At the default it took 0.9 s.
- **A percentile at a gap can be far off, even with no shrink.** For i from 0 to 99,999, add 30,000 if 100 divides i, and otherwise `1 + 7919 * i % 200`. The 99th percentile is 200, and a default digest says 3,908. Its bounds show it, as 200 to 30,000.
- **Heavy numbers at both ends can blur all that's between them.** A default digest got 0 and 1,000,000, each with weight 100 million, and then the numbers 1 to 400,000. Those became one centroid.
- **`to_percent` can round past a rank.** For 1, 2 and 3, the percentile at `to_percent(200.0 / 3.0)` is 3, and a target of that percent at or below 2 is `:missed`, though two thirds are.

### What was tried, and held

- 17 streams of a million numbers, against the sorted numbers. They had heavy tails, cycles, drift, a warm-up, a timeout, mostly zeros, and a few repeated values. Each was added directly, merged from 10,000 workers, and sent as bytes from 1,000. At 15 percentiles from the 0.1st to the 99.9th, the rank was off by at most 2.3% of its distance to the nearer end, and the means of the top and bottom 1% were close.
- Up to 16,000 digests merged in pairs, and a year of 8,760 hours that were shrunk, saved and merged. The ranks were off by under 3%, even after `shrink(50)`.
- 27 odd JSON texts, with NaN, infinities, bad or overflowing weights, missing, null or repeated fields, two digests in a row, one inside another, and nesting 100,000 deep. Each was refused or read sensibly, and none caused a panic.
- 300,000 random floats, and every power of two and of ten that a float can hold, came back unchanged through JSON and then bytes.
- A digest merged into itself, and 400 digests that were built in concurrent tasks.
- Adding two million equal, alternating, rising, falling or tightly bunched numbers took under 0.3 s, at compression 1, 100 and the highest.
- `stet release` passes on a clean clone.
