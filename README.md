# tdigest

A t-digest for Stet. It summarizes a stream of weighted numbers as small clusters, called centroids, with the finest detail at both tails. It estimates percentiles, the share below a value, trimmed means and tail averages, and gives each of those bounds that the truth can't escape. You don't need to know the range beforehand, and digests from separate workers can be merged.

Add it to your program with `stet add PATH/TO/THIS/FOLDER stats/tdigest`.

```stet
import stats/tdigest { Digest }

fn main() {
  var digest = Digest.new(), other = Digest.new()
  for ms in 1..=990 { digest.add(F64(ms)) }
  other.add(5000.0, weight: 10)
  digest.merge(other)

  summary = digest.summary() else return  // An empty digest has none.
  Console.print("{summary.percentile(99)}")  // 990
  Console.print("{summary.top_mean(2)}")  // 2992.75
  Console.print("{summary.share_below(1000.0)}")  // 0.99

  median = summary.percentile_bounds(50)
  Console.print("{median.lower} to {median.upper}")  // 493 to 501

  // Is at least 99% of the weight at or below 1,000?
  Console.print(summary.judge(99, 1000.0).name)  // met
}
```

demo/main.stet is a longer example, in which workers send their digests as JSON. Run it with `stet run demo/main.stet`.

## Calls

| On a `Digest` | What it does |
|-|-|
| `Digest.new(compression = 100)` | Makes an empty digest. A higher compression is closer, and larger. |
| `add(value, weight = 1)` | Adds a number. A weight is a whole number, and 0 adds nothing. It fails with `:not_finite`, with `:negative_weight`, or with `:too_heavy` if the total wouldn't fit in an Int. |
| `merge(other)` | Adds all that another digest received. It fails with `:too_coarse` if that one has a lower compression, or with `:too_heavy`. |
| `shrink(most)` | Lowers the compression until there are at most that many centroids. It fails with `:fewer_than_two`, or with `:cannot_fit` if even compression 1 leaves more. |
| `weight`, `min()`, `max()` | The exact total weight and range. An empty digest has no range. |
| `centroids()` | The centroids in order. Each has a `mean` and a `weight`, its lowest and highest number as `low` and `high`, and `is_exact` if all its numbers are equal. Their ranges may overlap. |
| `summary()` | A snapshot that answers the questions below, or none if the digest is empty. Keep it for all your questions. |

| On a `Summary` | What it returns |
|-|-|
| `percentile(p)` | The lowest number with at least p% of the weight at or below it. So the median of 1, 2, 3 and 4 is 2. |
| `share_below(value)` | The share of the weight that's strictly below a value, from 0 to 1. |
| `trimmed_mean(from, to)` | The mean of the weight between two percentiles, as in `trimmed_mean(5, 95)`. |
| `top_mean(p)`, `bottom_mean(p)` | The mean of the highest or the lowest p%. |
| `mean()`, `weight`, `min`, `max` | The same, for all the numbers. |
| `percentile_bounds(p)`, `share_below_bounds(value)`, `trimmed_mean_bounds(from, to)`, `top_mean_bounds(p)`, `bottom_mean_bounds(p)` | A `lower` and an `upper` bound, which hold both the true answer and the estimate. |
| `count_bounds(value)` | The same for the weight that's at or below a value, as exact whole numbers. |
| `judge(p, value)` | Whether at least p% of the weight is at or below a value. It's `:met` if the count's lower bound reaches p%, `:missed` if its upper bound doesn't, and otherwise `:unknown`. |

A question's bounds are its answers with every centroid's numbers all at its lowest, and then all at its highest. The true share or average can be outside them by a rounding error, but a percentile or a count never is. An average's bounds also take in its estimate, where rounding alone would have left that out.

A percent is a decimal from 0 to 100 with up to 12 places. Write a literal such as `99.9`, or convert a float with `to_percent(x)`, which rounds it, and returns none if that's out of range. That rounding can pass a rank. For 1, 2 and 3, the percentile at `to_percent(200.0 / 3.0)` is 3, and a target of that percent at or below 2 is `:missed`, though two thirds are. It's a caller's mistake, and panics, to pass a compression below 1, a NaN as a summary's `value`, or a `from` that's above `to`.

## Saving

A Digest can be written and read with `json` or `bytes`, and both keep its ranges. The reader refuses a range that has only one end, leaves out its centroid's mean, reaches past the minimum or the maximum, or has any width though its centroid is exact or weighs 1.

**Saving can make later bounds far wider, if the data has a wide gap.** Writing a digest merges the numbers in its buffer, and a centroid that straddles the gap passes its range on to all that it later merges with. Say that 400 workers each have two peaks, one at 1 and one that differs from worker to worker. With a true median of 199:

| The workers' digests | The median's bounds | Is 80% at or below 50? Only 33% is |
|-|-|-|
| Default, and written and read back | 1 to 239 | `:unknown` |
| Default, and merged without being written | 196 to 200 | `:missed` |
| Compression 1,000, and written and read back | 196 to 200 | `:missed` |

All of those bounds are true. To keep them narrow, give the workers a higher compression than the digest that they're merged into, as in `Digest.new(1000)`. That makes what they send larger.

What versions from before ranges wrote still opens, and gives the same estimates, apart from averages that rounding used to spoil. It has no ranges, so each blurred centroid is taken to reach from that digest's minimum to its maximum. **Old saved digests make bounds wide:** outside the rarest numbers they cover nearly that whole range, and most targets there are unknown. Those centroids keep their ranges through merges and saves, and pass them on to any that they merge with.

Versions from before ranges can't read the new bytes. They can read the new JSON, but they drop its ranges.

## Shrinking

To make a digest fit the room that you have, give the most centroids that it may keep:

```stet
hour.shrink(200)
```

One that lists no more than that is left just as it is. Otherwise its centroids merge in the usual way, at the highest compression that leaves few enough. From then on it's an ordinary digest of that compression, which `hour.compression` gives. The number isn't remembered, so later adds and merges may grow it again.

**A very small number can be out of reach.** No compression is lower than 1, and that left 14 centroids of a thousand numbers, 25 of 400,000 and 39 of a billion. A shrink to fewer than it leaves fails with `:cannot_fit`, and changes nothing. **A number that fitted once can stop fitting as the digest grows,** so be ready for that failure each time. With `shrink(25)` after every 1,000 numbers, the first one came at 36,000.

**Shrinking widens bounds, for good.** Where the data has no wide gap, halving the centroids roughly doubles their width. Fewer of the rarest numbers stay exact. For the numbers 1 to 400,000, from 400 workers:

| Shrunk to | Compression | Centroids | As bytes | The median's bounds | The 99th percentile's bounds |
|-|-|-|-|-|-|
| Not shrunk | 100 | 1,159 | 34.5 KB | 190,736 to 206,640 | 395,906 to 396,064 |
| 200 | 15 | 194 | 5.8 KB | 174,219 to 210,509 | 395,748 to 396,313 |
| 100 | 7 | 99 | 3.0 KB | 176,097 to 236,914 | 395,635 to 396,697 |
| 50 | 2 | 38 | 1.2 KB | 112,745 to 239,537 | 394,526 to 397,331 |

**Near a wide gap, a shrink can move an estimate and its bounds by as much as the whole gap.** Of 400,000 numbers, 0.8% were 30,000 and the rest from 1 to 200. The 99th percentile and both its bounds were 200, even after `shrink(100)`. After `shrink(50)` it was 7,084, with bounds of 200 and 30,000. So shrink a copy first, and look at the bounds of the answers that you need. If they're too wide, keep more centroids, or take those answers before you shrink.

Digests that were shrunk to the same number can have different compressions, and a merge refuses one that's lower than its own. So merge them into a new digest that has the lowest:

```stet
var day = Digest.new(hours.map(hour => hour.compression).min() else 100)
for hour in hours { day.merge(hour) }
```

## Accuracy and size

A merged centroid weighs at most `2 * min(weight below it, weight above it) / compression`. By default that's 1% of the total in the middle, and the lowest and highest 100 numbers are kept exactly. A number counts as many times as its weight, so one heavy number can use up those 100. Heavy numbers at both ends can blur all that's between them. After 0 and 1,000,000, each with a weight of 100 million, the numbers 1 to 400,000 became one centroid.

On the test streams, at the default compression and from the 0.1st percentile to the 99.9th, the rank is off by less than 3% of its distance to the nearer end, so the 99th is between the true 98.97th and 99.03rd. As with any t-digest, that isn't guaranteed for every order of arrival. It reached 5% for thousands of small digests that were merged in pairs, and from 20% to 100% for numbers that closed in on zero from both sides, over hundreds of powers of ten.

Where the data has a wide gap, a centroid can straddle it or be spread into it. A percentile there can be a value that never occurred, and a trimmed mean that's cut there can be far off, so trim well clear of outliers. The bounds show when that's happened. Saving and shrinking can each make it much worse, as their sections say.

Where there's no such gap, bounds typically span 4% to 10% of the distance to the nearer end, in rank. For 400,000 numbers in random order, the median's ran from about the true 48th percentile to the 51st, and the 99th's from the 98.97th to the 99.02nd. They're narrower for sorted numbers. For numbers that closed in from both sides, the 99th's reached the 99.2nd.

The mean doesn't drift, even if the numbers differ only in their last few digits, as timestamps can. At any compression, and through any adds, merges and shrinks, it's within 0.25% of their range, or two steps between floats of their size if that's more. Percentiles are about as close as they are near zero. A digest keeps extra digits of each centroid's mean for this. Those aren't listed or saved, so each trip through JSON or bytes may cost one more step.

**If all the numbers are below 1e-290 in size, merged estimates can be rougher than that,** since no float is small enough for those extra digits. An average's bounds still miss the truth by no more than a step or two between floats, however many numbers there are. While nothing has merged, the average itself is as close.

A digest that's small beside the one that it's merged into waits in the same buffer as added numbers do, and every answer takes that in. So merging digests of 10 numbers took 2 to 4 times as long as adding their numbers, at any compression.

The number of centroids grows with the logarithm of the weight. A billion numbers made about 2,200, at 48 bytes each. Each takes about 30 bytes when it's written as bytes, 110 as JSON, and 120 in a summary. On one machine, bench/main.stet took about 60 ns to add a number and 50 µs to merge a large digest. Making a summary took 100 µs. A percentile took 50 ns, and its bounds 100 ns. Shrinking took 0.1 ms for a default digest of 1,200 centroids, and up to 2.3 ms for 5,000 at the highest compression.

## What's proved

The proofs take a digest that's read from JSON or bytes on trust. If it was changed on the way and still passes the reader's check, its answers and bounds can be wrong.

Of a digest, through any adds, merges and shrinks, and for the compression that it has by then:

- The centroids' weights add up to exactly the weight received, and the minimum and the maximum are exact.
- A centroid that isn't exact is within the size limit at its rank. Exact ones never have more weight at a value than was received there.
- Neighbors merge only when the size limit allows it, even if they're equal.
- The rarest numbers keep their values, in the digest and in its summary. That's the lowest and the highest 100 at compression 100, but only 7 at each end after a shrink to compression 7. A number counts as many times as its weight.
- It stays small. No neighbors are left that could have merged, so there are at most `2 * (compression + 1)` centroids for each bit of the weight. By default that's 6,060 for a billion numbers. The numbers and merged-in centroids that are still waiting in its buffer are fewer than that limit or 2,048, whichever is larger.
- Taken together, ranges are never too narrow. The weight received below any value is at least that of the centroids that are wholly below it, and at most that of those that reach below it. When two centroids merge, the range is exactly from the lower of their lows to the higher of their highs.
- A shrink that succeeds leaves no more centroids than was asked for, and a second one to the same number changes nothing. A digest that had few enough is unchanged. Otherwise, every higher compression would have left too many.
- `add`, `merge` and `shrink` fail in just the cases listed under Calls, and then change nothing.

Of one summary, rounding errors included:

- The minimum and the maximum are the 0th and the 100th percentile, and a higher percentile never gives a lower answer.
- A percentile that falls in an exact centroid is estimated as exactly its number. That needn't be the true percentile, since other centroids' ranges can overlap it. Only the bounds say what's certain.
- The share below a value is from 0 to 1, and never falls as the value rises. It's 0 up to the minimum, and 1 above the maximum.
- An average is between its two percentiles, and so between the minimum and the maximum. It's clamped to them, so this doesn't show that it's close. That it isn't NaN is partly checked at run time, as below.
- The true count and the true percentile are within their bounds, and so is the true share once it's rounded to a float. So `:met` and `:missed` are never wrong. That the true average is within its bounds is only tested.
- A count's bounds are exactly what the ranges give, and a target is `:unknown` only if the upper one reaches it and the lower one doesn't.
- Every estimate is within its own bounds. Those of a percentile or an average are from the minimum to the maximum, and those of a share from 0 to 1. An average's bounds are stretched to hold its estimate. It's only tested that they stretch by no more than a rounding error.
- Neither bound of a percentile, a share or a count ever falls as the percent or the value rises.

A reader always accepts the centroids that a digest writes, and gets a digest with the same compression, centroids, ranges, weight, minimum and maximum. Turning them into JSON or bytes and back is only tested. The extra digits of their means aren't kept. A centroid that's read without a range gets the one described under Saving.

The package's own code doesn't overflow or index out of range.

## What's checked at run time

- **An average's sum.** Its terms are proved finite, but they're added by Stet's `ExactSum`, which has no claims. So every call checks that the sum isn't NaN, and would panic if it were.
- **A digest that's read from outside.** Every read checks that its centroids are in order, that their ranges are possible, that their weight fits in an Int, and that those that aren't exact are within their limits. It's proved to refuse just those that fail this. But a reader can't know what the sender received, so the proofs take those centroids, their ranges and whether they're exact on trust. If some other program sent neighbors that could have merged, they're all held until the next fold.

## What's only tested

These are compared with a model that keeps every number, or with worked examples:

- How close the estimates are, near zero and far from it, and that the mean doesn't drift.
- That while nothing has merged, averages and shares are right apart from rounding, and that a whole centroid counts as its mean.
- That a merged centroid has the right mean, and that the digest still calls one exact if all its numbers are equal.
- That the true average is within its bounds, apart from rounding, however small the numbers are.
- That a centroid's range is exactly that of its own numbers after many merges, and that the bounds of a percentile, a share or an average are no wider than the ranges make them.
- That small merges take at most ten times as long as adding their numbers, which test/small_merges.stet times.
- Just which neighbors a shrink merges. How many are left is proved, and so is the size limit.
- That what earlier versions wrote gives the same estimates.
- That the JSON or the bytes decode to the centroids that were written.
- Which problem a refused call names, and how `to_percent` rounds.
