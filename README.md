# tdigest

This Stet package estimates percentiles and averages of a stream of weighted numbers, without keeping the numbers. It's for data such as response times, where the rarest values matter most and you don't know the range beforehand.

A digest summarizes its numbers as small clusters, called centroids, and keeps the finest detail at both tails. Digests from separate workers can be merged. Each estimate also has bounds, which say how far off it could be.

## An example

Add the package to your program with `stet add PATH/TO/THIS/FOLDER stats/tdigest`. This program then prints the values in its comments.

```stet
import json
import stats/tdigest { Digest }

// Each worker adds its own numbers, and sends its digest as JSON.
fn run_worker(worker: Int) -> Text {
  var digest = Digest.new()
  for ms in 1..=990 { digest.add(F64(ms)) }
  digest.add(2000.0 * F64(worker), weight: 10)  // Ten of its requests stalled.
  json.encode(digest)
}

// One program reads the digests, merges them and asks its questions.
fn main() {
  var all = Digest.new()
  for worker in 1..=4 { all.merge(json.decode<Digest>(run_worker(worker))) }
  summary = all.summary() else return  // An empty digest has none.

  Console.print("{summary.percentile(99)}")  // 990
  Console.print("{summary.top_mean(1)}")  // 5000
  Console.print("{summary.share_below(1000.0)}")  // 0.99

  median = summary.percentile_bounds(50)
  Console.print("{median.lower} to {median.upper}")  // 493 to 501

  // Is at least 99% of the weight at or below 1,000?
  Console.print(summary.judge(99, 1000.0).name)  // met
}
```

For a smaller message, use `bytes.encode` and `bytes.try_decode<Digest>`. `stet run demo/main.stet` runs a longer example.

## Calls

| On a `Digest` | What it does |
|-|-|
| `Digest.new(compression = 100)` | Makes an empty digest. A higher compression is closer, and larger. |
| `add(value, weight = 1)` | Adds a number, which counts as many times as its weight. That's a whole number, and 0 adds nothing. It fails with `:not_finite`, with `:negative_weight`, or with `:too_heavy` if the total wouldn't fit in an Int. |
| `merge(other)` | Adds all that another digest received. It fails with `:too_coarse` if that one has a lower compression, or with `:too_heavy`. |
| `shrink(most)` | Lowers the compression just far enough to leave at most that many centroids. It fails with `:fewer_than_two`, or with `:cannot_fit` if even compression 1 leaves more. |
| `weight`, `min()`, `max()`, `compression` | Give the exact total weight, the range unless it's empty, and its compression. |
| `centroids()` | Lists the centroids in order. Each has a `mean`, a `weight`, a range from `low` to `high`, and `is_exact` if all its numbers are equal. Ranges may overlap. |
| `summary()` | Takes a snapshot that answers the questions below. Keep it for all your questions. |

| On a `Summary` | What it returns |
|-|-|
| `percentile(p)` | The lowest number with at least p% of the weight at or below it. So the median of 1, 2, 3 and 4 is 2. |
| `share_below(value)` | The share of the weight that's strictly below a value, from 0 to 1. |
| `trimmed_mean(from, to)` | The mean of the weight between two percentiles. |
| `top_mean(p)`, `bottom_mean(p)` | The mean of the highest or the lowest p%. |
| `mean()`, `weight`, `min`, `max` | The same, for all the numbers. |
| `percentile_bounds`, `share_below_bounds`, `trimmed_mean_bounds`, `top_mean_bounds`, `bottom_mean_bounds` | A `lower` and an `upper` bound. They're the answers with every centroid's numbers all at its lowest, and all at its highest. |
| `count_bounds(value)` | The bounds of the weight that's at or below a value, as exact whole numbers. |
| `judge(p, value)` | Whether at least p% of the weight is at or below a value. It's `:met` if the count's lower bound reaches p%, `:missed` if its upper bound doesn't, and otherwise `:unknown`. |

A percent is a decimal from 0 to 100 with up to 12 places, such as `99.9`. `to_percent(x)` rounds a float to one, or returns none if that's out of range. Its rounding can pass a rank: for 1, 2 and 3, the percentile at `to_percent(200.0 / 3.0)` is 3, not 2, and a target of that percent at or below 2 is `:missed`.

A call panics if it's given a compression below 1, a NaN as a summary's `value`, or a `from` that's above `to`.

## Limits

### Accuracy

A merged centroid weighs at most `2 * min(weight below it, weight above it) / compression`. By default that's 1% of the total in the middle, and the lowest and highest 100 numbers are kept exactly. One heavy number can use up those 100, and heavy numbers at both ends can blur all that's between them. Between two that each weighed 100 million, 400,000 others became one centroid.

On the test streams, at the default compression and from the 0.1st percentile to the 99.9th, the rank is off by less than 3% of its distance to the nearer end. So the 99th is between the true 98.97th and 99.03rd. That isn't guaranteed for every order of arrival. It reached 5% for thousands of small digests that were merged in pairs, and 20% to 100% for numbers that closed in on zero from both sides, over hundreds of powers of ten.

Away from wide gaps, bounds typically span 4% to 10% of that distance. They're narrower for sorted numbers, but for numbers that closed in from both sides, the 99th's reached the 99.2nd. A true share or average can be outside its bounds by a rounding error, but a percentile or a count never is.

The mean doesn't drift, even for numbers that differ only in their last few digits, as timestamps can. At any compression it's within 0.25% of their range, or two steps between floats if that's more, and each trip through JSON or bytes may cost one more step. Their percentiles are about as close as they are near zero.

If all the numbers are below 1e-290 in size, merged estimates can be rougher than that. An average's bounds still miss by at most two steps between floats, and so does the average itself while nothing has merged.

### Wide gaps in the data

A centroid can straddle a wide gap, or be spread into it. A percentile there can be a value that never occurred, and a trimmed mean that's cut there can be far off, so trim well clear of outliers. The bounds stay true, and show when that's happened. Two things can make it much worse.

- **Saving can make later bounds far wider.** Writing a digest merges its buffered numbers, and a centroid that straddles the gap passes its range on to all that it later merges with. For 400 workers with two peaks each, the median's bounds went from 196 and 200 to 1 and 239. Giving the workers `Digest.new(1000)` and merging into a default digest restored them, but made the messages larger.
- **A shrink can move an estimate and its bounds by the whole gap.** When 0.8% of the numbers were 30,000 and the rest at most 200, `shrink(50)` took the 99th percentile from 200 to 7,084. So shrink a copy first, and look at its bounds. If they're too wide, keep more centroids, or take those answers before you shrink.

### Shrinking

Shrinking widens bounds for good, and fewer of the rarest numbers stay exact. Away from wide gaps, halving the centroids roughly doubles the bounds' width, as it does here for the numbers 1 to 400,000.

| Shrunk to | Compression | Centroids | As bytes | The median's bounds |
|-|-|-|-|-|
| Not shrunk | 100 | 1,159 | 34.5 KB | 190,736 to 206,640 |
| 200 | 15 | 194 | 5.8 KB | 174,219 to 210,509 |
| 50 | 2 | 38 | 1.2 KB | 112,745 to 239,537 |

A very small number can be out of reach. Compression 1 left 14 centroids of a thousand numbers, 25 of 400,000 and 39 of a billion. So a number that fitted once can stop fitting as the digest grows, and you should be ready for `:cannot_fit` each time.

A digest keeps its new compression and not the number, so it may grow again. Digests that were shrunk to the same number can have different compressions, so merge them into a new digest that has the lowest.

### Saved digests

A reader checks that the centroids are in order, that their weight fits in an Int, and that those that aren't exact are within the size limit. It refuses a range that has only one end, leaves out its centroid's mean, reaches past the minimum or the maximum, or has any width though its centroid is exact or weighs 1.

**A digest that passes is believed,** so one that was changed on the way can give wrong answers and bounds. If it has neighbors that could have merged, they're all held until its buffer is next folded in. If you don't trust a sender, check who it is, and limit the size and weight of what it sends.

What versions from before ranges wrote still opens, and gives the same estimates, apart from averages that rounding used to spoil. Each of its blurred centroids is taken to reach from its minimum to its maximum, and passes that range on through merges and saves. So outside the rarest numbers its bounds cover nearly everything, and most targets are unknown. Those versions can't read the new bytes, and they drop the ranges from the new JSON.

### Size and speed

A billion numbers made about 2,200 centroids. Each takes 48 bytes in a digest, about 120 in a summary, 30 when it's written as bytes and 110 as JSON.

On one machine, bench/main.stet took about 60 ns to add a number, 50 µs to merge a large digest and 100 µs to make a summary. A percentile took 50 ns, and its bounds 100 ns. A shrink took 0.1 ms for a default digest, and up to 2.3 ms for 5,000 centroids at the highest compression. Merging digests of 10 numbers took 2 to 4 times as long as adding their numbers.

## What's proved

These hold of a digest through any adds, merges and shrinks, at the compression that it has by then. The proofs take a digest that's read from outside on trust.

- The centroids' weights add up to exactly the weight received, and the minimum and the maximum are exact.
- Neighbors merge only when the size limit allows it, even if they're equal, and a centroid that isn't exact stays within that limit. Exact ones never have more weight at a value than was received there.
- At each end, as much weight as the compression keeps its values, in the digest and in its summary.
- A digest lists no neighbors that could have merged, and so at most `2 * (compression + 1)` centroids for each bit of its weight. Its buffer holds fewer than that or 2,048, whichever is larger.
- Taken together, ranges are never too narrow for the numbers received. When two centroids merge, the range is exactly from the lower low to the higher high.
- A shrink leaves no more centroids than was asked for, and any higher compression would have left too many. A digest that had few enough is unchanged, so a second shrink to the same number changes nothing.
- `add`, `merge` and `shrink` fail in just the cases listed under Calls, and then change nothing.
- A reader refuses just what fails its checks, and gives a centroid with no range the one that's described above. It always accepts the centroids that a digest writes, and gets the same compression, centroids, weight, minimum and maximum.

These hold of one summary, rounding errors included.

- The minimum and the maximum are the 0th and the 100th percentile. The share below a value is 0 up to the minimum, and 1 above the maximum.
- No percentile or share falls as the percent or the value rises. Nor do their bounds, or those of a count.
- The true count and the true percentile are within their bounds, and so is the true share once it's rounded to a float. So `:met` and `:missed` are never wrong.
- A count's bounds are exactly what the ranges give, and a target is `:unknown` only if they leave it open.
- Every estimate is within its own bounds, since an average's are stretched to hold it. Bounds are from the minimum to the maximum, or from 0 to 1 for a share.
- A percentile that falls in an exact centroid is estimated as exactly its number. That needn't be the true percentile, since other centroids' ranges can overlap it.
- An average is between its two percentiles. It's clamped to them, so this doesn't show that it's close.

The package's own code doesn't overflow or index out of range. One rule is checked on every call instead: an average would panic if its sum were NaN. Its terms are proved finite, but Stet's `ExactSum` adds them, and that has no claims.

## What's only tested

These are compared with a model that keeps every number, or with worked examples.

- The estimates are close, near zero and far from it, and the mean doesn't drift.
- While nothing has merged, averages and shares are right apart from rounding. A whole centroid counts as its mean.
- A merged centroid has the right mean, and is still called exact if all its numbers are equal. After many merges, its range is exactly that of its own numbers.
- The true average is within its bounds, apart from rounding, and they stretch by no more than a rounding error.
- The bounds of a percentile, a share or an average are no wider than the ranges make them.
- A shrink merges the right neighbors.
- Small merges take at most ten times as long as adding their numbers.
- JSON and bytes decode to the centroids that were written, and old ones give the same estimates.
- A refused call names the right problem, and `to_percent` rounds to the nearest percent.

## Working on the package

Start at tdigest.stet, which has what callers use. Each of the other files says at its top what it's for, and NOTES.md has the rules that a change must keep.

- specs/ has definitions and lemmas, which never run. Some look like the code that they check, as tests/model.tests does. Keep them apart from it, or one slip could change both.
- tests/ has the tests that use only what a caller can, with a file for each subject. What they share is in tests/helpers.tests.
- A .tests file beside a module has the tests that need its insides.
- test/ has scripts, for what a test can't do, such as reading a real clock. They only run with `--scripts`.

Before a change lands, run `stet prove --thorough` and then `stet test --thorough --scripts`.
