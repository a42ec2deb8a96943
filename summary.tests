import math
import ./curve { PercentDigits }
import ./floats { Finite }

// A blurred centroid whose range says nothing, unless it's a single number.
fn mixed(mean: Finite, weight: Int) -> HeldCentroid {
  (low, high) = if weight == 1 { (mean, mean) } else { (-F64.max_value(), F64.max_value()) }
  HeldCentroid { mean, weight, is_exact: false, low, high }
}

// Cuts the ranges back to the minimum and the maximum, as in a digest that was saved without them.
fn summarize_clipped(items: [HeldCentroid]) -> Summary {
  (lowest, highest) = (items[0].mean, items[items.size - 1].mean)
  summarize(items.map(each => HeldCentroid {
    ..each,
    low: max(each.low, lowest),
    high: min(each.high, highest),
  }))
}

// The numbers from 1 to count, none of them merged.
fn counting(count: Size) -> Summary {
  require count >= 1

  summarize(List.filled_by(count, i => point(F64(i + 1))))
}

// The middle centroids are spread over 0 to 20 and 20 to 80, at ranks 10 to 30 and 30 to 90.
fn ramp() -> Summary {
  summarize_clipped([point(0.0, 10), mixed(10.0, 20), mixed(50.0, 60), point(500.0, 10)])
}

test "a percentile of exact numbers is the one at the nearest rank" {
  summary = counting(1000)
  expect summary.percentile(0) == 1.0 and summary.percentile(100) == 1000.0
  expect summary.percentile(50) == 500.0 and summary.percentile(50.000000000001) == 501.0
  for tenths in 1..=1000 {
    expect summary.percentile(PercentDigits.units(tenths * 100_000_000_000)) == F64(tenths)
  }
}

test "a heavy number isn't smeared toward its neighbor" {
  summary = summarize([point(0.0, 1000), point(100.0, 1000)])
  expect summary.percentile(50) == 0.0 and summary.percentile(50.001) == 100.0
}

test "a merged centroid is spread evenly about its mean, and not toward a far outlier" {
  percents: List<Percent> = [10, 15, 20, 30, 60, 90, 90.1]
  expect percents.map(p => ramp().percentile(p)) == [0.0, 5.0, 10.0, 20.0, 50.0, 80.0, 500.0]
}

test "a merged centroid is spread no further than the nearer end of its range" {
  (low, high) = each((40.0, 90.0), (10.0, 60.0))
  summary = summarize([point(0.0), HeldCentroid { ..mixed(50.0, 8), low, high }, point(100.0)])
  percents: List<Percent> = [30, 50, 90]
  expect percents.map(p => summary.percentile(p)) == [45.0, 50.0, 60.0]
}

test "the rarest number is found beside the heaviest" {
  summary = summarize([point(-1.0), point(0.0, Int.max_value() - 2), point(1.0)])
  expect summary.percentile(0) == -1.0 and summary.percentile(100) == 1.0
  expect summary.percentile(99.999999999999) == 0.0
}

test "the share below a number leaves out that number" {
  values = [-F64.infinity(), 1.0, 1.5, 2.0, 4.0, 4.5, F64.infinity()]
  expect values.map(x => counting(4).share_below(x)) == [0.0, 0.0, 0.25, 0.25, 0.75, 1.0, 1.0]
}

test "inside a merged centroid, the share below undoes a percentile" {
  for percent in 11..=90 {
    value = ramp().percentile(Percent(percent))
    expect ramp().share_below(value).is_near(F64(percent) / 100.0, 1e-15)
  }

  expect ramp().share_below(300.0) == 0.9
}

test "means of exact numbers" {
  summary = counting(100)
  expect summary.mean() == 50.5 and summary.trimmed_mean(10, 20) == 15.5
  expect summary.top_mean(5) == 98.0 and summary.bottom_mean(5) == 3.0
  expect summary.bottom_mean(2.5) == (1.0 + 2.0 + 3.0 / 2.0) / 2.5
}

test "the mean of no weight is the percentile there" {
  summary = counting(100)
  expect summary.top_mean(0) == 100.0 and summary.bottom_mean(0) == 1.0
  expect summary.trimmed_mean(42, 42) == 42.0
}

test "a whole centroid counts as its mean, and part of one as that part of its line" {
  expect ramp().mean() == (10.0 * 20.0 + 50.0 * 60.0 + 500.0 * 10.0) / 100.0
  expect ramp().trimmed_mean(30, 60) == 35.0
  expect ramp().top_mean(20) == (75.0 + 500.0) / 2.0
}

test "a mean doesn't overflow, or lose a small number between large ones" {
  largest = F64.max_value()
  expect summarize([point(largest, 1000), point(largest, 7)]).mean() == largest
  expect summarize([point(-largest, 5), point(11.0), point(largest, 5)]).mean() == 1.0
}

test "heavy gains and losses that cancel have a mean of 0" {
  expect summarize([point(-1e9, 3 * 592_393_956), point(3e9, 592_393_956)]).mean() == 0.0
}

test "a centroid can spread over every float" {
  largest = F64.max_value()
  summary = summarize([point(-largest, 25), mixed(0.0, 50), point(largest, 25)])
  expect summary.percentile(50) == 0.0 and summary.share_below(0.0) == 0.5
  expect summary.mean() == 0.0 and (summary.trimmed_mean(50, 75) / largest).is_near(0.5, 1e-15)
}

// Any floats, and weights from 1 up to a share of the most that a digest can hold.
fn summary_of_any(parts: [(Finite, u64, u8, Bool)]) -> (Summary, List<HeldCentroid>) {
  require not parts.is_empty()

  items = parts
    .map(((mean, size, shift, is_exact)) => {
      weight = max(Int(size >> (1 + shift % 63)) / parts.size, 1)
      if is_exact { point(mean, weight) } else { mixed(mean, weight) }
    })
    .sorted_by(each => each.mean)
  (summarize_clipped(items), items)
}

// The clamp in trimmed_mean would hide a sum that overflowed, so this also says what a mean is.
test "for any floats and weights, a mean is made up of the means of its parts" (
  parts: [(Finite, u64, u8, Bool)],
  cut: Percent,
) {
  if parts.is_empty() { return }
  (summary, items) = summary_of_any(parts)
  share = F64(cut) / 100.0
  (bottom, top) = (summary.bottom_mean(cut), summary.top_mean(100 - cut))
  expect summary.min <= bottom <= summary.percentile(cut) <= top <= summary.max

  // These are halved, so that they can't overflow.
  half = math.sum_of(items, each => each.mean / 2.0 * (F64(each.weight) / F64(summary.weight)))
  allowed = max(summary.min.abs(), summary.max.abs()) * 1e-13 + 1e-320
  expect (summary.mean() / 2.0).is_near(half, allowed)
  expect (bottom / 2.0 * share + top / 2.0 * (1.0 - share)).is_near(half, allowed)
}

test "the mean of whole centroids comes from their means, and not from their neighbors" (
  parts: [(Finite, Bool); 5],
) {
  items = parts
    .map(((mean, is_exact)) => if is_exact { point(mean, 20) } else { mixed(mean, 20) })
    .sorted_by(each => each.mean)
  for to in 1..=5 {
    for from in 0..to {
      alone = summarize(items[from..to].map(each => point(each.mean))).mean()
      found = summarize_clipped(items).trimmed_mean(Percent(20 * from), Percent(20 * to))
      expect found.is_near(alone, alone.abs() * 1e-15 + 1e-323)
    }
  }
}

test "the narrowest range and the widest have a mean, at the ends of the floats" {
  size = each(5e-324, 1.0, F64.max_value())
  weight = each(1, Int.max_value() / 2)
  summary = summarize([point(-size, weight), point(size, weight)])
  expect summary.bottom_mean(0.000000000001) == -size and summary.top_mean(0.000000000001) == size
  expect summary.mean() == 0.0 and summary.trimmed_mean(49.999999999999, 50.000000000001) == 0.0
}

// trimmed_mean_bounds makes room for the estimate, which would hide one that was far outside.
test "for any floats, weights and ranges, only rounding parts a mean from its bounds" (
  parts: [([Finite; 3], u64, u8)],
  a: Percent,
  b: Percent,
) {
  blurred = parts.map(((values, size, shift)) => {
    [low, mean, high] = values.sorted() else never
    weight = max(Int(size >> (2 + shift % 62)) / parts.size, 2)
    HeldCentroid { mean, weight, is_exact: false, low, high }
  })

  lowest = blurred.map(each => each.low).min() else return
  highest = blurred.map(each => each.high).max() else return
  summary = summarize([point(lowest)] + sorted_by_mean(blurred) + [point(highest)])

  (from, to) = (min(a, b), max(a, b))
  (low, high) =
    (summary.at_lowest.trimmed_mean(from, to), summary.at_highest.trimmed_mean(from, to))
  allowed = max(lowest.abs(), highest.abs()) * 1e-15 + 1e-323
  expect low - allowed <= summary.trimmed_mean(from, to) <= high + allowed
}
