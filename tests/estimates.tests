// How close the estimates are. far_from_zero.tests and tiny.tests try the extremes of the floats.

import random
import tdigest { Digest, Percent, to_percent }
import ./helpers {
  Sample, Shape, VeryCoarse, digest_of, samples_of, summary_of, weighted_digest_of,
}
import ./model { model_of }

test "with too high a compression to merge, every answer is the model's" (
  pairs: [(i8, u8)],
  a: Percent,
  b: Percent,
  threshold: i8,
) {
  samples = pairs.map(((value, weight)) => Sample { value: F64(value), weight })
  model = model_of(samples)
  if model.weight == 0 { return }
  summary = summary_of(weighted_digest_of(samples, Int.max_value()))
  (from, to) = (min(a, b), max(a, b))
  expect summary.percentile(a) == model.percentile(a)
  expect summary.share_below(F64(threshold)) == model.share_below(F64(threshold))

  // The model's ranks are floats, so it's only a good judge of a range that isn't tiny.
  if to - from >= 0.01 {
    expect summary.trimmed_mean(from, to).is_near(model.trimmed_mean(from, to), 1e-8)
  }
}

// Here the sum and the weight are whole numbers that a float can hold, so only dividing rounds.
test "with too high a compression to merge, the mean is exact, however heavy the numbers are" (
  parts: [(i8, u32)],
) {
  samples = parts.map(((value, weight)) => Sample { value: F64(value), weight })
  digest = weighted_digest_of(samples, Int.max_value())
  if digest.weight == 0 { return }
  sum = parts.sum(((value, weight)) => Int(value) * Int(weight))
  expect summary_of(digest).mean() == F64(sum) / F64(digest.weight)
}

test "merging keeps the mean, however heavy the numbers are" (
  compression: VeryCoarse,
  pairs: [(i8, u8)],
) {
  unit = each(1, 1 << 31, Int.max_value() / (256 * (pairs.size + 1)))
  samples = pairs.map(((value, weight)) => Sample { value: F64(value), weight: unit * weight })
  model = model_of(samples)
  if model.weight == 0 { return }
  expect summary_of(weighted_digest_of(samples, compression))
    .mean()
    .is_near(model.trimmed_mean(0, 100), 1e-9)
}

// An error is measured in rank, as a part of the distance to the nearer end.
test "estimates are close, from one digest or from many merged" {
  shape = each(Shape.all)
  samples = samples_of(shape, 40_000)
  var digest = Digest.new()
  for part in samples.chunks(each(40_000, 1000, 10)) { digest.merge(weighted_digest_of(part)) }
  summary = summary_of(digest)
  model = model_of(samples)

  for tail in [0.1, 0.5, 1.0, 5.0, 10.0, 25.0, 30.0, 50.0] {
    for wanted in [tail, 100.0 - tail] {
      percent = to_percent(wanted) else never
      allowed = 0.03 * tail / 100.0
      expect model.share_below(summary.percentile(percent)).is_near(wanted / 100.0, allowed)
      truth = model.percentile(percent)
      expect summary.share_below(truth).is_near(model.share_below(truth), allowed)
    }
  }

  // When numbers close in from both sides, an early centroid joins some from across the gap that's
  // filled later. That moves them out of the tails, by as much as the size limit of 1% allows.
  allowed = if shape is :closing_in { 0.01 } else { 0.002 }
  ranges: List<(Percent, Percent)> = [(0, 1), (0, 5), (5, 95), (95, 100), (99, 100), (0, 100)]
  for (from, to) in ranges {
    width = model.percentile(to) - model.percentile(from)
    expect summary.trimmed_mean(from, to).is_near(model.trimmed_mean(from, to), width * allowed)
  }
}

test "a few repeated values come back as themselves, away from the steps between them" {
  var rng = random.new(3)
  samples = List.filled_by(40_000, _ => Sample { value: F64(rng.below(5) * 100), weight: 1 })
  summary = summary_of(weighted_digest_of(samples))
  percents: List<Percent> = [1, 10, 30, 50, 70, 90, 99]
  expect percents.map(p => summary.percentile(p)) == [0.0, 0.0, 100.0, 200.0, 300.0, 400.0, 400.0]
}

test "outliers that are trimmed off don't wipe out the numbers between them" {
  summary = summary_of(digest_of([-1e18, 1.0, 3.0, 1e18], 1))
  expect summary.trimmed_mean(25, 75) == 2.0 and summary.mean() == 1.0
}

expect to_percent(99.9) == 99.9 and to_percent(100.0 / 3.0) == 33.333333333333
expect to_percent(200.0 / 3.0) == 66.666666666667 and to_percent(0.3) == 0.3
expect [-0.1, 100.1, 1e300, F64.nan()].all(value => to_percent(value) is none)

test "a percent that's rounded up can pass a rank" {
  summary = summary_of(digest_of([1.0, 2.0, 3.0]))
  two_thirds = to_percent(200.0 / 3.0) else never
  expect summary.percentile(two_thirds) == 3.0 and summary.judge(two_thirds, 2.0) == :missed
}

test "heavy numbers at both ends can blur all that's between them" {
  var digest = Digest.new()
  for value in [0.0, 1e6] { digest.add(value, 100_000_000) }
  for i in 1..=400_000 { digest.add(F64(i)) }
  expect digest.centroids().map(each => each.weight) == [100_000_000, 400_000, 100_000_000]
}
