// The bounds of each answer, and verdicts on targets.

import json
import tdigest { Compression, Digest, Percent, Summary }
import ./helpers {
  Few, Light, Sample, Trip, VeryCoarse, between, close_pair, digest_of, from_workers, is_within,
  overlapping, sent, summary_of, weighted_digest_of, without_ranges,
}
import ./model { check_bounds, model_of }

test "while nothing has merged, both bounds are the true answer" {
  summary = summary_of(digest_of([1.0, 2.0, 3.0, 4.0]))
  expect summary.percentile_bounds(50) == between(2.0, 2.0)
  expect summary.share_below_bounds(3.0) == between(0.5, 0.5)
  expect summary.top_mean_bounds(50) == between(3.5, 3.5)
  expect summary.count_bounds(3.0) == between(3, 3)
  expect summary.judge(75, 3.0) == :met and summary.judge(75.000000000001, 3.0) == :missed
}

test "a count or a target may be at an infinite value" {
  summary = summary_of(digest_of([1.0, 2.0, 3.0, 4.0]))
  infinity = F64.infinity()
  expect summary.count_bounds(-infinity) == between(0, 0)
  expect summary.count_bounds(infinity) == between(4, 4)
  expect summary.judge(0, -infinity) == :met and summary.judge(1, -infinity) == :missed
  expect summary.judge(100, infinity) == :met
}

test "a count or a target is only in doubt inside a centroid's range" {
  summary = summary_of(sent(close_pair(), each(Trip.all)))
  values = [48.0, 49.0, 50.0, 51.0]
  expect values.map(value => summary.count_bounds(value))
    == [between(1, 1), between(1, 3), between(1, 3), between(3, 3)]
  expect values.map(value => summary.judge(75, value)) == [:missed, :unknown, :unknown, :met]
}

test "counts and targets are exact at the greatest weight" {
  half = 4_611_686_018_427_387_904
  (first, second) = each((half, half - 1), (half - 1, half))
  var digest = Digest.new()
  digest.add(1.0, first)
  digest.add(2.0, second)
  summary = summary_of(digest)
  expect summary.count_bounds(1.0) == between(first, first)
  expect summary.judge(50, 1.0) == if first == half { :met } else { :missed }
}

test "zeros of either sign count as the same number" {
  summary = summary_of(digest_of([-1.0, 0.0, -0.0, 1.0]))
  zero = each(0.0, -0.0)
  expect summary.share_below(zero) == 0.25 and summary.count_bounds(zero) == between(3, 3)
  expect summary.judge(75, zero) == :met
}

test "bounds come from the ends of a centroid's range" {
  summary = summary_of(sent(close_pair(), each(Trip.all)))
  expect summary.percentile_bounds(75) == between(49.0, 51.0)
  expect summary.share_below_bounds(40.0) == between(0.25, 0.25)
  expect summary.share_below_bounds(49.0) == between(0.25, 0.25)
  expect summary.share_below_bounds(51.0) == between(0.25, 0.75)
  expect summary.top_mean_bounds(50) == between(74.5, 75.5)
  expect summary.bottom_mean_bounds(50) == between(24.5, 25.5)
}

test "bounds have the same edges as estimates" {
  summary = summary_of(overlapping())
  expect summary.percentile_bounds(0) == between(0.0, 0.0)
  expect summary.percentile_bounds(100) == between(100.0, 100.0)
  expect summary.bottom_mean_bounds(0) == between(0.0, 0.0)
  expect summary.top_mean_bounds(0) == between(100.0, 100.0)
  expect summary.trimmed_mean_bounds(40, 40) == summary.percentile_bounds(40)
  expect summary.share_below_bounds(each(-F64.infinity(), 0.0)) == between(0.0, 0.0)
  expect summary.share_below_bounds(F64.infinity()) == between(1.0, 1.0)
}

test "a percentile in an exact centroid is still in doubt if a range overlaps it" {
  summary = summary_of(overlapping())
  expect summary.percentile(40) == 20.0 and summary.percentile_bounds(40) == between(10.0, 20.0)
  expect summary.percentile_bounds(80) == between(20.0, 90.0)
  expect summary.trimmed_mean_bounds(40, 80) == between(15.0, 90.0)
}

// With every number at its highest, this mean rounds to less than it does with each at its lowest.
test "rounding doesn't swap a mean's bounds, or leave its estimate outside them" {
  digest = json.decode<Digest>(
    `{"compression":100,"centroids":[{"mean":1,"weight":30000000000000000,"is_exact":true},`
      + `{"mean":2,"weight":11,"is_exact":false},`
      + `{"mean":9,"weight":70000000000000000,"is_exact":true},`
      + `{"mean":10,"weight":60000000000000000,"is_exact":true}]}`
  )
  summary = summary_of(digest)
  expect summary.top_mean(63) == 9.595238095238097
  expect summary.top_mean_bounds(63) == between(9.595238095238095, 9.595238095238097)
}

test "400 workers' digests bound the 99th percentile closely" {
  summary = summary_of(from_workers())
  expect summary.percentile_bounds(99) == between(395_906.0, 396_064.0)
  expect summary.percentile_bounds(99.99) == between(399_960.0, 399_960.0)
  expect [395_905.0, 396_000.0, 396_064.0].map(value => summary.judge(99, value))
    == [:missed, :unknown, :met]
}

// 400 workers send a peak at 1, and a second one of their own.
fn two_peaks(compression: Compression, trip: Trip) -> Summary {
  var all = Digest.new()
  for k in 0..400 {
    values = List.filled_by(1000, i => if i % 3 == 0 { 1.0 } else { F64(100 + k) })
    all.merge(sent(digest_of(values, compression), trip))
  }

  summary_of(all)
}

test "bounds across a wide gap are true, and narrow if the workers have a higher compression" {
  trip = each(Trip.by_json, Trip.by_bytes)
  (usual, finer) = (two_peaks(100, trip), two_peaks(1000, trip))
  expect is_within(199.0, usual.percentile_bounds(50)) and usual.judge(80, 50.0) != :met

  median = finer.percentile_bounds(50)
  expect is_within(199.0, median) and median.upper - median.lower <= 20.0
  expect finer.judge(80, 50.0) == :missed
}

test "bounds hold through ties and overlaps, at any weight, and if some senders have no ranges" (
  compression: VeryCoarse,
  batches: [(List<(Few, Light)>, Trip, Bool)],
  percents: [Percent],
) {
  unit = each(1, Int.max_value() / (1 + batches.sum(((batch, _, _)) => 3 * batch.size)))
  var digest = Digest.new(compression), received = List<Sample>()
  for at, (batch, trip, has_ranges) in batches {
    samples = batch.map(((value, weight)) => Sample { value: F64(value), weight: unit * weight })
    worker = weighted_digest_of(samples, compression + at % 3)
    digest = sent(digest, trip)
    digest.merge(if has_ranges { worker } else { without_ranges(worker) })
    received.extend(samples)
  }

  check_bounds(digest, model_of(received), percents, List.filled_by(29, i => F64(i - 14) / 2.0))
}
