// Worked examples of ranges, bounds and shrinking, using only what a caller can.

import json
import tdigest { Compression, Digest, Problem, Summary }
import ./helpers {
  Trip, between, between_heavy_ends, close_pair, digest_of, from_workers, is_within, ranges_of,
  sent, summary_of,
}

// A single number arrives inside a centroid that has already merged.
fn overlapping() -> Digest {
  var digest = sent(digest_of([0.0, 10.0, 90.0, 100.0], 1), each(Trip.by_json, Trip.by_bytes))
  digest.merge(digest_of([20.0], 1))
  digest
}

test "a centroid has its lowest and highest number, even after it's saved" {
  expect ranges_of(sent(close_pair(), each(Trip.all)))
    == [(0.0, 0.0, 0.0, 1), (49.0, 50.0, 51.0, 2), (100.0, 100.0, 100.0, 1)]
}

test "an estimate isn't spread past its centroid's range" {
  summary = summary_of(sent(close_pair(), each(Trip.all)))
  expect summary.percentile(75) == 51.0 and summary.share_below(40.0) == 0.25
}

test "ranges may overlap" {
  expect ranges_of(overlapping())
    == [(0.0, 0.0, 0.0, 1), (20.0, 20.0, 20.0, 1), (10.0, 50.0, 90.0, 2), (100.0, 100.0, 100.0, 1)]
}

test "while nothing has merged, both bounds are the true answer" {
  summary = summary_of(digest_of([1.0, 2.0, 3.0, 4.0]))
  expect summary.percentile_bounds(50) == between(2.0, 2.0)
  expect summary.share_below_bounds(3.0) == between(0.5, 0.5)
  expect summary.top_mean_bounds(50) == between(3.5, 3.5)
  expect summary.count_bounds(3.0) == between(3, 3)
  expect summary.judge(75, 3.0) == :met and summary.judge(75.000000000001, 3.0) == :missed
}

test "a count or a target may be at an infinite value" {
  summary = summary_of(digest_of([1.0, 2.0, 3.0, 4.0]))
  infinity = F64.infinity()
  expect summary.count_bounds(-infinity) == between(0, 0)
  expect summary.count_bounds(infinity) == between(4, 4)
  expect summary.judge(0, -infinity) == :met and summary.judge(1, -infinity) == :missed
  expect summary.judge(100, infinity) == :met
}

test "a count or a target is only in doubt inside a centroid's range" {
  summary = summary_of(sent(close_pair(), each(Trip.all)))
  values = [48.0, 49.0, 50.0, 51.0]
  expect values.map(value => summary.count_bounds(value))
    == [between(1, 1), between(1, 3), between(1, 3), between(3, 3)]
  expect values.map(value => summary.judge(75, value)) == [:missed, :unknown, :unknown, :met]
}

test "counts and targets are exact at the greatest weight" {
  half = 4_611_686_018_427_387_904
  (first, second) = each((half, half - 1), (half - 1, half))
  var digest = Digest.new()
  digest.add(1.0, first)
  digest.add(2.0, second)
  summary = summary_of(digest)
  expect summary.count_bounds(1.0) == between(first, first)
  expect summary.judge(50, 1.0) == if first == half { :met } else { :missed }
}

test "bounds come from the ends of a centroid's range" {
  summary = summary_of(sent(close_pair(), each(Trip.all)))
  expect summary.percentile_bounds(75) == between(49.0, 51.0)
  expect summary.share_below_bounds(40.0) == between(0.25, 0.25)
  expect summary.share_below_bounds(49.0) == between(0.25, 0.25)
  expect summary.share_below_bounds(51.0) == between(0.25, 0.75)
  expect summary.top_mean_bounds(50) == between(74.5, 75.5)
  expect summary.bottom_mean_bounds(50) == between(24.5, 25.5)
}

test "bounds have the same edges as estimates" {
  summary = summary_of(overlapping())
  expect summary.percentile_bounds(0) == between(0.0, 0.0)
  expect summary.percentile_bounds(100) == between(100.0, 100.0)
  expect summary.bottom_mean_bounds(0) == between(0.0, 0.0)
  expect summary.top_mean_bounds(0) == between(100.0, 100.0)
  expect summary.trimmed_mean_bounds(40, 40) == summary.percentile_bounds(40)
  expect summary.share_below_bounds(each(-F64.infinity(), 0.0)) == between(0.0, 0.0)
  expect summary.share_below_bounds(F64.infinity()) == between(1.0, 1.0)
}

test "a percentile in an exact centroid is still in doubt if a range overlaps it" {
  summary = summary_of(overlapping())
  expect summary.percentile(40) == 20.0 and summary.percentile_bounds(40) == between(10.0, 20.0)
  expect summary.percentile_bounds(80) == between(20.0, 90.0)
  expect summary.trimmed_mean_bounds(40, 80) == between(15.0, 90.0)
}

// With every number at its highest, this mean rounds to less than it does with each at its lowest.
test "rounding doesn't swap a mean's bounds, or leave its estimate outside them" {
  digest = json.decode<Digest>(
    `{"compression":100,"centroids":[{"mean":1,"weight":30000000000000000,"is_exact":true},`
      + `{"mean":2,"weight":11,"is_exact":false},`
      + `{"mean":9,"weight":70000000000000000,"is_exact":true},`
      + `{"mean":10,"weight":60000000000000000,"is_exact":true}]}`
  )
  summary = summary_of(digest)
  expect summary.top_mean(63) == 9.595238095238097
  expect summary.top_mean_bounds(63) == between(9.595238095238095, 9.595238095238097)
}

test "400 workers' digests bound the 99th percentile closely" {
  summary = summary_of(from_workers())
  expect summary.percentile_bounds(99) == between(395_906.0, 396_064.0)
  expect summary.percentile_bounds(99.99) == between(399_960.0, 399_960.0)
  expect [395_905.0, 396_000.0, 396_064.0].map(value => summary.judge(99, value))
    == [:missed, :unknown, :met]
}

test "a day of small digests merges into one that has all their numbers" {
  trip = each(Trip.stays, Trip.by_bytes)
  var day = Digest.new(10_000)
  for run in List.filled_by(864_000, i => F64(1 + 7919 * i % 864_000)).chunks(10) {
    day.merge(sent(digest_of(run, 10_000), trip))
  }

  summary = summary_of(day)
  expect summary.weight == 864_000 and summary.min == 1.0 and summary.max == 864_000.0
  expect is_within(432_000.0, summary.percentile_bounds(50))
  expect is_within(855_360.0, summary.percentile_bounds(99))
}

// 400 workers send a peak at 1, and a second one of their own.
fn two_peaks(compression: Compression, trip: Trip) -> Summary {
  var all = Digest.new()
  for k in 0..400 {
    values = List.filled_by(1000, i => if i % 3 == 0 { 1.0 } else { F64(100 + k) })
    all.merge(sent(digest_of(values, compression), trip))
  }

  summary_of(all)
}

test "bounds across a wide gap are true, and narrow if the workers have a higher compression" {
  trip = each(Trip.by_json, Trip.by_bytes)
  (usual, finer) = (two_peaks(100, trip), two_peaks(1000, trip))
  expect is_within(199.0, usual.percentile_bounds(50)) and usual.judge(80, 50.0) != :met

  median = finer.percentile_bounds(50)
  expect is_within(199.0, median) and median.upper - median.lower <= 20.0
  expect finer.judge(80, 50.0) == :missed
}

test "a digest takes in a copy of itself" {
  var digest = digest_of([1.0, 2.0, 3.0, 4.0, 5.0, 6.0], 2)
  digest.merge(copy digest)
  expect ranges_of(digest) == [
    (1.0, 1.0, 1.0, 1),
    (1.0, 1.0, 1.0, 1),
    (2.0, 2.0, 2.0, 2),
    (3.0, 3.5, 4.0, 4),
    (5.0, 5.0, 5.0, 2),
    (6.0, 6.0, 6.0, 1),
    (6.0, 6.0, 6.0, 1),
  ]
  expect digest.centroids().map(each => each.is_exact)
    == [true, true, true, false, true, true, true]

  summary = summary_of(digest)
  expect summary.mean() == 3.5 and summary.percentile_bounds(50) == between(3.0, 4.0)
}

test "a small merge of heavy ends lets the numbers between them merge" {
  digest = between_heavy_ends()
  expect digest.weight == 1102 and digest.min() == -5.0 and digest.max() == 200.0
  expect digest.centroids().size == 13

  summary = summary_of(digest)
  expect summary.count_bounds(15.0) == between(510, 520)
  expect summary.percentile_bounds(50) == between(49.0, 58.0)
}

test "a NaN is refused as not finite, whatever its weight" {
  var digest = Digest.new()
  expect digest.add(F64.nan(), each(1, 0, -1)) fails :not_finite
}

test "a full digest still takes a number that has no weight" {
  var digest = Digest.new()
  digest.add(1.0, Int.max_value())
  expect digest.add(2.0, 0) succeeds
  expect digest.max() == 1.0
}

test "a digest that's both too coarse and too heavy is refused as too coarse" {
  var digest = Digest.new()
  digest.add(1.0, Int.max_value())
  expect digest.merge(digest_of([2.0], 99)) fails :too_coarse
}

test "each problem is shown as a sentence" {
  expect "{Problem.not_finite}" == "a digest can't hold a NaN or an infinity"
  expect "{Problem.negative_weight}" == "a weight can't be negative"
  expect "{Problem.too_heavy}" == "a digest's total weight can't be over 9223372036854775807"
  expect "{Problem.too_coarse}" == "a digest can't take in one that has a lower compression"
  expect "{Problem.fewer_than_two}" == "a digest can't be shrunk to fewer than 2 centroids"
  expect "{Problem.cannot_fit}"
    == "even a compression of 1 leaves more centroids than were asked for"
}

test "zeros of either sign count as the same number" {
  summary = summary_of(digest_of([-1.0, 0.0, -0.0, 1.0]))
  zero = each(0.0, -0.0)
  expect summary.share_below(zero) == 0.25 and summary.count_bounds(zero) == between(3, 3)
  expect summary.judge(75, zero) == :met
}
