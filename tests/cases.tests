// Worked examples of ranges, bounds and shrinking, using only what a caller can.

import tdigest { Digest, Problem }
import ./helpers {
  Trip, between, between_heavy_ends, digest_of, is_within, ranges_of, sent, summary_of,
}

test "a day of small digests merges into one that has all their numbers" {
  trip = each(Trip.stays, Trip.by_bytes)
  var day = Digest.new(10_000)
  for run in List.filled_by(864_000, i => F64(1 + 7919 * i % 864_000)).chunks(10) {
    day.merge(sent(digest_of(run, 10_000), trip))
  }

  summary = summary_of(day)
  expect summary.weight == 864_000 and summary.min == 1.0 and summary.max == 864_000.0
  expect is_within(432_000.0, summary.percentile_bounds(50))
  expect is_within(855_360.0, summary.percentile_bounds(99))
}

test "a digest takes in a copy of itself" {
  var digest = digest_of([1.0, 2.0, 3.0, 4.0, 5.0, 6.0], 2)
  digest.merge(copy digest)
  expect ranges_of(digest) == [
    (1.0, 1.0, 1.0, 1),
    (1.0, 1.0, 1.0, 1),
    (2.0, 2.0, 2.0, 2),
    (3.0, 3.5, 4.0, 4),
    (5.0, 5.0, 5.0, 2),
    (6.0, 6.0, 6.0, 1),
    (6.0, 6.0, 6.0, 1),
  ]
  expect digest.centroids().map(each => each.is_exact)
    == [true, true, true, false, true, true, true]

  summary = summary_of(digest)
  expect summary.mean() == 3.5 and summary.percentile_bounds(50) == between(3.0, 4.0)
}

test "a small merge of heavy ends lets the numbers between them merge" {
  digest = between_heavy_ends()
  expect digest.weight == 1102 and digest.min() == -5.0 and digest.max() == 200.0
  expect digest.centroids().size == 13

  summary = summary_of(digest)
  expect summary.count_bounds(15.0) == between(510, 520)
  expect summary.percentile_bounds(50) == between(49.0, 58.0)
}

test "a NaN is refused as not finite, whatever its weight" {
  var digest = Digest.new()
  expect digest.add(F64.nan(), each(1, 0, -1)) fails :not_finite
}

test "a full digest still takes a number that has no weight" {
  var digest = Digest.new()
  digest.add(1.0, Int.max_value())
  expect digest.add(2.0, 0) succeeds
  expect digest.max() == 1.0
}

test "a digest that's both too coarse and too heavy is refused as too coarse" {
  var digest = Digest.new()
  digest.add(1.0, Int.max_value())
  expect digest.merge(digest_of([2.0], 99)) fails :too_coarse
}

test "each problem is shown as a sentence" {
  expect "{Problem.not_finite}" == "a digest can't hold a NaN or an infinity"
  expect "{Problem.negative_weight}" == "a weight can't be negative"
  expect "{Problem.too_heavy}" == "a digest's total weight can't be over 9223372036854775807"
  expect "{Problem.too_coarse}" == "a digest can't take in one that has a lower compression"
  expect "{Problem.fewer_than_two}" == "a digest can't be shrunk to fewer than 2 centroids"
  expect "{Problem.cannot_fit}"
    == "even a compression of 1 leaves more centroids than were asked for"
}
