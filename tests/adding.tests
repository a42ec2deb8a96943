// Adding numbers, and what's refused.

import tdigest { Digest, Problem }
import ./helpers { digest_of, summary_of }

test "an empty digest has no range and no centroids" {
  digest = Digest.new()
  expect digest.weight == 0 and digest.min() is none and digest.max() is none
  expect digest.centroids() == []
}

test "a few numbers are kept as they are" {
  var digest = Digest.new()
  digest.add(7.5)
  digest.add(-2.0, weight: 3)
  digest.add(99.0, weight: 0)
  expect digest.weight == 4 and digest.min() == -2.0 and digest.max() == 7.5
  expect digest.centroids().map(each => (each.mean, each.weight)) == [(-2.0, 3), (7.5, 1)]
}

test "equal numbers merge no further than different ones" {
  count = each(30, 5000)
  same = digest_of(List.filled(count, 7.0), 2).centroids()
  different = digest_of(List.filled_by(count, i => F64(i)), 2).centroids()
  expect same.map(each => each.weight) == different.map(each => each.weight)
  expect same.all(each => each.is_exact)
}

test "a summary is of the numbers so far" {
  var digest = Digest.new()
  expect digest.summary() is none
  for value in [3.0, 1.0, 2.0] { digest.add(value) }
  snapshot = summary_of(digest)
  digest.add(9.0, 10)
  expect snapshot.weight == 3 and snapshot.min == 1.0 and snapshot.max == 3.0
  expect snapshot.percentile(50) == 2.0 and digest.summary()?.percentile(50) == 9.0
}

test "a refused number changes nothing" {
  var digest = Digest.new()
  digest.add(1.0, Int.max_value() - 1)
  before = digest
  expect digest.add(each(F64.nan(), F64.infinity(), -F64.infinity())) fails :not_finite
  expect digest.add(5.0, -1) fails :negative_weight
  expect digest.add(5.0, 2) fails :too_heavy
  expect digest == before

  digest.add(5.0)
  expect digest.weight == Int.max_value()
}

test "a NaN is refused as not finite, whatever its weight" {
  var digest = Digest.new()
  expect digest.add(F64.nan(), each(1, 0, -1)) fails :not_finite
}

test "a full digest still takes a number that has no weight" {
  var digest = Digest.new()
  digest.add(1.0, Int.max_value())
  expect digest.add(2.0, 0) succeeds
  expect digest.max() == 1.0
}

test "each problem is shown as a sentence" {
  expect "{Problem.not_finite}" == "a digest can't hold a NaN or an infinity"
  expect "{Problem.negative_weight}" == "a weight can't be negative"
  expect "{Problem.too_heavy}" == "a digest's total weight can't be over 9223372036854775807"
  expect "{Problem.too_coarse}" == "a digest can't take in one that has a lower compression"
  expect "{Problem.fewer_than_two}" == "a digest can't be shrunk to fewer than 2 centroids"
  expect "{Problem.cannot_fit}"
    == "even a compression of 1 leaves more centroids than were asked for"
}
