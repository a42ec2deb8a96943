// Shrinking a digest to a number of centroids.

import json
import tdigest { Digest }
import ./helpers {
  Light, Sample, Shape, Trip, VeryCoarse, between, between_heavy_ends, close_pair, digest_of,
  from_workers, is_within, ranges_of, samples_of, sent, summary_of, weighted_digest_of,
  without_ranges,
}
import ./model { check_bounds, check_shrink, model_of }

fn one_to_six() -> Digest { digest_of([1.0, 2.0, 3.0, 4.0, 5.0, 6.0]) }

fn shrunk(take digest: Digest, most: Int) -> Digest {
  digest.shrink(most)
  digest
}

test "a digest that lists few enough centroids is left as it is" {
  expect shrunk(one_to_six(), each(6, 1000, Int.max_value())) == one_to_six()
  expect shrunk(Digest.new(), 2) == Digest.new()

  // This one holds four numbers in its buffer, but lists three centroids.
  expect shrunk(close_pair(), 3) == close_pair()
}

test "a shrink to fewer than 2 fails, and changes nothing" {
  before = each(one_to_six(), digest_of([1.0]), Digest.new())
  var digest = copy before
  expect digest.shrink(each(1, 0, -1, Int.min_value())) fails :fewer_than_two
  expect digest == before
}

test "a shrink uses the highest compression that leaves few enough, and that's saved" {
  digest = shrunk(one_to_six(), 5)
  expect digest.compression == 2
  expect ranges_of(digest) == [
    (1.0, 1.0, 1.0, 1),
    (2.0, 2.0, 2.0, 1),
    (3.0, 3.5, 4.0, 2),
    (5.0, 5.0, 5.0, 1),
    (6.0, 6.0, 6.0, 1),
  ]
  expect shrunk(digest, 5) == digest and sent(digest, each(Trip.all)) == digest
}

test "a shrink can go down to compression 1" {
  digest = shrunk(one_to_six(), 4)
  expect digest.compression == 1
  expect ranges_of(digest)
    == [(1.0, 1.0, 1.0, 1), (2.0, 2.5, 3.0, 2), (4.0, 4.5, 5.0, 2), (6.0, 6.0, 6.0, 1)]
  expect summary_of(digest).percentile_bounds(50) == between(2.0, 3.0)
}

test "a shrink that no compression can reach fails, and changes nothing" {
  before = each(one_to_six(), shrunk(one_to_six(), 4))
  var digest = copy before
  expect digest.shrink(each(2, 3)) fails :cannot_fit
  expect digest == before
}

test "a shrunk digest merges by its new compression, and may grow again" {
  var digest = shrunk(one_to_six(), 5), finer = Digest.new()
  expect finer.merge(digest) fails :too_coarse
  if each(false, true) {
    digest.merge(digest_of([7.0, 8.0]))
  } else {
    for value in [7.0, 8.0] { digest.add(value) }
  }

  expect digest.compression == 2
  expect digest.centroids().map(each => each.mean) == [1.0, 2.0, 3.5, 5.5, 7.0, 8.0]
}

test "a shrink finds the exact compression, however high it is" {
  var digest = Digest.new(9_223_372_036_854_775_807)
  for value in [0.0, 30.0] { digest.add(value, 2_305_843_009_213_693_952) }
  digest.add(10.0)
  digest.add(20.0, 3)
  digest.shrink(3)
  expect digest.compression == 1_152_921_504_606_846_976
  expect ranges_of(digest).size == 3 and ranges_of(digest)[1] == (10.0, 17.5, 20.0, 4)
}

test "a shrink takes in a small merge that's still waiting" {
  digest = shrunk(between_heavy_ends(), 5)
  expect digest.compression == 26
  expect digest.centroids().map(each => (each.weight, each.low, each.high)) == [
    (500, -5.0, -5.0),
    (30, 1.0, 28.0),
    (40, 29.0, 68.0),
    (32, 69.0, 100.0),
    (500, 200.0, 200.0),
  ]
  expect summary_of(digest).percentile_bounds(50) == between(29.0, 68.0)
}

test "a shrink keeps the wide ranges of a digest that was saved with none" {
  var digest = json.decode<Digest>(
    `{"compression":2,"centroids":[{"mean":1,"weight":1,"is_exact":true},`
      + `{"mean":2,"weight":1,"is_exact":true},{"mean":3.5,"weight":2,"is_exact":false},`
      + `{"mean":5.5,"weight":2,"is_exact":false},{"mean":7,"weight":1,"is_exact":true},`
      + `{"mean":8,"weight":1,"is_exact":true}]}`
  )
  digest.shrink(5)
  expect digest.compression == 1
  expect ranges_of(digest).size == 5 and ranges_of(digest)[2] == (1.0, 4.5, 8.0, 4)
}

test "400 workers' digests have wider bounds, the further they're shrunk" {
  all = from_workers()
  expect all.centroids().size == 1159
  for (most, compression, size, median, tail) in [
    (200, 15, 194, between(174_219.0, 210_509.0), between(395_748.0, 396_313.0)),
    (100, 7, 99, between(176_097.0, 236_914.0), between(395_635.0, 396_697.0)),
    (50, 2, 38, between(112_745.0, 239_537.0), between(394_526.0, 397_331.0)),
  ] {
    digest = shrunk(all, most)
    expect digest.compression == compression and digest.centroids().size == size
    summary = summary_of(digest)
    expect summary.percentile_bounds(50) == median and summary.percentile_bounds(99) == tail
  }
}

test "a shrink that blurs outliers into a percentile keeps its bounds true" {
  values =
    List.filled_by(400_000, i => if i % 125 == 0 { 30_000.0 } else { F64(1 + 7919 * i % 200) })
  before = shrunk(digest_of(values), 50)
  expect is_within(200.0, summary_of(before).percentile_bounds(99))

  var digest = copy before
  expect digest.shrink(2) fails :cannot_fit
  expect digest == before
}

test "a digest shrinks to each size as the model does, and its bounds still hold" (
  compression: VeryCoarse,
  pairs: [(i8, Light)],
  is_heavy: Bool,
  has_ranges: Bool,
) {
  unit = if is_heavy { Int.max_value() / (1 + 3 * pairs.size) } else { 1 }
  samples = pairs.map(((value, weight)) => Sample { value: F64(value), weight: unit * weight })
  made = weighted_digest_of(samples, compression * compression)
  full = if has_ranges { made } else { without_ranges(made) }
  for most in 2..=full.centroids().size {
    var digest = copy full
    check_shrink(edit digest, most)
    check_bounds(sent(digest, :by_bytes), model_of(samples), [10, 90], [])
  }
}

test "digests that were shrunk to different compressions merge into one of the lowest" {
  samples = samples_of(each(Shape.all), 20_000)
  var hours: List<Digest> = [
    weighted_digest_of(samples[..1000]),
    weighted_digest_of(samples[1000..]),
  ]
  for edit hour in hours { check_shrink(edit hour, 100) }
  expect hours[0].merge(hours[1]) fails :too_coarse

  var day = Digest.new(hours.map(hour => hour.compression).min() else 100)
  for hour in hours { day.merge(hour) }
  check_bounds(day, model_of(samples), [0.1, 1, 10, 90, 99, 99.9], [])
}
