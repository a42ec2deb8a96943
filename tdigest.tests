// Tests that look at a digest's private fields. Those that don't need to are in tests/.

import random
import ./tests/helpers { Trip, digest_of, json_of, sent }

type Order = rising | falling | shuffled

test "a long stream keeps its weight, its range and each of its rarest numbers" {
  var values = List.filled_by(30_000, i => F64(i)), rng = random.new(1), digest = Digest.new()
  match each(Order.all) {
    :rising => {}
    :falling => values.reverse()
    :shuffled => rng.shuffle(edit values)
  }

  for value in values { digest.add(value) }
  found = digest.centroids()
  expect found.sum(each => each.weight) == 30_000
  expect digest.min() == 0.0 and digest.max() == 29_999.0
  expect digest.buffer.size < smallest_batch and found.size < 1100
  expect found.all(each => each.weight <= 300)
  for i in 0..100 {
    expect found[i].mean == F64(i) and found[found.size - 1 - i].mean == F64(29_999 - i)
  }
}

test "a coordinator stays small, however many digests it's sent" {
  trip = each(Trip.stays, Trip.by_json)  // A digest that was sent has no buffer.
  var all = Digest.new(10)
  for worker in 0..100 {
    part = digest_of(List.filled_by(100, i => F64(i * 100 + worker)), 10)
    all.merge(sent(part, trip))
    expect all.folded.size + all.buffer.size < 150
  }

  expect all.weight == 10_000
}

test "a digest stays small, however many small merges it has had" {
  trip = each(Trip.stays, Trip.by_json)
  var all = Digest.new()
  for worker in 0..5000 {
    part = digest_of(List.filled_by(10, i => F64(i * 5000 + worker)))
    all.merge(sent(part, trip))
    expect all.folded.size < 1100 and all.buffer.size <= all.folded.size / 8
  }
}

test "a blurred centroid that waits stays on the same side of a zero of the other sign" {
  var all = sent(digest_of(List.filled_by(100, i => F64(-1 - i))), :by_json)
  all.merge(json.decode<Digest>(json_of(100, [
    ("-1", 500, true),
    ("0", 10, false),
    ("-0.0", 500, true),
  ])))
  expect all.buffer.size == 3
  expect sent(all, :by_json).centroids() == all.centroids()
}

test "a digest stays small, however heavy it gets" {
  weight = each(1, 1_000_000, Int.max_value() / 10_000)
  var digest = Digest.new(10), rng = random.new(2)
  for _ in 0..10_000 { digest.add(rng.float(), weight) }
  expect digest.folded.size < 150 and digest.centroids().size < 150
  expect digest.buffer.size < smallest_batch
}

test "centroids from outside that could have merged are merged by the next fold" {
  var all = Digest.new(2)
  all.merge(json.decode<Digest>(json_of(2, List.filled(30, ("7", 1, true)))))
  expect all.folded.map(each => each.weight) == [1, 1, 2, 4, 8, 7, 3, 2, 1, 1]
}
