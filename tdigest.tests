import random
import ./tests/helpers { Trip, digest_of, json_of, sent, summary_of }

type Order = rising | falling | shuffled

test "a long stream keeps its weight, its range and each of its rarest numbers" {
  var values = List.filled_by(30_000, i => F64(i)), rng = random.new(1), digest = Digest.new()
  match each(Order.all) {
    :rising => {}
    :falling => values.reverse()
    :shuffled => rng.shuffle(edit values)
  }

  for value in values { digest.add(value) }
  found = digest.centroids()
  expect found.sum(each => each.weight) == 30_000
  expect digest.min() == 0.0 and digest.max() == 29_999.0
  expect digest.buffer.size < smallest_batch and found.size < 1100
  expect found.all(each => each.weight <= 300)
  for i in 0..100 {
    expect found[i].mean == F64(i) and found[found.size - 1 - i].mean == F64(29_999 - i)
  }
}

test "outliers that are trimmed off don't wipe out the numbers between them" {
  summary = summary_of(digest_of([-1e18, 1.0, 3.0, 1e18], 1))
  expect summary.trimmed_mean(25, 75) == 2.0 and summary.mean() == 1.0
}

expect to_percent(99.9) == 99.9 and to_percent(100.0 / 3.0) == 33.333333333333
expect to_percent(200.0 / 3.0) == 66.666666666667 and to_percent(0.3) == 0.3
expect [-0.1, 100.1, 1e300, F64.nan()].all(value => to_percent(value) is none)

test "a coordinator stays small, however many digests it's sent" {
  trip = each(Trip.stays, Trip.by_json)  // A digest that was sent has no buffer.
  var all = Digest.new(10)
  for worker in 0..100 {
    part = digest_of(List.filled_by(100, i => F64(i * 100 + worker)), 10)
    all.merge(sent(part, trip))
    expect all.folded.size + all.buffer.size < 150
  }

  expect all.weight == 10_000
}

test "a digest stays small, however many small merges it has had" {
  trip = each(Trip.stays, Trip.by_json)
  var all = Digest.new()
  for worker in 0..5000 {
    part = digest_of(List.filled_by(10, i => F64(i * 5000 + worker)))
    all.merge(sent(part, trip))
    expect all.folded.size < 1100 and all.buffer.size <= all.folded.size / 8
  }
}

test "a blurred centroid that waits stays on the same side of a zero of the other sign" {
  var all = sent(digest_of(List.filled_by(100, i => F64(-1 - i))), :by_json)
  all.merge(json.decode<Digest>(json_of(100, [
    ("-1", 500, true),
    ("0", 10, false),
    ("-0.0", 500, true),
  ])))
  expect all.buffer.size == 3
  expect sent(all, :by_json).centroids() == all.centroids()
}

test "a digest stays small, however heavy it gets" {
  weight = each(1, 1_000_000, Int.max_value() / 10_000)
  var digest = Digest.new(10), rng = random.new(2)
  for _ in 0..10_000 { digest.add(rng.float(), weight) }
  expect digest.folded.size < 150 and digest.centroids().size < 150
  expect digest.buffer.size < smallest_batch
}

test "centroids from outside that could have merged are merged by the next fold" {
  var all = Digest.new(2)
  all.merge(json.decode<Digest>(json_of(2, List.filled(30, ("7", 1, true)))))
  expect all.folded.map(each => each.weight) == [1, 1, 2, 4, 8, 7, 3, 2, 1, 1]
}

test "readings of a steady frequency have their median and their mean in the middle" {
  hertz = 9_192_631_770.0
  var digest = Digest.new(), rng = random.new(1)
  for _ in 0..1_000_000 { digest.add(hertz + 0.01 * rng.float()) }
  summary = summary_of(digest)
  expect (summary.percentile(50) - hertz).is_near(0.005, 0.00005)
  expect (summary.mean() - hertz).is_near(0.005, 0.00003)
}
