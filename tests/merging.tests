// Merging one digest into another, however large or small it is.

import tdigest { Digest, to_percent }
import ./helpers {
  Few, Light, Sample, Trip, VeryCoarse, between, between_heavy_ends, digest_of, is_within,
  ranges_of, sent, summary_of, weighted_digest_of,
}
import ./model { check_bounds, model_of }

test "workers' digests merge into one with all their weight and their rarest numbers" {
  var all = Digest.new()
  for worker in 0..4 {
    all.merge(digest_of(List.filled_by(3000, i => F64(i * 4 + worker))))
  }

  found = all.centroids()
  expect all.weight == 12_000 and found.sum(each => each.weight) == 12_000
  expect all.min() == 0.0 and all.max() == 11_999.0 and found.size < 1000
  for i in 0..100 { expect found[i].mean == F64(i) }
}

test "an empty digest merges either way" {
  var empty = Digest.new(), full = digest_of([3.0, 1.0])
  full.merge(empty)
  empty.merge(full)
  expect full == digest_of([3.0, 1.0]) and empty.centroids() == full.centroids()
}

test "a finer digest can be merged in, and a coarser or too heavy one changes nothing" {
  var digest = digest_of([1.0]), heavy = Digest.new()
  heavy.add(2.0, Int.max_value())
  expect digest.merge(heavy) fails :too_heavy
  expect digest.merge(digest_of([2.0], 99)) fails :too_coarse
  expect digest.merge(Digest.new(99)) fails :too_coarse
  expect digest == digest_of([1.0])

  digest.merge(digest_of([2.0], 101))
  expect digest.weight == 2 and digest.compression == 100
}

test "a digest that's both too coarse and too heavy is refused as too coarse" {
  var digest = Digest.new()
  digest.add(1.0, Int.max_value())
  expect digest.merge(digest_of([2.0], 99)) fails :too_coarse
}

test "a digest takes in a copy of itself" {
  var digest = digest_of([1.0, 2.0, 3.0, 4.0, 5.0, 6.0], 2)
  digest.merge(copy digest)
  expect ranges_of(digest) == [
    (1.0, 1.0, 1.0, 1),
    (1.0, 1.0, 1.0, 1),
    (2.0, 2.0, 2.0, 2),
    (3.0, 3.5, 4.0, 4),
    (5.0, 5.0, 5.0, 2),
    (6.0, 6.0, 6.0, 1),
    (6.0, 6.0, 6.0, 1),
  ]
  expect digest.centroids().map(each => each.is_exact)
    == [true, true, true, false, true, true, true]

  summary = summary_of(digest)
  expect summary.mean() == 3.5 and summary.percentile_bounds(50) == between(3.0, 4.0)
}

test "the rarest numbers are never blurred, and a blurred one never passes for exact" (
  compression: VeryCoarse,
  batches: [List<(Few, Light)>],
) {
  var digest = Digest.new(compression), numbers = List<F64>()
  for at, batch in batches {
    samples = batch.map(((value, weight)) => Sample { value: F64(value), weight })
    worker = weighted_digest_of(samples, compression + at % 3)
    digest.merge(if at % 2 == 0 { worker } else { sent(worker, :by_json) })
    for sample in samples { numbers.grow_by(sample.weight, sample.value) }
  }

  numbers.sort()
  kept = digest.centroids().flat_map(each => List.filled(each.weight, each))
  expect kept.size == numbers.size
  for rank, centroid in kept {
    if rank < compression or rank >= kept.size - compression {
      expect centroid.is_exact and centroid.mean == numbers[rank]
    }
  }

  if not numbers.is_empty() {
    summary = summary_of(digest)
    for rank, centroid in kept {
      percent = to_percent(100.0 * (F64(rank) + 0.5) / F64(kept.size)) else never
      if centroid.is_exact { expect summary.percentile(percent) == centroid.mean }
    }
  }

  var exact = kept.filter(each => each.is_exact).map(each => each.mean)
  exact.dedup()
  for value in exact {
    expect kept.count(each => each.is_exact and each.mean == value)
      <= numbers.count(number => number == value)
  }
}

test "a small merge of heavy ends lets the numbers between them merge" {
  digest = between_heavy_ends()
  expect digest.weight == 1102 and digest.min() == -5.0 and digest.max() == 200.0
  expect digest.centroids().size == 13

  summary = summary_of(digest)
  expect summary.count_bounds(15.0) == between(510, 520)
  expect summary.percentile_bounds(50) == between(49.0, 58.0)
}

test "a day of small digests merges into one that has all their numbers" {
  trip = each(Trip.stays, Trip.by_bytes)
  var day = Digest.new(10_000)
  for run in List.filled_by(864_000, i => F64(1 + 7919 * i % 864_000)).chunks(10) {
    day.merge(sent(digest_of(run, 10_000), trip))
  }

  summary = summary_of(day)
  expect summary.weight == 864_000 and summary.min == 1.0 and summary.max == 864_000.0
  expect is_within(432_000.0, summary.percentile_bounds(50))
  expect is_within(855_360.0, summary.percentile_bounds(99))
}

// A reader checks the size limit, so each trip shows that what was waiting has kept to it.
test "answers take in every small merge, even of blurred centroids that tie with others" (
  compression: VeryCoarse,
  batches: [(List<(Few, Bool)>, Trip)],
) {
  var received = List.filled_by(1000, i => Sample { value: F64(i % 50), weight: 1 })
  var digest = sent(weighted_digest_of(received, 8 * compression), :by_bytes)
  for (batch, trip) in batches {
    var worker = Digest.new(8 * compression)
    for (value, is_heavy) in batch {
      // Half of the numbers are zeros, of either sign.
      sample = Sample {
        value: F64(value) * F64(value.abs() % 2),
        weight: if is_heavy { 1_000_000 } else { 1 },
      }

      worker = sent(worker, trip)
      worker.add(sample.value, sample.weight)
      received.push(sample)
    }

    digest.merge(sent(worker, trip))
    expect sent(digest, :by_bytes).centroids() == digest.centroids()
  }

  var relay = Digest.new(each(compression, 8 * compression))
  relay.merge(digest)
  for result in [digest, sent(relay, :by_bytes)] {
    expect result.weight == received.sum(sample => sample.weight)
    check_bounds(result, model_of(received), [1, 25, 99], [])
  }
}
