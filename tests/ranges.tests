// Each centroid's lowest and highest number.

import tdigest { Digest }
import ./helpers {
  Light, Sample, Trip, VeryCoarse, close_pair, overlapping, ranges_of, sent, summary_of,
  weighted_digest_of,
}

test "a centroid has its lowest and highest number, even after it's saved" {
  expect ranges_of(sent(close_pair(), each(Trip.all)))
    == [(0.0, 0.0, 0.0, 1), (49.0, 50.0, 51.0, 2), (100.0, 100.0, 100.0, 1)]
}

test "an estimate isn't spread past its centroid's range" {
  summary = summary_of(sent(close_pair(), each(Trip.all)))
  expect summary.percentile(75) == 51.0 and summary.share_below(40.0) == 0.25
}

test "ranges may overlap" {
  expect ranges_of(overlapping())
    == [(0.0, 0.0, 0.0, 1), (20.0, 20.0, 20.0, 1), (10.0, 50.0, 90.0, 2), (100.0, 100.0, 100.0, 1)]
}

// The numbers that a centroid has taken in.
data Group { mean: F64, numbers: List<F64> }

// Shares out the groups' numbers, in order of their means, among the centroids that they merged
// into.
fn regrouped(groups: [Group], digest: Digest) -> List<Group> {
  var numbers = groups.sorted_by(each => each.mean).flat_map(each => each.numbers)
  var out = List<Group>()
  for centroid in digest.centroids() {
    rest = numbers.split_off(centroid.weight)
    out.push(Group { mean: centroid.mean, numbers: replace(edit numbers, rest) })
  }

  out
}

test "each centroid's range is exactly that of the numbers in it" (
  compression: VeryCoarse,
  batches: [(List<(i8, Light)>, Trip)],
) {
  var digest = Digest.new(compression), folded = List<Group>(), waiting = List<Group>()
  for (batch, trip) in batches {
    samples = batch.map(((value, weight)) => Sample { value: F64(value), weight })
    added =
      samples.map(each => Group { mean: each.value, numbers: List.filled(each.weight, each.value) })

    // A digest that's sent has merged its numbers, and one that stays still has them in its buffer.
    worker = sent(weighted_digest_of(samples, compression), trip)
    digest.merge(worker)
    arrived = if trip is :stays { added } else { regrouped(added, worker) }

    // A small merge waits for a later fold. One that doesn't wait passes the buffer in any tie.
    is_due = waiting.size + arrived.size >= folded.size / 8
    waiting = if is_due and trip is not :stays { arrived + waiting } else { waiting + arrived }
    groups = regrouped(folded + waiting, digest)
    if is_due {
      folded = groups
      waiting = []
    }

    for at, centroid in digest.centroids() {
      expect groups[at].numbers.min() == centroid.low and groups[at].numbers.max() == centroid.high
    }
  }
}
