// What the tests share.

import bytes
import json
import random
import tdigest { Bounds, Compression, Digest, Summary }

// Compressions that are low enough for a short list of numbers to merge.
pub type Coarse = Int where 1 <= it <= 20
pub type VeryCoarse = Int where 1 <= it <= 8

// There are few values and light weights, so that ties are common and the tails are near.
pub type Few = Int where -6 <= it <= 6
pub type Light = Int where 1 <= it <= 3

// The power of two in a weight.
pub type Shift = Int where 0 <= it <= 40

pub data Sample { value: F64, weight: Int }

pub type Shape = uniform | long_tail | two_peaks | rising | falling | closing_in | weighted

pub fn samples_of(shape: Shape, count: Size) -> List<Sample> {
  var rng = random.new(7)
  List.filled_by(count, i => {
    value = match shape {
      :uniform | :weighted => rng.float()
      :long_tail => (2.0 * rng.normal()).exp()
      :two_peaks => rng.normal() + if rng.chance(0.3) { 1000.0 } else { 0.0 }
      :rising => F64(i)
      :falling => F64(-i)
      :closing_in => F64(if i % 2 == 0 { count - i } else { i - count })
    }

    Sample { value, weight: if shape is :weighted { rng.between(1, 20) } else { 1 } }
  })
}

pub fn digest_of(values: [F64], compression: Compression = 100) -> Digest {
  weighted_digest_of(values.map(value => Sample { value, weight: 1 }), compression)
}

pub fn weighted_digest_of(samples: [Sample], compression: Compression = 100) -> Digest {
  var digest = Digest.new(compression)
  for sample in samples { digest.add(sample.value, sample.weight) }
  digest
}

pub fn summary_of(digest: Digest) -> Summary { digest.summary() else panic("the digest is empty") }

// Each centroid's lowest number, mean, highest number and weight.
pub fn ranges_of(digest: Digest) -> List<(F64, F64, F64, Int)> {
  digest.centroids().map(each => (each.low, each.mean, each.high, each.weight))
}

pub fn between<T: Copy>(lower: T, upper: T) -> Bounds<T> { Bounds { lower, upper } }

pub fn is_within<T: Ordered>(answer: T, bounds: Bounds<T>) -> Bool {
  bounds.lower <= answer <= bounds.upper
}

pub type Trip = stays | by_json | by_bytes

// Returns a digest after it's been written and read back.
pub fn sent(digest: Digest, trip: Trip) -> Digest {
  match trip {
    :stays => digest
    :by_json => json.decode<Digest>(json.encode(digest))
    :by_bytes => bytes.try_decode<Digest>(bytes.encode(digest)) else panic("it was just written")
  }
}

// Returns a digest as it's read from a version that didn't write ranges.
pub fn without_ranges(digest: Digest) -> Digest {
  json.decode<Digest>(json.encode(digest).replace(`"low"`, `"x"`).replace(`"high"`, `"y"`))
}

// The JSON that was written before centroids had ranges.
pub fn json_of(compression: Int, items: [(Str, Int, Bool)]) -> Text {
  parts = items.map(
    ((mean, weight, is_exact)) => "\{\"mean\":{mean},\"weight\":{weight},\"is_exact\":{is_exact}}"
  )
  "\{\"compression\":{compression},\"centroids\":[{parts.join(",")}]}"
}

// These digests are used for more than one subject.

// Its two middle numbers merge.
pub fn close_pair() -> Digest { digest_of([0.0, 49.0, 51.0, 100.0], 1) }

// A single number arrives inside a centroid that has already merged.
pub fn overlapping() -> Digest {
  var digest = sent(digest_of([0.0, 10.0, 90.0, 100.0], 1), each(Trip.by_json, Trip.by_bytes))
  digest.merge(digest_of([20.0], 1))
  digest
}

// The numbers 1 to 100, after a small merge that has put a heavy number on each side of them.
pub fn between_heavy_ends() -> Digest {
  var small = Digest.new()
  for (value, weight) in [(-5.0, 500), (10.0, 1), (20.0, 1), (200.0, 500)] {
    small.add(value, weight)
  }

  var digest = sent(digest_of(List.filled_by(100, i => F64(i + 1))), :by_bytes)
  digest.merge(sent(small, :by_bytes))
  digest
}

// The numbers 1 to 400,000, which 400 workers have sent.
pub fn from_workers() -> Digest {
  trip = each(Trip.by_json, Trip.by_bytes)
  var all = Digest.new()
  for run in List.filled_by(400_000, i => F64(1 + 7919 * i % 400_000)).chunks(1000) {
    all.merge(sent(digest_of(run), trip))
  }

  all
}
