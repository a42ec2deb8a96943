// What the tests share.

import bytes
import json
import tdigest { Bounds, Compression, Digest, Summary }

// Compressions that are low enough for a short list of numbers to merge.
pub type Coarse = Int where 1 <= it <= 20
pub type VeryCoarse = Int where 1 <= it <= 8

// The power of two in a weight.
pub type Shift = Int where 0 <= it <= 40

pub data Sample { value: F64, weight: Int }

pub fn digest_of(values: [F64], compression: Compression = 100) -> Digest {
  weighted_digest_of(values.map(value => Sample { value, weight: 1 }), compression)
}

pub fn weighted_digest_of(samples: [Sample], compression: Compression = 100) -> Digest {
  var digest = Digest.new(compression)
  for sample in samples { digest.add(sample.value, sample.weight) }
  digest
}

pub fn summary_of(digest: Digest) -> Summary { digest.summary() else panic("the digest is empty") }

pub fn is_within<T: Ordered>(answer: T, bounds: Bounds<T>) -> Bool {
  bounds.lower <= answer <= bounds.upper
}

pub type Trip = stays | by_json | by_bytes

// Returns a digest after it's been written and read back.
pub fn sent(digest: Digest, trip: Trip) -> Digest {
  match trip {
    :stays => digest
    :by_json => json.decode<Digest>(json.encode(digest))
    :by_bytes => bytes.try_decode<Digest>(bytes.encode(digest)) else panic("it was just written")
  }
}

// Each centroid's lowest number, mean, highest number and weight.
pub fn ranges_of(digest: Digest) -> List<(F64, F64, F64, Int)> {
  digest.centroids().map(each => (each.low, each.mean, each.high, each.weight))
}

pub fn between<T: Copy>(lower: T, upper: T) -> Bounds<T> { Bounds { lower, upper } }

// Its two middle numbers merge.
pub fn close_pair() -> Digest { digest_of([0.0, 49.0, 51.0, 100.0], 1) }

// The JSON that was written before centroids had ranges.
pub fn json_of(compression: Int, items: [(Str, Int, Bool)]) -> Text {
  parts = items.map(
    ((mean, weight, is_exact)) => "\{\"mean\":{mean},\"weight\":{weight},\"is_exact\":{is_exact}}"
  )
  "\{\"compression\":{compression},\"centroids\":[{parts.join(",")}]}"
}
