// Worked examples of ranges and bounds, using only what a caller can.

import bytes
import codec
import json
import tdigest { Compression, Digest }
import ./helpers { Trip, sent, summary_of }

fn digest_of(values: [F64], compression: Compression = 100) -> Digest {
  var digest = Digest.new(compression)
  for value in values { digest.add(value) }
  digest
}

// Each centroid's lowest number, mean, highest number and weight.
fn ranges_of(digest: Digest) -> List<(F64, F64, F64, Int)> {
  digest.centroids().map(each => (each.low, each.mean, each.high, each.weight))
}

// Its two middle numbers merge.
fn close_pair() -> Digest { digest_of([0.0, 49.0, 51.0, 100.0], 1) }

// A single number arrives inside a centroid that has already merged.
fn overlapping() -> Digest {
  var digest = sent(digest_of([0.0, 10.0, 90.0, 100.0], 1), each(Trip.by_json, Trip.by_bytes))
  digest.merge(digest_of([20.0], 1))
  digest
}

// The numbers 1 to 6 at compression 2, as they were written before centroids had ranges.
fn saved_without_ranges() -> Digest {
  if each(false, true) {
    text =
      "gimaLs2lAz4oircZzgHiAAAAAAAA8D8BAeIAAAAAAAAAQAEA4gAAAAAAAAxAAgHiAAAAAAAAFEABAeIAAAAAAAAYQAEC"
    return bytes.try_decode<Digest>(codec.from_base64(text) else never) else panic("it's refused")
  }

  json.decode<Digest>(
    `{"compression":2,"centroids":[{"mean":1,"weight":1,"is_exact":true},`
      + `{"mean":2,"weight":1,"is_exact":true},{"mean":3.5,"weight":2,"is_exact":false},`
      + `{"mean":5,"weight":1,"is_exact":true},{"mean":6,"weight":1,"is_exact":true}]}`
  )
}

test "a centroid has its lowest and highest number, even after it's saved" {
  expect ranges_of(sent(close_pair(), each(Trip.all)))
    == [(0.0, 0.0, 0.0, 1), (49.0, 50.0, 51.0, 2), (100.0, 100.0, 100.0, 1)]
}

test "an estimate isn't spread past its centroid's range" {
  summary = summary_of(sent(close_pair(), each(Trip.all)))
  expect summary.percentile(75) == 51.0 and summary.share_below(40.0) == 0.25
}

test "ranges may overlap" {
  expect ranges_of(overlapping())
    == [(0.0, 0.0, 0.0, 1), (20.0, 20.0, 20.0, 1), (10.0, 50.0, 90.0, 2), (100.0, 100.0, 100.0, 1)]
}

test "a blurred centroid that was saved with no range reaches across its own digest, for good" {
  earlier = saved_without_ranges()
  expect ranges_of(earlier).map(((low, _, high, _)) => (low, high))
    == [(1.0, 1.0), (2.0, 2.0), (1.0, 6.0), (5.0, 5.0), (6.0, 6.0)]

  var wider = digest_of([-100.0, 100.0], 2)
  wider.merge(earlier)
  expect ranges_of(sent(wider, each(Trip.all))).has((1.0, 3.5, 6.0, 2))
}

test "a digest that was saved with no ranges gives the estimates that it gave then" {
  summary = summary_of(saved_without_ranges())
  expect summary.percentile(40) == 2.6 and summary.percentile(50) == 3.5
}

// Reads close_pair's JSON, with other members in place of its middle centroid's.
fn edited(members: Str) -> Digest? {
  text = json.encode(close_pair())
  written = `"weight":2,"is_exact":false,"low":49,"high":51`
  expect text.contains(written)
  json.try_decode<Digest>(text.replace(written, members))
}

test "a range that could be true is read" {
  for (members, expected) in [
    (`"weight":2,"is_exact":false,"low":0,"high":100`, (0.0, 50.0, 100.0, 2)),
    (`"weight":2,"is_exact":false,"low":50,"high":50`, (50.0, 50.0, 50.0, 2)),
    (`"weight":2,"is_exact":true,"low":50,"high":50`, (50.0, 50.0, 50.0, 2)),
    (`"weight":2,"is_exact":true`, (50.0, 50.0, 50.0, 2)),
    (`"weight":1,"is_exact":false`, (50.0, 50.0, 50.0, 1)),
  ] {
    expect ranges_of(edited(members) else panic("{members} is refused"))[1] == expected
  }
}

test "a range that can't be true is refused" {
  for members in [
    `"weight":2,"is_exact":false,"low":50.5,"high":51`,
    `"weight":2,"is_exact":false,"low":49,"high":49.5`,
    `"weight":2,"is_exact":false,"low":51,"high":49`,
    `"weight":2,"is_exact":false,"low":-1,"high":51`,
    `"weight":2,"is_exact":false,"low":49,"high":101`,
    `"weight":2,"is_exact":false,"low":"NaN","high":51`,
    `"weight":2,"is_exact":false,"low":49`,
    `"weight":2,"is_exact":false,"high":51`,
    `"weight":2,"is_exact":true,"low":50`,
    `"weight":2,"is_exact":true,"low":49,"high":51`,
    `"weight":2,"is_exact":true,"low":49,"high":49`,
    `"weight":1,"is_exact":false,"low":49,"high":51`,
  ] {
    expect edited(members) is none
  }
}
