// Writing and reading digests, and those that were saved before centroids had ranges.

import bytes
import codec
import json
import tdigest { Digest }
import ./helpers { Trip, between, close_pair, digest_of, json_of, ranges_of, sent, summary_of }

test "a digest reads back from JSON and from bytes with the same centroids" {
  var digest = digest_of(List.filled_by(each(0, 1, 3000), i => F64(i).sqrt()), 20)
  if each(false, true) { digest.add(F64.max_value(), Int.max_value() - digest.weight) }
  for back in [sent(digest, :by_json), sent(digest, :by_bytes)] {
    expect back.centroids() == digest.centroids() and back.compression == 20
    expect back.weight == digest.weight
      and back.min() == digest.min()
      and back.max() == digest.max()
  }
}

expect json.encode(digest_of([2.5, 1.5]))
  == `{"compression":100,"centroids":[`
    + `{"mean":1.5,"weight":1,"is_exact":true,"low":1.5,"high":1.5},`
    + `{"mean":2.5,"weight":1,"is_exact":true,"low":2.5,"high":2.5}]}`

test "a digest is written as exactly these bytes, which are refused if they're cut short" {
  written = bytes.encode(close_pair())
  expect written.size == 105
  expect codec.base64(written)
    == "gimaLs2jBdAlPigghIq3Gc7iAAAAAAAAAAAB4gAAAAAAAAAA4gAAAAAAAAAAAeIAAAAAAIBIQADiAAAAAACA"
      + "SUDiAAAAAAAASUAC4gAAAAAAAFlAAeIAAAAAAABZQOIAAAAAAABZQAEB"

  back = bytes.try_decode<Digest>(written) else panic("it was just written")
  expect back.centroids().size == 3 and back.centroids() == close_pair().centroids()
  for size in 0..written.size { expect bytes.try_decode<Digest>(written[..size]) is none }
}

// Reads close_pair's JSON, with other members in place of its middle centroid's.
fn edited(members: Str) -> Digest? {
  text = json.encode(close_pair())
  written = `"weight":2,"is_exact":false,"low":49,"high":51`
  expect text.contains(written)
  json.try_decode<Digest>(text.replace(written, members))
}

test "a range that could be true is read" {
  for (members, expected) in [
    (`"weight":2,"is_exact":false,"low":0,"high":100`, (0.0, 50.0, 100.0, 2)),
    (`"weight":2,"is_exact":false,"low":50,"high":50`, (50.0, 50.0, 50.0, 2)),
    (`"weight":2,"is_exact":true,"low":50,"high":50`, (50.0, 50.0, 50.0, 2)),
    (`"weight":2,"is_exact":true`, (50.0, 50.0, 50.0, 2)),
    (`"weight":1,"is_exact":false`, (50.0, 50.0, 50.0, 1)),
  ] {
    expect ranges_of(edited(members) else panic("{members} is refused"))[1] == expected
  }
}

test "a range that can't be true is refused" {
  for members in [
    `"weight":2,"is_exact":false,"low":50.5,"high":51`,
    `"weight":2,"is_exact":false,"low":49,"high":49.5`,
    `"weight":2,"is_exact":false,"low":51,"high":49`,
    `"weight":2,"is_exact":false,"low":-1,"high":51`,
    `"weight":2,"is_exact":false,"low":49,"high":101`,
    `"weight":2,"is_exact":false,"low":"NaN","high":51`,
    `"weight":2,"is_exact":false,"low":49`,
    `"weight":2,"is_exact":false,"high":51`,
    `"weight":2,"is_exact":true,"low":50`,
    `"weight":2,"is_exact":true,"low":49,"high":51`,
    `"weight":2,"is_exact":true,"low":49,"high":49`,
    `"weight":1,"is_exact":false,"low":49,"high":51`,
  ] {
    expect edited(members) is none
  }
}

test "a digest that breaks a rule isn't read" {
  expect json.decode<Digest>(json_of(2, [("1", 5, true), ("2", 5, false), ("3", 5, true)])).weight
    == 15
  for text in [
    json_of(2, [("1", 5, true), ("2", 6, false), ("3", 5, true)]),
    json_of(2, [("1", 1, false)]),
    json_of(2, [("2", 1, true), ("1", 1, true)]),
    json_of(2, [("1", Int.max_value(), true), ("2", 1, true)]),
    json_of(2, [("1", 0, true)]),
    json_of(2, [("1e999", 1, true)]),
    json_of(0, []),
  ] {
    expect json.try_decode<Digest>(text) is none
  }
}

test "a single number from outside keeps its value, even if it isn't marked as exact" {
  text = json_of(100, [("0", 50, true), ("10", 1, false), ("1000", 51, true)])
  summary = summary_of(json.decode<Digest>(text))
  expect summary.percentile(50) == 10.0 and summary.share_below(10.5) == 0.5
}

// The numbers 1 to 6 at compression 2, as they were written before centroids had ranges.
fn from_old_bytes() -> Digest {
  text =
    "gimaLs2lAz4oircZzgHiAAAAAAAA8D8BAeIAAAAAAAAAQAEA4gAAAAAAAAxAAgHiAAAAAAAAFEABAeIAAAAAAAAYQAEC"
  bytes.try_decode<Digest>(codec.from_base64(text) else never) else panic("it's refused")
}

test "bytes that an earlier version wrote are read as they were" {
  digest = from_old_bytes()
  expect digest.compression == 2
  expect digest.centroids().map(each => (each.mean, each.weight, each.is_exact))
    == [(1.0, 1, true), (2.0, 1, true), (3.5, 2, false), (5.0, 1, true), (6.0, 1, true)]
}

// The same digest, from either of the old forms.
fn saved_without_ranges() -> Digest {
  if each(false, true) { return from_old_bytes() }
  json.decode<Digest>(
    `{"compression":2,"centroids":[{"mean":1,"weight":1,"is_exact":true},`
      + `{"mean":2,"weight":1,"is_exact":true},{"mean":3.5,"weight":2,"is_exact":false},`
      + `{"mean":5,"weight":1,"is_exact":true},{"mean":6,"weight":1,"is_exact":true}]}`
  )
}

test "a blurred centroid that was saved with no range reaches across its own digest, for good" {
  earlier = saved_without_ranges()
  expect ranges_of(earlier).map(((low, _, high, _)) => (low, high))
    == [(1.0, 1.0), (2.0, 2.0), (1.0, 6.0), (5.0, 5.0), (6.0, 6.0)]

  var wider = digest_of([-100.0, 100.0], 2)
  wider.merge(earlier)
  expect ranges_of(sent(wider, each(Trip.all))).has((1.0, 3.5, 6.0, 2))
}

test "a digest that was saved with no ranges gives the estimates that it gave then" {
  summary = summary_of(saved_without_ranges())
  expect summary.percentile(40) == 2.6 and summary.percentile(50) == 3.5
  expect summary.percentile_bounds(50) == between(1.0, 5.0)
}
