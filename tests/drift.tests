// Means and medians of numbers that differ only in their last few digits.

import tdigest { Digest }
import ./helpers { summary_of }

// Each whole number from 0 to 999 comes once in every 1,000.
fn scattered(i: Int) -> F64 { F64(7919 * i % 1000) }

test "a million timestamps keep their mean and their median, at any compression" {
  base = each(1.7e15, -1.7e15)
  (compression, allowed) = each((100, 3.0), (10, 5.0), (1, 20.0))
  var digest = Digest.new(compression)
  for i in 0..1_000_000 { digest.add(base + scattered(i)) }
  summary = summary_of(digest)
  expect (summary.mean() - base).is_near(499.5, 2.5)
  expect (summary.percentile(50) - base).is_near(499.0, allowed)
}

test "timestamps keep their mean and their median when adds follow a shrink" {
  var digest = Digest.new()
  for i in 0..1_000_000 {
    if i == 100_000 { digest.shrink(each(50, 100, 200)) }
    digest.add(1.7e15 + scattered(i))
  }

  summary = summary_of(digest)
  expect (summary.mean() - 1.7e15).is_near(499.5, 2.5)
  expect (summary.percentile(50) - 1.7e15).is_near(499.0, 10.0)
}

test "timestamps keep their mean and their median when a gap is filled late" {
  var digest = Digest.new()
  for i in 0..800_000 { digest.add(1.7e15 + F64(i % 2 * 1000)) }
  for i in 800_000..1_000_000 { digest.add(1.7e15 + scattered(i)) }
  summary = summary_of(digest)
  expect (summary.mean() - 1.7e15).is_near(499.9, 2.5)
  expect (summary.percentile(50) - 1.7e15).is_near(499.0, 15.0)
}
