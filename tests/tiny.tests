// Averages of the tiniest floats, which are all whole numbers of one step.

import tdigest { Bounds, Compression, Digest, Summary }
import ./helpers { summary_of }

const step = 5e-324

// The numbers from 1 to 100 times a unit, over and over.
fn cycles_of(unit: F64, count: Int, compression: Compression) -> Summary {
  var digest = Digest.new(compression)
  for i in 0..count { digest.add(unit * F64(1 + i % 100)) }
  summary_of(digest)
}

// The truth is counted in steps, here and below.
fn holds(bounds: Bounds<F64>, truth: F64) -> Bool {
  bounds.lower / step - 2.0 <= truth <= bounds.upper / step + 2.0
}

fn are_near(estimate: F64, bounds: Bounds<F64>, truth: F64) -> Bool {
  [bounds.lower, estimate, bounds.upper].all(value => (value / step).is_near(truth, 2.0))
}

test "averages of the tiniest floats are within their bounds, and right if nothing has merged" {
  compression = each(100, Int.max_value())
  summary = cycles_of(step, 1000, compression)
  for (estimate, bounds, truth) in [
    (summary.mean(), summary.trimmed_mean_bounds(0, 100), 50.5),
    (summary.trimmed_mean(25, 75), summary.trimmed_mean_bounds(25, 75), 50.5),
    (summary.top_mean(10), summary.top_mean_bounds(10), 95.5),
    (summary.bottom_mean(10), summary.bottom_mean_bounds(10), 5.5),
  ] {
    expect holds(bounds, truth)
    if compression == Int.max_value() { expect are_near(estimate, bounds, truth) }
  }
}

test "the error in a tiny mean doesn't grow with the count" {
  summary = cycles_of(1e-320, 100_000, Int.max_value())
  expect are_near(summary.mean(), summary.trimmed_mean_bounds(0, 100), 5.04994e-319 / step)
}
