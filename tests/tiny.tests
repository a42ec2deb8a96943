// Averages of the tiniest floats, which are all whole numbers of one step.

import random
import tdigest { Bounds, Compression, Digest, Finite, Percent, Summary }
import ./helpers { Coarse, Sample, Shift, Trip, sent, summary_of, weighted_digest_of }

const step = 5e-324

// The numbers from 1 to 100 times a unit, over and over.
fn cycles_of(unit: F64, count: Int, compression: Compression) -> Summary {
  var digest = Digest.new(compression)
  for i in 0..count { digest.add(unit * F64(1 + i % 100)) }
  summary_of(digest)
}

// The truth is counted in steps, here and below.
fn holds(bounds: Bounds<F64>, truth: F64) -> Bool {
  bounds.lower / step - 2.0 <= truth <= bounds.upper / step + 2.0
}

fn are_near(estimate: F64, bounds: Bounds<F64>, truth: F64) -> Bool {
  [bounds.lower, estimate, bounds.upper].all(value => (value / step).is_near(truth, 2.0))
}

test "averages of the tiniest floats are within their bounds, and right if nothing has merged" {
  compression = each(100, Int.max_value())
  summary = cycles_of(step, 1000, compression)
  for (estimate, bounds, truth) in [
    (summary.mean(), summary.trimmed_mean_bounds(0, 100), 50.5),
    (summary.trimmed_mean(25, 75), summary.trimmed_mean_bounds(25, 75), 50.5),
    (summary.top_mean(10), summary.top_mean_bounds(10), 95.5),
    (summary.bottom_mean(10), summary.bottom_mean_bounds(10), 5.5),
  ] {
    expect holds(bounds, truth)
    if compression == Int.max_value() { expect are_near(estimate, bounds, truth) }
  }
}

test "the error in a tiny mean doesn't grow with the count" {
  summary = cycles_of(1e-320, 100_000, Int.max_value())
  expect are_near(summary.mean(), summary.trimmed_mean_bounds(0, 100), 5.04994e-319 / step)
}

// A whole number of steps, which a model can add up exactly.
data TinySample { steps: Int, weight: Int }

fn to_sample(tiny: TinySample) -> Sample {
  Sample { value: F64(tiny.steps) * step, weight: tiny.weight }
}

type Count = Int where 1 <= it <= 1000

fn tiny_samples_of(count: Count, width: u16, shift: Shift, seed: Int) -> List<TinySample> {
  var rng = random.new(seed)
  List.filled_by(count, _ => TinySample {
    steps: rng.between(-Int(width) / 2, width),
    weight: rng.between(1, 1 << shift),
  })
}

// The mean of samples that are in order, between two different percentiles.
fn true_mean(ordered: [TinySample], from: Percent, to: Percent) -> F64 {
  total = i128(ordered.sum(each => each.weight))
  (start, end) = (total * from.units, total * to.units)
  var seen: i128 = 0, sum: i128 = 0
  for sample in ordered {
    next = seen + i128(sample.weight) * Percent(100).units
    sum += max(min(end, next) - max(start, seen), 0) * sample.steps
    seen = next
  }

  F64(sum) / F64(end - start)
}

test "any average of tiny numbers is within its bounds, and right if nothing has merged" (
  count: Count,
  width: u16,
  shift: Shift,
  seed: Int,
  coarse: Coarse,
  trip: Trip,
  cuts: [Percent; 2],
) {
  samples = tiny_samples_of(count, width, shift, seed)
  compression = each(Int(coarse), Int.max_value())
  summary = summary_of(sent(weighted_digest_of(samples.map(to_sample), compression), trip))
  ordered = samples.sorted_by(each => each.steps)
  percents: List<Percent> = [0, cuts[0], cuts[1], 100]
  for from in percents {
    for to in percents.filter(each => each > from) {
      (truth, bounds) = (true_mean(ordered, from, to), summary.trimmed_mean_bounds(from, to))
      expect holds(bounds, truth)
      if compression == Int.max_value() {
        expect are_near(summary.trimmed_mean(from, to), bounds, truth)
      }
    }
  }
}

test "tiny numbers keep their average between outliers that cancel or are trimmed off" (
  count: Count,
  width: u16,
  seed: Int,
  outlier: Finite,
) {
  samples = tiny_samples_of(count, width, 0, seed).flat_map(each => [each, each])
  var digest = weighted_digest_of(samples.map(to_sample), Int.max_value())
  for side in [-1.0, 1.0] { digest.add(side * max(outlier.abs(), 1e-300), count) }
  summary = summary_of(digest)

  // The outliers are a quarter of the weight at each end.
  middle = F64(samples.sum(each => each.steps)) / F64(samples.size)
  cuts: List<(Percent, F64)> = [(0, 0.5), (12.5, 2.0 / 3.0), (25, 1.0)]
  for (cut, part) in cuts {
    bounds = summary.trimmed_mean_bounds(cut, 100 - cut)
    expect are_near(summary.trimmed_mean(cut, 100 - cut), bounds, middle * part)
  }
}
