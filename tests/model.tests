// Compares the digest with a plain model that keeps every number, using only what a caller can.

import random
import tdigest { Bounds, Compression, Digest, Finite, Percent, to_percent }
import ./helpers {
  Sample, Shape, Trip, VeryCoarse, is_within, samples_of, sent, summary_of, weighted_digest_of,
}

// The samples are in order of value.
pub type Model { samples: List<Sample>, pub readonly weight: Int }

pub fn model_of(samples: [Sample]) -> Model {
  kept = samples.filter(each => each.weight > 0).sorted_by(each => each.value)
  Model { samples: kept, weight: kept.sum(each => each.weight) }
}

pub fn Model.percentile(self, percent: Percent) -> F64 {
  var seen = 0
  for sample in @samples {
    seen += sample.weight
    if Percent(100).units * i128(seen) >= percent.units * i128(@weight) { return sample.value }
  }

  panic("the model is empty")
}

pub fn Model.share_below(self, value: F64) -> F64 {
  F64(@samples.sum(each => if each.value < value { each.weight } else { 0 })) / F64(@weight)
}

pub fn Model.count(self, value: F64) -> Int {
  @samples.sum(each => if each.value <= value { each.weight } else { 0 })
}

pub fn Model.meets(self, percent: Percent, value: F64) -> Bool {
  percent == 0 or @percentile(percent) <= value
}

pub fn Model.trimmed_mean(self, from: Percent, to: Percent) -> F64 {
  (start, end) = (F64(from) / 100.0 * F64(@weight), F64(to) / 100.0 * F64(@weight))
  var seen = 0.0, mean = 0.0
  for sample in @samples {
    overlap = min(end, seen + F64(sample.weight)) - max(start, seen)
    if overlap > 0.0 { mean += sample.value * (overlap / (end - start)) }
    seen += F64(sample.weight)
  }

  mean
}

test "with too high a compression to merge, every answer is the model's" (
  pairs: [(i8, u8)],
  a: Percent,
  b: Percent,
  threshold: i8,
) {
  samples = pairs.map(((value, weight)) => Sample { value: F64(value), weight })
  model = model_of(samples)
  if model.weight == 0 { return }
  summary = summary_of(weighted_digest_of(samples, Int.max_value()))
  (from, to) = (min(a, b), max(a, b))
  expect summary.percentile(a) == model.percentile(a)
  expect summary.share_below(F64(threshold)) == model.share_below(F64(threshold))

  // The model's ranks are floats, so it's only a good judge of a range that isn't tiny.
  if to - from >= 0.01 {
    expect summary.trimmed_mean(from, to).is_near(model.trimmed_mean(from, to), 1e-8)
  }
}

// Here the sum and the weight are whole numbers that a float can hold, so only dividing rounds.
test "with too high a compression to merge, the mean is exact, however heavy the numbers are" (
  parts: [(i8, u32)],
) {
  samples = parts.map(((value, weight)) => Sample { value: F64(value), weight })
  digest = weighted_digest_of(samples, Int.max_value())
  if digest.weight == 0 { return }
  sum = parts.sum(((value, weight)) => Int(value) * Int(weight))
  expect summary_of(digest).mean() == F64(sum) / F64(digest.weight)
}

type Room = Int where 2 <= it <= 40
type Step = add(Finite, u32) | merge(List<(Finite, u8)>) | send(Trip) | shrink(Room)

// Each centroid's weight, lowest number and highest number.
fn outline_of(digest: Digest) -> List<(Int, F64, F64)> {
  digest.centroids().map(each => (each.weight, each.low, each.high))
}

// The outline after each centroid has joined the one before it, wherever the size limit allows.
fn outline_at(digest: Digest, compression: Compression) -> List<(Int, F64, F64)> {
  var out = List<(Int, F64, F64)>(), seen = 0
  for (weight, low, high) in outline_of(digest) {
    above = digest.weight - seen - weight
    if out.last() is some((held, from, to))
        and held + weight <= 2 * min(seen - held, above) / compression {
      out[out.size - 1] = (held + weight, min(from, low), max(to, high))
    } else {
      out.push((weight, low, high))
    }

    seen += weight
  }

  out
}

// Shrinks a digest, and compares that with trying every compression from its own down.
pub fn check_shrink(edit digest: Digest, most: Int) {
  before = copy digest
  for compression in reverse 1..=before.compression {
    expected = outline_at(before, compression)
    if expected.size > most { continue }
    digest.shrink(most)
    expect digest.compression == compression and outline_of(digest) == expected
    expect digest.weight == before.weight
    if compression == before.compression { expect digest == before }

    once = copy digest
    digest.shrink(most)
    expect digest == once
    return
  }

  expect digest.shrink(most) fails :cannot_fit
  expect digest == before
}

// Returns a digest and a model that have been through the same steps.
fn after(steps: [Step], compression: VeryCoarse) -> (Digest, Model) {
  var digest = Digest.new(compression), samples = List<Sample>()
  for step in steps {
    match step {
      :add(value, weight) => {
        digest.add(value, weight)
        samples.push(Sample { value, weight })
      }
      :merge(pairs) => {
        batch = pairs.map(((value, weight)) => Sample { value, weight })
        digest.merge(weighted_digest_of(batch, compression))
        samples.extend(batch)
      }
      :send(trip) => {
        written = digest.centroids()
        digest = sent(digest, trip)
        expect digest.centroids() == written
      }
      :shrink(most) => check_shrink(edit digest, most)
    }
  }

  (digest, model_of(samples))
}

test "the rules hold for any floats, through adds, merges and trips through JSON or bytes" (
  compression: VeryCoarse,
  steps: [Step],
  percents: [Percent],
  thresholds: [Finite],
) {
  (digest, model) = after(steps, compression)
  expect digest.centroids().sum(each => each.weight) == model.weight
  if model.weight == 0 { return }
  summary = summary_of(digest)
  expect summary.min == model.percentile(0) and summary.max == model.percentile(100)

  // These are close to the means, so that some fall inside a centroid's span.
  inside = percents.map(p => summary.percentile(p))
  shares = (inside + thresholds).sorted().map(value => summary.share_below(value))
  expect shares.is_sorted() and shares.all(share => 0.0 <= share <= 1.0)

  ordered = percents.sorted()
  expect ordered.map(p => summary.percentile(p)).is_sorted()
  for at, to in ordered {
    expect summary.min <= summary.trimmed_mean(ordered[at / 2], to) <= summary.max
  }

  size = max(summary.min.abs(), summary.max.abs())
  mean = model.trimmed_mean(0, 100).clamp(summary.min, summary.max)  // Its sum may overflow.
  expect (summary.mean() - mean).abs() <= size * 1e-12 + 1e-300
}

test "merging keeps the mean, however heavy the numbers are" (
  compression: VeryCoarse,
  pairs: [(i8, u8)],
) {
  unit = each(1, 1 << 31, Int.max_value() / (256 * (pairs.size + 1)))
  samples = pairs.map(((value, weight)) => Sample { value: F64(value), weight: unit * weight })
  model = model_of(samples)
  if model.weight == 0 { return }
  expect summary_of(weighted_digest_of(samples, compression))
    .mean()
    .is_near(model.trimmed_mean(0, 100), 1e-9)
}

// Checks that bounds are the answers at each end of the ranges, and hold the truth and the
// estimate.
pub fn check_bounds(digest: Digest, model: Model, percents: [Percent], values: [F64]) {
  if model.weight == 0 { return }
  summary = summary_of(digest)
  found = digest.centroids()
  lows = model_of(found.map(each => Sample { value: each.low, weight: each.weight }))
  highs = model_of(found.map(each => Sample { value: each.high, weight: each.weight }))

  ordered = (percents + [0, 50, 100]).sorted()
  for percent in ordered {
    bounds = summary.percentile_bounds(percent)
    expect bounds == Bounds { lower: lows.percentile(percent), upper: highs.percentile(percent) }
    expect is_within(model.percentile(percent), bounds)
    expect is_within(summary.percentile(percent), bounds)
  }

  for value in values + found.flat_map(each => [each.low, each.mean, each.high]) {
    bounds = summary.share_below_bounds(value)
    expect bounds == Bounds { lower: highs.share_below(value), upper: lows.share_below(value) }
    expect is_within(model.share_below(value), bounds)
    expect is_within(summary.share_below(value), bounds)

    counts = summary.count_bounds(value)
    expect counts == Bounds { lower: highs.count(value), upper: lows.count(value) }
    expect is_within(model.count(value), counts)
    for percent in ordered {
      verdict = summary.judge(percent, value)
      expect (verdict == :met) == highs.meets(percent, value)
      expect (verdict == :missed) == not lows.meets(percent, value)
      expect verdict != if model.meets(percent, value) { :missed } else { :met }
    }
  }

  allowed = max(summary.min.abs(), summary.max.abs()) * 1e-11 + 1e-300
  for at, to in ordered {
    from = ordered[at / 2]
    bounds = summary.trimmed_mean_bounds(from, to)
    expect summary.min <= bounds.lower and bounds.upper <= summary.max
    expect is_within(summary.trimmed_mean(from, to), bounds)

    // The model's ranks are floats, so it can't judge a tiny range, and its sum may overflow.
    if to - from >= 0.1 {
      [low, truth, high] = [lows, model, highs].map(
        each => each.trimmed_mean(from, to).clamp(summary.min, summary.max)
      ) else never
      expect bounds.lower.is_near(low, allowed) and bounds.upper.is_near(high, allowed)
      expect bounds.lower - allowed <= truth <= bounds.upper + allowed
    }
  }
}

test "bounds hold for any floats, through adds, merges and trips through JSON or bytes" (
  compression: VeryCoarse,
  steps: [Step],
  percents: [Percent],
  thresholds: [Finite],
) {
  (digest, model) = after(steps, compression)
  check_bounds(digest, model, percents, thresholds + [-F64.infinity(), F64.infinity()])
}

// An error is measured in rank, as a part of the distance to the nearer end.
test "estimates are close, from one digest or from many merged" {
  shape = each(Shape.all)
  samples = samples_of(shape, 40_000)
  var digest = Digest.new()
  for part in samples.chunks(each(40_000, 1000, 10)) { digest.merge(weighted_digest_of(part)) }
  summary = summary_of(digest)
  model = model_of(samples)

  for tail in [0.1, 0.5, 1.0, 5.0, 10.0, 25.0, 30.0, 50.0] {
    for wanted in [tail, 100.0 - tail] {
      percent = to_percent(wanted) else never
      allowed = 0.03 * tail / 100.0
      expect model.share_below(summary.percentile(percent)).is_near(wanted / 100.0, allowed)
      truth = model.percentile(percent)
      expect summary.share_below(truth).is_near(model.share_below(truth), allowed)
    }
  }

  // When numbers close in from both sides, an early centroid joins some from across the gap that's
  // filled later. That moves them out of the tails, by as much as the size limit of 1% allows.
  allowed = if shape is :closing_in { 0.01 } else { 0.002 }
  ranges: List<(Percent, Percent)> = [(0, 1), (0, 5), (5, 95), (95, 100), (99, 100), (0, 100)]
  for (from, to) in ranges {
    width = model.percentile(to) - model.percentile(from)
    expect summary.trimmed_mean(from, to).is_near(model.trimmed_mean(from, to), width * allowed)
  }
}

test "estimates are close, however far from zero the numbers are" {
  offset = each(1.0, -1.0) * each(1e6, 1e9, 1e11, 1e12, 1e13)
  samples = samples_of(each(Shape.uniform, Shape.weighted), 100_000)
    .map(each => Sample { ..each, value: offset + each.value })
  summary = summary_of(weighted_digest_of(samples))

  // The model is kept near zero, where its own rounding doesn't matter.
  model = model_of(samples.map(each => Sample { ..each, value: each.value - offset }))

  // The numbers cover a range of 1, so the largest centroid covers about 0.01.
  percents: List<Percent> = [1, 10, 25, 50, 75, 90, 99, 100]
  for percent in percents {
    expect (summary.percentile(percent) - offset).is_near(model.percentile(percent), 0.01)
    expect (summary.bottom_mean(percent) - offset).is_near(model.trimmed_mean(0, percent), 0.005)
  }
}

test "a few repeated values come back as themselves, away from the steps between them" {
  var rng = random.new(3)
  samples = List.filled_by(40_000, _ => Sample { value: F64(rng.below(5) * 100), weight: 1 })
  summary = summary_of(weighted_digest_of(samples))
  percents: List<Percent> = [1, 10, 30, 50, 70, 90, 99]
  expect percents.map(p => summary.percentile(p)) == [0.0, 0.0, 100.0, 200.0, 300.0, 400.0, 400.0]
}
