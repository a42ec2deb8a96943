// A plain model that keeps every number, and the checks that compare a digest with it. It shares no
// code with the package, so that one slip can't change both.

import tdigest { Bounds, Compression, Digest, Percent }
import ./helpers { Sample, is_within, summary_of }

// The samples are in order of value.
pub type Model { samples: List<Sample>, pub readonly weight: Int }

pub fn model_of(samples: [Sample]) -> Model {
  kept = samples.filter(each => each.weight > 0).sorted_by(each => each.value)
  Model { samples: kept, weight: kept.sum(each => each.weight) }
}

pub fn Model.percentile(self, percent: Percent) -> F64 {
  var seen = 0
  for sample in @samples {
    seen += sample.weight
    if Percent(100).units * i128(seen) >= percent.units * i128(@weight) { return sample.value }
  }

  panic("the model is empty")
}

pub fn Model.share_below(self, value: F64) -> F64 {
  F64(@samples.sum(each => if each.value < value { each.weight } else { 0 })) / F64(@weight)
}

pub fn Model.count(self, value: F64) -> Int {
  @samples.sum(each => if each.value <= value { each.weight } else { 0 })
}

pub fn Model.meets(self, percent: Percent, value: F64) -> Bool {
  percent == 0 or @percentile(percent) <= value
}

pub fn Model.trimmed_mean(self, from: Percent, to: Percent) -> F64 {
  (start, end) = (F64(from) / 100.0 * F64(@weight), F64(to) / 100.0 * F64(@weight))
  var seen = 0.0, mean = 0.0
  for sample in @samples {
    overlap = min(end, seen + F64(sample.weight)) - max(start, seen)
    if overlap > 0.0 { mean += sample.value * (overlap / (end - start)) }
    seen += F64(sample.weight)
  }

  mean
}

// Each centroid's weight, lowest number and highest number.
fn outline_of(digest: Digest) -> List<(Int, F64, F64)> {
  digest.centroids().map(each => (each.weight, each.low, each.high))
}

// The outline after each centroid has joined the one before it, wherever the size limit allows.
fn outline_at(digest: Digest, compression: Compression) -> List<(Int, F64, F64)> {
  var out = List<(Int, F64, F64)>(), seen = 0
  for (weight, low, high) in outline_of(digest) {
    above = digest.weight - seen - weight
    if out.last() is some((held, from, to))
        and held + weight <= 2 * min(seen - held, above) / compression {
      out[out.size - 1] = (held + weight, min(from, low), max(to, high))
    } else {
      out.push((weight, low, high))
    }

    seen += weight
  }

  out
}

// Shrinks a digest, and compares that with trying every compression from its own down.
pub fn check_shrink(edit digest: Digest, most: Int) {
  before = copy digest
  for compression in reverse 1..=before.compression {
    expected = outline_at(before, compression)
    if expected.size > most { continue }
    digest.shrink(most)
    expect digest.compression == compression and outline_of(digest) == expected
    expect digest.weight == before.weight
    if compression == before.compression { expect digest == before }

    once = copy digest
    digest.shrink(most)
    expect digest == once
    return
  }

  expect digest.shrink(most) fails :cannot_fit
  expect digest == before
}

// Checks that bounds are the answers at each end of the ranges, and hold the truth and the
// estimate.
pub fn check_bounds(digest: Digest, model: Model, percents: [Percent], values: [F64]) {
  if model.weight == 0 { return }
  summary = summary_of(digest)
  found = digest.centroids()
  lows = model_of(found.map(each => Sample { value: each.low, weight: each.weight }))
  highs = model_of(found.map(each => Sample { value: each.high, weight: each.weight }))

  ordered = (percents + [0, 50, 100]).sorted()
  for percent in ordered {
    bounds = summary.percentile_bounds(percent)
    expect bounds == Bounds { lower: lows.percentile(percent), upper: highs.percentile(percent) }
    expect is_within(model.percentile(percent), bounds)
    expect is_within(summary.percentile(percent), bounds)
  }

  for value in values + found.flat_map(each => [each.low, each.mean, each.high]) {
    bounds = summary.share_below_bounds(value)
    expect bounds == Bounds { lower: highs.share_below(value), upper: lows.share_below(value) }
    expect is_within(model.share_below(value), bounds)
    expect is_within(summary.share_below(value), bounds)

    counts = summary.count_bounds(value)
    expect counts == Bounds { lower: highs.count(value), upper: lows.count(value) }
    expect is_within(model.count(value), counts)
    for percent in ordered {
      verdict = summary.judge(percent, value)
      expect (verdict == :met) == highs.meets(percent, value)
      expect (verdict == :missed) == not lows.meets(percent, value)
      expect verdict != if model.meets(percent, value) { :missed } else { :met }
    }
  }

  allowed = max(summary.min.abs(), summary.max.abs()) * 1e-11 + 1e-300
  for at, to in ordered {
    from = ordered[at / 2]
    bounds = summary.trimmed_mean_bounds(from, to)
    expect summary.min <= bounds.lower and bounds.upper <= summary.max
    expect is_within(summary.trimmed_mean(from, to), bounds)

    // The model's ranks are floats, so it can't judge a tiny range, and its sum may overflow.
    if to - from >= 0.1 {
      [low, truth, high] = [lows, model, highs].map(
        each => each.trimmed_mean(from, to).clamp(summary.min, summary.max)
      ) else never
      expect bounds.lower.is_near(low, allowed) and bounds.upper.is_near(high, allowed)
      expect bounds.lower - allowed <= truth <= bounds.upper + allowed
    }
  }
}
