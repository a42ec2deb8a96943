// Any series of calls, which a digest and the model both go through.

import tdigest { Digest, Finite, Percent }
import ./helpers { Sample, Trip, VeryCoarse, sent, summary_of, weighted_digest_of }
import ./model { Model, check_bounds, check_shrink, model_of }

type Room = Int where 2 <= it <= 40
type Step = add(Finite, u32) | merge(List<(Finite, u8)>) | send(Trip) | shrink(Room)

// Returns a digest and a model that have been through the same steps.
fn after(steps: [Step], compression: VeryCoarse) -> (Digest, Model) {
  var digest = Digest.new(compression), samples = List<Sample>()
  for step in steps {
    match step {
      :add(value, weight) => {
        digest.add(value, weight)
        samples.push(Sample { value, weight })
      }
      :merge(pairs) => {
        batch = pairs.map(((value, weight)) => Sample { value, weight })
        digest.merge(weighted_digest_of(batch, compression))
        samples.extend(batch)
      }
      :send(trip) => {
        written = digest.centroids()
        digest = sent(digest, trip)
        expect digest.centroids() == written
      }
      :shrink(most) => check_shrink(edit digest, most)
    }
  }

  (digest, model_of(samples))
}

test "the rules hold for any floats, through any adds, merges, shrinks and saves" (
  compression: VeryCoarse,
  steps: [Step],
  percents: [Percent],
  thresholds: [Finite],
) {
  (digest, model) = after(steps, compression)
  expect digest.centroids().sum(each => each.weight) == model.weight
  if model.weight == 0 { return }
  summary = summary_of(digest)
  expect summary.min == model.percentile(0) and summary.max == model.percentile(100)

  // These are close to the means, so that some fall inside a centroid's span.
  inside = percents.map(p => summary.percentile(p))
  shares = (inside + thresholds).sorted().map(value => summary.share_below(value))
  expect shares.is_sorted() and shares.all(share => 0.0 <= share <= 1.0)

  ordered = percents.sorted()
  expect ordered.map(p => summary.percentile(p)).is_sorted()
  for at, to in ordered {
    expect summary.min <= summary.trimmed_mean(ordered[at / 2], to) <= summary.max
  }

  size = max(summary.min.abs(), summary.max.abs())
  mean = model.trimmed_mean(0, 100).clamp(summary.min, summary.max)  // Its sum may overflow.
  expect (summary.mean() - mean).abs() <= size * 1e-12 + 1e-300
}

test "bounds hold for any floats, through any adds, merges, shrinks and saves" (
  compression: VeryCoarse,
  steps: [Step],
  percents: [Percent],
  thresholds: [Finite],
) {
  (digest, model) = after(steps, compression)
  check_bounds(digest, model, percents, thresholds + [-F64.infinity(), F64.infinity()])
}
