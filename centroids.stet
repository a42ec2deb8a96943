// Centroids, and the rule for when neighbors may merge.

import ./floats { Finite, blend }

pub type Weight = Int where it >= 1

// A higher compression keeps more centroids, and so gives closer estimates.
pub type Compression = Int where it >= 1

// A cluster of numbers. It's exact if they're all equal to its mean.
pub data Centroid { mean: Finite, weight: Weight, is_exact: Bool }

// Whether a merged centroid may have this weight, given the weight on each side of it. The limit
// shrinks toward both ends, where it's 0.
pub fn fits_limit(weight: Int, below: Int, above: Int, compression: Compression) -> Bool {
  claim result == within_limit(weight, below, above, compression)

  i128(weight) * compression <= 2 * i128(min(below, above))
}

fn joined(low: Centroid, high: Centroid) -> Centroid {
  require low.mean <= high.mean

  claim low.mean <= result.mean <= high.mean
  claim result.weight == low.weight + high.weight

  Centroid {
    mean: blend(low.mean, low.weight, high.mean, high.weight),
    weight: low.weight + high.weight,
    is_exact: low.is_exact and high.is_exact and low.mean == high.mean,
  }
}

// Merges neighbors, from the lowest up, wherever the size limit allows it.
pub fn compress(items: [Centroid], total: Int, compression: Compression) -> List<Centroid> {
  proved require in_order(items) and total == weight_of(items)

  claim weight_of(result) == total and in_order(result)
  claim result.is_empty() == items.is_empty()

  // Neither end is merged.
  claim if not items.is_empty() {
    identical(result[0], items[0]) and identical(result[result.size - 1], items[items.size - 1])
  }

  // A centroid is either within the limit at its rank, or an item that's still at the same rank.
  claim every at in 0..result.size {
    fits_at(result, at, total, compression)
      or has_at_rank(items, result[at], weight_of(result[..at]))
  }

  // No neighbors are left that could have merged.
  claim every at in 1..result.size { not pair_fits_at(result, at, total, compression) }

  if items.is_empty() { return [] }

  // below is the weight before out's last centroid.
  var out: List<Centroid> = [items[0]], below = 0
  for done in 1..items.size {
    invariant out.size >= 1 and below == weight_of(out[..out.size - 1])
    invariant weight_of(out) == weight_of(items[..done])
    invariant in_order(out) and out[out.size - 1].mean <= items[done - 1].mean
    invariant identical(out[0], items[0])
    invariant if done == items.size { identical(out[out.size - 1], items[done - 1]) }
    invariant every at in 0..out.size {
      fits_at(out, at, total, compression) or has_at_rank(items, out[at], weight_of(out[..at]))
    }

    invariant every at in 1..out.size { not pair_fits_at(out, at, total, compression) }

    last = out.size - 1
    weight = out[last].weight + items[done].weight
    if fits_limit(weight, below, total - below - weight, compression) {
      out[last] = joined(out[last], items[done])
    } else {
      below += out[last].weight
      out.push(items[done])
    }
  }

  out
}

// The claims are written in terms of these definitions.

pub spec fn weight_of(items: [Centroid]) -> Int { items.sum(item => item.weight) }

pub spec fn in_order(items: [Centroid]) -> Bool {
  every j in 0..items.size {
    every i in 0..j { items[i].mean <= items[j].mean }
  }
}

pub spec fn within_limit(weight: Int, below: Int, above: Int, compression: Int) -> Bool {
  weight * compression <= 2 * below and weight * compression <= 2 * above
}

pub spec fn fits_at(items: [Centroid], at: Int, total: Int, compression: Int) -> Bool {
  require 0 <= at < items.size

  below = weight_of(items[..at])
  weight = items[at].weight
  within_limit(weight, below, total - below - weight, compression)
}

// Whether the centroid at this index and the one before it would be within the limit together.
pub spec fn pair_fits_at(items: [Centroid], at: Int, total: Int, compression: Int) -> Bool {
  require 1 <= at < items.size

  below = weight_of(items[..at - 1])
  weight = items[at - 1].weight + items[at].weight
  within_limit(weight, below, total - below - weight, compression)
}

// Whether the list has this centroid, with exactly this much weight before it.
pub spec fn has_at_rank(items: [Centroid], centroid: Centroid, rank: Int) -> Bool {
  any at in 0..items.size {
    identical(items[at], centroid) and weight_of(items[..at]) == rank
  }
}
