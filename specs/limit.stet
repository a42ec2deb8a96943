// What it means for centroids to keep to the size limit. Nothing here runs.
//
// `within_limit` says again what `fits_limit` does, on purpose. If they were one function, a slip
// in it would change both the code and the claims that judge the code.

import ../centroids { HeldCentroid, weight_of }

pub spec fn within_limit(weight: Int, below: Int, above: Int, compression: Int) -> Bool {
  weight * compression <= 2 * below and weight * compression <= 2 * above
}

pub spec fn fits_at(items: [HeldCentroid], at: Int, total: Int, compression: Int) -> Bool {
  require 0 <= at < items.size

  below = weight_of(items[..at])
  weight = items[at].weight
  within_limit(weight, below, total - below - weight, compression)
}

// Whether every centroid that blurs different numbers together is within the limit at its rank.
pub spec fn keeps_detail(items: [HeldCentroid], compression: Int) -> Bool {
  every at in 0..items.size {
    items[at].is_exact or fits_at(items, at, weight_of(items), compression)
  }
}

// Whether each kept centroid, exact or not, is within the limit at its rank or is as it was given.
pub spec fn merged_within_limit(
  kept: [HeldCentroid],
  given: [HeldCentroid],
  compression: Int,
) -> Bool {
  every at in 0..kept.size {
    fits_at(kept, at, weight_of(kept), compression)
      or any item in given { identical(item, kept[at]) }
  }
}

// Whether the centroid at this index and the one before it would be within the limit together.
pub spec fn pair_fits_at(items: [HeldCentroid], at: Int, total: Int, compression: Int) -> Bool {
  require 1 <= at < items.size

  below = weight_of(items[..at - 1])
  weight = items[at - 1].weight + items[at].weight
  within_limit(weight, below, total - below - weight, compression)
}

// Whether no neighbors are left that could have merged.
pub spec fn is_compact(items: [HeldCentroid], compression: Int) -> Bool {
  every at in 1..items.size { not pair_fits_at(items, at, weight_of(items), compression) }
}

// Whether the list has this centroid, with exactly this much weight before it.
pub spec fn has_at_rank(items: [HeldCentroid], centroid: HeldCentroid, rank: Int) -> Bool {
  any at in 0..items.size {
    identical(items[at], centroid) and weight_of(items[..at]) == rank
  }
}
