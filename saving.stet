// Centroids as they're written and read. Earlier versions wrote them without their ranges.

import ./centroids { Centroid, Weight }
import ./floats { Finite }

pub data SavedCentroid {
  mean: Finite,
  weight: Weight,
  is_exact: Bool,
  low: Finite? = none,
  high: Finite? = none,
}

pub fn to_saved(item: Centroid) -> SavedCentroid {
  Centroid { mean, weight, is_exact, low, high } = item
  SavedCentroid { mean, weight, is_exact, low, high }
}

// Returns a digest's centroids with their ranges, or none if one of those is impossible.
pub fn restored(saved: [SavedCentroid]) -> List<Centroid>? {
  if saved.is_empty() { return [] }

  // The ends are never merged, so they're the digest's minimum and maximum.
  (lowest, highest) = (saved[0].mean, saved[saved.size - 1].mean)
  var out = List<Centroid>()
  for item in saved { out.push(try with_range(item, lowest, highest)) }
  out
}

fn with_range(saved: SavedCentroid, lowest: Finite, highest: Finite) -> Centroid? {
  SavedCentroid { mean, weight, is_exact, .. } = saved
  is_point = is_exact or weight == 1
  (low, high) = match (saved.low, saved.high) {
    (some(from), some(to)) => (from, to)
    (none, none) => if is_point { (mean, mean) } else { (lowest, highest) }
    else => return none
  }

  if not (lowest <= low <= mean <= high <= highest) or (is_point and low != high) { return none }
  Centroid { mean, weight, is_exact, low, high }
}
