// Centroids as they're written, and all that's checked when they're read. A reader calls `restored`
// and then `checked_weight`, and makes a digest of what passes both.

import ./centroids { Compression, HeldCentroid, Weight, fits_limit, in_order, is_point, weight_of }
import ./floats { Finite }
import ./specs/limit { is_compact, keeps_detail }
import ./specs/ranges { encloses, is_inside_ends }

// Earlier versions wrote these without their ranges.
pub data SavedCentroid {
  mean: Finite,
  weight: Weight,
  is_exact: Bool,
  low: Finite? = none,
  high: Finite? = none,
}

pub fn to_saved(item: HeldCentroid) -> SavedCentroid {
  HeldCentroid { mean, weight, is_exact, low, high, residue: _ } = item
  SavedCentroid { mean, weight, is_exact, low, high }
}

// Returns a digest's centroids with their ranges, or none if one of those is impossible.
pub fn restored(saved: [SavedCentroid]) -> List<HeldCentroid>? {
  claim (result is not none)
    == every item in saved { is_possible(item, saved[0].mean, saved[saved.size - 1].mean) }
  claim if result is some(items) {
    items.size == saved.size and is_inside_ends(items) and every at in 0..saved.size {
      is_read_as(saved[at], items[at], saved[0].mean, saved[saved.size - 1].mean)
    }
  }

  if saved.is_empty() { return [] }

  // The ends are never merged, so they're the digest's minimum and maximum.
  (lowest, highest) = (saved[0].mean, saved[saved.size - 1].mean)
  var out = List<HeldCentroid>()
  for at, item in saved {
    invariant out.size == at
    invariant every i in 0..at {
      is_possible(saved[i], lowest, highest) and is_read_as(saved[i], out[i], lowest, highest)
    }

    out.push(try with_range(item, lowest, highest))
  }

  out
}

fn with_range(saved: SavedCentroid, lowest: Finite, highest: Finite) -> HeldCentroid? {
  claim (result is not none) == is_possible(saved, lowest, highest)
  claim if result is some(item) {
    is_read_as(saved, item, lowest, highest) and lowest <= item.low and item.high <= highest
  }

  SavedCentroid { mean, weight, is_exact, .. } = saved
  item = HeldCentroid { mean, weight, is_exact, low: mean, high: mean }
  (low, high) = match (saved.low, saved.high) {
    (some(from), some(to)) => (from, to)
    (none, none) => if is_point(item) { (mean, mean) } else { (lowest, highest) }
    else => return none
  }

  if not (lowest <= low <= mean <= high <= highest) { return none }
  if is_point(item) and low != high { return none }
  HeldCentroid { ..item, low, high }
}

// Returns the total weight, or none if the centroids are too heavy, out of order or over the limit.
pub fn checked_weight(items: [HeldCentroid], compression: Compression) -> Int? {
  claim (result is not none)
    == (weight_of(items) <= Int.max_value()
      and in_order(items)
      and keeps_detail(items, compression))
  claim if result is some(total) { total == weight_of(items) }

  var total = 0
  for at, item in items {
    invariant total == weight_of(items[..at])

    total = try total.checked_add(item.weight)
  }

  var below = 0
  for at, item in items {
    invariant below == weight_of(items[..at]) and in_order(items[..at])

    if at > 0 and items[at - 1].mean > item.mean { return none }
    above = total - below - item.weight
    if not item.is_exact and not fits_limit(item.weight, below, above, compression) { return none }
    below += item.weight
  }

  total
}

// The rest is for the claims, and never runs. It says again what the reader does, on purpose.

// Whether a digest with this minimum and maximum could have this centroid.
pub spec fn is_possible(saved: SavedCentroid, lowest: F64, highest: F64) -> Bool {
  if saved.low is some(low) and saved.high is some(high) {
    lowest <= low <= saved.mean <= high <= highest
      and if saved.is_exact or saved.weight == 1 { low == high }
  } else {
    saved.low is none and saved.high is none and lowest <= saved.mean <= highest
  }
}

// Whether a centroid is just what was saved, with the widest range that it could have if none was.
pub spec fn is_read_as(
  saved: SavedCentroid,
  item: HeldCentroid,
  lowest: F64,
  highest: F64,
) -> Bool {
  is_blurred = not saved.is_exact and saved.weight > 1
  identical(item.mean, saved.mean)
    and item.weight == saved.weight
    and item.is_exact == saved.is_exact
    and identical(F64(item.residue), 0.0)
    and identical(F64(item.low), saved.low else if is_blurred { lowest } else { saved.mean })
    and identical(F64(item.high), saved.high else if is_blurred { highest } else { saved.mean })
}

// Whether what came back is just these centroids, apart from their residues.
pub spec fn is_rounded(back: [HeldCentroid], items: [HeldCentroid]) -> Bool {
  back.size == items.size and every at in 0..items.size {
    identical(back[at], HeldCentroid { ..items[at], residue: 0.0 })
  }
}

// Nothing that a digest has to keep to depends on residues.
pub proof fn residues_are_ignored(back: [HeldCentroid], items: [HeldCentroid], compression: Int) {
  require is_rounded(back, items)

  claim weight_of(back) == weight_of(items) and encloses(back, items)
  claim if in_order(items) { in_order(back) }
  claim if keeps_detail(items, compression) { keeps_detail(back, compression) }
  claim if is_compact(items, compression) { is_compact(back, compression) }
}

pub proof fn restores_saved(items: [HeldCentroid], saved: [SavedCentroid]) {
  require is_inside_ends(items), identical(saved, items.map(to_saved))

  claim restored(saved) is some(back) and is_rounded(back, items)
}
