// Centroids, and the rule for when neighbors may merge.

import ./floats { Finite, blend, order_key }
import ./specs/counting { merging, size_at }
import ./specs/limit { fits_at, has_at_rank, is_compact, keeps_detail, pair_fits_at, within_limit }
import ./specs/ranges { encloses, encloses_at, is_inside, is_inside_ends }
import ./specs/records {
  agree_to, all_on_one_side, exact_weight, stands_for, weight_from, weight_up_to,
}

pub type Weight = Int where it >= 1

// A higher compression keeps more centroids, and so gives closer estimates.
pub type Compression = Int where it >= 1

// A centroid as a digest holds it: the `Centroid` that's listed for callers, and a residue.
pub data HeldCentroid {
  mean: Finite,
  weight: Weight,
  is_exact: Bool,
  low: Finite,
  high: Finite,

  // What rounding left out of the mean. It isn't listed or saved, but it shapes later means, since
  // `joined` carries it into them and `is_below` settles ties by it.
  residue: Finite = 0.0,
} where low <= mean <= high and (low == high or (not is_exact and weight > 1))

// Returns a centroid whose numbers all have this value.
pub fn point(value: Finite, weight: Weight = 1) -> HeldCentroid {
  claim result.low == result.high == value and result.weight == weight and result.is_exact

  HeldCentroid { mean: value, weight, is_exact: true, low: value, high: value }
}

// Whether a centroid is all at its mean. A single number is, even if its sender didn't say so.
pub fn is_point(item: HeldCentroid) -> Bool { item.is_exact or item.weight == 1 }

// Whether a merged centroid may have this weight, given the weight on each side of it. The limit
// shrinks toward both ends, where it's 0.
pub fn fits_limit(weight: Int, below: Int, above: Int, compression: Compression) -> Bool {
  claim result == within_limit(weight, below, above, compression)

  i128(weight) * compression <= 2 * i128(min(below, above))
}

fn joined(lower: HeldCentroid, upper: HeldCentroid) -> HeldCentroid {
  require lower.mean <= upper.mean
  proved require lower.weight + upper.weight <= Int.max_value()

  claim lower.mean <= result.mean <= upper.mean
  claim result.weight == lower.weight + upper.weight
  claim result.is_exact == (lower.is_exact and upper.is_exact and lower.mean == upper.mean)
  claim result.low == min(lower.low, upper.low) and result.high == max(lower.high, upper.high)

  (mean, residue) = joined_mean(lower, upper)

  // Ranges can overlap, so either centroid may have either end.
  HeldCentroid {
    mean,
    weight: lower.weight + upper.weight,
    is_exact: lower.is_exact and upper.is_exact and lower.mean == upper.mean,
    low: min(lower.low, upper.low),
    high: max(lower.high, upper.high),
    residue,
  }
}

// Returns the weighted mean of two centroids, and its residue. A light one may move a heavy one by
// much less than a step between floats. `blend` would lose such moves, but here they add up in the
// residue until they make a step.
fn joined_mean(lower: HeldCentroid, upper: HeldCentroid) -> (Finite, Finite) {
  require lower.mean <= upper.mean

  claim lower.mean <= result.0 <= upper.mean

  total = F64(lower.weight) + F64(upper.weight)
  gap = (upper.mean - lower.mean) + (upper.residue - lower.residue)
  (heavier, pull) = if lower.weight >= upper.weight {
    (lower, upper.weight)
  } else {
    (upper, -lower.weight)
  }

  shift = heavier.residue + gap * (F64(pull) / total)
  mean = (heavier.mean + shift).clamp(lower.mean, upper.mean)  // A tie can round outward.
  residue = shift - (mean - heavier.mean)
  if residue.is_finite() { return (mean, residue) }

  // The gap overflowed, which `blend` allows for. It's too wide for a residue to matter.
  (blend(lower.mean, lower.weight, upper.mean, upper.weight), 0.0)
}

// Merges neighbors, from the lowest up, wherever the size limit allows it.
pub fn compress(items: [HeldCentroid], total: Int, compression: Compression) -> List<HeldCentroid> {
  proved require in_order(items) and total == weight_of(items)

  claim weight_of(result) == total and in_order(result)
  claim result.is_empty() == items.is_empty()
  claim result.size == size_at(items, compression)

  // Neither end is merged.
  claim if not items.is_empty() {
    identical(result[0], items[0]) and identical(result[result.size - 1], items[items.size - 1])
  }

  // A centroid is either within the limit at its rank, or an item that's still at the same rank.
  claim every at in 0..result.size {
    fits_at(result, at, total, compression)
      or has_at_rank(items, result[at], weight_of(result[..at]))
  }

  claim if keeps_detail(items, compression) { keeps_detail(result, compression) }

  claim if is_inside_ends(items) { is_inside_ends(result) }

  claim stands_for(result, items, compression)
  claim encloses(result, items)
  claim is_compact(result, compression)
  claim if is_compact(items, compression) { identical(result, items) }

  if items.is_empty() { return [] }

  // below is the weight before out's last centroid.
  var out: List<HeldCentroid> = [items[0]], below = 0
  for done in 1..items.size {
    invariant out.size >= 1 and below == weight_of(out[..out.size - 1])
    invariant weight_of(out) == weight_of(items[..done])
    invariant out.size == merging(items, done, compression).size
    invariant below == merging(items, done, compression).below
    invariant in_order(out) and out[out.size - 1].mean <= items[done - 1].mean
    invariant identical(out[0], items[0])
    invariant if is_inside_ends(items) { is_inside(out, items[0].mean, items[items.size - 1].mean) }
    invariant if done == items.size { identical(out[out.size - 1], items[done - 1]) }
    invariant every at in 0..out.size {
      fits_at(out, at, total, compression) or has_at_rank(items, out[at], weight_of(out[..at]))
    }

    invariant every at in 1..out.size { not pair_fits_at(out, at, total, compression) }
    invariant if is_compact(items, compression) { identical(out, items[..done]) }
    invariant every value: Finite {
      exact_weight(out, value) <= exact_weight(items[..done], value)
    }

    invariant every value: Finite {
      agree_to(compression, weight_up_to(out, value), weight_up_to(items[..done], value))
    }

    invariant every value: Finite {
      agree_to(
        compression,
        weight_from(out, value) + weight_from(items[done..], value),
        weight_from(items, value),
      )
    }

    invariant every value: F64 {
      every or_at: Bool { encloses_at(out, items[..done], value, or_at) }
    }

    last = out.size - 1
    weight = out[last].weight + items[done].weight
    if fits_limit(weight, below, total - below - weight, compression) {
      prove below >= compression and weight_of(items[done + 1..]) >= compression
      proof all_on_one_side(out[..last], out[last].mean)
      proof all_on_one_side(items[done + 1..], items[done].mean)
      out[last] = joined(out[last], items[done])
    } else {
      below += out[last].weight
      out.push(items[done])
    }
  }

  out
}

// Sorting is most of the cost of adding a number, and it's faster by an integer key.
pub fn sorted_by_mean(items: [HeldCentroid]) -> List<HeldCentroid> {
  claim in_order(result) and is_permutation(result, items)
  claim keeps_ties(result, items, (a, b) => a.mean < b.mean)

  var out = copy items
  out.sort_by_int(item => order_key(item.mean))

  out
}

// Each join can leave an error in a residue, of about 1e-16 of the centroid's range. This leaves
// room for thousands of those. A residue that matters is far larger: for timestamps that are spread
// over 1,000 steps between floats, it's up to 5e-4 of the range.
const residue_noise = 1e-12

// Far from zero many numbers tie with a rounded mean. If they all went after it, centroids would
// take in more from above than from below. So residues settle a tie, unless they're so small beside
// the ranges that they may be just rounding errors.
fn is_below(a: HeldCentroid, b: HeldCentroid) -> Bool {
  if a.mean != b.mean { return a.mean < b.mean }
  b.residue - a.residue > residue_noise * max(a.high - a.low, b.high - b.low)
}

// Combines two ordered lists into one, without merging any centroids.
pub fn interleave(a: [HeldCentroid], b: [HeldCentroid]) -> List<HeldCentroid> {
  proved require in_order(a) and in_order(b)

  claim weight_of(result) == weight_of(a) + weight_of(b) and in_order(result)
  claim is_permutation(result, a + b)
  claim if b.is_empty() { identical(result, a) }

  // A centroid only gains weight on each side, so its limit can't shrink.
  claim every compression: Compression {
    if keeps_detail(a, compression) and keeps_detail(b, compression) {
      keeps_detail(result, compression)
    }
  }

  var out = List<HeldCentroid>(), i = 0, j = 0
  out.reserve(a.size + b.size)
  while i < a.size or j < b.size {
    decreases a.size + b.size - i - j
    invariant weight_of(out) == weight_of(a[..i]) + weight_of(b[..j])
    invariant is_permutation(out, a[..i] + b[..j])

    // What's been taken is in order, and nothing that's left is lower.
    invariant in_order(out)
    invariant if i < a.size {
      every item in out { item.mean <= a[i].mean }
    }

    invariant if j < b.size {
      every item in out { item.mean <= b[j].mean }
    }

    invariant every compression: Compression {
      if keeps_detail(a, compression) and keeps_detail(b, compression) {
        every at in 0..out.size {
          out[at].is_exact or fits_at(out, at, weight_of(a) + weight_of(b), compression)
        }
      }
    }

    if j == b.size or (i < a.size and not is_below(b[j], a[i])) {
      out.push(a[i])
      i += 1
    } else {
      out.push(b[j])
      j += 1
    }
  }

  out
}

// Nearly every claim uses these two definitions. The others are in specs/.

pub spec fn weight_of(items: [HeldCentroid]) -> Int { items.sum(item => item.weight) }

pub spec fn in_order(items: [HeldCentroid]) -> Bool {
  every j in 0..items.size {
    every i in 0..j { items[i].mean <= items[j].mean }
  }
}
