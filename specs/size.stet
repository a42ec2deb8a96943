// Why a compact list of centroids is short. Nothing here runs.
//
// Two neighbors that couldn't merge are heavy, compared with the weight beyond them. So going in
// from either end, the weight that's been passed doubles every `compression + 1` centroids or so.

import ../centroids { Compression, HeldCentroid, weight_of }
import ./limit { is_compact, pair_fits_at }

// The number of centroids grows only with the number of bits in the weight.
pub proof fn compact_is_short(items: [HeldCentroid], compression: Compression, bits: Int) {
  require is_compact(items, compression), bits >= 0, weight_of(items) < 1 << bits

  claim items.size <= 2 * (compression + 1) * bits

  pairs = (compression + 1) / 2
  if bits >= 1 and items.size >= 2 + 4 * pairs * (bits - 1) {
    middle_doubles(items, compression, pairs, 1, items.size - 1, 1, bits - 1)
  }
}

// With some weight on both sides of a range, each run of pairs from both its ends doubles that.
proof fn middle_doubles(
  items: [HeldCentroid],
  compression: Compression,
  pairs: Int,
  from: Int,
  to: Int,
  outside: Int,
  rounds: Int,
) {
  require is_compact(items, compression), 2 * pairs >= compression, rounds >= 0, outside >= 1
  require has_outside(items, from, to, outside), to - from >= 4 * pairs * rounds
  decreases rounds

  claim weight_of(items) >= 2 * outside * (1 << rounds)

  if rounds > 0 {
    pairs_are_heavy(items, compression, from, pairs, outside)
    pairs_are_heavy(items, compression, to - 2 * pairs, pairs, outside)

    // Each run weighs as much as was outside it, so what's between them has twice that outside.
    prove weight_of(items[..from + 2 * pairs]) - weight_of(items[..from]) >= outside

    // The run at the top is as heavy.
    prove weight_of(items[..to]) - weight_of(items[..to - 2 * pairs]) >= outside
    middle_doubles(
      items,
      compression,
      pairs,
      from + 2 * pairs,
      to - 2 * pairs,
      2 * outside,
      rounds - 1,
    )
  }
}

// Each pair is over the limit that the weight on both sides of the run would allow.
proof fn pairs_are_heavy(
  items: [HeldCentroid],
  compression: Compression,
  from: Int,
  pairs: Int,
  outside: Int,
) {
  require is_compact(items, compression), pairs >= 0
  require has_outside(items, from, from + 2 * pairs, outside)
  decreases pairs

  claim (weight_of(items[..from + 2 * pairs]) - weight_of(items[..from])) * compression
    >= 2 * outside * pairs

  if pairs > 0 {
    pairs_are_heavy(items, compression, from, pairs - 1, outside)

    // The last pair couldn't merge, so it's over the limit.
    prove not pair_fits_at(items, from + 2 * pairs - 1, weight_of(items), compression)
  }
}

// Whether a range of the list has at least this much weight before it, and as much after it.
spec fn has_outside(items: [HeldCentroid], from: Int, to: Int, weight: Int) -> Bool {
  0 <= from <= to <= items.size
    and weight_of(items[..from]) >= weight
    and weight_of(items) - weight_of(items[..to]) >= weight
}
