// How many centroids each compression leaves, and why a shrink can search for one by halves.
// Nothing here runs.

import ../centroids { Compression, HeldCentroid, weight_of }
import ./limit { is_compact, within_limit }

// The number of centroids that are left after neighbors merge, from the lowest up.
pub spec fn size_at(items: [HeldCentroid], compression: Int) -> Int {
  merging(items, items.size, compression).size
}

// How many centroids there are so far, and the weight before the last of them.
pub spec data Progress { size: Int, below: Int }

// How far merging has got after this many items.
pub spec fn merging(items: [HeldCentroid], done: Int, compression: Int) -> Progress {
  require 0 <= done <= items.size
  decreases done

  claim 0 <= result.below <= weight_of(items[..done])

  if done <= 1 { return Progress { size: done, below: 0 } }
  so_far = merging(items, done - 1, compression)
  seen = weight_of(items[..done])
  if within_limit(seen - so_far.below, so_far.below, weight_of(items) - seen, compression) {
    so_far
  } else {
    Progress { size: so_far.size + 1, below: weight_of(items[..done - 1]) }
  }
}

// A higher compression never leaves fewer centroids.
pub proof fn sizes_rise(items: [HeldCentroid], compression: Compression) {
  claim every higher: Compression {
    if higher >= compression { size_at(items, higher) >= size_at(items, compression) }
  } by {
    coarser_stays_ahead(items, items.size, compression, higher)
  }
}

// The lower compression has made fewer centroids, or else its last one started no earlier, and so
// has room for whatever the other's has room for.
proof fn coarser_stays_ahead(
  items: [HeldCentroid],
  done: Int,
  lower: Compression,
  higher: Compression,
) {
  require 0 <= done <= items.size, lower <= higher
  decreases done

  spec coarse = merging(items, done, lower)
  spec fine = merging(items, done, higher)

  claim coarse.size < fine.size or (coarse.size == fine.size and coarse.below >= fine.below)

  if done > 1 { coarser_stays_ahead(items, done - 1, lower, higher) }
}

// If no neighbors could have merged, then none do.
pub proof fn compact_stays(items: [HeldCentroid], done: Int, compression: Compression) {
  require is_compact(items, compression), 1 <= done <= items.size
  decreases done

  claim merging(items, done, compression).size == done
  claim merging(items, done, compression).below == weight_of(items[..done - 1])

  if done > 1 { compact_stays(items, done - 1, compression) }
}
