// The search that `Digest.shrink` makes, for the highest compression that leaves few enough
// centroids.

import ./centroids { Compression, HeldCentroid, fits_limit, weight_of }
import ./specs/counting { merging, size_at, sizes_rise }

// Returns the highest compression that leaves at most this many centroids, or none if even 1 leaves
// more. The search stays below `too_fine`, which is known to leave more.
pub fn highest_compression(
  items: [HeldCentroid],
  total: Int,
  most: Int,
  too_fine: Compression,
) -> Compression? {
  proved require total == weight_of(items)
  proved require size_at(items, too_fine) > most

  claim (result is none) == (size_at(items, 1) > most)
  claim if result is some(found) { found < too_fine and size_at(items, found) <= most }
  claim every higher: Compression {
    if higher > (result else 0) { size_at(items, higher) > most }
  }

  proof sizes_rise(items, 1)
  if not leaves_at_most(items, total, 1, most) { return none }

  // A higher compression never leaves fewer centroids, so the range can be halved.
  var low: Compression = 1, high = too_fine
  while high - low > 1 {
    decreases high - low
    invariant low < high <= too_fine and size_at(items, low) <= most < size_at(items, high)

    middle = low + (high - low) / 2
    if leaves_at_most(items, total, middle, most) { low = middle } else { high = middle }
  }

  proof sizes_rise(items, high)
  low
}

// Whether `compress` would leave at most this many centroids. This repeats its walk for speed: the
// count only depends on the weights, so there are no means to work out and no list to build. Both
// are proved to agree with `size_at`, so neither can change without the other.
fn leaves_at_most(items: [HeldCentroid], total: Int, compression: Compression, most: Int) -> Bool {
  proved require total == weight_of(items)

  claim result == (size_at(items, compression) <= most)

  var size = 0, below = 0, seen = 0
  for at, item in items {
    invariant seen == weight_of(items[..at]) and size <= at
    invariant size == merging(items, at, compression).size
    invariant below == merging(items, at, compression).below

    if size > most {
      prove every done in at..=items.size { merging(items, done, compression).size >= size }
      return false
    }

    next = seen + item.weight
    if at == 0 or not fits_limit(next - below, below, total - next, compression) {
      size += 1
      below = seen
    }

    seen = next
  }

  size <= most
}
