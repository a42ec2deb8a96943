// What centroids' ranges say for certain about their numbers. Nothing here runs.

import ../centroids { HeldCentroid, in_order }

// Whether a number is below a value, or with `or_at`, at or below it.
pub spec fn is_under(number: F64, value: F64, or_at: Bool) -> Bool {
  if or_at { number <= value } else { number < value }
}

// The weight that's under a value if every centroid's numbers are all at its highest.
pub spec fn surely_under(items: [HeldCentroid], value: F64, or_at: Bool) -> Int {
  items.sum(item => if is_under(item.high, value, or_at) { item.weight } else { 0 })
}

// The weight that's under a value if they're all at its lowest.
pub spec fn possibly_under(items: [HeldCentroid], value: F64, or_at: Bool) -> Int {
  items.sum(item => if is_under(item.low, value, or_at) { item.weight } else { 0 })
}

// Whether the kept centroids are sure of nothing that those that were given weren't.
pub spec fn encloses(kept: [HeldCentroid], given: [HeldCentroid]) -> Bool {
  opaque

  every value: F64 {
    every or_at: Bool { encloses_at(kept, given, value, or_at) }
  }
}

pub spec fn encloses_at(
  kept: [HeldCentroid],
  given: [HeldCentroid],
  value: F64,
  or_at: Bool,
) -> Bool {
  surely_under(kept, value, or_at) <= surely_under(given, value, or_at)
    and possibly_under(given, value, or_at) <= possibly_under(kept, value, or_at)
}

pub proof fn reordering_encloses(a: [HeldCentroid], b: [HeldCentroid]) {
  require is_permutation(a, b)

  claim encloses(a, b)
}

// The claims on `add` and `merge` are about one call. This carries them through any number: what
// encloses two records together also encloses all that those two were given.
pub proof fn enclosures_combine(
  kept: [HeldCentroid],
  a: [HeldCentroid],
  given_a: [HeldCentroid],
  b: [HeldCentroid],
  given_b: [HeldCentroid],
) {
  require encloses(a, given_a), encloses(b, given_b), encloses(kept, a + b)

  claim encloses(kept, given_a + given_b)
}

pub proof fn enclosures_chain(a: [HeldCentroid], b: [HeldCentroid], c: [HeldCentroid]) {
  require encloses(a, b), encloses(b, c)

  claim encloses(a, c)
}

pub spec fn is_inside(items: [HeldCentroid], low: F64, high: F64) -> Bool {
  every item in items { low <= item.low and item.high <= high }
}

// Whether no centroid reaches past the first one's mean, or the last one's.
pub spec fn is_inside_ends(items: [HeldCentroid]) -> Bool {
  items.size == 0 or is_inside(items, items[0].mean, items[items.size - 1].mean)
}

// Whether these are the lowest and the highest mean in the list, and no centroid reaches past them.
pub spec fn has_range(items: [HeldCentroid], low: F64, high: F64) -> Bool {
  is_inside(items, low, high)
    and (any item in items { item.mean == low })
    and any item in items { item.mean == high }
}

// Once a list is in order, its range is at its ends.
pub proof fn ends_are_range(ordered: [HeldCentroid], items: [HeldCentroid], low: F64, high: F64) {
  require in_order(ordered), is_permutation(ordered, items)

  claim if has_range(items, low, high) {
    ordered.size > 0
      and ordered[0].mean == low
      and ordered[ordered.size - 1].mean == high
      and is_inside_ends(ordered)
  }
}
