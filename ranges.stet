// What centroids' ranges say for certain about their numbers. Nothing here runs.

import ./centroids { Centroid }

// Whether a number is below a value, or with `or_at`, at or below it.
pub spec fn is_under(number: F64, value: F64, or_at: Bool) -> Bool {
  if or_at { number <= value } else { number < value }
}

// The weight that's under a value if every centroid's numbers are all at its highest.
pub spec fn surely_under(items: [Centroid], value: F64, or_at: Bool) -> Int {
  items.sum(item => if is_under(item.high, value, or_at) { item.weight } else { 0 })
}

// The weight that's under a value if they're all at its lowest.
pub spec fn possibly_under(items: [Centroid], value: F64, or_at: Bool) -> Int {
  items.sum(item => if is_under(item.low, value, or_at) { item.weight } else { 0 })
}

// Whether the kept centroids are sure of nothing that those that were given weren't.
pub spec fn encloses(kept: [Centroid], given: [Centroid]) -> Bool {
  opaque

  every value: F64 {
    every or_at: Bool { encloses_at(kept, given, value, or_at) }
  }
}

pub spec fn encloses_at(kept: [Centroid], given: [Centroid], value: F64, or_at: Bool) -> Bool {
  surely_under(kept, value, or_at) <= surely_under(given, value, or_at)
    and possibly_under(given, value, or_at) <= possibly_under(kept, value, or_at)
}

pub proof fn reordering_encloses(a: [Centroid], b: [Centroid]) {
  require is_permutation(a, b)

  claim encloses(a, b)
}

// The claims on `add` and `merge` are about one call. This carries them through any number: what
// encloses two records together also encloses all that those two were given.
pub proof fn enclosures_combine(
  kept: [Centroid],
  a: [Centroid],
  given_a: [Centroid],
  b: [Centroid],
  given_b: [Centroid],
) {
  require encloses(a, given_a), encloses(b, given_b), encloses(kept, a + b)

  claim encloses(kept, given_a + given_b)
}

pub proof fn enclosures_chain(a: [Centroid], b: [Centroid], c: [Centroid]) {
  require encloses(a, b), encloses(b, c)

  claim encloses(a, c)
}
