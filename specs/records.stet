// What centroids' means say for certain about their numbers. Nothing here runs.

import ../centroids { HeldCentroid, weight_of }
import ../floats { Finite }

// The weight that the centroids say is at exactly this value.
pub spec fn exact_weight(items: [HeldCentroid], value: F64) -> Int {
  items.sum(item => if item.is_exact and item.mean == value { item.weight } else { 0 })
}

pub spec fn weight_up_to(items: [HeldCentroid], value: F64) -> Int {
  items.sum(item => if item.mean <= value { item.weight } else { 0 })
}

pub spec fn weight_from(items: [HeldCentroid], value: F64) -> Int {
  items.sum(item => if item.mean >= value { item.weight } else { 0 })
}

// Whether two weights are equal, or both reach the limit.
pub spec fn agree_to(limit: Int, a: Int, b: Int) -> Bool { min(a, limit) == min(b, limit) }

// Whether the kept centroids are a fair record of those that were given. A blurred number never
// passes for an exact one, and at each end, this much of the weight is just where it was.
pub spec fn stands_for(kept: [HeldCentroid], given: [HeldCentroid], tail: Int) -> Bool {
  opaque

  every value: Finite {
    exact_weight(kept, value) <= exact_weight(given, value)
      and agree_to(tail, weight_up_to(kept, value), weight_up_to(given, value))
      and agree_to(tail, weight_from(kept, value), weight_from(given, value))
  }
}

// Centroids that are all on one side of a border count in full from any value beyond it.
pub proof fn all_on_one_side(items: [HeldCentroid], border: Finite) {
  claim if every item in items { item.mean <= border } {
    every value: Finite {
      if border <= value { weight_up_to(items, value) == weight_of(items) }
    }
  }

  claim if every item in items { item.mean >= border } {
    every value: Finite {
      if border >= value { weight_from(items, value) == weight_of(items) }
    }
  }
}

pub proof fn order_is_ignored(a: [HeldCentroid], b: [HeldCentroid], tail: Int) {
  require is_permutation(a, b)

  claim stands_for(a, b, tail)
}

// The claims on `add` and `merge` are about one call. This carries them through any number: what
// stands for two fair records together also stands for all that those two were given.
pub proof fn records_combine(
  kept: [HeldCentroid],
  a: [HeldCentroid],
  given_a: [HeldCentroid],
  b: [HeldCentroid],
  given_b: [HeldCentroid],
  tail: Int,
  longer_tail: Int,
) {
  require stands_for(a, given_a, tail), stands_for(b, given_b, longer_tail), tail <= longer_tail
  require stands_for(kept, a + b, tail)

  claim stands_for(kept, given_a + given_b, tail)
}

// The same for a shrink, which leaves a record of a record, with shorter tails.
pub proof fn records_chain(
  a: [HeldCentroid],
  b: [HeldCentroid],
  c: [HeldCentroid],
  tail: Int,
  longer_tail: Int,
) {
  require stands_for(a, b, tail), stands_for(b, c, longer_tail), tail <= longer_tail

  claim stands_for(a, c, tail)
}
