// Why centroids can wait in a buffer, in no order, and still be within the size limit once they're
// sorted. Nothing here runs.

import ../centroids { Compression, HeldCentroid, in_order, weight_of }
import ./limit { fits_at, keeps_detail, within_limit }
import ./records { all_on_one_side, weight_from, weight_up_to }

// Whether each blurred centroid is within the limit, counting only the weight that a stable sort
// will leave on the same side of it.
pub spec fn can_wait(items: [HeldCentroid], compression: Int) -> Bool {
  every at in 0..items.size { items[at].is_exact or has_room(items, at, compression) }
}

spec fn has_room(items: [HeldCentroid], at: Int, compression: Int) -> Bool {
  require 0 <= at < items.size

  below = weight_up_to(items[..at], items[at].mean)
  above = weight_from(items[at + 1..], items[at].mean)
  within_limit(items[at].weight, below, above, compression)
}

// A digest's centroids can wait, since they're in order already.
pub proof fn ordered_can_wait(items: [HeldCentroid], compression: Compression) {
  require in_order(items), keeps_detail(items, compression)

  claim can_wait(items, compression)

  prove every at in 0..items.size { items[at].is_exact or has_room(items, at, compression) } by {
    all_on_one_side(items[..at], items[at].mean)
    all_on_one_side(items[at + 1..], items[at].mean)
  }
}

// A centroid only gains weight on each side, and a lower compression only raises its limit.
pub proof fn wait_together(
  a: [HeldCentroid],
  b: [HeldCentroid],
  compression: Compression,
  finer: Int,
) {
  require can_wait(a, compression), can_wait(b, finer), compression <= finer

  claim can_wait(a + b, compression)
}

// So a fold can sort whatever has been waiting.
pub proof fn sorting_keeps_detail(
  out: [HeldCentroid],
  items: [HeldCentroid],
  compression: Compression,
) {
  require in_order(out), keeps_ties(out, items, (a, b) => a.mean < b.mean)
  require can_wait(items, compression)

  claim keeps_detail(out, compression)

  order = ranking(items)
  sort_follows(out, items, order)
  prove every at in 0..out.size {
    out[at].is_exact or fits_at(out, at, weight_of(out), compression)
  } by {
    sides_stay(out, items, order, at)
  }
}

// Whether these are the indexes of the items, in the order that a stable sort leaves them.
spec fn is_ranking(order: [Int], items: [HeldCentroid]) -> Bool {
  is_permutation(order, range_list(0, items.size))
    and order.size == items.size
    and (every at in 0..order.size { 0 <= order[at] < items.size })
    and every j in 0..order.size {
      every i in 0..j {
        items[order[i]].mean < items[order[j]].mean
          or (items[order[i]].mean == items[order[j]].mean and order[i] < order[j])
      }
    }
}

// An insertion sort finds them.
spec fn ranking(items: [HeldCentroid]) -> [Int] {
  decreases items.size

  claim is_ranking(result, items)

  if items.size == 0 { return [] }
  last = items.size - 1
  earlier = ranking(items[..last])
  at = earlier.find_where(i => 0 <= i < last and items[i].mean > items[last].mean) else last
  earlier[..at] + [last] + earlier[at..]
}

// There's only one stable order, so the real sort leaves that one.
proof fn sort_follows(out: [HeldCentroid], items: [HeldCentroid], order: [Int]) {
  require in_order(out), keeps_ties(out, items, (a, b) => a.mean < b.mean), is_ranking(order, items)

  claim out.size == items.size and every at in 0..out.size { identical(out[at], items[order[at]]) }

  gathered = order.map(i => items[i])
  keeps_ties_by_indexes(gathered, items, order, (a, b) => a.mean < b.mean)
  stable_sorts_agree(out, gathered, items, (a, b) => a.mean < b.mean)
}

// The weight that `has_room` counted on each side of a centroid is still there.
proof fn sides_stay(out: [HeldCentroid], items: [HeldCentroid], order: [Int], at: Int) {
  require is_ranking(order, items), out.size == items.size, 0 <= at < out.size
  require every i in 0..out.size { identical(out[i], items[order[i]]) }

  claim weight_up_to(items[..order[at]], out[at].mean) <= weight_of(out[..at])
  claim weight_from(items[order[at] + 1..], out[at].mean) <= weight_of(out[at + 1..])

  (source, mean) = (order[at], out[at].mean)
  parts_add_up(items, items.size, source, mean)
  permutation_sum(order, range_list(0, items.size), i => part_below(items, i, source, mean))
  permutation_sum(order, range_list(0, items.size), i => part_above(items, i, source, mean))
  prove order[at..].sum(i => part_below(items, i, source, mean)) == 0
  prove order[..at + 1].sum(i => part_above(items, i, source, mean)) == 0
  prove order[..at].sum(i => part_below(items, i, source, mean)) <= weight_of(out[..at])
  prove order[at + 1..].sum(i => part_above(items, i, source, mean)) <= weight_of(out[at + 1..])
}

// What the item at an index gives to each side of the one at `source`, which has this mean.
spec fn part_below(items: [HeldCentroid], at: Int, source: Int, mean: F64) -> Int {
  if at < source and items.get(at) is some(item) and item.mean <= mean { item.weight } else { 0 }
}

spec fn part_above(items: [HeldCentroid], at: Int, source: Int, mean: F64) -> Int {
  if at > source and items.get(at) is some(item) and item.mean >= mean { item.weight } else { 0 }
}

proof fn parts_add_up(items: [HeldCentroid], done: Int, source: Int, mean: F64) {
  require 0 <= done <= items.size, source >= 0
  decreases done

  claim range_list(0, done).sum(i => part_below(items, i, source, mean))
    == weight_up_to(items[..min(source, done)], mean)
  claim range_list(0, done).sum(i => part_above(items, i, source, mean))
    == weight_from(items[min(source + 1, done)..done], mean)

  if done > 0 { parts_add_up(items, done - 1, source, mean) }
}
