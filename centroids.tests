fn compressed(items: [HeldCentroid], compression: Compression) -> List<HeldCentroid> {
  compress(items, items.sum(item => item.weight), compression)
}

test "the limit is set by the nearer end" {
  expect fits_limit(2, 100, 5000, 100) and fits_limit(2, 5000, 100, 100)
  expect not fits_limit(2, 99, 5000, 100) and not fits_limit(2, 5000, 99, 100)
  expect not fits_limit(Int.max_value(), Int.max_value(), Int.max_value(), Int.max_value())
}

test "centroids are big in the middle and tiny at the ends" {
  items = List.filled_by(30, i => point(F64(i)))
  expect compressed(items, 2).map(each => each.weight) == [1, 1, 2, 4, 8, 7, 3, 2, 1, 1]
}

test "a merged centroid has the weighted mean, and is exact only if its numbers are equal" {
  low = point(-9.0, 10)
  high = point(9.0, 10)
  mixed = HeldCentroid { mean: 2.0, weight: 4, is_exact: false, low: 1.0, high: 5.0 }
  expect compressed([low, point(1.0, 3), point(5.0), high], 2) == [low, mixed, high]
  expect compressed([low, point(1.0, 3), point(1.0), high], 2) == [low, point(1.0, 4), high]

  // Equal means aren't enough, whichever side the blurred centroid is on.
  for pair in [[mixed, point(2.0)], [point(2.0), mixed], [mixed, mixed]] {
    blurred = HeldCentroid { ..mixed, weight: pair[0].weight + pair[1].weight }
    expect compressed([low, pair[0], pair[1], high], 2) == [low, blurred, high]
  }
}

// A centroid is joined millions of times, so even an error in the last place would add up.
test "a joined mean is the nearest float, with the rest of the weighted mean as its residue" (
  start: u32,
  gap: u16,
  residues: [i8; 2],
  a: u32,
  b: u32,
) {
  unit = 1.0.ldexp(each(-1015, 0, 971))
  (from, to) = (F64(residues[0]) / 257.0, F64(residues[1]) / 257.0)
  base = F64(each(1, -1) * (3 << 51) + Int(start)) * unit
  lower = HeldCentroid { ..point(base, Int(a) + 1), residue: from * unit }
  upper = HeldCentroid { ..point(base + F64(gap) * unit, Int(b) + 1), residue: to * unit }
  (mean, residue) = joined_mean(lower, upper)

  sum = from * F64(lower.weight) + (F64(gap) + to) * F64(upper.weight)
  left = sum / F64(lower.weight + upper.weight) - (mean - base) / unit
  expect left.abs() <= 0.5 + 1e-9 and (residue / unit).is_near(left, 1e-9)
}

test "a joined mean is right across all the floats, and beside a very heavy number" {
  largest = F64.max_value()
  (widest, _) = joined_mean(point(-largest, 1000), point(largest, 3000))
  expect (widest / largest).is_near(0.5, 1e-15)
  (lopsided, _) = joined_mean(point(-1e30), point(0.0, 1_000_000_000_000_000_000))
  expect lopsided.is_near(-1e12, 1.0)
}

test "a merged centroid reaches as far as either of its parts did" {
  wide = HeldCentroid { mean: each(1.0, 3.0), weight: 2, is_exact: false, low: -5.0, high: 7.0 }
  narrow = HeldCentroid { mean: 2.0, weight: 2, is_exact: false, low: 1.5, high: 2.5 }
  items = sorted_by_mean([point(-9.0, 10), wide, narrow, point(9.0, 10)])
  expect compressed(items, 2).map(each => (each.low, each.high))
    == [(-9.0, -9.0), (-5.0, 7.0), (9.0, 9.0)]
}

test "a number that's heavier than the limit stays whole and alone" {
  items = [point(0.0, 5), point(1.0), point(2.0, 1000), point(3.0), point(4.0, 5)]
  expect compressed(items, 2) == items
}

expect compressed([], 100) == []

test "interleaving is the same as sorting both lists together" (lists: [List<HeldCentroid>; 2]) {
  [a, b] = lists.map(items => items.map(each => HeldCentroid { ..each, residue: 0.0 })) else never
  ordered = interleave(a.sorted_by(each => each.mean), b.sorted_by(each => each.mean))
  expect ordered == (a + b).sorted_by(each => each.mean)
}

test "a residue settles a tie between means, unless it may be a rounding error" {
  stamps = HeldCentroid {
    mean: 1.7e15,
    weight: 9,
    is_exact: false,
    low: 1.7e15 - 5.0,
    high: 1.7e15 + 5.0,
  }

  (under, over) =
    (HeldCentroid { ..stamps, residue: -0.1 }, HeldCentroid { ..stamps, residue: 0.1 })
  expect interleave([over], [point(1.7e15)]) == [point(1.7e15), over]
  expect interleave([point(1.7e15)], [under]) == [under, point(1.7e15)]

  small = HeldCentroid { ..stamps, mean: 1.0, low: 0.0, high: 2.0, residue: 1e-16 }
  expect interleave([small], [point(1.0)]) == [small, point(1.0)]
}

test "sorting by the integer key puts the means in order" (items: [HeldCentroid]) {
  expect sorted_by_mean(items).map(each => each.mean) == items.map(each => each.mean).sorted()
}
