expect blend(0.0, 3, 8.0, 1) == 2.0
expect blend(-largest, 1, largest, 1) == 0.0

test "a blend is right where a number times its weight would overflow" {
  expect (blend(largest / 2.0, 3000, largest, 1000) / largest).is_near(0.625, 1e-15)
  expect (blend(-largest, 1000, largest, 3000) / largest).is_near(0.5, 1e-15)
}

test "a blend of equal numbers is that number" (x: Finite, a: u32, b: u32) {
  expect blend(x, Int(a) + 1, x, Int(b) + 1) == x
}

test "a blend of close numbers is the float that's nearest their weighted mean" (
  start: u32,
  gap: u16,
  a: u32,
  b: u32,
) {
  unit = 1.0.ldexp(each(-1074, -500, 0, 971))  // The floats here are this far apart.
  low = F64(each(1, -1) * (3 << 51) + Int(start)) * unit
  (low_weight, high_weight) = (Int(a) + 1, Int(b) + 1)
  moved = (blend(low, low_weight, low + F64(gap) * unit, high_weight) - low) / unit
  expect moved.is_near(F64(gap * high_weight) / F64(low_weight + high_weight), 0.5 + 1e-9)
}

test "a light outlier still counts beside a very heavy number" {
  expect blend(-1e30, 1, 0.0, 1_000_000_000_000_000_000).is_near(-1e12, 1.0)
}

fn precisely(value: Finite) -> Precise { Precise { rounded: value, residue: 0.0 } }

// A centroid is blended millions of times, so even an error in the last place would add up.
test "a precise blend is the nearest float, with the rest of the weighted mean as its residue" (
  start: u32,
  gap: u16,
  residues: [i8; 2],
  a: u32,
  b: u32,
) {
  unit = 1.0.ldexp(each(-1015, 0, 971))
  (from, to) = (F64(residues[0]) / 257.0, F64(residues[1]) / 257.0)
  base = F64(each(1, -1) * (3 << 51) + Int(start)) * unit
  low = Precise { rounded: base, residue: from * unit }
  high = Precise { rounded: base + F64(gap) * unit, residue: to * unit }
  (low_weight, high_weight) = (Int(a) + 1, Int(b) + 1)
  found = blend_precisely(low, low_weight, high, high_weight)

  sum = from * F64(low_weight) + (F64(gap) + to) * F64(high_weight)
  left = sum / F64(low_weight + high_weight) - (found.rounded - base) / unit
  expect left.abs() <= 0.5 + 1e-9 and (found.residue / unit).is_near(left, 1e-9)
}

test "a precise blend is right across all the floats, and beside a very heavy number" {
  widest = blend_precisely(precisely(-largest), 1000, precisely(largest), 3000)
  expect (widest.rounded / largest).is_near(0.5, 1e-15)
  lopsided = blend_precisely(precisely(-1e30), 1, precisely(0.0), 1_000_000_000_000_000_000)
  expect lopsided.rounded.is_near(-1e12, 1.0)
}

expect interpolate(2.0, 10.0, 0.25) == 4.0
expect interpolate(-largest, largest, 0.5) == 0.0 and interpolate(-largest, largest, 1.0) == largest

expect locate(2.0, 10.0, 4.0) == 0.25 and locate(-largest, largest, 0.0) == 0.5
expect locate(-largest, largest, largest / 2.0).is_near(0.75, 1e-15)
expect locate(0.0, 5e-324, 5e-324) == 1.0

test "a value is located at a fraction from 0 to 1" (a: Finite, b: Finite, c: Finite) {
  [low, value, high] = [a, b, c].sorted() else never
  if low < value { expect 0.0 <= locate(low, high, value) <= 1.0 }
}
