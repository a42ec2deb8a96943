expect blend(0.0, 3, 8.0, 1) == 2.0
expect blend(-largest, 1, largest, 1) == 0.0

test "a blend is right where a number times its weight would overflow" {
  expect (blend(largest / 2.0, 3000, largest, 1000) / largest).is_near(0.625, 1e-15)
  expect (blend(-largest, 1000, largest, 3000) / largest).is_near(0.5, 1e-15)
}

test "a blend of equal numbers is that number" (x: Finite, a: u32, b: u32) {
  expect blend(x, Int(a) + 1, x, Int(b) + 1) == x
}

test "a blend of close numbers is the float that's nearest their weighted mean" (
  start: u32,
  gap: u16,
  a: u32,
  b: u32,
) {
  unit = 1.0.ldexp(each(-1074, -500, 0, 971))  // The floats here are this far apart.
  low = F64(each(1, -1) * (3 << 51) + Int(start)) * unit
  (low_weight, high_weight) = (Int(a) + 1, Int(b) + 1)
  moved = (blend(low, low_weight, low + F64(gap) * unit, high_weight) - low) / unit
  expect moved.is_near(F64(gap * high_weight) / F64(low_weight + high_weight), 0.5 + 1e-9)
}

test "a light outlier still counts beside a very heavy number" {
  expect blend(-1e30, 1, 0.0, 1_000_000_000_000_000_000).is_near(-1e12, 1.0)
}

expect interpolate(2.0, 10.0, 0.25) == 4.0
expect interpolate(-largest, largest, 0.5) == 0.0 and interpolate(-largest, largest, 1.0) == largest

expect locate(2.0, 10.0, 4.0) == 0.25 and locate(-largest, largest, 0.0) == 0.5
expect locate(-largest, largest, largest / 2.0).is_near(0.75, 1e-15)
expect locate(0.0, 5e-324, 5e-324) == 1.0

test "a value is located at a fraction from 0 to 1" (a: Finite, b: Finite, c: Finite) {
  [low, value, high] = [a, b, c].sorted() else never
  if low < value { expect 0.0 <= locate(low, high, value) <= 1.0 }
}
