expect zoom == 1.0.ldexp(200)

fn mean_of(terms: [(i32, u32)], exponent: Int) -> F64 {
  var sum = Sum.new()
  for (digits, part) in terms { sum.add(F64(digits).ldexp(exponent), F64(part).ldexp(-40)) }
  sum.over(0.75)
}

type Exponent = Int where -1074 <= it <= -750

// Each large term has a partner that cancels it, so a digit that was lost from either would show.
test "a sum of tiny terms is that of ordinary ones, scaled down" (
  terms: [(i32, u32)],
  large: [(i16, u16)],
  exponent: Exponent,
) {
  var all = copy terms
  for (digits, part) in large {
    all.push((i32(digits) * 65_535, u32(part) * 3))
    all.push((i32(digits) * -3, u32(part) * 65_535))
  }

  expected = mean_of(terms, 0).ldexp(exponent)
  expect mean_of(all, exponent).is_near(expected, expected.abs() * 1e-15 + 5e-324)
}
