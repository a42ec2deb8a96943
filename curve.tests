test "ticks convert to a whole weight exactly, and to part of one closely" (
  weight: Size,
  part: u32,
) {
  expect in_weight(in_ticks(weight)) == F64(weight)
  expect in_weight(part) == F64(part) / ticks

  // Each side rounds twice.
  length = in_ticks(weight) + part
  expected = F64(length) / ticks
  expect in_weight(length).is_near(expected, 2.0 * F64.epsilon() * expected)
}
