// Arithmetic on floats that stays between its inputs, however large or close together they are.

pub type Finite = F64 where it.is_finite()

// Returns the weighted mean of two numbers.
pub fn blend(low: Finite, low_weight: Int, high: Finite, high_weight: Int) -> Finite {
  require low <= high, low_weight >= 1, high_weight >= 1

  claim low <= result <= high

  // The weights become shares first, since a number times its weight could overflow.
  total = F64(low_weight) + F64(high_weight)
  mean = low * (F64(low_weight) / total) + high * (F64(high_weight) / total)
  mean.clamp(low, high)  // Rounding can leave it just outside.
}
