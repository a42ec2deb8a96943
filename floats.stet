// Arithmetic on floats that stays between its inputs, however large or close together they are.

pub type Finite = F64 where it.is_finite()

// Returns the weighted mean of two numbers.
pub fn blend(low: Finite, low_weight: Int, high: Finite, high_weight: Int) -> Finite {
  require low <= high, low_weight >= 1, high_weight >= 1

  claim low <= result <= high

  // The weights become shares first, since a number times its weight could overflow.
  total = F64(low_weight) + F64(high_weight)
  mean = low * (F64(low_weight) / total) + high * (F64(high_weight) / total)
  mean.clamp(low, high)  // Rounding can leave it just outside.
}

// Returns the number that's this fraction of the way from low to high. Each operation here moves
// one way as the fraction grows, so rounding can't make the result fall. That isn't so for blend.
pub fn interpolate(low: Finite, high: Finite, fraction: F64) -> Finite {
  require low <= high, 0.0 <= fraction <= 1.0

  claim low <= result <= high

  // The width only overflows if low is negative and high is positive, and then both terms rise.
  width = high - low
  if not width.is_finite() {
    return (low * (1.0 - fraction) + high * fraction).clamp(low, high)
  }

  (low + width * fraction).clamp(low, high)
}

pub proof fn interpolate_rises(low: Finite, high: Finite, a: F64, b: F64) {
  require low <= high, 0.0 <= a <= b <= 1.0

  claim interpolate(low, high, a) <= interpolate(low, high, b)

  width = high - low
  if width.is_finite() {
    prove width >= 0.0
    prove width * a <= width * b
    prove low + width * a <= low + width * b
  } else {
    prove low <= 0.0 <= high
    prove 0.0 <= 1.0 - b <= 1.0 - a <= 1.0
    prove low * (1.0 - a) <= low * (1.0 - b)
    prove high * a <= high * b
    prove low * (1.0 - a) + high * a <= low * (1.0 - b) + high * a
    prove low * (1.0 - b) + high * a <= low * (1.0 - b) + high * b
  }
}

// Undoes interpolate: returns how far a value is from low to high, as a fraction.
pub fn locate(low: Finite, high: Finite, value: F64) -> F64 {
  require low < value <= high

  // Halving is only for a width that overflows, since it would lose the tiniest numbers.
  width = high - low
  if not width.is_finite() { return (value / 2.0 - low / 2.0) / (high / 2.0 - low / 2.0) }
  (value - low) / width
}
