// Arithmetic on floats that stays between its inputs, however large or close together they are.

pub type Finite = F64 where it.is_finite()

// Returns the weighted mean of two numbers, as one float, even if the gap between them overflows.
// It drops what rounding leaves out, so a mean that's blended again and again would drift. Merged
// centroids use `joined_mean` for that reason.
pub fn blend(low: Finite, low_weight: Int, high: Finite, high_weight: Int) -> Finite {
  require low <= high, low_weight >= 1, high_weight >= 1

  claim low <= result <= high

  // The weights become shares first, since a number times its weight could overflow.
  total = F64(low_weight) + F64(high_weight)

  // The heavier number takes a step toward the lighter one, so rounding never moves it by much more
  // than that step.
  if low_weight >= high_weight {
    interpolate(low, high, F64(high_weight) / total)
  } else {
    0.0 - interpolate(-high, -low, F64(low_weight) / total)  // A plain minus would make -0.0.
  }
}

// Returns the number that's this fraction of the way from low to high. Each operation here moves
// one way as the fraction grows, so rounding can't make the result fall.
pub fn interpolate(low: Finite, high: Finite, fraction: F64) -> Finite {
  proved require low <= high
  require 0.0 <= fraction <= 1.0

  claim low <= result <= high

  // The width only overflows if low is negative and high is positive, and then both terms rise.
  width = high - low
  if not width.is_finite() {
    return (low * (1.0 - fraction) + high * fraction).clamp(low, high)
  }

  (low + width * fraction).clamp(low, high)
}

pub proof fn interpolate_rises(low: Finite, high: Finite, a: F64, b: F64) {
  require low <= high, 0.0 <= a <= b <= 1.0

  claim interpolate(low, high, a) <= interpolate(low, high, b)

  width = high - low
  if width.is_finite() {
    prove width >= 0.0
    prove width * a <= width * b
    prove low + width * a <= low + width * b
  } else {
    prove low <= 0.0 <= high
    prove 0.0 <= 1.0 - b <= 1.0 - a <= 1.0
    prove low * (1.0 - a) <= low * (1.0 - b)
    prove high * a <= high * b
    prove low * (1.0 - a) + high * a <= low * (1.0 - b) + high * a
    prove low * (1.0 - b) + high * a <= low * (1.0 - b) + high * b
  }
}

// Undoes interpolate: returns how far a value is from low to high, as a fraction.
pub fn locate(low: Finite, high: Finite, value: F64) -> F64 {
  require low < value <= high

  claim 0.0 <= result <= 1.0

  width = high - low
  if width.is_finite() {
    prove 0.0 <= value - low <= width
    prove width > 0.0
    return (value - low) / width
  }

  // Halving is only for a width that overflows, since it would lose the tiniest numbers.
  (start, middle, end) = (low * 0.5, value * 0.5, high * 0.5)
  prove start <= middle <= end
  prove 0.0 <= middle - start <= end - start
  proof half_width_fits(low, high)
  (middle - start) / (end - start)
}

pub proof fn locate_rises(low: Finite, high: Finite, a: F64, b: F64) {
  require low < a <= b <= high

  claim locate(low, high, a) <= locate(low, high, b)

  width = high - low
  if width.is_finite() {
    prove 0.0 <= a - low <= b - low
    prove b - low <= width
    prove width > 0.0
    prove (a - low) / width <= (b - low) / width
  } else {
    (start, end) = (low * 0.5, high * 0.5)
    prove start <= a * 0.5 <= b * 0.5 <= end
    prove 0.0 <= a * 0.5 - start <= b * 0.5 - start
    prove b * 0.5 - start <= end - start
    half_width_fits(low, high)
    prove (a * 0.5 - start) / (end - start) <= (b * 0.5 - start) / (end - start)
  }
}

// Returns an Int that sorts as the number does, so 0.0 and -0.0 tie.
pub fn order_key(value: Finite) -> Int {
  number = if value == 0.0 { 0.0 } else { value }
  Int.wrap(number.ordered_bits() ^ (u64(1) << 63))
}

const largest = 1.7976931348623157e308

// When a width overflows, half of it can be divided by.
proof fn half_width_fits(low: Finite, high: Finite) {
  require low < high, not (high - low).is_finite()

  claim (high * 0.5 - low * 0.5).is_finite() and high * 0.5 - low * 0.5 > 0.0

  prove -largest * 0.5 <= low * 0.5 and high * 0.5 <= largest * 0.5

  differences_rise(high * 0.5, low * 0.5, largest * 0.5, -largest * 0.5)
  prove high >= 1.0 or low <= -1.0
  prove low <= 0.0 <= high
  prove low * 0.5 <= 0.0 <= high * 0.5
  prove high * 0.5 >= 0.5 or low * 0.5 <= -0.5
}

proof fn differences_rise(a: Finite, b: Finite, higher_a: Finite, lower_b: Finite) {
  require a <= higher_a, lower_b <= b

  claim a - b <= higher_a - lower_b

  prove a - b <= higher_a - b
}
