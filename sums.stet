// A sum of products that loses nothing, even for the tiniest floats.

import math { ExactSum }
import ./floats { Finite }

// A product of a number that's smaller than this may have digits that are below every float.
const tiny = 1e-240

// That's 2^200. Multiplying by it is exact, and brings those digits into view.
const zoom = 1.6069380442589903e60

pub type Sum {
  exact: ExactSum,
  underflow: F64,  // The total of what was below every float, times `zoom`.
}

pub fn Sum.new() -> Sum { Sum { exact: ExactSum.new(), underflow: 0.0 } }

// Adds a number times its share, which is either 0 or over 1e-50.
pub fn Sum.add(edit self, value: Finite, share: F64) {
  proved require 0.0 <= share <= 1e42

  if value.abs() < tiny { @add_tiny(value, share) } else { @exact.add_product(value, share) }
}

// The product is a float, what rounding left out of that, and what's too small for either.
fn Sum.add_tiny(edit self, value: F64, share: F64) {
  proved require -tiny < value < tiny, 0.0 <= share <= 1e42

  claim before ExactSum.add(_, term) { term.is_finite() }

  rounded = value * share
  rest = value.mul_add(share, -rounded)
  @exact.add(rounded)
  @exact.add(rest)
  @underflow += (value * zoom).mul_add(share, -rounded * zoom) - rest * zoom
}

// Returns the sum divided by a total of shares.
pub fn Sum.over(self, total: F64) -> F64 {
  require 0.5 <= total < 1.0

  claim not result.is_nan()

  sum = @exact.value()
  quotient = if sum.abs() < tiny { (sum * zoom + @underflow) / total / zoom } else { sum / total }

  // ExactSum has no claims, so what it makes of finite terms is checked here.
  if quotient.is_nan() { panic("a sum of finite terms isn't NaN") }
  quotient
}
