// Weighted averages that stay right at the extremes of the floats.
//
// An `Average` scales its weights into shares, so that nothing overflows, and chooses where to
// measure from. A `Sum` then adds up each number times its share, and loses nothing.

import math { ExactSum }
import ./floats { Finite }

// Rounding its weights can cost an average a few steps between floats. So if a range is within this
// part of its numbers' size, they're measured from the lowest. Any wider range has over 4,500
// steps, and a few of those are less than the 0.25% of it that a mean may be off by.
const close_together = 1e-12

pub type Average {
  pub readonly low: Finite,
  pub readonly high: Finite,
  origin: Finite,  // Each number is measured from here.
  scale: F64,      // A weight times this is its share.
  total: F64,      // What all the shares add up to.
  sum: Sum,
}
  claim @low <= @high and 0.0 <= @scale <= 1e16 and 0.5 <= @total < 1.0

// Starts an average of this much weight, which is known to be from low to high. The limits on a
// weight are round numbers that take in all that a curve can have, from one tick (1e-14) to 2^63.
pub fn Average.new(weight: F64, low: Finite, high: Finite) -> Average {
  proved require 1e-15 <= weight <= 1e25, low <= high

  claim result.low == low and result.high == high

  total = scaled_below_one(weight)
  scale = total / weight
  origin = if 0.0 < high - low <= close_together * low.abs() { low } else { 0.0 }
  Average { low, high, origin, scale, total, sum: Sum.new() }
}

pub fn Average.add(edit self, value: Finite, weight: F64) {
  proved require 0.0 <= weight <= 1e25

  claim @low == old @low and @high == old @high

  share = weight * @scale
  @sum.add(value, share)
  if @origin != 0.0 { @sum.add(-@origin, share) }
}

pub fn Average.value(self) -> F64 {
  claim @low <= result <= @high

  (@origin + @sum.over(@total)).clamp(@low, @high)  // Rounding can overshoot.
}

// Returns a number times whichever power of two leaves it just under 1. Scaling by a power of two
// is exact, and shares that total less than 1 can't make a sum overflow.
fn scaled_below_one(value: F64) -> F64 {
  require 1e-15 <= value <= 1e25

  claim 0.5 <= result < 1.0

  value.frexp().0
}

// A product of a number that's smaller than this may have digits that are below every float. A
// larger one times a share of over 1e-50 is over 1e-290, where floats still reach all its digits.
const tiny = 1e-240

// That's 2^200. Multiplying by it is exact, and brings those digits into view.
const zoom = 1.6069380442589903e60

type Sum {
  exact: ExactSum,
  underflow: F64,  // The total of what was below every float, times `zoom`.
}

fn Sum.new() -> Sum { Sum { exact: ExactSum.new(), underflow: 0.0 } }

// Adds a number times its share, which `tiny` needs to be either 0 or over 1e-50. The least that an
// Average gives is one tick of the greatest weight, about 1e-33. A share is really under 1, but the
// proofs only need it to be finite, so 1e42 just covers the largest weight times the largest scale.
fn Sum.add(edit self, value: Finite, share: F64) {
  proved require 0.0 <= share <= 1e42

  if value.abs() < tiny { @add_tiny(value, share) } else { @exact.add_product(value, share) }
}

// The product is a float, what rounding left out of that, and what's too small for either.
fn Sum.add_tiny(edit self, value: F64, share: F64) {
  proved require -tiny < value < tiny, 0.0 <= share <= 1e42

  claim before ExactSum.add(_, term) { term.is_finite() }

  rounded = value * share
  rest = value.mul_add(share, -rounded)
  @exact.add(rounded)
  @exact.add(rest)
  @underflow += (value * zoom).mul_add(share, -rounded * zoom) - rest * zoom
}

// Returns the sum divided by the total of its shares, which `scaled_below_one` left from 0.5 to 1.
fn Sum.over(self, total: F64) -> F64 {
  require 0.5 <= total < 1.0

  claim not result.is_nan()

  sum = @exact.value()
  quotient = if sum.abs() < tiny { (sum * zoom + @underflow) / total / zoom } else { sum / total }

  // ExactSum has no claims, so what it makes of finite terms is checked here.
  if quotient.is_nan() { panic("a sum of finite terms isn't NaN") }
  quotient
}
