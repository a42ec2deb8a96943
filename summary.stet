// Answers questions about a digest's numbers.
//
// An estimate is read from a curve through the centroids' means. Its bounds are the same question's
// answers with every centroid's numbers all at its lowest, and all at its highest.

import ./centroids { HeldCentroid, in_order, point, sorted_by_mean, weight_of }
import ./curve {
  Curve, Percent, Threshold, answers_from_weights, curve_of, ends_surround, exact_value,
  has_percentile, higher_ranks, is_enough, lower_values, ranks_rise, reaches, shares_rise,
  values_rise,
}
import ./specs/ranges { encloses, encloses_at, is_inside_ends, possibly_under, surely_under }

// The true answer is from `lower` to `upper`, and may be either of them.
pub data Bounds<T> { lower: T, upper: T }

// What's certain about a target.
pub type Verdict = met | missed | unknown

// A digest's numbers at one moment. It's never empty.
pub type Summary {
  pub readonly weight: Int,
  pub readonly min: F64,
  pub readonly max: F64,
  estimate: Curve,
  at_lowest: Curve,
  at_highest: Curve,
}
  claim @weight == @estimate.weight and @min == @estimate.min and @max == @estimate.max
  claim @at_lowest.is_at_most(@estimate) and @estimate.is_at_most(@at_highest)
  claim @min <= @at_lowest.min and @at_highest.max <= @max

pub fn summarize(items: [HeldCentroid]) -> Summary {
  proved require items.size >= 1 and in_order(items) and weight_of(items) <= Int.max_value()
  proved require is_inside_ends(items)

  claim result.weight == weight_of(items)
  claim result.min == items[0].mean and result.max == items[items.size - 1].mean
  claim result.follows(items)

  (at_lowest, estimate, at_highest) = (all_at_lowest(items), curve_of(items), all_at_highest(items))
  proof ends_surround(at_lowest, estimate, at_highest, items)
  Summary {
    weight: estimate.weight,
    min: estimate.min,
    max: estimate.max,
    estimate,
    at_lowest,
    at_highest,
  }
}

// Ranges overlap, so their ends have to be put in order.
fn all_at_lowest(items: [HeldCentroid]) -> Curve {
  proved require items.size >= 1 and weight_of(items) <= Int.max_value()

  claim result.weight == weight_of(items) and result.is_at_lowest(items)
  claim any item in items { item.low == result.min }

  points = items.map(item => point(item.low, item.weight))
  ordered = sorted_by_mean(points)
  prove every value: F64 {
    every or_at: Bool {
      surely_under(ordered, value, or_at) == possibly_under(items, value, or_at)
        and possibly_under(ordered, value, or_at) == possibly_under(items, value, or_at)
    }
  }

  curve_of(ordered)
}

fn all_at_highest(items: [HeldCentroid]) -> Curve {
  proved require items.size >= 1 and weight_of(items) <= Int.max_value()

  claim result.weight == weight_of(items) and result.is_at_highest(items)
  claim any item in items { item.high == result.max }

  points = items.map(item => point(item.high, item.weight))
  ordered = sorted_by_mean(points)
  prove every value: F64 {
    every or_at: Bool {
      surely_under(ordered, value, or_at) == surely_under(items, value, or_at)
        and possibly_under(ordered, value, or_at) == surely_under(items, value, or_at)
    }
  }

  curve_of(ordered)
}

// Estimates the lowest number that has at least this percent of the weight at or below it.
pub fn Summary.percentile(self, percent: Percent) -> F64 {
  claim @min <= result <= @max
  claim if percent == 0 { result == @min }
  claim if percent == 100 { result == @max }

  @estimate.percentile(percent)
}

// Estimates the share of the weight that's strictly below a value, from 0 to 1.
pub fn Summary.share_below(self, value: Threshold) -> F64 {
  claim 0.0 <= result <= 1.0
  claim if value <= @min { result == 0.0 }
  claim if value > @max { result == 1.0 }

  @estimate.share_below(value)
}

// Estimates the mean of the weight between two percentiles, as in `trimmed_mean(5, 95)`. If they're
// equal, it returns that percentile.
pub fn Summary.trimmed_mean(self, from: Percent, to: Percent) -> F64 {
  require from <= to

  claim @min <= @percentile(from) <= result <= @percentile(to) <= @max

  @estimate.trimmed_mean(from, to)
}

// Returns the mean of all the numbers. Merging keeps it, apart from rounding.
pub fn Summary.mean(self) -> F64 {
  claim @min <= result <= @max

  @trimmed_mean(0, 100)
}

// Estimates the mean of the highest few percent, such as the slowest 1% of requests.
pub fn Summary.top_mean(self, percent: Percent) -> F64 {
  claim @min <= @percentile(100 - percent) <= result <= @max

  @trimmed_mean(100 - percent, 100)
}

// Estimates the mean of the lowest few percent, such as the worst 5% of daily returns.
pub fn Summary.bottom_mean(self, percent: Percent) -> F64 {
  claim @min <= result <= @percentile(percent) <= @max

  @trimmed_mean(0, percent)
}

// Returns the bounds of the true `percentile`.
pub fn Summary.percentile_bounds(self, percent: Percent) -> Bounds<F64> {
  claim @min <= result.lower <= @percentile(percent) <= result.upper <= @max

  proof lower_values(@at_lowest, @estimate, percent)
  proof lower_values(@estimate, @at_highest, percent)  // The estimate is between the other curves.
  Bounds { lower: @at_lowest.percentile(percent), upper: @at_highest.percentile(percent) }
}

// Returns the bounds of the true `share_below`, apart from rounding.
pub fn Summary.share_below_bounds(self, value: Threshold) -> Bounds<F64> {
  claim 0.0 <= result.lower <= @share_below(value) <= result.upper <= 1.0

  proof higher_ranks(@at_lowest, @estimate, value)
  proof higher_ranks(@estimate, @at_highest, value)
  Bounds { lower: @at_highest.share_below(value), upper: @at_lowest.share_below(value) }
}

// Returns the bounds of the true `trimmed_mean`, apart from rounding.
pub fn Summary.trimmed_mean_bounds(self, from: Percent, to: Percent) -> Bounds<F64> {
  require from <= to

  claim @min <= result.lower <= @trimmed_mean(from, to) <= result.upper <= @max

  proof lower_values(@at_lowest, @estimate, to)
  proof lower_values(@estimate, @at_highest, from)  // So neither answer is past the other end.

  // Each curve's sum rounds in its own way, which can swap the two answers, or leave the estimate
  // just outside them. The bounds give way, since a digest with no ranges must keep its estimates.
  (low, high) = (@at_lowest.trimmed_mean(from, to), @at_highest.trimmed_mean(from, to))
  estimate = @trimmed_mean(from, to)
  Bounds { lower: min(min(low, high), estimate), upper: max(max(low, high), estimate) }
}

// Returns the bounds of the true `top_mean`, apart from rounding.
pub fn Summary.top_mean_bounds(self, percent: Percent) -> Bounds<F64> {
  claim @min <= result.lower <= @top_mean(percent) <= result.upper <= @max

  @trimmed_mean_bounds(100 - percent, 100)
}

// Returns the bounds of the true `bottom_mean`, apart from rounding.
pub fn Summary.bottom_mean_bounds(self, percent: Percent) -> Bounds<F64> {
  claim @min <= result.lower <= @bottom_mean(percent) <= result.upper <= @max

  @trimmed_mean_bounds(0, percent)
}

// Returns the bounds of the weight that's at or below a value.
pub fn Summary.count_bounds(self, value: Threshold) -> Bounds<Int> {
  claim 0 <= result.lower <= result.upper <= @weight

  proof higher_ranks(@at_lowest, @estimate, value)
  proof higher_ranks(@estimate, @at_highest, value)
  Bounds { lower: @at_highest.weight_up_to(value), upper: @at_lowest.weight_up_to(value) }
}

// Judges the target "at least this percent of the weight is at or below this value".
pub fn Summary.judge(self, percent: Percent, value: Threshold) -> Verdict {
  claim (result == :met) == is_enough(@count_bounds(value).lower, @weight, percent)
  claim (result == :missed) == not is_enough(@count_bounds(value).upper, @weight, percent)
  claim if percent == 0 { result == :met }

  count = @count_bounds(value)
  if reaches(count.lower, @weight, percent) { return :met }
  if reaches(count.upper, @weight, percent) { :unknown } else { :missed }
}

// Whether this is a summary of these centroids.
pub spec fn Summary.follows(self, items: [HeldCentroid]) -> Bool {
  @estimate.follows(items) and @at_lowest.is_at_lowest(items) and @at_highest.is_at_highest(items)
}

// Whether, for this much of the weight at each end, no centroid is spread out from its mean.
pub spec fn Summary.has_sharp_tails(self, tail: Int) -> Bool { @estimate.has_sharp_tails(tail) }

// A percentile that falls in an exact centroid is exactly its number.
pub proof fn exact_percentile(summary: Summary, items: [HeldCentroid], at: Int, percent: Percent) {
  require summary.follows(items), 0 <= at < items.size, items[at].is_exact

  // A percent has 12 places, so the weight below it is weight * units / 10^14.
  require weight_of(items[..at]) * 100_000_000_000_000 < summary.weight * percent.units
  require summary.weight * percent.units <= weight_of(items[..at + 1]) * 100_000_000_000_000

  claim summary.percentile(percent) == items[at].mean

  exact_value(summary.estimate, items, at, percent)
}

// Asking for a higher percentile never gives a lower answer, or a lower bound of either kind.
pub proof fn percentiles_rise(summary: Summary, lower: Percent, higher: Percent) {
  require lower <= higher

  claim summary.percentile(lower) <= summary.percentile(higher)
  claim summary.percentile_bounds(lower).lower <= summary.percentile_bounds(higher).lower
  claim summary.percentile_bounds(lower).upper <= summary.percentile_bounds(higher).upper

  values_rise(summary.estimate, lower, higher)
  values_rise(summary.at_lowest, lower, higher)
  values_rise(summary.at_highest, lower, higher)
}

// The share below a value never falls as the value rises, and nor do its bounds.
pub proof fn shares_below_rise(summary: Summary, lower: Threshold, higher: Threshold) {
  require lower <= higher

  claim summary.share_below(lower) <= summary.share_below(higher)
  claim summary.share_below_bounds(lower).lower <= summary.share_below_bounds(higher).lower
  claim summary.share_below_bounds(lower).upper <= summary.share_below_bounds(higher).upper

  ranks_rise(summary.estimate, lower, higher)
  ranks_rise(summary.at_lowest, lower, higher)   // This gives the upper bound.
  ranks_rise(summary.at_highest, lower, higher)  // And this gives the lower one.
}

// Neither bound of a count ever falls as the value rises.
pub proof fn counts_rise(summary: Summary, lower: Threshold, higher: Threshold) {
  require lower <= higher

  claim summary.count_bounds(lower).lower <= summary.count_bounds(higher).lower
  claim summary.count_bounds(lower).upper <= summary.count_bounds(higher).upper
}

// The true count, share and percentile are within their bounds, and a verdict is never wrong. The
// numbers are all that was received, in any order, which a digest's centroids always enclose.
pub proof fn truth_is_within_bounds(
  summary: Summary,
  items: [HeldCentroid],
  numbers: [HeldCentroid],
  percent: Percent,
  value: Threshold,
) {
  require summary.follows(items), encloses(items, numbers), weight_of(numbers) == summary.weight
  require every number in numbers { number.is_exact }

  spec weight = summary.weight
  spec below = numbers.sum(number => if number.mean < value { number.weight } else { 0 })
  spec up_to = numbers.sum(number => if number.mean <= value { number.weight } else { 0 })
  spec counts = summary.count_bounds(value)
  spec shares = summary.share_below_bounds(value)
  spec values = summary.percentile_bounds(percent)

  claim counts.lower <= up_to <= counts.upper
  claim summary.judge(percent, value)
    != if is_enough(up_to, weight, percent) { :missed } else { :met }
  claim 0 <= below <= weight and shares.lower <= F64(below) / F64(weight) <= shares.upper

  // This says that the value is the true percentile.
  claim if has_percentile(up_to, weight, percent) and not has_percentile(below, weight, percent) {
    values.lower <= value <= values.upper
  }

  // Bounds that were wider than the ranges would pass all of those.
  claim counts.lower == surely_under(items, value, true)
  claim counts.upper == possibly_under(items, value, true)

  prove encloses_at(items, numbers, value, false) and encloses_at(items, numbers, value, true)
  prove surely_under(numbers, value, false) == below
    and possibly_under(numbers, value, false) == below
  prove surely_under(numbers, value, true) == up_to
    and possibly_under(numbers, value, true) == up_to
  (least, most) = (surely_under(items, value, false), possibly_under(items, value, false))
  answers_from_weights(summary.at_lowest, value, most, possibly_under(items, value, true), percent)
  answers_from_weights(summary.at_highest, value, least, surely_under(items, value, true), percent)
  shares_rise(least, below, weight)
  shares_rise(below, most, weight)
}
