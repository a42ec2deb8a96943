// The value at each rank, as some centroids describe it.
//
// Each centroid becomes a span of ranks, over which the value rises in a straight line. The line is
// centered on the centroid's mean, so averages are kept, and it stops short of its neighbors'
// lines, so the value never falls. It also stays inside the centroid's own range, which keeps every
// estimate within its bounds.

import math { ExactSum }
import ./centroids { HeldCentroid, in_order, is_point, weight_of }
import ./floats { Finite, blend, interpolate, interpolate_rises, locate, locate_rises }
import ./specs/ranges { is_under, possibly_under, surely_under }
import ./sums { Average }

// It's a decimal so that 99.9% of 1,000 is exactly 999, and never a rounding error past it.
pub type PercentDigits = Decimal(12)
pub type Percent = PercentDigits where 0 <= it <= 100

// A value to compare with. It may be infinite.
pub type Threshold = F64 where not it.is_nan()

// A position is a rank in ticks. A unit of weight has as many ticks as 100% has units, so every
// percent falls on a whole tick.
const ticks = 100_000_000_000_000

// A span is divided into more steps than a float can tell apart, so counting whole ones is
// harmless.
const steps_per_tick = 4096
const steps = ticks * steps_per_tick

type Span { start: Int, end: Int, low: Finite, mean: Finite, high: Finite }
  where 0 <= start < end and low <= mean <= high

// It's never empty.
pub type Curve {
  pub readonly weight: Int,
  pub readonly min: F64,
  pub readonly max: F64,
  spans: List<Span>,
}
  claim @spans.size >= 1 and is_curve(@spans)
  claim @spans[@spans.size - 1].end == @weight
  claim @spans[0].low == @spans[0].high == @min
  claim @spans[@spans.size - 1].low == @spans[@spans.size - 1].high == @max

pub fn curve_of(items: [HeldCentroid]) -> Curve {
  proved require items.size >= 1 and in_order(items) and weight_of(items) <= Int.max_value()

  claim result.weight == weight_of(items)
  claim result.min == items[0].mean and result.max == items[items.size - 1].mean
  claim result.follows(items) and result.stays_in_ranges(items)

  var spans = List<Span>(), start = 0, floor = items[0].mean
  for at, item in items {
    invariant spans.size == at and start == weight_of(items[..at]) and is_curve(spans)
    invariant every i in 0..at { is_span_of(spans[i], items, i) }
    invariant every value: F64 {
      every or_at: Bool {
        surely_under(items[..at], value, or_at) <= wholly_under(spans, value, or_at)
          and partly_under(spans, value, or_at) <= possibly_under(items[..at], value, or_at)
      }
    }

    invariant every span in spans { span.end <= start and span.high <= floor }
    invariant if at == 0 {
      floor == items[0].mean
    } else {
      spans[0].low == spans[0].high == items[0].mean and spans[at - 1].end == start
    }

    invariant if at == items.size {
      spans[at - 1].low == spans[at - 1].high == items[at - 1].mean
    }

    ceiling = if at + 1 < items.size { border(item, items[at + 1]) } else { item.mean }
    (low, high) = spread(item, max(floor, item.low), min(ceiling, item.high))
    spans.push(Span { start, end: start + item.weight, low, mean: item.mean, high })
    start += item.weight
    floor = ceiling
  }

  Curve { weight: start, min: items[0].mean, max: items[items.size - 1].mean, spans }
}

// Estimates the value at which one centroid's numbers end and the next one's begin. The heavier
// centroid gets more of the gap, and a point needs none of it.
fn border(lower: HeldCentroid, upper: HeldCentroid) -> Finite {
  require lower.mean <= upper.mean

  claim lower.mean <= result <= upper.mean

  if is_point(lower) { return lower.mean }
  if is_point(upper) { return upper.mean }
  blend(lower.mean, upper.weight, upper.mean, lower.weight)
}

// Returns the widest range that's centered on a centroid's mean and is inside its borders.
fn spread(item: HeldCentroid, floor: Finite, ceiling: Finite) -> (Finite, Finite) {
  require floor <= item.mean <= ceiling

  claim floor <= result.0 <= item.mean <= result.1 <= ceiling
  claim if is_point(item) or item.mean == floor or item.mean == ceiling { result.0 == result.1 }

  reach = if is_point(item) { 0.0 } else { min(item.mean - floor, ceiling - item.mean) }
  (max(item.mean - reach, floor), min(item.mean + reach, ceiling))  // Rounding can overshoot.
}

// Returns the lowest value that has at least this percent of the weight at or below it.
pub fn Curve.percentile(self, percent: Percent) -> F64 {
  claim @min <= result <= @max
  claim if percent == 0 { result == @min }
  claim if percent == 100 { result == @max }

  position = @position_of(percent)
  @spans[@span_at(position)].value_at(position)
}

// Returns the share of the weight that's strictly below a value, from 0 to 1.
pub fn Curve.share_below(self, value: Threshold) -> F64 {
  claim 0.0 <= result <= 1.0
  claim if value <= @min { result == 0.0 }
  claim if value > @max { result == 1.0 }

  span = @spans.get(@spans.partition_point(each => each.high < value)) else return 1.0
  before = share_of(span.start, @weight)
  if value <= span.low { return before }
  after = share_of(span.end, @weight)
  prove before <= after by { shares_rise(span.start, span.end, @weight) }
  interpolate(before, after, locate(span.low, span.high, value))
}

// Returns the weight of the spans that are wholly at or below a value.
pub fn Curve.weight_up_to(self, value: Threshold) -> Int {
  span = @spans.get(@spans.partition_point(each => each.high <= value)) else return @weight
  span.start
}

// Returns the mean of the weight between two percentiles, or that percentile if they're equal.
pub fn Curve.trimmed_mean(self, from: Percent, to: Percent) -> F64 {
  require from <= to

  claim @min <= @percentile(from) <= result <= @percentile(to) <= @max
  claim before ExactSum.add_product(_, value, share) { value.is_finite() and share.is_finite() }

  proof values_rise(self, from, to)
  if from == to { return @percentile(from) }
  start = @position_of(from)
  end = @position_of(to)
  var average = Average.new(in_weight(end - start), @percentile(from), @percentile(to))
  for span in @spans[@span_at(start)..=@span_at(end)] {
    first = max(start, in_ticks(span.start))
    last = min(end, in_ticks(span.end))
    average.add(span.mean_between(first, last), in_weight(last - first))
  }

  average.value()
}

// Whether a part is at least this percent of the whole. Nothing is rounded.
pub fn reaches(part: Int, whole: Int, percent: Percent) -> Bool {
  in_ticks(part) >= i128(whole) * percent.units
}

pub fn share_of(part: Int, whole: Int) -> F64 {
  require 0 <= part <= whole, whole >= 1

  claim 0.0 <= result <= 1.0

  F64(part) / F64(whole)
}

fn Curve.position_of(self, percent: Percent) -> i128 {
  claim 0 <= result <= @weight * ticks

  i128(@weight) * percent.units
}

// Returns the index of the first span that reaches a position.
fn Curve.span_at(self, position: i128) -> Int {
  require 0 <= position <= in_ticks(@weight)

  claim 0 <= result < @spans.size
  claim @spans[result].start * ticks <= position <= @spans[result].end * ticks
  claim if result > 0 { @spans[result].start * ticks < position }

  @spans.partition_point(span => in_ticks(span.end) < position)
}

fn in_ticks(rank: Int) -> i128 { i128(rank) * ticks }

// Converts a number of ticks to a weight. The whole part is split off first, since a float can hold
// a weight exactly where it couldn't hold that many ticks.
fn in_weight(length: i128) -> F64 {
  require 0 <= length <= in_ticks(Int.max_value())

  claim 0.0 <= result <= 1e25
  claim if length >= 1 { result >= 1e-15 }

  (whole, part) = (Int(length / ticks), Int(length % ticks))
  F64(whole) + F64(part) / ticks
}

// A whole span counts as its centroid's mean. The middle of its line won't do, since a small mean
// is rounded away when the ends are far apart.
fn Span.mean_between(self, first: i128, last: i128) -> F64 {
  require in_ticks(@start) <= first <= last <= in_ticks(@end)

  claim @low <= result <= @high

  if last - first == in_ticks(@end - @start) { @mean } else { @value_at((first + last) / 2) }
}

fn Span.value_at(self, position: i128) -> F64 {
  require in_ticks(@start) <= position <= in_ticks(@end)

  claim @low <= result <= @high

  interpolate(@low, @high, share_of(@progress_at(position), steps))
}

// Returns how far through this span a position is, in steps.
fn Span.progress_at(self, position: i128) -> Int {
  require in_ticks(@start) <= position <= in_ticks(@end)

  claim 0 <= result <= steps

  Int((position - in_ticks(@start)) * steps_per_tick / (@end - @start))
}

// The spans cover the ranks from 0 up with no gap, and their values never fall.
spec fn is_curve(spans: [Span]) -> Bool {
  (every at, span in spans {
    span.start == if at == 0 { 0 } else { spans[at - 1].end }
  })
    and every j in 0..spans.size {
      every i in 0..j {
        spans[i].end <= spans[j].start and spans[i].high <= spans[j].low
      }
    }
}

// Whether a span has this centroid's ranks and its mean, and only that if it's exact or single.
spec fn is_span_of(span: Span, items: [HeldCentroid], at: Int) -> Bool {
  require 0 <= at < items.size

  span.start == weight_of(items[..at])
    and span.end == span.start + items[at].weight
    and span.mean == items[at].mean
    and if items[at].is_exact or items[at].weight == 1 { span.low == span.high }
}

// Whether this is the curve of these centroids.
pub spec fn Curve.follows(self, items: [HeldCentroid]) -> Bool {
  @spans.size == items.size and every at in 0..items.size { is_span_of(@spans[at], items, at) }
}

// Whether, for this much of the weight at each end, no centroid is spread out from its mean.
pub spec fn Curve.has_sharp_tails(self, tail: Int) -> Bool {
  every span in @spans {
    if span.start < tail or @weight - span.end < tail { span.low == span.mean == span.high }
  }
}

// A percent has 12 places, so 100% is 10^14 of its units.
pub spec fn is_enough(part: Int, whole: Int, percent: Percent) -> Bool {
  part * 100_000_000_000_000 >= whole * percent.units
}

// Whether the lowest part of the weight includes a percentile. Even the 0th is one of the numbers.
pub spec fn has_percentile(part: Int, whole: Int, percent: Percent) -> Bool {
  part >= 1 and is_enough(part, whole, percent)
}

// The weight of the spans whose values are all under this one.
spec fn wholly_under(spans: [Span], value: F64, or_at: Bool) -> Int {
  spans.sum(span => if is_under(span.high, value, or_at) { span.end - span.start } else { 0 })
}

// The weight of the spans that have any value under this one.
spec fn partly_under(spans: [Span], value: F64, or_at: Bool) -> Int {
  spans.sum(span => if is_under(span.low, value, or_at) { span.end - span.start } else { 0 })
}

// Whether the curve's weight under a value is from `least` to `most`, however its spans are cut.
pub spec fn Curve.has_under(self, value: F64, or_at: Bool, least: Int, most: Int) -> Bool {
  least <= wholly_under(@spans, value, or_at) and partly_under(@spans, value, or_at) <= most
}

// Whether the curve puts no weight where these centroids' ranges say that it can't be.
pub spec fn Curve.stays_in_ranges(self, items: [HeldCentroid]) -> Bool {
  every value: F64 {
    every or_at: Bool {
      @has_under(
        value,
        or_at,
        surely_under(items, value, or_at),
        possibly_under(items, value, or_at),
      )
    }
  }
}

// Whether this is the curve of these centroids with all their numbers at their lowest.
pub spec fn Curve.is_at_lowest(self, items: [HeldCentroid]) -> Bool {
  every value: F64 {
    every or_at: Bool {
      @has_under(
        value,
        or_at,
        possibly_under(items, value, or_at),
        possibly_under(items, value, or_at),
      )
    }
  }
}

// The same, with all their numbers at their highest.
pub spec fn Curve.is_at_highest(self, items: [HeldCentroid]) -> Bool {
  every value: F64 {
    every or_at: Bool {
      @has_under(value, or_at, surely_under(items, value, or_at), surely_under(items, value, or_at))
    }
  }
}

// Whether none of this curve's weight is above the same rank of another.
pub spec fn Curve.is_at_most(self, other: Curve) -> Bool {
  @weight == other.weight and every value: F64 {
    every or_at: Bool {
      partly_under(other.spans, value, or_at) <= wholly_under(@spans, value, or_at)
    }
  }
}

pub proof fn ends_surround(low: Curve, middle: Curve, high: Curve, items: [HeldCentroid]) {
  require low.is_at_lowest(items), middle.stays_in_ranges(items), high.is_at_highest(items)
  require low.weight == middle.weight == high.weight

  claim low.is_at_most(middle) and middle.is_at_most(high)
}

// A lower curve has lower percentiles.
pub proof fn lower_values(low: Curve, high: Curve, percent: Percent) {
  require low.is_at_most(high)

  claim low.percentile(percent) <= high.percentile(percent)

  value = high.percentile(percent)
  (i, j) = (low.span_at(low.position_of(percent)), high.span_at(high.position_of(percent)))
  split_at(high, j + 1, value, true)
  split_at(low, i, value, true)
  prove low.spans[i].start < high.spans[j].end
}

// A lower curve has more weight under each value.
pub proof fn higher_ranks(low: Curve, high: Curve, value: Threshold) {
  require low.is_at_most(high)

  claim high.share_below(value) <= low.share_below(value)
  claim high.weight_up_to(value) <= low.weight_up_to(value)

  counts_spans(low, value)
  counts_spans(high, value)
  shares_spans(low, value)
  shares_spans(high, value)
  shares_rise(
    partly_under(high.spans, value, false),
    wholly_under(low.spans, value, false),
    low.weight,
  )
}

// Where the weight below a value and the weight up to it are known, they settle each answer.
pub proof fn answers_from_weights(
  curve: Curve,
  value: Threshold,
  below: Int,
  up_to: Int,
  percent: Percent,
) {
  require curve.has_under(value, false, below, below), curve.has_under(value, true, up_to, up_to)

  claim curve.weight_up_to(value) == up_to
  claim 0 <= below <= curve.weight and curve.share_below(value) == share_of(below, curve.weight)
  claim if has_percentile(up_to, curve.weight, percent) { curve.percentile(percent) <= value }
  claim if not has_percentile(below, curve.weight, percent) { curve.percentile(percent) >= value }

  counts_spans(curve, value)
  shares_spans(curve, value)
  at = curve.span_at(curve.position_of(percent))
  split_at(curve, at, value, true)
  split_at(curve, at + 1, value, false)
}

proof fn counts_spans(curve: Curve, value: Threshold) {
  claim wholly_under(curve.spans, value, true) <= curve.weight_up_to(value)
  claim curve.weight_up_to(value) <= partly_under(curve.spans, value, true)

  split_at(curve, curve.spans.partition_point(each => each.high <= value), value, true)
}

proof fn shares_spans(curve: Curve, value: Threshold) {
  spec least = wholly_under(curve.spans, value, false)
  spec most = partly_under(curve.spans, value, false)

  claim 0 <= least <= most <= curve.weight
  claim share_of(least, curve.weight) <= curve.share_below(value) <= share_of(most, curve.weight)

  at = curve.spans.partition_point(each => each.high < value)
  split_at(curve, curve.spans.size, value, false)
  split_at(curve, at, value, false)
  start = rank_before(curve.spans, at)
  shares_rise(least, start, curve.weight)
  shares_rise(start, most, curve.weight)
  if at < curve.spans.size and curve.spans[at].low < value {
    split_at(curve, at + 1, value, false)
    shares_rise(start, curve.spans[at].end, curve.weight)
    shares_rise(curve.spans[at].end, most, curve.weight)
  }
}

spec fn rank_before(spans: [Span], at: Int) -> Int {
  require 0 <= at <= spans.size

  if at == 0 { 0 } else { spans[at - 1].end }
}

// Spans are in order, so one of them settles all those on one side of it.
proof fn split_at(curve: Curve, at: Int, value: F64, or_at: Bool) {
  require 0 <= at <= curve.spans.size

  spec spans = curve.spans

  claim if at == 0 or is_under(spans[at - 1].low, value, or_at) {
    rank_before(spans, at) <= partly_under(spans, value, or_at)
  }

  claim if at == spans.size or not is_under(spans[at].high, value, or_at) {
    wholly_under(spans, value, or_at) <= rank_before(spans, at)
  }

  claim partly_under(spans, value, or_at) <= curve.weight

  widths_add_up(spans, at)
  widths_add_up(spans, spans.size)
  if at == 0 or is_under(spans[at - 1].low, value, or_at) {
    prove every span in spans[..at] { is_under(span.low, value, or_at) }
    prove partly_under(spans[..at], value, or_at) == rank_before(spans, at)
  }

  if at == spans.size or not is_under(spans[at].high, value, or_at) {
    prove every span in spans[at..] { not is_under(span.high, value, or_at) }
    prove wholly_under(spans[at..], value, or_at) == 0
    prove wholly_under(spans[..at], value, or_at) <= rank_before(spans, at)
  }
}

proof fn widths_add_up(spans: [Span], at: Int) {
  require is_curve(spans), 0 <= at <= spans.size
  decreases at

  claim spans[..at].sum(span => span.end - span.start) == rank_before(spans, at)

  if at > 0 { widths_add_up(spans, at - 1) }
}

// A percentile that falls in an exact centroid is exactly its number.
pub proof fn exact_value(curve: Curve, items: [HeldCentroid], at: Int, percent: Percent) {
  require curve.follows(items), 0 <= at < items.size, items[at].is_exact

  // A percent has 12 places, so the weight below it is weight * units / 10^14.
  require weight_of(items[..at]) * 100_000_000_000_000 < curve.weight * percent.units
  require curve.weight * percent.units <= weight_of(items[..at + 1]) * 100_000_000_000_000

  claim curve.percentile(percent) == items[at].mean

  prove curve.span_at(curve.position_of(percent)) == at
}

// Asking for a higher percentile never gives a lower answer.
pub proof fn values_rise(curve: Curve, lower: Percent, higher: Percent) {
  require lower <= higher

  claim curve.percentile(lower) <= curve.percentile(higher)

  a = curve.position_of(lower)
  b = curve.position_of(higher)
  prove a <= b

  // A later span is never lower than an earlier one, so that leaves two positions in one span.
  if curve.span_at(a) == curve.span_at(b) {
    span = curve.spans[curve.span_at(a)]
    (near, far) = (span.progress_at(a), span.progress_at(b))
    progress_rises(span, a, b)
    shares_rise(near, far, steps)
    interpolate_rises(span.low, span.high, share_of(near, steps), share_of(far, steps))
  }
}

// The share below a value never falls as the value rises.
pub proof fn ranks_rise(curve: Curve, lower: Threshold, higher: Threshold) {
  require lower <= higher

  claim curve.share_below(lower) <= curve.share_below(higher)

  i = curve.spans.partition_point(each => each.high < lower)
  j = curve.spans.partition_point(each => each.high < higher)
  prove i <= j
  if j < curve.spans.size {
    (first, second) = (curve.spans[i], curve.spans[j])
    (before, after) = (share_of(first.start, curve.weight), share_of(first.end, curve.weight))
    shares_rise(first.start, first.end, curve.weight)
    if i < j {
      shares_rise(first.end, second.start, curve.weight)
      shares_rise(second.start, second.end, curve.weight)
      prove curve.share_below(lower) <= after
      prove share_of(second.start, curve.weight) <= curve.share_below(higher)
    } else if first.low < lower {
      locate_rises(first.low, first.high, lower, higher)
      (near, far) = (locate(first.low, first.high, lower), locate(first.low, first.high, higher))
      interpolate_rises(before, after, near, far)
    }
  }
}

proof fn progress_rises(span: Span, a: i128, b: i128) {
  require span.start * ticks <= a <= b <= span.end * ticks

  claim span.progress_at(a) <= span.progress_at(b)

  start = span.start * ticks
  quotients_rise((a - start) * steps_per_tick, (b - start) * steps_per_tick, span.end - span.start)
}

proof fn quotients_rise(a: Int, b: Int, divisor: Int) {
  require 0 <= a <= b, divisor >= 1

  claim a / divisor <= b / divisor
}

pub proof fn shares_rise(a: Int, b: Int, whole: Int) {
  require 0 <= a <= b <= whole, 1 <= whole <= Int.max_value()

  claim share_of(a, whole) <= share_of(b, whole)
}
