// Means and medians of numbers that differ only in their last few digits.

import random
import tdigest { Digest, Percent }
import ./helpers {
  Coarse, Sample, Shape, Shift, Trip, samples_of, sent, summary_of, weighted_digest_of,
}
import ./model { model_of }

// Each whole number from 0 to 999 comes once in every 1,000.
fn scattered(i: Int) -> F64 { F64(7919 * i % 1000) }

test "a million timestamps keep their mean and their median, at any compression" {
  base = each(1.7e15, -1.7e15)
  (compression, allowed) = each((100, 3.0), (10, 5.0), (1, 20.0))
  var digest = Digest.new(compression)
  for i in 0..1_000_000 { digest.add(base + scattered(i)) }
  summary = summary_of(digest)
  expect (summary.mean() - base).is_near(499.5, 2.5)
  expect (summary.percentile(50) - base).is_near(499.0, allowed)
}

test "timestamps keep their mean and their median when adds follow a shrink" {
  var digest = Digest.new()
  for i in 0..1_000_000 {
    if i == 100_000 { digest.shrink(each(50, 100, 200)) }
    digest.add(1.7e15 + scattered(i))
  }

  summary = summary_of(digest)
  expect (summary.mean() - 1.7e15).is_near(499.5, 2.5)
  expect (summary.percentile(50) - 1.7e15).is_near(499.0, 10.0)
}

test "timestamps keep their mean and their median when a gap is filled late" {
  var digest = Digest.new()
  for i in 0..800_000 { digest.add(1.7e15 + F64(i % 2 * 1000)) }
  for i in 800_000..1_000_000 { digest.add(1.7e15 + scattered(i)) }
  summary = summary_of(digest)
  expect (summary.mean() - 1.7e15).is_near(499.9, 2.5)
  expect (summary.percentile(50) - 1.7e15).is_near(499.0, 15.0)
}

// Some neighboring floats, which are evenly spaced. A model counts in whole steps from the first of
// them, so its sums are exact.
data Grid { first: Digits, exponent: GridExponent, is_negative: Bool }

type Digits = Int where 1 << 52 <= it <= (1 << 53) - (1 << 16)
type GridExponent = Int where -1015 <= it <= 971  // That's from about 1e-290 to the largest floats.

fn Grid.base(self) -> F64 {
  F64(if @is_negative { -@first - (1 << 16) + 1 } else { @first })
}

fn Grid.value_at(self, steps: Int) -> F64 { (@base() + F64(steps)).ldexp(@exponent) }

fn Grid.steps_to(self, value: F64) -> F64 { value.ldexp(-@exponent) - @base() }

type Repeats = Int where 1 <= it <= 1500
type GridStep = add(Repeats, Shift) | merge(Repeats, Shift) | shrink(u8) | send(Trip)

test "the mean doesn't drift, for numbers of any size and through any steps" (
  grid: Grid,
  width: u16,
  compression: Coarse,
  steps: [GridStep; 6],
  seed: Int,
) {
  var digest = Digest.new(compression), rng = random.new(seed)
  var received = List<(Int, Int)>(), trips = 0
  for step in steps {
    match step {
      :add(count, shift) | :merge(count, shift) => for _ in 0..count {
        (at, weight) = (rng.below(Int(width) + 1), 1 << shift)
        received.push((at, weight))
        if step is :add(_, _) {
          digest.add(grid.value_at(at), weight)
        } else {
          var other = Digest.new(compression)
          other.add(grid.value_at(at), weight)
          digest.merge(other)
        }
      }
      :shrink(most) => digest.shrink(Int(most) + 2) catch :cannot_fit {}
      :send(trip) => {
        digest = sent(digest, trip)
        if trip is not :stays { trips += 1 }
      }
    }
  }

  summary = digest.summary() else return
  truth = F64(received.sum(((at, weight)) => i128(at) * weight)) / F64(digest.weight)
  expect grid.steps_to(summary.mean()).is_near(truth, F64(2 + trips))
}

test "the mean is within two steps at weights that a float can't hold" (grid: Grid, seed: Int) {
  var rng = random.new(seed)
  for _ in 0..200 {
    var digest = Digest.new(1), sum: i128 = 0
    for _ in 0..8 {
      (at, weight) = (rng.below(100), (1 << 53) + rng.below(1 << 48))
      digest.add(grid.value_at(at), weight)
      sum += i128(at) * weight
    }

    expect grid.steps_to(summary_of(digest).mean()).is_near(F64(sum) / F64(digest.weight), 2.0)
  }
}

test "percentiles are about as close far from zero as they are near it" {
  grid = Grid { first: 3 << 51, exponent: each(-1015, 971), is_negative: each(false, true) }
  compression = each(1, 10, 100)
  var near = Digest.new(compression), far = Digest.new(compression), rng = random.new(1)
  for _ in 0..200_000 {
    at = rng.below(1000)
    near.add(F64(at))
    far.add(grid.value_at(at))
  }

  (near_zero, far_off) = (summary_of(near), summary_of(far))
  percents: List<Percent> = [1, 10, 25, 50, 75, 90, 99]
  for percent in percents {
    expect grid.steps_to(far_off.percentile(percent)).is_near(near_zero.percentile(percent), 3.0)
  }
}

test "readings of a steady frequency have their median and their mean in the middle" {
  hertz = 9_192_631_770.0
  var digest = Digest.new(), rng = random.new(1)
  for _ in 0..1_000_000 { digest.add(hertz + 0.01 * rng.float()) }
  summary = summary_of(digest)
  expect (summary.percentile(50) - hertz).is_near(0.005, 0.00005)
  expect (summary.mean() - hertz).is_near(0.005, 0.00003)
}

test "estimates are close, however far from zero the numbers are" {
  offset = each(1.0, -1.0) * each(1e6, 1e9, 1e11, 1e12, 1e13)
  samples = samples_of(each(Shape.uniform, Shape.weighted), 100_000)
    .map(each => Sample { ..each, value: offset + each.value })
  summary = summary_of(weighted_digest_of(samples))

  // The model is kept near zero, where its own rounding doesn't matter.
  model = model_of(samples.map(each => Sample { ..each, value: each.value - offset }))

  // The numbers cover a range of 1, so the largest centroid covers about 0.01.
  percents: List<Percent> = [1, 10, 25, 50, 75, 90, 99, 100]
  for percent in percents {
    expect (summary.percentile(percent) - offset).is_near(model.percentile(percent), 0.01)
    expect (summary.bottom_mean(percent) - offset).is_near(model.trimmed_mean(0, percent), 0.005)
  }
}
