// A t-digest, which summarizes weighted numbers as small clusters, and keeps the finest detail at
// both tails.

pub module

must only panic explicitly

import bytes { Bytes }
import json { Json }
import ./centroids { compress, in_order, interleave, point, sorted_by_mean, weight_of }
import ./curve
import ./floats
import ./saving { checked_weight, residues_are_ignored, restored, restores_saved, to_saved }
import ./shrinking { highest_compression }
import ./specs/counting { compact_stays, size_at }
import ./specs/limit { is_compact, keeps_detail, merged_within_limit }
import ./specs/ranges {
  encloses, enclosures_chain, ends_are_range, has_range, is_inside_ends, reordering_encloses,
}
import ./specs/records { order_is_ignored, records_chain, stands_for }
import ./specs/size { compact_is_short }
import ./specs/waiting { can_wait, ordered_can_wait, sorting_keeps_detail, wait_together }
import ./summary { summarize }

pub type PercentDigits = curve.PercentDigits

pub type Finite = floats.Finite
pub type Weight = centroids.Weight
pub type Compression = centroids.Compression
pub type SavedCentroid = saving.SavedCentroid
pub type Percent = curve.Percent
pub type Threshold = curve.Threshold
pub type Summary = summary.Summary
pub type Bounds<T> = summary.Bounds<T>
pub type Verdict = summary.Verdict

// A cluster of numbers, from its lowest to its highest, as a digest lists it. It's exact if they're
// all equal to its mean.
pub data Centroid { mean: Finite, weight: Weight, is_exact: Bool, low: Finite, high: Finite }
  where low <= mean <= high and (low == high or (not is_exact and weight > 1))

// Inside a digest a centroid's mean has more digits, which aren't listed or saved. Only claims
// give callers one of these.
pub type HeldCentroid = centroids.HeldCentroid

pub type Problem =
  | not_finite
  | negative_weight
  | too_heavy
  | too_coarse
  | fewer_than_two
  | cannot_fit

Problem is Shown {
  fn text(self) -> Text {
    match self {
      :not_finite => "a digest can't hold a NaN or an infinity"
      :negative_weight => "a weight can't be negative"
      :too_heavy => "a digest's total weight can't be over {Int.max_value()}"
      :too_coarse => "a digest can't take in one that has a lower compression"
      :fewer_than_two => "a digest can't be shrunk to fewer than 2 centroids"
      :cannot_fit => "even a compression of 1 leaves more centroids than were asked for"
    }
  }
}

pub type Digest {
  pub readonly compression: Compression,
  pub readonly weight: Int,  // The total that was received.
  folded: List<HeldCentroid>,
  buffer: List<HeldCentroid>,  // What's come since the last fold, in the order that it came.
  lowest: F64,                 // These two are infinite while the digest is empty.
  highest: F64,
}
  claim @weight == weight_of(@folded) + weight_of(@buffer)
  claim in_order(@folded) and keeps_detail(@folded, @compression)
  claim can_wait(@buffer, @compression)
  claim if @weight == 0 {
    @lowest == F64.infinity() and @highest == -F64.infinity()
  } else {
    has_range(@folded + @buffer, @lowest, @highest)
  }

  claim every pub method {
    if (old self).is_small() { @is_small() }
  }

// Makes an empty digest. No merged centroid will have more than 1/compression of the weight.
pub fn Digest.new(compression: Compression = 100) -> Digest {
  claim result.weight == 0 and result.compression == compression and result.is_small()

  Digest {
    compression,
    weight: 0,
    folded: [],
    buffer: [],
    lowest: F64.infinity(),
    highest: -F64.infinity(),
  }
}

// Adds a number, which counts as many times as its weight says.
pub fn Digest.add(edit self, value: F64, weight: Int = 1) fails Problem {
  claim succeeds == (value.is_finite() and 0 <= weight <= Int.max_value() - old @weight)
  claim @compression == old @compression
  claim if fails or weight == 0 {
    identical(self, old self)
  } else {
    @weight == old @weight + weight
      and @min() == min((old self).min() else value, value)
      and @max() == max((old self).max() else value, value)
      and stands_for(@held(), (old self).held() + [point(value, weight)], @compression)
      and encloses(@held(), (old self).held() + [point(value, weight)])
  }

  claim if succeeds and weight > 0 {
    merged_within_limit(@compacted(), (old self).held() + [point(value, weight)], @compression)
  }

  if not value.is_finite() { fail :not_finite }
  if weight < 0 { fail :negative_weight }
  if weight == 0 { return }
  @weight = @weight.checked_add(weight) else fail :too_heavy
  @lowest = min(@lowest, value)
  @highest = max(@highest, value)
  @buffer.push(point(value, weight))
  if is_fold_due(:add, @buffer.size, @folded.size) { @fold() }
}

// Adds all that another digest received. One with a lower compression is refused, since its
// centroids could be over this one's size limit, and can't be split again.
pub fn Digest.merge(edit self, other: Digest) fails Problem {
  claim succeeds
    == (other.compression >= @compression and old @weight + other.weight <= Int.max_value())
  claim @compression == old @compression
  claim if fails or other.weight == 0 {
    identical(self, old self)
  } else {
    @weight == old @weight + other.weight
      and other.min() is some(low)
      and @min() == min((old self).min() else low, low)
      and other.max() is some(high)
      and @max() == max((old self).max() else high, high)
      and stands_for(@held(), (old self).held() + other.held(), @compression)
      and encloses(@held(), (old self).held() + other.held())
      and (@is_small() or (identical(@folded, old @folded) and @buffer.size < @folded.size))
  }

  claim merged_within_limit(@compacted(), (old self).held() + other.held(), @compression)

  if other.compression < @compression { fail :too_coarse }
  if other.weight == 0 { return }
  proof finer_can_join(self, other)
  @weight = @weight.checked_add(other.weight) else fail :too_heavy
  @lowest = min(@lowest, other.lowest)
  @highest = max(@highest, other.highest)
  if is_fold_due(:merge, @buffer.size + other.folded.size + other.buffer.size, @folded.size) {
    @folded = interleave(@folded, other.folded)  // They're in order, so this saves sorting them.
    @buffer.extend(other.buffer)
    proof any_order_will_do(@folded + @buffer, old self, other)
    @fold()
  } else {
    @buffer.extend(other.folded)
    @buffer.extend(other.buffer)
  }
}

// Leaves at most this many centroids, by lowering the compression no further than that takes. It
// fails if even a compression of 1 leaves more, since nothing may merge past the size limit.
pub fn Digest.shrink(edit self, most: Int) fails Problem {
  spec before = (old self).compacted()

  claim succeeds == (most >= 2 and (before.size <= most or size_at(before, 1) <= most))
  claim if succeeds { @centroids().size <= most }
  claim @weight == old @weight and @min() == (old self).min() and @max() == (old self).max()
  claim if fails or before.size <= most {
    identical(self, old self)
  } else {
    @compression < old @compression
      and @compacted().size == size_at(before, @compression)
      and merged_within_limit(@compacted(), before, @compression)
      and stands_for(@held(), (old self).held(), @compression)
      and encloses(@held(), (old self).held())
      and @is_small()
  }

  // No more detail goes than has to.
  claim if succeeds and before.size > most {
    every higher: Compression {
      if higher > @compression { size_at(before, higher) > most }
    }
  }

  if most < 2 { fail :fewer_than_two }
  listed = @compacted()
  if listed.size <= most { return }
  proof compact_stays(listed, listed.size, @compression)
  @compression = highest_compression(listed, @weight, most, @compression) else fail :cannot_fit
  @folded = compress(listed, @weight, @compression)
  @buffer = []
  proof records_chain(@folded, listed, (old self).held(), @compression, old @compression)
  proof enclosures_chain(@folded, listed, (old self).held())
}

// Returns the lowest number that was received, or none if the digest is empty.
pub fn Digest.min(self) -> F64? {
  if @weight == 0 { none } else { @lowest }
}

// Returns the highest number that was received, or none if the digest is empty.
pub fn Digest.max(self) -> F64? {
  if @weight == 0 { none } else { @highest }
}

// Returns the centroids from lowest to highest, with the buffered numbers folded in.
pub fn Digest.centroids(self) -> List<Centroid> {
  claim result.sum(item => item.weight) == @weight
  claim identical(result, @compacted().map(to_listed))

  @compacted().map(to_listed)
}

// Returns a snapshot that answers questions, or none if the digest is empty. Making one costs about
// as much as two or three folds, so keep it for all your questions.
pub fn Digest.summary(self) -> Summary? {
  claim (result is none) == (@weight == 0)
  claim if result is some(made) {
    made.weight == @weight
      and made.min == @min()
      and made.max == @max()
      and made.follows(@compacted())
      and made.has_sharp_tails(@compression)
  }

  if @weight == 0 { none } else { summarize(@compacted()) }
}

// Converts a float to a Percent, rounded to 12 places. Returns none if that isn't from 0 to 100.
// A literal such as 99.9 needs no conversion.
pub fn to_percent(value: F64) -> Percent? {
  Percent.of(try PercentDigits.from_float(value, :half_even))
}

// A digest as it's sent to another process, in JSON or bytes.
pub data Saved { compression: Compression, centroids: List<SavedCentroid> }

pub Digest is Json, Bytes

pub Digest is StandIn {
  rejection = "must have possible ranges, and be in order, within the size limit and not too heavy"

  fn stand_in(self) -> Saved {
    Saved { compression: @compression, centroids: @compacted().map(to_saved) }
  }

  fn from_stand_in(take saved: Saved) -> Digest? {
    claim (result is not none)
      == (restored(saved.centroids) is some(items)
        and weight_of(items) <= Int.max_value()
        and in_order(items)
        and keeps_detail(items, saved.compression))
    claim if result is some(digest) {
      digest.compression == saved.compression
        and restored(saved.centroids) is some(items)
        and identical(digest.held(), items)
    }

    // What a digest wrote is compact. Any other centroids are kept as they came, until a fold.
    claim if result is some(digest) and is_compact(digest.held(), saved.compression) {
      digest.is_small()
    }

    compression = saved.compression
    folded = try restored(saved.centroids)
    weight = try checked_weight(folded, compression)
    if folded.is_empty() { return Digest.new(compression) }
    (lowest, highest) = (folded[0].mean, folded[folded.size - 1].mean)
    Digest { compression, weight, folded, buffer: [], lowest, highest }
  }
}

// The call that has just given a digest more to hold.
type Arrival = add | merge

// However few centroids there are, adds are folded in batches of at least this many.
const smallest_batch = 2048

// A merge's batch is this many times smaller than the list of centroids.
const merge_ratio = 8

// Whether enough is waiting to pay for a fold, which visits every centroid. A merge doesn't wait as
// long as an add, since each summary after it has to sort the buffer.
fn is_fold_due(after: Arrival, waiting: Int, folded: Int) -> Bool {
  match after {
    :add => waiting >= max(smallest_batch, folded)
    :merge => waiting >= folded / merge_ratio
  }
}

fn Digest.fold(edit self) {
  claim identical(self, Digest { ..old self, folded: @folded, buffer: @buffer })
  claim stands_for(@held(), (old self).held(), @compression) and @is_small()
  claim merged_within_limit(@compacted(), (old self).held(), @compression)
  claim encloses(@held(), (old self).held())

  @folded = @compacted()
  @buffer.clear()
}

// Returns the centroids that a fold would leave.
fn Digest.compacted(self) -> List<HeldCentroid> {
  claim weight_of(result) == @weight and in_order(result) and keeps_detail(result, @compression)
  claim stands_for(result, @held(), @compression) and is_compact(result, @compression)
  claim merged_within_limit(result, @held(), @compression) and is_inside_ends(result)
  claim encloses(result, @held())
  claim result.is_empty() == (@weight == 0)
  claim if @weight > 0 {
    result[0].mean == @lowest and result[result.size - 1].mean == @highest
  }

  sorted = sorted_by_mean(@buffer)
  proof sorting_keeps_detail(sorted, @buffer, @compression)
  items = interleave(@folded, sorted)
  prove is_permutation(items, @folded + @buffer)
  proof ends_are_range(items, @folded + @buffer, @lowest, @highest)
  proof reordering_encloses(items, @held())
  compress(items, @weight, @compression)
}

fn to_listed(item: HeldCentroid) -> Centroid {
  claim result.mean == item.mean and result.low == item.low and result.high == item.high
  claim result.weight == item.weight and result.is_exact == item.is_exact

  HeldCentroid { mean, weight, is_exact, low, high, residue: _ } = item
  Centroid { mean, weight, is_exact, low, high }
}

// The rest is for the claims, and never runs.

// All that the digest keeps, for claims to use.
pub spec fn Digest.held(self) -> [HeldCentroid] { @folded + @buffer }

// Whether the digest has no neighbors that could have merged, and less in its buffer than an add
// would fold. A merge folds sooner, so that limit holds after either.
pub spec fn Digest.is_small(self) -> Bool {
  is_compact(@folded, @compression) and @buffer.size < max(smallest_batch, @folded.size)
}

// A finer digest's centroids keep to this one's size limit, whether they wait or are folded.
proof fn finer_can_join(digest: Digest, finer: Digest) {
  require finer.compression >= digest.compression

  claim keeps_detail(finer.folded, digest.compression)
  claim can_wait(digest.buffer + finer.buffer, digest.compression)
  claim can_wait(digest.buffer + finer.folded + finer.buffer, digest.compression)

  compression = digest.compression
  ordered_can_wait(finer.folded, compression)
  wait_together(digest.buffer, finer.folded, compression, compression)
}

// A merge folds two digests' centroids in another order than its claims give them in. They have the
// same range in any order, and what a fold claims of one order holds of the other.
proof fn any_order_will_do(items: [HeldCentroid], digest: Digest, other: Digest) {
  require is_permutation(items, digest.held() + other.held()), other.weight > 0

  spec given = digest.held() + other.held()
  spec compression = digest.compression

  claim has_range(items, min(digest.lowest, other.lowest), max(digest.highest, other.highest))
  claim every kept: [HeldCentroid] {
    (if stands_for(kept, items, compression) { stands_for(kept, given, compression) })
      and (if encloses(kept, items) { encloses(kept, given) })
      and if merged_within_limit(kept, items, compression) {
        merged_within_limit(kept, given, compression)
      }
  }

  order_is_ignored(items, given, compression)  // Both lists are the same record.
}

// A digest never keeps all that it's given: what it holds grows with the logarithm of its weight.
pub proof fn size_is_bounded(digest: Digest, bits: Int) {
  require digest.is_small(), bits >= 0, digest.weight < 1 << bits

  spec most = 2 * (digest.compression + 1) * bits

  claim digest.centroids().size <= most
  claim digest.held().size < most + max(most, 2048)

  compact_is_short(digest.compacted(), digest.compression, bits)
  compact_is_short(digest.folded, digest.compression, bits)
}

// A digest that's been shrunk is left as it is by a second shrink to the same number.
pub proof fn shrinks_once(digest: Digest, most: Int) {
  claim if shrunk(digest, most) is some(once) and shrunk(once, most) returns again {
    again is some(twice) and identical(twice, once)
  }
}

// A claim can't edit a digest, so this shrinks a copy. It returns none if that fails.
fn shrunk(take digest: Digest, most: Int) -> Digest? {
  digest.shrink(most) catch _ { return none }
  digest
}

// What a digest writes is always accepted, and gives a digest with the same centroids. This stops
// at `Saved`, so writing that as JSON or bytes is only tested.
pub proof fn reads_back(digest: Digest) {
  claim Digest.from_stand_in(digest.stand_in()) is some(back)
    and back.compression == digest.compression
    and back.weight == digest.weight
    and back.min() == digest.min()
    and back.max() == digest.max()
    and identical(back.centroids(), digest.centroids())
    and encloses(back.held(), digest.held())
    and back.is_small()

  (items, saved) = (digest.compacted(), digest.stand_in())
  restores_saved(items, saved.centroids)
  if restored(saved.centroids) is some(rounded) {
    residues_are_ignored(rounded, items, digest.compression)
    enclosures_chain(rounded, items, digest.held())
    if Digest.from_stand_in(saved) is some(back) {
      prove identical(back.compacted(), rounded)
      prove identical(rounded.map(to_listed), items.map(to_listed))
    }
  }
}
