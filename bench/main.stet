// Times the digest on a long-tailed stream. The argument is how many numbers to add.

import random
import tdigest { Digest, to_percent }

// The numbers are made in advance and reused, so that making them isn't timed.
const pool_size = 1 << 20

fn nanos_each(start: MonotonicTime, count: Int) -> Text {
  ((Clock.monotonic() - start).float_seconds() * 1e9 / F64(count)).to_fixed(1)
}

fn main() -> u8 {
  [arg] = Env.args() else return usage()
  count = arg.to_int() else return usage()
  if count < 1 { return usage() }
  var rng = random.new(1), digest = Digest.new()
  pool = List.filled_by(pool_size, _ => rng.normal().exp())

  var start = Clock.monotonic()
  for i in 0..count { digest.add(pool[i % pool_size]) }
  Console.print("add: {nanos_each(start, count)} ns, {digest.centroids().size} centroids")

  var all = Digest.new()
  start = Clock.monotonic()
  for _ in 0..1000 { all.merge(digest) }
  Console.print("merge: {nanos_each(start, 1000)} ns, {all.centroids().size} centroids")

  var weights = 0
  start = Clock.monotonic()
  for _ in 0..1000 { weights += digest.summary()?.weight else never }
  Console.print("summary: {nanos_each(start, 1000)} ns, weighing {weights / 1000}")

  summary = digest.summary() else panic("at least one number was added")
  percents = List.filled_by(1000, _ => to_percent(rng.float() * 100.0) else never)
  var sum = 0.0
  start = Clock.monotonic()
  for i in 0..1_000_000 { sum += summary.percentile(percents[i % 1000]) }
  Console.print("percentile: {nanos_each(start, 1_000_000)} ns, averaging {sum / 1e6}")

  var widths = 0.0
  start = Clock.monotonic()
  for i in 0..1_000_000 {
    bounds = summary.percentile_bounds(percents[i % 1000])
    widths += bounds.upper - bounds.lower
  }

  Console.print("bounds: {nanos_each(start, 1_000_000)} ns, averaging {widths / 1e6} wide")
  Console.print("weight: {summary.weight}, 99th percentile: {summary.percentile(99).to_fixed(1)}")

  time_shrink(digest, 200)

  // The highest compression has the longest search.
  var finest = Digest.new(Int.max_value())
  for value in pool[..5000] { finest.add(value) }
  time_shrink(finest, 200)

  // With heavy ends, centroids merge at nearly every compression that it tries.
  for value in [0.0, 1e9] { finest.add(value, 1 << 61) }
  time_shrink(finest, 200)
  0
}

fn time_shrink(digest: Digest, most: Int) {
  var copies = List.filled(100, digest)
  start = Clock.monotonic()
  for edit each in copies { each.shrink(most) }
  nanos = nanos_each(start, copies.size)
  sizes = "{digest.centroids().size} to {copies[0].centroids().size} centroids"
  Console.print("shrink: {nanos} ns, {sizes}, compression {copies[0].compression}")
}

fn usage() -> u8 {
  Log.line("usage: bench COUNT")
  2
}
