// Four workers each time their own requests, and send a digest to a coordinator, which reports on
// them all.

import json
import random
import tdigest { Digest, Percent }

// Returns a digest of made-up times in milliseconds, as JSON. One request in 500 stalls.
fn run_worker(worker: Int) -> Text {
  var rng = random.new(worker), digest = Digest.new()
  for _ in 0..25_000 {
    stall = if rng.chance(0.002) { 2000.0 * rng.float() } else { 0.0 }
    digest.add(20.0 * (0.5 * rng.normal()).exp() + stall)
  }

  digest.add(0.5, weight: 5000)  // Cache hits are only counted, and not timed one by one.
  json.encode(digest)
}

fn print_time(label: Str, ms: F64) {
  Console.print("{label.pad_end(20)}{ms.to_fixed(1).pad_start(7)} ms")
}

fn main() {
  var all = Digest.new()
  for worker in 0..4 { all.merge(json.decode<Digest>(run_worker(worker))) }
  summary = all.summary() else panic("every worker had requests")

  Console.print("{summary.weight.with_commas()} requests in {all.centroids().size} centroids")
  print_time("fastest", summary.min)
  percents: List<Percent> = [50, 90, 99, 99.9, 99.99]
  for percent in percents { print_time("p{F64(percent)}", summary.percentile(percent)) }
  print_time("slowest", summary.max)
  print_time("mean", summary.mean())
  print_time("mean of middle 90%", summary.trimmed_mean(5, 95))
  print_time("mean of slowest 1%", summary.top_mean(1))
  bounds = summary.percentile_bounds(99)
  print_time("p99 is at least", bounds.lower)
  print_time("p99 is at most", bounds.upper)
  Console.print("99% within 80 ms: {summary.judge(99, 80.0).name}")
  Console.print("{(100.0 * summary.share_below(50.0)).to_fixed(2)}% took under 50 ms")
}
