// Times merges of small digests against adds of the same numbers. A test's clock is simulated, so
// this takes a script.

import bytes
import tdigest { Compression, Digest }

// Each run of the numbers goes to its own worker.
data Case { compression: Compression, count: Int, run: Int, is_sent: Bool, is_weighted: Bool }

// Weights are so uneven that even a small digest blurs some of its numbers together.
fn Case.sample(self, i: Int) -> (F64, Int) {
  (F64(1 + 7919 * i % @count), if @is_weighted and i % 3 == 0 { 1_000_000 } else { 1 })
}

fn workers_of(case: Case) -> List<Digest> {
  List.filled_by(case.count / case.run, k => {
    var worker = Digest.new(case.compression)
    for i in k * case.run..(k + 1) * case.run {
      (value, weight) = case.sample(i)
      worker.add(value, weight)
    }

    if case.is_sent { bytes.try_decode<Digest>(bytes.encode(worker)) else never } else { worker }
  })
}

// Returns how long the adds took.
fn time_adds(case: Case) -> Duration {
  samples = List.filled_by(case.count, i => case.sample(i))
  var all = Digest.new(case.compression)
  start = Clock.monotonic()
  for (value, weight) in samples { all.add(value, weight) }
  Clock.monotonic() - start
}

// Whether the merges are done in time. It gives up once they're late.
fn merges_within(limit: Duration, workers: [Digest], compression: Compression) -> Bool {
  var all = Digest.new(compression)
  deadline = Clock.monotonic() + limit
  for batch in workers.chunks(100) {
    for worker in batch { all.merge(worker) }
    if Clock.monotonic() > deadline { return false }
  }

  true
}

// A busy machine can hold up any one try.
fn is_quick(case: Case) -> Bool {
  workers = workers_of(case)
  for _ in 0..5 {
    if merges_within(time_adds(case) * 10, workers, case.compression) { return true }
  }

  false
}

fn main() -> u8 {
  var cases = List<Case>()
  for is_sent in [false, true] {
    cases.push(Case { compression: 10_000, count: 864_000, run: 10, is_sent, is_weighted: false })
    for compression in [1, 4, 20, 100, 10_000, Int.max_value()] {
      for run in [1, 10, 100] {
        for is_weighted in [false, true] {
          cases.push(Case { compression, count: 100_000, run, is_sent, is_weighted })
        }
      }
    }
  }

  slow = cases.filter(case => not is_quick(case))
  for case in slow {
    Console.print("merging took over ten times as long as adding: {case}")
  }

  if slow.is_empty() { 0 } else { 1 }
}
