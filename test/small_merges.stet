// Times merges of small digests against adds of the same numbers. A test's clock is simulated, so
// this takes a script.

import bytes
import tdigest { Compression, Digest }

data Case { compression: Compression, count: Int, run: Int, is_sent: Bool }

fn number_at(i: Int, count: Int) -> F64 { F64(1 + 7919 * i % count) }

fn workers_of(case: Case) -> List<Digest> {
  List.filled_by(case.count / case.run, k => {
    var worker = Digest.new(case.compression)
    for i in k * case.run..(k + 1) * case.run { worker.add(number_at(i, case.count)) }
    if case.is_sent { bytes.try_decode<Digest>(bytes.encode(worker)) else never } else { worker }
  })
}

// Returns how long the adds took.
fn time_adds(case: Case) -> Duration {
  numbers = List.filled_by(case.count, i => number_at(i, case.count))
  var all = Digest.new(case.compression)
  start = Clock.monotonic()
  for number in numbers { all.add(number) }
  Clock.monotonic() - start
}

// Whether the merges are done in time. It gives up once they're late.
fn merges_within(limit: Duration, workers: [Digest], compression: Compression) -> Bool {
  var all = Digest.new(compression)
  deadline = Clock.monotonic() + limit
  for batch in workers.chunks(100) {
    for worker in batch { all.merge(worker) }
    if Clock.monotonic() > deadline { return false }
  }

  true
}

// A busy machine can hold up any one try.
fn is_quick(case: Case) -> Bool {
  workers = workers_of(case)
  for _ in 0..5 {
    if merges_within(time_adds(case) * 10, workers, case.compression) { return true }
  }

  false
}

fn main() -> u8 {
  cases =
    [false, true].map(is_sent => Case { compression: 10_000, count: 864_000, run: 10, is_sent })
  slow = cases.filter(case => not is_quick(case))
  for case in slow {
    Console.print("merging took over ten times as long as adding: {case}")
  }

  if slow.is_empty() { 0 } else { 1 }
}
