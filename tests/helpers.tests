// What the tests in this folder share.

import bytes
import json
import tdigest { Digest, Summary }

pub type Trip = stays | by_json | by_bytes

// Returns a digest after it's been written and read back.
pub fn sent(digest: Digest, trip: Trip) -> Digest {
  match trip {
    :stays => digest
    :by_json => json.decode<Digest>(json.encode(digest))
    :by_bytes => bytes.try_decode<Digest>(bytes.encode(digest)) else panic("it was just written")
  }
}

pub fn summary_of(digest: Digest) -> Summary { digest.summary() else panic("the digest is empty") }
