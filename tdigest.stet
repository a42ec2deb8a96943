// A t-digest, which summarizes weighted numbers as small clusters, and keeps the finest detail at
// both tails.

pub module
