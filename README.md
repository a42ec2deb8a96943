# tdigest

A t-digest for Stet. It summarizes weighted numbers as small clusters, with the finest detail at both tails.
