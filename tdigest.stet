// A t-digest, which summarizes weighted numbers as small clusters, and keeps the finest detail at
// both tails.

pub module

import ./centroids
import ./floats

pub type Weight = centroids.Weight

pub type Finite = floats.Finite

pub type Centroid = centroids.Centroid
