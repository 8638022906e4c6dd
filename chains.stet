// Covers an acyclic graph with the fewest chains, and finds the largest or the heaviest set of
// nodes of which none reaches another.

pub module

part dag, network, unordered, cover, paths, proofs/reach, proofs/weight, proofs/counting

import graph
import ./transport
