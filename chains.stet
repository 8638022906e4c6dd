// Covers an acyclic graph with the fewest chains, and finds the largest or the heaviest set of
// nodes of which none reaches another. Given costs, it finds the cheapest plan for the machines.

pub module

part dag, sorting, network, unordered, cover, paths
part plan, costs, prices, fleet, routes, revision
part proofs/sorting, proofs/reach, proofs/weight, proofs/counting
part proofs/traffic
part proofs/machines
part proofs/starts
part proofs/routes
part proofs/floor
part proofs/partition
part proofs/revision

import graph
import ./proofs/flow { inflow, outflow }
import ./scaling { Arc }
import ./transport
