// Covers an acyclic graph with the fewest chains, and finds the largest or the heaviest set of
// nodes of which none reaches another. Given costs, it finds the cheapest plan for the machines.
//
// Each search is turned into a flow problem, for one of two modules that know nothing of jobs:
// - max_flow finds the fewest machines and the unordered sets. It's proved, so its answers are used
//   as they are.
// - min_cost_flow finds the cheapest plan. It isn't proved, so its answers are only proposals, and
//   checking.stet checks each one.
//
// A `panic` marks something that isn't proved: a check in checking.stet, or a place where
// min_cost_flow would have to give up. What's proved isn't checked again. An `else never` can't be
// reached, and is only there because an optional has to be unwrapped.

pub module

// The graph, and what all the searches share.
part dag, sorting, sequences, lists

// The searches that use max_flow.
part cover, paths, unordered, max_flow_problem

// The plans, which use min_cost_flow.
part plan, revision, costs, prices, routes, min_cost_problem, checking

part proofs/counting, proofs/floor, proofs/machines, proofs/partition, proofs/reach
part proofs/revision, proofs/routes, proofs/sorting, proofs/starts, proofs/traffic, proofs/weight

import graph
import ./max_flow/max_flow
import ./min_cost_flow/min_cost_flow { Arc, Optimum }
import ./proofs/flow { inflow, outflow }
