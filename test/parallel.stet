// Runs graphs of few nodes and many parallel edges, which have to take under 10 seconds each.
import cyclebreaker { Edge, Plan, cut_edges, cut_nodes, nodes_of, thorough }
import random
import tasks { Limits }
import ../bench/shapes { thick_ring, turned_round }
import ./harness { check }

const limits = Limits { cpu: :total(10s) }

// The step of the ring whose 3,000 edges are the plan's cuts, if there is one.
fn cut_step(plan: Plan<Int>) -> Int? {
  [step] = Set.of(plan.cuts.map(cut => cut.index % 100)).keys() else return none
  if plan.cuts.size == 3_000 { step } else { none }
}

fn check_ring(label: Str, edges: [Edge<Int>]) {
  check(label, limits, () => {
    plan = cut_edges(edges)
    cut_step(plan) is not none and plan.cost <= 1_496_256 and plan.lower_bound >= 1_100_000
  })

  check("{label} with effort", limits, () => {
    plan = cut_edges(edges, packing_limit: 0, effort: thorough)
    cut_step(plan) == 78 and plan.cost == 1_494_860 and plan.is_lightest
  })
}

// A ring of 20 to 1,280 nodes with a few chords. Its 300,000 edges are drawn among those links, so
// each has from some hundreds of them to many thousands.
fn check_drawn(seed: u64) {
  var rng = random.new(seed)
  count = 20 << rng.below(7)
  links = List.filled_by(count, from => (from, (from + 1) % count))
    + List.filled_by(rng.below(10), _ => (rng.below(count), rng.below(count)))
  top = 1 << rng.below(30)
  edges = List.filled_by(300_000, _ => {
    (from, to) = links[rng.below(links.size)]
    Edge<Int> { from, to, weight: 1 + rng.below(top) }
  })

  check("graph {seed} by edge", limits, () => cut_edges(edges).lower_bound > 0)
  check("graph {seed} by node", limits, () => cut_nodes(nodes_of(edges), edges).lower_bound > 0)
}

fn main() {
  for seed in 0..16 { check_drawn(u64(seed)) }
  ring = thick_ring(100, 300_000)
  check_ring("a ring", ring)
  check_ring("a ring that's turned round", turned_round(ring))
}
