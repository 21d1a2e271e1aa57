// Holds each call's memory in proportion to its graph and its plan, on drawn graphs of long chains.
// Their plans' loops have from two edges to millions, and so do those of the cuts that are dropped.
import cyclebreaker { Edge, Plan, Refusal, cut_edges, cut_nodes, default_packing_limit }
import tasks
import ../bench/shapes { chains }

const bytes_per_node_or_edge = 500
const bytes_per_listed_edge = 40

type TooLarge { label: Text, allowed: Int }

TooLarge is Shown {
  fn text(self) -> Text { "{@label} needs more than {@allowed} bytes" }
}

fn listed_edges(plan: Plan<Int>) -> Int {
  plan.cuts.sum(cut => cut.restores.size) + plan.packing.sum(packed => packed.edges.size)
}

// The first call is only to learn the size of the plan.
fn check(label: Str, graph_size: Int, solve: fn() -> Plan<Int> fails Refusal) {
  allowed = graph_size * bytes_per_node_or_edge + listed_edges(solve()) * bytes_per_listed_edge
  _ = tasks.isolated(
    limits: tasks.Limits { memory: allowed },
    () => solve().cost,
  ) catch tasks.StopReport(_) {
    fail TooLarge { label, allowed }
  }
}

fn main() {
  for seed in 0..200 {
    (nodes, edges) = chains(u64(seed), 1_500)
    size = nodes.size + edges.size
    limit = [default_packing_limit, 10_000, 0][seed % 3]
    effort = if seed % 4 == 3 { 100_000_000 } else { 0 }
    check("graph {seed} by edge", size, () => cut_edges(edges, limit, effort))

    // A protected edge keeps both its ends, which would leave most of these with no solution.
    loose = edges.map(edge => Edge { ..edge, is_protected: false })
    check("graph {seed} by node", size, () => cut_nodes(nodes, loose, limit, effort))
  }
}
