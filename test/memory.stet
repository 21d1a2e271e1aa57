// Holds each call's memory in proportion to its graph and its plan, on drawn graphs of long chains.
// Their plans' loops have from two edges to millions, and so do those of the cuts that are dropped.
import cyclebreaker { Edge, Plan, Refusal, cut_edges, cut_nodes, default_packing_limit }
import tasks { Limits }
import ../bench/shapes { chains }
import ./harness { check_finishes, listed_edges }

const bytes_per_node_or_edge = 500
const bytes_per_listed_edge = 40

// The first call is only to learn the size of the plan.
fn check_memory(label: Str, graph_size: Int, solve: fn() -> Plan<Int> fails Refusal) {
  allowed = graph_size * bytes_per_node_or_edge + listed_edges(solve()) * bytes_per_listed_edge
  check_finishes("{label}, in {allowed} bytes,", Limits { memory: allowed }, solve)
}

fn main() {
  for seed in 0..200 {
    (nodes, edges) = chains(u64(seed), 1_500)
    size = nodes.size + edges.size
    limit = [default_packing_limit, 10_000, 0][seed % 3]
    effort = if seed % 4 == 3 { 100_000_000 } else { 0 }
    check_memory("graph {seed} by edge", size, () => cut_edges(edges, limit, effort))

    // A protected edge keeps both its ends, which would leave most of these with no solution.
    loose = edges.map(edge => Edge { ..edge, is_protected: false })
    check_memory("graph {seed} by node", size, () => cut_nodes(nodes, loose, limit, effort))
  }
}
