// Runs drawn graphs of long chains, and fails if one takes too long. Each needs a second or two at
// most, but far more if the work grows with the square of a chain.
import cyclebreaker { Edge, Plan, Refusal, cut_edges, cut_nodes }
import tasks { Limits }
import ../bench/shapes { chains }
import ./harness { check_finishes, listed_edges }

// A plan with very long loops takes time to match, so a short graph of the same shape is tried
// first.
fn check_in_time(label: Str, solve: fn(Size) -> Plan<Int> fails Refusal) {
  if listed_edges(solve(1_000)) > 30_000 { return }
  check_finishes(label, Limits { cpu: :total(10s) }, () => solve(20_000))
}

fn main() {
  for seed in 0..150 {
    check_in_time("graph {seed} by edge", length => cut_edges(chains(u64(seed), length).1))
    check_in_time("graph {seed} by node", length => {
      (nodes, edges) = chains(u64(seed), length)
      cut_nodes(nodes, edges.map(edge => Edge { ..edge, is_protected: false }))
    })
  }
}
