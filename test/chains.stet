// Runs drawn graphs of long chains, and fails if one takes too long. Each needs a second or two at
// most, but far more if the work grows with the square of a chain.
import cyclebreaker { Edge, Plan, Refusal, cut_edges, cut_nodes }
import tasks
import ../bench/shapes { chains }

type TooSlow { label: Text }

TooSlow is Shown {
  fn text(self) -> Text { "{@label} was stopped for taking too long" }
}

// A plan with very long loops takes time to match, so a short graph of the same shape is tried
// first.
fn check(label: Str, solve: fn(Size) -> Plan<Int> fails Refusal) {
  short = solve(1_000)
  listed = short.cuts.sum(cut => cut.restores.size) + short.packing.sum(packed => packed.edges.size)
  if listed > 30_000 { return }

  _ = tasks.isolated(
    limits: tasks.Limits { cpu: :total(10s) },
    () => solve(20_000).cost,
  ) catch tasks.StopReport(_) {
    fail TooSlow { label }
  }
}

fn main() {
  for seed in 0..150 {
    check("graph {seed} by edge", length => cut_edges(chains(u64(seed), length).1))
    check("graph {seed} by node", length => {
      (nodes, edges) = chains(u64(seed), length)
      cut_nodes(nodes, edges.map(edge => Edge { ..edge, is_protected: false }))
    })
  }
}
