// Runs graphs in which a few nodes have very many edges, and fails if one takes too long. Each
// needs a second or two, but minutes if the work grows with the square of a node's edges.
import cyclebreaker { Edge, Node, Plan, Refusal, cut_edges, cut_nodes, nodes_of }
import tasks { Limits }
import ../bench/shapes { hubs }
import ./harness { check, check_finishes }

const limits = Limits { cpu: :total(30s) }

fn check_exact(label: Str, minimum: Int, solve: fn() -> Plan<Int> fails Refusal) {
  check(label, limits, () => {
    plan = solve()
    plan.cost == minimum and plan.lower_bound == minimum
  })
}

fn check_rivals() {
  edges = List.filled_by(1_000_000, at => Edge<Int> { from: at % 2, to: 1 - at % 2 })
  check_exact("two players with an edge for each match", 500_000, () => cut_edges(edges))
}

fn check_fan() {
  var edges: List<Edge<Int>> = [Edge { from: 1, to: 0, weight: 199_999 }]
  for name in 2..200_002 {
    edges += [Edge { from: 0, to: name }, Edge { from: name, to: 1 }]
  }

  check_exact("a heavy edge on many light loops", 199_999, () => cut_edges(edges))
}

fn check_star() {
  var edges = List<Edge<Int>>()
  for name in 1..=200_000 {
    edges += [Edge { from: 0, to: name }, Edge { from: name, to: 0 }]
  }

  var nodes = nodes_of(edges)
  nodes[0].weight = 199_999
  check_exact("a heavy node on many light loops", 199_999, () => cut_nodes(nodes, edges))
}

// The hubs are heavy, or else the node mode would just remove one.
fn check_drawn(seed: u64) {
  edges = hubs(seed, 50_000)
  nodes =
    nodes_of(edges).map(node => Node { ..node, weight: if node.name < 4 { 50_000 } else { 1 } })
  check_finishes("graph {seed} by edge", limits, () => cut_edges(edges))
  check_finishes("graph {seed} by node", limits, () => cut_nodes(nodes, edges))
}

fn main() {
  for seed in 0..12 { check_drawn(u64(seed)) }
  check_rivals()
  check_fan()
  check_star()
}
