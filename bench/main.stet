// Times both modes on large graphs of several shapes.
import cyclebreaker { Edge, Plan, cut_edges, cut_nodes, nodes_of }
import ./shapes { layers, random_edges, ring, two_way }

fn time(label: Str, solve: fn() -> Plan<Int> fails cyclebreaker.Refusal) {
  start = Clock.monotonic()
  plan = solve()
  taken = Clock.monotonic() - start
  Console.print(
    "  {label}: {plan.cuts.size} cuts cost {plan.cost}, bound {plan.lower_bound}, {taken.ms()} ms"
  )
  _ = Stdout.flush()
}

fn run(shape: Str, edges: [Edge<Int>]) {
  nodes = nodes_of(edges)
  Console.print("{shape}, {nodes.size} nodes and {edges.size} edges")
  time("edges", () => cut_edges(edges))
  time("nodes", () => cut_nodes(nodes, edges))
}

fn main() {
  run("small random graph", random_edges(1_000, 4_000, 1))
  run("random graph", random_edges(10_000, 50_000, 100))
  run("ranking", random_edges(500, 125_000, 100))
  run("layers", layers(200_000, 1_000_000))
  run("ring", ring(1_000_000))
  run("chain", two_way(500_000, node => node - 1))
  run("star", two_way(500_000, _ => 0))
  run("wheel", ring(50_000) + two_way(50_000, _ => 0))
  run("large random graph", random_edges(100_000, 300_000, 100))
}
