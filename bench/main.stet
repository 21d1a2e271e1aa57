// Times both modes on large graphs of several shapes.
import cyclebreaker { Edge, Plan, cut_edges, cut_nodes, nodes_of }
import random

// Any node may lead to any other, which is the slowest shape for its size.
fn tangle(node_count: Size, edge_count: Size, max_weight: Size) -> List<Edge<Int>> {
  var rng = random.new(1)
  List.filled_by(edge_count, _ => Edge<Int> {
    from: rng.below(node_count),
    to: rng.below(node_count),
    weight: 1 + rng.below(max_weight),
  })
}

// Like a code base: edges lead to nearby lower layers, apart from one in fifty.
fn layers(node_count: Size, edge_count: Size) -> List<Edge<Int>> {
  var rng = random.new(2)
  List.filled_by(edge_count, _ => {
    low = rng.below(node_count - 200)
    high = low + 1 + rng.below(200)
    (from, to) = if rng.below(50) == 0 { (low, high) } else { (high, low) }
    Edge<Int> { from, to, weight: 1 + rng.below(20) }
  })
}

// Each node has an edge to and from the one that `partner` gives.
fn two_way(node_count: Size, partner: fn(Int) -> Int) -> List<Edge<Int>> {
  var edges = List<Edge<Int>>()
  for node in 1..node_count {
    edges.push(Edge { from: node, to: partner(node), weight: 1 + node % 7 })
    edges.push(Edge { from: partner(node), to: node, weight: 1 + node % 5 })
  }

  edges
}

fn ring(node_count: Size) -> List<Edge<Int>> {
  List.filled_by(node_count, node => Edge<Int> {
    from: node,
    to: (node + 1) % node_count,
    weight: node_count - node,
  })
}

fn time(label: Str, solve: fn() -> Plan<Int> fails cyclebreaker.Refusal) {
  start = Clock.monotonic()
  plan = solve()
  taken = Clock.monotonic() - start
  Console.print(
    "  {label}: {plan.cuts.size} cuts cost {plan.cost}, bound {plan.lower_bound}, {taken.ms()} ms"
  )
  _ = Stdout.flush()
}

fn run(shape: Str, edges: [Edge<Int>]) {
  nodes = nodes_of(edges)
  Console.print("{shape}, {nodes.size} nodes and {edges.size} edges")
  time("edges", () => cut_edges(edges))
  time("nodes", () => cut_nodes(nodes, edges))
}

fn main() {
  run("small tangle", tangle(1_000, 4_000, 1))
  run("tangle", tangle(10_000, 50_000, 100))
  run("ranking", tangle(500, 125_000, 100))
  run("layers", layers(200_000, 1_000_000))
  run("ring", ring(1_000_000))
  run("chain", two_way(500_000, node => node - 1))
  run("star", two_way(500_000, _ => 0))
  run("wheel", ring(50_000) + two_way(50_000, _ => 0))
  run("large tangle", tangle(100_000, 300_000, 100))
}
