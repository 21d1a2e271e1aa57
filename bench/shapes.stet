// Large graphs of several shapes, for the benchmark and for test/large.stet.
import cyclebreaker { Edge }
import random

// Any node may lead to any other, which is the slowest shape for its size.
pub fn tangle(node_count: Size, edge_count: Size, max_weight: Size) -> List<Edge<Int>> {
  var rng = random.new(1)
  List.filled_by(edge_count, _ => Edge<Int> {
    from: rng.below(node_count),
    to: rng.below(node_count),
    weight: 1 + rng.below(max_weight),
  })
}

// Like a code base: edges lead to nearby lower layers, apart from one in fifty.
pub fn layers(node_count: Size, edge_count: Size) -> List<Edge<Int>> {
  var rng = random.new(2)
  List.filled_by(edge_count, _ => {
    low = rng.below(node_count - 200)
    high = low + 1 + rng.below(200)
    (from, to) = if rng.below(50) == 0 { (low, high) } else { (high, low) }
    Edge<Int> { from, to, weight: 1 + rng.below(20) }
  })
}

// Each node has an edge to and from the one that `partner` gives.
pub fn two_way(node_count: Size, partner: fn(Int) -> Int) -> List<Edge<Int>> {
  var edges = List<Edge<Int>>()
  for node in 1..node_count {
    edges.push(Edge { from: node, to: partner(node), weight: 1 + node % 7 })
    edges.push(Edge { from: partner(node), to: node, weight: 1 + node % 5 })
  }

  edges
}

pub fn ring(node_count: Size) -> List<Edge<Int>> {
  List.filled_by(node_count, node => Edge<Int> {
    from: node,
    to: (node + 1) % node_count,
    weight: node_count - node,
  })
}
