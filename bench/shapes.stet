// Graphs of several shapes, for the benchmarks and the tests.
import cyclebreaker { Edge, Node }
import random

// Any node may lead to any other, which is the slowest shape for its size.
pub fn random_edges(node_count: Size, edge_count: Size, max_weight: Size) -> List<Edge<Int>> {
  var rng = random.new(1)
  List.filled_by(edge_count, _ => Edge<Int> {
    from: rng.below(node_count),
    to: rng.below(node_count),
    weight: 1 + rng.below(max_weight),
  })
}

// Like a code base: edges lead to nearby lower layers, apart from one in fifty.
pub fn layers(node_count: Size, edge_count: Size) -> List<Edge<Int>> {
  var rng = random.new(2)
  List.filled_by(edge_count, _ => {
    low = rng.below(node_count - 200)
    high = low + 1 + rng.below(200)
    (from, to) = if rng.below(50) == 0 { (low, high) } else { (high, low) }
    Edge<Int> { from, to, weight: 1 + rng.below(20) }
  })
}

// Each node has an edge to and from the one that `partner` gives.
pub fn two_way(node_count: Size, partner: fn(Int) -> Int) -> List<Edge<Int>> {
  var edges = List<Edge<Int>>()
  for node in 1..node_count {
    edges.push(Edge { from: node, to: partner(node), weight: 1 + node % 7 })
    edges.push(Edge { from: partner(node), to: node, weight: 1 + node % 5 })
  }

  edges
}

pub fn ring(node_count: Size) -> List<Edge<Int>> {
  List.filled_by(node_count, node => Edge<Int> {
    from: node,
    to: (node + 1) % node_count,
    weight: node_count - node,
  })
}

// Each of 2 to 4 hubs leads to the next, and to some others. Each such link is about `width`
// parallel edges, or as many paths through a node of their own, or one edge that weighs as much.
pub fn hubs(seed: u64, width: Size) -> List<Edge<Int>> {
  var rng = random.new(seed), edges = List<Edge<Int>>()
  hub_count = 2 + rng.below(3)
  for link in 0..hub_count + rng.below(4) {
    from = link % hub_count
    to = (from + 1 + if link < hub_count { 0 } else { rng.below(hub_count - 1) }) % hub_count
    count = width / 2 + rng.below(width)
    match rng.below(5) {
      0 => edges.push(Edge { from, to, weight: count })
      1 | 2 => edges.grow_by(count, Edge { from, to })
      else => {
        for _ in 0..count {
          between = hub_count + edges.size
          edges += [Edge { from, to: between }, Edge { from: between, to }]
        }
      }
    }
  }

  if rng.below(2) == 0 { rng.shuffle(edit edges) }
  edges
}

// Each node has three edges out, and there's no good place to cut. The names start at 100.
pub fn knot(node_count: Size) -> List<Edge<Int>> {
  var edges = List<Edge<Int>>()
  for v in 0..node_count {
    for to in [v + 1, 7 * v + 3, 13 * v + 5] {
      edges.push(Edge { from: 100 + v, to: 100 + to % node_count })
    }
  }

  edges
}

// A season in which each pair of teams has met once.
pub fn league(team_count: Size) -> List<Edge<Int>> {
  var edges = List<Edge<Int>>()
  for a in 0..team_count {
    for b in a + 1..team_count {
      (from, to) = if (a * b + 5 * a + b) % 7 < 4 { (a, b) } else { (b, a) }
      edges.push(Edge { from, to, weight: 1 + (a + b) % 4 })
    }
  }

  edges
}

pub fn turned_round(edges: [Edge<Int>]) -> List<Edge<Int>> {
  edges.map(edge => Edge { ..edge, from: edge.to, to: edge.from })
}

// Each step of a protected chain leads to the same step of another chain, and one edge leads back.
// Cutting all those rungs would be a heavy plan with very long loops.
pub fn ladder(length: Size) -> List<Edge<Int>> {
  var edges = List<Edge<Int>>()
  for at in 0..length - 1 {
    edges.push(Edge { from: at, to: at + 1, is_protected: true })
  }

  for at in length..2 * length - 1 { edges.push(Edge { from: at, to: at + 1, weight: 2 }) }
  for at in 0..length { edges.push(Edge { from: at, to: length + at }) }
  edges + [Edge { from: 2 * length - 1, to: 0 }]
}

// Each node of a two-way chain is also on a long loop, through the whole of another chain.
pub fn detour(length: Size) -> List<Edge<Int>> {
  var edges = List<Edge<Int>>()
  for at in 0..length - 1 {
    edges += [Edge { from: at, to: at + 1 }, Edge { from: at + 1, to: at }]
  }

  for at in length..2 * length - 1 { edges.push(Edge { from: at, to: at + 1 }) }
  for at in 0..length {
    edges += [Edge { from: at, to: length }, Edge { from: 2 * length - 1, to: at }]
  }

  edges
}

// A chain of ever heavier edges, whose nodes all lead back to the first.
pub fn rising_chain(length: Size) -> List<Edge<Int>> {
  List.filled_by(length, at => rising(at, at + 1)) + List.filled_by(length, at => rising(at + 1, 0))
}

// A ring of ever heavier edges, whose nodes each have an edge to and from the node 0.
pub fn rising_wheel(length: Size) -> List<Edge<Int>> {
  var edges = List<Edge<Int>>()
  for node in 1..=length {
    edges += [rising(node, node % length + 1), rising(node, 0), rising(0, node)]
  }

  edges
}

fn rising(from: Size, to: Size) -> Edge<Int> { Edge { from, to, weight: from + 1 } }

// A ring with many parallel edges of different weights at each step.
pub fn thick_ring(node_count: Size, edge_count: Size) -> List<Edge<Int>> {
  List.filled_by(edge_count, at => Edge<Int> {
    from: at % node_count,
    to: (at + 1) % node_count,
    weight: 1 + at * at % 997,
  })
}

// How the weights run along a chain, or along the edges that join two.
type Slope = ones | twos | rising | falling | uneven | heavy | zero | protected

fn Slope.weight(self, at: Size, length: Size) -> Size {
  match self {
    :ones | :protected => 1
    :twos => 2
    :rising => 1 + at
    :falling => length - at
    :uneven => at * at % 997 % 10
    :heavy => length * length
    :zero => 0
  }
}

// Protected edges only lead to higher numbers, so they have no loop.
fn Slope.edge(self, from: Int, to: Int, at: Size, length: Size) -> Edge<Int> {
  Edge { from, to, weight: @weight(at, length), is_protected: self is :protected and from < to }
}

// One to three chains, some of them two-way. Each leads to the next and maybe to another, from each
// of its nodes or its last, and to the same step or the first. The seed alone decides the shape.
pub fn chains(seed: u64, length: Size) -> (List<Node<Int>>, List<Edge<Int>>) {
  var rng = random.new(seed), nodes = List<Node<Int>>(), edges = List<Edge<Int>>()
  count = 1 + rng.below(3)
  for chain in 0..count {
    first = chain * length
    along = Slope.all[rng.below(Slope.all.size)]
    by_node = Slope.all[rng.below(Slope.all.size - 1)]
    is_two_way = rng.below(4) == 0
    for at in 0..length {
      name = first + at
      nodes.push(Node { name, weight: by_node.weight(at, length) })
      if at > 0 { edges.push(along.edge(name - 1, name, at, length)) }
      if at > 0 and is_two_way { edges.push(along.edge(name, name - 1, at, length)) }
    }

    for join in 0..1 + rng.below(2) {
      other = length * if join == 0 { (chain + 1) % count } else { rng.below(count) }
      across = Slope.all[rng.below(Slope.all.size)]
      (is_from_last, is_to_first) = (rng.chance(0.5), rng.chance(0.5))
      for at in 0..if is_from_last and is_to_first { 1 } else { length } {
        from = first + if is_from_last { length - 1 } else { at }
        to = other + if is_to_first { 0 } else { at }
        edges.push(across.edge(from, to, at, length))
      }
    }
  }

  (is_shuffled, is_turned) = (rng.below(4) == 0, rng.chance(0.5))
  if is_shuffled { rng.shuffle(edit edges) }
  (nodes, if is_turned { turned_round(edges) } else { edges })
}
