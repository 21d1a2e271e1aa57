// Random graphs that a seed repeats. Their nodes are named 0, 1, 2…
import cyclebreaker {
  Edge, Effort, Node, Plan, Weight, cut_edges, cut_nodes, default_packing_limit,
}
import random

// Every weight is 1, or they're from 1 to 1,000 and spread evenly, or evenly by their logarithm.
pub type Spread = equal | even | logarithmic

pub fn Spread.draw(self, edit rng: random.Rng) -> Weight {
  match self {
    :equal => 1
    :even => 1 + rng.below(1_000)
    :logarithmic => F64(1_001).pow(rng.float()).to_int_clamped(1, 1_000)
  }
}

pub data Graph { nodes: List<Node<Int>>, edges: List<Edge<Int>> }

pub type Mode = edges | nodes

pub fn Mode.plan(
  self,
  graph: Graph,
  packing_limit: Size = default_packing_limit,
  effort: Effort = 0,
  leaders: [Int] = [],
) -> Plan<Int> {
  match self {
    :edges => cut_edges(graph.edges, packing_limit, effort, leaders)
    :nodes => cut_nodes(graph.nodes, graph.edges, packing_limit, effort, leaders)
  }
}

// Any node may lead to any other. There are no self-loops, which every plan gets right.
pub fn random_graph(
  edit rng: random.Rng,
  node_count: Size,
  edge_count: Size,
  spread: Spread,
) -> Graph {
  nodes = List.filled_by(node_count, name => Node<Int> { name, weight: spread.draw(edit rng) })
  edges = List.filled_by(edge_count, _ => {
    from = rng.below(node_count)
    to = (from + 1 + rng.below(node_count - 1)) % node_count
    Edge<Int> { from, to, weight: spread.draw(edit rng) }
  })

  Graph { nodes, edges }
}

// A graph of 6 to 10 nodes, with one to three times as many edges.
pub fn small_graph(edit rng: random.Rng, spread: Spread) -> Graph {
  node_count = 6 + rng.below(5)
  edge_count = node_count + rng.below(2 * node_count + 1)
  random_graph(edit rng, node_count, edge_count, spread)
}

// Weights from 0 to 2^40, so that one wrong cut can outweigh all the right ones.
pub fn wild_weight(edit rng: random.Rng) -> Weight { rng.below(1 << rng.below(41)) }

// A small graph in which about one node in ten is protected, and one edge in twenty.
pub fn protected_graph(seed: u64, spread: Spread) -> Graph {
  var rng = random.new(seed)
  var graph = small_graph(edit rng, spread)
  for edit node in graph.nodes { node.is_protected = rng.below(10) == 0 }
  for edit edge in graph.edges { edge.is_protected = rng.below(20) == 0 }
  graph
}

// Ten nodes in up to three clusters, each with edges of its own and a few to later clusters. Some
// nodes and edges are protected or weigh nothing, and some edges are self-loops.
pub fn clusters(seed: u64, spread: Spread) -> Graph {
  var rng = random.new(seed)
  count = 1 + rng.below(3)
  cluster_of = List.filled_by(10, _ => rng.below(count))
  var graph = random_graph(edit rng, 10, 10 + rng.below(40), spread)
  for edit node in graph.nodes {
    node.is_protected = rng.below(12) == 0
    if rng.below(12) == 0 { node.weight = 0 }
  }

  for edit edge in graph.edges {
    edge.is_protected = rng.below(30) == 0
    if rng.below(12) == 0 { edge.weight = 0 }
    if rng.below(30) == 0 { edge.to = edge.from }
  }

  graph.edges.retain(edge => cluster_of[edge.from] <= cluster_of[edge.to])
  graph
}

// Repeats each edge up to 20 times, in a shuffled order. The copies have weights of their own, and
// some weigh nothing.
pub fn thickened(seed: u64, graph: Graph, spread: Spread) -> Graph {
  var rng = random.new(seed), edges = copy graph.edges
  for edge in graph.edges {
    for _ in 0..rng.below(20) {
      weight = if rng.below(8) == 0 { 0 } else { spread.draw(edit rng) }
      edges.push(Edge { from: edge.from, to: edge.to, weight })
    }
  }

  rng.shuffle(edit edges)
  Graph { nodes: graph.nodes, edges }
}

// Two random graphs side by side, from small enough for a table to too hard for an effort of some
// millions. Some edges are parallel, and some are protected.
pub fn two_parts(edit rng: random.Rng, spread: Spread) -> Graph {
  var graph = Graph { nodes: [], edges: [] }
  for _ in 0..2 {
    first = graph.nodes.size
    node_count = 5 + rng.below(50)
    part = random_graph(edit rng, node_count, node_count * (2 + rng.below(4)), spread)
    for node in part.nodes { graph.nodes.push(Node { ..node, name: first + node.name }) }
    for edge in part.edges {
      is_protected = edge.from == 0 and rng.below(2) == 0
      graph.edges.push(Edge { ..edge, from: first + edge.from, to: first + edge.to, is_protected })
    }
  }

  rng.shuffle(edit graph.edges)
  graph
}

// Edges that weigh 0 to 9, with self-loops among them. Protected ones only lead to higher numbers,
// so they have no loop.
pub fn light_edges(
  edit rng: random.Rng,
  node_count: Size,
  edge_count: Size,
  protected_in_100: Int,
) -> List<Edge<Int>> {
  List.filled_by(edge_count, _ => {
    from = rng.below(node_count)
    to = rng.below(node_count)
    is_protected = from < to and rng.below(100) < protected_in_100
    Edge<Int> { from, to, weight: rng.below(10), is_protected }
  })
}

pub fn light_nodes(edit rng: random.Rng, count: Size) -> List<Node<Int>> {
  List.filled_by(count, name => Node<Int> { name, weight: rng.below(10) })
}
