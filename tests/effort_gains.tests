// What effort gains: the lighter cuts that it finds, and the tangles that it settles.
import cyclebreaker { Edge, Node, Plan, cut_edges, cut_nodes, thorough }
import random
import ../bench/shapes { knot, league }
import ./graphs { Graph, Mode, Spread }
import ./helpers { edge, figures, node, seven_edges }
import ./model

test "thorough effort finds lighter edges to cut" {
  edges = seven_edges()
  expect figures(cut_edges(edges)) == (13, 11, false)
  plan = cut_edges(edges, effort: thorough)
  expect figures(plan) == (11, 11, true) and plan.cuts.map(cut => cut.index) == [1, 2]
}

test "a league of 20 is settled above its bound" {
  expect figures(cut_edges(league(20))) == (115, 95, false)
  expect figures(cut_edges(league(20), effort: thorough)) == (113, 95, true)
}

test "a league of 20 is settled however many matches it has" {
  season = league(20)
  edges = List.filled_by(100 * season.size, at => season[at % season.size])
  plan = cut_edges(edges, packing_limit: 0, effort: thorough)
  expect figures(plan) == (11_300, 0, true)
}

test "thorough effort finds lighter nodes to remove, unless they're protected" {
  var nodes = [node("a", 9), node("b", 9), node("c", 2), node("d", 8)]
  edges = ["ab", "ac", "ba", "bd", "ca", "da", "db"].map(ends => edge(ends[..1], ends[1..]))
  quick = cut_nodes(nodes, edges)
  expect quick.tangles.map(tangle => tangle.nodes) == [["a", "b", "c", "d"]]
  expect figures(quick) == (17, 9, false) and quick.cuts.map(cut => cut.index) == [0, 3]

  plan = cut_nodes(nodes, edges, effort: thorough)
  expect figures(plan) == (11, 9, true) and plan.cuts.map(cut => cut.index) == [1, 2]

  nodes[1].is_protected = true
  kept = cut_nodes(nodes, edges, effort: thorough)
  expect kept.cost == 17 and kept.is_lightest and kept.cuts.map(cut => cut.index) == [0, 3]
}

// Adds a path between two nodes, through new nodes that are protected.
fn add_path(edit graph: Graph, from: Int, to: Int, length: Size) {
  var last = from
  for _ in 0..length {
    name = graph.nodes.size
    graph.nodes.push(Node { name, is_protected: true })
    graph.edges.push(Edge { from: last, to: name })
    last = name
  }

  graph.edges.push(Edge { from: last, to })
}

test "three nodes with long protected paths between them are settled as they were" {
  var graph = Graph { nodes: List.filled_by(3, name => Node<Int> { name }), edges: [] }
  for (from, to) in [(0, 1), (0, 2), (1, 0), (1, 2), (2, 0), (2, 1)] {
    add_path(edit graph, from, to, 100)
  }

  expect graph.nodes.size == 603 and graph.edges.size == 606
  quick = Mode.nodes.plan(graph)
  plan = Mode.nodes.plan(graph, effort: thorough)
  expect figures(quick) == (2, 1, false) and figures(plan) == (2, 1, true)
  expect plan.cuts == quick.cuts
}

test "thorough effort settles 20 nodes, however dense" (spread: Spread, seed: u64, mode: Mode) {
  var rng = random.new(seed)
  graph = graphs.random_graph(edit rng, 20, 30 + rng.below(500), spread)
  expect mode.plan(graph, packing_limit: 0, effort: thorough).is_lightest
}

// Node n becomes an edge from 2n to 2n + 1, so both graphs have the same minimum.
fn split_nodes(graph: Graph) -> List<Edge<Int>> {
  graph.nodes.map(node => Edge<Int> {
    from: 2 * node.name,
    to: 2 * node.name + 1,
    weight: node.weight,
    is_protected: node.is_protected,
  })
    + graph.edges.map(edge => Edge<Int> {
      from: 2 * edge.from + 1,
      to: 2 * edge.to,
      is_protected: true,
    })
}

test "thorough effort settles 16 items among protected paths" (spread: Spread, seed: u64) {
  var rng = random.new(seed)
  core = graphs.random_graph(edit rng, 16, 30 + rng.below(70), spread)
  var graph = Graph { nodes: core.nodes, edges: [] }
  for link in core.edges { add_path(edit graph, link.from, link.to, rng.below(5)) }

  least = Mode.nodes.plan(core, effort: thorough).cost
  by_node = Mode.nodes.plan(graph, packing_limit: 0, effort: thorough)
  by_edge = cut_edges(split_nodes(graph), packing_limit: 0, effort: thorough)
  expect figures(by_node) == (least, 0, true) and figures(by_edge) == (least, 0, true)
}

// Each edge leads to a new node and on from there. Both halves weigh what it did, and the node is
// too heavy to remove, so the minimums stay the same.
fn halved(graph: Graph) -> Graph {
  var longer = Graph { nodes: graph.nodes, edges: [] }
  for link in graph.edges {
    name = longer.nodes.size
    longer.nodes.push(Node { name, weight: 1_000_000 })
    longer.edges += [Edge { ..link, to: name }, Edge { ..link, from: name }]
  }

  longer
}

test "a tangle that's too large for the promise may still be settled" (
  spread: Spread,
  seed: u64,
  mode: Mode,
) {
  var rng = random.new(seed)
  graph = graphs.random_graph(edit rng, 10, 25, spread)
  plan = mode.plan(halved(graph), packing_limit: 0, effort: thorough)
  expect plan.is_lightest and model.minimum(mode, graph) == plan.cost
}

test "a long ring is settled without a packing" {
  edges = List.filled_by(20_000, from => Edge<Int> { from, to: (from + 1) % 20_000, weight: 5 })
  expect figures(cut_edges(edges, packing_limit: 0, effort: thorough)) == (5, 0, true)
}

test "a hard tangle gets lighter, and leaves the next its whole effort" {
  edges = knot(1_000) + league(20)
  quick = cut_edges(edges)
  plan = cut_edges(edges, effort: thorough / 10)
  expect plan.tangles[0].cost < quick.tangles[0].cost and not plan.tangles[0].is_lightest
  expect plan.tangles[1].cost == 113 and plan.tangles[1].is_lightest and not plan.is_lightest
}

test "a tangle that's far too large to settle gets lighter in both modes" {
  var rng = random.new(7)
  graph = graphs.random_graph(edit rng, 1_000, 4_000, each(Spread.all))
  mode = each(Mode.all)
  expect mode.plan(graph, effort: thorough / 20).cost < mode.plan(graph).cost
}

// The lightest cuts are the parallel edges, each of whose loops is the whole ring. The ordinary
// search cuts one heavier edge instead, unless it has a packing.
fn ring_with_bundle(length: Size, width: Size, is_rest_protected: Bool) -> List<Edge<Int>> {
  var edges = List.filled_by(length, from => Edge<Int> {
    from,
    to: (from + 1) % length,
    weight: width * if from == 1 { 5 } else if from == 2 { 2 } else { 10 },
    is_protected: is_rest_protected and 3 < from < length - 1,
  })

  edges[0].weight = 1
  edges + List.filled(width - 1, edges[0])
}

test "lighter cuts whose loops would take gigabytes are passed over, and there's no mark" {
  is_rest_protected = each(false, true)
  small = ring_with_bundle(100, 100, is_rest_protected)
  expect cut_edges(small, packing_limit: 0).cost == 200
  expect figures(cut_edges(small, packing_limit: 0, effort: thorough)) == (100, 0, true)

  large = ring_with_bundle(10_000, 50_000, is_rest_protected)
  expect figures(cut_edges(large, packing_limit: 0, effort: thorough / 10)) == (100_000, 0, false)
}
