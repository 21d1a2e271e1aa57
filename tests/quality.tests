// The rules alone would let the cuts be heavy and the bound be 0. These tests hold both to what was
// measured, with no slack, since the same input always gives the same plan. README.md quotes these
// figures, so when the search improves, record the new ones in both places.
import cyclebreaker { Edge, Node, Weight, cut_edges, cut_nodes, nodes_of }
import random
import ./graphs { Graph, Mode, Spread }
import ./model

// Totals over 1,000 graphs. `lightest` counts the plans that cost the minimum, and `worst` is the
// highest cost of one plan, in percent of its minimum.
table Small | mode: Mode | spread: Spread | minimum: Int | cost: Int | bound: Int | lightest: Int
    | worst: Int {
  equal_edges       | :edges | :equal       | 2_646   | 2_653   | 2_635   | 994   | 134
  even_edges        | :edges | :even        | 976_980 | 977_598 | 973_013 | 994   | 109
  logarithmic_edges | :edges | :logarithmic | 121_578 | 121_588 | 121_389 | 998   | 104
  equal_nodes       | :nodes | :equal       | 1_613   | 1_613   | 1_501   | 1_000 | 100
  even_nodes        | :nodes | :even        | 564_579 | 568_155 | 548_370 | 981   | 140
  logarithmic_nodes | :nodes | :logarithmic | 72_862  | 73_069  | 72_344  | 999   | 143
}

test "on 6 to 10 nodes, plans and bounds are as near the true minimum as they were" {
  recorded = each(Small.all)
  var rng = random.new(7), minimum = 0, cost = 0, bound = 0, lightest = 0
  for _ in 0..1_000 {
    graph = graphs.small_graph(edit rng, recorded.spread)
    plan = recorded.mode.plan(graph)
    least = model.minimum(recorded.mode, graph) else panic("nothing is protected")
    expect plan.cost * 100 <= least * recorded.worst

    minimum += least
    cost += plan.cost
    bound += plan.lower_bound
    if plan.cost == least { lightest += 1 }
  }

  expect minimum == recorded.minimum  // Or else these aren't the graphs that were measured.
  expect cost <= recorded.cost and bound >= recorded.bound and lightest >= recorded.lightest
}

test "with weights under 10 on tiny graphs, costs and bounds add up to within 3% of the minimums" {
  var rng = random.new(7)
  mode = each(Mode.all)
  (node_count, edge_count) = if mode is :edges { (4, 10) } else { (8, 20) }
  var cost = 0, least = 0, bound = 0
  for _ in 0..60 {
    nodes = graphs.light_nodes(edit rng, 8)
    graph = Graph { nodes, edges: graphs.light_edges(edit rng, node_count, edge_count, 0) }
    plan = mode.plan(graph)
    cost += plan.cost
    bound += plan.lower_bound
    least += model.minimum(mode, graph) else panic("nothing is protected")
  }

  expect cost * 100 <= least * 103 and bound * 100 >= least * 97
}

// One graph of 4,000 edges for each row, and its cost and bound in each mode.
table Medium         | node_count: Size | spread: Spread | edges: (Int, Int)  | nodes: (Int, Int) {
  sparse_equal       | 1_000            | :equal         | (598, 302)         | (233, 102)
  sparse_even        | 1_000            | :even          | (192_833, 113_141) | (77_401, 41_492)
  sparse_logarithmic | 1_000            | :logarithmic   | (12_870, 7_385)    | (4_820, 3_262)
  dense_equal        | 100              | :equal         | (1_518, 1_270)     | (86, 47)
  dense_even         | 100              | :even          | (706_499, 592_210) | (40_380, 24_252)
  dense_logarithmic  | 100              | :logarithmic   | (159_897, 123_706) | (10_106, 7_061)
}

test "on 4,000 edges, plans are no heavier than they were, and bounds no lower" {
  recorded = each(Medium.all)
  mode = each(Mode.all)
  (cost, bound) = if mode is :edges { recorded.edges } else { recorded.nodes }
  var rng = random.new(7)
  plan = mode.plan(graphs.random_graph(edit rng, recorded.node_count, 4_000, recorded.spread))
  expect plan.cost <= cost and plan.lower_bound >= bound
}

// In the next three graphs, no move of a single node gets from the heavy cut to the light ones.
test "a lone loop loses its lightest edge" {
  weights: List<Weight> = [1, 500, 100, 1_000]
  ring = List.filled_by(4, from => Edge<Int> { from, to: (from + 1) % 4, weight: weights[from] })
  expect cut_edges(ring).cost == 1
}

test "a ring loses its lightest node, even if another's edges are repeated" {
  weights: List<Weight> = [100, 1_000, 1, 1_000]
  nodes = List.filled_by(4, name => Node<Int> { name, weight: weights[name] })
  var edges = List.filled_by(4, from => Edge<Int> { from, to: (from + 1) % 4 })
  edges += List.filled(10, edges[0]) + List.filled(10, edges[3])
  expect cut_nodes(nodes, edges).cost == 1
}

test "two loops each lose a light edge, rather than the heavy one that they share" {
  heavy: Size = each(100, 1_000_000)
  edges: List<Edge<Int>> = [
    Edge { from: 0, to: 1, weight: 3 * heavy },
    Edge { from: 0, to: 3, weight: 2 },
    Edge { from: 3, to: 4, weight: 2 },
    Edge { from: 4, to: 0, weight: heavy },
    Edge { from: 2, to: 4, weight: 2 * heavy },
    Edge { from: 1, to: 2, weight: 1 },
  ]

  plan = cut_edges(edges)
  expect model.least_edge_cost(edges) == 3
  expect plan.cost == 3 and plan.lower_bound == 3
}

test "a long ring loses only its lightest edge, or one node" {
  edges = List.filled_by(20_000, node => Edge<Int> {
    from: node,
    to: (node + 1) % 20_000,
    weight: 1 + (node - 777).abs(),
  })

  plan = cut_edges(edges)
  expect plan.cuts.map(cut => (cut.index, cut.restores.size)) == [(777, 20_000)]
  expect plan.lower_bound == 1 and cut_nodes(nodes_of(edges), edges).cost == 1
}

// Here each move only opens up the next, so going over all the nodes each time takes quadratic
// time.
test "a long chain of ever heavier nodes is solved exactly" {
  nodes = List.filled_by(20_000, name => Node<Int> { name, weight: 1_000_000 + name })
  edges = nodes[1..].flat_map(node => {
    [
      Edge<Int> { from: node.name, to: node.name - 1 },
      Edge<Int> { from: node.name - 1, to: node.name },
    ]
  })

  plan = cut_nodes(nodes, edges)
  expect plan.cuts.size == 10_000 and plan.cost == plan.lower_bound
}

test "however much the weights differ, the cost is within a loop's length of the bound" (
  seed: u64,
) {
  var rng = random.new(seed)
  node_count = 4 + rng.below(40)
  var graph =
    graphs.random_graph(edit rng, node_count, node_count + rng.below(2 * node_count), :equal)
  for edit node in graph.nodes { node.weight = graphs.wild_weight(edit rng) }
  for edit edge in graph.edges { edge.weight = graphs.wild_weight(edit rng) }
  for mode in Mode.all { expect model.is_near_its_bound(mode.plan(graph)) }
}

// The loops all pass through the protected node 0, and share nothing else.
test "loops that share nothing removable each lose their lightest part" (seed: u64) {
  var rng = random.new(seed), by_edge = 0, by_node = 0
  var graph = Graph { nodes: [Node { name: 0, is_protected: true }], edges: [] }
  for _ in 0..1 + rng.below(5) {
    nodes = List.filled_by(1 + rng.below(8), at => Node<Int> {
      name: graph.nodes.size + at,
      weight: graphs.wild_weight(edit rng),
    })

    edges = List.filled_by(nodes.size + 1, at => Edge<Int> {
      from: nodes.get(at - 1)?.name else 0,
      to: nodes.get(at)?.name else 0,
      weight: graphs.wild_weight(edit rng),
    })

    by_node += nodes.map(node => node.weight).min() else panic("a loop has a node")
    by_edge += edges.map(edge => edge.weight).min() else panic("a loop has an edge")
    graph.nodes += nodes
    graph.edges += edges
  }

  rng.shuffle(edit graph.edges)
  expect Mode.edges.plan(graph).cost == by_edge and Mode.nodes.plan(graph).cost == by_node
}
