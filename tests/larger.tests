// Graphs that are too large for the model. Each call checks its own plan, and panics if it's wrong.
import cyclebreaker { Edge, Node, cut_edges, cut_nodes, nodes_of }
import random
import ./graphs { Graph, Mode, light_edges, light_nodes }
import ./model

test "both modes find a plan for graphs from sparse to dense" {
  var rng = random.new(u64(each(0..10)))
  edge_count = each(70, 150, 600)
  edges = light_edges(edit rng, 60, edge_count, each(0, 50))
  plan = cut_edges(edges)
  left = model.without_edges(edges, plan.cuts.map(cut => cut.index))
  expect left.all(edge => model.points_forward(edge, plan.order))

  // Every loop has an odd node, and none of those is protected.
  nodes = light_nodes(edit rng, 60).map(node => Node { ..node, is_protected: node.name % 4 == 0 })
  loose =
    light_edges(edit rng, 60, edge_count, 0).filter(edge => edge.from < edge.to or edge.to % 2 == 1)
  node_plan = cut_nodes(nodes, loose)
  node_left = model.without_nodes(loose, node_plan.cuts.map(cut => cut.index))
  expect node_left.all(edge => model.points_forward(edge, node_plan.order))
}

test "a long ring loses only its lightest edge, or one node" {
  edges = List.filled_by(20_000, node => Edge<Int> {
    from: node,
    to: (node + 1) % 20_000,
    weight: 1 + (node - 777).abs(),
  })

  plan = cut_edges(edges)
  expect plan.cuts.map(cut => (cut.index, cut.restores.size)) == [(777, 20_000)]
  expect plan.lower_bound == 1 and cut_nodes(nodes_of(edges), edges).cost == 1
}

// Here each move only opens up the next, so going over all the nodes each time takes quadratic
// time.
test "a long chain of ever heavier nodes is solved exactly" {
  nodes = List.filled_by(20_000, name => Node<Int> { name, weight: 1_000_000 + name })
  edges = nodes[1..].flat_map(node => {
    [
      Edge<Int> { from: node.name, to: node.name - 1 },
      Edge<Int> { from: node.name - 1, to: node.name },
    ]
  })

  plan = cut_nodes(nodes, edges)
  expect plan.cuts.size == 10_000 and plan.cost == plan.lower_bound
}

// The rules alone would let the cuts be heavy and the bound be 0.
test "with weights under 10 on tiny graphs, costs and bounds add up to within 3% of the minimums" {
  var rng = random.new(7)
  mode = each(Mode.all)
  (node_count, edge_count) = if mode is :edges { (4, 10) } else { (8, 20) }
  var cost = 0, least = 0, bound = 0
  for _ in 0..60 {
    nodes = light_nodes(edit rng, 8)
    graph = Graph { nodes, edges: light_edges(edit rng, node_count, edge_count, 0) }
    plan = mode.plan(graph)
    cost += plan.cost
    bound += plan.lower_bound
    least += model.minimum(mode, graph) else panic("nothing is protected")
  }

  expect cost * 100 <= least * 103 and bound * 100 >= least * 97
}
