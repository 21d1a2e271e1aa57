// The plan's order, on graphs that are too large for the model's minimum. Each call also checks its
// own plan, and panics if it's wrong.
import cyclebreaker { Node, cut_edges, cut_nodes }
import random
import ./graphs { Mode, Spread, light_edges, light_nodes }
import ./model

test "every remaining edge points forward, in both modes and from sparse graphs to dense" {
  var rng = random.new(u64(each(0..10)))
  edge_count = each(70, 150, 600)
  edges = light_edges(edit rng, 60, edge_count, each(0, 50))
  plan = cut_edges(edges)
  left = model.without_edges(edges, plan.cuts.map(cut => cut.index))
  expect left.all(edge => model.points_forward(edge, plan.order))

  // Every loop has an odd node, and none of those is protected.
  nodes = light_nodes(edit rng, 60).map(node => Node { ..node, is_protected: node.name % 4 == 0 })
  loose =
    light_edges(edit rng, 60, edge_count, 0).filter(edge => edge.from < edge.to or edge.to % 2 == 1)
  node_plan = cut_nodes(nodes, loose)
  node_left = model.without_nodes(loose, node_plan.cuts.map(cut => cut.index))
  expect node_left.all(edge => model.points_forward(edge, node_plan.order))
}

test "at any effort, no move of one node would lighten the edges that are cut" (
  seed: u64,
  spread: Spread,
) {
  var rng = random.new(seed)
  graph = graphs.random_graph(edit rng, 24, 100, spread)
  plan = Mode.edges.plan(graph, effort: rng.below(2_000_000))
  expect not model.has_lighter_move(graph.edges, plan)
  expect plan.cuts.all(cut => model.is_loop(graph.edges, cut.restores))
}
