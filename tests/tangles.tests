import cyclebreaker { Edge, Plan, Tangle, cut_edges, cut_nodes, default_packing_limit, thorough }
import ./graphs { Graph, Mode, Spread }
import ./helpers { edge, node, protected }
import ./model

fn three_tangles() -> List<Edge<Text>> {
  [
    edge("a", "b", 3),
    edge("b", "a", 7),
    edge("b", "c", 1),
    edge("c", "d", 2),
    edge("d", "c", 5),
    edge("e", "e", 4),
    edge("e", "f", 1),
  ]
}

test "each tangle has its nodes, cuts, cost, bound and mark" {
  plan = cut_edges(three_tangles())
  expect plan.cuts.map(cut => cut.index) == [0, 3, 5] and plan.is_lightest
  expect plan.tangles == [
    Tangle { nodes: ["a", "b"], cut_positions: [0], cost: 3, lower_bound: 3, is_lightest: true },
    Tangle { nodes: ["c", "d"], cut_positions: [1], cost: 2, lower_bound: 2, is_lightest: true },
    Tangle { nodes: ["e"], cut_positions: [2], cost: 4, lower_bound: 4, is_lightest: true },
  ]
}

test "without a packing, the bounds are 0 and nothing is marked" {
  plan = cut_edges(three_tangles(), packing_limit: 0)
  expect plan.tangles.map(tangle => tangle.cost) == [3, 2, 4] and not plan.is_lightest
  expect plan.tangles.all(tangle => tangle.lower_bound == 0 and not tangle.is_lightest)
}

test "a graph without loops has no tangles, and its plan is marked" {
  plan = cut_edges([edge("a", "b"), edge("b", "c")])
  expect plan.tangles == [] and plan.is_lightest
}

test "tangles go by their own first edges, and their nodes by first mention or by the list" {
  edges = [edge("b", "y"), edge("x", "y"), edge("a", "b"), protected("b", "a"), edge("y", "x")]
  expect cut_edges(edges).tangles.map(tangle => tangle.nodes) == [["y", "x"], ["b", "a"]]

  plan =
    cut_nodes([node("a"), node("b"), node("x"), node("y")], edges[..3] + [edge("b", "a"), edges[4]])
  expect plan.tangles.map(tangle => tangle.nodes) == [["x", "y"], ["a", "b"]]
  expect plan.tangles.map(tangle => tangle.cut_positions) == [[1], [0]]
}

// The least that it costs to break the loops among these nodes.
fn minimum_within(mode: Mode, graph: Graph, group: [Int]) -> Int? {
  // A protected edge keeps its ends even if it leaves the tangle.
  var nodes = copy graph.nodes
  for edit each_node in nodes {
    each_node.is_protected = model.must_stay(each_node, graph.edges)
  }

  model.minimum(mode, Graph { nodes, edges: model.edges_within(graph.edges, group) })
}

fn check_tangles(mode: Mode, graph: Graph, plan: Plan<Int>) {
  names = match mode {
    :edges => Set.of(graph.edges.flat_map(edge => [edge.from, edge.to])).keys()
    :nodes => graph.nodes.map(node => node.name)
  }

  expect plan.tangles.map(tangle => tangle.nodes) == model.tangles(names, graph.edges)
  expect plan.is_lightest == plan.tangles.all(tangle => tangle.is_lightest)
  expect plan.cuts.size == plan.tangles.sum(tangle => tangle.cut_positions.size)
  expect plan.cost == plan.tangles.sum(tangle => tangle.cost)
  expect plan.lower_bound == plan.tangles.sum(tangle => tangle.lower_bound)

  for tangle in plan.tangles {
    own = plan.cuts.filter(cut => tangle.nodes.has(graph.edges[cut.restores[0]].to))
    expect tangle.cut_positions.map(position => plan.cuts[position]) == own
    expect tangle.cost == own.sum(cut => match mode {
      :edges => graph.edges[cut.index].weight
      :nodes => graph.nodes[cut.index].weight
    })

    loops = plan.packing.filter(packed => tangle.nodes.has(graph.edges[packed.edges[0]].to))
    expect tangle.lower_bound == loops.sum(packed => packed.amount)
    if tangle.is_lightest {
      expect minimum_within(mode, graph, tangle.nodes) == tangle.cost
    }
  }
}

test "tangles match the model, and effort decides their marks" (
  seed: u64,
  spread: Spread,
  mode: Mode,
  limit: u8?,
) {
  check_drawn(mode, graphs.clusters(seed, spread), limit)
}

test "so they do with many parallel edges" (seed: u64, spread: Spread, mode: Mode, limit: u8?) {
  var graph = graphs.protected_graph(seed, spread)
  graph.edges.truncate(12)  // The model of tangles takes cubic time.
  check_drawn(mode, graphs.thickened(seed, graph, spread), limit)
}

fn check_drawn(mode: Mode, graph: Graph, limit: u8?) {
  plan = mode.plan(graph, limit else default_packing_limit) catch :protected_loop(_)
      | :pinned_loop(_) {
    return
  }

  check_tangles(mode, graph, plan)
  expect plan.tangles.all(tangle => tangle.is_lightest == (tangle.cost == tangle.lower_bound))

  searched = mode.plan(graph, limit else default_packing_limit, thorough)
  check_tangles(mode, graph, searched)
  expect searched.is_lightest
}

test "thorough effort marks them all without a packing, and changes nothing else" {
  plan = cut_edges(three_tangles(), packing_limit: 0, effort: thorough)
  expect plan.cuts == cut_edges(three_tangles()).cuts and plan.is_lightest
  expect plan.tangles.all(tangle => tangle.lower_bound == 0 and tangle.is_lightest)
}
