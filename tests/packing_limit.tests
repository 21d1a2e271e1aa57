// What a packing limit changes. Above all, none may give a heavier plan than a limit of 0 at the
// same effort.
import cyclebreaker { Edge, Effort, cut_edges, cut_nodes, default_packing_limit, thorough }
import random
import ../bench/shapes { chains }
import ./graphs { Graph, Mode, Spread }
import ./helpers { edge, node }

fn link(ends: Str, weight: Size = 1) -> Edge<Text> { edge(ends[..1], ends[1..], weight) }

test "the packing stops at its limit, which weakens the bound" {
  edges = [edge("a", "b", 3), edge("b", "a", 7), edge("b", "c", 9), edge("c", "b", 4)]
  (packing_limit, bound) = each((0, 0), (3, 3), (4, 7))
  plan = cut_edges(edges, packing_limit)
  expect plan.lower_bound == bound and plan.cuts == cut_edges(edges).cuts
}

// Each tangle's cost, bound and mark.
fn two_tangles_at(limit: Size, effort: Effort) -> List<(Int, Int, Bool)> {
  edges = [
    link("ab", 300),
    link("ad", 2),
    link("de", 2),
    link("ea", 100),
    link("ce", 200),
    link("bc"),
    link("xy", 5),
    link("yx", 7),
  ]

  cut_edges(edges, limit, effort).tangles
    .map(tangle => (tangle.cost, tangle.lower_bound, tangle.is_lightest))
}

test "a tangle that uses up the limit can leave another heavier, until there's effort" {
  expect two_tangles_at(each(9, default_packing_limit), 0) == [(3, 3, true), (5, 5, true)]
  expect two_tangles_at(2, 0) == [(100, 0, false), (5, 5, true)]
  expect two_tangles_at(2, thorough) == [(3, 0, true), (5, 5, true)]
}

test "a node that weighs 0 doesn't let the packing make the plan heavier" {
  nodes = [
    node("a", 9),
    node("b", 4),
    node("c", 8),
    node("d", 0),
    node("e", 9),
    node("f", 4),
    node("g", 8),
    node("h", 8),
  ]

  edges = "cb ch ac ec fd da eh ga cf be hg he".words().map(ends => link(ends))
  expect cut_nodes(nodes, edges, packing_limit: 0).cost == 12
  expect cut_nodes(nodes, edges).cost == 12
}

test "nor does an edge that weighs 0" {
  edges = [
    link("eb", 4),
    link("ca", 8),
    link("eg", 5),
    link("df", 5),
    link("cg", 1),
    link("fc", 1),
    link("ab", 9),
    link("gd", 2),
    link("cf", 0),
    link("fb", 1),
    link("bd", 5),
    link("de", 8),
  ]

  expect cut_edges(edges, packing_limit: 0).cost == 7
  expect cut_edges(edges).cost == 7
}

// Each tangle is held to the rule, so that a gain in one can't hide a loss in another.
fn check_no_heavier(mode: Mode, graph: Graph, effort: Effort, limits: [Size]) {
  unpacked = mode.plan(graph, 0, effort) catch :protected_loop(_) | :pinned_loop(_) { return }
  for limit in limits {
    plan = mode.plan(graph, limit, effort)
    expect plan.cost <= unpacked.cost
    for at, tangle in plan.tangles { expect tangle.cost <= unpacked.tangles[at].cost }
  }
}

test "no limit is heavier than 0 on 1,000 graphs of 400 edges with weights from 0 to 9" {
  set_time_limit(120s)
  mode = each(Mode.all)
  effort = each(0, 1_000_000)
  var rng = random.new(7)
  for _ in 0..1_000 {
    var graph = graphs.random_graph(edit rng, 100, 400, :equal)
    for edit each_node in graph.nodes { each_node.weight = rng.below(10) }
    for edit each_edge in graph.edges { each_edge.weight = rng.below(10) }
    check_no_heavier(mode, graph, effort, [80, default_packing_limit])
  }
}

// From half the weights to one in twenty are 0, and the rest have from many ties to none.
fn drawn_graph(edit rng: random.Rng) -> Graph {
  node_count = 20 + rng.below(80)
  var graph = graphs.random_graph(edit rng, node_count, node_count * (2 + rng.below(4)), :equal)
  (zero_odds, top) = (2 + rng.below(19), 1 << rng.below(20))
  for edit each_node in graph.nodes {
    each_node.weight = if rng.below(zero_odds) == 0 { 0 } else { 1 + rng.below(top) }
  }

  for edit each_edge in graph.edges {
    each_edge.weight = if rng.below(zero_odds) == 0 { 0 } else { 1 + rng.below(top) }
    each_edge.is_protected = rng.below(50) == 0
  }

  graph
}

test "no limit is heavier than 0, whatever the weights, protections and effort" (seed: u64) {
  var rng = random.new(seed)
  graph = drawn_graph(edit rng)
  limits: List<Size> = [rng.below(10), rng.below(500), default_packing_limit]
  for mode in Mode.all {
    for effort in [0, rng.below(3_000_000)] { check_no_heavier(mode, graph, effort, limits) }
  }
}

test "nor where a limit stops the packing partway through many parallel edges" (
  seed: u64,
  mode: Mode,
) {
  var rng = random.new(seed)
  graph = graphs.thickened(seed, drawn_graph(edit rng), :logarithmic)
  check_no_heavier(mode, graph, rng.below(2) * 1_000_000, [rng.below(5_000), default_packing_limit])
}

test "nor on chains, whose loops may be too long for the search to keep" (seed: u64, mode: Mode) {
  var rng = random.new(seed)
  (nodes, edges) = chains(seed, 60 + rng.below(100))
  graph = Graph { nodes, edges }
  check_no_heavier(mode, graph, rng.below(2) * 1_000_000, [rng.below(3_000), default_packing_limit])
}

test "nor where a small limit stops it early" (seed: u64, spread: Spread, limit: u8) {
  var rng = random.new(seed)
  graph = graphs.random_graph(edit rng, 20, 60, spread)
  for mode in Mode.all {
    expect mode.plan(graph, limit).cost <= mode.plan(graph, 0).cost
  }
}

test "nor where the effort runs out in one of two parts" (seed: u64, spread: Spread, mode: Mode) {
  var rng = random.new(seed)
  graph = graphs.two_parts(edit rng, spread)
  check_no_heavier(mode, graph, rng.below(3_000_000), [default_packing_limit])
}
