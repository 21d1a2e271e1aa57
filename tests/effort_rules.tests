// The rules that hold at any effort, wherever it runs out.
import cyclebreaker { Cut, Effort, Plan, Tangle, cut_edges, default_packing_limit, thorough }
import random
import ./graphs { Graph, Mode, Spread }
import ./helpers { edge, protected }
import ./model

test "at any effort, a graph without loops is marked and a protected loop is refused" {
  effort = each(0, 1, thorough, Int.max_value())
  plan = cut_edges([edge("a", "b"), edge("b", "c")], effort: effort)
  expect plan.tangles == [] and plan.is_lightest
  expect cut_edges(
    [protected("a", "b"), protected("b", "a")],
    effort: effort,
  ) fails :protected_loop([0, 1])
}

fn cuts_of(plan: Plan<Int>, tangle: Tangle<Int>) -> List<Cut> {
  tangle.cut_positions.map(position => plan.cuts[position])
}

fn check_no_worse(less: Plan<Int>, more: Plan<Int>) {
  expect more.cost <= less.cost and (more.is_lightest or not less.is_lightest)
  expect more.packing == less.packing and more.lower_bound == less.lower_bound
  expect more.tangles.size == less.tangles.size
  for index, before in less.tangles {
    after = more.tangles[index]
    expect after.nodes == before.nodes and after.lower_bound == before.lower_bound
    expect after.cost < before.cost or cuts_of(more, after) == cuts_of(less, before)
    if before.is_lightest { expect after.is_lightest and after.cost == before.cost }
    if after.cost == after.lower_bound { expect after.is_lightest }
  }
}

// Compares the plans for one graph as the effort rises, so that it runs out at every kind of step.
test "more effort changes a tangle only for lighter cuts or a mark" (
  seed: u64,
  spread: Spread,
  mode: Mode,
  limit: u8?,
) {
  var rng = random.new(seed)
  graph = graphs.two_parts(edit rng, spread)
  packing_limit: Size = limit else default_packing_limit
  var less = mode.plan(graph, packing_limit) catch :pinned_loop(_) { return }
  var effort: Effort = 1
  while effort < 5_000_000 {
    more = mode.plan(graph, packing_limit, effort)
    check_no_worse(less, more)
    less = more
    effort = max(effort, 10_000) * (2 + rng.below(2)) + rng.below(10_000)
  }
}

test "at any effort, the plan repeats" (seed: u64, spread: Spread, mode: Mode) {
  var rng = random.new(seed)
  graph = graphs.two_parts(edit rng, spread)
  effort = rng.below(3_000_000)
  plan = mode.plan(graph, effort: effort) catch :pinned_loop(_) { return }
  expect plan == mode.plan(graph, effort: effort)
}

test "at any effort, the weights that are ignored change nothing" (seed: u64, mode: Mode) {
  var rng = random.new(seed)
  var graph = graphs.two_parts(edit rng, :even)
  graph.nodes[0].is_protected = true
  effort = rng.below(3_000_000)
  plan = mode.plan(graph, effort: effort) catch :pinned_loop(_) { return }

  graph.nodes[0].weight = Int.max_value()
  for edit each_edge in graph.edges {
    if each_edge.is_protected or mode is :nodes { each_edge.weight = Int.max_value() }
  }

  expect mode.plan(graph, effort: effort) == plan
}

test "weights that add up to the largest Int can be searched" (
  seed: u64,
  spread: Spread,
  mode: Mode,
) {
  var rng = random.new(seed)
  var graph = graphs.random_graph(edit rng, 30, 100, spread)
  for at, weight in model.stretched(graph.nodes.map(node => node.weight)) {
    graph.nodes[at].weight = weight
  }

  for at, weight in model.stretched(graph.edges.map(each_edge => each_edge.weight)) {
    graph.edges[at].weight = weight
  }

  check_no_worse(mode.plan(graph), mode.plan(graph, effort: 3_000_000))
}
