import cyclebreaker { Cut, Edge, Effort, Plan, Weight, cut_edges, names_along, thorough }
import ./graphs { Spread }
import ./helpers { edge, protected }
import ./model { Sketch }

fn cut_indexes(edges: [Edge<Text>]) -> List<Size> { cut_edges(edges).cuts.map(cut => cut.index) }

expect cut_indexes([]) == []
expect cut_indexes([edge("a", "a")]) == [0]
expect cut_indexes([edge("a", "b", 5), edge("b", "a", 2)]) == [1]
expect cut_indexes([edge("a", "b", 0), edge("b", "a", 1)]) == [0]
expect cut_indexes([edge("a", "b", 5), protected("b", "a")]) == [0]
expect names_along([edge("a", "b"), edge("b", "a")], [1, 0]) == ["b", "a", "b"]
expect names_along([edge("a", "a")], []) == []

test "a graph without loops is only sorted" {
  plan = cut_edges([edge("b", "c"), edge("a", "b"), edge("a", "c")])
  expect plan.cuts == [] and plan.cost == 0 and plan.order == ["a", "b", "c"]
}

test "each cut comes with the loop that it would restore" {
  plan = cut_edges([edge("a", "b", 4), edge("b", "c", 4), edge("c", "a"), edge("b", "a", 2)])
  expect plan.cuts == [Cut { index: 2, restores: [2, 0, 1] }, Cut { index: 3, restores: [3, 0] }]
}

test "edges that weigh nothing still aren't cut needlessly" {
  expect cut_indexes([edge("a", "b", 0), edge("c", "a", 0), edge("b", "c", 0)]).size == 1
}

test "parallel edges are weighed together" {
  expect cut_indexes([edge("a", "b", 2), edge("a", "b", 2), edge("b", "a", 3)]) == [2]
  expect cut_indexes([edge("a", "b", 2), edge("a", "b", 2), edge("b", "a", 5)]) == [0, 1]
}

test "a loop of protected edges is the reason for refusing" {
  expect cut_edges([protected("a", "a")]) fails :protected_loop([0])
  expect cut_edges([
    edge("a", "b"),
    protected("a", "b"),
    protected("b", "a"),
  ]) fails :protected_loop([1, 2])
}

test "weights may add up to the largest Int, not counting protected ones" {
  most = Int.max_value()
  expect cut_edges([edge("a", "a", most - 1), edge("b", "b", 1)]).cost == most
  expect cut_edges([edge("a", "a", most), edge("b", "b", 1)]) fails :too_heavy
  expect cut_edges([edge("a", "b", most), Edge { ..protected("b", "a"), weight: most }]).cost
    == most
}

test "loops that share nothing each add to the bound" {
  plan = cut_edges([edge("a", "b", 3), edge("b", "a", 7), edge("b", "c", 9), edge("c", "b", 4)])
  expect plan.cost == 7 and plan.lower_bound == 7
  expect plan.packing.map(packed => (packed.edges, packed.amount)) == [([0, 1], 3), ([3, 2], 4)]
}

test "any number of loops may share a protected edge" {
  plan = cut_edges([protected("a", "b"), edge("b", "a", 3), edge("b", "a", 4)])
  expect plan.cost == 7 and plan.lower_bound == 7
}

// The packing fits within the weights, and no other loop would.
fn check_packing(edges: [Edge<Int>], plan: Plan<Int>) {
  expect plan.lower_bound == plan.packing.sum(packed => packed.amount)
  expect plan.packing.all(packed => packed.amount > 0 and model.is_loop(edges, packed.edges))

  var with_room = List<Edge<Int>>()
  for index, edge in edges {
    load = plan.packing.filter(packed => packed.edges.has(index)).sum(packed => packed.amount)
    if edge.is_protected or load < edge.weight {
      with_room.push(edge)
    } else {
      expect load == edge.weight
    }
  }

  expect not model.has_loop(with_room)
}

fn check_against_model(edges: [Edge<Int>]) {
  for effort in [0, thorough] { check_at_effort(edges, effort) }
}

fn check_at_effort(edges: [Edge<Int>], effort: Effort) {
  if model.overflows(edges.filter(edge => not edge.is_protected).map(edge => edge.weight)) {
    expect cut_edges(edges, effort: effort) fails :too_heavy
    return
  }

  plan = cut_edges(edges, effort: effort) catch refusal {
    :protected_loop(steps) = refusal else panic("refused because {refusal}")
    expect model.is_loop(edges, steps) and steps.all(step => edges[step].is_protected)
    return
  }

  removed = plan.cuts.map(cut => cut.index)
  left = model.without_edges(edges, removed)
  expect not model.has_loop(left)
  expect removed.is_sorted() and removed.all(index => not edges[index].is_protected)
  expect plan.cost == removed.sum(index => edges[index].weight)

  for cut in plan.cuts {
    expect model.has_loop(left + [edges[cut.index]])
    expect model.is_loop(edges, cut.restores) and cut.restores[0] == cut.index
    expect cut.restores[1..].all(step => not removed.has(step))
  }

  minimum = if edges.size <= 11 {
    model.least_edge_cost(edges)
  } else {
    model.least_backward_weight(10, edges)
  }

  expect minimum is some(least) and plan.lower_bound <= least <= plan.cost
  if plan.is_lightest { expect minimum == plan.cost } else { expect effort < thorough }
  check_packing(edges, plan)
  expect model.is_near_its_bound(plan)

  names = Set.of(edges.flat_map(edge => [edge.from, edge.to]))
  expect plan.order.sorted() == names.keys().sorted()
  expect left.all(edge => model.points_forward(edge, plan.order))
  expect removed.all(index => not model.points_forward(edges[index], plan.order))
  expect not model.has_lighter_move(edges, plan)
}

test "any small graph's plan keeps the rules" (sketches: List<Sketch>) {
  check_against_model(model.edges_from(sketches))
}

test "a plan for 6 to 10 nodes keeps the rules" (seed: u64, spread: Spread) {
  check_against_model(graphs.protected_graph(seed, spread).edges)
}

test "a plan for many parallel edges keeps the rules" (seed: u64, spread: Spread) {
  check_against_model(graphs.thickened(seed, graphs.protected_graph(seed, spread), spread).edges)
}

test "weights of any size keep the rules, or are too heavy" (
  sketches: List<Sketch>,
  weights: [Weight; 10],
) {
  var edges = model.edges_from(sketches)
  for index in 0..edges.size { edges[index].weight = weights[index] }
  check_against_model(edges)
}

test "weights that add up to the largest Int keep the rules, and one more is too heavy" (
  sketches: List<Sketch>,
) {
  var edges = model.edges_from(sketches)
  var weights =
    model.stretched(edges.filter(edge => not edge.is_protected).map(edge => edge.weight))
  for edit edge in edges {
    edge.weight = if edge.is_protected { Int.max_value() } else { weights.remove(0) }
  }

  check_against_model(edges)
  check_against_model(edges + [Edge { from: 0, to: 1, weight: 1 }])
}

test "the weight of a protected edge changes nothing" (sketches: List<Sketch>, weight: Weight) {
  edges = model.edges_from(sketches)
  plan = cut_edges(edges) catch :protected_loop(_) { return }
  expect cut_edges(edges.map(edge => if edge.is_protected {
    Edge { ..edge, weight }
  } else {
    edge
  })) == plan
}
