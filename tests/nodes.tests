import cyclebreaker { Cut, Edge, Effort, Node, Plan, Weight, cut_nodes, nodes_of, thorough }
import ./graphs { Spread }
import ./helpers { edge, node, protected }
import ./model { Sketch }

// Two loops that share the node "hub".
fn bow_tie() -> List<Edge<Text>> {
  [edge("a", "hub"), edge("hub", "a"), edge("b", "hub"), edge("hub", "b")]
}

expect nodes_of(bow_tie()) == [node("a"), node("hub"), node("b")]
expect cut_nodes<Text>([], []).cuts == []
expect cut_nodes(nodes_of(bow_tie()), bow_tie(), packing_limit: 0).lower_bound == 0

test "one node can break several loops" {
  plan = cut_nodes(nodes_of(bow_tie()), bow_tie())
  expect plan.cuts == [Cut { index: 1, restores: [1, 0] }]
  expect plan.cost == 1 and plan.lower_bound == 1 and plan.order.sorted() == ["a", "b"]
}

test "a node that's heavy or protected stays" {
  hub = each(node("hub", 9), Node { ..node("hub"), is_protected: true })
  plan = cut_nodes([node("a"), node("b"), hub, node("alone")], bow_tie())
  expect plan.cuts.map(cut => cut.index) == [0, 1] and plan.order.sorted() == ["alone", "hub"]
}

test "both ends of a protected edge stay" {
  edges = bow_tie() + [each(protected("hub", "c"), protected("c", "hub"))]
  expect cut_nodes(nodes_of(edges), edges).order.sorted() == ["c", "hub"]
}

test "a loop whose nodes all have to stay is refused, and one of protected edges comes first" {
  edges = [protected("a", "b"), edge("b", "a"), protected("c", "d"), protected("d", "c")]
  expect cut_nodes(nodes_of(edges), edges[..3]) fails :pinned_loop([0, 1])
  expect cut_nodes(nodes_of(edges), edges) fails :protected_loop([2, 3])
}

test "each node has to be listed once" {
  expect cut_nodes([node("a"), node("b"), node("a")], []) fails :duplicate_node(2)
  expect cut_nodes([node("a"), node("hub")], bow_tie()) fails :unknown_node(2)
  expect cut_nodes([node("a")], [edge("a", "b")]) fails :unknown_node(0)
}

test "the nodes' weights may add up to the largest Int, and the edges' don't count" {
  most = Int.max_value()
  edges = [edge("a", "a", most), edge("b", "b", most)]
  expect cut_nodes([node("a", most - 1), node("b")], edges).cost == most
  expect cut_nodes([node("a", most), node("b")], edges) fails :too_heavy
}

test "a repeated node is the first reason given, then an unknown one, the weights and a loop" {
  nodes = [node("a"), node("b", Int.max_value()), node("c"), node("a")]
  edges = [protected("a", "a"), edge("a", "d")]
  expect cut_nodes(nodes, edges) fails :duplicate_node(3)
  expect cut_nodes(nodes[..3], edges) fails :unknown_node(1)
  expect cut_nodes(nodes[..3], edges[..1]) fails :too_heavy
  expect cut_nodes(nodes[..2], edges[..1]) fails :protected_loop([0])
}

// The packing fits within the weights, and no other loop would.
fn check_packing(nodes: [Node<Int>], edges: [Edge<Int>], plan: Plan<Int>) {
  expect plan.lower_bound == plan.packing.sum(packed => packed.amount)
  expect plan.packing.all(packed => packed.amount > 0 and model.is_loop(edges, packed.edges))

  var full = List<Size>()
  for index, each_node in nodes {
    if model.must_stay(each_node, edges) { continue }
    through = plan.packing.filter(packed => packed.edges.any(step => edges[step].to == index))
    load = through.sum(packed => packed.amount)
    expect load <= each_node.weight
    if load == each_node.weight { full.push(index) }
  }

  expect not model.has_loop(model.without_nodes(edges, full))
}

fn removable_weights(nodes: [Node<Int>], edges: [Edge<Int>]) -> List<Weight> {
  nodes.filter(node => not model.must_stay(node, edges)).map(node => node.weight)
}

fn check_against_model(nodes: [Node<Int>], edges: [Edge<Int>]) {
  for effort in [0, thorough] { check_at_effort(nodes, edges, effort) }
}

fn check_at_effort(nodes: [Node<Int>], edges: [Edge<Int>], effort: Effort) {
  if model.overflows(removable_weights(nodes, edges)) {
    expect cut_nodes(nodes, edges, effort: effort) fails :too_heavy
    return
  }

  plan = cut_nodes(nodes, edges, effort: effort) catch refusal {
    expect model.least_node_cost(nodes, edges) is none
    if model.has_loop(edges.filter(edge => edge.is_protected)) {
      :protected_loop(steps) = refusal else panic("refused because {refusal}")
      expect model.is_loop(edges, steps) and steps.all(step => edges[step].is_protected)
    } else {
      :pinned_loop(steps) = refusal else panic("refused because {refusal}")
      expect model.is_loop(edges, steps)
      expect steps.all(step => model.must_stay(nodes[edges[step].to], edges))
    }

    return
  }

  removed = plan.cuts.map(cut => cut.index)
  left = model.without_nodes(edges, removed)
  expect not model.has_loop(left)
  expect removed.is_sorted() and removed.all(index => not model.must_stay(nodes[index], edges))
  expect plan.cost == removed.sum(index => nodes[index].weight)

  for cut in plan.cuts {
    others = removed.filter(index => index != cut.index)
    expect model.is_loop(edges, cut.restores) and edges[cut.restores[0]].from == cut.index
    expect model.has_loop(model.without_nodes(cut.restores.map(step => edges[step]), others))
  }

  minimum = model.least_node_cost(nodes, edges)
  expect minimum is some(least) and plan.lower_bound <= least <= plan.cost
  if plan.is_lightest { expect minimum == plan.cost } else { expect effort < thorough }
  check_packing(nodes, edges, plan)
  expect model.is_near_its_bound(plan)

  expect (plan.order + removed.map(index => Int(index))).sorted() == nodes.map(node => node.name)
  expect left.all(edge => model.points_forward(edge, plan.order))
}

fn five_nodes(weight_of: fn(Int) -> Weight) -> List<Node<Int>> {
  List.filled_by(5, name => Node<Int> {
    name,
    weight: weight_of(name),
    is_protected: weight_of(name) == 2,
  })
}

// A few protected edges are enough to pin most of five nodes, so each graph is also tried without.
fn with_and_without_protection(sketches: [Sketch]) -> List<List<Edge<Int>>> {
  edges = model.edges_from(sketches)
  [edges, edges.map(edge => Edge { ..edge, is_protected: false })]
}

test "any small graph's plan keeps the rules" (sketches: List<Sketch>, weights: [u8; 5]) {
  for edges in with_and_without_protection(sketches) {
    check_against_model(five_nodes(name => weights[name]), edges)
  }
}

test "a plan for 6 to 10 nodes keeps the rules" (seed: u64, spread: Spread) {
  graph = graphs.protected_graph(seed, spread)
  check_against_model(graph.nodes, graph.edges)
}

test "a plan for many parallel edges keeps the rules" (seed: u64, spread: Spread) {
  graph = graphs.thickened(seed, graphs.protected_graph(seed, spread), spread)
  check_against_model(graph.nodes, graph.edges)
}

test "weights of any size keep the rules, or are too heavy" (
  sketches: List<Sketch>,
  weights: [Weight; 5],
) {
  for edges in with_and_without_protection(sketches) {
    check_against_model(five_nodes(name => weights[name]), edges)
  }
}

test "weights that add up to the largest Int keep the rules, and one more is too heavy" (
  sketches: List<Sketch>,
  small: [u8; 5],
) {
  for edges in with_and_without_protection(sketches) {
    var nodes = five_nodes(name => small[name])
    var weights = model.stretched(removable_weights(nodes, edges))
    for edit node in nodes {
      node.weight = if model.must_stay(node, edges) { Int.max_value() } else { weights.remove(0) }
    }

    check_against_model(nodes, edges)
    check_against_model(nodes + [Node { name: 5, weight: 1 }], edges)
  }
}

test "the weights of the edges, and of nodes that have to stay, change nothing" (
  sketches: List<Sketch>,
  weights: [u8; 5],
  weight: Weight,
) {
  for edges in with_and_without_protection(sketches) {
    nodes = five_nodes(name => weights[name])
    plan = cut_nodes(nodes, edges) catch :protected_loop(_) | :pinned_loop(_) { continue }
    reweighed =
      nodes.map(node => if model.must_stay(node, edges) { Node { ..node, weight } } else { node })
    expect cut_nodes(reweighed, edges.map(edge => Edge { ..edge, weight })) == plan
  }
}
