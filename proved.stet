// A generic function is only proved for the types that it's called with, so this file calls each of
// the package's with the kinds of name that callers use most.
import ./cyclebreaker { Edge, Effort, Loop, Node, Plan, Refusal }

// A name with several parts.
pub data Release { package: Text, version: Int }

// Naming leaders never changes what I give up, or what it costs.
fn leaders_keep_edge_cuts<N: Key + Copy + Owned>(
  edges: [Edge<N>],
  packing_limit: Size,
  effort: Effort,
  leaders: [N],
) -> Bool {
  claim if succeeds { result }

  plain = cyclebreaker.cut_edges(edges, packing_limit, effort)
  led = cyclebreaker.cut_edges(edges, packing_limit, effort, leaders)
  led.cuts == plain.cuts and led.cost == plain.cost
}

fn leaders_keep_node_cuts<N: Key + Copy + Owned>(
  nodes: [Node<N>],
  edges: [Edge<N>],
  packing_limit: Size,
  effort: Effort,
  leaders: [N],
) -> Bool {
  claim if succeeds { result }

  plain = cyclebreaker.cut_nodes(nodes, edges, packing_limit, effort)
  led = cyclebreaker.cut_nodes(nodes, edges, packing_limit, effort, leaders)
  led.cuts == plain.cuts and led.cost == plain.cost
}

fn call_each<N: Key + Copy + Owned>(
  nodes: [Node<N>],
  edges: [Edge<N>],
  steps: Loop,
  packing_limit: Size,
  effort: Effort,
  leaders: [N],
) {
  _ = cyclebreaker.cut_edges(edges, packing_limit, effort, leaders)
  _ = cyclebreaker.cut_nodes(nodes, edges, packing_limit, effort, leaders)
  _ = cyclebreaker.nodes_of(edges)
  _ = cyclebreaker.names_along(edges, steps)
  _ = leaders_keep_edge_cuts(edges, packing_limit, effort, leaders)
  _ = leaders_keep_node_cuts(nodes, edges, packing_limit, effort, leaders)
}

pub fn with_ints(
  nodes: [Node<Int>],
  edges: [Edge<Int>],
  steps: Loop,
  packing_limit: Size,
  effort: Effort,
  leaders: [Int],
) fails Refusal {
  call_each(nodes, edges, steps, packing_limit, effort, leaders)
}

pub fn with_texts(
  nodes: [Node<Text>],
  edges: [Edge<Text>],
  steps: Loop,
  packing_limit: Size,
  effort: Effort,
  leaders: [Text],
) fails Refusal {
  call_each(nodes, edges, steps, packing_limit, effort, leaders)
}

pub fn with_records(
  nodes: [Node<Release>],
  edges: [Edge<Release>],
  steps: Loop,
  packing_limit: Size,
  effort: Effort,
  leaders: [Release],
) fails Refusal {
  call_each(nodes, edges, steps, packing_limit, effort, leaders)
}
