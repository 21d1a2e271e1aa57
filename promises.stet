// The terms in which the package's claims are stated. They speak only of the caller's own edges,
// and share nothing with the solver. `removed` is a list of positions in the input.
import ./cyclebreaker { Cut, Edge, Node, PackedLoop, Plan, Tangle }

// Each edge ends where the next begins, and the last ends where the first begins.
pub spec fn is_loop<N: Key + Owned>(edges: [Edge<N>], steps: [Size]) -> Bool {
  steps.size > 0
    and (every step in steps { step < edges.size })
    and (every at in 1..steps.size { edges[steps[at - 1]].to == edges[steps[at]].from })
    and edges[steps[steps.size - 1]].to == edges[steps[0]].from
}

pub spec fn is_protected_loop<N: Key + Owned>(edges: [Edge<N>], steps: [Size]) -> Bool {
  is_loop(edges, steps) and (every step in steps { edges[step].is_protected })
}

// The positions that a plan removes.
pub spec fn removed_by(cuts: [Cut]) -> [Size] { cuts.map(cut => cut.index) }

pub spec fn are_in_order(cuts: [Cut]) -> Bool {
  every at in 1..cuts.size { cuts[at - 1].index < cuts[at].index }
}

// No protected edge is removed, and every loop loses an edge.
pub spec fn is_edge_solution<N: Key + Owned>(edges: [Edge<N>], removed: [Size]) -> Bool {
  (every index in removed { index < edges.size and not edges[index].is_protected })
    and (every steps: List<Size> {
      if is_loop(edges, steps) {
        any step in steps { removed.has(step) }
      }
    })
}

// The cut edge is the first of its loop, and the rest of that loop remains.
pub spec fn is_needed_edge<N: Key + Owned>(edges: [Edge<N>], removed: [Size], cut: Cut) -> Bool {
  is_loop(edges, cut.restores)
    and cut.restores[0] == cut.index
    and (every at in 1..cut.restores.size { not removed.has(cut.restores[at]) })
}

pub spec fn edge_cost<N: Key + Owned>(edges: [Edge<N>], removed: [Size]) -> Int {
  removed.sum(index => if index < edges.size { edges[index].weight } else { 0 })
}

// The node is protected, or removing it would take a protected edge along.
pub spec fn must_stay<N: Key + Owned>(node: Node<N>, edges: [Edge<N>]) -> Bool {
  node.is_protected
    or (any edge in edges {
      edge.is_protected and (edge.from == node.name or edge.to == node.name)
    })
}

// Every node on this loop has to stay. The nodes on a loop are the ones that its edges leave.
pub spec fn is_pinned_loop<N: Key + Owned>(
  nodes: [Node<N>],
  edges: [Edge<N>],
  steps: [Size],
) -> Bool {
  is_loop(edges, steps)
    and (every step in steps {
      every node in nodes {
        if node.name == edges[step].from { must_stay(node, edges) }
      }
    })
}

pub spec fn removes_name<N: Key + Owned>(nodes: [Node<N>], removed: [Size], name: N) -> Bool {
  any index in removed { index < nodes.size and nodes[index].name == name }
}

// No node that has to stay is removed, and every loop loses a node.
pub spec fn is_node_solution<N: Key + Owned>(
  nodes: [Node<N>],
  edges: [Edge<N>],
  removed: [Size],
) -> Bool {
  (every index in removed { index < nodes.size and not must_stay(nodes[index], edges) })
    and (every steps: List<Size> {
      if is_loop(edges, steps) {
        any step in steps { removes_name(nodes, removed, edges[step].from) }
      }
    })
}

// The cut node is the first on its loop, and the other nodes on that loop remain.
pub spec fn is_needed_node<N: Key + Owned>(
  nodes: [Node<N>],
  edges: [Edge<N>],
  removed: [Size],
  cut: Cut,
) -> Bool {
  is_loop(edges, cut.restores)
    and cut.index < nodes.size
    and edges[cut.restores[0]].from == nodes[cut.index].name
    and (every at in 1..cut.restores.size {
      not removes_name(nodes, removed, edges[cut.restores[at]].from)
    })
}

pub spec fn node_cost<N: Key + Owned>(nodes: [Node<N>], removed: [Size]) -> Int {
  removed.sum(index => if index < nodes.size { nodes[index].weight } else { 0 })
}

// The limit that README.md gives. The solver has its own constant, so a change to that is noticed.
pub spec fn is_too_many(count: Int) -> Bool { count > 1 << 30 }

pub spec fn is_mentioned<N: Key + Owned>(edges: [Edge<N>], name: N) -> Bool {
  any edge in edges { edge.from == name or edge.to == name }
}

// `names` has each node that the edges mention once, and nothing else.
pub spec fn lists_each_end<N: Key + Owned>(edges: [Edge<N>], names: [N]) -> Bool {
  has_no_repeat(names)
    and (every name in names { is_mentioned(edges, name) })
    and (every edge in edges { names.has(edge.from) and names.has(edge.to) })
}

pub spec fn has_no_repeat<N: Key + Owned>(names: [N]) -> Bool {
  every later in 0..names.size {
    every earlier in 0..later { names[earlier] != names[later] }
  }
}

pub spec fn has_too_many_ends<N: Key + Owned>(edges: [Edge<N>]) -> Bool {
  any names: List<N> { lists_each_end(edges, names) and is_too_many(names.size) }
}

pub spec fn are_edges_too_heavy<N: Key + Owned>(edges: [Edge<N>]) -> Bool {
  edges.sum(edge => if edge.is_protected { 0 } else { edge.weight }) > Int.max_value()
}

pub spec fn are_nodes_too_heavy<N: Key + Owned>(nodes: [Node<N>], edges: [Edge<N>]) -> Bool {
  nodes.sum(node => if must_stay(node, edges) { 0 } else { node.weight }) > Int.max_value()
}

// The node at `index` has the name of an earlier one.
pub spec fn is_duplicate<N: Key + Owned>(nodes: [Node<N>], index: Int) -> Bool {
  0 <= index < nodes.size and (any earlier in 0..index { nodes[earlier].name == nodes[index].name })
}

pub spec fn is_listed<N: Key + Owned>(nodes: [Node<N>], name: N) -> Bool {
  any node in nodes { node.name == name }
}

pub spec fn has_unknown_end<N: Key + Owned>(nodes: [Node<N>], edge: Edge<N>) -> Bool {
  not is_listed(nodes, edge.from) or not is_listed(nodes, edge.to)
}

pub spec fn are_well_listed<N: Key + Owned>(nodes: [Node<N>], edges: [Edge<N>]) -> Bool {
  (every index in 0..nodes.size { not is_duplicate(nodes, index) })
    and (every edge in edges { not has_unknown_end(nodes, edge) })
}

pub spec fn points_forward<N: Key + Owned>(edge: Edge<N>, order: [N]) -> Bool {
  any later in 0..order.size {
    any earlier in 0..later { order[earlier] == edge.from and order[later] == edge.to }
  }
}

// Every node is listed once, and the edges that remain are exactly those that point forward.
pub spec fn is_edge_order<N: Key + Owned>(edges: [Edge<N>], removed: [Size], order: [N]) -> Bool {
  lists_each_end(edges, order)
    and (every index, edge in edges { points_forward(edge, order) == not removed.has(index) })
}

// Just the nodes that remain are listed, once each, and every edge between them points forward.
pub spec fn is_node_order<N: Key + Owned>(
  nodes: [Node<N>],
  edges: [Edge<N>],
  removed: [Size],
  order: [N],
) -> Bool {
  has_no_repeat(order)
    and (every name in order { is_listed(nodes, name) })
    and (every index, node in nodes { order.has(node.name) == not removed.has(index) })
    and (every edge in edges {
      if order.has(edge.from) and order.has(edge.to) { points_forward(edge, order) }
    })
}

// The loops are real, and their amounts add up to the bound.
pub spec fn adds_up_to<N: Key + Owned>(
  edges: [Edge<N>],
  packing: [PackedLoop],
  bound: Int,
) -> Bool {
  (every packed in packing { is_loop(edges, packed.edges) })
    and bound == packing.sum(packed => packed.amount)
}

// The amounts of the loops that follow the edge at `index`.
pub spec fn edge_load(packing: [PackedLoop], index: Size) -> Int {
  packing.sum(packed => packed.edges.sum(step => if step == index { packed.amount } else { 0 }))
}

pub spec fn fits_edges<N: Key + Owned>(edges: [Edge<N>], packing: [PackedLoop]) -> Bool {
  every index, edge in edges {
    edge.is_protected or edge_load(packing, index) <= edge.weight
  }
}

// The amounts of the loops that pass through the node with this name.
pub spec fn node_load<N: Key + Owned>(edges: [Edge<N>], packing: [PackedLoop], name: N) -> Int {
  packing.sum(packed => packed.edges.sum(step => if step < edges.size and edges[step].from == name {
    packed.amount
  } else {
    0
  }))
}

pub spec fn fits_nodes<N: Key + Owned>(
  nodes: [Node<N>],
  edges: [Edge<N>],
  packing: [PackedLoop],
) -> Bool {
  every node in nodes {
    must_stay(node, edges) or node_load(edges, packing, node.name) <= node.weight
  }
}

pub spec fn total_length(packing: [PackedLoop]) -> Int { packing.sum(packed => packed.edges.size) }

// The positions that one tangle's cuts remove.
pub spec fn removed_in<N: Key + Owned>(cuts: [Cut], tangle: Tangle<N>) -> [Size] {
  tangle.cut_positions.map(position => if position < cuts.size { cuts[position].index } else { 0 })
}

// Every cut is in exactly one tangle, and the tangles' costs and bounds add up to the plan's.
pub spec fn is_split_by_tangle<N: Key + Owned>(plan: Plan<N>) -> Bool {
  (every position in 0..plan.cuts.size {
    plan.tangles.sum(tangle => tangle.cut_positions.count(listed => listed == position)) == 1
  })
    and (every tangle in plan.tangles {
      every position in tangle.cut_positions { position < plan.cuts.size }
    })
    and plan.cost == plan.tangles.sum(tangle => tangle.cost)
    and plan.lower_bound == plan.tangles.sum(tangle => tangle.lower_bound)
}

// The plan is marked exactly when all its tangles are. One whose cost equals its bound is marked,
// and at effort 0 no other is.
pub spec fn is_marked_for<N: Key + Owned>(plan: Plan<N>, effort: Int) -> Bool {
  plan.is_lightest == plan.tangles.all(tangle => tangle.is_lightest)
    and (every tangle in plan.tangles {
      (tangle.is_lightest or tangle.cost != tangle.lower_bound)
        and (effort > 0 or tangle.is_lightest == (tangle.cost == tangle.lower_bound))
    })
}
