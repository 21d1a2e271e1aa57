// The terms in which the package's claims are stated. They speak only of the caller's own edges,
// and share nothing with the solver. `removed` is a list of positions in the input.
import ./cyclebreaker { Cut, Edge, Node }

// Each edge ends where the next begins, and the last ends where the first begins.
pub spec fn is_loop<N: Key + Owned>(edges: [Edge<N>], steps: [Size]) -> Bool {
  steps.size > 0
    and (every step in steps { step < edges.size })
    and (every at in 1..steps.size { edges[steps[at - 1]].to == edges[steps[at]].from })
    and edges[steps[steps.size - 1]].to == edges[steps[0]].from
}

pub spec fn is_protected_loop<N: Key + Owned>(edges: [Edge<N>], steps: [Size]) -> Bool {
  is_loop(edges, steps) and (every step in steps { edges[step].is_protected })
}

// The positions that a plan removes.
pub spec fn removed_by(cuts: [Cut]) -> [Size] { cuts.map(cut => cut.index) }

pub spec fn are_in_order(cuts: [Cut]) -> Bool {
  every at in 1..cuts.size { cuts[at - 1].index < cuts[at].index }
}

// No protected edge is removed, and every loop loses an edge.
pub spec fn is_edge_solution<N: Key + Owned>(edges: [Edge<N>], removed: [Size]) -> Bool {
  (every index in removed { index < edges.size and not edges[index].is_protected })
    and (every steps: List<Size> {
      if is_loop(edges, steps) {
        any step in steps { removed.has(step) }
      }
    })
}

// The cut edge is the first of its loop, and the rest of that loop remains.
pub spec fn is_needed_edge<N: Key + Owned>(edges: [Edge<N>], removed: [Size], cut: Cut) -> Bool {
  is_loop(edges, cut.restores)
    and cut.restores[0] == cut.index
    and (every at in 1..cut.restores.size { not removed.has(cut.restores[at]) })
}

pub spec fn edge_cost<N: Key + Owned>(edges: [Edge<N>], removed: [Size]) -> Int {
  removed.sum(index => if index < edges.size { edges[index].weight } else { 0 })
}

// The node is protected, or removing it would take a protected edge along.
pub spec fn must_stay<N: Key + Owned>(node: Node<N>, edges: [Edge<N>]) -> Bool {
  node.is_protected
    or (any edge in edges {
      edge.is_protected and (edge.from == node.name or edge.to == node.name)
    })
}

// Every node on this loop has to stay. The nodes on a loop are the ones that its edges leave.
pub spec fn is_pinned_loop<N: Key + Owned>(
  nodes: [Node<N>],
  edges: [Edge<N>],
  steps: [Size],
) -> Bool {
  is_loop(edges, steps)
    and (every step in steps {
      every node in nodes {
        if node.name == edges[step].from { must_stay(node, edges) }
      }
    })
}

pub spec fn removes_name<N: Key + Owned>(nodes: [Node<N>], removed: [Size], name: N) -> Bool {
  any index in removed { index < nodes.size and nodes[index].name == name }
}

// No node that has to stay is removed, and every loop loses a node.
pub spec fn is_node_solution<N: Key + Owned>(
  nodes: [Node<N>],
  edges: [Edge<N>],
  removed: [Size],
) -> Bool {
  (every index in removed { index < nodes.size and not must_stay(nodes[index], edges) })
    and (every steps: List<Size> {
      if is_loop(edges, steps) {
        any step in steps { removes_name(nodes, removed, edges[step].from) }
      }
    })
}

// The cut node is the first on its loop, and the other nodes on that loop remain.
pub spec fn is_needed_node<N: Key + Owned>(
  nodes: [Node<N>],
  edges: [Edge<N>],
  removed: [Size],
  cut: Cut,
) -> Bool {
  is_loop(edges, cut.restores)
    and cut.index < nodes.size
    and edges[cut.restores[0]].from == nodes[cut.index].name
    and (every at in 1..cut.restores.size {
      not removes_name(nodes, removed, edges[cut.restores[at]].from)
    })
}

pub spec fn node_cost<N: Key + Owned>(nodes: [Node<N>], removed: [Size]) -> Int {
  removed.sum(index => if index < nodes.size { nodes[index].weight } else { 0 })
}
