// Proves that what holds of the numbered graph holds of the caller's own.
import ./cyclebreaker { Cut, Edge, Effort, Node, PackedLoop, Plan, Tangle }
import ./promises
import ./solver/accounts
import ./solver/bound
import ./solver/puzzle { Arc, Puzzle }
import ./solver/solve
import ./solver/verify

// One arc leads to another exactly when their edges do.
pub spec fn join_alike<N: Key + Owned>(edges: [Edge<N>], arcs: [Arc]) -> Bool {
  arcs.size == edges.size
    and (every i in 0..edges.size {
      every j in 0..edges.size {
        (arcs[i].to == arcs[j].from) == (edges[i].to == edges[j].from)
      }
    })
}

pub spec fn stands_for_edges<N: Key + Owned>(edges: [Edge<N>], puzzle: Puzzle) -> Bool {
  puzzle.mode is :edges
    and join_alike(edges, puzzle.arcs)
    and (every i, edge in edges {
      puzzle.items[i].weight == edge.weight and puzzle.items[i].is_protected == edge.is_protected
    })
}

proof fn loops_agree<N: Key + Owned>(edges: [Edge<N>], puzzle: Puzzle) {
  require join_alike(edges, puzzle.arcs)
  claim every steps: List<Size> {
    promises.is_loop(edges, steps) == verify.is_loop(puzzle, steps)
  }
}

pub proof fn edge_terms_agree<N: Key + Owned>(edges: [Edge<N>], puzzle: Puzzle) {
  require stands_for_edges(edges, puzzle)
  claim promises.are_edges_too_heavy(edges) == (solve.total_stake(puzzle) > Int.max_value())
  claim every steps: List<Size> {
    promises.is_protected_loop(edges, steps) == verify.is_stuck(puzzle, steps)
  }

  claim every removed: List<Size> {
    promises.edge_cost(edges, removed) == verify.weight_of(puzzle, removed)
  }

  claim every removed: List<Size> {
    promises.is_edge_solution(edges, removed)
      == (verify.may_remove(puzzle, removed) and verify.breaks_every_loop(puzzle, removed))
  }

  claim every removed: List<Size> {
    every cut: Cut {
      if verify.is_needed(puzzle, removed, cut) { promises.is_needed_edge(edges, removed, cut) }
    }
  }
}

// Each end of an edge has the number of its position in `names`.
pub spec fn is_numbered_by<N: Key + Owned>(edges: [Edge<N>], names: [N], puzzle: Puzzle) -> Bool {
  puzzle.node_count == names.size
    and puzzle.arcs.size == edges.size
    and (every i, edge in edges {
      names[puzzle.arcs[i].from] == edge.from and names[puzzle.arcs[i].to] == edge.to
    })
}

// `named` is `order` with each number replaced by its name.
pub spec fn is_naming_of<N: Key + Owned>(named: [N], order: [Size], names: [N]) -> Bool {
  named.size == order.size
    and (every at, node in order { node < names.size and named[at] == names[node] })
}

pub proof fn edge_orders_agree<N: Key + Owned>(
  edges: [Edge<N>],
  names: [N],
  puzzle: Puzzle,
  removed: [Size],
  order: [Size],
  named: [N],
) {
  require promises.lists_each_end(edges, names), is_numbered_by(edges, names, puzzle)
  require puzzle.mode is :edges, verify.is_right_order(puzzle, removed, order)
  require is_naming_of(named, order, names)
  claim promises.is_edge_order(edges, removed, named)

  prove every arc in puzzle.arcs { order.has(arc.from) and order.has(arc.to) }
  prove every i, edge in edges {
    if promises.points_forward(edge, named) { not removed.has(i) }
  }

  prove every i, edge in edges { promises.points_forward(edge, named) or removed.has(i) }
}

pub spec fn are_names_of<N: Key + Owned>(nodes: [Node<N>], names: Set<N>) -> Bool {
  names.size == nodes.size and (every n, node in nodes { names.key_at(n) == node.name })
}

// Each node's number is its position in `nodes`.
pub spec fn number_alike<N: Key + Owned>(nodes: [Node<N>], edges: [Edge<N>], arcs: [Arc]) -> Bool {
  arcs.size == edges.size
    and (every i, edge in edges {
      every n, node in nodes {
        (arcs[i].from == n) == (edge.from == node.name)
          and (arcs[i].to == n) == (edge.to == node.name)
      }
    })
}

pub spec fn stands_for_nodes<N: Key + Owned>(
  nodes: [Node<N>],
  edges: [Edge<N>],
  puzzle: Puzzle,
) -> Bool {
  puzzle.mode is :nodes
    and puzzle.node_count == nodes.size
    and join_alike(edges, puzzle.arcs)
    and number_alike(nodes, edges, puzzle.arcs)
    and (every n, node in nodes {
      puzzle.items[n].weight == node.weight
        and puzzle.items[n].is_protected == promises.must_stay(node, edges)
    })
}

pub proof fn node_terms_agree<N: Key + Owned>(nodes: [Node<N>], edges: [Edge<N>], puzzle: Puzzle) {
  require stands_for_nodes(nodes, edges, puzzle)
  claim promises.are_nodes_too_heavy(nodes, edges) == (solve.total_stake(puzzle) > Int.max_value())
  claim every steps: List<Size> {
    if verify.is_stuck(puzzle, steps) { promises.is_pinned_loop(nodes, edges, steps) }
  }

  claim every removed: List<Size> {
    promises.node_cost(nodes, removed) == verify.weight_of(puzzle, removed)
  }

  claim every removed: List<Size> {
    promises.is_node_solution(nodes, edges, removed)
      == (verify.may_remove(puzzle, removed) and verify.breaks_every_loop(puzzle, removed))
  }

  claim every removed: List<Size> {
    every cut: Cut {
      if verify.is_needed(puzzle, removed, cut) {
        promises.is_needed_node(nodes, edges, removed, cut)
      }
    }
  }

  loops_agree(edges, puzzle)
  prove every removed: List<Size> {
    every i, edge in edges {
      promises.removes_name(nodes, removed, edge.from) == verify.takes_out(puzzle, removed, i)
    }
  }
}

pub proof fn node_orders_agree<N: Key + Owned>(
  nodes: [Node<N>],
  edges: [Edge<N>],
  puzzle: Puzzle,
  removed: [Size],
  order: [Size],
  named: [N],
) {
  require promises.are_well_listed(nodes, edges), number_alike(nodes, edges, puzzle.arcs)
  require puzzle.mode is :nodes, puzzle.node_count == nodes.size
  require verify.is_right_order(puzzle, removed, order)
  require is_naming_of(named, order, nodes.map(node => node.name))
  claim promises.is_node_order(nodes, edges, removed, named)

  // No two nodes share a name, so a node's name is listed exactly when its number is.
  prove every n, node in nodes { named.has(node.name) == order.has(n) }
}

pub proof fn edge_loads_agree<N: Key + Owned>(
  edges: [Edge<N>],
  puzzle: Puzzle,
  packing: [PackedLoop],
) {
  require stands_for_edges(edges, puzzle), bound.fits(puzzle, packing)
  claim every packed in packing { promises.is_loop(edges, packed.edges) }
  claim promises.fits_edges(edges, packing)

  prove every index in 0..edges.size {
    promises.edge_load(packing, index) == bound.load(puzzle, packing, index)
  }
}

pub proof fn node_loads_agree<N: Key + Owned>(
  nodes: [Node<N>],
  edges: [Edge<N>],
  puzzle: Puzzle,
  packing: [PackedLoop],
) {
  require stands_for_nodes(nodes, edges, puzzle), bound.fits(puzzle, packing)
  claim every packed in packing { promises.is_loop(edges, packed.edges) }
  claim promises.fits_nodes(nodes, edges, packing)

  loops_agree(edges, puzzle)
  prove every n, node in nodes {
    promises.node_load(edges, packing, node.name) == bound.load(puzzle, packing, n)
  }
}

// The tangles differ only in what their nodes are called.
pub spec fn are_alike<N: Key + Owned>(named: [Tangle<N>], numbered: [Tangle<Size>]) -> Bool {
  named.size == numbered.size
    and (every at, tangle in named {
      tangle.cut_positions == numbered[at].cut_positions
        and tangle.cost == numbered[at].cost
        and tangle.lower_bound == numbered[at].lower_bound
        and tangle.is_lightest == numbered[at].is_lightest
    })
}

pub proof fn tangles_agree<N: Key + Owned>(
  puzzle: Puzzle,
  plan: Plan<Size>,
  named: Plan<N>,
  effort: Effort,
) {
  require accounts.adds_up(puzzle, plan), accounts.are_right_marks(plan, effort > 0)
  require are_alike(named.tangles, plan.tangles), named.cuts == plan.cuts
  require named.cost == plan.cost, named.lower_bound == plan.lower_bound
  require named.is_lightest == plan.is_lightest
  claim promises.is_split_by_tangle(named)
  claim promises.is_marked_for(named, effort)
  claim every tangle in named.tangles {
    tangle.cost == verify.weight_of(puzzle, promises.removed_in(named.cuts, tangle))
  }

  claim if effort == 0 and named.is_lightest { named.cost == named.lower_bound }
}
