// Chooses a light set of edges or nodes whose removal leaves a directed graph without loops.

pub module

import ./promises { removed_by }
import ./transfer
import ./solver/meter
import ./solver/puzzle { Arc, Item, Puzzle }
import ./solver/solve

// What it costs to give something up: any Int from 0. `Weight.of(n)` tests a number from outside.
pub type Weight = puzzle.Weight

// How much work to spend on each tangle whose cuts aren't known to be the lightest: any Int from 0.
// It counts steps, and never the clock. `Effort.of(n)` tests a number from outside.
pub type Effort = meter.Effort

// The edges of a loop, by their positions in the input, in the order that they're followed.
pub type Loop = puzzle.Loop

pub type Cut = puzzle.Cut
pub type PackedLoop = puzzle.PackedLoop
pub type Plan<N: Owned> = puzzle.Plan<N>
pub type Tangle<N: Owned> = puzzle.Tangle<N>
pub type Refusal = solve.Refusal

// A link between two nodes, which are named by any type that can be a Map's key.
pub data Edge<N: Owned> { from: N, to: N, weight: Weight = 1, is_protected: Bool = false }

pub data Node<N: Owned> { name: N, weight: Weight = 1, is_protected: Bool = false }

// The most edges that a packing's loops may have between them, at 8 bytes each. A full packing can
// grow with the square of the graph. One that stops early gives a lower bound that's still true but
// further from the cost. The packing also points to lighter cuts, so the plan may be heavier too.
pub const default_packing_limit = 20_000_000

// An effort that takes a few seconds at most for each tangle. It settles every tangle of up to 20
// nodes, and every one of up to 1,000 edges in which at most 16 items may be removed.
pub const thorough = 1_000_000_000

// Chooses edges to remove. Each cut's `index` is a position in `edges`.
//
// `leaders` head the plan's order, in the sequence given, and change nothing else. Every remaining
// edge still points forward, so a leader waits for the nodes that lead into it. A name that isn't
// in the order is passed over.
pub fn cut_edges<N: Key + Copy + Owned>(
  edges: [Edge<N>],
  packing_limit: Size = default_packing_limit,
  effort: Effort = 0,
  leaders: [N] = [],
) -> Plan<N> fails Refusal uses nothing {
  claim if succeeds {
    promises.is_edge_solution(edges, removed_by(result.cuts))
      and (every cut in result.cuts {
        promises.is_needed_edge(edges, removed_by(result.cuts), cut)
      })
      and promises.are_in_order(result.cuts)
      and result.cost == promises.edge_cost(edges, removed_by(result.cuts))
      and promises.is_edge_order(edges, removed_by(result.cuts), result.order)
  }

  claim if succeeds {
    promises.adds_up_to(edges, result.packing, result.lower_bound)
      and promises.fits_edges(edges, result.packing)
      and promises.total_length(result.packing) <= packing_limit
  }

  claim if succeeds {
    every other: List<Size> {
      if promises.is_edge_solution(edges, other) {
        result.lower_bound <= promises.edge_cost(edges, other)
      }
    }
  }

  claim if succeeds {
    promises.is_split_by_tangle(result)
      and promises.is_marked_for(result, effort)
      and (every tangle in result.tangles {
        tangle.cost == promises.edge_cost(edges, promises.removed_in(result.cuts, tangle))
      })
  }

  // A mark that took a search is only tested.
  claim if succeeds and effort == 0 and result.is_lightest {
    every other: List<Size> {
      if promises.is_edge_solution(edges, other) { result.cost <= promises.edge_cost(edges, other) }
    }
  }

  claim if fails :protected_loop(steps) { promises.is_protected_loop(edges, steps) }
  claim if fails :too_heavy { promises.are_edges_too_heavy(edges) }
  claim if fails :too_large {
    promises.is_too_many(edges.size) or promises.has_too_many_ends(edges)
  }

  claim never fails :pinned_loop(_) | :duplicate_node(_) | :unknown_node(_)
  claim if succeeds {
    not promises.are_edges_too_heavy(edges) and not promises.is_too_many(edges.size)
  }

  // Nobody is refused who could have been helped, or loses anything from a graph without loops.
  claim if fails :protected_loop(_) | :pinned_loop(_) {
    every other: List<Size> { not promises.is_edge_solution(edges, other) }
  }

  claim if succeeds and promises.is_edge_solution(edges, []) { result.cuts.is_empty() }
  claim if succeeds { result.lower_bound <= result.cost }

  // The leaders play no part in choosing the cuts.
  claim if succeeds {
    result.cuts == solve.propose(edge_puzzle(edges, names_in(edges)), packing_limit, effort).cuts
  }

  names = names_in(edges)
  numbered = edge_puzzle(edges, names)
  proof transfer.edge_terms_agree(edges, numbered)
  plan = solve.solve(numbered, packing_limit, effort, numbers_of(leaders, names))
  prove plan.cuts.is_empty() or promises.is_loop(edges, plan.cuts[0].restores)
  proof transfer.edge_loads_agree(edges, numbered, plan.packing)
  spec unnamed = plan
  named = with_names(plan, names)
  proof transfer.tangles_agree(numbered, unnamed, named, effort)
  proof transfer.edge_orders_agree(
    edges,
    names.keys(),
    numbered,
    removed_by(named.cuts),
    unnamed.order,
    named.order,
  )
  named
}

// Chooses nodes to remove. Each cut's `index` is a position in `nodes`, and the edges' weights play
// no part. A node takes its edges with it, so both ends of a protected edge stay. `leaders` are as
// in `cut_edges`.
pub fn cut_nodes<N: Key + Copy + Owned>(
  nodes: [Node<N>],
  edges: [Edge<N>],
  packing_limit: Size = default_packing_limit,
  effort: Effort = 0,
  leaders: [N] = [],
) -> Plan<N> fails Refusal uses nothing {
  claim if succeeds {
    promises.is_node_solution(nodes, edges, removed_by(result.cuts))
      and (every cut in result.cuts {
        promises.is_needed_node(nodes, edges, removed_by(result.cuts), cut)
      })
      and promises.are_in_order(result.cuts)
      and result.cost == promises.node_cost(nodes, removed_by(result.cuts))
      and promises.is_node_order(nodes, edges, removed_by(result.cuts), result.order)
  }

  claim if succeeds {
    promises.adds_up_to(edges, result.packing, result.lower_bound)
      and promises.fits_nodes(nodes, edges, result.packing)
      and promises.total_length(result.packing) <= packing_limit
  }

  claim if succeeds {
    every other: List<Size> {
      if promises.is_node_solution(nodes, edges, other) {
        result.lower_bound <= promises.node_cost(nodes, other)
      }
    }
  }

  claim if succeeds {
    promises.is_split_by_tangle(result)
      and promises.is_marked_for(result, effort)
      and (every tangle in result.tangles {
        tangle.cost == promises.node_cost(nodes, promises.removed_in(result.cuts, tangle))
      })
  }

  // A mark that took a search is only tested.
  claim if succeeds and effort == 0 and result.is_lightest {
    every other: List<Size> {
      if promises.is_node_solution(nodes, edges, other) {
        result.cost <= promises.node_cost(nodes, other)
      }
    }
  }

  claim if fails :protected_loop(steps) { promises.is_protected_loop(edges, steps) }
  claim if fails :pinned_loop(steps) { promises.is_pinned_loop(nodes, edges, steps) }
  claim if fails :duplicate_node(index) { promises.is_duplicate(nodes, index) }
  claim if fails :unknown_node(index) {
    index < edges.size and promises.has_unknown_end(nodes, edges[index])
  }

  claim if fails :too_heavy { promises.are_nodes_too_heavy(nodes, edges) }
  claim if fails :too_large { promises.is_too_many(max(nodes.size, edges.size)) }
  claim if succeeds {
    promises.are_well_listed(nodes, edges)
      and not promises.are_nodes_too_heavy(nodes, edges)
      and not promises.is_too_many(max(nodes.size, edges.size))
  }

  // Nobody is refused who could have been helped, or loses anything from a graph without loops.
  claim if fails :protected_loop(_) | :pinned_loop(_) {
    every other: List<Size> { not promises.is_node_solution(nodes, edges, other) }
  }

  claim if succeeds and promises.is_node_solution(nodes, edges, []) { result.cuts.is_empty() }
  claim if succeeds { result.lower_bound <= result.cost }

  // The leaders play no part in choosing the cuts.
  claim if succeeds {
    result.cuts
      == solve.propose(
        node_puzzle(nodes, edges, listed_names(nodes, edges)),
        packing_limit,
        effort,
      ).cuts
  }

  names = listed_names(nodes, edges)
  numbered = node_puzzle(nodes, edges, names)
  proof transfer.node_terms_agree(nodes, edges, numbered)
  plan = solve.solve(
    numbered,
    packing_limit,
    effort,
    numbers_of(leaders, names),
  ) catch :pinned_loop(found) {
    // A loop of protected edges is the plainer reason, so it's given whenever there is one.
    by_edge = edge_puzzle(edges, names)

    // A loop that's stuck in that puzzle is a loop of the caller's protected edges.
    proof transfer.edge_terms_agree(edges, by_edge)
    solve.refuse_if_stuck(by_edge)
    fail :pinned_loop(found)
  }

  prove plan.cuts.is_empty() or promises.is_loop(edges, plan.cuts[0].restores)
  proof transfer.node_loads_agree(nodes, edges, numbered, plan.packing)
  spec unnamed = plan
  named = with_names(plan, names)
  proof transfer.tangles_agree(numbered, unnamed, named, effort)
  proof transfer.node_orders_agree(
    nodes,
    edges,
    numbered,
    removed_by(named.cuts),
    unnamed.order,
    named.order,
  )
  named
}

// Lists the nodes that the edges mention, in order of first mention, each with a weight of 1.
pub fn nodes_of<N: Key + Copy + Owned>(edges: [Edge<N>]) -> List<Node<N>> {
  claim promises.are_well_listed(result, edges)
  claim every node in result {
    promises.is_mentioned(edges, node.name) and node.weight == 1 and not node.is_protected
  }

  names_in(edges).map(name => Node { name })
}

// Lists the nodes that a loop visits, with the first one again at the end. `edges` has to be the
// list that the loop was found in.
pub fn names_along<N: Key + Copy + Owned>(edges: [Edge<N>], steps: Loop) -> List<N> {
  require every step in steps { step < edges.size }
  claim if steps.is_empty() { result.is_empty() }
  claim if promises.is_loop(edges, steps) {
    result.size == steps.size + 1
      and result[steps.size] == result[0]
      and (every at, step in steps {
        result[at] == edges[step].from and result[at + 1] == edges[step].to
      })
  }

  first = steps.first() else return []
  [edges[first].from] + steps.map(step => edges[step].to)
}

fn edge_puzzle<N: Key + Copy + Owned>(edges: [Edge<N>], names: Set<N>) -> Puzzle {
  claim transfer.stands_for_edges(edges, result)
  claim transfer.is_numbered_by(edges, names.keys(), result)

  items = edges.map(edge => Item { weight: edge.weight, is_protected: edge.is_protected })
  Puzzle { mode: :edges, node_count: names.size, arcs: arcs_of(edges, names), items }
}

fn node_puzzle<N: Key + Copy + Owned>(nodes: [Node<N>], edges: [Edge<N>], names: Set<N>) -> Puzzle {
  proved require transfer.are_names_of(nodes, names)
  claim transfer.stands_for_nodes(nodes, edges, result)

  arcs = arcs_of(edges, names)
  var items = nodes.map(node => Item { weight: node.weight, is_protected: node.is_protected })
  for index, edge in edges {
    invariant items.size == nodes.size
      and (every n, node in nodes {
        items[n].weight == node.weight
          and items[n].is_protected == promises.must_stay(node, edges[..index])
      })

    if edge.is_protected {
      items[arcs[index].from].is_protected = true
      items[arcs[index].to].is_protected = true
    }
  }

  Puzzle { mode: :nodes, node_count: names.size, arcs, items }
}

// A name that's repeated or missing is most likely a slip, and a guess would hide it.
fn listed_names<N: Key + Copy + Owned>(nodes: [Node<N>], edges: [Edge<N>]) -> Set<N> fails Refusal {
  claim if succeeds {
    transfer.are_names_of(nodes, result) and promises.are_well_listed(nodes, edges)
  }

  claim if fails :duplicate_node(index) { promises.is_duplicate(nodes, index) }
  claim if fails :unknown_node(index) {
    index < edges.size and promises.has_unknown_end(nodes, edges[index])
  }

  var names = Set<N>()
  for index, node in nodes {
    if not names.add(node.name) { fail :duplicate_node(index) }
  }

  for index, edge in edges {
    if not names.has(edge.from) or not names.has(edge.to) { fail :unknown_node(index) }
  }

  names
}

// The nodes that the edges mention, in order of first mention.
fn names_in<N: Key + Copy + Owned>(edges: [Edge<N>]) -> Set<N> {
  claim promises.lists_each_end(edges, result.keys())

  var names = Set<N>()
  for edge in edges {
    names.add(edge.from)
    names.add(edge.to)
  }

  names
}

// Numbers each node by its position in `names`.
fn arcs_of<N: Key + Copy + Owned>(edges: [Edge<N>], names: Set<N>) -> List<Arc> {
  claim transfer.join_alike(edges, result)
  claim every i, edge in edges {
    names.position(edge.from) == result[i].from and names.position(edge.to) == result[i].to
  }

  edges.map(edge => Arc {
    from: names.position(edge.from) else panic("every node has a name"),
    to: names.position(edge.to) else panic("every node has a name"),
  })
}

// The leaders' positions in `names`. Any other is passed over, so that one list can serve many
// graphs.
fn numbers_of<N: Key + Copy + Owned>(leaders: [N], names: Set<N>) -> List<Size> {
  leaders.filter_map(name => names.position(name).map(position => Size(position)))
}

fn with_names<N: Key + Copy + Owned>(take plan: Plan<Size>, names: Set<N>) -> Plan<N> {
  Plan {
    cuts: take plan.cuts,
    cost: plan.cost,
    lower_bound: plan.lower_bound,
    packing: take plan.packing,
    order: plan.order.map(node => copy names.key_at(node)),
    tangles: plan.tangles.map(tangle => Tangle<N> {
      nodes: tangle.nodes.map(node => copy names.key_at(node)),
      cut_positions: tangle.cut_positions,
      cost: tangle.cost,
      lower_bound: tangle.lower_bound,
      is_lightest: tangle.is_lightest,
    }),
    is_lightest: plan.is_lightest,
  }
}
