// Chooses a light set of edges whose removal leaves a directed graph without loops.

pub module

import ./solver/puzzle { Arc, Item, Puzzle }
import ./solver/solve

// What it costs to give something up: any Int from 0. `Weight.of(n)` tests a number from outside.
pub type Weight = puzzle.Weight

// The edges of a loop, by their positions in the input, in the order that they're followed.
pub type Loop = puzzle.Loop

pub type Cut = puzzle.Cut
pub type PackedLoop = puzzle.PackedLoop
pub type Plan<N: Owned> = puzzle.Plan<N>
pub type Refusal = solve.Refusal

// A link between two nodes, which are named by any type that can be a Map's key.
pub data Edge<N: Owned> { from: N, to: N, weight: Weight = 1, is_protected: Bool = false }

// Chooses edges to remove. Each cut's `index` is a position in `edges`.
pub fn cut_edges<N: Key + Copy + Owned>(edges: [Edge<N>]) -> Plan<N> fails Refusal {
  names = names_in(edges)
  items = edges.map(edge => Item { weight: edge.weight, is_protected: edge.is_protected })
  plan = solve.solve(Puzzle { node_count: names.size, arcs: arcs_of(edges, names), items })
  with_names(plan, names)
}

// The nodes that the edges mention, in order of first mention.
fn names_in<N: Key + Copy + Owned>(edges: [Edge<N>]) -> Set<N> {
  var names = Set<N>()
  for edge in edges {
    names.add(edge.from)
    names.add(edge.to)
  }

  names
}

// Numbers each node by its position in `names`.
fn arcs_of<N: Key + Copy + Owned>(edges: [Edge<N>], names: Set<N>) -> List<Arc> {
  edges.map(edge => Arc {
    from: names.position(edge.from) else panic("every node has a name"),
    to: names.position(edge.to) else panic("every node has a name"),
  })
}

fn with_names<N: Key + Copy + Owned>(take plan: Plan<Size>, names: Set<N>) -> Plan<N> {
  Plan {
    cuts: take plan.cuts,
    cost: plan.cost,
    lower_bound: plan.lower_bound,
    packing: take plan.packing,
    order: plan.order.map(node => copy names.key_at(node)),
  }
}
