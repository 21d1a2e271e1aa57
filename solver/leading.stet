// Brings the caller's leaders as near the front of a plan's order as the remaining edges allow.
import graph
import ./puzzle { Plan, Puzzle }

// The leaders and then the other nodes, except that a leader waits for the nodes that lead into it,
// since every remaining edge has to point forward.
pub fn led_order(puzzle: Puzzle, plan: Plan<Size>, leaders: [Size]) -> List<Size> {
  remaining = Set.of(plan.order)
  var wanted = Set.of(leaders.filter(node => remaining.has(node)))
  wanted.extend(plan.order)

  lowest_first(remaining_graph(puzzle, plan, wanted)).map(rank => wanted.key_at(rank))
}

// What the plan leaves of the graph, with each node numbered by its position in `nodes`.
fn remaining_graph(puzzle: Puzzle, plan: Plan<Size>, nodes: Set<Size>) -> graph.Graph {
  removed = Set.of(plan.cuts.map(cut => cut.index))
  var pairs = List<(Int, Int)>()
  for edge, arc in puzzle.arcs {
    if removed.has(puzzle.item_of(edge)) { continue }
    if nodes.position(arc.from) is some(from) and nodes.position(arc.to) is some(to) {
      pairs.push((from, to))
    }
  }

  graph.Graph.from_edges(nodes.size, pairs) else panic("the graph is within max_count")
}

// Sorts a graph without loops, by giving each place to the lowest node that's free to take it.
fn lowest_first(remaining: graph.Graph) -> List<Size> {
  var waiting_edges = List.filled(remaining.node_count, 0)
  for node in remaining.targets { waiting_edges[node] += 1 }

  var free = Heap<Size>(), order = List<Size>()
  for node, count in waiting_edges {
    if count == 0 { free.push(node, is_lower) }
  }

  while free.pop(is_lower) is some(node) {
    order.push(node)
    for next in remaining.successors(node) {
      waiting_edges[next] -= 1
      if waiting_edges[next] == 0 { free.push(next, is_lower) }
    }
  }

  order
}

fn is_lower(a: Size, b: Size) -> Bool { a < b }
