// Runs the solver's steps in turn.
import ./edge_order
import ./links { Links, max_count }
import ./packing { pack_loops }
import ./puzzle { Cut, Loop, Plan, Puzzle }
import ./search

pub type Refusal =
  | protected_loop(Loop)  // Every edge of this loop is protected.
  | too_heavy             // The weights that aren't protected add up to more than an Int holds.
  | too_large             // There are more than 2^30 edges or nodes.

Refusal is Shown {
  fn text(self) -> Text {
    match self {
      :protected_loop(edges) => "the edges at {edges} form a loop, and all of them are protected"
      :too_heavy => "the weights add up to more than {Int.max_value()}"
      :too_large => "there are more than {max_count} edges or nodes"
    }
  }
}

pub fn solve(puzzle: Puzzle) -> Plan<Size> fails Refusal {
  refuse_if_too_big(puzzle)
  if search.any_loop(puzzle, edge => puzzle.items[edge].is_protected) is some(found) {
    fail :protected_loop(found)
  }

  links = Links(puzzle, _ => true)
  draft = edge_order.choose_cuts(puzzle, links)
  cuts = draft.removed_items().map(index => Cut { index, restores: draft.reasons[index] })
  packing = pack_loops(puzzle, links, cuts)

  // The lineup is only right within each component, since the links leave out the other edges.
  order = draft.lineup.nodes().sorted_by(node => -Int(links.components[node]))
  cost = cuts.sum(cut => puzzle.items[cut.index].weight)
  lower_bound = packing.sum(packed => packed.amount)
  Plan { cuts, cost, lower_bound, packing, order }
}

// After this, no sum of stakes can overflow.
fn refuse_if_too_big(puzzle: Puzzle) fails Refusal {
  if puzzle.node_count > max_count or puzzle.arcs.size > max_count { fail :too_large }

  var total = 0
  for item in puzzle.items { total = total.checked_add(item.stake()) else fail :too_heavy }
}
