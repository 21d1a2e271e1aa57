// Spends the caller's effort on each tangle whose cuts aren't known to be the lightest.
import ./best { Best }
import ./draft { Draft }
import ./item_table
import ./links { Links }
import ./meter { Effort, Meter, OutOfEffort }
import ./order_table
import ./piece { Piece }
import ./puzzle { Puzzle, Tangle }

// Searches a tangle, and changes its part of the draft if that finds strictly lighter cuts. Returns
// whether the draft's cuts there are now known to be the lightest.
//
// The search starts from the cuts that were chosen before the packing, which `loop_lengths` gives.
// It thus goes the same way at any packing limit, and none gives heavier cuts than a limit of 0.
pub fn search(
  puzzle: Puzzle,
  links: Links,
  tangle: Tangle<Size>,
  loop_lengths: [Size],
  effort: Effort,
  edit draft: Draft,
) -> Bool {
  piece = Piece(puzzle, links, tangle.nodes)
  var best = Best(piece, loop_lengths), meter = Meter(effort)
  is_settled = settle(piece, edit best, edit meter) catch OutOfEffort(_) { false }
  if best.cost < tangle.cost and best.draft is some(found) { piece.copy_back(found, edit draft) }
  is_settled
}

// Returns whether `best` has become the lightest there is.
fn settle(piece: Piece, edit best: Best, edit meter: Meter) -> Bool {
  table = cheapest_table(piece.puzzle) else return false
  meter.spend(table.steps)
  best.offer(piece, table.solve(piece.puzzle), edit meter)
  true
}

// A way of finding the lightest cuts whose cost is known beforehand.
type Table { kind: Kind, steps: Int }
type Kind = orders | items

fn cheapest_table(puzzle: Puzzle) -> Table? {
  var tables = List<Table>()
  if puzzle.mode is :edges and puzzle.node_count <= order_table.max_nodes {
    tables.push(Table { kind: :orders, steps: order_table.steps(puzzle) })
  }

  if puzzle.removable_items().size <= item_table.max_items {
    tables.push(Table { kind: :items, steps: item_table.steps(puzzle) })
  }

  tables.min_by(table => table.steps)
}

fn Table.solve(self, puzzle: Puzzle) -> Draft {
  match @kind {
    :orders => order_table.solve(puzzle)
    :items => item_table.solve(puzzle)
  }
}
