// Spends the caller's effort on each tangle whose cuts aren't known to be the lightest.
import ./best { Best }
import ./branching { Branching }
import ./draft { Draft }
import ./item_table
import ./links { Links }
import ./meter { Effort, Meter, OutOfEffort }
import ./order_table
import ./piece { Piece }
import ./puzzle { Puzzle, Tangle }

// Searches a tangle, and changes its part of the draft if that finds strictly lighter cuts. Returns
// whether the draft's cuts there are now known to be the lightest.
//
// The search starts from the cuts that were chosen before the packing, which `loop_lengths` gives.
// It thus goes the same way at any packing limit, and none gives heavier cuts than a limit of 0.
pub fn search(
  puzzle: Puzzle,
  links: Links,
  tangle: Tangle<Size>,
  loop_lengths: [Size],
  effort: Effort,
  edit draft: Draft,
) -> Bool {
  piece = Piece(puzzle, links, tangle.nodes)
  var best = Best(piece, loop_lengths), meter = Meter(effort)
  is_settled = {
    settle(piece, tangle.lower_bound, edit best, edit meter)
    true
  } catch OutOfEffort(_) {
    false
  }

  if best.cost < tangle.cost and best.draft is some(found) { piece.copy_back(found, edit draft) }
  is_settled
}

// Returns once `best` is the lightest there is. Nobody can tell beforehand how long branching will
// take, so it goes in rounds that each last twice as long as the one before, until a table is due.
fn settle(piece: Piece, lower_bound: Int, edit best: Best, edit meter: Meter) {
  table = cheapest_table(piece.puzzle)
  var branching = Branching(piece), steps = 1_000 * piece.puzzle.arcs.size
  while best.cost > lower_bound {
    if table is some(due) and due.steps <= 8 * steps {
      meter.spend(due.steps)
      best.offer(piece, due.solve(piece.puzzle), edit meter)
      return
    }

    if branching.explore(piece, steps, edit best, edit meter) { return }
    steps *= 2
  }
}

// A way of finding the lightest cuts whose cost is known beforehand.
type Table { kind: Kind, steps: Int }
type Kind = orders | items

fn cheapest_table(puzzle: Puzzle) -> Table? {
  var tables = List<Table>()
  if puzzle.mode is :edges and puzzle.node_count <= order_table.max_nodes {
    tables.push(Table { kind: :orders, steps: order_table.steps(puzzle) })
  }

  if puzzle.removable_items().size <= item_table.max_items {
    tables.push(Table { kind: :items, steps: item_table.steps(puzzle) })
  }

  tables.min_by(table => table.steps)
}

fn Table.solve(self, puzzle: Puzzle) -> Draft {
  match @kind {
    :orders => order_table.solve(puzzle)
    :items => item_table.solve(puzzle)
  }
}
