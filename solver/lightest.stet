// Spends the caller's effort on each tangle whose cuts aren't known to be the lightest.
import ./best { Best }
import ./draft { Draft }
import ./links { Links }
import ./meter { Effort, Meter, OutOfEffort }
import ./order_table
import ./piece { Piece }
import ./puzzle { Puzzle, Tangle }

// Searches a tangle, and changes its part of the draft if that finds strictly lighter cuts. Returns
// whether the draft's cuts there are now known to be the lightest.
//
// The search starts from the cuts that were chosen before the packing, which `loop_lengths` gives.
// It thus goes the same way at any packing limit, and none gives heavier cuts than a limit of 0.
pub fn search(
  puzzle: Puzzle,
  links: Links,
  tangle: Tangle<Size>,
  loop_lengths: [Size],
  effort: Effort,
  edit draft: Draft,
) -> Bool {
  piece = Piece(puzzle, links, tangle.nodes)
  var best = Best(piece, loop_lengths), meter = Meter(effort)
  is_settled = settle(piece, edit best, edit meter) catch OutOfEffort(_) { false }
  if best.cost < tangle.cost and best.draft is some(found) { piece.copy_back(found, edit draft) }
  is_settled
}

// Returns whether `best` has become the lightest there is.
fn settle(piece: Piece, edit best: Best, edit meter: Meter) -> Bool {
  if piece.puzzle.mode is :nodes or piece.puzzle.node_count > order_table.max_nodes { return false }

  meter.spend(order_table.steps(piece.puzzle))
  best.offer(piece, order_table.solve(piece.puzzle), edit meter)
  true
}
